// What a meeting has decided about one item.
import editing { Draft }
import icons { Icon }
import widgets/dialog
import ../../src/meeting_parts { Outcome }
import ../../src/meeting_view { MeetingView, Slot }
import ../../src/running
import ./minutes_button { MinutesButton }
import ./next_steps { NextStepDialog }

pub table outcome_label(outcome: Outcome) -> Str {
  :finished   => "Finished"
  :continuing => "Continuing"
}

pub view OutcomeBadge(outcome: Outcome, ...span) {
  <span
    class="badge outcome"
    class.success={outcome is :finished}
    class.primary={outcome is :continuing}
    ...
  >
    {outcome_label(outcome)}
  </span>
}

// Pressing the chosen outcome again takes it back.
pub view OutcomeControls(shown: MeetingView, slot: Slot) {
  var is_writing = false
  var is_agreeing = false

  <div class="row outcome-controls">
    for outcome in Outcome.all {
      is_chosen = slot.outcome == outcome
      <button
        class="small"
        aria-label="{outcome_label(outcome)}: {slot.topic.title}"
        aria-pressed={is_chosen}
        on.click={
          next: Outcome? = if is_chosen { none } else { outcome }
          await Server.running.set_outcome(shown.team_id, shown.id, slot.topic.id, next)
        }
      >
        <Icon name={if outcome is :finished { icons.check } else { icons.repeat }}/>
        {outcome_label(outcome)}
      </button>
    }
    <button
      class="ghost small"
      aria-label="Note on {slot.topic.title}"
      on.click={@is_writing = true}
    >
      <Icon name={icons.pencil}/>"Note"
    </button>
    <MinutesButton shown={shown} topic={slot.topic}/>
    if slot.outcome is some(:continuing) {
      <button
        class="ghost small"
        aria-label="Next step for {slot.topic.title}"
        on.click={@is_agreeing = true}
      >
        <Icon name={icons.corner_down_right}/>"Next step"
      </button>
    }
  </div>
  if @is_agreeing {
    <NextStepDialog shown={shown} slot={slot} on.close={@is_agreeing = false}/>
  }
  if @is_writing {
    <NoteDialog shown={shown} slot={slot} on.close={@is_writing = false}/>
  }
}

view NoteDialog(shown: MeetingView, slot: Slot, on.close) {
  var draft = Draft.of(slot.note)

  <dialog.Dialog aria-label="Write a note" class="item-dialog" on.close={on.close()}>
    <form
      edits={edit @draft}
      key={slot.topic.id}
      on.submit={
        await Server.running.set_note(shown.team_id, shown.id, slot.topic.id, form)
        on.close()
      }
    >
      <h2>{slot.topic.title}</h2>
      <div>
        <label>"What was decided?" <textarea value={edit @draft} autofocus></textarea></label>
      </div>
      <footer>
        <button type="button" on.click={on.close()}>"Cancel"</button>
        <button class="primary">"Save the note"</button>
      </footer>
    </form>
  </dialog.Dialog>
}
