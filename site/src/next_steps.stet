// What a continuing item will become when its meeting closes.
import calls { Edit }
import editing { Draft }
import locale
import widgets/dialog
import ../../src/meeting_view { MeetingView, Slot }
import ../../src/next_step_view { Change, NextStepView }
import ../../src/roster { Teammate }
import ../../src/running
import ./item_forms { TermsFields }
import ./item_parts { name_of, names_of }
import ./people_fields { FormPeople, people_to_offer }

pub view NextStep(step: NextStepView) {
  <div class="next-step">
    <strong>"Next step"</strong>
    <ul>
      for at, change in step.changes key at { <li>{in_words(change)}</li> }
    </ul>
  </div>
}

pub fn in_words(change: Change) -> Text {
  match change {
    :owner(person) => "Owned by {name_of(person)}"
    :due(day) => "Due {locale.date(day, :long)}"
    :needed(people) => if people.is_empty() {
      "Needs nobody in particular"
    } else {
      "Needs {names_of(people)}"
    }
    :minutes(minutes) => "Takes {minutes} min"
    :not_before(some(day)) => "Not before {locale.date(day, :long)}"
    :not_before(none) => "No “Not before” date"
  }
}

pub view NextStepDialog(shown: MeetingView, slot: Slot, on.close) {
  live saved = slot.next_step?.terms else slot.terms
  var draft = Draft.of(@saved)
  live people = FormPeople {
    offered: people_for_step(shown, slot),
    saved_owner_id: @saved.owner_id,
    saved_needed_ids: @saved.needed_ids,
  }

  <dialog.Dialog aria-label="Agree the next step" class="item-dialog" on.close={on.close()}>
    <form
      edits={edit @draft}
      key={slot.topic.id}
      on.submit={
        await Server.running.set_next_step(shown.team_id, shown.id, slot.topic.id, form)
        on.close()
      }
    >
      <hgroup>
        <h2>"Next step for {slot.topic.title}"</h2>
        <p>"The item gets these values when the meeting closes."</p>
      </hgroup>
      <TermsFields
        owner_id={edit @draft.owner_id}
        due={edit @draft.due}
        needed_ids={edit @draft.needed_ids}
        minutes={edit @draft.minutes}
        not_before={edit @draft.not_before}
        people={@people}
      />
      <footer>
        if slot.next_step is some(step) {
          <button
            type="button"
            class="ghost"
            on.click={
              removal = Edit.of(step.terms, slot.terms)
              _ = await Server.running.set_next_step(
                shown.team_id, shown.id, slot.topic.id, removal,
              )
              await on.close()
            }
          >
            "Remove it"
          </button>
        }
        <button type="button" on.click={on.close()}>"Cancel"</button>
        <button class="primary">"Save"</button>
      </footer>
    </form>
  </dialog.Dialog>
}

// The form begins with the item's people, except where its next step already names others.
fn people_for_step(shown: MeetingView, slot: Slot) -> List<Teammate> {
  members = shown.attendees.map(it => it.person).filter(person => not person.has_left)
  var owner = slot.topic.owner, needed = copy slot.topic.needed
  for change in slot.next_step?.changes else [] {
    if change is :owner(person) { owner = person }
    if change is :needed(people) { needed = people }
  }

  people_to_offer(members, owner, needed)
}
