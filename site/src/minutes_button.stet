// How the chair gives an item more or fewer minutes in the meeting that's under way.
import editing { Draft }
import icons { Icon }
import widgets/dialog
import ../../src/meeting_view { MeetingView, TopicView }
import ../../src/running
import ./layout { Field }

pub view MinutesButton(shown: MeetingView, topic: TopicView) {
  var is_editing = false

  <button
    class="ghost small minutes-button"
    aria-label="Minutes for {topic.title}"
    on.click={@is_editing = true}
  >
    <Icon name={icons.timer}/>"Minutes"
  </button>
  if @is_editing {
    <MinutesDialog shown={shown} topic={topic} on.close={@is_editing = false}/>
  }
}

view MinutesDialog(shown: MeetingView, topic: TopicView, on.close) {
  var draft = Draft.of(topic.minutes)

  <dialog.Dialog aria-label="Change the minutes" on.close={on.close()}>
    <form
      edits={edit @draft}
      key="{shown.id}/{topic.id}"
      on.submit={
        await Server.running.set_minutes(shown.team_id, shown.id, topic.id, form)
        on.close()
      }
    >
      <hgroup>
        <h2>"Minutes for {topic.title}"</h2>
        <p>
          "The item keeps its own {topic.planned else topic.minutes} min. The agenda is built again, and what no longer fits is left out."
        </p>
      </hgroup>
      <Field label="Minutes in this meeting" type="number" value={edit @draft} required autofocus/>
      <footer>
        <button type="button" on.click={on.close()}>"Cancel"</button>
        <button class="primary">"Save"</button>
      </footer>
    </form>
  </dialog.Dialog>
}
