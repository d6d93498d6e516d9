// The buttons with which the chair moves a meeting on.
import calls
import icons { Icon }
import widgets/dialog
import ../../src/meeting_view { MeetingView }
import ../../src/running

pub view ChairButtons(meeting: MeetingView) {
  live decision = calls.deciding_on(meeting.progress)

  fn cancel() {
    detail = "Nothing will be recorded, and no item will count as passed over."
    if await dialog.confirm(
      "Cancel this meeting?",
      detail: detail,
      accept: "Cancel it",
      decline: "Keep it",
      is_destructive: true,
    ) {
      await Server.running.cancel(meeting.team_id, @decision.seen)
    }
  }

  <button on.click={await cancel()}>"Cancel meeting"</button>
  if meeting.started_at is none {
    <button class="primary" on.click={await Server.running.start(meeting.team_id, meeting.id)}>
      <Icon name={icons.play}/>"Start meeting"
    </button>
  }
}
