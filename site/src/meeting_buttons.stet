// The buttons with which the chair moves a meeting on.
import calls
import icons { Icon }
import router
import widgets/dialog
import ../../src/closing
import ../../src/meeting_view { MeetingView }
import ../../src/running
import ./meeting_setup { check_timing_is_saved }

pub view ChairButtons(meeting: MeetingView) {
  live decision = calls.deciding_on(meeting.progress)

  fn cancel() {
    detail = "Nothing will be recorded, and no item will count as passed over."
    if await dialog.confirm(
      "Cancel this meeting?",
      detail: detail,
      accept: "Cancel it",
      decline: "Keep it",
      is_destructive: true,
    ) {
      await Server.running.cancel(meeting.team_id, @decision.seen)
    }
  }

  fn start() {
    check_timing_is_saved()
    await Server.running.start(meeting.team_id, meeting.id)
  }

  fn close() {
    check_timing_is_saved()

    // This view goes as soon as the meeting has closed, so the address is worked out first.
    record: Href = "/teams/{meeting.team_id}/past/{meeting.id}"
    if await dialog.confirm(
      closing_question(meeting),
      detail: closing_effect(meeting),
      accept: "Close it",
      decline: "Not yet",
    ) {
      await Server.closing.close(meeting.team_id, @decision.seen)
      router.push(record)
    }
  }

  <button on.click={await cancel()}>"Cancel meeting"</button>
  if meeting.started_at is none {
    <button class="primary" on.click={await start()}>
      <Icon name={icons.play}/>"Start meeting"
    </button>
  } else {
    <button class="primary" on.click={await close()}>
      <Icon name={icons.gavel}/>"Close meeting"
    </button>
  }
}

fn closing_question(meeting: MeetingView) -> Text {
  skipped = meeting.slots.count(slot => slot.outcome is none)
  if skipped == 0 { return "Close this meeting?" }
  "Close with {skipped.with_noun("item", "items")} not reached?"
}

fn closing_effect(meeting: MeetingView) -> Text {
  finished = meeting.slots.count(slot => slot.outcome is some(:finished))
  continuing = meeting.slots.count(slot => slot.outcome is some(:continuing))
  passed_over = meeting.slots.count(slot => slot.outcome is none) + meeting.left_out.size
  "That makes {finished} finished, {continuing} continuing and {passed_over} passed over. It can't be undone."
}
