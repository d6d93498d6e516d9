// Takes an agenda or a record out of the app, for a mail, a chat or the table.
import icons { Icon }
import locale
import unicode
import widgets/menus
import ../../src/meeting_view { Attendance, MeetingView, OffAgendaView, TopicView }
import ./agenda_views { why_off_agenda }
import ./copying { copy_to_clipboard }
import ./item_parts { name_of, names_of }
import ./meeting_setup { attendance_label }
import ./next_steps { in_words }
import ./outcome_controls { outcome_label }

pub view ShareMenu(meeting: MeetingView) {
  <menus.Menu>
    view label() { <Icon name={icons.share}/>"Share" }
    <menus.MenuItem on.click={await copy_to_clipboard(as_text(meeting), "agenda")}>
      "Copy as text"
    </menus.MenuItem>
    <menus.MenuItem on.click={Window.print()}>"Print"</menus.MenuItem>
  </menus.Menu>
}

fn as_text(meeting: MeetingView) -> Text {
  var text = "{locale.date(meeting.timing.date, :full)} ({meeting.timing.length} min)\n"
  for attendance in Attendance.all {
    people = meeting.attendees.filter(it => it.attendance == attendance).map(it => it.person)
    if attendance is :present or not people.is_empty() {
      text += one_line("{attendance_label(attendance)}: {names_of(people)}")
    }
  }

  text += "\n"
  for slot in meeting.slots {
    topic = slot.topic
    text += one_line("{slot.place}. {topic.title} ({name_of(topic.owner)}, {minutes_of(topic)})")
    if slot.outcome is some(outcome) { text += "   {outcome_label(outcome)}\n" }
    if slot.next_step is some(step) {
      text += "   " + one_line("Next step: {step.changes.map(in_words).join("; ")}")
    }

    text += indented(slot.note)
  }

  text + list_as_text("Left out", meeting.left_out) + list_as_text("Put off", meeting.put_off)
}

fn list_as_text(heading: Str, rows: [OffAgendaView]) -> Text {
  if rows.is_empty() { return "" }
  var text = "\n{heading}:\n"
  for row in rows {
    text += one_line("- {row.topic.title} ({why_off_agenda(row)}{if_given(row.topic)})")
    text += indented(row.note)
  }

  text
}

fn indented(note: Str) -> Text { note.lines().map(line => "   {line}\n").join("") }

fn minutes_of(topic: TopicView) -> Text {
  own = topic.planned else return "{topic.minutes} min"
  "{topic.minutes} min, planned {own}"
}

// An item that's off the agenda has its minutes in the copy only if the chair changed them.
fn if_given(topic: TopicView) -> Text {
  if topic.planned is none { "" } else { "; {minutes_of(topic)}" }
}

// A title or a name may have a line break in it, and what follows could then pass for an outcome.
fn one_line(text: Str) -> Text { unicode.words(text).join(" ") + "\n" }
