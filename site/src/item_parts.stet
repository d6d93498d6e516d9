// The pieces that an item is shown with, wherever it appears.
import avatar { Avatar }
import locale
import time
import ../../src/roster { Teammate }
import ./wall_clock

pub fn name_of(person: Teammate) -> Text {
  if person.has_left { "{person.name} (left the team)" } else { person.name }
}

pub fn names_of(people: [Teammate]) -> Text { locale.list(people.map(name_of)) }

// Leaves out the year if it's this one.
pub fn short_date(day: time.Date) -> Text {
  locale.date(day, if day.year == wall_clock.today.year { :month_and_day } else { :medium })
}

pub view DueDate(due: time.Date, is_open: Bool) {
  if is_open and due < wall_clock.today {
    <span class="danger">"{short_date(due)}, overdue"</span>
  } else {
    <span>{short_date(due)}</span>
  }
}

// The people that an item needs.
pub view Faces(people: List<Teammate>, missing: List<Teammate> = []) {
  live label = if people.is_empty() {
    "Needs nobody in particular"
  } else {
    "Needs {names_of(people)}"
  }

  <span
    class="faces"
    role="img"
    aria-label={@label}
    data-tip={if not people.is_empty() { @label }}
    tabindex={if not people.is_empty() { 0 }}
  >
    for person in people {
      <Avatar name={person.name} class.missing={missing.has(person)}/>
    }
  </span>
}

// What the chair wrote about an item at a meeting.
pub view Note(text: Str) {
  if not text.is_blank() { <p class="written note">{text}</p> }
}
