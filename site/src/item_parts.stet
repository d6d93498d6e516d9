// The pieces that an item is shown with, wherever it appears.
import locale
import time
import ../../src/roster { Teammate }
import ./wall_clock

pub fn name_of(person: Teammate) -> Text {
  if person.has_left { "{person.name} (left the team)" } else { person.name }
}

pub fn names_of(people: [Teammate]) -> Text { locale.list(people.map(name_of)) }

// Leaves out the year if it's this one.
pub fn short_date(day: time.Date) -> Text {
  locale.date(day, if day.year == wall_clock.today.year { :month_and_day } else { :medium })
}

pub view DueDate(due: time.Date, is_open: Bool) {
  if is_open and due < wall_clock.today {
    <span class="danger">"{short_date(due)}, overdue"</span>
  } else {
    <span>{short_date(due)}</span>
  }
}
