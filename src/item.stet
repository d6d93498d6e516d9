// An action item, as it's saved.
import time

pub type Title = Text
  where not it.is_blank() and it.char_count() <= 120, "Enter a title of up to 120 characters."

pub type Minutes = Int where 1 <= it <= 480, "Enter from 1 to 480 minutes."
pub type Notes = Text where it.char_count() <= 2_000, "Keep the notes to 2,000 characters."

// The part of an item that people write.
pub data Details {
  title: Title,
  notes: Notes,
  owner_id: Text,
  due: time.Date,
  needed_ids: List<Text>,
  minutes: Minutes,
  not_before: time.Date? = none,  // A meeting that's dated earlier puts the item off.
}

pub type Status = open | finished | withdrawn
pub data Item { details: Details, author_id: Text, status: Status = :open, passed_over: Size = 0 }
