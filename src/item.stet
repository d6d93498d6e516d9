// An action item, as it's saved.
import time

pub type Title = Text
  where not it.is_blank() and it.char_count() <= 120, "Enter a title of up to 120 characters."

pub type Minutes = Int where 1 <= it <= 480, "Enter from 1 to 480 minutes."
pub type Notes = Text where it.char_count() <= 2_000, "Keep the notes to 2,000 characters."

// The part of an item that people write.
pub data Details {
  title: Title,
  notes: Notes,
  owner_id: Text,
  due: time.Date,
  needed_ids: List<Text>,
  minutes: Minutes,
  not_before: time.Date? = none,  // A meeting that's dated earlier puts the item off.
}

// The details that a meeting can agree to change, as an item's next step.
pub data Terms {
  owner_id: Text,
  due: time.Date,
  needed_ids: List<Text>,
  minutes: Minutes,
  not_before: time.Date?,
}

pub fn Details.terms(self) -> Terms {
  Details { owner_id, due, needed_ids, minutes, not_before, .. } = self
  Terms { owner_id, due, needed_ids, minutes, not_before }
}

pub fn Details.with_terms(self, terms: Terms) -> Details {
  Terms { owner_id, due, needed_ids, minutes, not_before } = terms
  Details { ..self, owner_id, due, needed_ids, minutes, not_before }
}

// The order of the needed people makes no difference.
pub fn Terms.is_same_as(self, other: Terms) -> Bool {
  Terms { ..self, needed_ids: @needed_ids.sorted() }
    == Terms { ..other, needed_ids: other.needed_ids.sorted() }
}

pub type Status = open | finished | withdrawn
pub data Item { details: Details, author_id: Text, status: Status = :open, passed_over: Size = 0 }
