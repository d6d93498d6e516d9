// An action item, as it's saved.

pub type Title = Text
  where not it.is_blank() and it.char_count() <= 120, "Enter a title of up to 120 characters."

pub type Minutes = Int where 1 <= it <= 480, "Enter from 1 to 480 minutes."
