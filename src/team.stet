// A team, as it's saved.

pub type TeamName = Text
  where not it.is_blank() and it.char_count() <= 60, "Enter a name of up to 60 characters."

pub data Team { name: TeamName, member_ids: List<Text>, chair_id: Text }
  where member_ids.has(chair_id)
