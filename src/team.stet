// A team, as it's saved.

pub type TeamName = Text
  where not it.is_blank() and it.char_count() <= 60, "Enter a name of up to 60 characters."

pub data Team { name: TeamName, member_ids: List<Text>, chair_id: Text, deputy_id: Text? = none }
  where member_ids.has(chair_id)

// The old chair becomes the deputy, so that they can take the chair back.
pub fn Team.chaired_by(self, id: Str) -> Team {
  require @member_ids.has(id)

  Team { ..self, chair_id: id, deputy_id: @chair_id }
}

pub fn Team.without(self, id: Str) -> Team {
  require id != @chair_id

  deputy_id = if @deputy_id == id { none } else { @deputy_id }
  Team { ..self, member_ids: @member_ids.filter(other => other != id), deputy_id }
}
