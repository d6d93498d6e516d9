// A team, as it's saved.

pub type TeamName = Text
  where not it.is_blank() and it.char_count() <= 60, "Enter a name of up to 60 characters."

pub data Team { name: TeamName, member_ids: List<Text>, chair_id: Text, deputy_id: Text? = none }
  where member_ids.has(chair_id)

// The old chair becomes the deputy, so that they can take the chair back.
pub fn Team.chaired_by(self, id: Str) -> Team {
  require @member_ids.has(id)

  claim result.chair_id == id and result.deputy_id == @chair_id
  claim result.name == @name and result.member_ids == @member_ids

  Team { ..self, chair_id: id, deputy_id: @chair_id }
}

pub fn Team.without(self, id: Str) -> Team {
  require id != @chair_id

  claim every other: Text {
    result.member_ids.has(other) == (@member_ids.has(other) and other != id)
  }

  claim result.name == @name and result.chair_id == @chair_id

  // A deputy who stayed one could take the chair as soon as they were let back in.
  claim if @deputy_id == id { result.deputy_id is none } else { result.deputy_id == @deputy_id }

  deputy_id = if @deputy_id == id { none } else { @deputy_id }
  Team { ..self, member_ids: @member_ids.filter(other => other != id), deputy_id }
}
