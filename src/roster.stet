// The people in a team, and who chairs it.
import calls
import unicode
import server/backend { Tx }
import ./access { Member }
import ./account
import ./meetings
import ./revision_spec { is_revision, revises }
import ./state { State }
import ./team { Team }

// Items and meetings go on naming someone after they have left.
pub data Teammate { key id: Text, name: Text, has_left: Bool }

pub fn teammate(db: State, viewer: Member, id: Str) -> Teammate {
  Teammate { id, name: account.name_of(db, id), has_left: not viewer.team.member_ids.has(id) }
}

// Gives them in order of name. Ids settle a tie, so the order of `ids` makes no difference.
pub fn teammates(db: State, viewer: Member, ids: [Text]) -> List<Teammate> {
  ids
    .map(id => teammate(db, viewer, id))
    .sorted_by(person => (unicode.name_key(person.name), person.id[..]))
}

pub fn check_in_team(team: Team, person_id: Str) {
  if not team.member_ids.has(person_id) { fail calls.invalid("That person isn't in the team.") }
}

export mutation set_deputy(edit db: State, edit tx: Tx, team_id: Text, deputy_id: Text?) {
  team = access.chair(db, tx, team_id).team
  if deputy_id is some(id) {
    check_in_team(team, id)
    if id == team.chair_id { fail calls.invalid("You can't be your own deputy.") }
  }

  db.teams.put(team_id, Team { ..team, deputy_id })
}

export mutation hand_over(edit db: State, edit tx: Tx, team_id: Text, person_id: Text) {
  team = access.chair(db, tx, team_id).team
  check_in_team(team, person_id)
  if person_id != team.chair_id { db.teams.put(team_id, team.chaired_by(person_id)) }
}

export mutation take_chair(edit db: State, edit tx: Tx, team_id: Text) {
  deputy = access.deputy(db, tx, team_id)
  db.teams.put(team_id, deputy.team.chaired_by(deputy.id))
}

export mutation remove(edit db: State, edit tx: Tx, team_id: Text, person_id: Text) {
  take_out(edit db, access.chair(db, tx, team_id), person_id)
}

export mutation leave(edit db: State, edit tx: Tx, team_id: Text) {
  take_out(edit db, access.editor(db, tx, team_id), tx.user_id)
}

fn take_out(edit db: State, editor: Member, person_id: Str) {
  claim if succeeds {
    identical(db.meetings, (old db).meetings) or is_revision(old db, db)
  }

  if person_id == editor.team.chair_id { fail calls.invalid("Make someone else the chair first.") }
  meetings.untick_leaver(edit db, editor, person_id)
  db.teams.put(editor.team_id, editor.team.without(person_id))
  prove identical(db.meetings, (old db).meetings) or revises(old db, db, editor.team_id)
}
