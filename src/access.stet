// Who may see and do what. Queries and mutations get their rows from these functions, and don't
// test the user themselves.
import calls
import server/backend { User }
import ./state { State }
import ./team { Team }

// A caller who belongs to a team. Only this module can make one, so no export can skip the check.
pub check Member { pub readonly id: Text, pub readonly team_id: Text, pub readonly team: Team }

// A stranger gets the same answer whether or not the team exists.
pub fn member(db: State, user: User, team_id: Str) -> Member {
  claim succeeds == (db.teams.row(team_id) is some(saved) and saved.member_ids.has(user.id))

  if db.teams.get(team_id) is some(team) and team.member_ids.has(user.id) {
    return Member { id: user.id, team_id, team }
  }

  fail calls.not_found("There's no such team, or you aren't in it.")
}

pub fn memberships(db: State, user: User) -> List<Member> {
  db.teams.all_with_key(it => it.member, user.id).keys().map(id => member(db, user, id))
}

pub fn Member.is_chair(self) -> Bool { @team.chair_id == @id }
