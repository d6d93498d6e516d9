// Asking to join a team, and the chair's answer. A team's link only lets someone ask, so a link
// that is forwarded gives away nothing but the team's name.
import calls
import server/backend { Tx, User }
import ./access { Invitation }
import ./account
import ./state { JoinRequest, State }
import ./team { Team }

pub data Applicant { key id: Text, name: Text, email: Text }

export query invitation(user: User, db: State, team_id: Text) -> Invitation {
  access.invitation(db, user, team_id)
}

export mutation ask(user: User, edit db: State, edit tx: Tx, team_id: Text) {
  if access.invitation(db, user, team_id).standing is not :stranger { return }
  email = tx.members.get(tx.user_id)?.name else panic("whoever is signed in has an account")
  db.requests.put((team_id, tx.user_id), JoinRequest { email })
}

export query waiting(user: User, db: State, team_id: Text) -> List<Applicant> {
  requests = access.requests(db, access.member(db, user, team_id))
  requests.map(((id, request)) => Applicant {
    id,
    name: account.name_of(db, id),
    email: request.email,
  })
}

export mutation let_in(edit db: State, edit tx: Tx, team_id: Text, person_id: Text) {
  team = access.chair(db, tx, team_id).team
  if team.member_ids.has(person_id) { return }
  if not db.requests.has((team_id, person_id)) {
    fail calls.not_found("They're no longer asking to join.")
  }

  db.requests.remove((team_id, person_id))
  db.teams.put(team_id, Team { ..team, member_ids: team.member_ids + [person_id] })
}

export mutation decline(edit db: State, edit tx: Tx, team_id: Text, person_id: Text) {
  team = access.chair(db, tx, team_id).team
  if team.member_ids.has(person_id) { fail calls.invalid("They have already been let in.") }
  db.requests.remove((team_id, person_id))
}
