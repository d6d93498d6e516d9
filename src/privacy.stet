// Proves that someone outside a team gets the same refusal from each of its calls, whatever the
// team holds and whether or not it exists. Nothing calls this code.
import calls { CallError, Edit, Seen }
import server/backend { Tx, User }
import ./closing
import ./item { Details, Minutes, Notes, Status, Terms }
import ./items { ItemState }
import ./meeting_parts { Outcome, Progress, Timing }
import ./meetings
import ./records
import ./requests
import ./roster
import ./running
import ./state { State }
import ./team { TeamName }
import ./teams

// These two list every export that names a team, apart from `requests.invitation` and
// `requests.ask`, which are for outsiders. Add a case for each new one.
pub type Query =
  | team
  | requests
  | items(Status)
  | item(Text)
  | meeting
  | records
  | record(Text)
  | history(Text)

pub type Mutation =
  | rename(Edit<TeamName>)
  | let_in(Text)
  | decline(Text)
  | set_deputy(Text?)
  | hand_over(Text)
  | take_chair
  | remove(Text)
  | leave
  | add(Details)
  | update(Text, Edit<Details>)
  | withdraw(Seen<ItemState>)
  | reopen(Seen<ItemState>)
  | plan(Timing)
  | set_timing(Text, Edit<Timing>)
  | set_present(Text, List<Text>, Bool)
  | start(Text)
  | set_outcome(Text, Text, Outcome?)
  | set_note(Text, Text, Edit<Notes>)
  | set_next_step(Text, Text, Edit<Terms>)
  | set_minutes(Text, Text, Edit<Minutes>)
  | cancel(Seen<Progress>)
  | close(Seen<Progress>)

pub fn query_is_refused(db: State, user: User, team_id: Text, asked: Query) -> Bool fails nothing {
  claim result

  if db.teams.get(team_id) is some(team) and team.member_ids.has(user.id) { return true }
  ask(db, user, team_id, asked) catch failure {
    return failure is CallError(refusal) and tells_nothing(refusal)
  }

  false
}

pub fn mutation_is_refused(edit db: State, edit tx: Tx, team_id: Text, sent: Mutation) -> Bool
    fails nothing {
  claim result

  if db.teams.get(team_id) is some(team) and team.member_ids.has(tx.user_id) { return true }
  send(edit db, edit tx, team_id, sent) catch failure {
    return failure is CallError(refusal) and tells_nothing(refusal)
  }

  false
}

fn tells_nothing(refusal: CallError) -> Bool {
  refusal == calls.not_found("There's no such team, or you aren't in it.")
}

pub fn ask(db: State, user: User, team_id: Text, asked: Query) {
  match asked {
    :team => _ = teams.one(user, db, team_id)
    :requests => _ = requests.waiting(user, db, team_id)
    :items(status) => _ = items.list(user, db, team_id, status)
    :item(id) => _ = items.one(user, db, team_id, id)
    :meeting => _ = meetings.current(user, db, team_id)
    :records => _ = records.list(user, db, team_id)
    :record(id) => _ = records.one(user, db, team_id, id)
    :history(id) => _ = records.history(user, db, team_id, id)
  }
}

fn send(edit db: State, edit tx: Tx, team_id: Text, sent: Mutation) {
  match sent {
    :rename(change) => _ = teams.rename(edit db, edit tx, team_id, change)
    :let_in(id) => requests.let_in(edit db, edit tx, team_id, id)
    :decline(id) => requests.decline(edit db, edit tx, team_id, id)
    :set_deputy(id) => roster.set_deputy(edit db, edit tx, team_id, id)
    :hand_over(id) => roster.hand_over(edit db, edit tx, team_id, id)
    :take_chair => roster.take_chair(edit db, edit tx, team_id)
    :remove(id) => roster.remove(edit db, edit tx, team_id, id)
    :leave => roster.leave(edit db, edit tx, team_id)
    :add(details) => _ = items.add(edit db, edit tx, team_id, details)
    :update(id, change) => _ = items.update(edit db, edit tx, team_id, id, change)
    :withdraw(seen) => items.withdraw(edit db, edit tx, team_id, seen)
    :reopen(seen) => items.reopen(edit db, edit tx, team_id, seen)
    :plan(timing) => _ = meetings.plan(edit db, edit tx, team_id, timing)
    :set_timing(id, change) => _ = meetings.set_timing(edit db, edit tx, team_id, id, change)
    :set_present(id, ids, is_present) =>
      meetings.set_present(edit db, edit tx, team_id, id, ids, is_present)
    :start(id) => running.start(edit db, edit tx, team_id, id)
    :set_outcome(id, item_id, outcome) =>
      running.set_outcome(edit db, edit tx, team_id, id, item_id, outcome)
    :set_note(id, item_id, change) =>
      _ = running.set_note(edit db, edit tx, team_id, id, item_id, change)
    :set_next_step(id, item_id, change) =>
      _ = running.set_next_step(edit db, edit tx, team_id, id, item_id, change)
    :set_minutes(id, item_id, change) =>
      _ = running.set_minutes(edit db, edit tx, team_id, id, item_id, change)
    :cancel(seen) => running.cancel(edit db, edit tx, team_id, seen)
    :close(seen) => closing.close(edit db, edit tx, team_id, seen)
  }
}
