// What the server saves, and the rules that it follows. Rows are held in memory, and each change is
// synced to a log on disk before the reply is sent.
import server/members
import server/saved_state
import server/store
import ./roles { Role }
import ./team { Team }

// A form shows the message that follows each `where`.
pub type UserName = Text
  where not it.is_blank() and it.char_count() <= 100, "Enter a name of up to 100 characters."

pub data TeamIndexes { member: store.Index<Text> }

pub TeamIndexes is store.Indexes<Text, Team> {
  fn add_keys(edit self, _id: Text, team: Team) {
    for member_id in team.member_ids { @member.add(member_id) }
  }
}

// Anyone can choose any name, so the chair goes by the address, which has been confirmed.
pub data JoinRequest { email: Text }

pub type State {
  // By user id. Show these to others, and not email addresses.
  pub names: store.Table<Text, UserName> = store.Table(),
  pub teams: store.Table<Text, Team, store.InMemory, TeamIndexes> = store.Table(),  // by id
  pub requests: store.Table<(Text, Text), JoinRequest> = store.Table(),  // by team and user
}

pub State is store.Tables

pub const database = saved_state.Database<State>.new()

// Users sign in with an email address that they've shown is theirs. Their session is in a cookie.
pub const store_options: saved_state.Options = saved_state.Options {
  members: members.Options {
    token_transport: :cookie,
    names: :confirmed_emails,
    // So that an admin who leaves can be removed by another. Any admin can then demote or disable
    // the rest, so say that in your README.
    top_role: Role.admin.rank(),
  },
}

pub State is saved_state.Stored {
  keeps_members = true
  keeps_jobs = true
  staff_role = Role.staff.rank()  // The lowest rank for an export that takes `Staff`.

  // This runs after every change, whichever mutation, job or sign-up made it. If a rule is broken,
  // nothing is saved. Each `proved require` also has `stet prove` show that no mutation breaks it.
  fn rules(before: State, after: State, edit tx: saved_state.Tx) {
    // A new table won't compile until it's listed here. Give it a rule, or write `name: _`.
    State { names, teams, requests } = after

    only_own_name = names.all_changes(before.names, (member_id, _, _) => member_id == tx.user_id)
    tx.guard_rule(
      "only staff can set someone else's name",
      only_own_name or tx.role >= Role.staff.rank(),
    )

    by_chair = teams.all_changes(before.teams, (_, old_team, new_team) => {
      new_team is some(team) and may_change_team(tx.user_id, old_team, team)
    })

    kept_teams =
      tx.keeps_rule("only its chair can change a team, but for leaving it or standing in", by_chair)
    proved require kept_teams

    own_requests = requests.all_changes(before.requests, (key, _, request) => {
      if request is none { before.is_chair(tx.user_id, key.0) } else { key.1 == tx.user_id }
    })

    kept_requests =
      tx.keeps_rule("people ask to join for themselves, and only the chair answers", own_requests)
    proved require kept_requests
  }
}

fn State.is_chair(self, user_id: Str, team_id: Str) -> Bool {
  @teams.get(team_id) is some(team) and team.chair_id == user_id
}

fn may_change_team(user_id: Str, old_team: Team?, team: Team) -> Bool {
  was = old_team else return team.chair_id == user_id and team.member_ids.size == 1
  if was.chair_id == user_id { return true }
  if not was.member_ids.has(user_id) { return false }
  team == was.without(user_id) or (was.deputy_id == user_id and team == was.chaired_by(user_id))
}
