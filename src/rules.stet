// The tests behind `State.rules`. Each compares the State before a change with the State after it.
// They don't call access.stet, so a mistake there can't also weaken a rule.
import server/private_rows { Private }
import ./item { Item }
import ./state { State }
import ./team { Team }

// ## Teams

pub fn only_chair_changes_team(before: State, after: State, user_id: Str) -> Bool {
  after.teams.all_changes(before.teams, (_, old_team, new_team) => {
    new_team is some(team) and may_change_team(user_id, old_team, team)
  })
}

// All that anyone else can do is start a team, leave one, or take the chair as its deputy.
fn may_change_team(user_id: Str, old_team: Team?, team: Team) -> Bool {
  was = old_team else return team.chair_id == user_id and team.member_ids.size == 1
  if was.chair_id == user_id { return true }
  if not was.member_ids.has(user_id) { return false }
  team == was.without(user_id) or (was.deputy_id == user_id and team == was.chaired_by(user_id))
}

pub fn only_chair_answers_requests(before: State, after: State, user_id: Str) -> Bool {
  after.requests.all_changes(before.requests, (key, _, request) => {
    if request is none { is_chair(before, user_id, key.0) } else { key.1 == user_id }
  })
}

// ## Items

pub fn only_keepers_change_items(before: State, after: State, user_id: Str) -> Bool {
  after.items.all_changes(before.items, (key, old_row, new_row) => {
    team = before.teams.get(key.0) else return false
    row = new_row else return false
    row.owner == key.0 and is_keeper(user_id, team, inside(old_row else row))
  })
}

fn is_keeper(user_id: Str, team: Team, item: Item) -> Bool {
  team.member_ids.has(user_id)
    and (user_id == item.details.owner_id or user_id == item.author_id or user_id == team.chair_id)
}

// ## Meetings

pub fn only_chair_runs_meetings(before: State, after: State, user_id: Str) -> Bool {
  after.meetings.all_changes(before.meetings, (team_id, _, _) => is_chair(before, user_id, team_id))
}

pub fn items_on_agenda_stay_fixed(before: State, after: State) -> Bool {
  after.items.all_changes(before.items, (key, old_row, _) => {
    meeting = inside(after.meetings.get(key.0) else return true)
    old_row is none or not meeting.agenda.topics.any(topic => topic.id == key.1)
  })
}

// ## Reading rows

fn is_chair(db: State, user_id: Str, team_id: Str) -> Bool {
  db.teams.get(team_id) is some(team) and team.chair_id == user_id
}

fn inside<T: Copy + Owned>(row: Private<T>) -> T {
  row.read(private_rows.read_as(row.owner)) else never
}
