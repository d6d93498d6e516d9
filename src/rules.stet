// The tests behind `State.rules`. Each compares the State before a change with the State after it.
// They call nothing that the mutations call, so a mistake there can't also weaken a rule.
import server/private_rows { Private }
import ./agenda { LeftOut }
import ./closing_spec { is_close }
import ./item { Details, Item, Terms }
import ./meeting { Meeting, Record }
import ./revision_spec { is_revision }
import ./state { State }
import ./team { Team }

// ## Teams

pub fn only_chair_changes_team(before: State, after: State, user_id: Str) -> Bool {
  after.teams.all_changes(before.teams, (_, old_team, new_team) => {
    new_team is some(team) and may_change_team(user_id, old_team, team)
  })
}

// All that anyone else can do is start a team, leave one, or take the chair as its deputy.
fn may_change_team(user_id: Str, old_team: Team?, team: Team) -> Bool {
  was = old_team else return team.chair_id == user_id and team.member_ids.size == 1
  if was.chair_id == user_id { return true }
  if not was.member_ids.has(user_id) { return false }
  team.name == was.name
    and (has_only_left(user_id, was, team) or has_only_taken_chair(user_id, was, team))
}

fn has_only_left(user_id: Str, was: Team, team: Team) -> Bool {
  team.member_ids == was.member_ids.filter(id => id != user_id)
    and team.chair_id == was.chair_id
    and if was.deputy_id == user_id {
      team.deputy_id is none
    } else {
      team.deputy_id == was.deputy_id
    }
}

fn has_only_taken_chair(user_id: Str, was: Team, team: Team) -> Bool {
  was.deputy_id == user_id
    and team.chair_id == user_id
    and team.deputy_id == was.chair_id
    and team.member_ids == was.member_ids
}

pub fn newcomers_asked_and_were_let_in(before: State, after: State, user_id: Str) -> Bool {
  after.teams.all_changes(before.teams, (team_id, old_team, new_team) => {
    (some(was), some(team)) = (old_team, new_team) else return true
    team.member_ids.all(id => {
      was.member_ids.has(id) or (was.chair_id == user_id and before.requests.has((team_id, id)))
    })
  })
}

pub fn only_chair_answers_requests(before: State, after: State, user_id: Str) -> Bool {
  after.requests.all_changes(before.requests, (key, _, request) => {
    if request is none { is_chair(before, user_id, key.0) } else { key.1 == user_id }
  })
}

// ## Items

pub fn only_keepers_change_items(before: State, after: State, user_id: Str) -> Bool {
  after.items.all_changes(before.items, (key, old_row, new_row) => {
    team = before.teams.get(key.0) else return false
    row = new_row else return false
    row.owner == key.0 and is_keeper(user_id, team, inside(old_row else row))
  })
}

fn is_keeper(user_id: Str, team: Team, item: Item) -> Bool {
  team.member_ids.has(user_id)
    and (user_id == item.details.owner_id or user_id == item.author_id or user_id == team.chair_id)
}

// The rule above trusts `author_id`, so a change that could set it could let anyone edit the item.
pub fn authors_are_true(before: State, after: State, user_id: Str) -> Bool {
  after.items.all_changes(before.items, (_, old_row, new_row) => {
    author_id = inside(new_row else return true).author_id
    if old_row is some(was) { author_id == inside(was).author_id } else { author_id == user_id }
  })
}

// ## Meetings

pub fn only_chair_runs_meetings(before: State, after: State, user_id: Str) -> Bool {
  after.meetings.all_changes(before.meetings, (team_id, _, new_row) => {
    if new_row is some(row) and row.owner != team_id { return false }
    is_chair(before, user_id, team_id) or has_only_left_the_room(before, after, user_id, team_id)
  })
}

// Someone who leaves the team is unticked. integrity.stet says what the new agenda has to be.
fn has_only_left_the_room(before: State, after: State, user_id: Str, team_id: Str) -> Bool {
  old_team = before.teams.get(team_id) else return false
  team = after.teams.get(team_id) else return false
  was = inside(before.meetings.get(team_id) else return false)
  now = inside(after.meetings.get(team_id) else return false)
  old_team.member_ids.has(user_id)
    and not team.member_ids.has(user_id)
    and was.started_at is not none
    and was.present_ids.has(user_id)
    and now.present_ids.all(id => was.present_ids.has(id))
    and was.present_ids.all(id => now.present_ids.has(id) == team.member_ids.has(id))
    and keeps_all_but_ticks_and_agenda(now, was)
}

fn keeps_all_but_ticks_and_agenda(now: Meeting, was: Meeting) -> Bool {
  // A new field won't compile until it's listed here.
  Meeting {
    id,
    timing,
    started_at,
    outcomes,
    notes,
    next_steps,
    given_minutes,
    present_ids: _,
    agenda: _,
  } = now

  id == was.id
    and timing == was.timing
    and started_at == was.started_at
    and outcomes == was.outcomes
    and notes == was.notes
    and next_steps == was.next_steps
    and given_minutes == was.given_minutes
}

pub fn items_on_agenda_stay_fixed(before: State, after: State) -> Bool {
  after.items.all_changes(before.items, (key, old_row, _) => {
    meeting = inside(after.meetings.get(key.0) else return true)
    old_row is none or not meeting.agenda.topics.any(topic => topic.id == key.1)
  })
}

// An outcome that's already there may be changed after its people have gone.
pub fn outcomes_need_their_people(before: State, after: State) -> Bool {
  claim if is_revision(before, after) { result }

  after.meetings.all_changes(before.meetings, (team_id, old_row, new_row) => {
    meeting = inside(new_row else return true)
    team = after.teams.get(team_id) else return false
    meeting.agenda.topics.all(topic => {
      not meeting.outcomes.has(topic.id)
        or (old_row is some(was) and inside(was).outcomes.has(topic.id))
        or topic.needed_ids.all(id => meeting.present_ids.has(id) and team.member_ids.has(id))
    })
  })
}

// A meeting begins with no given minutes, and the change that gives some does nothing to any item.
// `only_chair_runs_meetings` says who may make it.
pub fn minutes_stay_in_their_meeting(before: State, after: State) -> Bool {
  claim if is_revision(before, after) { result }

  after.meetings.all_changes(before.meetings, (_, old_row, new_row) => {
    now = inside(new_row else return true)
    was = inside(old_row else return now.given_minutes.is_empty())
    if now.id != was.id { return now.given_minutes.is_empty() }
    now.given_minutes == was.given_minutes
      or (was.started_at is not none and after.items.all_changes(before.items, (_, _, _) => false))
  })
}

// ## Closing

// A record is added by the chair, under the id of the meeting that it replaces. It's never edited
// or removed, so no meeting can be `just_closed` a second time.
pub fn meetings_close_once(before: State, after: State, user_id: Str) -> Bool {
  after.records.all_changes(before.records, (key, old_row, _) => {
    meeting = inside(before.meetings.get(key.0) else return false)
    old_row is none
      and key.1 == meeting.id
      and not after.meetings.has(key.0)
      and is_chair(before, user_id, key.0)
  })
}

pub fn records_match_their_meetings(before: State, after: State) -> Bool {
  after.records.all_changes(before.records, (key, _, new_row) => {
    row = new_row else return true
    team = before.teams.get(key.0) else return false
    held = inside(before.meetings.get(key.0) else return false)
    row.owner == key.0 and held.started_at is not none and is_record_of(inside(row), held, team)
  })
}

pub fn is_record_of(record: Record, held: Meeting, team: Team) -> Bool {
  record.chair_id == team.chair_id
    and record.absent_ids == team.member_ids.filter(id => not held.present_ids.has(id))
    and record.meeting.present_ids == held.present_ids
    and keeps_all_but_ticks_and_agenda(record.meeting, held)
    and keeps_the_agenda(record.meeting, held)
}

// The only difference is that the items with no outcome have moved to those that were left out.
fn keeps_the_agenda(recorded: Meeting, held: Meeting) -> Bool {
  skipped = held.agenda.topics.filter(topic => not held.outcomes.has(topic.id))
  not_reached = skipped.map(topic => LeftOut { topic, reason: :not_reached })
  recorded.agenda.topics == held.agenda.topics.filter(topic => held.outcomes.has(topic.id))
    and recorded.agenda.left_out == not_reached + held.agenda.left_out
    and recorded.agenda.put_off == held.agenda.put_off
}

pub fn only_closing_counts(before: State, after: State) -> Bool {
  claim if is_close(before, after) { result }

  changes_at_a_close = after.items.all_changes(before.items, (key, old_row, new_row) => {
    (was, now) = (count_in(old_row), count_in(new_row))
    now == was or ((now == was + 1 or now == 0) and just_closed(before, after, key.0) is not none)
  })

  changes_at_a_close and closing_counts_only_its_items(before, after)
}

fn closing_counts_only_its_items(before: State, after: State) -> Bool {
  after.records.all_changes(before.records, (record_key, _, record) => {
    meeting = inside(record else return true).meeting
    left_out_ids = Set.of(meeting.agenda.left_out.map(left => left.topic.id))
    after.items.all_changes(before.items, (key, old_row, new_row) => {
      key.0 != record_key.0
        or count_in(new_row) == count_in(old_row)
        or left_out_ids.has(key.1)
        or (count_in(new_row) == 0 and meeting.agenda.topics.any(topic => topic.id == key.1))
    })
  })
}

pub fn closing_counts_all_left_out(before: State, after: State) -> Bool {
  claim if is_close(before, after) { result }

  after.records.all_changes(before.records, (key, _, new_row) => {
    inside(new_row else return true).meeting.agenda.left_out.all(left => {
      item_key = (key.0, left.topic.id)
      count_in(after.items.get(item_key)) == count_in(before.items.get(item_key)) + 1
    })
  })
}

// The rule above covers a left-out item, and none is also on the agenda (integrity.stet).
pub fn closing_clears_all_discussed(before: State, after: State) -> Bool {
  claim if is_close(before, after) { result }

  after.records.all_changes(before.records, (key, _, new_row) => {
    held = inside(new_row else return true).meeting
    held.agenda.topics.all(topic => {
      count_in(after.items.get((key.0, topic.id))) == 0
        or held.agenda.left_out.any(left => left.topic.id == topic.id)
    })
  })
}

pub fn only_closing_finishes(before: State, after: State) -> Bool {
  claim if is_close(before, after) { result }

  after.items.all_changes(before.items, (key, old_row, new_row) => {
    if is_finished(old_row) or not is_finished(new_row) { return true }
    id = just_closed(before, after, key.0) else return false
    after.records.read(
      (key.0, id),
      row => inside(row).meeting.outcomes.get(key.1) is some(:finished),
    ) else false
  })
}

// The items on an agenda are open (integrity.stet), so one that continues stays open.
pub fn closing_follows_outcomes(before: State, after: State) -> Bool {
  claim if is_close(before, after) { result }

  after.records.all_changes(before.records, (key, _, new_row) => {
    meeting = inside(new_row else return true).meeting
    meeting.agenda.topics.all(topic => {
      was = inside(before.items.get((key.0, topic.id)) else return false)
      now = inside(after.items.get((key.0, topic.id)) else return false)
      now.status
        == if meeting.outcomes.get(topic.id) is some(:finished) { :finished } else { was.status }
    })
  })
}

// The chair may edit any item, so no other rule would stop closing or canceling from doing it.
pub fn ending_edits_only_by_next_steps(before: State, after: State) -> Bool {
  claim if is_close(before, after) { result }

  after.items.all_changes(before.items, (key, old_row, new_row) => {
    if not before.meetings.has(key.0) or after.meetings.has(key.0) { return true }
    (was, now) = (inside(old_row else return false), inside(new_row else return false))
    now.details == after_step(was.details, step_just_recorded(before, after, key))
      and now.author_id == was.author_id
      and (now.status == was.status or now.status is :finished)
  })
}

// The rule above only sees the items that have changed, so it would pass a close that skipped one.
pub fn closing_gives_next_steps(before: State, after: State) -> Bool {
  claim if is_close(before, after) { result }

  after.records.all_changes(before.records, (key, _, new_row) => {
    meeting = inside(new_row else return true).meeting
    meeting.agenda.topics.all(topic => {
      was = inside(before.items.get((key.0, topic.id)) else return false)
      now = inside(after.items.get((key.0, topic.id)) else return false)
      now.details == after_step(was.details, meeting.next_steps.get(topic.id))
    })
  })
}

pub fn after_step(was: Details, next_step: Terms?) -> Details {
  Terms { owner_id, due, needed_ids, minutes, not_before } = next_step else return was
  Details { title: was.title, notes: was.notes, owner_id, due, needed_ids, minutes, not_before }
}

// An item's next step in the record that this change made, if it made one.
fn step_just_recorded(before: State, after: State, key: (Text, Text)) -> Terms? {
  id = try just_closed(before, after, key.0)
  try after.records.read((key.0, id), row => copy inside(row).meeting.next_steps.get(key.1))
}

// The id of the team's meeting, if this change is the one that gave it a record. This is called for
// each item, so it uses `read`, where `get` would copy the whole agenda.
fn just_closed(before: State, after: State, team_id: Str) -> Text? {
  id = try before.meetings.read(team_id, row => copy inside(row).id)
  if before.records.has((team_id, id)) or not after.records.has((team_id, id)) { return none }
  id
}

// ## Reading rows

fn is_chair(db: State, user_id: Str, team_id: Str) -> Bool {
  db.teams.get(team_id) is some(team) and team.chair_id == user_id
}

fn count_in(row: Private<Item>?) -> Int { inside(row else return 0).passed_over }

fn is_finished(row: Private<Item>?) -> Bool { inside(row else return false).status is :finished }

fn inside<T: Copy + Owned>(row: Private<T>) -> read T {
  row.read(private_rows.read_as(row.owner)) else never
}
