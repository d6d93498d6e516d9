// What a close does to the tables. This is only for proofs, and never runs.
import server/private_rows
import ./integrity
import ./meeting { Meeting, Record }
import ./rules
import ./state { State }

// Closing claims this, and each rule about items claims that it's enough. So those are proved one
// at a time, where all together they're too long a search.
pub spec fn is_close(before: State, after: State) -> Bool {
  opaque

  any team_id: Text {
    any record: Record { closes_with(before, after, team_id, record) }
  }
}

pub spec fn closes_with(before: State, after: State, team_id: Text, record: Record) -> Bool {
  ended = record.meeting
  key = (team_id, ended.id)
  integrity.saved_meeting(before, team_id)?.id == ended.id
    and after.meetings.differs_only_at(before.meetings, team_id)
    and before.records.row(key) is none
    and after.records.differs_only_at(before.records, key)
    and after.records.row(key) is some(row)
    and identical(row.read(private_rows.read_as(row.owner)), some(record))
    and has_only_settled(before, after, team_id, ended)
    and (every topic in ended.agenda.topics {
      is_settled(before, after, (team_id, topic.id), ended)
    })
    and every left in ended.agenda.left_out {
      is_settled(before, after, (team_id, left.topic.id), ended)
    }
}

// No item has changed, except by being settled.
pub spec fn has_only_settled(before: State, after: State, team_id: Str, ended: Meeting) -> Bool {
  every key: (Text, Text) {
    identical(after.items.row(key), before.items.row(key))
      or (key.0 == team_id and is_settled(before, after, key, ended))
  }
}

pub spec fn is_settled(before: State, after: State, key: (Text, Text), ended: Meeting) -> Bool {
  old_row = before.items.row(key) else return false
  new_row = after.items.row(key) else return false
  was = old_row.read(private_rows.read_as(old_row.owner)) else return false
  now = new_row.read(private_rows.read_as(key.0)) else return false
  is_counted = if ended.agenda.leaves_out(key.1) {
    now.passed_over == was.passed_over + 1
  } else {
    now.passed_over == 0 and ended.agenda.includes(key.1)
  }

  is_counted
    and now.status
      == (if ended.outcomes.get(key.1) is some(:finished) { :finished } else { was.status })
    and identical(now.details, rules.after_step(was.details, ended.next_steps.get(key.1)))
    and now.author_id == was.author_id
}
