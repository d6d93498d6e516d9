// Proves that a meeting saves what its chair enters, and changes nothing else that they entered. A
// rule can't say that, since it doesn't see the request. Nothing calls this code.
import calls { Edit, Seen }
import server/backend { Tx }
import ./closing
import ./integrity { saved_meeting }
import ./item { Notes }
import ./meeting { Outcome, Progress, Timing }
import ./meetings
import ./running
import ./state { State }

// It's refused only to someone who isn't the chair, or if a meeting is already open.
pub fn plan_is_saved(
  edit db: State,
  edit tx: Tx,
  team_id: Text,
  timing: Timing,
) -> ProofOnly<Bool> {
  claim result

  _ = meetings.plan(edit db, edit tx, team_id, timing) catch _ {
    return proof_only(
      not is_chair(old db, tx.user_id, team_id) or saved_meeting(old db, team_id) is not none
    )
  }

  proof_only(
    saved_meeting(db, team_id) is some(now)
      and now.timing == timing
      and now.present_ids == [tx.user_id]
      and now.outcomes.is_empty()
      and now.notes.is_empty()
  )
}

pub fn timing_is_saved(
  edit db: State,
  edit tx: Tx,
  team_id: Text,
  id: Text,
  seen: Timing,
  timing: Timing,
) -> ProofOnly<Bool> {
  claim result

  _ = meetings.set_timing(edit db, edit tx, team_id, id, Edit.of(seen, timing)) catch _ {
    return proof_only(true)
  }

  proof_only(
    saved_meeting(old db, team_id) is some(was)
      and saved_meeting(db, team_id) is some(now)
      and now.timing == timing
      and identical(
        (now.present_ids, now.outcomes, now.notes),
        (was.present_ids, was.outcomes, was.notes),
      )
  )
}

// The chair can always untick anyone, and tick any member.
pub fn ticks_are_saved(
  edit db: State,
  edit tx: Tx,
  team_id: Text,
  id: Text,
  person_ids: List<Text>,
  is_present: Bool,
) -> ProofOnly<Bool> {
  claim result

  meetings.set_present(edit db, edit tx, team_id, id, person_ids, is_present) catch _ {
    return proof_only(
      not is_chair(old db, tx.user_id, team_id)
        or saved_meeting(old db, team_id)?.id != id
        or (is_present
          and any person_id in person_ids { not is_member(old db, person_id, team_id) })
    )
  }

  proof_only(
    saved_meeting(old db, team_id) is some(was)
      and saved_meeting(db, team_id) is some(now)
      and identical((now.timing, now.outcomes, now.notes), (was.timing, was.outcomes, was.notes))
      and every person_id: Text {
        now.present_ids.has(person_id)
          == if person_ids.has(person_id) { is_present } else { was.present_ids.has(person_id) }
      }
  )
}

// Starting unticks only those who have left the team.
pub fn start_is_saved(edit db: State, edit tx: Tx, team_id: Text, id: Text) -> ProofOnly<Bool> {
  claim result

  running.start(edit db, edit tx, team_id, id) catch _ { return proof_only(true) }
  proof_only(
    saved_meeting(old db, team_id) is some(was)
      and saved_meeting(db, team_id) is some(now)
      and db.teams.row(team_id) is some(team)
      and now.started_at is not none
      and identical((now.timing, now.outcomes, now.notes), (was.timing, was.outcomes, was.notes))
      and every person_id: Text {
        now.present_ids.has(person_id)
          == (was.present_ids.has(person_id)
            and (was.started_at is not none or team.member_ids.has(person_id)))
      }
  )
}

// The chair is never refused, if the item is on the agenda of the meeting that's under way.
pub fn outcome_is_saved(
  edit db: State,
  edit tx: Tx,
  team_id: Text,
  id: Text,
  item_id: Text,
  outcome: Outcome?,
) -> ProofOnly<Bool> {
  claim result

  running.set_outcome(edit db, edit tx, team_id, id, item_id, outcome) catch _ {
    return proof_only(
      not is_chair(old db, tx.user_id, team_id) or not is_on_agenda(old db, team_id, id, item_id)
    )
  }

  proof_only(
    saved_meeting(old db, team_id) is some(was)
      and saved_meeting(db, team_id) is some(now)
      and now.outcomes.get(item_id) == outcome
      and identical(
        (now.timing, now.present_ids, now.notes),
        (was.timing, was.present_ids, was.notes),
      )
      and every other: Text {
        other == item_id or now.outcomes.get(other) == was.outcomes.get(other)
      }
  )
}

pub fn note_is_saved(
  edit db: State,
  edit tx: Tx,
  team_id: Text,
  id: Text,
  item_id: Text,
  seen: Notes,
  note: Notes,
) -> ProofOnly<Bool> {
  claim result

  _ = running.set_note(edit db, edit tx, team_id, id, item_id, Edit.of(seen, note)) catch _ {
    return proof_only(true)
  }

  proof_only(
    saved_meeting(old db, team_id) is some(was)
      and saved_meeting(db, team_id) is some(now)
      and now.notes.get(item_id) == note
      and identical(
        (now.timing, now.present_ids, now.outcomes),
        (was.timing, was.present_ids, was.outcomes),
      )
      and every other: Text {
        other == item_id or now.notes.get(other) == was.notes.get(other)
      }
  )
}

// The rules say what comes with a record, so they would pass a close that made none.
pub fn close_is_saved_once(
  edit db: State,
  edit tx: Tx,
  team_id: Text,
  seen: Seen<Progress>,
) -> ProofOnly<Bool> {
  claim result

  key = (team_id, seen.value.meeting_id)
  was_closed = db.records.has(key)
  closing.close(edit db, edit tx, team_id, seen) catch _ { return proof_only(true) }
  proof_only(db.records.row(key) is not none and if was_closed { identical(db, old db) })
}

spec fn is_chair(db: State, user_id: Str, team_id: Str) -> Bool {
  db.teams.row(team_id) is some(team) and team.chair_id == user_id
}

spec fn is_member(db: State, user_id: Str, team_id: Str) -> Bool {
  db.teams.row(team_id) is some(team) and team.member_ids.has(user_id)
}

spec fn is_on_agenda(db: State, team_id: Str, id: Str, item_id: Str) -> Bool {
  held = saved_meeting(db, team_id) else return false
  held.id == id
    and held.started_at is not none
    and any topic in held.agenda.topics { topic.id == item_id }
}
