// Proves that a meeting saves what its chair enters, and changes nothing else that they entered. A
// rule can't say that, since it doesn't see the request. Nothing calls this code.
import calls { Edit, Seen }
import server/backend { Tx }
import ./closing
import ./integrity { saved_meeting }
import ./item { Minutes, Notes, Terms }
import ./meeting { Meeting }
import ./meeting_parts { Outcome, Progress, Timing }
import ./meetings
import ./roster
import ./running
import ./state { State }

// It's refused only to someone who isn't the chair, or if a meeting is already open.
pub fn plan_is_saved(
  edit db: State,
  edit tx: Tx,
  team_id: Text,
  timing: Timing,
) -> ProofOnly<Bool> {
  claim result

  _ = meetings.plan(edit db, edit tx, team_id, timing) catch _ {
    return proof_only(
      not is_chair(old db, tx.user_id, team_id) or saved_meeting(old db, team_id) is not none
    )
  }

  proof_only(
    saved_meeting(db, team_id) is some(now)
      and now.timing == timing
      and now.present_ids == [tx.user_id]
      and now.outcomes.is_empty()
      and now.notes.is_empty()
      and now.next_steps.is_empty()
      and now.given_minutes.is_empty()
  )
}

pub fn timing_is_saved(
  edit db: State,
  edit tx: Tx,
  team_id: Text,
  id: Text,
  seen: Timing,
  timing: Timing,
) -> ProofOnly<Bool> {
  claim result

  _ = meetings.set_timing(edit db, edit tx, team_id, id, Edit.of(seen, timing)) catch _ {
    return proof_only(true)
  }

  proof_only(
    saved_meeting(old db, team_id) is some(was)
      and saved_meeting(db, team_id) is some(now)
      and now.timing == timing
      and identical((now.outcomes, now.notes), (was.outcomes, was.notes))
      and identical((now.next_steps, now.given_minutes), (was.next_steps, was.given_minutes))
      and keeps_ticks(db, team_id, was, now)
  )
}

// The chair can always untick anyone, and tick any member.
pub fn ticks_are_saved(
  edit db: State,
  edit tx: Tx,
  team_id: Text,
  id: Text,
  person_ids: List<Text>,
  is_present: Bool,
) -> ProofOnly<Bool> {
  claim result

  meetings.set_present(edit db, edit tx, team_id, id, person_ids, is_present) catch _ {
    return proof_only(
      not is_chair(old db, tx.user_id, team_id)
        or saved_meeting(old db, team_id)?.id != id
        or (is_present
          and any person_id in person_ids { not is_member(old db, person_id, team_id) })
    )
  }

  proof_only(
    saved_meeting(old db, team_id) is some(was)
      and saved_meeting(db, team_id) is some(now)
      and identical((now.timing, now.outcomes, now.notes), (was.timing, was.outcomes, was.notes))
      and identical((now.next_steps, now.given_minutes), (was.next_steps, was.given_minutes))
      and every person_id: Text {
        now.present_ids.has(person_id)
          == (may_stay_ticked(db, person_id, team_id, now)
            and if person_ids.has(person_id) { is_present } else { was.present_ids.has(person_id) })
      }
  )
}

// Starting unticks only those who have left the team.
pub fn start_is_saved(edit db: State, edit tx: Tx, team_id: Text, id: Text) -> ProofOnly<Bool> {
  claim result

  running.start(edit db, edit tx, team_id, id) catch _ { return proof_only(true) }
  proof_only(
    saved_meeting(old db, team_id) is some(was)
      and saved_meeting(db, team_id) is some(now)
      and now.started_at is not none
      and identical((now.timing, now.outcomes, now.notes), (was.timing, was.outcomes, was.notes))
      and identical((now.next_steps, now.given_minutes), (was.next_steps, was.given_minutes))
      and if was.started_at is none {
        keeps_ticks(db, team_id, was, now)
      } else {
        identical(now, was)
      }
  )
}

// The chair is never refused, if the item is on the agenda of the meeting that's under way, unless
// an earlier release left someone ticked who is out of the team.
pub fn outcome_is_saved(
  edit db: State,
  edit tx: Tx,
  team_id: Text,
  id: Text,
  item_id: Text,
  outcome: Outcome,
) -> ProofOnly<Bool> {
  claim result

  running.set_outcome(edit db, edit tx, team_id, id, item_id, outcome) catch _ {
    return proof_only(
      not is_chair(old db, tx.user_id, team_id)
        or not is_on_agenda(old db, team_id, id, item_id)
        or any person_id: Text { integrity.is_outsider_in_room(old db, team_id, person_id) }
    )
  }

  proof_only(
    saved_meeting(old db, team_id) is some(was)
      and saved_meeting(db, team_id) is some(now)
      and now.outcomes.get(item_id) == outcome
      and identical(now, Meeting { ..was, outcomes: now.outcomes, next_steps: now.next_steps })
      and keeps_other_outcomes(was, now, item_id)
      and keeps_other_steps(was, now, item_id)
      and if outcome is :continuing {
        now.next_steps.get(item_id) == was.next_steps.get(item_id)
      } else {
        not now.next_steps.has(item_id)
      }
  )
}

// Nor is the chair ever refused when they take an outcome back.
pub fn taking_back_is_saved(
  edit db: State,
  edit tx: Tx,
  team_id: Text,
  id: Text,
  item_id: Text,
) -> ProofOnly<Bool> {
  claim result

  running.set_outcome(edit db, edit tx, team_id, id, item_id, none) catch _ {
    return proof_only(
      not is_chair(old db, tx.user_id, team_id) or not is_on_agenda(old db, team_id, id, item_id)
    )
  }

  proof_only(
    saved_meeting(old db, team_id) is some(was)
      and saved_meeting(db, team_id) is some(now)
      and not now.outcomes.has(item_id)
      and not now.next_steps.has(item_id)
      and identical((now.timing, now.notes), (was.timing, was.notes))
      and identical(now.given_minutes, was.given_minutes)
      and (if was.outcomes.has(item_id) {
        keeps_ticks(db, team_id, was, now)
      } else {
        identical(now, was)
      })
      and keeps_other_outcomes(was, now, item_id)
      and keeps_other_steps(was, now, item_id)
  )
}

pub fn note_is_saved(
  edit db: State,
  edit tx: Tx,
  team_id: Text,
  id: Text,
  item_id: Text,
  seen: Notes,
  note: Notes,
) -> ProofOnly<Bool> {
  claim result

  _ = running.set_note(edit db, edit tx, team_id, id, item_id, Edit.of(seen, note)) catch _ {
    return proof_only(true)
  }

  proof_only(
    saved_meeting(old db, team_id) is some(was)
      and saved_meeting(db, team_id) is some(now)
      and now.notes.get(item_id) == note
      and identical(
        (now.timing, now.present_ids, now.outcomes, now.next_steps, now.given_minutes),
        (was.timing, was.present_ids, was.outcomes, was.next_steps, was.given_minutes),
      )
      and every other: Text {
        other == item_id or now.notes.get(other) == was.notes.get(other)
      }
  )
}

// It changes no item, and nothing else about the meeting.
pub fn next_step_is_saved(
  edit db: State,
  edit tx: Tx,
  team_id: Text,
  id: Text,
  item_id: Text,
  seen: Terms,
  terms: Terms,
) -> ProofOnly<Bool> {
  claim result

  _ = running.set_next_step(edit db, edit tx, team_id, id, item_id, Edit.of(seen, terms)) catch _ {
    return proof_only(true)
  }

  proof_only(
    saved_meeting(old db, team_id) is some(was)
      and saved_meeting(db, team_id) is some(now)
      and integrity.saved_item((old db).items, team_id, item_id) is some(item)
      and identical(db, State { ..old db, meetings: db.meetings })
      and identical(now, Meeting { ..was, next_steps: now.next_steps })
      and keeps_other_steps(was, now, item_id)
      and if terms.is_same_as(item.details.terms()) {
        not now.next_steps.has(item_id)
      } else {
        now.next_steps.get(item_id) == terms
      }
  )
}

// Only an item that's on the agenda or lacks time gets minutes, and its own remove them.
pub fn minutes_are_saved(
  edit db: State,
  edit tx: Tx,
  team_id: Text,
  id: Text,
  item_id: Text,
  seen: Minutes,
  minutes: Minutes,
) -> ProofOnly<Bool> {
  claim result

  _ = running.set_minutes(edit db, edit tx, team_id, id, item_id, Edit.of(seen, minutes)) catch _ {
    return proof_only(true)
  }

  proof_only(
    saved_meeting(old db, team_id) is some(was)
      and saved_meeting(db, team_id) is some(now)
      and integrity.saved_item((old db).items, team_id, item_id) is some(item)
      and (is_on_agenda(old db, team_id, id, item_id)
        or any left in was.agenda.left_out { left.topic.id == item_id and left.reason is :no_time })
      and identical(db, State { ..old db, meetings: db.meetings })
      and identical((now.timing, now.outcomes, now.notes), (was.timing, was.outcomes, was.notes))
      and identical(now.next_steps, was.next_steps)
      and keeps_ticks(db, team_id, was, now)
      and (if minutes == item.details.minutes {
        not now.given_minutes.has(item_id)
      } else {
        now.given_minutes.get(item_id) == minutes
      })
      and every other: Text {
        other == item_id or now.given_minutes.get(other) == was.given_minutes.get(other)
      }
  )
}

// The rules say what comes with a record, so they would pass a close that made none.
pub fn close_is_saved_once(
  edit db: State,
  edit tx: Tx,
  team_id: Text,
  seen: Seen<Progress>,
) -> ProofOnly<Bool> {
  claim result

  key = (team_id, seen.value.meeting_id)
  was_closed = db.records.has(key)
  closing.close(edit db, edit tx, team_id, seen) catch _ { return proof_only(true) }
  proof_only(db.records.row(key) is not none and if was_closed { identical(db, old db) })
}

// No meeting can keep a member in the team.
pub fn leaving_is_saved(edit db: State, edit tx: Tx, team_id: Text) -> ProofOnly<Bool> {
  claim result

  roster.leave(edit db, edit tx, team_id) catch _ {
    return proof_only(
      is_chair(old db, tx.user_id, team_id) or not is_member(old db, tx.user_id, team_id)
    )
  }

  proof_only(not is_member(db, tx.user_id, team_id))
}

spec fn keeps_ticks(db: State, team_id: Str, was: Meeting, now: Meeting) -> Bool {
  every id: Text {
    now.present_ids.has(id) == (was.present_ids.has(id) and may_stay_ticked(db, id, team_id, now))
  }
}

spec fn keeps_other_outcomes(was: Meeting, now: Meeting, item_id: Str) -> Bool {
  every other: Text {
    other == item_id or now.outcomes.get(other) == was.outcomes.get(other)
  }
}

spec fn keeps_other_steps(was: Meeting, now: Meeting, item_id: Str) -> Bool {
  every other: Text {
    other == item_id or now.next_steps.get(other) == was.next_steps.get(other)
  }
}

spec fn may_stay_ticked(db: State, person_id: Str, team_id: Str, held: Meeting) -> Bool {
  held.started_at is none or is_member(db, person_id, team_id)
}

spec fn is_chair(db: State, user_id: Str, team_id: Str) -> Bool {
  db.teams.row(team_id) is some(team) and team.chair_id == user_id
}

spec fn is_member(db: State, user_id: Str, team_id: Str) -> Bool {
  db.teams.row(team_id) is some(team) and team.member_ids.has(user_id)
}

spec fn is_on_agenda(db: State, team_id: Str, id: Str, item_id: Str) -> Bool {
  held = saved_meeting(db, team_id) else return false
  held.id == id
    and held.started_at is not none
    and any topic in held.agenda.topics { topic.id == item_id }
}
