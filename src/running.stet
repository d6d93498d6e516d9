// Starting a meeting, recording what it decides, and calling it off.
import calls { Edit, Seen }
import server/backend { Tx }
import ./access { Member }
import ./item { Minutes, Notes, Terms }
import ./items
import ./meeting { Conditions, Meeting }
import ./meeting_parts { Outcome, Progress }
import ./meetings { drafted, save_revision, with_new_agenda }
import ./state { State }

// From here on the agenda is saved, so a new item can't push off one that's being discussed.
export mutation start(edit db: State, edit tx: Tx, team_id: Text, id: Text) {
  chair = access.chair(db, tx, team_id)
  saved = access.meeting(db, chair, id)
  if saved.has_started() { return }
  proof meeting.no_outcome_before_start(saved)
  ready = drafted(db, chair, saved)
  if ready.present_ids.is_empty() { fail calls.invalid("Tick who is in the room first.") }
  save_revision(edit db, chair, ready.started(tx.now))
}

// An outcome can be changed or taken back, and does nothing to its item until the meeting closes.
export mutation set_outcome(
  edit db: State,
  edit tx: Tx,
  team_id: Text,
  id: Text,
  item_id: Text,
  outcome: Outcome?,
) {
  chair = access.chair(db, tx, team_id)
  saved = meeting_about(db, chair, id, item_id)
  if outcome is some(chosen) {
    if not saved.outcomes.has(item_id) { check_needs_only_members(chair, saved, item_id) }
    save_revision(edit db, chair, saved.with_outcome(item_id, chosen))
  } else if saved.outcomes.has(item_id) {
    // The item may have kept its place only because it was discussed.
    (held, outcomes) = (saved.without_next_step(item_id), saved.outcomes_without(item_id))
    conditions = Conditions { ..held.conditions(), outcomes }
    save_revision(edit db, chair, with_new_agenda(db, chair, held, conditions))
  }
}

export mutation set_note(
  edit db: State,
  edit tx: Tx,
  team_id: Text,
  id: Text,
  item_id: Text,
  change: Edit<Notes>,
) -> Notes {
  chair = access.chair(db, tx, team_id)
  saved = meeting_about(db, chair, id, item_id)
  note = change.over(saved.note_on(item_id))
  var notes = saved.notes
  notes[item_id] = note
  save_revision(edit db, chair, Meeting { ..saved, notes })
  note
}

// This edits the terms that the item will have after the close. Giving it those that it has now
// removes its next step, even if they name someone who has left the team.
export mutation set_next_step(
  edit db: State,
  edit tx: Tx,
  team_id: Text,
  id: Text,
  item_id: Text,
  change: Edit<Terms>,
) -> Terms {
  chair = access.chair(db, tx, team_id)
  saved = meeting_about(db, chair, id, item_id)
  if saved.outcomes.get(item_id) is not some(:continuing) {
    fail calls.invalid("Only an item that's recorded as continuing can have a next step.")
  }

  standing = access.item(db, chair, item_id).details.terms()
  terms = change.over(saved.next_steps.get(item_id) else standing)
  revised = if terms.is_same_as(standing) {
    saved.without_next_step(item_id)
  } else {
    items.check_terms(chair.team, terms)
    saved.with_next_step(item_id, terms)
  }

  save_revision(edit db, chair, revised)
  revised.next_steps.get(item_id) else standing
}

// This edits the minutes that the item takes in this meeting. Giving it its own removes the change.
export mutation set_minutes(
  edit db: State,
  edit tx: Tx,
  team_id: Text,
  id: Text,
  item_id: Text,
  change: Edit<Minutes>,
) -> Minutes {
  chair = access.chair(db, tx, team_id)
  saved = access.meeting(db, chair, id)
  saved.check_started()
  topic = saved.agenda.competing_for_time(item_id)
    else fail calls.invalid("That item isn't on the agenda, or left out for lack of time.")
  minutes = change.over(topic.length(saved.given_minutes))

  // A left-out item may have been edited, and the agenda will go by what's saved now.
  var given = copy saved.given_minutes
  if minutes == access.item(db, chair, item_id).details.minutes {
    _ = given.swap_remove(item_id)
  } else {
    given[item_id] = minutes
  }

  conditions = Conditions { ..saved.conditions(), given_minutes: given }
  save_revision(edit db, chair, with_new_agenda(db, chair, saved, conditions))
  minutes
}

export mutation cancel(edit db: State, edit tx: Tx, team_id: Text, seen: Seen<Progress>) {
  saved = access.meeting(db, access.chair(db, tx, team_id), seen.value.meeting_id)
  seen.check_unchanged(saved.progress())
  db.meetings.remove(team_id)
}

fn meeting_about(db: State, chair: Member, id: Str, item_id: Str) -> Meeting {
  saved = access.meeting(db, chair, id)
  saved.check_started()
  if not saved.agenda.includes(item_id) { fail calls.invalid("That item isn't on the agenda.") }
  saved
}

// Only a meeting that an earlier release left under way can fail this.
fn check_needs_only_members(chair: Member, saved: Meeting, item_id: Str) {
  member_ids = chair.team.member_ids
  if saved.agenda.topics.any(
    topic => topic.id == item_id and not topic.has_its_people(member_ids)
  ) {
    fail calls.invalid("That item needs someone who has left the team. Update the agenda first.")
  }
}
