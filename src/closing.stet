// Closing a meeting, which is the only thing that finishes an item, changes its count or gives it
// its next step.
import calls { Seen }
import server/backend { Tx }
import ./access { Member }
import ./closing_spec { closes_with, has_only_settled, is_close, is_settled }
import ./integrity
import ./item { Item, Terms }
import ./meeting { Meeting, Record }
import ./meeting_parts { Outcome, Progress }
import ./rules
import ./state { State }
import ./team { Team }

export mutation close(edit db: State, edit tx: Tx, team_id: Text, seen: Seen<Progress>) {
  chair = access.chair(db, tx, team_id)
  id = seen.value.meeting_id

  // The chair wanted it closed, and it is, so a second try succeeds without doing anything.
  if db.records.has((team_id, id)) { return }

  saved = access.meeting(db, chair, id)
  saved.check_started()
  seen.check_unchanged(saved.progress())

  replace_meeting(edit db, chair, record_of(saved, chair.team))
}

fn replace_meeting(edit db: State, chair: Member, record: Record) {
  proved require integrity.saved_meeting(db, chair.team_id)?.id == record.meeting.id
  proved require db.records.row((chair.team_id, record.meeting.id)) is none

  claim if succeeds { is_close(old db, db) }

  settle_items(edit db, chair, record.meeting)
  db.add_record(chair.team_id, record)
  db.meetings.remove(chair.team_id)
  prove closes_with(old db, db, chair.team_id, record)
}

fn record_of(held: Meeting, team: Team) -> Record {
  claim rules.is_record_of(result, held, team)
  claim if held.lists_items_once() { result.meeting.lists_items_once() }

  Record {
    meeting: held.ended(),
    chair_id: team.chair_id,
    absent_ids: held.absent_among(team.member_ids),
  }
}

fn settle_items(edit db: State, chair: Member, ended: Meeting) {
  claim identical(db, State { ..old db, items: db.items })
  claim if succeeds { has_only_settled(old db, db, chair.team_id, ended) }
  claim if succeeds {
    every topic in ended.agenda.topics { is_settled(old db, db, (chair.team_id, topic.id), ended) }
  }

  claim if succeeds {
    every left in ended.agenda.left_out {
      is_settled(old db, db, (chair.team_id, left.topic.id), ended)
    }
  }

  claim if succeeds and ended.lists_items_once() {
    every topic in ended.agenda.put_off {
      identical(
        db.items.row((chair.team_id, topic.id)),
        (old db).items.row((chair.team_id, topic.id)),
      )
    }
  }

  // Each item is read as it was before the loop, so even one that's listed twice counts once.
  original = copy db
  topics = ended.agenda.candidates()
  left_out_ids = Set.of(ended.agenda.left_out.map(left => left.topic.id))
  for done, topic in topics {
    invariant identical(db, State { ..original, items: db.items })
    invariant has_only_settled(original, db, chair.team_id, ended)
    invariant every earlier in topics[..done] {
      is_settled(original, db, (chair.team_id, earlier.id), ended)
    }

    item = access.item(original, chair, topic.id)
    (is_left_out, outcome) = (left_out_ids.has(topic.id), ended.outcomes.get(topic.id))
    next_step = ended.next_steps.get(topic.id)
    db.put_item(chair.team_id, topic.id, settled(item, is_left_out, outcome, next_step))
  }

  prove every at, topic in ended.agenda.topics { identical(topics[at], topic) }
  prove every at, left in ended.agenda.left_out {
    identical(topics[ended.agenda.topics.size + at], left.topic)
  }
}

// The item was either left out or discussed. One that's put off isn't touched.
fn settled(item: Item, is_left_out: Bool, outcome: Outcome?, next_step: Terms?) -> Item {
  claim identical(result.details, rules.after_step(item.details, next_step))

  details = if next_step is some(terms) { item.details.with_terms(terms) } else { item.details }
  passed_over = if is_left_out { item.passed_over + 1 } else { 0 }
  is_finished = outcome is some(:finished)
  Item { ..item, details, passed_over, status: if is_finished { :finished } else { item.status } }
}
