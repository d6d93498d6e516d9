// Closing a meeting, which is the only thing that finishes an item or counts it as passed over.
import calls { Seen }
import server/backend { Tx }
import server/private_rows { Private }
import ./access { Member }
import ./item { Item }
import ./meeting { Meeting, Progress, Record }
import ./state { State }
import ./agenda

export mutation close(edit db: State, edit tx: Tx, team_id: Text, seen: Seen<Progress>) {
  chair = access.chair(db, tx, team_id)
  id = seen.value.meeting_id

  // The chair wanted it closed, and it is, so a second try succeeds without doing anything.
  if db.records.has((team_id, id)) { return }

  saved = access.meeting(db, chair, id)
  saved.check_started()
  seen.check_unchanged(saved.progress())

  ended = saved.ended()
  settle_items(edit db, chair, ended)
  absent_ids = ended.absent_among(chair.team.member_ids)
  db.add_record(team_id, Record { meeting: ended, chair_id: chair.id, absent_ids })
  db.meetings.remove(team_id)
}

fn settle_items(edit db: State, chair: Member, ended: Meeting) {
  claim identical(db, State { ..old db, items: db.items })
  claim if succeeds {
    has_settled(old db, db, chair.team_id, ended, ended.agenda.candidates())
  }

  // Each item is read as it was before the loop, so even one that's listed twice counts once.
  original = copy db
  topics = ended.agenda.candidates()
  for done, topic in topics {
    invariant identical(db, State { ..original, items: db.items })
    invariant has_settled(original, db, chair.team_id, ended, topics[..done])

    item = access.item(original, chair, topic.id)
    db.put_item(chair.team_id, topic.id, settled(item, topic.id, ended))
  }
}

fn settled(item: Item, id: Str, ended: Meeting) -> Item {
  if ended.agenda.leaves_out(id) { return Item { ..item, passed_over: item.passed_over + 1 } }
  if ended.outcomes.get(id) is some(:finished) { return Item { ..item, status: :finished } }
  item
}

// These topics' items have been settled, and no item has changed in any other way.
spec fn has_settled(
  before: State,
  after: State,
  team_id: Str,
  ended: Meeting,
  topics: [agenda.Topic],
) -> Bool {
  (every topic in topics { is_settled(before, after, (team_id, topic.id), ended) })
    and every key: (Text, Text) {
      identical(after.items.row(key), before.items.row(key))
        or (key.0 == team_id and is_settled(before, after, key, ended))
    }
}

spec fn is_settled(before: State, after: State, key: (Text, Text), ended: Meeting) -> Bool {
  old_row = before.items.row(key) else return false
  new_row = after.items.row(key) else return false
  was = old_row.read(private_rows.read_as(old_row.owner)) else return false
  now = new_row.read(private_rows.read_as(key.0)) else return false
  now.passed_over == was.passed_over + (if ended.agenda.leaves_out(key.1) { 1 } else { 0 })
    and (now.status == was.status or ended.outcomes.get(key.1) is some(:finished))
}
