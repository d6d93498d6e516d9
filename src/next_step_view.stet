// An item's next step, as the page shows it.
import time
import ./access { Member }
import ./agenda { Topic }
import ./item { Terms }
import ./meeting { Meeting }
import ./roster { Teammate }
import ./state { State }

pub data NextStepView { terms: Terms, changes: List<Change> }

// One way in which a next step differs from the item as it was discussed.
pub type Change =
  | owner(Teammate)
  | due(time.Date)
  | needed(List<Teammate>)
  | minutes(Int)
  | not_before(time.Date?)

pub fn of(db: State, viewer: Member, saved: Meeting, topic: Topic) -> NextStepView? {
  terms = try saved.next_steps.get(topic.id)
  Terms { owner_id, due, needed_ids, minutes, not_before } = terms
  var changes = List<Change>()
  if owner_id != topic.owner_id { changes.push(:owner(roster.teammate(db, viewer, owner_id))) }
  if due != topic.due { changes.push(:due(due)) }
  if needed_ids.sorted() != topic.needed_ids.sorted() {
    changes.push(:needed(roster.teammates(db, viewer, needed_ids)))
  }

  if minutes != topic.minutes { changes.push(:minutes(minutes)) }
  if not_before != topic.not_before { changes.push(:not_before(not_before)) }
  NextStepView { terms, changes }
}
