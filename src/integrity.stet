// How an open meeting agrees with its team's items. This is only for proofs, and never runs.
import server/private_rows { Private }
import ./agenda { Agenda, Topic }
import ./item { Item }
import ./meeting { Meeting }
import ./revision_spec { is_revision }
import ./state { Items, State }

// ## What's true between any two changes

pub spec fn is_sound(db: State) -> Bool {
  every team_id: Text {
    if saved_meeting(db, team_id) is some(meeting) {
      meeting.is_consistent() and agrees_with_items(db.items, team_id, meeting.agenda)
    }
  }
}

pub proof fn new_server_is_sound() { claim is_sound(State {}) }

// An item that's left out or put off may have been edited or withdrawn since the agenda was built.
pub spec fn agrees_with_items(items: Items, team_id: Str, built: Agenda) -> Bool {
  (every topic in built.topics { is_copy_of_open_item(items, team_id, topic) })
    and (every left in built.left_out { is_still_waiting(items, team_id, left.topic) })
    and every topic in built.put_off { is_still_waiting(items, team_id, topic) }
}

spec fn is_still_waiting(items: Items, team_id: Str, topic: Topic) -> Bool {
  saved_item(items, team_id, topic.id) is some(item)
    and item.passed_over == topic.passed_over
    and item.status is not :finished
}

// ## What each change does

// A meeting starts with each of the open items, and keeps just those for as long as it's open.
pub spec fn loses_no_item(before: State, after: State) -> Bool {
  every team_id: Text {
    if saved_meeting(after, team_id) is some(meeting) {
      if saved_meeting(before, team_id) is some(was) and was.started_at is not none {
        meeting.id == was.id
          and meeting.started_at == was.started_at
          and meeting.lists_same_items(was)
      } else if meeting.started_at is not none {
        every id: Text {
          meeting.agenda.times_listed(id) == Int(is_open(after.items, team_id, id))
        }
      }
    }
  }
}

// No change moves the count of an item that's listed as put off, not even the close.
pub spec fn leaves_put_off_counts_alone(before: State, after: State) -> Bool {
  every team_id: Text {
    if saved_meeting(before, team_id) is some(meeting) {
      every topic in meeting.agenda.put_off {
        saved_item(after.items, team_id, topic.id) is some(item)
          and item.passed_over == topic.passed_over
      }
    }
  }
}

// With the `where` on Meeting, this means that an item with no outcome needs only members.
pub spec fn puts_no_outsider_in_room(before: State, after: State) -> Bool {
  every team_id: Text {
    every id: Text {
      if is_outsider_in_room(after, team_id, id) { is_outsider_in_room(before, team_id, id) }
    }
  }
}

// Whether someone is ticked in a started meeting, but isn't in its team.
pub spec fn is_outsider_in_room(db: State, team_id: Text, id: Text) -> Bool {
  meeting = saved_meeting(db, team_id) else return false
  is_member = db.teams.row(team_id) is some(team) and team.member_ids.has(id)
  meeting.started_at is not none and meeting.present_ids.has(id) and not is_member
}

// Whenever an agenda is built, even its left-out and put-off items are as they're saved.
pub spec fn builds_from_saved_items(before: State, after: State) -> Bool {
  every team_id: Text {
    if saved_meeting(after, team_id) is some(meeting) {
      (saved_meeting(before, team_id) is some(was) and is_arranged_alike(was, meeting))
        or is_up_to_date(after.items, team_id, meeting.agenda)
    }
  }
}

pub spec fn is_arranged_alike(a: Meeting, b: Meeting) -> Bool {
  identical(a.agenda, b.agenda)
    and identical(a.timing, b.timing)
    and identical(a.present_ids, b.present_ids)
    and identical(a.given_minutes, b.given_minutes)
}

// Each copy is the item as it's saved now, and only an item that's withdrawn is listed as that.
pub spec fn is_up_to_date(items: Items, team_id: Str, built: Agenda) -> Bool {
  (every topic in built.topics { is_copy_of_open_item(items, team_id, topic) })
    and (every topic in built.put_off { is_copy_of_open_item(items, team_id, topic) })
    and every left in built.left_out {
      if left.reason is :withdrawn {
        saved_item(items, team_id, left.topic.id) is some(item)
          and item.passed_over == left.topic.passed_over
          and item.status is :withdrawn
      } else {
        is_copy_of_open_item(items, team_id, left.topic)
      }
    }
}

// ## What follows for a meeting that stays open

pub proof fn revision_keeps_these(before: State, after: State) {
  require is_revision(before, after), is_sound(before)

  claim is_sound(after)
  claim loses_no_item(before, after)
  claim builds_from_saved_items(before, after)
  claim leaves_put_off_counts_alone(before, after)
}

// ## Reading rows

pub spec fn is_copy_of_open_item(items: Items, team_id: Str, topic: Topic) -> Bool {
  item = saved_item(items, team_id, topic.id) else return false
  item.status is :open
    and topic.title == item.details.title
    and topic.owner_id == item.details.owner_id
    and topic.due == item.details.due
    and topic.needed_ids == item.details.needed_ids
    and topic.minutes == item.details.minutes
    and topic.not_before == item.details.not_before
    and topic.passed_over == item.passed_over
}

pub spec fn is_open(items: Items, team_id: Str, id: Str) -> Bool {
  saved_item(items, team_id, id) is some(item) and item.status is :open
}

pub spec fn saved_item(items: Items, team_id: Str, id: Str) -> Item? {
  inside(items.row((team_id, id)))
}

pub spec fn saved_meeting(db: State, team_id: Str) -> Meeting? { inside(db.meetings.row(team_id)) }

spec fn inside<T: Copy + Owned>(found: Private<T>?) -> T? {
  row = try found
  row.read(private_rows.read_as(row.owner))
}
