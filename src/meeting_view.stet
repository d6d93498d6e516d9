// A meeting, as the page shows it.
import time
import ./access { Member }
import ./agenda { Reason, Topic, total_minutes }
import ./item { Minutes, Notes, Terms }
import ./meeting { Meeting, Record }
import ./meeting_parts { Outcome, Progress, Timing }
import ./next_step_view { NextStepView }
import ./roster { Teammate }
import ./state { State }

// `minutes` are what it takes in this meeting, and `planned` are the item's own if those differ.
pub data TopicView {
  id: Text,
  title: Text,
  owner: Teammate,
  due: time.Date,
  needed: List<Teammate>,
  missing: List<Teammate>,
  minutes: Minutes,
  planned: Minutes?,
  passed_over: Int,
}

// `place` counts from 1, and `start` is in minutes from the start of the meeting. `terms` are the
// item's own, whatever its next step.
pub data Slot {
  topic: TopicView,
  place: Int,
  start: Int,
  outcome: Outcome?,
  note: Notes,
  terms: Terms,
  next_step: NextStepView?,
}

// An item that's either left out for a `reason`, or put off `until` a date. `has_changed` is
// whether it differs from what the agenda went by, and is false in a record.
pub data OffAgendaView {
  topic: TopicView,
  reason: Reason?,
  until: time.Date?,
  note: Notes,
  has_changed: Bool,
} where (reason is none) != (until is none)

pub type Attendance = present | left_early | absent

// `needed_for` counts the items that need them, on the agenda or left out.
pub data Attendee { person: Teammate, attendance: Attendance, needed_for: Int }

pub data MeetingView {
  id: Text,
  team_id: Text,
  timing: Timing,
  started_at: Moment?,
  is_closed: Bool,
  progress: Progress,
  attendees: List<Attendee>,
  slots: List<Slot>,
  minutes_used: Int,
  left_out: List<OffAgendaView>,
  put_off: List<OffAgendaView>,
}

pub fn of_open(db: State, viewer: Member, saved: Meeting) -> MeetingView {
  claim shows_meeting(result, saved)

  shown(db, viewer, saved, saved.absent_among(viewer.team.member_ids))
}

pub fn of_record(db: State, viewer: Member, record: Record) -> MeetingView {
  claim shows_meeting(result, record.meeting)

  shown(db, viewer, record.meeting, record.absent_ids, is_closed: true)
}

// The page is sent the very agenda that the other claims are about.
spec fn shows_meeting(sent: MeetingView, saved: Meeting) -> Bool {
  sent.timing == saved.timing
    and sent.minutes_used == total_minutes(saved.agenda.topics, saved.given_minutes)
    and sent.slots.size == saved.agenda.topics.size
    and sent.left_out.size == saved.agenda.left_out.size
    and sent.put_off.size == saved.agenda.put_off.size
    and (every at, topic in saved.agenda.topics {
      shows_topic(sent.slots[at].topic, topic, saved)
        and sent.slots[at].outcome == saved.outcomes.get(topic.id)
        and sent.slots[at].next_step?.terms == saved.next_steps.get(topic.id)
    })
    and (every at, topic in saved.agenda.put_off {
      shows_topic(sent.put_off[at].topic, topic, saved)
        and sent.put_off[at].until is some(day)
        and topic.not_before == day
    })
    and every at, left in saved.agenda.left_out {
      shows_topic(sent.left_out[at].topic, left.topic, saved)
        and sent.left_out[at].reason == left.reason
    }
}

spec fn shows_topic(sent: TopicView, topic: Topic, saved: Meeting) -> Bool {
  sent.id == topic.id
    and sent.minutes == topic.length(saved.given_minutes)
    and (sent.planned else sent.minutes) == topic.minutes
    and sent.planned != sent.minutes
    and sent.passed_over == topic.passed_over
}

fn shown(
  db: State,
  viewer: Member,
  saved: Meeting,
  absent_ids: [Text],
  is_closed: Bool = false,
) -> MeetingView {
  is_under_way = saved.has_started() and not is_closed
  topics = saved.agenda.topics
  MeetingView {
    id: saved.id,
    team_id: viewer.team_id,
    timing: saved.timing,
    started_at: saved.started_at,
    is_closed,
    progress: saved.progress(),
    attendees: attendees(db, viewer, saved, absent_ids),
    slots: List.filled_by(topics.size, i => Slot {
      topic: topic_view(db, viewer, saved, topics[i]),
      place: i + 1,
      start: total_minutes(topics[..i], saved.given_minutes),
      outcome: saved.outcomes.get(topics[i].id),
      note: saved.note_on(topics[i].id),
      terms: topics[i].terms(),
      next_step: next_step_view.of(db, viewer, saved, topics[i]),
    }),
    minutes_used: total_minutes(topics, saved.given_minutes),
    left_out: saved.agenda.left_out.map(
      left => off_agenda_view(db, viewer, saved, is_under_way, left.topic, left.reason)
    ),
    put_off: saved.agenda.put_off.map(
      topic => off_agenda_view(db, viewer, saved, is_under_way, topic, none)
    ),
  }
}

// An item that has no `reason` for being left out is put off.
fn off_agenda_view(
  db: State,
  viewer: Member,
  saved: Meeting,
  is_under_way: Bool,
  topic: Topic,
  reason: Reason?,
) -> OffAgendaView {
  OffAgendaView {
    topic: topic_view(db, viewer, saved, topic),
    reason,
    until: if reason is none {
      topic.not_before else panic("only an item that has a date is put off")
    } else {
      none
    },
    note: saved.note_on(topic.id),
    has_changed: is_under_way and has_changed(db, viewer, topic, reason),
  }
}

fn has_changed(db: State, viewer: Member, topic: Topic, reason: Reason?) -> Bool {
  access.read_item(db, viewer, topic.id, now => {
    // An agenda goes by nothing else about an item that it lists as withdrawn.
    if reason is some(:withdrawn) { now.status is not :withdrawn } else { topic.differs_from(now) }
  }) else panic("no item is ever deleted")
}

fn attendees(db: State, viewer: Member, saved: Meeting, absent_ids: [Text]) -> List<Attendee> {
  var needed_for = Map<Text, Int>()
  for topic in saved.agenda.candidates() {
    for id in topic.needed_ids { needed_for.get_or_insert(id, 0) += 1 }
  }

  // Someone who left early is listed even if they have also left the team.
  early_ids = saved.early_leaver_ids()
  ids = saved.present_ids + absent_ids + early_ids.filter(id => not absent_ids.has(id))
  roster.teammates(db, viewer, ids).map(person => Attendee {
    person,
    attendance: if saved.present_ids.has(person.id) {
      :present
    } else if early_ids.has(person.id) {
      :left_early
    } else {
      :absent
    },
    needed_for: needed_for.get(person.id) else 0,
  })
}

fn topic_view(db: State, viewer: Member, saved: Meeting, topic: Topic) -> TopicView {
  needed = roster.teammates(db, viewer, topic.needed_ids)
  minutes = topic.length(saved.given_minutes)
  TopicView {
    id: topic.id,
    title: topic.title,
    owner: roster.teammate(db, viewer, topic.owner_id),
    due: topic.due,
    needed,
    missing: needed.filter(person => not saved.present_ids.has(person.id)),
    minutes,
    planned: if minutes == topic.minutes { none } else { topic.minutes },
    passed_over: topic.passed_over,
  }
}
