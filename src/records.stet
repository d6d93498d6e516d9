// The meetings that have been closed.
import fields
import time
import server/backend { User }
import ./access { Member }
import ./agenda { Reason, total_minutes }
import ./meeting { Meeting }
import ./meeting_parts { Outcome }
import ./meeting_view { MeetingView }
import ./next_step_view { NextStepView }
import ./roster { Teammate }
import ./state { State }

pub data RecordSummary {
  id: Text,
  date: time.Date,
  present: Int,
  minutes: Int,
  finished: Int,
  continuing: Int,
  left_out: Int,
}

pub RecordSummary is fields.Fields

pub data RecordView { meeting: MeetingView, chair: Teammate }

// What one meeting did with an item.
pub data Appearance {
  key meeting_id: Text,
  date: time.Date,
  fate: Fate,
  note: Text,
  next_step: NextStepView?,
}

pub type Fate = discussed(Outcome) | passed_over(Reason)

export query list(user: User, db: State, team_id: Text) -> List<RecordSummary> {
  access.map_records(db, access.member(db, user, team_id), record => summary(record.meeting))
}

fn summary(closed: Meeting) -> RecordSummary {
  outcomes = closed.agenda.topics.filter_map(topic => closed.outcomes.get(topic.id))
  RecordSummary {
    id: closed.id,
    date: closed.timing.date,
    present: closed.present_ids.size,
    minutes: total_minutes(closed.agenda.topics, closed.given_minutes),
    finished: outcomes.count(outcome => outcome is :finished),
    continuing: outcomes.count(outcome => outcome is :continuing),
    left_out: closed.agenda.left_out.size,
  }
}

export query one(user: User, db: State, team_id: Text, id: Text) -> RecordView {
  viewer = access.member(db, user, team_id)
  record = access.record(db, viewer, id)
  RecordView {
    meeting: meeting_view.of_record(db, viewer, record),
    chair: roster.teammate(db, viewer, record.chair_id),
  }
}

export query history(user: User, db: State, team_id: Text, item_id: Text) -> List<Appearance> {
  viewer = access.member(db, user, team_id)
  access
    .map_records(db, viewer, record => appearance(db, viewer, record.meeting, item_id))
    .filter_map(it => it)
}

fn appearance(db: State, viewer: Member, closed: Meeting, item_id: Str) -> Appearance? {
  fate: Fate = match closed.agenda.left_out.first_where(left => left.topic.id == item_id) {
    some(left) => :passed_over(left.reason)
    none => :discussed(try closed.outcomes.get(item_id))
  }

  discussed = closed.agenda.topics.first_where(topic => topic.id == item_id)
  Appearance {
    meeting_id: closed.id,
    date: closed.timing.date,
    fate,
    note: closed.note_on(item_id),
    next_step: if discussed is some(topic) {
      next_step_view.of(db, viewer, closed, topic)
    } else {
      none
    },
  }
}
