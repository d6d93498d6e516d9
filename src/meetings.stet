// Planning a team's meeting. Each change names its meeting, so one that comes from a screen which
// is out of date can't land on the next.
import calls { Edit }
import server/backend { Tx, User }
import ./access { Member }
import ./agenda { Topic }
import ./integrity
import ./meeting { Meeting, Timing }
import ./meeting_view { MeetingView }
import ./roster
import ./state { State }

export query current(user: User, db: State, team_id: Text) -> MeetingView? {
  viewer = access.member(db, user, team_id)
  saved = try access.open_meeting(db, viewer)
  if saved.has_started() { return meeting_view.of_open(db, viewer, saved) }
  meeting_view.of_open(
    db,
    viewer,
    saved.with_agenda(open_topics(db, viewer), viewer.team.member_ids),
  )
}

pub fn open_topics(db: State, viewer: Member) -> List<Topic> {
  claim every topic in result {
    integrity.is_copy_of_open_item(db.items, viewer.team_id, topic)
  }

  claim every id: Text {
    agenda.times_in(result, id) == Int(integrity.is_open(db.items, viewer.team_id, id))
  }

  access.items(db, viewer, :open).map(((id, item)) => Topic(id, item))
}

export mutation plan(edit db: State, edit tx: Tx, team_id: Text, timing: Timing) -> Text {
  chair = access.chair(db, tx, team_id)
  if db.meetings.has(team_id) { fail calls.invalid("This team already has a meeting open.") }
  id = tx.new_id()
  db.put_meeting(team_id, Meeting { id, timing, present_ids: [chair.id] })
  id
}

export mutation set_timing(
  edit db: State,
  edit tx: Tx,
  team_id: Text,
  id: Text,
  change: Edit<Timing>,
) -> Timing {
  chair = access.chair(db, tx, team_id)
  saved = access.meeting(db, chair, id)
  timing = change.over(saved.timing)
  db.put_meeting(team_id, saved.rearranged(timing, saved.present_ids, open_topics(db, chair)))
  timing
}

export mutation set_present(
  edit db: State,
  edit tx: Tx,
  team_id: Text,
  id: Text,
  person_ids: List<Text>,
  is_present: Bool,
) {
  chair = access.chair(db, tx, team_id)
  saved = access.meeting(db, chair, id)
  var present_ids = saved.present_ids.filter(other => not person_ids.has(other))
  if is_present {
    for person_id in person_ids { roster.check_in_team(chair.team, person_id) }
    present_ids += chair.team.member_ids.filter(other => person_ids.has(other))
  }

  db.put_meeting(team_id, saved.rearranged(saved.timing, present_ids, open_topics(db, chair)))
}
