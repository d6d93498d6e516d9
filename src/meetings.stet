// Planning a team's meeting. Each change names its meeting, so one that comes from a screen which
// is out of date can't land on the next.
import calls { Edit }
import server/backend { Tx, User }
import ./access { Member }
import ./agenda { GivenMinutes, Topic }
import ./integrity
import ./meeting { Meeting, Outcome, Timing }
import ./meeting_view { MeetingView }
import ./roster
import ./state { State }
import ./team { Team }

export query current(user: User, db: State, team_id: Text) -> MeetingView? {
  viewer = access.member(db, user, team_id)
  saved = try access.open_meeting(db, viewer)
  if saved.has_started() { return meeting_view.of_open(db, viewer, saved) }
  meeting_view.of_open(db, viewer, drafted(db, viewer, saved))
}

// A planned meeting, with the agenda that it would start with now.
pub fn drafted(db: State, viewer: Member, planned: Meeting) -> Meeting {
  claim result.is_in_order() and result.gives_true_reasons()
  claim every id: Text {
    result.agenda.times_listed(id) == Int(integrity.is_open(db.items, viewer.team_id, id))
  }

  claim integrity.is_up_to_date(db.items, viewer.team_id, result.agenda)
  claim integrity.agrees_with_items(db.items, viewer.team_id, result.agenda)

  planned.with_agenda(open_topics(db, viewer), viewer.team.member_ids)
}

fn open_topics(db: State, viewer: Member) -> List<Topic> {
  claim every topic in result {
    integrity.is_copy_of_open_item(db.items, viewer.team_id, topic)
  }

  claim every id: Text {
    agenda.times_in(result, id) == Int(integrity.is_open(db.items, viewer.team_id, id))
  }

  access.items(db, viewer, :open).map(((id, item)) => Topic(id, item))
}

export mutation plan(edit db: State, edit tx: Tx, team_id: Text, timing: Timing) -> Text {
  chair = access.chair(db, tx, team_id)
  if db.meetings.has(team_id) { fail calls.invalid("This team already has a meeting open.") }
  id = tx.new_id()
  db.put_meeting(team_id, Meeting { id, timing, present_ids: [chair.id] })
  id
}

export mutation set_timing(
  edit db: State,
  edit tx: Tx,
  team_id: Text,
  id: Text,
  change: Edit<Timing>,
) -> Timing {
  chair = access.chair(db, tx, team_id)
  saved = access.meeting(db, chair, id)
  timing = change.over(saved.timing)
  Meeting { present_ids, outcomes, given_minutes, .. } = saved
  db.put_meeting(team_id, rebuilt(db, chair, saved, timing, present_ids, outcomes, given_minutes))
  timing
}

export mutation set_present(
  edit db: State,
  edit tx: Tx,
  team_id: Text,
  id: Text,
  person_ids: List<Text>,
  is_present: Bool,
) {
  chair = access.chair(db, tx, team_id)
  saved = access.meeting(db, chair, id)
  present_ids = ticked(chair.team, saved.present_ids, person_ids, is_present)
  Meeting { timing, outcomes, given_minutes, .. } = saved
  db.put_meeting(team_id, rebuilt(db, chair, saved, timing, present_ids, outcomes, given_minutes))
}

// Who is present once `person_ids` have been ticked or unticked.
fn ticked(team: Team, present_ids: [Text], person_ids: [Text], is_present: Bool) -> List<Text> {
  claim if succeeds {
    every id: Text {
      result.has(id) == if person_ids.has(id) { is_present } else { present_ids.has(id) }
    }
  }

  others = present_ids.filter(id => not person_ids.has(id))
  if not is_present { return others }
  for done, id in person_ids {
    invariant every checked in person_ids[..done] { team.member_ids.has(checked) }

    roster.check_in_team(team, id)
  }

  others + team.member_ids.filter(id => person_ids.has(id))
}

// For someone who is going out of the team. If they aren't in the room, the agenda stays as it is.
pub fn untick_leaver(edit db: State, editor: Member, person_id: Str) {
  saved = access.open_meeting(db, editor) else return
  if not saved.has_started() or not saved.present_ids.has(person_id) { return }
  others = saved.present_ids.filter(id => id != person_id)
  prove every id: Text {
    others.has(id) == (saved.present_ids.has(id) and id != person_id)
  }

  Meeting { timing, outcomes, given_minutes, .. } = saved
  db.put_meeting(
    editor.team_id,
    rebuilt(db, editor, saved, timing, others, outcomes, given_minutes),
  )
}

// The meeting with its agenda built again, from its items as they're saved now.
pub fn rebuilt(
  db: State,
  editor: Member,
  saved: Meeting,
  timing: Timing,
  ticked_ids: [Text],
  outcomes: Map<Text, Outcome>,
  given_minutes: GivenMinutes,
) -> Meeting {
  require meeting.are_all_continuing(saved.next_steps, outcomes)

  claim if succeeds and saved.lists_items_once() and saved.has_items_for(outcomes) {
    result.is_consistent()
  }

  claim if succeeds and integrity.agrees_with_items(db.items, editor.team_id, saved.agenda) {
    integrity.is_up_to_date(db.items, editor.team_id, result.agenda)
      and integrity.agrees_with_items(db.items, editor.team_id, result.agenda)
  }

  claim if succeeds {
    identical(result, Meeting {
      ..saved,
      timing,
      outcomes,
      given_minutes,
      present_ids: result.present_ids,
      agenda: result.agenda,
    })
  }

  claim if succeeds {
    every id: Text {
      result.present_ids.has(id)
        == (ticked_ids.has(id) and (saved.started_at is none or editor.team.member_ids.has(id)))
    }
  }

  // In a meeting that an earlier release started, someone who is out of the team may be ticked.
  present_ids = ticked_ids.filter(id => not saved.has_started() or editor.team.member_ids.has(id))
  saved.rearranged(timing, present_ids, outcomes, given_minutes, open_topics(db, editor))
}
