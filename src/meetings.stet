// Planning a team's meeting. Each change names its meeting, so one that comes from a screen which
// is out of date can't land on the next.
import calls { Edit }
import server/backend { Tx, User }
import ./access { Member }
import ./agenda { Topic }
import ./integrity
import ./meeting { Conditions, Meeting }
import ./meeting_parts { Timing }
import ./meeting_view { MeetingView }
import ./revision_spec { is_revision, may_follow, revises, stays_sound }
import ./roster
import ./state { State }
import ./team { Team }

export query current(user: User, db: State, team_id: Text) -> MeetingView? {
  viewer = access.member(db, user, team_id)
  saved = try access.open_meeting(db, viewer)
  if saved.has_started() { return meeting_view.of_open(db, viewer, saved) }
  meeting_view.of_open(db, viewer, drafted(db, viewer, saved))
}

// A planned meeting, with the agenda that it would start with now.
pub fn drafted(db: State, viewer: Member, planned: Meeting) -> Meeting {
  claim result.is_in_order() and result.gives_true_reasons()
  claim every id: Text {
    result.agenda.times_listed(id) == Int(integrity.is_open(db.items, viewer.team_id, id))
  }

  claim integrity.is_up_to_date(db.items, viewer.team_id, result.agenda)
  claim integrity.agrees_with_items(db.items, viewer.team_id, result.agenda)

  planned.with_agenda(open_topics(db, viewer), viewer.team.member_ids)
}

fn open_topics(db: State, viewer: Member) -> List<Topic> {
  claim every topic in result {
    integrity.is_copy_of_open_item(db.items, viewer.team_id, topic)
  }

  claim every id: Text {
    agenda.times_in(result, id) == Int(integrity.is_open(db.items, viewer.team_id, id))
  }

  access.items(db, viewer, :open).map(((id, item)) => Topic(id, item))
}

export mutation plan(edit db: State, edit tx: Tx, team_id: Text, timing: Timing) -> Text {
  chair = access.chair(db, tx, team_id)
  if db.meetings.has(team_id) { fail calls.invalid("This team already has a meeting open.") }
  id = tx.new_id()
  db.put_meeting(team_id, Meeting { id, timing, present_ids: [chair.id] })
  id
}

export mutation set_timing(
  edit db: State,
  edit tx: Tx,
  team_id: Text,
  id: Text,
  change: Edit<Timing>,
) -> Timing {
  chair = access.chair(db, tx, team_id)
  saved = access.meeting(db, chair, id)
  timing = change.over(saved.timing)
  conditions = Conditions { ..saved.conditions(), timing }
  save_revision(edit db, chair, with_new_agenda(db, chair, saved, conditions))
  timing
}

export mutation set_present(
  edit db: State,
  edit tx: Tx,
  team_id: Text,
  id: Text,
  person_ids: List<Text>,
  is_present: Bool,
) {
  chair = access.chair(db, tx, team_id)
  saved = access.meeting(db, chair, id)
  present_ids = ticked(chair.team, saved.present_ids, person_ids, is_present)
  conditions = Conditions { ..saved.conditions(), present_ids }
  save_revision(edit db, chair, with_new_agenda(db, chair, saved, conditions))
}

// Who is present once `person_ids` have been ticked or unticked.
fn ticked(team: Team, present_ids: [Text], person_ids: [Text], is_present: Bool) -> List<Text> {
  claim if succeeds {
    every id: Text {
      result.has(id) == if person_ids.has(id) { is_present } else { present_ids.has(id) }
    }
  }

  others = present_ids.filter(id => not person_ids.has(id))
  if not is_present { return others }
  for done, id in person_ids {
    invariant every checked in person_ids[..done] { team.member_ids.has(checked) }

    roster.check_in_team(team, id)
  }

  others + team.member_ids.filter(id => person_ids.has(id))
}

// For someone who is going out of the team. If they aren't in the room, the agenda stays as it is.
pub fn untick_leaver(edit db: State, editor: Member, person_id: Str) {
  claim identical(db, State { ..old db, meetings: db.meetings })
  claim if succeeds {
    if integrity.saved_meeting(old db, editor.team_id) is some(was)
        and was.has_started()
        and was.present_ids.has(person_id) {
      db.meetings.differs_only_at((old db).meetings, editor.team_id)
        and db.meetings.row(editor.team_id)?.owner == editor.team_id
        and integrity.saved_meeting(db, editor.team_id) is some(now)
        and identical((now.id, now.timing, now.started_at), (was.id, was.timing, was.started_at))
        and identical((now.outcomes, now.notes), (was.outcomes, was.notes))
        and identical((now.next_steps, now.given_minutes), (was.next_steps, was.given_minutes))
        and stays_sound(db.items, editor.team_id, was, now)
        and every id: Text {
          now.present_ids.has(id)
            == (was.present_ids.has(id) and id != person_id and editor.team.member_ids.has(id))
        }
    } else {
      identical(db, old db)
    }
  }

  saved = access.open_meeting(db, editor) else return
  if not saved.has_started() or not saved.present_ids.has(person_id) { return }
  others = saved.present_ids.filter(id => id != person_id)
  prove every id: Text {
    others.has(id) == (saved.present_ids.has(id) and id != person_id)
  }

  conditions = Conditions { ..saved.conditions(), present_ids: others }
  db.put_meeting(editor.team_id, with_new_agenda(db, editor, saved, conditions))
}

// Saves what the open meeting has become.
pub fn save_revision(edit db: State, editor: Member, take now: Meeting) {
  proved require db.teams.row(editor.team_id)?.member_ids == editor.team.member_ids
  proved require integrity.saved_meeting(db, editor.team_id) is some(was)
    and may_follow(db.items, editor.team_id, editor.team.member_ids, was, now)

  proved require every id in now.present_ids {
    now.started_at is none
      or editor.team.member_ids.has(id)
      or integrity.is_outsider_in_room(db, editor.team_id, id)
  }

  claim identical(db, State { ..old db, meetings: db.meetings })
  claim identical(integrity.saved_meeting(db, editor.team_id), some(now))
  claim is_revision(old db, db)
  claim integrity.puts_no_outsider_in_room(old db, db)

  db.put_meeting(editor.team_id, now)
  prove revises(old db, db, editor.team_id)
}

// Gives the meeting under these conditions, with its agenda built again from its items as they are
// now. It saves nothing.
pub fn with_new_agenda(
  db: State,
  editor: Member,
  saved: Meeting,
  conditions: Conditions,
) -> Meeting {
  require meeting.are_all_continuing(saved.next_steps, conditions.outcomes)

  claim if succeeds and saved.lists_items_once() and saved.has_items_for(conditions.outcomes) {
    result.is_consistent()
  }

  claim if succeeds and integrity.agrees_with_items(db.items, editor.team_id, saved.agenda) {
    integrity.is_up_to_date(db.items, editor.team_id, result.agenda)
      and integrity.agrees_with_items(db.items, editor.team_id, result.agenda)
  }

  claim if succeeds {
    identical(result, Meeting {
      ..saved,
      timing: conditions.timing,
      outcomes: conditions.outcomes,
      given_minutes: conditions.given_minutes,
      present_ids: result.present_ids,
      agenda: result.agenda,
    })
  }

  claim if succeeds {
    every id: Text {
      result.present_ids.has(id)
        == (conditions.present_ids.has(id)
          and (saved.started_at is none or editor.team.member_ids.has(id)))
    }
  }

  claim if succeeds
      and every id: Text { saved.outcomes.has(id) or not conditions.outcomes.has(id) } {
    stays_sound(db.items, editor.team_id, saved, result)
  }

  // In a meeting that an earlier release started, someone who is out of the team may be ticked.
  present_ids =
    conditions.present_ids.filter(id => not saved.has_started() or editor.team.member_ids.has(id))
  saved.with_undiscussed_rebuilt(Conditions { ..conditions, present_ids }, open_topics(db, editor))
}
