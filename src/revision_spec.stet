// What a change does to a meeting that stays open. This is only for proofs, and never runs.
import ./integrity { agrees_with_items, saved_meeting }
import ./meeting { Meeting }
import ./state { Items, State }

// Each such change claims this, and each rule about meetings claims that it's enough. So those are
// proved one at a time, as they are of a close.
pub spec fn is_revision(before: State, after: State) -> Bool {
  opaque

  any team_id: Text { revises(before, after, team_id) }
}

pub spec fn revises(before: State, after: State, team_id: Text) -> Bool {
  was = saved_meeting(before, team_id) else return false
  now = saved_meeting(after, team_id) else return false
  team = after.teams.row(team_id) else return false
  identical(after.items, before.items)
    and after.meetings.differs_only_at(before.meetings, team_id)
    and may_follow(before.items, team_id, team.member_ids, was, now)
}

pub spec fn may_follow(
  items: Items,
  team_id: Str,
  member_ids: [Text],
  was: Meeting,
  now: Meeting,
) -> Bool {
  now.id == was.id
    and (if was.started_at is none {
      identical(now.given_minutes, was.given_minutes)
    } else {
      now.started_at == was.started_at
    })
    and (every topic in now.agenda.topics {
      if now.outcomes.has(topic.id) and not was.outcomes.has(topic.id) {
        every id in topic.needed_ids { now.present_ids.has(id) and member_ids.has(id) }
      }
    })
    and stays_sound(items, team_id, was, now)
}

pub spec fn stays_sound(items: Items, team_id: Str, was: Meeting, now: Meeting) -> Bool {
  opaque

  if was.is_consistent() and agrees_with_items(items, team_id, was.agenda) {
    now.is_consistent()
      and agrees_with_items(items, team_id, now.agenda)
      and (integrity.is_arranged_alike(was, now)
        or integrity.is_up_to_date(items, team_id, now.agenda))
      and if was.started_at is not none {
        now.lists_same_items(was)
      } else {
        now.started_at is none or every id: Text {
          now.agenda.times_listed(id) == Int(integrity.is_open(items, team_id, id))
        }
      }
  } else {
    true
  }
}
