// Scenes in which a meeting agrees an item's next step.
import calls { Edit }
import server/scenarios
import ./cast { Actor, Cast, festival, race }
import ./closing
import ./dates { april, march }
import ./item { Details, Terms }
import ./main { play }
import ./meeting_parts { Outcome }
import ./running
import ./records

with scenarios

// Starts a meeting of Tents and Posters, with no time for Budget. Gives the id of Tents, which
// needs Bo and is recorded as continuing.
pub fn discuss_tents(team: Cast) -> Text {
  Cast { ann, bo, .. } = team
  tents = ann.add("Tents", 10, needs: [bo], due_day: 31)
  _ = (ann.add("Posters", 10, due_day: 31), ann.add("Budget", 5, due_day: 31), ann.start(20, [bo]))
  ann.record(tents, :continuing)
  tents
}

// This differs from Tents in all five ways.
pub fn handed_to(owner: Actor) -> Terms {
  Terms {
    owner_id: owner.id,
    due: april(5),
    needed_ids: [owner.id],
    minutes: 5,
    not_before: march(29),
  }
}

test "an outcome holds an item on an earlier date, and taking it back discards the next step" {
  play(() => {
    Cast { ann, bo, .. } = festival()
    (venue, _) = (ann.add("Venue", 10, due_day: 31), ann.add("Tents", 10, due_day: 31))
    ann.put_off(venue, 15)
    _ = ann.plan(20, [bo])
    ann.set_date(march(15))
    ann.start_planned()
    ann.record(venue, :continuing)
    ann.set_next_step(venue, was => Terms { ..was, minutes: 5 })
    ann.set_date(march(8))
    expect ann.outline() == "Venue Tents | " and ann.slot(venue).next_step?.changes == [:minutes(5)]

    ann.record(venue, none)
    expect ann.outline() == "Tents |  | Venue"
    ann.set_date(march(15))
    ann.record(venue, :continuing)
    expect ann.slot(venue).next_step is none
  })
}

test "a next step is checked as an item is" {
  play(() => {
    team = festival()
    (ann, tents, mal) = (team.ann, discuss_tents(team), cast.founder("mal", "Rivals"))
    was = ann.slot(tents).terms
    for wrong in [
      Terms { ..was, owner_id: mal.id },
      Terms { ..was, needed_ids: [mal.id] },
      Terms { ..was, needed_ids: [team.bo.id, team.bo.id] },
      Terms { ..was, not_before: april(1) },
    ] {
      expect ann.set_next_step(tents, _ => wrong) fails e and e.kind is :invalid
    }

    expect ann.slot(tents).next_step is none
    ann.set_next_step(tents, _ => Terms { ..was, not_before: march(31) })
    expect ann.slot(tents).next_step?.terms.not_before == march(31)
  })
}

test "only the chair enters a next step, and only on an item that's continuing" {
  play(() => {
    Cast { ann, bo, cy, .. } = festival()
    (tents, _) = (bo.add("Tents", 10), ann.start(20, [bo]))
    for outcome in [none, some(Outcome.finished)] {
      ann.record(tents, outcome)
      expect ann.set_next_step(tents, _ => handed_to(cy)) fails e
        and e.message == "Only an item that's recorded as continuing can have a next step."
    }

    ann.record(tents, :continuing)
    expect bo.set_next_step(tents, _ => handed_to(cy)) fails e and e.kind is :forbidden
  })
}

test "naming the same people in another order is no next step" {
  play(() => {
    Cast { ann, bo, .. } = festival()
    (tents, _) = (ann.add("Tents", 10, needs: [ann, bo]), ann.start(20, [bo]))
    ann.record(tents, :continuing)
    ann.set_next_step(tents, was => Terms { ..was, needed_ids: [bo.id, ann.id] })
    expect ann.slot(tents).next_step is none
    ann.set_next_step(tents, was => Terms { ..was, needed_ids: [bo.id, ann.id], minutes: 5 })
    expect ann.slot(tents).next_step?.changes == [:minutes(5)]
  })
}

test "a next step can be changed and removed after the item's people have left the team" {
  play(() => {
    team = festival()
    (ann, tents) = (team.ann, discuss_tents(team))
    ann.set_next_step(tents, was => Terms { ..was, minutes: 8 })
    team.bo.leave()
    expect ann.slot(tents).next_step?.changes == [:minutes(8)]
    ann.set_next_step(tents, _ => handed_to(team.cy))
    expect ann.slot(tents).next_step?.terms == handed_to(team.cy)
    ann.set_next_step(tents, _ => ann.slot(tents).terms)
    expect ann.slot(tents).next_step is none
  })
}

test "a screen that's behind on a next step can't close, cancel or overwrite it" {
  play(() => {
    team = festival()
    (team_id, ann, tents) = (team.team_id, team.ann, discuss_tents(team))
    standing = ann.slot(tents).terms
    var was = standing
    for now in [handed_to(team.cy), Terms { ..handed_to(team.cy), minutes: 8 }, standing] {
      (seen, id) = (ann.seen_meeting(), ann.meeting().id)
      ann.set_next_step(tents, _ => now)
      for call in [Server.closing.close(team_id, seen), Server.running.cancel(team_id, seen)] {
        expect ann.client.send(call) fails e and e.code == "changed_elsewhere"
      }

      late_edit = Server.running.set_next_step(team_id, id, tents, Edit.of(was, handed_to(ann)))
      expect ann.client.send(late_edit) fails e and e.code == "changed_elsewhere"
      was = now
    }
  })
}

test "closing gives an item its next step, which changes nothing until then, and does so once" {
  play(() => {
    team = festival()
    Cast { team_id, ann, bo, cy } = team
    tents = discuss_tents(team)
    was = bo.item(tents)
    ann.set_next_step(tents, _ => handed_to(cy))
    ann.set_length(20)
    expect bo.outline() == "Tents Posters | Budget:no_time" and bo.meeting().minutes_used == 20
    expect bo.item(tents) == was

    scenarios.kill()
    scenarios.start([])
    (id, closing_call) = (ann.meeting().id, Server.closing.close(team_id, ann.seen_meeting()))
    ann.client.send(closing_call)
    now = bo.item(tents)
    expect now.details.terms() == handed_to(cy)
    expect (now.details.title, now.author, now.passed_over) == ("Tents", was.author, 0)

    cy.revise(tents, details => Details { ..details, minutes: 15 })
    ann.client.send(closing_call)
    expect bo.item(tents).details.minutes == 15
    recorded = bo.client.send(Server.records.one(team_id, id)).meeting.slots[0]
    expect recorded.terms == was.details.terms() and recorded.next_step?.terms == handed_to(cy)

    _ = ann.plan(20, [bo])
    ann.set_date(march(22))
    expect ann.outline() == "Posters Budget |  | Tents"
  })
}

type WayOut = finish | take_back | remove | cancel

test "an item stays as it was if its next step is discarded" {
  play(() => {
    team = festival()
    (ann, tents) = (team.ann, discuss_tents(team))
    (was, way_out) = (ann.item(tents).details, each(WayOut.all))
    ann.set_next_step(tents, _ => handed_to(team.cy))
    match way_out {
      :finish => ann.record(tents, :finished)
      :take_back => ann.record(tents, none)
      :remove => ann.set_next_step(tents, _ => was.terms())
      :cancel => ann.cancel()
    }

    if way_out is not :cancel { ann.close() }
    expect ann.item(tents).details == was
  })
}

test "a next step stands if someone whom it names leaves the team" {
  play(() => {
    team = festival()
    (ann, cy, tents) = (team.ann, team.cy, discuss_tents(team))
    ann.set_next_step(tents, _ => handed_to(cy))
    ann.set_present(cy, each(false, true))
    cy.leave()
    ann.close()
    expect ann.item(tents).details.terms() == handed_to(cy) and ann.item(tents).owner.has_left
  })
}

test "of a close and a next step that race, just one is saved" {
  play(() => {
    team = festival()
    (team_id, ann, tents) = (team.team_id, team.ann, discuss_tents(team))
    was = ann.slot(tents).terms
    stepping = Server.running.set_next_step(
      team_id,
      ann.meeting().id,
      tents,
      Edit.of(was, handed_to(team.cy)),
    )
    closing_call = Server.closing.close(team_id, ann.seen_meeting())
    (closed, stepped) =
      race(() => ann.client.post_call(closing_call), () => ann.client.post_call(stepping))
    expect (closed == 200) != (stepped == 200)
    expect ann.item(tents).details.terms() == was
  })
}
