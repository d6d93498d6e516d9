// Scenes in which someone goes before the meeting is over.
import calls { Edit }
import test_tabs { css }
import server/backend
import server/saved_state
import server/scenarios { becomes_true, kill, start }
import ./cast { Actor, Cast, copied_from, festival, race }
import ./item { Details }
import ./items
import ./main { play }
import ./meetings
import ./roster
import ./running
import ./samples { sample_item, sample_team }
import ./state { State }

with scenarios

data Midway { id: Text, tents: Text, budget: Text, posters: Text }

// Tents is finished. Budget also needs Bo, and leaves no time for Posters.
fn midway(ann: Actor, bo: Actor) -> Midway {
  (tents, budget) = (ann.add("Tents", 10, needs: [bo]), ann.add("Budget", 10, needs: [bo]))
  (posters, id) = (ann.add("Posters", 10), ann.start(20, [bo]))
  ann.record(tents, :finished)
  expect ann.outline() == "Tents Budget | Posters:no_time"
  Midway { id, tents, budget, posters }
}

test "someone who leaves early is unticked, and the record and its copy say so" with test_tabs {
  play(() => {
    Cast { ann, bo, cy, .. } = festival()
    Midway { id, tents, budget, posters } = midway(ann, bo)
    tab = ann.open()
    tab.click("bo is present")
    expect ann.outline() == "Tents Posters | Budget:absence"
    expect tab.texts(css(".reason, .attendee .badge")) == ["Absent: bo", "Left early"]
    expect cy.open().texts(css(".attendee .badge")) == ["Left early", "Absent"]

    ann.record(posters, :continuing)
    ann.close()
    if each(false, true) {
      kill()
      start([])
    }

    expect ann.item(tents).status is :finished
    expect (ann.item(budget).passed_over, ann.item(posters).passed_over) == (1, 0)
    record = cy.open("/past/{id}")
    expect record.texts(css(".head-count, .who, .attendee .badge"))
      == ["1 of 3", "ann", "bo Needed for 2 items", "Left early", "cy", "Absent"]

    // Bo was there for Tents, so his face is only grayed beside Budget.
    expect (record.count(css(".agenda .missing")), record.count(css(".left-out .missing")))
      == (0, 1)
    expect copied_from(record) == """
      Monday, March 1, 2027 (20 min)
      Present: ann
      Left early: bo
      Absent: cy

      1. Tents (ann, 10 min)
         Finished
      2. Posters (ann, 10 min)
         Continuing

      Left out:
      - Budget (Absent: bo)

      """
  })
}

test "an outcome can be changed after its people have left, until it's taken back" with test_tabs {
  play(() => {
    Cast { ann, bo, cy, .. } = festival()
    Midway { tents, .. } = midway(ann, bo)
    ann.set_present(bo, false)
    ann.record(tents, :continuing)
    ann.write_note(tents, "Ask Di.")
    expect cy.open().texts(css(".note, .outcome")) == ["Ask Di.", "Continuing"]

    ann.record(tents, none)
    expect ann.outline() == "Posters | Tents:absence Budget:absence"
    expect cy.open().texts(css(".attendee .badge")) == ["Absent", "Absent"]
    expect ann.record(tents, :finished) fails e and e.message == "That item isn't on the agenda."

    ann.set_present(bo, true)
    expect ann.outline() == "Tents Budget | Posters:no_time"
  })
}

// ## Out of the team

test "someone who leaves the team during a meeting is unticked at once" with test_tabs {
  play(() => {
    Cast { ann, bo, cy, .. } = festival()
    (id, tab) = (midway(ann, bo).id, ann.open())
    bo.leave()
    expect ann.outline() == "Tents Posters | Budget:absence"
    expect becomes_true(5s, () => tab.is_visible("Left early"))
    expect ann.set_present(bo, true) fails e and e.message == "That person isn't in the team."

    tab.click("Tick everyone")
    expect tab.is_checked("cy is present") and not tab.is_checked("bo is present")
    expect tab.is_disabled("Tick everyone")
    ann.close()
    expect copied_from(cy.open("/past/{id}"))
      .contains("\nPresent: ann and cy\nLeft early: bo (left the team)\n\n")
  })
}

test "someone who rejoins has their tick again before the start, but not after it" {
  play(() => {
    Cast { ann, bo, .. } = festival()
    _ = (ann.add("Tents", 10, needs: [bo], due_day: 31), ann.plan(30, [bo]))
    bo.leave()
    expect ann.outline() == " | Tents:absence"
    ann.let_back_in(bo)
    expect ann.outline() == "Tents | "

    ann.start_planned()
    bo.leave()
    ann.let_back_in(bo)
    expect ann.meeting().attendees.first_where(it => it.person.id == bo.id)?.attendance == :absent
    expect ann.outline() == " | Tents:absence"
  })
}

test "a longer meeting gains no item that needs someone who has been removed" {
  play(() => {
    Cast { ann, bo, .. } = festival()
    _ = (ann.add("Tents", 20), ann.add("Budget", 10, needs: [bo]), ann.start(20, [bo]))
    ann.remove(bo)
    ann.set_length(30)
    expect ann.outline() == "Tents | Budget:absence"
  })
}

test "someone who leaves the team but wasn't in the room doesn't move the agenda" {
  play(() => {
    Cast { ann, bo, cy, .. } = festival()
    (_, urgent, _) = (ann.add("Tents", 20), cy.add("Urgent", 30, due_day: 1), ann.start(20, [bo]))
    cy.revise(urgent, was => Details { ..was, minutes: 20 })
    cy.leave()
    expect ann.outline() == "Tents | Urgent:no_time"
  })
}

test "an outcome that races with someone's leaving is saved only if it comes first" {
  play(() => {
    Cast { team_id, ann, bo, .. } = festival()
    Midway { id, budget, .. } = midway(ann, bo)
    (recorded, left) = race(
      () => ann.client.post_call(Server.running.set_outcome(team_id, id, budget, :finished)),
      () => bo.client.post_call(Server.roster.leave(team_id)),
    )

    expect left == 200
    expect (recorded, ann.outline()) is (200, "Tents Budget | Posters:no_time")
      | (400, "Tents Posters | Budget:absence")
  })
}

test "a leaver whom an earlier release left ticked gets no outcome, and goes at the next build" {
  var db = State {}, tx = saved_state.fake_tx("ann", Moment.epoch())
  db.teams.insert("team", sample_team)
  details = Details { ..sample_item().details, needed_ids: ["bo"] }
  (tents, timing) = (items.add(edit db, edit tx, "team", details), cast.timing_of(30))
  id = meetings.plan(edit db, edit tx, "team", timing)
  meetings.set_present(edit db, edit tx, "team", id, ["bo"], true)
  running.start(edit db, edit tx, "team", id)
  db.teams.put("team", sample_team.without("bo"))

  expect running.set_outcome(edit db, edit tx, "team", id, tents, :finished) fails calls.CallError(
    e
  ) and e.message == "That item needs someone who has left the team. Update the agenda first."
  _ = meetings.set_timing(edit db, edit tx, "team", id, Edit.of(timing, timing))
  shown = meetings.current(backend.fake_user("ann"), db, "team") else never
  expect shown.slots.is_empty() and not shown.attendees.any(it => it.person.id == "bo")
}
