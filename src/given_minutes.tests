// Scenes in which the chair gives an item more or fewer minutes in its meeting.
import calls { Edit }
import server/scenarios
import ./cast { Actor, Cast, festival, race }
import ./closing
import ./item { Details, Terms }
import ./main { play }
import ./records
import ./running

with scenarios

// Starts 30 minutes of Tents and Posters, with no time for Budget, and gives their ids.
pub fn start_without_budget(team: Cast, tents_need: [Actor] = []) -> (Text, Text, Text) {
  ann = team.ann
  tents = ann.add("Tents", 20, needs: tents_need, due_day: 31)
  (posters, budget) = (ann.add("Posters", 10, due_day: 31), ann.add("Budget", 15, due_day: 31))
  _ = ann.start(30, [team.bo])
  expect ann.outline() == "Tents Posters | Budget:no_time"
  (tents, posters, budget)
}

test "given minutes outlast an outcome that's taken back, and the item's own remove them" {
  play(() => {
    Cast { ann, bo, .. } = festival()
    (tents, posters, _) = (ann.add("Tents", 10), ann.add("Posters", 10), ann.start(30, [bo]))
    ann.give(tents, 15)
    expect bo.slot(posters).start == 15 and bo.meeting().minutes_used == 25
    ann.record(tents, :continuing)
    ann.record(tents, none)
    expect bo.minutes_of(tents) == "15, planned 10"
    ann.give(tents, 10)
    expect bo.meeting().minutes_used == 20
    expect [tents, posters].map(id => bo.minutes_of(id)) == ["10", "10"]
  })
}

test "a next step goes by the item's own minutes, and nothing else changes those" {
  play(() => {
    Cast { ann, bo, .. } = festival()
    (tents, budget, _) = (ann.add("Tents", 20), ann.add("Budget", 15), ann.start(30, [bo]))
    expect ann.outline() == "Tents | Budget:no_time"
    ann.give(budget, 10)
    expect ann.outline() == "Tents Budget | "
    for id in [tents, budget] { ann.record(id, :continuing) }
    expect ann.slot(budget).terms.minutes == 15
    ann.set_next_step(budget, was => was)
    expect ann.slot(budget).next_step is none

    has_step = each(false, true)
    if has_step {
      ann.set_next_step(budget, was => Terms { ..was, minutes: 10 })
      expect ann.slot(budget).next_step?.changes == [:minutes(10)]
    }

    ann.close()
    expect ann.item(budget).details.minutes == if has_step { 10 } else { 15 }
  })
}

test "given minutes last while an item is off the agenda, but don't reach the next meeting" {
  play(() => {
    team = festival()
    Cast { ann, bo, .. } = team
    (tents, _, _) = start_without_budget(team, tents_need: [bo])
    ann.give(tents, 5)
    expect ann.outline() == "Tents Posters Budget | "
    ann.set_present(bo, false)
    expect ann.outline() == "Posters Budget | Tents:absence"
    expect not ann.meeting().left_out[0].has_changed
    ann.set_present(bo, true)
    expect ann.outline() == "Tents Posters Budget | " and ann.minutes_of(tents) == "5, planned 20"

    ann.cancel()
    _ = ann.start(30, [bo])
    expect ann.outline() == "Tents Posters | Budget:no_time" and ann.minutes_of(tents) == "20"
  })
}

test "only the chair gives minutes, from 1 to 480, and only while the meeting is under way" {
  play(() => {
    Cast { team_id, ann, bo, .. } = festival()
    (tents, id) = (bo.add("Tents", 10), ann.plan(30, [bo]))
    giving = Server.running.set_minutes(team_id, id, tents, Edit.of(10, 5))
    expect ann.client.send(giving) fails e and e.message == "Start the meeting first."
    ann.start_planned()
    expect bo.client.send(giving) fails e and e.kind is :forbidden
    for (minutes, status) in [("0", 400), ("481", 400), ("2.5", 400), ("10", 200)] {
      change = `"change": {"was": 10, "now": ` + minutes + "}"
      body = "\{\"team_id\": \"{team_id}\", \"id\": \"{id}\", \"item_id\": \"{tents}\", {change}}"
      expect ann.client.post("/_calls/running/set_minutes", body).status() == status
    }

    ann.close()
    expect ann.client.send(giving) fails e and e.kind is :not_found
    _ = ann.start(30, [bo])
    expect ann.client.send(giving) fails e and e.kind is :not_found
    expect ann.minutes_of(tents) == "10"
  })
}

test "an item that's put off, lacks its people, is withdrawn or is new can't be given minutes" {
  play(() => {
    Cast { ann, bo, cy, .. } = festival()
    (venue, budget) = (ann.add("Venue", 10), ann.add("Budget", 10, needs: [cy]))
    ann.put_off(venue, 8)
    (bands, _) = (ann.add("Bands", 45), ann.start(30, [bo]))
    ann.withdraw(bands)
    ann.set_length(30)
    for id in [venue, budget, bands, ann.add("Late", 10)] {
      expect ann.give(id, 5) fails e
        and e.message == "That item isn't on the agenda, or left out for lack of time."
    }
  })
}

test "no minutes take an agenda past its meeting's length" {
  play(() => {
    team = festival()
    (ann, (tents, posters, _)) = (team.ann, start_without_budget(team))
    ann.give(tents, 31)
    expect ann.outline() == "Posters Budget | Tents:no_time"
    ann.give(tents, 20)
    for id in [tents, posters] { ann.record(id, :finished) }
    expect ann.give(tents, 21) fails e
      and e.message
        == "The items that have an outcome would take 31 minutes. Make the meeting longer first."

    ann.set_length(31)
    ann.give(tents, 21)
    expect ann.set_length(30) fails e and e.message.contains("already take 31 minutes")
    ann.give(tents, 5)
    ann.set_length(15)
    expect ann.outline() == "Tents Posters | Budget:no_time"
  })
}

test "given minutes stand when the item's own are edited, and its latest remove them" {
  play(() => {
    team = festival()
    (ann, (_, _, budget)) = (team.ann, start_without_budget(team))
    ann.give(budget, 12)
    for (own, shown) in [(12, "12"), (25, "12, planned 25")] {
      ann.revise(budget, was => Details { ..was, minutes: own })
      expect ann.meeting().left_out[0].has_changed
      ann.set_length(30)
      expect ann.minutes_of(budget) == shown
    }

    ann.revise(budget, was => Details { ..was, minutes: 18 })
    ann.give(budget, 18)
    ann.revise(budget, was => Details { ..was, minutes: 16 })
    ann.set_length(30)
    expect ann.minutes_of(budget) == "16"
  })
}

test "a screen that's behind can't overwrite the minutes" {
  play(() => {
    team = festival()
    (ann, (tents, _, _)) = (team.ann, start_without_budget(team))
    late_edit = Server.running.set_minutes(team.team_id, ann.meeting().id, tents, Edit.of(20, 8))
    ann.give(tents, 5)
    expect ann.client.send(late_edit) fails e and e.code == "changed_elsewhere"
  })
}

test "a screen that's behind on an agenda's minutes can't close or cancel" {
  play(() => {
    Cast { team_id, ann, bo, .. } = festival()
    (tents, bands, _) = (ann.add("Tents", 10), ann.add("Bands", 45), ann.start(30, [bo]))
    for minutes in [5, 8, 10] {
      seen = ann.seen_meeting()
      ann.give(tents, minutes)
      for call in [Server.closing.close(team_id, seen), Server.running.cancel(team_id, seen)] {
        expect ann.client.send(call) fails e and e.code == "changed_elsewhere"
      }
    }

    // Bands stays left out, so the agenda is as it was.
    closing_call = Server.closing.close(team_id, ann.seen_meeting())
    ann.give(bands, 40)
    ann.client.send(closing_call)
    expect (bo.item(bands).details.minutes, bo.item(bands).passed_over) == (45, 1)
  })
}

test "of a close and new minutes that race, just one is saved" {
  play(() => {
    Cast { team_id, ann, bo, .. } = festival()
    (tents, id) = (ann.add("Tents", 10), ann.start(30, [bo]))
    ann.record(tents, :finished)
    giving = Server.running.set_minutes(team_id, id, tents, Edit.of(10, 5))
    closing_call = Server.closing.close(team_id, ann.seen_meeting())
    (closed, given) =
      race(() => ann.client.post_call(closing_call), () => ann.client.post_call(giving))
    expect (closed == 200) != (given == 200)

    match ann.client.send(Server.records.list(team_id)).first() {
      some(record) => expect record.minutes == 10
      none => expect ann.minutes_of(tents) == "5, planned 10"
    }
  })
}

test "someone who leaves the team doesn't take the given minutes with them" {
  play(() => {
    team = festival()
    (tents, _, _) = start_without_budget(team)
    team.ann.give(tents, 5)
    team.bo.leave()
    expect team.ann.minutes_of(tents) == "5, planned 20"
  })
}
