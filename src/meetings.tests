import server/scenarios
import ./cast { Cast, festival, timing_of }
import ./items
import ./main { play }

with scenarios

test "a planned agenda follows who is ticked, the length and the open items" {
  play(() => {
    Cast { team_id, ann, bo, cy } = festival()
    tents = bo.add("Tents", 20, needs: [bo, cy])
    id = ann.plan(30, [bo])
    _ = cy.add("Posters", 15)
    expect bo.outline() == "Posters | Tents:absence"
    ann.client.send(Server.meetings.set_present(team_id, id, [cy.id], true))
    expect bo.outline() == "Tents | Posters:no_time"
    ann.set_length(35)
    expect bo.outline() == "Tents Posters | "
    bo.client.send(Server.items.withdraw(team_id, bo.seen_item(tents)))
    expect bo.outline() == "Posters | "
  })
}

test "only the chair plans a meeting, and only one at a time" {
  play(() => {
    Cast { team_id, ann, bo, .. } = festival()
    planning = Server.meetings.plan(team_id, timing_of(30))
    expect bo.client.send(planning) fails e and e.kind is :forbidden
    id = ann.client.send(planning)
    expect ann.client.send(planning) fails e
      and e.message == "This team already has a meeting open."
    expect bo.client.send(Server.meetings.set_present(team_id, id, [bo.id], true)) fails e
      and e.kind is :forbidden
    expect bo.set_length(60) fails e and e.kind is :forbidden
  })
}

test "someone who leaves the team is no longer expected at its meeting" {
  play(() => {
    Cast { team_id, ann, bo, .. } = festival()
    _ = bo.add("Tents", 20, needs: [bo])
    id = ann.plan(30, [bo])
    bo.client.send(Server.roster.leave(team_id))
    expect ann.outline() == " | Tents:absence"
    expect ann.client.send(Server.meetings.set_present(team_id, id, [bo.id], true)) fails e
      and e.message == "That person isn't in the team."
  })
}
