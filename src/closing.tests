import tasks
import server/scenarios { kill, start }
import ./cast { Cast, festival }
import ./main { play }
import ./roster

with scenarios

test "closing finishes what was finished, and moves what was left out up the next agenda" {
  play(() => {
    Cast { ann, bo, cy, .. } = festival()
    (tents, rota) = (bo.add("Tents", 10), bo.add("Rota", 10))
    ids = [
      tents,
      rota,
      bo.add("Signs", 10),
      bo.add("Posters", 10),
      cy.add("Budget", 5, needs: [cy]),
    ]
    _ = ann.start(30, [bo])
    latecomer = bo.add("Late", 5)
    ann.record(tents, :finished)
    ann.record(rota, :continuing)
    ann.close()
    expect ids.map(id => bo.item(id).passed_over) == [0, 0, 1, 1, 1]
    expect ids.filter(id => bo.item(id).status is :finished) == [tents]
    expect bo.item(latecomer).passed_over == 0

    _ = ann.plan(35, [bo, cy])
    expect bo.outline() == "Signs Posters Budget Rota | Late:no_time"
  })
}

test "an item's count runs from when it was last discussed" {
  play(() => {
    Cast { team_id, ann, bo, .. } = festival()
    tents = ann.add("Tents", 45)
    for _ in 0..2 {
      _ = ann.start(30, [bo])
      ann.close()
    }

    _ = ann.start(60, [bo])
    ann.record(tents, :continuing)
    ann.cancel()
    _ = ann.start(60, [bo])
    ann.record(tents, :continuing)
    expect ann.item(tents).passed_over == 2
    third_close = Server.closing.close(team_id, ann.seen_meeting())
    ann.client.send(third_close)
    expect ann.item(tents).passed_over == 0

    _ = ann.start(30, [bo])
    ann.close()
    expect ann.item(tents).passed_over == 1
    ann.client.send(third_close)
    expect ann.item(tents).passed_over == 1
  })
}

test "a new overdue item waits for just one meeting, however long the others have continued" {
  set_time_limit(2m)
  play(() => {
    Cast { ann, bo, .. } = festival()
    for number in 0..8 { _ = ann.add("Item {number}", 15) }
    for _ in 0..20 {
      _ = ann.start(60, [bo])
      continue_everything(ann)
    }

    (permit, _) = (ann.add("Permit", 15, due_day: 1), ann.start(60, [bo]))
    expect ann.outline().contains("Permit:no_time")
    continue_everything(ann)
    _ = ann.start(60, [bo])
    expect ann.meeting().slots[0].topic.id == permit
  })
}

fn continue_everything(chair: cast.Actor) {
  for slot in chair.meeting().slots { chair.record(slot.topic.id, :continuing) }
  chair.close()
}

test "only whoever is the chair now can close a meeting" {
  play(() => {
    Cast { team_id, ann, bo, cy } = festival()
    (tents, _) = (bo.add("Tents", 45), ann.start(30, [bo]))
    ann.client.send(Server.roster.set_deputy(team_id, bo.id))
    call = Server.closing.close(team_id, ann.seen_meeting())
    expect ann.attract("mal").client.send(call) fails e and e.kind is :not_found
    for other in [bo, cy] {
      expect other.client.send(call) fails e and e.message == "Only the team's chair can do that."
    }

    bo.client.send(Server.roster.take_chair(team_id))
    expect ann.client.send(call) fails e and e.kind is :forbidden
    expect bo.item(tents).passed_over == 0
    bo.client.send(call)
    expect bo.item(tents).passed_over == 1
  })
}

test "closing again counts nothing, even after a restart and during the next meeting" {
  play(() => {
    Cast { team_id, ann, bo, .. } = festival()
    (tents, _) = (bo.add("Tents", 45), ann.start(30, [bo]))
    call = Server.closing.close(team_id, ann.seen_meeting())
    ann.client.send(call)
    ann.client.send(call)
    next_id = ann.start(30, [bo])
    kill()
    start([])
    ann.client.send(call)
    expect bo.item(tents).passed_over == 1 and bo.meeting().id == next_id
  })
}

test "four closes at once count an item once" {
  play(() => {
    Cast { team_id, ann, bo, .. } = festival()
    (tents, _) = (bo.add("Tents", 45), ann.start(30, [bo]))
    call = Server.closing.close(team_id, ann.seen_meeting())
    simulate(only: [], () => {
      replies = tasks.map_index(4, _ => ann.client.post_call(call))
      expect replies.all(reply => reply.status() == 200)
    })

    expect bo.item(tents).passed_over == 1
  })
}

test "a close that's tried again after a crash or a disk fault counts an item once" {
  play(() => {
    Cast { team_id, ann, bo, .. } = festival()
    (tents, _) = (bo.add("Tents", 45), ann.start(30, [bo]))
    call = Server.closing.close(team_id, ann.seen_meeting())
    _ = simulate(() => ann.client.post_call(call))
    ann.client.send(call)
    expect bo.item(tents).passed_over == 1
  })
}

test "a meeting can't be closed before it starts, or on outcomes that have since changed" {
  play(() => {
    Cast { team_id, ann, bo, .. } = festival()
    (tents, _) = (bo.add("Tents", 10), ann.plan(30, [bo]))
    expect ann.close() fails e and e.message == "Start the meeting first."
    ann.start_planned()
    ann.record(tents, :continuing)
    call = Server.closing.close(team_id, ann.seen_meeting())
    ann.record(tents, :finished)
    expect ann.client.send(call) fails e and e.code == "changed_elsewhere"
  })
}
