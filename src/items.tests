import server/scenarios { kill, start }
import ./cast { Cast, festival, founder, needing }
import ./main { play }

with scenarios

test "an item is added once, even if it's sent again after the server is killed" {
  play(() => {
    Cast { team_id, bo, .. } = festival()
    same_call = bo.client.with_header("idempotency-key", "k1")
    adding = Server.items.add(team_id, bo.details("Tents", 10))
    _ = same_call.send(adding)
    kill()
    start([])
    _ = same_call.send(adding)
    expect bo.client.send(Server.items.list(team_id, :open)).size == 1
  })
}

test "an item can be changed by its owner, its author and the chair, and nobody else" {
  play(() => {
    Cast { team_id, ann, bo, cy } = festival()
    di = ann.recruit("di")
    id = cy.client.send(Server.items.add(team_id, bo.details("Tents", 10)))
    for actor in [ann, bo, cy, di] {
      (item, is_allowed) = (actor.item(id), actor.id != di.id)
      change = Edit.of(item.details, bo.details("Tents", item.details.minutes + 1))
      expect item.may_change == is_allowed
      expect is_allowed != (actor.client.send(Server.items.update(team_id, id, change)) fails _)
      expect is_allowed
        != (actor.client.send(Server.items.withdraw(team_id, actor.seen_item(id))) fails _)
      expect is_allowed
        != (actor.client.send(Server.items.reopen(team_id, actor.seen_item(id))) fails _)
    }
  })
}

test "an item can't be edited or withdrawn from a screen that's behind" {
  play(() => {
    Cast { team_id, ann, bo, .. } = festival()
    id = bo.add("Tents", 10)
    (seen, was) = (ann.seen_item(id), ann.item(id).details)
    _ = bo.client.send(Server.items.update(team_id, id, Edit.of(was, bo.details("Marquee", 20))))
    expect ann.client.send(Server.items.withdraw(team_id, seen)) fails e
      and e.code == "changed_elsewhere"
    late_edit = Server.items.update(team_id, id, Edit.of(was, bo.details("Tents", 5)))
    expect ann.client.send(late_edit) fails e and e.code == "changed_elsewhere"

    bo.client.send(Server.items.withdraw(team_id, bo.seen_item(id)))
    expect ann.client.send(late_edit) fails e
      and e.message == "This item is withdrawn. Reopen it first."
  })
}

test "an item names only people who are in its team, and each of them once" {
  play(() => {
    Cast { team_id, bo, cy, .. } = festival()
    mal = founder("mal", "Rivals")
    (id, tents) = (bo.add("Tents", 10), bo.details("Tents", 10))
    for details in [mal.details("Tents", 10), needing(tents, [mal]), needing(tents, [cy, cy])] {
      expect bo.client.send(Server.items.add(team_id, details)) fails e and e.kind is :invalid
      expect bo.client.send(Server.items.update(team_id, id, Edit.of(tents, details))) fails e
        and e.kind is :invalid
    }
  })
}
