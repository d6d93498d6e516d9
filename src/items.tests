import test_tabs { css }
import server/scenarios { kill, start }
import ./cast { Cast, festival, founder, needing }
import ./dates { march }
import ./main { play }

with scenarios

test "an item is added once, even if it's sent again after the server is killed" {
  play(() => {
    Cast { team_id, bo, .. } = festival()
    same_call = bo.client.with_header("idempotency-key", "k1")
    adding = Server.items.add(team_id, bo.details("Tents", 10))
    _ = same_call.send(adding)
    kill()
    start([])
    _ = same_call.send(adding)
    expect bo.client.send(Server.items.list(team_id, :open)).size == 1
  })
}

test "an item can be changed by its owner, its author and the chair, and nobody else" {
  play(() => {
    Cast { team_id, ann, bo, cy } = festival()
    di = ann.recruit("di")
    id = cy.client.send(Server.items.add(team_id, bo.details("Tents", 10)))
    for actor in [ann, bo, cy, di] {
      (item, is_allowed) = (actor.item(id), actor.id != di.id)
      change = Edit.of(item.details, bo.details("Tents", item.details.minutes + 1))
      expect item.may_change == is_allowed
      expect is_allowed != (actor.client.send(Server.items.update(team_id, id, change)) fails _)
      expect is_allowed != (actor.withdraw(id) fails _)
      expect is_allowed != (actor.reopen(id) fails _)
    }
  })
}

test "an item can't be edited or withdrawn from a screen that's behind" {
  play(() => {
    Cast { team_id, ann, bo, .. } = festival()
    id = bo.add("Tents", 10)
    (seen, was) = (ann.seen_item(id), ann.item(id).details)
    _ = bo.client.send(Server.items.update(team_id, id, Edit.of(was, bo.details("Marquee", 20))))
    expect ann.client.send(Server.items.withdraw(team_id, seen)) fails e
      and e.code == "changed_elsewhere"
    late_edit = Server.items.update(team_id, id, Edit.of(was, bo.details("Tents", 5)))
    expect ann.client.send(late_edit) fails e and e.code == "changed_elsewhere"

    bo.withdraw(id)
    expect ann.client.send(late_edit) fails e
      and e.message == "This item is withdrawn. Reopen it first."
  })
}

test "an item names only people who are in its team, and each of them once" {
  play(() => {
    Cast { team_id, bo, cy, .. } = festival()
    mal = founder("mal", "Rivals")
    (id, tents) = (bo.add("Tents", 10), bo.details("Tents", 10))
    for details in [mal.details("Tents", 10), needing(tents, [mal]), needing(tents, [cy, cy])] {
      expect bo.client.send(Server.items.add(team_id, details)) fails e and e.kind is :invalid
      expect bo.client.send(Server.items.update(team_id, id, Edit.of(tents, details))) fails e
        and e.kind is :invalid
    }
  })
}

test "an item can't be put off beyond its due date" {
  play(() => {
    Cast { team_id, bo, .. } = festival()
    too_late = Details { ..bo.details("Tents", 10), due: march(10), not_before: march(11) }
    expect bo.client.send(Server.items.add(team_id, too_late)) fails e and e.kind is :invalid

    id = bo.client.send(Server.items.add(team_id, Details { ..too_late, not_before: march(10) }))
    expect bo.revise(id, _ => too_late) fails e and e.kind is :invalid
    expect bo.revise(id, was => Details { ..was, due: march(9) }) fails e and e.kind is :invalid
    expect bo.item(id).details.not_before == march(10)
  })
}

// ## Through the page

test "a member adds an item, and is told of a mistake without losing their typing" with test_tabs {
  play(() => {
    tab = festival().bo.open("/items")
    expect tab.is_visible("0 open items")
    tab.click("New item")
    tab.type("Title", "Hire tents")
    tab.type("Owner", "cy")
    tab.type("People needed", "an")
    tab.click(css("[role=option]", text: "ann"))
    tab.type("Minutes needed", "0")
    tab.click("Add the item")
    expect tab.is_visible("Enter from 1 to 480 minutes.")

    tab.type("Minutes needed", "15")
    tab.click("Add the item")
    expect tab.texts(css("tbody td")) == ["Hire tents", "cy", "ann and cy", "Mar 8", "", "15", "0"]
  })
}

test "the list adds up the open items, and marks only those that are past their day"
    with test_tabs {
  play(() => {
    Cast { bo, .. } = festival()
    _ = (bo.add("Today's", 5, due_day: 2), bo.add("Yesterday's", 20, due_day: 1))
    dropped = bo.add("Dropped", 40, due_day: 1)
    bo.withdraw(dropped)
    scenarios.wait(24h)

    tab = bo.open("/items")
    expect tab.is_visible("2 open items, needing 25 min in all")
    expect tab.texts(css(".row-link")) == ["Yesterday's", "Today's"]
    expect tab.texts(css("td .danger")) == ["Mar 1, overdue"]
    tab.click("Withdrawn")
    expect tab.texts(css(".row-link")) == ["Dropped"] and tab.count(css("td .danger")) == 0
  })
}

test "an owner edits, withdraws and reopens an item, which others can only read" with test_tabs {
  play(() => {
    Cast { bo, cy, .. } = festival()
    id = bo.add("Tents", 10, needs: [cy])
    expect not cy.open("/items/{id}").is_visible("Edit")
    tab = bo.open("/items/{id}")
    tab.click("Edit")
    tab.type("Due date", "2026-12-24")
    tab.type("Background (optional)", "We have two quotes.")
    tab.click("Save")
    expect tab.texts(css("dd"))
      == ["bo", "Dec 24, 2026, overdue", "cy", "10 min", "0 times since it was last discussed"]
    expect tab.is_visible("We have two quotes.")

    tab.click("Withdraw")
    expect tab.is_visible("Withdrawn · Added by bo")
    tab.click("Reopen")
    expect tab.is_visible("Open · Added by bo")
  })
}

test "a “Not before” date is set and cleared on the form, and shows on both screens"
    with test_tabs {
  play(() => {
    tab = festival().bo.open("/items")
    tab.click("New item")
    tab.type("Title", "Venue")
    tab.type("Due date", "2027-03-10")
    tab.type("Not before (optional)", "2027-03-11")
    tab.click("Add the item")
    expect tab.texts(css(".field-error")) == ["“Not before” can't be later than the due date."]

    tab.type("Not before (optional)", "2027-03-09")
    tab.click("Add the item")
    expect tab.texts(css("tbody td")) == ["Venue", "bo", "bo", "Mar 10", "Mar 9", "10", "0"]
    tab.click("Venue")
    expect tab.texts(css("dt, dd"))[2..6] == ["Due", "Mar 10", "Not before", "Mar 9"]

    tab.click("Edit")
    expect tab.value("Not before (optional)") == "2027-03-09"
    tab.type("Not before (optional)", "2027-03-11")
    tab.click("Save")
    expect tab.texts(css(".field-error")) == ["“Not before” can't be later than the due date."]
    tab.type("Not before (optional)", "")
    tab.click("Save")
    expect not tab.is_visible("Save") and not tab.is_visible("Not before")
  })
}

test "someone who has left stays on an item until an edit takes them off" with test_tabs {
  play(() => {
    Cast { bo, cy, .. } = festival()
    id = bo.add("Tents", 10, needs: [cy])
    cy.leave()
    tab = bo.open("/items/{id}")
    tab.click("Edit")
    tab.click("Save")
    expect tab.is_visible("This item needs someone who isn't in the team. Take them off it first.")
    expect tab.is_visible(css(".chip", showing: "cy (left the team)"))
    tab.click(css(".chip-remove"))
    tab.click("Save")
    expect tab.texts(css("dd"))[2] == "Anyone"
  })
}

test "a member can finish a new item that they began before the meeting closed" with test_tabs {
  play(() => {
    Cast { ann, bo, .. } = festival()
    _ = ann.start(30, [bo])
    tab = bo.open()
    tab.click("New item")
    tab.type("Title", "Hire tents")
    ann.close()
    scenarios.wait(5s)
    tab.click("Add the item")
    expect tab.is_visible("1 item is waiting for the next one.")
  })
}

test "each item form keeps what was entered, whatever the chair does meanwhile" with test_tabs {
  play(() => {
    Cast { team_id, ann, bo, cy } = festival()
    tents = bo.add("Tents", 10)
    (path, opener, saver) = each(
      ("", "New item", "Add the item"),
      ("/items", "New item", "Add the item"),
      ("/items/{tents}", "Edit", "Save"),
    )

    tab = bo.open(path)
    tab.click(opener)
    tab.type("Title", "Marquee")
    tab.type("Owner", "cy")
    tab.type("Minutes needed", "25")
    for step in 0..8 {
      match step {
        0 => _ = ann.plan(30, [bo])
        1 => ann.cancel()
        2 => _ = ann.start(30, [bo])
        3 => ann.record(tents, :finished)
        4 => ann.close()
        6 => ann.withdraw(tents)
        else => ann.reopen(tents)
      }

      scenarios.wait(5s)
      expect tab.is_visible(saver)
    }

    tab.click(saver)
    saved = (bo.client.send(Server.items.list(team_id, :open)).last() else never).details
    expect (saved.title, saved.owner_id, saved.minutes) == ("Marquee", cy.id, 25)
  })
}
