import test_tabs { css }
import server/scenarios { wait }
import ./cast { Cast, copied_from, festival, needing, race }
import ./dates { march }
import ./items
import ./main { play }
import ./records

with scenarios

test "a started agenda takes no new items, and those on it can't be changed" {
  play(() => {
    Cast { ann, bo, cy, .. } = festival()
    tents = bo.add("Tents", 20)
    _ = ann.start(30, [bo])
    _ = cy.add("Urgent", 5, due_day: 1)
    ann.set_length(60)
    expect bo.outline() == "Tents | "

    expect bo.revise(tents, was => needing(was, [cy])) fails e
      and e.message == "This item is on the agenda of a meeting that's under way."
    expect bo.withdraw(tents) fails e and e.kind is :invalid
  })
}

test "an edit that races with the start never puts an absent person's item on the agenda" {
  play(() => {
    Cast { team_id, ann, bo, cy } = festival()
    (tents, id) = (bo.add("Tents", 20), ann.plan(30, [bo]))
    was = bo.item(tents).details
    editing = Server.items.update(team_id, tents, Edit.of(was, needing(was, [cy])))
    starting = Server.running.start(team_id, id)
    _ = race(() => bo.client.post_call(editing), () => ann.client.post_call(starting))

    expect bo.meeting().started_at is not none
    expect bo.outline()
      == if bo.item(tents).needed.is_empty() { "Tents | " } else { " | Tents:absence" }
  })
}

test "a late arrival's item joins the agenda, after what has already been discussed" {
  play(() => {
    Cast { ann, bo, cy, .. } = festival()
    (tents, _) = (bo.add("Tents", 10), bo.add("Posters", 10))
    _ = cy.add("Urgent", 20, needs: [cy], due_day: 1)
    _ = ann.start(30, [bo])
    ann.record(tents, :finished)
    ann.set_present(cy, true)
    expect bo.outline() == "Tents Urgent | Posters:no_time"
  })
}

test "an item whose outcome is taken back doesn't stay ahead of those passed over more" {
  play(() => {
    Cast { ann, bo, cy, .. } = festival()
    _ = (cy.add("Budget", 10, needs: [cy]), cy.add("Bands", 20, needs: [cy]), ann.start(30, [bo]))
    ann.close()
    (tents, _) = (bo.add("Tents", 10), ann.start(30, [bo]))
    ann.record(tents, :finished)
    ann.set_present(cy, true)
    expect bo.outline() == "Tents Budget | Bands:no_time"
    ann.record(tents, none)
    expect bo.outline() == "Budget Bands | Tents:no_time"
  })
}

test "an agenda that's built again goes by the left-out items as they are now" {
  play(() => {
    Cast { ann, bo, cy, .. } = festival()
    (tents, posters) = (bo.add("Tents", 40), bo.add("Posters", 40))
    _ = ann.start(30, [bo])
    bo.revise(tents, was => needing(was, [cy]))
    bo.withdraw(posters)
    ann.set_length(90)
    expect bo.outline() == " | Tents:absence Posters:withdrawn"
  })
}

test "an item that's withdrawn and reopened during a meeting isn't lost from it" with test_tabs {
  play(() => {
    Cast { ann, bo, .. } = festival()
    (tents, posters, _) = (bo.add("Tents", 40), bo.add("Posters", 40), ann.start(30, [bo]))
    for id in [tents, posters] { bo.withdraw(id) }

    ann.set_length(60)
    bo.reopen(tents)
    ann.set_length(90)
    expect bo.open().texts(css(".agenda a, .left-out a, .reason"))
      == ["Tents", "Posters", "Withdrawn during the meeting"]

    bo.reopen(posters)
    ann.close()
    expect bo.item(posters).passed_over == 1
    expect bo.open("/items/{posters}").texts(css(".history .badge"))
      == ["Passed over: withdrawn during the meeting"]
  })
}

test "an item that has an outcome can't lose its time" {
  play(() => {
    Cast { ann, bo, .. } = festival()
    tents = bo.add("Tents", 20, needs: [bo])
    _ = ann.start(30, [bo])
    ann.record(tents, :continuing)
    expect ann.set_length(19) fails e and e.message.contains("20 minutes")
    ann.set_length(20)

    ann.record(tents, none)
    ann.set_present(bo, false)
    expect bo.outline() == " | Tents:absence"
    expect ann.record(tents, :finished) fails e and e.message == "That item isn't on the agenda."
  })
}

test "only the chair starts, records or cancels, and nothing is recorded before the start" {
  play(() => {
    Cast { ann, bo, .. } = festival()
    (tents, _) = (bo.add("Tents", 20), ann.plan(30, []))
    expect ann.record(tents, :finished) fails e and e.message == "Start the meeting first."
    expect bo.start_planned() fails e and e.kind is :forbidden
    ann.set_present(ann, false)
    expect ann.start_planned() fails e and e.message == "Tick who is in the room first."

    ann.set_present(ann, true)
    ann.start_planned()
    expect bo.record(tents, :finished) fails e and e.kind is :forbidden
    expect bo.write_note(tents, "Mine") fails e and e.kind is :forbidden
    expect bo.cancel() fails e and e.kind is :forbidden
  })
}

test "a meeting can be canceled before it starts" {
  play(() => {
    Cast { team_id, ann, bo, .. } = festival()
    _ = (bo.add("Tents", 20), ann.plan(30, []))
    ann.cancel()
    expect bo.client.send(Server.meetings.current(team_id)) is none
  })
}

test "nothing that was entered in a canceled meeting reaches the next one, or the item" {
  play(() => {
    Cast { team_id, ann, bo, .. } = festival()
    (tents, _) = (ann.add("Tents", 10, due_day: 31), ann.start(30, [bo]))
    ann.write_note(tents, "Ask Di.")
    ann.record(tents, :continuing)
    ann.cancel()

    _ = ann.start(30, [bo])
    expect ann.slot(tents).note == "" and ann.slot(tents).outcome is none
    expect ann.item(tents).passed_over == 0
    expect ann.client.send(Server.records.history(team_id, tents)).is_empty()
  })
}

test "a screen that's behind can't cancel a meeting that has moved on, or touch the next one" {
  play(() => {
    Cast { team_id, ann, bo, .. } = festival()
    (tents, id) = (bo.add("Tents", 20), ann.start(30, []))
    late_cancel = Server.running.cancel(team_id, ann.seen_meeting())
    ann.record(tents, :finished)
    expect ann.client.send(late_cancel) fails e and e.code == "changed_elsewhere"

    ann.cancel()
    _ = ann.plan(30, [])
    for call in [late_cancel, Server.running.start(team_id, id)] {
      expect ann.client.send(call) fails e
        and e.message == "That meeting has been closed or canceled."
    }
  })
}

// ## Through the page

test "the chair starts a meeting and records an item, and a member sees both" with test_tabs {
  play(() => {
    Cast { ann, bo, .. } = festival()
    _ = (bo.add("Tents", 5), bo.add("Posters", 2), ann.plan(8, [bo]))
    tab = ann.open()
    expect not tab.is_visible("Finished: Tents")
    tab.click("Start meeting")
    tab.click("Continuing: Tents")
    tab.click("Note on Tents")
    tab.type("What was decided?", "Get a third quote.")
    tab.click("Save the note")
    tab.click("Finished: Posters")
    wait(150s)
    tab.click("Finished: Posters")
    expect tab.texts(css("[aria-pressed=true]")) == ["Continuing"]
    expect tab.is_visible("Under way, with 6 min left.")
    expect tab.attribute(css(".now"), "style") is some(style) and style.contains("25")

    bos_tab = bo.open()
    expect bos_tab.texts(css(".agenda a, .note, .outcome"))
      == ["Tents", "Get a third quote.", "Continuing", "Posters"]
    expect not bos_tab.is_visible("Finished: Tents") and not bos_tab.is_visible("Cancel meeting")
    bos_tab.click("Tents")
    expect bos_tab.is_visible("In the meeting that's under way") and not bos_tab.is_visible("Edit")
    wait(6m)
    expect tab.is_visible("The time is up. The chair has yet to close the meeting.")
  })
}

test "canceling a meeting leaves every item as it was" with test_tabs {
  play(() => {
    Cast { ann, bo, .. } = festival()
    (tents, posters, _) = (bo.add("Tents", 20), bo.add("Posters", 20), ann.start(30, [bo]))
    ann.record(tents, :finished)
    tab = ann.open()
    tab.click("Cancel meeting")
    tab.click("Cancel it")
    expect tab.is_visible("No meeting is planned")
    expect bo.item(tents).status is :open and bo.item(posters).passed_over == 0
  })
}

test "anyone can copy the agenda as text" with test_tabs {
  play(() => {
    Cast { ann, bo, cy, .. } = festival()
    (tents, _, _) = (bo.add("Tents", 20), ann.add("Rota", 5), cy.add("Budget", 5, needs: [cy]))
    _ = ann.start(30, [bo])
    ann.record(tents, :finished)
    ann.write_note(tents, "Booked.")
    tab = cy.open()
    tab.click("Share")
    tab.click("Copy as text")
    expect tab.copied() == """
      Monday, March 1, 2027 (30 min)
      Present: ann and bo
      Absent: cy

      1. Tents (bo, 20 min)
         Finished
         Booked.
      2. Rota (ann, 5 min)

      Left out:
      - Budget (Absent: cy)

      """
  })
}

test "no change that builds the agenda again undoes another" with test_tabs {
  play(() => {
    Cast { ann, bo, cy, .. } = festival()
    (tents, budget) = (ann.add("Tents", 10, due_day: 31), ann.add("Budget", 10, due_day: 31))
    (posters, _) = (ann.add("Posters", 10, due_day: 31), ann.start(30, [bo]))
    ann.give(tents, 5)
    ann.record(tents, :continuing)
    ann.set_next_step(tents, was => Terms { ..was, minutes: 20 })
    ann.write_note(tents, "Ask Di.")
    ann.record(budget, :finished)

    ann.set_date(march(8))
    ann.set_length(40)
    ann.set_present(cy, true)
    ann.record(budget, none)
    ann.give(posters, 15)
    bo.leave()
    expect copied_from(ann.open()) == """
      Monday, March 8, 2027 (40 min)
      Present: ann and cy

      1. Tents (ann, 5 min, planned 10)
         Continuing
         Next step: Takes 20 min
         Ask Di.
      2. Budget (ann, 10 min)
      3. Posters (ann, 15 min, planned 10)

      """
  })
}

test "a copied record has the note on an item that wasn't reached" with test_tabs {
  play(() => {
    Cast { ann, bo, .. } = festival()
    (tents, id) = (bo.add("Tents", 20), ann.start(30, [bo]))
    ann.write_note(tents, "Ask Di.")
    ann.close()
    expect copied_from(bo.open("/past/{id}"))
      .ends_with("- Tents (Not reached before the meeting closed)\n   Ask Di.\n")
  })
}

test "the copy has each title, outcome, reason and note that the screen shows" with test_tabs {
  play(() => {
    Cast { ann, bo, cy, .. } = festival()
    ids = ["Tents", "Rota", "Signs", "Bins"].map(title => bo.add(title, 5))
      + [cy.add("Budget", 5, needs: [cy])]
    id = ann.start(30, [bo, cy])
    for at, item_id in ids { ann.write_note(item_id, "Note {at}.") }

    ann.record(ids[0], :finished)
    ann.set_length(10)
    bo.withdraw(ids[3])
    ann.set_present(cy, false)
    is_closed = each(false, true)
    if is_closed { ann.close() }

    tab = bo.open(if is_closed { "/past/{id}" } else { "" })
    (shown, copied) = (tab.texts(css(".topic > a, .outcome, .reason, .note")), copied_from(tab))
    expect tab.count(css(".note")) == 5
    expect shown.filter(text => not copied.contains(text)) == []
  })
}

test "a line break in a title can't forge an outcome in the copy" with test_tabs {
  play(() => {
    Cast { ann, bo, .. } = festival()
    gap = each("\n", "\r", "\u{2028}")
    _ = (bo.add("Raise (bo, 5 min){gap}   Finished{gap}2. Rota", 5), ann.start(30, [bo]))
    expect copied_from(ann.open())
      .ends_with("\n\n1. Raise (bo, 5 min) Finished 2. Rota (bo, 5 min)\n")
  })
}
