import tasks
import test_tabs { css }
import server/scenarios { wait }
import ./agenda { Agenda, LeftOut, Topic }
import ./cast { Cast, festival }
import ./main { play }
import ./meeting { Record }
import ./privacy
import ./samples { sample_item, sample_team }

with scenarios

test "the chair closes early, and the record says what became of each item" with test_tabs {
  play(() => {
    Cast { ann, bo, cy, .. } = festival()
    ids = ["Tents", "Rota", "Signs", "Bins"].map(title => bo.add(title, 5))
    _ = (
      bo.add("Posters", 20),
      cy.add("Budget", 5, needs: [cy]),
      cy.add("Bands", 60),
      ann.start(30, [bo]),
    )
    ann.record(ids[0], :finished)
    ann.record(ids[2], :continuing)
    ann.record(ids[3], :continuing)
    tab = ann.open()
    tab.click("Close meeting")
    expect tab.is_visible("Close with 1 item not reached?")
    expect tab.has_text(css("dialog"), "1 finished, 2 continuing and 4 passed over.")
    tab.click("Close it")

    expect tab.texts(css(".agenda a, .outcome"))
      == ["Tents", "Finished", "Signs", "Continuing", "Bins", "Continuing"]
    expect tab.texts(css(".left-out a")) == ["Rota", "Posters", "Budget", "Bands"]
    expect tab.texts(css(".reason")) == [
      "Not reached before the meeting closed",
      "Not enough time",
      "Absent: cy",
      "Not enough time",
    ]
    tab.click("History")
    expect tab.texts(css("tbody td")) == ["Monday, March 1, 2027", "2", "15", "1", "2", "4"]
    tab.click("Items")
    expect tab.texts(css(".row-link")) == ["Rota", "Posters", "Budget", "Bands", "Signs", "Bins"]
    expect tab.texts(css("tbody td:last-child")) == ["1", "1", "1", "1", "0", "0"]
  })
}

test "a meeting is closed once, whatever the network does" with test_tabs {
  play(() => {
    Cast { ann, bo, .. } = festival()
    (tents, _) = (bo.add("Tents", 45), ann.start(30, [bo]))
    tab = ann.open()
    tab.click("Close meeting")
    tab.set_network(each(:lost_request(1), :lost_reply(1), :repeat(5s)))
    tab.click("Close it")
    wait(45s)
    expect tab.is_visible("Closed by ann. This record is final.")
    expect tab.is_visible("Nothing was discussed.")
    expect bo.item(tents).passed_over == 1
  })
}

test "an item lists the meetings that it came before, newest first" with test_tabs {
  play(() => {
    Cast { ann, bo, .. } = festival()
    _ = ann.start(30, [])
    ann.close()
    tents = bo.add("Tents", 45, needs: [bo])
    _ = ann.start(60, [])
    ann.close()
    _ = ann.start(30, [bo])
    ann.close()
    id = ann.start(60, [bo])
    expect bo.open().texts(css(".about")) == ["bo · Due Mar 10 · Passed over 2×"]
    expect bo.open("/items/{tents}").is_visible("2 times")
    ann.record(tents, :finished)
    ann.write_note(tents, "Booked.")
    ann.close()

    tab = bo.open("/items/{tents}")
    expect tab.texts(css(".history .badge, .note"))
      == ["Finished", "Booked.", "Passed over: not enough time", "Passed over: someone was absent"]
    tab.click("Reopen")
    expect tab.is_visible("0 times")
    expect bo.open("/past/{id}").texts(css(".about")) == ["bo · Due Mar 10 · Passed over 2×"]
  })
}

test "each screen that explains the count says when it runs from" with test_tabs {
  play(() => {
    ann = cast.founder("ann", "Festival")
    expect scenarios.anonymous().open_tab("/").screen().contains("it was last discussed")
    expect ann.open().screen().contains("it was last discussed")
    (tents, _) = (ann.add("Tents", 45), ann.start(30, []))
    for path in ["", "/items/{tents}"] {
      expect ann.open(path).screen().contains("it was last discussed")
    }
  })
}

test "a record isn't rewritten by later edits, or by people coming and going" with test_tabs {
  play(() => {
    Cast { ann, bo, cy, .. } = festival()
    (tents, id) = (bo.add("Tents", 10), ann.start(30, [bo]))
    ann.record(tents, :continuing)
    ann.close()
    bo.revise(tents, _ => bo.details("Marquee", 99))
    _ = ann.recruit("di")
    cy.leave()

    tab = bo.open("/past/{id}")
    expect tab.texts(css(".agenda a, .budget")) == ["10 of 30 min", "Tents"]
    expect tab.texts(css(".head-count, .away .who")) == ["2 of 3", "cy (left the team)"]
  })
}

test "a record shows the keyboard who was needed for an item" with test_tabs {
  play(() => {
    Cast { ann, bo, cy, .. } = festival()
    (_, id) = (bo.add("Tents", 10, needs: [bo, cy]), ann.start(30, [bo, cy]))
    ann.close()
    tab = bo.open("/past/{id}")
    tab.press_in("Tents", "tab")
    wait(1s)
    expect tab.texts(css("[role=tooltip]")) == ["Needs bo and cy"]
  })
}

// The time bar is left out, since the list below it has the same titles.
test "every tooltip on a team's screens is on something that takes the focus" with test_tabs {
  play(() => {
    Cast { ann, bo, cy, .. } = festival()
    (tents, _) = (bo.add("Tents", 10, needs: [bo]), cy.add("Budget", 5, needs: [cy]))
    (_, id) = (ann.add("Rota", 5), ann.start(30, [bo]))
    ann.close()
    _ = ann.start(30, [bo])
    for path in ["", "/items", "/items/{tents}", "/past", "/past/{id}", "/members"] {
      tab = ann.open(path)
      expect tab.count(css("[data-tip]")) - tab.count(css(".time-bar [data-tip]"))
        == tab.count(css(`a[data-tip], button[data-tip], [tabindex="0"][data-tip]`))
    }
  })
}

// ## A long history

// A team with a meeting under way, whose 200 records hold about 6 MB of copies of one item.
fn old_team() -> State {
  left_out = List.filled(200, LeftOut { topic: Topic("tents", sample_item()), reason: :no_time })
  held = Meeting {
    id: "open",
    timing: cast.timing_of(5),
    present_ids: ["ann"],
    started_at: Moment.epoch(),
    agenda: Agenda { left_out },
  }

  var db = State {}
  db.teams.insert("team", sample_team)
  db.add_item("team", "tents", sample_item())
  for number in 0..200 {
    meeting = Meeting { ..held, id: "{number}" }
    db.add_record("team", Record { meeting, chair_id: "ann", absent_ids: [] })
  }

  db.put_meeting("team", held)
  db
}

// This stands in for the 256 MiB that the server allows a request.
const little_memory = tasks.Limits { memory: 1 << 20 }

test "a team's history can be listed when it's larger than a request's memory" {
  (db, bo) = (old_team(), backend.fake_user("bo"))
  expect tasks.isolated(limits: little_memory, () => list(bo, db, "team").size) == 200
}

test "no query needs memory for a team's whole history" (asked: privacy.Query) {
  (db, bo) = (old_team(), backend.fake_user("bo"))
  is_there = match asked {
    :item(id) => db.items.has(("team", id))
    :record(id) => db.records.has(("team", id))
    else => true
  }

  expect is_there
    != (tasks.isolated(limits: little_memory, () => privacy.ask(db, bo, "team", asked)) fails _)
}
