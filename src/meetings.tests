import test_tabs { css }
import server/scenarios { becomes_true, wait }
import ./cast { Cast, festival, timing_of }
import ./main { play }

with scenarios

test "a planned agenda follows who is ticked, the length and the open items" {
  play(() => {
    Cast { ann, bo, cy, .. } = festival()
    tents = bo.add("Tents", 20, needs: [bo, cy])
    _ = ann.plan(30, [bo])
    _ = cy.add("Posters", 15)
    expect bo.outline() == "Posters | Tents:absence"
    ann.set_present(cy, true)
    expect bo.outline() == "Tents | Posters:no_time"
    ann.set_length(35)
    expect bo.outline() == "Tents Posters | "
    bo.withdraw(tents)
    expect bo.outline() == "Posters | "
  })
}

test "only the chair plans a meeting, and only one at a time" {
  play(() => {
    Cast { team_id, ann, bo, .. } = festival()
    planning = Server.meetings.plan(team_id, timing_of(30))
    expect bo.client.send(planning) fails e and e.kind is :forbidden
    _ = ann.client.send(planning)
    expect ann.client.send(planning) fails e
      and e.message == "This team already has a meeting open."
    expect bo.set_present(bo, true) fails e and e.kind is :forbidden
    expect bo.set_length(60) fails e and e.kind is :forbidden
  })
}

test "someone who leaves the team is no longer expected at its meeting" {
  play(() => {
    Cast { ann, bo, .. } = festival()
    _ = bo.add("Tents", 20, needs: [bo])
    _ = ann.plan(30, [bo])
    bo.leave()
    expect ann.outline() == " | Tents:absence"
    expect ann.set_present(bo, true) fails e and e.message == "That person isn't in the team."
  })
}

// ## Through the page

test "the chair ticks people and sets the length, and a member watches the agenda follow"
    with test_tabs {
  play(() => {
    Cast { ann, bo, cy, .. } = festival()
    _ = (
      bo.add("Tents", 50, needs: [bo, cy]),
      cy.add("Posters", 20, needs: [cy]),
      ann.add("Budget", 15),
    )
    (tab, bos_tab) = (ann.open(), bo.open())
    expect bos_tab.is_visible("3 items are waiting for the next one.")
    expect not bos_tab.is_visible("Plan the meeting")
    tab.type("Length in minutes", "80")
    tab.click("Plan the meeting")
    expect tab.texts(css("h1")) == ["Monday, March 1, 2027"]
    expect tab.texts(css(".reason")) == ["Absent: bo and cy", "Absent: cy"]

    tab.click("cy is present")
    expect tab.texts(css(".agenda a")) == ["Posters", "Budget"]
    expect tab.texts(css(".left-out a, .reason")) == ["Tents", "Absent: bo"]
    expect tab.texts(css(".head-count")) == ["2 of 3"]
    expect tab.texts(css(".who")) == ["ann", "bo Needed for 1 item", "cy Needed for 2 items"]

    tab.click("Tick everyone")
    expect tab.texts(css(".agenda .length")) == ["50 min 0:00–0:50", "20 min 0:50–1:10"]
    expect tab.texts(css(".left-out a, .reason")) == ["Budget", "Not enough time"]
    expect tab.name_of(css(".agenda li:first-child .faces")) == "Needs bo and cy"
    expect tab.texts(css(".budget")) == ["70 of 80 min"]
    expect tab.attribute(css(".time-bar span", text: "1"), "style") is some(style)
      and style.contains("62.5%")

    tab.type("Length in minutes", "65")
    tab.click("Update the agenda")
    expect becomes_true(5s, () => bos_tab.texts(css(".agenda a")) == ["Tents", "Budget"])
    expect bos_tab.count(css("input")) == 0
  })
}

test "a tick shows at once, and goes back if it can't be saved" with test_tabs {
  play(() => {
    ann = festival().ann
    _ = ann.plan(30, [])
    tab = ann.open()
    expect tab.is_visible("There are no open items to discuss.")
    tab.set_network(:offline)
    tab.click("bo is present")
    expect tab.is_checked("bo is present") and not tab.is_checked("cy is present")
    wait(1m)
    expect not tab.is_checked("bo is present")
  })
}

// ## A date or a length that isn't saved

const update_first = "The date or length has an unsaved change. Update the agenda first."

test "a meeting doesn't start or close while its length or date is unsaved" with test_tabs {
  play(() => {
    Cast { ann, bo, .. } = festival()
    _ = (ann.add("Tents", 20), ann.add("Posters", 20), ann.plan(45, [bo]))
    tab = ann.open()
    tab.type("Length in minutes", "20")
    tab.click("Start meeting")
    expect ann.meeting().started_at is none
    expect tab.screen().contains(update_first) and tab.value("Length in minutes") == "20"

    tab.click("Update the agenda")
    tab.click("Start meeting")
    expect ann.meeting().started_at is not none and ann.outline() == "Tents | Posters:no_time"
    expect not tab.screen().contains(update_first)

    tab.type("Date", "2027-03-02")
    tab.click("Close meeting")
    expect tab.screen().contains(update_first) and not tab.is_visible("Close it")
    tab.type("Date", "2027-03-01")
    tab.click("Close meeting")
    tab.click("Close it")
    expect tab.is_visible("Closed by ann. This record is final.")
    expect not tab.screen().contains(update_first)
  })
}

type TypedLength = twenty | forty_five | too_short | blank
type Fiddle = length(TypedLength) | date(Bool) | save | save_elsewhere(Bool) | reload

table as_typed(length: TypedLength) -> Str {
  :twenty     => "20"
  :forty_five => "45"
  :too_short  => "0"
  :blank      => ""
}

test "a meeting starts or closes exactly when its fields show what's saved" (
  fiddles: (Fiddle, Fiddle, Fiddle, Fiddle),
  has_started: Bool,
) with test_tabs {
  set_time_limit(2m)
  play(() => {
    ann = cast.founder("ann", "Festival")
    _ = if has_started { ann.start(45, []) } else { ann.plan(45, []) }
    tab = ann.open()
    for fiddle in [fiddles.0, fiddles.1, fiddles.2, fiddles.3] {
      match fiddle {
        :length(length) => tab.type("Length in minutes", as_typed(length))
        :date(is_first) => tab.type("Date", if is_first { "2027-03-01" } else { "2027-03-02" })
        :save => tab.click("Update the agenda")
        :save_elsewhere(is_short) => ann.set_timing(_ => timing_of(if is_short { 20 } else { 45 }))
        :reload => tab.reload()
      }

      wait(5s)
    }

    (typed, saved) = ([tab.value("Date"), tab.value("Length in minutes")], ann.meeting().timing)
    is_saved = typed == ["{saved.date}", "{saved.length}"]
    tab.click(if has_started { "Close meeting" } else { "Start meeting" })
    went_ahead = if has_started {
      tab.is_visible("Close it")
    } else {
      ann.meeting().started_at is not none
    }

    expect went_ahead == is_saved and tab.screen().contains(update_first) != is_saved
    if not is_saved {
      expect [tab.value("Date"), tab.value("Length in minutes")] == typed
    }
  })
}

test "a meeting can be canceled while its length is unsaved" with test_tabs {
  play(() => {
    ann = festival().ann
    _ = ann.plan(45, [])
    tab = ann.open()
    tab.type("Length in minutes", "20")
    tab.click("Cancel meeting")
    tab.click("Cancel it")
    expect tab.is_visible("No meeting is planned")

    // What was typed for that meeting doesn't hold up the next.
    tab.click("Plan the meeting")
    tab.click("Start meeting")
    expect ann.meeting().started_at is not none
  })
}

test "a length is unsaved if it differs from what another screen has since saved" with test_tabs {
  play(() => {
    ann = cast.founder("ann", "Festival")
    _ = ann.plan(45, [])
    tab = ann.open()
    tab.type("Length in minutes", "20")
    (saved, retyped) = (each(20, 30), each(20, 30, 45))
    ann.set_length(saved)
    wait(5s)
    if retyped != 20 { tab.type("Length in minutes", "{retyped}") }
    tab.click("Start meeting")
    expect (ann.meeting().started_at is not none) == (retyped == saved)
  })
}
