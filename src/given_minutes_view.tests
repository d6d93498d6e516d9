// Scenes in which given minutes are entered and read on the page.
import test_tabs { BrowserTab, css }
import server/scenarios { wait }
import ./cast { Cast, copied_from, festival }
import ./dates { march }
import ./given_minutes { start_without_budget }
import ./main { play }

with scenarios

const times = css(".budget, .topics a, .length")

test "freed time goes to an item that was waiting, and the record keeps both figures"
    with test_tabs {
  play(() => {
    team = festival()
    Cast { ann, bo, .. } = team
    ((tents, posters, budget), id) = (start_without_budget(team), ann.meeting().id)
    tab = bo.open()
    ann.record(tents, :finished)
    ann.give(tents, 5)
    wait(5s)
    expected: List<Text> = [
      "30 of 30 min",
      "Tents",
      "5 min planned 20 0:00–0:05",
      "Posters",
      "10 min 0:05–0:15",
      "Budget",
      "15 min 0:15–0:30",
    ]

    expect tab.texts(times) == expected
    scenarios.kill()
    scenarios.start([])
    for item_id in [posters, budget] { ann.record(item_id, :continuing) }
    ann.close()

    record = bo.open("/past/{id}")
    expect record.texts(times) == expected
    expect copied_from(record)
      .contains("1. Tents (ann, 5 min, planned 20)\n   Finished\n2. Posters (ann, 10 min)\n")
    expect bo.open("/past").texts(css("td"))[1..] == ["2", "30", "1", "2", "0"]
    expect bo.open("/items/{tents}").texts(css("dd"))[3] == "20 min"
    expect bo.item(budget).passed_over == 0
  })
}

test "an item that's left out or put off shows both figures too, and isn't marked" with test_tabs {
  play(() => {
    Cast { ann, bo, .. } = festival()
    (tents, venue) = (ann.add("Tents", 10, needs: [bo]), ann.add("Venue", 10))
    (_, id) = (ann.add("Bands", 45), ann.plan(30, [bo]))
    ann.set_date(march(8))
    ann.put_off(venue, 8)
    ann.start_planned()
    ann.give(tents, 5)
    ann.give(venue, 15)
    ann.set_present(bo, false)
    ann.set_date(march(1))
    is_closed = each(false, true)
    if is_closed { ann.close() }

    tab = bo.open(if is_closed { "/past/{id}" } else { "" })
    expect tab.texts(css(".length, .changed"))
      == ["5 min planned 10", "45 min", "15 min planned 10"]
    expect copied_from(tab).ends_with("""
      Left out:
      - Tents (Absent: bo; 5 min, planned 10)
      - Bands (Not enough time)

      Put off:
      - Venue (Put off until March 8, 2027; 15 min, planned 10)

      """)
  })
}

const field = "Minutes in this meeting"

fn give_on(tab: BrowserTab, title: Str, minutes: Str) {
  tab.click("Minutes for {title}")
  tab.type(field, minutes)
  tab.click("Save")
}

test "the chair changes an item's minutes on the meeting's screen, and changes them back"
    with test_tabs {
  play(() => {
    Cast { ann, bo, .. } = festival()
    _ = (ann.add("Tents", 10), ann.add("Posters", 10), ann.start(30, [bo]))
    tab = ann.open()
    give_on(tab, "Tents", each("0", "481"))
    expect tab.texts(css(".field-error")) == ["Enter from 1 to 480 minutes."]
    tab.type(field, "15")
    tab.click("Save")
    for _ in 0..2 { tab.click("Continuing: Tents") }
    expect tab.texts(css(".budget, .length"))
      == ["25 of 30 min", "15 min planned 10 0:00–0:15", "10 min 0:15–0:25"]

    tab.click("Minutes for Tents")
    expect tab.value(field) == "15" and tab.screen().contains("keeps its own 10 min")
    tab.type(field, "10")
    tab.click("Save")
    expect tab.texts(css(".budget")) == ["20 of 30 min"] and not tab.screen().contains("planned")
  })
}

test "new minutes move an item onto the agenda and off it, and its next step ignores them"
    with test_tabs {
  play(() => {
    Cast { ann, bo, .. } = festival()
    _ = (ann.add("Tents", 20), ann.add("Budget", 15), ann.start(30, [bo]))
    tab = ann.open()
    for (was, minutes, left_out) in [("15", "10", 0), ("10", "11", 1), ("11", "10", 0)] {
      tab.click("Minutes for Budget")
      expect tab.value(field) == was
      tab.type(field, minutes)
      tab.click("Save")
      expect not tab.is_visible("Save") and tab.count(css(".left-out a")) == left_out
    }

    tab.click("Continuing: Budget")
    tab.click("Next step for Budget")
    expect tab.value("Minutes needed") == "15"
    tab.click("Save")
    expect tab.count(css(".next-step")) == 0
    tab.click("Next step for Budget")
    tab.type("Minutes needed", "10")
    tab.click("Save")
    expect tab.texts(css(".next-step li")) == ["Takes 10 min"]

    give_on(tab, "Budget", "31")
    expect tab.screen().contains("would take 31 minutes. Make the meeting longer first.")
  })
}

test "minutes are offered only to the chair, during the meeting, on the items that can have them"
    with test_tabs {
  play(() => {
    Cast { ann, bo, cy, .. } = festival()
    _ = (ann.add("Tents", 20), ann.add("Budget", 15), ann.add("Rota", 5, needs: [cy]))
    ann.put_off(ann.add("Venue", 5), 8)
    (id, buttons) = (ann.plan(30, [bo]), css(".minutes-button"))
    expect ann.open().count(buttons) == 0
    ann.start_planned()
    tab = ann.open()
    expect tab.count(buttons) == 2 and bo.open().count(buttons) == 0
    expect tab.is_visible("Minutes for Tents") and tab.is_visible("Minutes for Budget")
    ann.close()
    expect ann.open("/past/{id}").count(buttons) == 0
  })
}

test "a close is refused if an item's minutes change while its question is open" with test_tabs {
  play(() => {
    Cast { ann, bo, .. } = festival()
    (ids, _) = ([ann.add("Tents", 10), ann.add("Posters", 10)], ann.start(30, [bo]))
    for id in ids { ann.record(id, :finished) }
    (tab, other_tab) = (ann.open(), ann.open())
    tab.click("Close meeting")
    give_on(other_tab, "Tents", "5")

    // The screen may or may not have heard of it.
    wait(each(0s, 5s))
    tab.click("Close it")
    expect tab.is_visible("Close meeting") and ann.item(ids[0]).status is :open
    wait(5s)
    tab.click("Close meeting")
    tab.click("Close it")
    expect ann.item(ids[0]).status is :finished
  })
}
