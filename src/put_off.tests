// Scenes in which an item has a "Not before" date.
import test_tabs { css }
import server/scenarios { wait }
import ./cast { Actor, Cast, copied_from, festival }
import ./dates { february, march }
import ./item { Details, Title }
import ./main { play }

with scenarios

const mark = "Changed since the agenda was built"

fn add(chair: Actor, title: Title) -> Text { chair.add(title, 10, due_day: 31) }

// It's not before March 15.
fn add_venue(chair: Actor, needs: [Actor] = []) -> Text {
  id = chair.add("Venue", 10, needs: needs, due_day: 31)
  chair.put_off(id, 15)
  id
}

test "an item that's put off is listed apart, and is in no total or history" with test_tabs {
  play(() => {
    Cast { ann, bo, cy, .. } = festival()
    venue = add_venue(ann, needs: [cy])
    (_, _, budget) = (add(ann, "Tents"), add(ann, "Posters"), add(ann, "Budget"))
    _ = ann.plan(20, [bo])
    ann.set_date(march(8))
    tab = ann.open()
    tab.click("Start meeting")
    expect ann.outline() == "Tents Posters | Budget:no_time | Venue"
    lists = css("h2, .topic > a, .reason")
    listed: List<Text> = [
      "Agenda",
      "Tents",
      "Posters",
      "Left out",
      "Budget",
      "Not enough time",
      "Put off",
      "Venue",
      "Put off until March 15, 2027",
    ]
    expect tab.texts(lists)[..9] == listed
    expect not tab.screen().contains("Needed for")
    expect tab.texts(css(".warning")) == ["Not enough time"] and tab.count(css(".missing")) == 0

    tab.click("Finished: Tents")
    tab.click("Finished: Posters")
    tab.click("Close meeting")
    expect tab.has_text(css("dialog"), "2 finished, 0 continuing and 1 passed over.")
    tab.click("Close it")
    expect (ann.item(budget).passed_over, ann.item(venue).passed_over) == (1, 0)
    expect tab.address().contains("/past/") and tab.texts(lists)[..9] == listed
    expect copied_from(tab).ends_with(
      "Left out:\n- Budget (Not enough time)\n\nPut off:\n- Venue (Put off until March 15, 2027)\n"
    )
    tab.click("History")
    expect tab.texts(css("tbody td")) == ["Monday, March 8, 2027", "2", "20", "2", "0", "1"]
    expect bo.open("/items/{venue}")
      .is_visible("No meeting has discussed it or passed it over yet.")
  })
}

test "the meeting's date decides, not today's, and an item keeps its count while it waits" {
  play(() => {
    Cast { ann, bo, .. } = festival()
    (venue, _) = (add(ann, "Venue"), ann.start(5, [bo]))
    ann.close()
    (tents, _) = (add(ann, "Tents"), ann.start(5, [bo]))
    ann.close()
    ann.put_off(venue, 15)
    expect (ann.item(venue).passed_over, ann.item(tents).passed_over) == (2, 1)
    wait(19 * 24h)

    _ = ann.plan(10, [bo])
    ann.set_date(march(14))
    expect ann.outline() == "Tents |  | Venue"
    ann.set_date(march(15))
    expect ann.outline() == "Venue | Tents:no_time"
    ann.set_date(march(14))
    ann.start_planned()
    ann.record(tents, :continuing)
    ann.close()
    expect (ann.item(venue).passed_over, ann.item(tents).passed_over) == (2, 0)
  })
}

test "clearing the date marks a put-off item, which stays put off until the next build"
    with test_tabs {
  play(() => {
    Cast { ann, bo, .. } = festival()
    (venue, _, _) = (add_venue(ann), add(ann, "Tents"), ann.start(20, [bo]))
    expect not ann.open().is_visible(mark)
    ann.revise(venue, was => Details { ..was, not_before: none })
    tab = ann.open()
    expect ann.outline() == "Tents |  | Venue" and tab.texts(css(".put-off .changed")) == [mark]

    if each(false, true) {
      tab.click("Update the agenda")
      expect tab.texts(css(".agenda a")) == ["Venue", "Tents"] and not tab.is_visible("Put off")
    } else {
      tab.click("Close meeting")
      tab.click("Close it")
      expect ann.item(venue).passed_over == 0
      expect tab.texts(css(".put-off a, .put-off .reason"))
        == ["Venue", "Put off until March 15, 2027"]
    }

    expect not tab.is_visible(mark)
  })
}

test "a left-out item that's given a date is passed over, unless the agenda is built again"
    with test_tabs {
  play(() => {
    Cast { ann, bo, .. } = festival()
    (_, _, budget) = (add(ann, "Tents"), add(ann, "Posters"), add(ann, "Budget"))
    _ = ann.start(20, [bo])
    ann.put_off(budget, 15)
    tab = ann.open()
    expect ann.outline() == "Tents Posters | Budget:no_time" and tab.is_visible(mark)

    is_updated = each(false, true)
    if is_updated {
      tab.click("Update the agenda")
      expect ann.outline() == "Tents Posters |  | Budget" and not tab.is_visible(mark)
    }

    ann.close()
    expect ann.item(budget).passed_over == if is_updated { 0 } else { 1 }
  })
}

test "a withdrawal outranks being put off, once the agenda has seen it" {
  play(() => {
    Cast { ann, bo, .. } = festival()
    (venue, _) = (add_venue(ann), ann.start(20, [bo]))
    ann.withdraw(venue)
    expect ann.meeting().put_off[0].has_changed

    is_updated = each(false, true)
    if is_updated { ann.set_length(20) }
    expect ann.outline() == if is_updated { " | Venue:withdrawn" } else { " |  | Venue" }
    ann.close()
    expect ann.item(venue).passed_over == Int(is_updated)
  })
}

test "a put-off item that's withdrawn and reopened is marked until each build, and isn't counted"
    with test_tabs {
  play(() => {
    Cast { ann, bo, .. } = festival()
    (tents, venue, _) = (add(ann, "Tents"), add_venue(ann), ann.start(30, [bo]))
    ann.withdraw(venue)
    expect ann.outline() == "Tents |  | Venue"
    expect ann.open().texts(css(".put-off .changed")) == [mark]
    ann.give(tents, 5)
    expect ann.outline() == "Tents | Venue:withdrawn" and not ann.open().is_visible(mark)

    ann.reopen(venue)
    expect ann.open().texts(css(".left-out .changed")) == [mark]
    ann.give(tents, 10)
    expect ann.outline() == "Tents |  | Venue" and not ann.open().is_visible(mark)
    ann.close()
    expect ann.item(venue).passed_over == 0
  })
}

test "an item that an earlier date puts off keeps its note, and the empty agenda says why"
    with test_tabs {
  play(() => {
    Cast { ann, bo, .. } = festival()
    (venue, _) = (add_venue(ann), ann.start(20, [bo]))
    ann.set_date(march(15))
    ann.write_note(venue, "Ask Di.")
    ann.set_date(march(14))
    expect ann.record(venue, :finished) fails e and e.message == "That item isn't on the agenda."
    tab = bo.open()
    expect tab.texts(css(".empty, .put-off .note")) == ["Every item has been put off.", "Ask Di."]
    expect copied_from(tab).ends_with("- Venue (Put off until March 15, 2027)\n   Ask Di.\n")
  })
}

test "the copy gives every line of a note, whichever list its item is in" with test_tabs {
  play(() => {
    Cast { ann, bo, .. } = festival()
    (tents, budget) = (add(ann, "Tents"), ann.add("Budget", 10, needs: [bo], due_day: 31))
    venue = add(ann, "Venue")
    ann.put_off(venue, 1)
    _ = ann.start(30, [bo])
    for id in [tents, budget, venue] { ann.write_note(id, "Ask Di.\nBy Friday.") }
    ann.set_present(bo, false)
    ann.set_date(february(28))
    expect copied_from(ann.open()) == """
      Sunday, February 28, 2027 (30 min)
      Present: ann
      Absent: bo and cy

      1. Tents (ann, 10 min)
         Ask Di.
         By Friday.

      Left out:
      - Budget (Absent: bo)
         Ask Di.
         By Friday.

      Put off:
      - Venue (Put off until March 1, 2027)
         Ask Di.
         By Friday.

      """
  })
}
