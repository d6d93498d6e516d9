// Scenes in which a next step is entered and read on the page.
import test_tabs { css }
import server/scenarios { wait }
import ./cast { Cast, copied_from, festival }
import ./item { Details }
import ./main { play }
import ./next_step { discuss_tents, handed_to }

with scenarios

const lines = css(".next-step li")

const all_five: List<Text> = [
  "Owned by cy",
  "Due April 5, 2027",
  "Needs cy",
  "Takes 5 min",
  "Not before March 29, 2027",
]

test "the chair enters a next step on the meeting's screen, and a member sees it" with test_tabs {
  play(() => {
    team = festival()
    tents = discuss_tents(team)
    (tab, bos_tab) = (team.ann.open(), team.bo.open())
    expect not tab.is_visible("Next step for Posters")
      and not bos_tab.is_visible("Next step for Tents")
    tab.click("Next step for Tents")
    expect ["Due date", "Minutes needed", "Not before (optional)"].map(field => tab.value(field))
      == ["2027-03-31", "10", ""]
    tab.type("Owner", "cy")
    tab.click(css(".chip:first-child .chip-remove"))
    tab.type("Minutes needed", "0")
    tab.click("Save")
    expect tab.texts(css(".field-error")) == ["Enter from 1 to 480 minutes."]
    tab.type("Minutes needed", "5")
    tab.type("Not before (optional)", "2027-04-01")
    tab.click("Save")
    expect tab.texts(css(".field-error")) == ["“Not before” can't be later than the due date."]
    tab.type("Not before (optional)", "2027-03-29")
    tab.type("Due date", "2027-04-05")
    tab.click("Save")

    tab.click("Update the agenda")
    wait(5s)
    expect tab.texts(lines) == all_five and bos_tab.texts(lines) == all_five
    expect bos_tab.texts(css(".budget, .agenda a, .agenda .about"))
      == ["20 of 20 min", "Tents", "ann · Due Mar 31", "Posters", "ann · Due Mar 31"]
    tab.click("Close meeting")
    tab.click("Close it")
    expect team.bo.item(tents).details.terms() == handed_to(team.cy)
    expect tab.address().contains("/past/") and tab.texts(lines) == all_five
    expect tab.texts(css(".agenda .about")) == ["ann · Due Mar 31"]
  })
}

test "a next step gives just what will differ, and goes if that's nothing or it's removed"
    with test_tabs {
  play(() => {
    Cast { ann, bo, .. } = festival()
    venue = ann.add("Venue", 10, needs: [bo])
    ann.put_off(venue, 1)
    _ = ann.start(20, [bo])
    ann.record(venue, :continuing)
    tab = ann.open()
    tab.click("Next step for Venue")
    expect not tab.is_visible("Remove it")
    tab.click("Save")
    expect not tab.is_visible("Save") and tab.count(css(".next-step")) == 0

    tab.click("Next step for Venue")
    tab.type("Not before (optional)", "")
    tab.click(css(".chip-remove"))
    tab.click("Save")
    expect tab.texts(lines) == ["Needs nobody in particular", "No “Not before” date"]

    tab.click("bo is present")
    tab.click("Next step for Venue")
    expect tab.value("Not before (optional)") == ""
    tab.type("Minutes needed", "0")
    tab.click("Remove it")
    expect not tab.is_visible("Save") and tab.count(css(".next-step")) == 0
    tab.click("Next step for Venue")
    expect tab.value("Minutes needed") == "10"
      and tab.value("Not before (optional)") == "2027-03-01"
  })
}

test "a next step shows who has left, and a change to it has to replace them" with test_tabs {
  play(() => {
    team = festival()
    (ann, tents) = (team.ann, discuss_tents(team))
    ann.set_next_step(tents, _ => handed_to(team.cy))
    team.cy.leave()
    tab = ann.open()
    expect tab.texts(lines)[0] == "Owned by cy (left the team)"
    tab.click("Next step for Tents")
    expect tab.texts(css("select option")) == ["ann", "bo", "cy (left the team)"]
    tab.type("Minutes needed", "8")
    tab.click("Save")
    expect tab.is_visible("Choose an owner who is in the team.")

    ann.close()
    expect team.bo.open("/items/{tents}").texts(css("dd"))[0] == "cy (left the team)"
  })
}

test "a form offers the members, and then once each the owner and others who have left"
    with test_tabs {
  play(() => {
    Cast { ann, bo, cy, .. } = festival()
    (tents, _) = (cy.add("Tents", 10, needs: [bo, cy], due_day: 31), ann.start(30, [bo, cy]))
    ann.record(tents, :continuing)
    for leaver in [bo, cy] { leaver.leave() }
    offered: List<Text> = ["ann", "cy (left the team)", "bo (left the team)"]
    tab = ann.open()
    tab.click("Next step for Tents")
    expect tab.texts(css("select option")) == offered

    ann.close()
    items_tab = ann.open("/items/{tents}")
    items_tab.click("Edit")
    expect items_tab.texts(css("select option")) == offered
  })
}

test "a close is refused if a next step changes while its question is open" with test_tabs {
  play(() => {
    team = festival()
    (ann, tents) = (team.ann, discuss_tents(team))
    ann.set_next_step(tents, _ => handed_to(team.cy))
    tab = ann.open()
    tab.click("Close meeting")
    ann.set_next_step(tents, was => Terms { ..was, minutes: 8 })

    // The screen may or may not have heard of it.
    wait(each(0s, 5s))
    tab.click("Close it")
    expect tab.is_visible("Close meeting") and ann.item(tents).details.minutes == 10
    wait(5s)
    tab.click("Close meeting")
    tab.click("Close it")
    expect ann.item(tents).details.minutes == 8
  })
}

test "a next step's form stays open if the outcome changes, and saving it says why" with test_tabs {
  play(() => {
    team = festival()
    (ann, tents) = (team.ann, discuss_tents(team))
    tab = ann.open()
    tab.click("Next step for Tents")
    tab.type("Minutes needed", "5")
    ann.record(tents, :finished)
    wait(5s)
    tab.click("Save")
    expect tab.is_visible("Only an item that's recorded as continuing can have a next step.")
  })
}

test "the record, its copy and the item's history give the next step, whatever comes later"
    with test_tabs {
  play(() => {
    team = festival()
    Cast { ann, bo, cy, .. } = team
    (tents, id) = (discuss_tents(team), ann.meeting().id)
    ann.set_next_step(tents, _ => handed_to(cy))
    in_copy = "1. Tents (ann, 10 min)\n   Continuing\n   Next step: {all_five.join("; ")}\n"
    expect copied_from(bo.open()).contains(in_copy)
    ann.close()
    cy.revise(tents, was => Details { ..was, minutes: 15, not_before: none })
    _ = ann.start(60, [cy])
    ann.record(tents, :continuing)
    ann.close()

    tab = bo.open("/past/{id}")
    expect tab.texts(lines) == all_five and copied_from(tab).contains(in_copy)
    expect tab.attribute(css(".agenda .faces"), "aria-label") == "Needs bo"
    tab.click("Tents")
    expect tab.texts(css(".history .badge, .next-step li"))
      == ["Continuing", "Continuing"] + all_five
  })
}
