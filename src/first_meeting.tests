// Plays "Holding a first meeting" in README.md, so change the two together.
import test_tabs { css, open_tab }
import server/scenarios
import ./account { join_by_form }
import ./cast { copied_from }
import ./main { play }

test "a newcomer's first meeting goes as README.md says" with scenarios, test_tabs {
  play(() => {
    tab = open_tab("/")
    join_by_form(tab, "ann")
    tab.type("Team name", "Festival")
    tab.click("Start the team")

    tab.click("Team")
    team_id = tab.value("The team's link").cut_last('/').1 else never
    bos_tab = open_tab("/join/{team_id}", browser: "private")
    join_by_form(bos_tab, "bo")
    bos_tab.click("Ask to join")
    scenarios.wait(5s)
    tab.click("Let in bo")

    tab.click("Meeting")
    for (title, owner, minutes) in [
      ("Tents", "ann", 20), ("Budget", "bo", 10), ("Posters", "ann", 15),
    ] {
      tab.click("New item")
      tab.type("Title", title)
      tab.type("Owner", owner)
      tab.type("Minutes needed", "{minutes}")
      tab.click("Add the item")
    }

    tab.type("Date", "2027-03-01")
    tab.type("Length in minutes", "30")
    tab.click("Plan the meeting")
    expect copied_from(tab) == """
      Monday, March 1, 2027 (30 min)
      Present: ann
      Absent: bo

      1. Tents (ann, 20 min)

      Left out:
      - Budget (Absent: bo)
      - Posters (Not enough time)

      """

    tab.click("bo is present")
    tab.click("Start meeting")
    tab.click("Finished: Tents")
    tab.click("Continuing: Budget")
    tab.click("Close meeting")
    tab.click("Close it")
    expect copied_from(tab) == """
      Monday, March 1, 2027 (30 min)
      Present: ann and bo

      1. Tents (ann, 20 min)
         Finished
      2. Budget (bo, 10 min)
         Continuing

      Left out:
      - Posters (Not enough time)

      """

    tab.click("Meeting")
    tab.click("Plan the meeting")
    expect tab.texts(css(".agenda a")) == ["Posters"]
  })
}
