import test_tabs { css, open_tab }
import server/scenarios
import ./account { join_by_form, joined }
import ./cast { Cast, festival }
import ./main { play }

with scenarios

test "whoever starts a team is its chair, and only they have it listed" with test_tabs {
  play(() => {
    tab = open_tab("/")
    join_by_form(tab, "ann")
    expect tab.count(css(".team-card")) == 0
    tab.type("Team name", " ")
    tab.click("Start the team")
    expect tab.is_visible("Enter a name of up to 60 characters.")

    tab.type("Team name", "Festival")
    tab.click("Start the team")
    tab.visit("/")
    expect tab.texts(css(".team-card h2")) == ["Festival"]
    expect tab.is_visible("1 member · You're the chair")
    expect joined("bo").send(Server.teams.mine()).is_empty()
  })
}

test "a team's card has its next meeting and the reader's open items, by due date" with test_tabs {
  play(() => {
    Cast { ann, bo, cy, .. } = festival()
    _ = (bo.add("Tents", 5), bo.add("Rota", 5, due_day: 3), cy.add("Budget", 5, needs: [bo]))
    (signs, _) = (bo.add("Signs", 5), ann.start(30, [bo]))
    ann.record(signs, :finished)
    ann.close()
    _ = ann.plan(30, [])
    tab = bo.client.open_tab("/")
    expect tab.is_visible("3 members · Chaired by ann") and tab.is_visible("Agenda for Mar 1")
    expect tab.texts(css("li a, li small"))
      == ["Rota", "Yours, due Mar 3", "Tents", "Yours, due Mar 10"]
  })
}

test "a sign-out clears every tab" with test_tabs {
  play(() => {
    tab = open_tab("/")
    join_by_form(tab, "ann")
    open_tab("/").click("Sign out")
    expect tab.is_visible("Sign in") and not tab.is_visible("Your teams")
  })
}
