import calls { Edit }
import test_tabs { css }
import server/scenarios { becomes_true }
import ./cast { Cast, festival }
import ./main { play }
import ./teams

with scenarios

test "the chair names a deputy, who takes the chair and then hands it on" with test_tabs {
  play(() => {
    Cast { ann, bo, .. } = festival()
    anns_tab = ann.open("/members")
    anns_tab.click("Options for bo")
    anns_tab.click("Make deputy")

    tab = bo.open("/members")
    expect tab.texts(css(".member")) == ["ann Chair", "bo (you) Deputy", "cy"]
    expect not tab.is_visible("Options for cy")
    tab.click("Take the chair")
    expect tab.texts(css(".member")) == ["ann Deputy", "bo (you) Chair", "cy"]
    tab.click("Options for cy")
    tab.click("Make chair")
    tab.click("Hand over")
    expect tab.texts(css(".member")) == ["ann", "bo (you) Deputy", "cy Chair"]
  })
}

test "someone who is removed or leaves no longer sees the team" with test_tabs {
  play(() => {
    Cast { ann, bo, cy, .. } = festival()
    (tab, bos_tab, cys_tab) = (ann.open("/members"), bo.open("/members"), cy.open("/members"))
    tab.click("Options for bo")
    tab.click("Remove from the team")
    tab.click("Remove")
    expect becomes_true(5s, () => bos_tab.is_visible("There's no such team, or you aren't in it."))

    cys_tab.click("Leave the team")
    cys_tab.click("Leave")
    expect cys_tab.address() == "/" and cys_tab.count(css(".team-card")) == 0
    expect becomes_true(5s, () => tab.texts(css(".member")) == ["ann (you) Chair"])
  })
}

test "the chair renames the team" with test_tabs {
  play(() => {
    tab = festival().ann.open("/members")
    tab.type("Team name", "Carnival")
    tab.click("Rename")
    expect tab.texts(css(".brand")) == ["Carnival"]
  })
}

test "a deputy has none of the chair's powers, and nobody else can take the chair" {
  play(() => {
    Cast { team_id, ann, bo, cy } = festival()
    ann.client.send(Server.roster.set_deputy(team_id, bo.id))
    for call in [
      Server.roster.set_deputy(team_id, cy.id),
      Server.roster.hand_over(team_id, cy.id),
      Server.roster.remove(team_id, cy.id),
    ] {
      expect bo.client.send(call) fails e and e.kind is :forbidden
    }

    expect bo.client.send(Server.teams.rename(team_id, Edit.of("Festival", "Mine"))) fails e
      and e.kind is :forbidden
    expect cy.client.send(Server.roster.take_chair(team_id)) fails e and e.kind is :forbidden
    ann.client.send(Server.roster.set_deputy(team_id, none))
    expect bo.client.send(Server.roster.take_chair(team_id)) fails e and e.kind is :forbidden
  })
}

test "the chair and the deputy are always in the team" {
  play(() => {
    Cast { team_id, ann, bo, .. } = festival()
    ann.client.send(Server.roster.set_deputy(team_id, bo.id))
    bo.leave()
    expect ann.client.send(Server.teams.one(team_id)).deputy_id is none
    for call in [
      Server.roster.hand_over(team_id, bo.id),
      Server.roster.set_deputy(team_id, bo.id),
    ] {
      expect ann.client.send(call) fails e and e.message == "That person isn't in the team."
    }

    for call in [Server.roster.leave(team_id), Server.roster.remove(team_id, ann.id)] {
      expect ann.client.send(call) fails e and e.message == "Make someone else the chair first."
    }
  })
}
