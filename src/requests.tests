import test_tabs { css, open_tab }
import server/scenarios { becomes_true }
import ./account { join_by_form }
import ./cast { Cast, festival }
import ./main { play }
import ./teams

with scenarios

test "a newcomer follows the link, asks, and sees the team once they're let in" with test_tabs {
  play(() => {
    Cast { team_id, ann, bo, .. } = festival()
    bos_tab = bo.open("/members")
    bos_tab.click("Copy")
    expect bos_tab.copied() is some(link) and link.ends_with("/join/{team_id}")

    tab = open_tab("/join/{team_id}")
    join_by_form(tab, "abe")
    tab.click("Ask to join")
    anns_tab = ann.open("/members")
    expect anns_tab.is_visible("abe@example.com")
    expect anns_tab.texts(css("nav .badge")) == ["1 asking to join"]
    anns_tab.click("Let in abe")
    expect anns_tab.count(css(".applicants")) == 0

    expect becomes_true(5s, () => tab.is_visible("You're in this team."))
    tab.visit("/teams/{team_id}/members")
    expect tab.texts(css(".member")) == ["abe (you)", "ann Chair", "bo", "cy"]
    expect tab.is_visible("4 members")
  })
}

test "only the chair sees who is asking, and can answer" {
  play(() => {
    Cast { team_id, ann, bo, .. } = festival()
    mal = ann.attract("mal")
    expect bo.client.send(Server.requests.waiting(team_id)).is_empty()
    expect mal.client.send(Server.teams.one(team_id)) fails e and e.kind is :not_found
    for answer in [
      Server.requests.let_in(team_id, mal.id),
      Server.requests.decline(team_id, mal.id),
    ] {
      expect bo.client.send(answer) fails e and e.message == "Only the team's chair can do that."
      expect mal.client.send(answer) fails e and e.kind is :not_found
    }
  })
}

test "someone who was declined can't be let in from a screen that's behind" with test_tabs {
  play(() => {
    Cast { team_id, ann, .. } = festival()
    mal = ann.attract("mal")
    ann.open("/members").click("Decline mal")
    expect mal.client.send(Server.requests.invitation(team_id)).standing is :stranger
    expect ann.client.send(Server.requests.let_in(team_id, mal.id)) fails e
      and e.message == "They're no longer asking to join."
  })
}
