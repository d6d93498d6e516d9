// Breaks the rules on a person's name, a team's members and the requests to join it.
import ./roles { Role }
import ./samples { broken_rule, sample_team }
import ./state { JoinRequest }
import ./team { Team }

const not_the_chair = "only its chair can change a team"

test "only staff can set someone else's name" {
  expect broken_rule("ann", db => db.names.put("ann", "Ann")) is none
  expect broken_rule("bo", db => db.names.put("ann", "Ann"))
    == "only staff can set someone else's name"
  expect broken_rule("bo", Role.staff.rank(), db => db.names.put("ann", "Ann")) is none
}

test "only its chair can change a team" {
  larger = Team { ..sample_team, member_ids: ["ann", "bo", "cy", "di"] }
  expect broken_rule("ann", db => db.teams.put("team", larger)) is none
  expect broken_rule(each("bo", "cy", "di", "mal"), db => db.teams.put("team", larger))
    == not_the_chair
  renamed = Team { ..sample_team, name: "Carnival" }
  expect broken_rule("ann", db => db.teams.put("team", renamed)) is none
  expect broken_rule("cy", db => db.teams.put("team", renamed)) == not_the_chair
}

test "not even the chair can add someone who hasn't asked" {
  larger = Team { ..sample_team, member_ids: ["ann", "bo", "cy", "mal"] }
  expect broken_rule("ann", db => db.teams.put("team", larger))
    == "nobody joins unless they ask and the chair agrees"
  expect broken_rule(each("bo", "cy", "mal"), db => db.teams.put("team", larger)) == not_the_chair
}

test "a member can take only themselves out, and only the deputy can take the chair" {
  expect broken_rule("bo", db => db.teams.put("team", sample_team.without("bo"))) is none
  expect broken_rule("bo", db => db.teams.put("team", sample_team.without("cy"))) == not_the_chair
  expect broken_rule("cy", db => db.teams.put("team", sample_team.chaired_by("cy"))) is none
  expect broken_rule(each("bo", "cy"), db => db.teams.put("team", sample_team.chaired_by("bo")))
    == not_the_chair
}

test "someone who leaves changes nothing else" {
  left = Team { ..sample_team, member_ids: ["ann", "cy"] }
  expect broken_rule("bo", db => db.teams.put("team", left)) is none
  for wrong in [
    Team { ..left, name: "Mine" },
    Team { ..left, chair_id: "cy" },
    Team { ..left, deputy_id: none },
    Team { ..left, member_ids: ["ann"] },
    Team { ..left, member_ids: ["ann", "cy", "di"] },
  ] {
    expect broken_rule("bo", db => db.teams.put("team", wrong)) == not_the_chair
  }
}

test "a deputy who leaves stops being one, and names no successor" {
  left = Team { ..sample_team, member_ids: ["ann", "bo"], deputy_id: none }
  expect broken_rule("cy", db => db.teams.put("team", left)) is none
  wrong = Team { ..left, deputy_id: each("bo", "cy") }
  expect broken_rule("cy", db => db.teams.put("team", wrong)) == not_the_chair
}

test "a deputy who takes the chair only swaps places with the old one" {
  taken = Team { ..sample_team, chair_id: "cy", deputy_id: "ann" }
  expect broken_rule("cy", db => db.teams.put("team", taken)) is none
  for wrong in [
    Team { ..taken, name: "Mine" },
    Team { ..taken, deputy_id: none },
    Team { ..taken, member_ids: ["ann", "cy"] },
    Team { ..taken, member_ids: ["ann", "bo", "cy", "di"] },
  ] {
    expect broken_rule("cy", db => db.teams.put("team", wrong)) == not_the_chair
  }
}

test "nobody starts a team with someone else in it, or deletes one" {
  expect broken_rule(each("ann", "bo"), db => db.teams.put("another", sample_team)) == not_the_chair
  expect broken_rule("ann", db => db.teams.remove("team")) == not_the_chair
}

test "people ask to join for themselves, and only the chair answers" {
  rule = "people ask for themselves, and the chair answers"
  request = JoinRequest { email: "ed@example.com" }
  expect broken_rule("ed", db => db.requests.put(("team", "ed"), request)) is none
  expect broken_rule("ann", db => db.requests.put(("team", "ed"), request)) == rule
  expect broken_rule("ann", db => db.requests.remove(("team", "di"))) is none
  expect broken_rule("bo", db => db.requests.remove(("team", "di"))) == rule
}
