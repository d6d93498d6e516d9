// Breaks the rules on planning and running a meeting. closing_rules.tests has those on ending one.
import server/private_rows { Private }
import ./agenda { Agenda, Topic }
import ./dates { march }
import ./item { Details, Item }
import ./meeting { Meeting }
import ./meeting_parts { Timing }
import ./samples {
  broken_rule, broken_rule_from, monday, planned, sample_item, sample_team, topic_for, under_way,
  with_minutes, with_step,
}

const run_by_chair = "only the chair can plan, run or close a meeting"

test "only the chair can plan or run a meeting" {
  expect broken_rule("ann", db => db.put_meeting("team", planned())) is none
  expect broken_rule(each("bo", "cy", ""), db => db.put_meeting("team", planned())) == run_by_chair
  expect broken_rule("ann", db => db.meetings.put("team", Private("rivals", planned())))
    == run_by_chair
}

test "an item gets no outcome if it needs someone who is out of the team, even if they're ticked" {
  needs_bo = Topic { ..topic_for("skipped"), needed_ids: ["bo"] }
  held = Meeting { ..monday(), agenda: Agenda { topics: [needs_bo] }, outcomes: Map() }
  decided = held.with_outcome("skipped", :finished)
  var before = under_way()
  before.put_meeting("team", held)
  expect broken_rule_from(before, "ann", db => db.put_meeting("team", decided)) is none

  before.teams.put("team", sample_team.without("bo"))
  expect broken_rule_from(before, "ann", db => db.put_meeting("team", decided))
    == "an item gets an outcome only while its people are there"
}

fn rule_broken_by_leaving(user_id: Str, held: Meeting) -> Text? {
  broken_rule(user_id, db => {
    db.teams.put("team", sample_team.without(user_id))
    db.put_meeting("team", held)
  })
}

test "a member changes a meeting only by leaving the team, and then only unticks themselves" {
  left = Meeting { ..monday(), present_ids: ["ann"] }
  expect rule_broken_by_leaving("bo", left) is none
  expect broken_rule("bo", db => db.put_meeting("team", left)) == run_by_chair
  expect rule_broken_by_leaving("cy", Meeting { ..monday(), agenda: Agenda {} }) == run_by_chair
  for wrong in [
    Meeting { ..left, present_ids: [] },
    Meeting { ..left, present_ids: ["ann", "cy"] },
    Meeting { ..left, timing: Timing { date: march(1), length: 60 } },
    Meeting { ..left, outcomes: Map() },
    Meeting { ..left, notes: Map() },
    with_step(left),
    with_minutes(left),
  ] {
    expect rule_broken_by_leaving("bo", wrong) == run_by_chair
  }
}

test "only the chair gives minutes, once the meeting has started, and they go no further" {
  (given, rule) = (with_minutes(monday()), "minutes are given in a started meeting, and stay there")
  expect broken_rule("ann", db => db.put_meeting("team", given)) is none
  expect broken_rule("bo", db => db.put_meeting("team", given)) == run_by_chair

  shorter = Item { ..sample_item(), details: Details { ..sample_item().details, minutes: 5 } }
  with_an_edit = broken_rule("ann", db => {
    db.put_meeting("team", given)
    db.put_item("team", "extra", shorter)
  })

  expect with_an_edit == rule

  var before = under_way()
  before.put_meeting("team", given)
  next = Meeting { id: "tuesday", timing: given.timing, present_ids: ["ann"] }
  expect broken_rule_from(before, "ann", db => db.put_meeting("team", with_minutes(next))) == rule
  before.put_meeting("team", next)
  expect broken_rule_from(before, "ann", db => db.put_meeting("team", with_minutes(next))) == rule
  before.meetings.remove("team")
  expect broken_rule_from(before, "ann", db => db.put_meeting("team", with_minutes(next))) == rule
}
