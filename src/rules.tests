// These tests run and close one meeting by hand, and then get one thing wrong at a time.
import ./agenda { Agenda, GivenMinutes, Topic }
import ./dates { march }
import ./meeting_parts { Outcome, Timing }
import ./state { broken_rule, festival, tents }

fn topic_for(id: Str) -> Topic { Topic(id, tents()) }

fn waiting() -> Topic { Topic { ..topic_for("waiting"), not_before: march(8) } }

// "done" is finished and "ongoing" continues. "skipped" wasn't reached, "extra" didn't fit, and
// "waiting" is put off.
fn monday() -> Meeting {
  var held = Meeting {
    id: "monday",
    timing: Timing { date: march(1), length: 30 },
    present_ids: ["ann", "bo"],
    started_at: Moment.epoch(),
    agenda: Agenda {
      topics: ["done", "skipped", "ongoing"].map(id => topic_for(id)),
      left_out: [LeftOut { topic: topic_for("extra"), reason: :no_time }],
      put_off: [waiting()],
    },
  }

  held.outcomes["done"] = :finished
  held.outcomes["ongoing"] = :continuing
  held.notes["done"] = "Booked."
  held
}

// "late" was added after the start.
fn under_way() -> State {
  var db = State {}
  db.teams.insert("team", festival)
  for id in ["done", "skipped", "ongoing", "extra", "waiting", "late"] {
    db.add_item("team", id, tents())
  }

  db.put_meeting("team", monday())
  db
}

fn true_record() -> Record {
  recorded = Agenda {
    topics: [topic_for("done"), topic_for("ongoing")],
    left_out: [
      LeftOut { topic: topic_for("skipped"), reason: :not_reached },
      LeftOut { topic: topic_for("extra"), reason: :no_time },
    ],
    put_off: [waiting()],
  }

  Record { meeting: Meeting { ..monday(), agenda: recorded }, chair_id: "ann", absent_ids: ["cy"] }
}

fn close_with(edit db: State, record: Record) {
  db.add_record("team", record)
  db.meetings.remove("team")
  db.put_item("team", "done", Item { ..tents(), status: :finished })
  for left in record.meeting.agenda.left_out {
    db.put_item("team", left.topic.id, Item { ..tents(), passed_over: 1 })
  }
}

fn with_minutes(held: Meeting) -> Meeting {
  var given_minutes = GivenMinutes()
  given_minutes["done"] = 5
  Meeting { ..held, given_minutes }
}

const untrue_record = "a record has its meeting as the chair left it"

expect broken_rule(under_way(), "ann", db => close_with(edit db, true_record())) is none

test "a record has the length, people, outcomes, notes and items of its meeting" {
  right = true_record().meeting
  Agenda { topics, left_out, .. } = right.agenda
  for wrong in [
    Meeting { ..right, timing: Timing { date: march(1), length: 20 } },
    Meeting { ..right, timing: Timing { date: march(2), length: 30 } },
    Meeting { ..right, present_ids: ["ann"] },
    Meeting { ..right, started_at: Moment.epoch() + 1h },
    Meeting { ..right, outcomes: Map.of(topics, topic => (topic.id, Outcome.finished)) },
    Meeting { ..right, notes: Map() },
    with_minutes(right),
    Meeting { ..right, agenda: Agenda { ..right.agenda, topics: topics.reversed() } },
    Meeting { ..right, agenda: Agenda { ..right.agenda, topics: topics[..1] } },
    Meeting { ..right, agenda: Agenda { ..right.agenda, left_out: left_out[..1] } },
    Meeting { ..right, agenda: Agenda { ..right.agenda, left_out: left_out[1..] } },
    Meeting { ..right, agenda: Agenda { ..right.agenda, put_off: [] } },
    Meeting {
      ..right,
      agenda: Agenda {
        ..right.agenda,
        left_out: left_out.map(left => LeftOut { ..left, reason: :absence }),
      },
    },
  ] {
    record = Record { ..true_record(), meeting: wrong }
    expect broken_rule(under_way(), "ann", db => close_with(edit db, record)) == untrue_record
  }
}

test "a record names who closed it and who was absent, and belongs to their team" {
  for wrong in [
    Record { ..true_record(), chair_id: "bo" },
    Record { ..true_record(), absent_ids: [] },
  ] {
    expect broken_rule(under_way(), "ann", db => close_with(edit db, wrong)) == untrue_record
  }

  given_away = broken_rule(under_way(), "ann", db => {
    close_with(edit db, true_record())
    db.records.put(("team", "monday"), Private("rivals", true_record()))
  })

  expect given_away == untrue_record
}

test "a meeting that never started gets no record" {
  var before = under_way()
  planned = Meeting { id: "monday", timing: monday().timing, present_ids: ["ann", "bo"] }
  before.put_meeting("team", planned)
  record = Record { ..true_record(), meeting: planned }
  broken = broken_rule(before, "ann", db => {
    db.add_record("team", record)
    db.meetings.remove("team")
  })

  expect broken == untrue_record
}

// Closes the meeting as it should be, except for what's saved as one item.
fn rule_broken_by_saving(id: Str, item: Item) -> Text? {
  broken_rule(under_way(), "ann", db => {
    close_with(edit db, true_record())
    db.put_item("team", id, item)
  })
}

const rewritten = "ending a meeting edits an item only to its recorded next step"

test "closing has to finish what was finished, and leave open what continues" {
  expect rule_broken_by_saving("done", tents()) == "closing gives each item its recorded outcome"
  expect rule_broken_by_saving("ongoing", tents()) is none
  expect rule_broken_by_saving("ongoing", Item { ..tents(), status: :finished })
    == "an item is finished only as a meeting recorded"
}

test "ending a meeting edits no item that has no next step, whether or not it was in the meeting" {
  id = each("ongoing", "late")
  for wrong in [
    Item { ..tents(), status: :withdrawn },
    Item { ..tents(), author_id: "ann" },
    Item { ..tents(), details: Details { ..tents().details, due: march(17) } },
  ] {
    expect rule_broken_by_saving(id, wrong) == rewritten
    by_canceling = broken_rule(under_way(), "ann", db => {
      db.meetings.remove("team")
      db.put_item("team", id, wrong)
    })

    expect by_canceling == rewritten
  }
}

fn next_step() -> Terms {
  Terms { owner_id: "cy", due: march(20), needed_ids: ["cy"], minutes: 5, not_before: march(15) }
}

fn with_step(held: Meeting) -> Meeting { held.with_next_step("ongoing", next_step()) }

test "closing has to record a next step, and give its item all of that and nothing else" {
  var before = under_way()
  before.put_meeting("team", with_step(monday()))
  record = Record { ..true_record(), meeting: with_step(true_record().meeting) }
  (was, agreed) = (tents().details, tents().details.with_terms(next_step()))
  for (details, rule) in [
    (agreed, ""),
    (was, "closing gives each item its recorded next step"),
    (Details { ..agreed, title: "Marquee" }, rewritten),
    (Details { ..agreed, notes: "Ask Di." }, rewritten),
    (Details { ..agreed, owner_id: was.owner_id }, rewritten),
    (Details { ..agreed, due: was.due }, rewritten),
    (Details { ..agreed, needed_ids: was.needed_ids }, rewritten),
    (Details { ..agreed, minutes: was.minutes }, rewritten),
    (Details { ..agreed, not_before: none }, rewritten),
  ] {
    broken = broken_rule(before, "ann", db => {
      close_with(edit db, record)
      if details != was { db.put_item("team", "ongoing", Item { ..tents(), details }) }
    })

    expect (broken else "") == rule
  }

  expect broken_rule(before, "ann", db => close_with(edit db, true_record())) == untrue_record
  by_canceling = broken_rule(before, "ann", db => {
    db.meetings.remove("team")
    db.put_item("team", "ongoing", Item { ..tents(), details: agreed })
  })

  expect by_canceling == rewritten
}

test "closing has to clear the count of what was discussed, and nothing else clears one" {
  counted = Item { ..tents(), passed_over: 2 }
  var before = under_way()
  for id in ["ongoing", "late"] { before.put_item("team", id, counted) }
  only_closing = "only closing adds one to a count, or clears it"
  uncleared = "closing clears each discussed item's count"
  for (ongoing, late, rule) in [
    (0, 2, ""),
    (2, 2, uncleared),
    (3, 2, only_closing),
    (0, 0, only_closing),
  ] {
    broken = broken_rule(before, "ann", db => {
      close_with(edit db, true_record())
      db.put_item("team", "ongoing", Item { ..counted, passed_over: ongoing })
      db.put_item("team", "late", Item { ..counted, passed_over: late })
    })

    expect (broken else "") == rule
  }

  by_canceling = broken_rule(before, "ann", db => {
    db.meetings.remove("team")
    db.put_item("team", "ongoing", tents())
  })

  expect by_canceling == only_closing
}

test "closing neither adds to the count of an item that's put off, nor clears it" {
  var before = under_way()
  before.put_item("team", "waiting", Item { ..tents(), passed_over: 2 })
  for count in [0, 2, 3] {
    broken = broken_rule(before, "ann", db => {
      close_with(edit db, true_record())
      db.put_item("team", "waiting", Item { ..tents(), passed_over: count })
    })

    expect (broken else "")
      == if count == 2 { "" } else { "only closing adds one to a count, or clears it" }
  }
}

// ## During the meeting

test "an item gets no outcome if it needs someone who is out of the team, even if they're ticked" {
  needs_bo = Topic { ..topic_for("skipped"), needed_ids: ["bo"] }
  held = Meeting { ..monday(), agenda: Agenda { topics: [needs_bo] }, outcomes: Map() }
  decided = held.with_outcome("skipped", :finished)
  var before = under_way()
  before.put_meeting("team", held)
  expect broken_rule(before, "ann", db => db.put_meeting("team", decided)) is none

  before.teams.put("team", festival.without("bo"))
  expect broken_rule(before, "ann", db => db.put_meeting("team", decided))
    == "an item gets an outcome only while its people are there"
}

const run_by_chair = "only the chair can plan, run or close a meeting"

fn rule_broken_by_leaving(user_id: Str, held: Meeting) -> Text? {
  broken_rule(under_way(), user_id, db => {
    db.teams.put("team", festival.without(user_id))
    db.put_meeting("team", held)
  })
}

test "a member changes a meeting only by leaving the team, and then only unticks themselves" {
  left = Meeting { ..monday(), present_ids: ["ann"] }
  expect rule_broken_by_leaving("bo", left) is none
  expect broken_rule(under_way(), "bo", db => db.put_meeting("team", left)) == run_by_chair
  expect rule_broken_by_leaving("cy", Meeting { ..monday(), agenda: Agenda {} }) == run_by_chair
  for wrong in [
    Meeting { ..left, present_ids: [] },
    Meeting { ..left, present_ids: ["ann", "cy"] },
    Meeting { ..left, timing: Timing { date: march(1), length: 60 } },
    Meeting { ..left, outcomes: Map() },
    Meeting { ..left, notes: Map() },
    with_step(left),
    with_minutes(left),
  ] {
    expect rule_broken_by_leaving("bo", wrong) == run_by_chair
  }
}

test "only the chair gives minutes, once the meeting has started, and they go no further" {
  (given, rule) = (with_minutes(monday()), "minutes are given in a started meeting, and stay there")
  expect broken_rule(under_way(), "ann", db => db.put_meeting("team", given)) is none
  expect broken_rule(under_way(), "bo", db => db.put_meeting("team", given)) == run_by_chair

  shorter = Item { ..tents(), details: Details { ..tents().details, minutes: 5 } }
  with_an_edit = broken_rule(under_way(), "ann", db => {
    db.put_meeting("team", given)
    db.put_item("team", "extra", shorter)
  })

  expect with_an_edit == rule

  var before = under_way()
  before.put_meeting("team", given)
  next = Meeting { id: "tuesday", timing: given.timing, present_ids: ["ann"] }
  expect broken_rule(before, "ann", db => db.put_meeting("team", with_minutes(next))) == rule
  before.put_meeting("team", next)
  expect broken_rule(before, "ann", db => db.put_meeting("team", with_minutes(next))) == rule
  before.meetings.remove("team")
  expect broken_rule(before, "ann", db => db.put_meeting("team", with_minutes(next))) == rule
}
