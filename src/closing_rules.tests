// Breaks the rules on ending a meeting, by closing one by hand with one thing wrong at a time.
import server/private_rows { Private }
import ./agenda { Agenda, LeftOut }
import ./dates { march }
import ./item { Details, Item }
import ./meeting { Meeting, Record }
import ./meeting_parts { Outcome, Timing }
import ./samples {
  broken_rule, broken_rule_from, monday, next_step, planned, sample_item, topic_for, under_way,
  with_minutes, with_step,
}
import ./state { State }

const closes_once = "a meeting gets one record, which never changes"
const untrue_record = "a record has its meeting as the chair left it"
const only_closing_counts = "only closing adds one to a count, or clears it"
const not_recorded = "an item is finished only as a meeting recorded"
const rewritten = "ending a meeting edits an item only to its recorded next step"

fn true_record() -> Record {
  recorded = Agenda {
    topics: [topic_for("done"), topic_for("ongoing")],
    left_out: [
      LeftOut { topic: topic_for("skipped"), reason: :not_reached },
      LeftOut { topic: topic_for("extra"), reason: :no_time },
    ],
    put_off: monday().agenda.put_off,
  }

  Record { meeting: Meeting { ..monday(), agenda: recorded }, chair_id: "ann", absent_ids: ["cy"] }
}

fn counted(passed_over: Size) -> Item { Item { ..sample_item(), passed_over } }

// Closes the meeting with none of the mutation's checks.
fn close_with(edit db: State, record: Record) {
  db.add_record("team", record)
  db.meetings.remove("team")
  db.put_item("team", "done", Item { ..sample_item(), status: :finished })
  for left in record.meeting.agenda.left_out { db.put_item("team", left.topic.id, counted(1)) }
}

// Closes the meeting as it should be, except for what's saved as one item.
fn rule_broken_by_saving(id: Str, item: Item) -> Text? {
  broken_rule("ann", db => {
    close_with(edit db, true_record())
    db.put_item("team", id, item)
  })
}

// ## Records

test "only the chair can close a meeting, and only the one that's open" {
  expect broken_rule("ann", db => close_with(edit db, true_record())) is none
  expect broken_rule("bo", db => close_with(edit db, true_record()))
    == "only the chair can plan, run or close a meeting"
  other = Record { ..true_record(), meeting: Meeting { ..true_record().meeting, id: "other" } }
  expect broken_rule("ann", db => close_with(edit db, other)) == closes_once
}

test "a record never changes, and its meeting can't count again even if it's put back" {
  var before = under_way()
  close_with(edit before, true_record())
  before.put_meeting("team", monday())
  expect broken_rule_from(before, "ann", db => db.records.remove(("team", "monday"))) == closes_once
  closed_again = broken_rule_from(before, "ann", db => {
    db.records.remove(("team", "monday"))
    close_with(edit db, true_record())
    for id in ["skipped", "extra"] { db.put_item("team", id, counted(2)) }
  })

  // The same record is no new one, so that isn't a close.
  expect closed_again == only_closing_counts
}

test "a record has the length, people, outcomes, notes and items of its meeting" {
  right = true_record().meeting
  Agenda { topics, left_out, .. } = right.agenda
  for wrong in [
    Meeting { ..right, timing: Timing { date: march(1), length: 20 } },
    Meeting { ..right, timing: Timing { date: march(2), length: 30 } },
    Meeting { ..right, present_ids: ["ann"] },
    Meeting { ..right, started_at: Moment.epoch() + 1h },
    Meeting { ..right, outcomes: Map.of(topics, topic => (topic.id, Outcome.finished)) },
    Meeting { ..right, notes: Map() },
    with_minutes(right),
    Meeting { ..right, agenda: Agenda { ..right.agenda, topics: topics.reversed() } },
    Meeting { ..right, agenda: Agenda { ..right.agenda, topics: topics[..1] } },
    Meeting { ..right, agenda: Agenda { ..right.agenda, left_out: left_out[..1] } },
    Meeting { ..right, agenda: Agenda { ..right.agenda, left_out: left_out[1..] } },
    Meeting { ..right, agenda: Agenda { ..right.agenda, put_off: [] } },
    Meeting {
      ..right,
      agenda: Agenda {
        ..right.agenda,
        left_out: left_out.map(left => LeftOut { ..left, reason: :absence }),
      },
    },
  ] {
    record = Record { ..true_record(), meeting: wrong }
    expect broken_rule("ann", db => close_with(edit db, record)) == untrue_record
  }
}

test "a record names who closed it and who was absent, and belongs to their team" {
  for wrong in [
    Record { ..true_record(), chair_id: "bo" },
    Record { ..true_record(), absent_ids: [] },
  ] {
    expect broken_rule("ann", db => close_with(edit db, wrong)) == untrue_record
  }

  given_away = broken_rule("ann", db => {
    close_with(edit db, true_record())
    db.records.put(("team", "monday"), Private("rivals", true_record()))
  })

  expect given_away == untrue_record
}

test "a meeting that never started gets no record" {
  var before = under_way()
  before.put_meeting("team", planned())
  record = Record { ..true_record(), meeting: planned() }
  broken = broken_rule_from(before, "ann", db => {
    db.add_record("team", record)
    db.meetings.remove("team")
  })

  expect broken == untrue_record
}

// ## Counts

test "closing counts each left-out item exactly once, and nothing else counts" {
  expect rule_broken_by_saving("extra", counted(0)) == "closing counts every item that was left out"
  expect rule_broken_by_saving("extra", counted(2)) == only_closing_counts
  expect rule_broken_by_saving("late", counted(1)) == only_closing_counts
  expect broken_rule("bo", db => db.put_item("team", each("extra", "new"), counted(1)))
    == only_closing_counts
}

test "closing has to clear the count of what was discussed, and nothing else clears one" {
  var before = under_way()
  for id in ["ongoing", "late"] { before.put_item("team", id, counted(2)) }
  uncleared = "closing clears each discussed item's count"
  for (ongoing, late, rule) in [
    (0, 2, ""),
    (2, 2, uncleared),
    (3, 2, only_closing_counts),
    (0, 0, only_closing_counts),
  ] {
    broken = broken_rule_from(before, "ann", db => {
      close_with(edit db, true_record())
      db.put_item("team", "ongoing", counted(ongoing))
      db.put_item("team", "late", counted(late))
    })

    expect (broken else "") == rule
  }

  by_canceling = broken_rule_from(before, "ann", db => {
    db.meetings.remove("team")
    db.put_item("team", "ongoing", sample_item())
  })

  expect by_canceling == only_closing_counts
}

test "closing neither adds to the count of an item that's put off, nor clears it" {
  var before = under_way()
  before.put_item("team", "waiting", counted(2))
  for count in [0, 2, 3] {
    broken = broken_rule_from(before, "ann", db => {
      close_with(edit db, true_record())
      db.put_item("team", "waiting", counted(count))
    })

    expect (broken else "") == if count == 2 { "" } else { only_closing_counts }
  }
}

// ## Outcomes and next steps

test "an item is finished only as a meeting recorded" {
  finished = Item { ..sample_item(), status: :finished }
  expect broken_rule("ann", db => db.put_item("team", "extra", finished)) == not_recorded
  expect rule_broken_by_saving("late", finished) == not_recorded
}

test "closing has to finish what was finished, and leave open what continues" {
  expect rule_broken_by_saving("done", sample_item())
    == "closing gives each item its recorded outcome"
  expect rule_broken_by_saving("ongoing", sample_item()) is none
  expect rule_broken_by_saving("ongoing", Item { ..sample_item(), status: :finished })
    == not_recorded
}

test "ending a meeting edits no item that has no next step, whether or not it was in the meeting" {
  id = each("ongoing", "late")
  for wrong in [
    Item { ..sample_item(), status: :withdrawn },
    Item { ..sample_item(), author_id: "ann" },
    Item { ..sample_item(), details: Details { ..sample_item().details, due: march(17) } },
  ] {
    expect rule_broken_by_saving(id, wrong) == rewritten
    by_canceling = broken_rule("ann", db => {
      db.meetings.remove("team")
      db.put_item("team", id, wrong)
    })

    expect by_canceling == rewritten
  }
}

test "closing has to record a next step, and give its item all of that and nothing else" {
  var before = under_way()
  before.put_meeting("team", with_step(monday()))
  record = Record { ..true_record(), meeting: with_step(true_record().meeting) }
  (was, agreed) = (sample_item().details, sample_item().details.with_terms(next_step()))
  for (details, rule) in [
    (agreed, ""),
    (was, "closing gives each item its recorded next step"),
    (Details { ..agreed, title: "Marquee" }, rewritten),
    (Details { ..agreed, notes: "Ask Di." }, rewritten),
    (Details { ..agreed, owner_id: was.owner_id }, rewritten),
    (Details { ..agreed, due: was.due }, rewritten),
    (Details { ..agreed, needed_ids: was.needed_ids }, rewritten),
    (Details { ..agreed, minutes: was.minutes }, rewritten),
    (Details { ..agreed, not_before: none }, rewritten),
  ] {
    broken = broken_rule_from(before, "ann", db => {
      close_with(edit db, record)
      if details != was {
        db.put_item("team", "ongoing", Item { ..sample_item(), details })
      }
    })

    expect (broken else "") == rule
  }

  expect broken_rule_from(before, "ann", db => close_with(edit db, true_record())) == untrue_record
  by_canceling = broken_rule_from(before, "ann", db => {
    db.meetings.remove("team")
    db.put_item("team", "ongoing", Item { ..sample_item(), details: agreed })
  })

  expect by_canceling == rewritten
}
