// These tests break each rule on purpose. The mutations never do, so nothing else
// would notice if a rule were weakened or removed.
import ./agenda { Topic }
import ./dates { march }
import ./item { Details }
import ./meeting_parts { Timing }

pub const festival = Team {
  name: "Festival",
  member_ids: ["ann", "bo", "cy"],
  chair_id: "ann",
  deputy_id: "cy",
}

// Bo added this for himself.
pub fn tents() -> Item {
  details = Details {
    title: "Tents",
    notes: "",
    owner_id: "bo",
    due: march(10),
    needed_ids: [],
    minutes: 10,
  }

  Item { details, author_id: "bo" }
}

// Ann chairs a team, whose open meeting has no time for Bo's item.
fn sample_state() -> State {
  var before = State {}
  before.teams.insert("team", festival)
  before.requests.insert(("team", "di"), JoinRequest { email: "di@example.com" })
  before.add_item("team", "tents", tents())
  before.put_meeting("team", without_tents())
  before
}

// Returns whether the rules let `user_id` make this edit to the sample.
fn is_allowed(user_id: Str, role: Int = 0, make_edit: fn(edit State)) -> Bool {
  is_allowed_from(sample_state(), user_id, role, make_edit)
}

fn is_allowed_from(before: State, user_id: Str, role: Int = 0, make_edit: fn(edit State)) -> Bool {
  broken_rule(before, user_id, role, make_edit) is none
}

// Names the first rule that the edit breaks, so that a test can't pass because of another.
pub fn broken_rule(before: State, user_id: Str, role: Int = 0, make_edit: fn(edit State)) -> Text? {
  var after = copy before, tx = saved_state.fake_tx(user_id, Moment.epoch(), role)
  make_edit(edit after)
  saved_state.run_rules(before, after, edit tx)
  tx.broken_rule.map(error => "{error.text()}")
}

test "only staff can set someone else's name" {
  expect is_allowed("ann", current => current.names.put("ann", "Ann"))
  expect not is_allowed("bo", current => current.names.put("ann", "Ann"))
  expect is_allowed("bo", Role.staff.rank(), current => current.names.put("ann", "Ann"))
}

test "only its chair can change a team" {
  larger = Team { ..festival, member_ids: ["ann", "bo", "cy", "di"] }
  expect is_allowed("ann", db => db.teams.put("team", larger))
  expect not is_allowed(each("bo", "cy", "di", "mal"), db => db.teams.put("team", larger))
  renamed = Team { ..festival, name: "Carnival" }
  expect is_allowed("ann", db => db.teams.put("team", renamed))
  expect not is_allowed("cy", db => db.teams.put("team", renamed))
}

test "not even the chair can add someone who hasn't asked" {
  larger = Team { ..festival, member_ids: ["ann", "bo", "cy", "mal"] }
  expect not is_allowed(each("ann", "bo", "cy", "mal"), db => db.teams.put("team", larger))
}

test "a member can take only themselves out, and only the deputy can take the chair" {
  expect is_allowed("bo", db => db.teams.put("team", festival.without("bo")))
  expect not is_allowed("bo", db => db.teams.put("team", festival.without("cy")))
  expect is_allowed("cy", db => db.teams.put("team", festival.chaired_by("cy")))
  expect not is_allowed(each("bo", "cy"), db => db.teams.put("team", festival.chaired_by("bo")))
}

test "someone who leaves changes nothing else" {
  left = Team { ..festival, member_ids: ["ann", "cy"] }
  expect is_allowed("bo", db => db.teams.put("team", left))
  for wrong in [
    Team { ..left, name: "Mine" },
    Team { ..left, chair_id: "cy" },
    Team { ..left, deputy_id: none },
    Team { ..left, member_ids: ["ann"] },
    Team { ..left, member_ids: ["ann", "cy", "di"] },
  ] {
    expect not is_allowed("bo", db => db.teams.put("team", wrong))
  }
}

test "a deputy who leaves stops being one, and names no successor" {
  left = Team { ..festival, member_ids: ["ann", "bo"], deputy_id: none }
  expect is_allowed("cy", db => db.teams.put("team", left))
  wrong = Team { ..left, deputy_id: each("bo", "cy") }
  expect not is_allowed("cy", db => db.teams.put("team", wrong))
}

test "a deputy who takes the chair only swaps places with the old one" {
  taken = Team { ..festival, chair_id: "cy", deputy_id: "ann" }
  expect is_allowed("cy", db => db.teams.put("team", taken))
  for wrong in [
    Team { ..taken, name: "Mine" },
    Team { ..taken, deputy_id: none },
    Team { ..taken, member_ids: ["ann", "cy"] },
    Team { ..taken, member_ids: ["ann", "bo", "cy", "di"] },
  ] {
    expect not is_allowed("cy", db => db.teams.put("team", wrong))
  }
}

test "nobody starts a team with someone else in it, or deletes one" {
  expect not is_allowed(each("ann", "bo"), db => db.teams.put("another", festival))
  expect not is_allowed("ann", db => db.teams.remove("team"))
}

test "people ask to join for themselves, and only the chair answers" {
  request = JoinRequest { email: "ed@example.com" }
  expect is_allowed("ed", db => db.requests.put(("team", "ed"), request))
  expect not is_allowed("ann", db => db.requests.put(("team", "ed"), request))
  expect is_allowed("ann", db => db.requests.remove(("team", "di")))
  expect not is_allowed("bo", db => db.requests.remove(("team", "di")))
}

test "only its owner, its author or the chair can change an item, and nobody deletes one" {
  withdrawn = Item { ..tents(), status: :withdrawn }
  expect is_allowed(each("ann", "bo"), db => db.put_item("team", "tents", withdrawn))
  expect not is_allowed("cy", db => db.put_item("team", "tents", Item {
    ..tents(),
    author_id: "cy",
  }))

  expect not is_allowed("di", db => db.add_item("team", "more", Item {
    ..tents(),
    author_id: "di",
  }))

  expect not is_allowed("ann", db => db.items.remove(("team", "tents")))
  expect not is_allowed("ann", db => db.items.put(("team", "tents"), Private("rivals", tents())))
}

test "an item's author is whoever added it, and never changes" {
  (mine, theirs) = (Item { ..tents(), author_id: "ann" }, Item { ..tents(), author_id: "cy" })
  expect is_allowed("ann", db => db.add_item("team", "more", mine))
  expect not is_allowed(each("ann", "bo"), db => db.add_item("team", "more", theirs))
  expect not is_allowed("ann", db => db.put_item("team", "tents", mine))
  expect not is_allowed("bo", db => db.put_item("team", "tents", theirs))
}

fn planned() -> Meeting {
  Meeting { id: "monday", timing: Timing { date: march(1), length: 30 }, present_ids: ["ann"] }
}

fn without_tents() -> Meeting {
  short = Meeting {
    ..planned(),
    timing: Timing { date: march(1), length: 5 },
    started_at: Moment.epoch(),
  }

  short.with_agenda([Topic("tents", tents())], ["ann"])
}

test "only the chair can plan or run a meeting" {
  expect is_allowed("ann", db => db.put_meeting("team", planned()))
  expect not is_allowed(each("bo", "cy", ""), db => db.put_meeting("team", planned()))
  expect not is_allowed("ann", db => db.meetings.put("team", Private("rivals", planned())))
}

test "an item doesn't change while it's on a started agenda" {
  expect not is_allowed("ann", db => {
    db.put_meeting("team", planned().with_agenda([Topic("tents", tents())], ["ann"]))
    db.put_item("team", "tents", Item { ..tents(), status: :withdrawn })
  })
}

// Closes a meeting with none of the mutation's checks, and leaves Bo's item as it's given.
fn force_close(edit db: State, meeting: Meeting, item: Item) {
  db.add_record("team", Record { meeting, chair_id: "ann", absent_ids: ["bo", "cy"] })
  db.meetings.remove("team")
  db.put_item("team", "tents", item)
}

fn counted(passed_over: Size) -> Item { Item { ..tents(), passed_over } }

const closes_once = "a meeting gets one record, which never changes"
const only_closing_counts = "only closing adds one to a count, or clears it"

fn rule_broken_by_closing(meeting: Meeting, item: Item) -> Text? {
  broken_rule(sample_state(), "ann", db => force_close(edit db, meeting, item))
}

test "only the chair can close a meeting, and only the one that's open" {
  expect is_allowed("ann", db => force_close(edit db, without_tents(), counted(1)))
  expect not is_allowed("bo", db => force_close(edit db, without_tents(), counted(1)))
  expect rule_broken_by_closing(Meeting { ..planned(), id: "other" }, tents()) == closes_once
}

test "closing counts each left-out item exactly once, and nothing else counts" {
  expect rule_broken_by_closing(without_tents(), counted(0))
    == "closing counts every item that was left out"
  expect rule_broken_by_closing(without_tents(), counted(2)) == only_closing_counts
  expect rule_broken_by_closing(planned(), counted(1)) == only_closing_counts
  expect not is_allowed("bo", db => db.put_item("team", each("tents", "new"), counted(1)))
}

test "an item is finished only as a meeting recorded" {
  finished = Item { ..tents(), status: :finished }
  expect not is_allowed("ann", db => db.put_item("team", "tents", finished))
  expect rule_broken_by_closing(planned(), finished)
    == "an item is finished only as a meeting recorded"
}

test "a record never changes, and its meeting can't count again even if it's put back" {
  var before = sample_state()
  force_close(edit before, without_tents(), counted(1))
  before.put_meeting("team", without_tents())
  expect not is_allowed_from(before, "ann", db => db.records.remove(("team", "monday")))
  expect not is_allowed_from(before, "ann", db => {
    db.records.remove(("team", "monday"))
    force_close(edit db, without_tents(), counted(2))
  })
}
