// These tests break each rule on purpose. The mutations never do, so nothing else
// would notice if a rule were weakened or removed.
import ./agenda { Topic, march }
import ./item { Details }
import ./meeting { Timing }

const festival = Team {
  name: "Festival",
  member_ids: ["ann", "bo", "cy"],
  chair_id: "ann",
  deputy_id: "cy",
}

// Bo added this for himself.
fn tents() -> Item {
  details = Details {
    title: "Tents",
    notes: "",
    owner_id: "bo",
    due: march(10),
    needed_ids: [],
    minutes: 10,
  }

  Item { details, author_id: "bo" }
}

// Returns whether the rules let `user_id` make this edit, starting from a State in which Ann chairs
// a team.
fn is_allowed(user_id: Str, role: Int = 0, make_edit: fn(edit State)) -> Bool {
  var before = State {}
  before.teams.insert("team", festival)
  before.requests.insert(("team", "di"), JoinRequest { email: "di@example.com" })
  before.add_item("team", "tents", tents())
  var after = copy before, tx = saved_state.fake_tx(user_id, Moment.epoch(), role)
  make_edit(edit after)
  saved_state.run_rules(before, after, edit tx)
  tx.broken_rule is none  // It's an Error, whose text() is the rule's message, or else its name.
}

test "only staff can set someone else's name" {
  expect is_allowed("ann", current => current.names.put("ann", "Ann"))
  expect not is_allowed("bo", current => current.names.put("ann", "Ann"))
  expect is_allowed("bo", Role.staff.rank(), current => current.names.put("ann", "Ann"))
}

test "only its chair can change a team" {
  larger = Team { ..festival, member_ids: ["ann", "bo", "cy", "mal"] }
  expect is_allowed("ann", db => db.teams.put("team", larger))
  expect not is_allowed(each("bo", "cy", "mal"), db => db.teams.put("team", larger))
}

test "a member can take only themselves out, and only the deputy can take the chair" {
  expect is_allowed("bo", db => db.teams.put("team", festival.without("bo")))
  expect not is_allowed("bo", db => db.teams.put("team", festival.without("cy")))
  expect is_allowed("cy", db => db.teams.put("team", festival.chaired_by("cy")))
  expect not is_allowed(each("bo", "cy"), db => db.teams.put("team", festival.chaired_by("bo")))
}

test "nobody starts a team with someone else in it, or deletes one" {
  expect not is_allowed(each("ann", "bo"), db => db.teams.put("another", festival))
  expect not is_allowed("ann", db => db.teams.remove("team"))
}

test "people ask to join for themselves, and only the chair answers" {
  request = JoinRequest { email: "ed@example.com" }
  expect is_allowed("ed", db => db.requests.put(("team", "ed"), request))
  expect not is_allowed("ann", db => db.requests.put(("team", "ed"), request))
  expect is_allowed("ann", db => db.requests.remove(("team", "di")))
  expect not is_allowed("bo", db => db.requests.remove(("team", "di")))
}

test "only its owner, its author or the chair can change an item, and nobody deletes one" {
  withdrawn = Item { ..tents(), status: :withdrawn }
  expect is_allowed(each("ann", "bo"), db => db.put_item("team", "tents", withdrawn))
  expect not is_allowed("cy", db => db.put_item("team", "tents", Item {
    ..tents(),
    author_id: "cy",
  }))

  expect not is_allowed("di", db => db.add_item("team", "more", Item {
    ..tents(),
    author_id: "di",
  }))

  expect not is_allowed("ann", db => db.items.remove(("team", "tents")))
  expect not is_allowed("ann", db => db.items.put(("team", "tents"), Private("rivals", tents())))
}

fn planned() -> Meeting {
  Meeting { id: "monday", timing: Timing { date: march(1), length: 30 }, present_ids: ["ann"] }
}

test "only the chair can plan or run a meeting" {
  expect is_allowed("ann", db => db.put_meeting("team", planned()))
  expect not is_allowed(each("bo", "cy", ""), db => db.put_meeting("team", planned()))
}

test "an item doesn't change while it's on a started agenda" {
  expect not is_allowed("ann", db => {
    db.put_meeting("team", planned().with_agenda([Topic("tents", tents())], ["ann"]))
    db.put_item("team", "tents", Item { ..tents(), status: :withdrawn })
  })
}
