// A team and its meeting, built by hand with no server. The *_rules.tests files use them to break
// each of `State.rules` on purpose. The mutations never do, so nothing else would notice if a rule
// were weakened or removed.
import server/saved_state
import ./agenda { Agenda, GivenMinutes, LeftOut, Topic }
import ./dates { march }
import ./item { Details, Item, Terms }
import ./meeting { Meeting, Record }
import ./meeting_parts { Timing }
import ./state { JoinRequest, State }
import ./team { Team }

pub const sample_team = Team {
  name: "Festival",
  member_ids: ["ann", "bo", "cy"],
  chair_id: "ann",
  deputy_id: "cy",
}

// Bo added this for himself.
pub fn sample_item() -> Item {
  details = Details {
    title: "Tents",
    notes: "",
    owner_id: "bo",
    due: march(10),
    needed_ids: [],
    minutes: 10,
  }

  Item { details, author_id: "bo" }
}

pub fn topic_for(id: Str) -> Topic { Topic(id, sample_item()) }

fn waiting() -> Topic { Topic { ..topic_for("waiting"), not_before: march(8) } }

// "done" is finished and "ongoing" continues. "skipped" wasn't reached, "extra" didn't fit, and
// "waiting" is put off.
pub fn monday() -> Meeting {
  var held = Meeting {
    id: "monday",
    timing: Timing { date: march(1), length: 30 },
    present_ids: ["ann", "bo"],
    started_at: Moment.epoch(),
    agenda: Agenda {
      topics: ["done", "skipped", "ongoing"].map(id => topic_for(id)),
      left_out: [LeftOut { topic: topic_for("extra"), reason: :no_time }],
      put_off: [waiting()],
    },
  }

  held.outcomes["done"] = :finished
  held.outcomes["ongoing"] = :continuing
  held.notes["done"] = "Booked."
  held
}

// Each item is a sample one, and "late" was added after the start. Di is asking to join.
pub fn under_way() -> State {
  var db = State {}
  db.teams.insert("team", sample_team)
  db.requests.insert(("team", "di"), JoinRequest { email: "di@example.com" })
  for id in ["done", "skipped", "ongoing", "extra", "waiting", "late"] {
    db.add_item("team", id, sample_item())
  }

  db.put_meeting("team", monday())
  db
}

// Monday's meeting before it started.
pub fn planned() -> Meeting {
  Meeting { id: "monday", timing: monday().timing, present_ids: ["ann", "bo"] }
}

pub fn with_minutes(held: Meeting) -> Meeting {
  var given_minutes = GivenMinutes()
  given_minutes["done"] = 5
  Meeting { ..held, given_minutes }
}

pub fn next_step() -> Terms {
  Terms { owner_id: "cy", due: march(20), needed_ids: ["cy"], minutes: 5, not_before: march(15) }
}

pub fn with_step(held: Meeting) -> Meeting { held.with_next_step("ongoing", next_step()) }

// Names the first rule that `user_id` would break by making this edit while the meeting is under
// way, so that a test can't pass because of another.
pub fn broken_rule(user_id: Str, role: Int = 0, make_edit: fn(edit State)) -> Text? {
  broken_rule_from(under_way(), user_id, role, make_edit)
}

pub fn broken_rule_from(
  before: State,
  user_id: Str,
  role: Int = 0,
  make_edit: fn(edit State),
) -> Text? {
  var after = copy before, tx = saved_state.fake_tx(user_id, Moment.epoch(), role)
  make_edit(edit after)
  saved_state.run_rules(before, after, edit tx)
  tx.broken_rule.map(error => "{error.text()}")
}
