// A meeting, as it's saved, and the ways in which it can change.
import calls
import time
import ./agenda { Agenda, LeftOut, Topic, total_minutes }
import ./item { Minutes, Notes }

// This has the prover show that nothing here breaks the `where` on Meeting.
must only panic explicitly

pub data Timing { date: time.Date, length: Minutes }
pub type Outcome = finished | continuing

// A meeting that breaks the `where` can't exist, so none is ever saved or shown.
pub data Meeting {
  id: Text,
  timing: Timing,
  present_ids: List<Text>,
  started_at: Moment? = none,
  agenda: Agenda = Agenda {},            // The saved one is empty until the meeting starts.
  outcomes: Map<Text, Outcome> = Map(),  // by item
  notes: Map<Text, Notes> = Map(),       // by item
}
  where total_minutes(agenda.topics) <= timing.length
    and agenda.topics.all(topic => topic.has_its_people(present_ids))

// A meeting that has been closed.
pub data Record { meeting: Meeting, chair_id: Text, absent_ids: List<Text> }
  where meeting.agenda.topics.all(topic => meeting.outcomes.has(topic.id))

// What the chair goes by when they close or cancel a meeting.
pub data Progress { meeting_id: Text, has_started: Bool, outcomes: List<ItemOutcome> }
pub data ItemOutcome { item_id: Text, outcome: Outcome? }

pub fn Meeting.progress(self) -> Progress {
  // The agenda that's shown before the start is only a preview, so no decision depends on it.
  topics: List<Topic> = if @has_started() { @agenda.topics } else { [] }
  outcomes =
    topics.map(topic => ItemOutcome { item_id: topic.id, outcome: @outcomes.get(topic.id) })
  Progress { meeting_id: @id, has_started: @has_started(), outcomes }
}

pub fn Meeting.has_started(self) -> Bool { @started_at is not none }

pub fn Meeting.check_started(self) {
  if not @has_started() { fail calls.invalid("Start the meeting first.") }
}

pub fn Meeting.note_on(self, item_id: Str) -> Notes { @notes.get(item_id) else "" }

pub fn Meeting.absent_among(self, ids: [Text]) -> List<Text> {
  ids.filter(id => not @present_ids.has(id))
}

fn Meeting.discussed(self) -> List<Topic> {
  @agenda.topics.filter(topic => @outcomes.has(topic.id))
}

// Someone may have been ticked and then have left the team, so only members count as present.
pub fn Meeting.with_agenda(self, candidates: [Topic], member_ids: [Text]) -> Meeting {
  present_ids = @present_ids.filter(id => member_ids.has(id))
  Meeting { ..self, present_ids, agenda: agenda.build(candidates, present_ids, @timing.length) }
}

// The meeting with another length, or other people. What has been discussed stays at the top, and
// the rest is built again from the items that the meeting started with.
pub fn Meeting.rearranged(
  self,
  timing: Timing,
  present_ids: [Text],
  open_topics: [Topic],
) -> Meeting {
  discussed = @discussed()
  spent = total_minutes(discussed)
  if spent > timing.length {
    fail calls.invalid("The items that have an outcome already take {spent} minutes.")
  }

  if discussed.first_where(topic => not topic.has_its_people(present_ids)) is some(topic) {
    fail calls.invalid("They were needed for “{topic.title}”, which already has an outcome.")
  }

  waiting = @agenda.candidates().filter(topic => not @outcomes.has(topic.id))
  rest = agenda.rebuild(waiting, open_topics, present_ids, timing.length - spent)
  Meeting {
    ..self,
    timing,
    present_ids,
    agenda: Agenda { ..rest, topics: discussed + rest.topics },
  }
}

pub fn Meeting.with_outcome(self, item_id: Str, outcome: Outcome) -> Meeting {
  var outcomes = @outcomes
  outcomes[item_id] = outcome
  Meeting { ..self, outcomes }
}

// The item may have kept its place only because it was discussed, so the agenda is built again.
pub fn Meeting.without_outcome(self, item_id: Str, open_topics: [Topic]) -> Meeting {
  var outcomes = @outcomes
  _ = outcomes.swap_remove(item_id)
  Meeting { ..self, outcomes }.rearranged(@timing, @present_ids, open_topics)
}

// The meeting as its record has it, in which an item with no outcome was left out.
pub fn Meeting.ended(self) -> Meeting {
  skipped = @agenda.topics.filter(topic => not @outcomes.has(topic.id))
  left_out = skipped.map(topic => LeftOut { topic, reason: :not_reached }) + @agenda.left_out
  Meeting { ..self, agenda: Agenda { topics: @discussed(), left_out } }
}
