// A meeting, as it's saved, and the ways in which it can change.
part meeting_spec

import calls
import ./agenda { Agenda, GivenMinutes, LeftOut, Topic, total_minutes }
import ./item { Notes, Terms }
import ./meeting_parts { ItemOutcome, Outcome, Progress, Timing }

// This has the prover show that nothing here breaks the `where` on Meeting. In a release, it
// can't use claims for that if the page gets a type from this file, so those go in meeting_parts.
must only panic explicitly

// A meeting that breaks the `where` can't exist, so none is ever saved or shown.
pub data Meeting {
  id: Text,
  timing: Timing,
  present_ids: List<Text>,
  started_at: Moment? = none,
  agenda: Agenda = Agenda {},            // The saved one is empty until the meeting starts.
  outcomes: Map<Text, Outcome> = Map(),  // by item
  notes: Map<Text, Notes> = Map(),       // by item
  next_steps: Map<Text, Terms> = Map(),  // by item
  given_minutes: GivenMinutes = Map(),
}
  where total_minutes(agenda.topics, given_minutes) <= timing.length
    and agenda.topics.all(topic => outcomes.has(topic.id) or topic.has_its_people(present_ids))
    and agenda.topics.all(topic => outcomes.has(topic.id) or not topic.is_put_off(timing.date))
    and are_all_continuing(next_steps, outcomes)

pub fn are_all_continuing(next_steps: Map<Text, Terms>, outcomes: Map<Text, Outcome>) -> Bool {
  next_steps.all((id, _) => outcomes.get(id) is some(:continuing))
}

// What the chair has entered that an agenda goes by. A Meeting can't be given other conditions
// without an agenda that suits them, so a change to one is made here first.
pub data Conditions {
  timing: Timing,
  present_ids: [Text],
  outcomes: read Map<Text, Outcome>,
  given_minutes: read GivenMinutes,
}

pub fn Meeting.conditions(self) -> Conditions {
  Meeting { timing, present_ids, outcomes, given_minutes, .. } = self
  Conditions { timing, present_ids, outcomes, given_minutes }
}

// A meeting that has been closed.
pub data Record { meeting: Meeting, chair_id: Text, absent_ids: List<Text> }
  where meeting.agenda.topics.all(topic => meeting.outcomes.has(topic.id))

pub fn Meeting.progress(self) -> Progress {
  // The agenda that's shown before the start is only a preview, so no decision depends on it.
  topics: List<Topic> = if @has_started() { @agenda.topics } else { [] }
  outcomes = topics.map(topic => ItemOutcome {
    item_id: topic.id,
    minutes: topic.length(@given_minutes),
    outcome: @outcomes.get(topic.id),
    next_step: @next_steps.get(topic.id),
  })

  Progress { meeting_id: @id, has_started: @has_started(), outcomes }
}

pub fn Meeting.has_started(self) -> Bool { @started_at is not none }

pub fn Meeting.check_started(self) {
  if not @has_started() { fail calls.invalid("Start the meeting first.") }
}

pub fn Meeting.note_on(self, item_id: Str) -> Notes { @notes.get(item_id) else "" }

pub fn Meeting.absent_among(self, ids: [Text]) -> List<Text> {
  ids.filter(id => not @present_ids.has(id))
}

// Those who aren't ticked, but were needed for an item that has an outcome.
pub fn Meeting.early_leaver_ids(self) -> List<Text> {
  @absent_among(Set.of(@discussed(@outcomes).flat_map(topic => topic.needed_ids)).keys())
}

fn Meeting.discussed(self, outcomes: Map<Text, Outcome>) -> List<Topic> {
  @agenda.topics.filter(topic => outcomes.has(topic.id))
}

fn Meeting.undiscussed(self, outcomes: Map<Text, Outcome>) -> List<Topic> {
  @agenda.topics.filter(topic => not outcomes.has(topic.id))
}

// Someone may have been ticked and then have left the team, so only members count as present.
pub fn Meeting.with_agenda(self, candidates: [Topic], member_ids: [Text]) -> Meeting {
  claim result.is_in_order() and result.gives_true_reasons()
  claim every topic in result.agenda.topics { candidates.has(topic) }
  claim every left in result.agenda.left_out {
    candidates.has(left.topic) and left.reason is not :withdrawn
  }

  claim every topic in result.agenda.put_off { candidates.has(topic) }

  claim every id: Text {
    result.agenda.times_listed(id) == agenda.times_in(candidates, id)
  }

  claim every id: Text {
    result.present_ids.has(id) == (@present_ids.has(id) and member_ids.has(id))
  }

  present_ids = @present_ids.filter(id => member_ids.has(id))
  built = agenda.build(candidates, present_ids, @timing.date, @timing.length, @given_minutes)
  Meeting { ..self, present_ids, agenda: built }
}

pub fn Meeting.started(self, now: Moment) -> Meeting {
  claim result.is_in_order() == @is_in_order()
  claim result.gives_true_reasons() == @gives_true_reasons()

  Meeting { ..self, started_at: now }
}

// The meeting under other conditions. What has been discussed stays at the top, and the rest is
// built again from the items that it started with.
pub fn Meeting.with_undiscussed_rebuilt(
  self,
  conditions: Conditions,
  open_topics: [Topic],
) -> Meeting {
  require are_all_continuing(@next_steps, conditions.outcomes)

  spec decided = @agenda.topics.filter(topic => conditions.outcomes.has(topic.id))
  claim succeeds == (total_minutes(decided, conditions.given_minutes) <= conditions.timing.length)
  claim if succeeds {
    identical(result, Meeting {
      ..self,
      timing: conditions.timing,
      present_ids: conditions.present_ids,
      outcomes: conditions.outcomes,
      given_minutes: conditions.given_minutes,
      agenda: result.agenda,
    })
  }

  claim if succeeds { result.agenda.topics[..decided.size] == decided }
  claim if succeeds { result.lists_same_items(self) }
  claim if succeeds { result.is_in_order() }
  claim if succeeds { result.gives_true_reasons() }
  claim if succeeds and @has_items_for(conditions.outcomes) {
    result.has_items_for(conditions.outcomes)
  }

  // Each copy is an old one or comes from `open_topics`. An item that's not there was withdrawn.
  claim if succeeds {
    every topic in result.agenda.topics { @agenda.topics.has(topic) or open_topics.has(topic) }
  }

  claim if succeeds {
    every topic in result.agenda.put_off { open_topics.has(topic) }
  }

  claim if succeeds {
    every left in result.agenda.left_out {
      if left.reason is :withdrawn {
        agenda.times_in(open_topics, left.topic.id) == 0
          and (@agenda.topics.has(left.topic)
            or @agenda.put_off.has(left.topic)
            or any was in @agenda.left_out { was.topic == left.topic })
      } else {
        open_topics.has(left.topic)
      }
    }
  }

  Conditions { timing, present_ids, outcomes, given_minutes } = conditions
  discussed = @discussed(outcomes)
  spent = total_minutes(discussed, given_minutes)
  if spent > timing.length {
    fail calls.invalid(
      if timing.length < @timing.length {
        "The items that have an outcome already take {spent} minutes."
      } else {
        "The items that have an outcome would take {spent} minutes. Make the meeting longer first."
      }
    )
  }

  waiting = @undiscussed(outcomes) + @agenda.left_out.map(left => left.topic) + @agenda.put_off
  rest = agenda.build_from_latest(
    waiting,
    open_topics,
    present_ids,
    timing.date,
    timing.length - spent,
    given_minutes,
  )

  // Each item is either discussed or waiting.
  prove every id: Text {
    agenda.times_in(discussed, id) + agenda.times_in(@undiscussed(outcomes), id)
      == agenda.times_in(@agenda.topics, id)
  }

  prove every id: Text {
    agenda.times_in(discussed, id) + agenda.times_in(waiting, id) == @agenda.times_listed(id)
  }

  // What crowds an item out of the rest also crowds it out of the whole.
  prove every left in rest.left_out {
    minutes_ahead_of(left.topic, discussed, outcomes, given_minutes) == spent
  }

  prove every left in rest.left_out {
    minutes_ahead_of(left.topic, rest.topics, outcomes, given_minutes)
      >= agenda.minutes_ahead(rest.topics, given_minutes, left.topic.passed_over)
  }

  Meeting {
    ..self,
    timing,
    present_ids,
    outcomes,
    given_minutes,
    agenda: Agenda { ..rest, topics: discussed + rest.topics },
  }
}

pub fn Meeting.with_outcome(self, item_id: Str, outcome: Outcome) -> Meeting {
  claim identical(result, Meeting {
    ..self,
    outcomes: result.outcomes,
    next_steps: result.next_steps,
  })

  claim result.outcomes.get(item_id) == outcome
  claim every id: Text {
    id == item_id or result.outcomes.get(id) == @outcomes.get(id)
  }

  claim if @is_consistent() and @agenda.includes(item_id) { result.is_consistent() }

  var outcomes = @outcomes
  outcomes[item_id] = outcome
  kept = if outcome is :continuing { self } else { @without_next_step(item_id) }
  Meeting { ..kept, outcomes }
}

pub fn Meeting.with_next_step(self, item_id: Str, terms: Terms) -> Meeting {
  require @outcomes.get(item_id) is some(:continuing)

  claim identical(result, Meeting { ..self, next_steps: result.next_steps })
  claim if @is_consistent() { result.is_consistent() }
  claim result.next_steps.get(item_id) == terms
  claim every id: Text {
    id == item_id or result.next_steps.get(id) == @next_steps.get(id)
  }

  var next_steps = @next_steps
  next_steps[item_id] = terms
  Meeting { ..self, next_steps }
}

pub fn Meeting.without_next_step(self, item_id: Str) -> Meeting {
  claim identical(result, Meeting { ..self, next_steps: result.next_steps })
  claim if @is_consistent() { result.is_consistent() }
  claim not result.next_steps.has(item_id)
  claim every id: Text {
    id == item_id or result.next_steps.get(id) == @next_steps.get(id)
  }

  var next_steps = @next_steps
  _ = next_steps.swap_remove(item_id)
  Meeting { ..self, next_steps }
}

pub fn Meeting.outcomes_without(self, item_id: Str) -> Map<Text, Outcome> {
  claim not result.has(item_id)
  claim every id: Text { id == item_id or result.get(id) == @outcomes.get(id) }

  claim if @has_items_for(@outcomes) { @has_items_for(result) }

  var outcomes = @outcomes
  _ = outcomes.swap_remove(item_id)
  outcomes
}

// The meeting as its record has it, in which an item with no outcome was left out.
pub fn Meeting.ended(self) -> Meeting {
  claim identical(result, Meeting { ..self, agenda: result.agenda })
  claim result.lists_same_items(self)
  claim identical(result.agenda.topics, @agenda.topics.filter(topic => @outcomes.has(topic.id)))

  spec skipped = @agenda.topics.filter(topic => not @outcomes.has(topic.id))
  spec not_reached = skipped.map(topic => LeftOut { topic, reason: :not_reached })
  claim identical(result.agenda.left_out, not_reached + @agenda.left_out)
  claim identical(result.agenda.put_off, @agenda.put_off)

  left_out =
    @undiscussed(@outcomes).map(topic => LeftOut { topic, reason: :not_reached }) + @agenda.left_out
  Meeting { ..self, agenda: Agenda { ..@agenda, topics: @discussed(@outcomes), left_out } }
}
