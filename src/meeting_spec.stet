// The words in which claims describe a meeting. This is only for proofs, and never runs.
part of meeting

// What's true of a meeting for as long as it's open.
pub spec fn Meeting.is_consistent(self) -> Bool {
  @lists_items_once() and @has_items_for(@outcomes) and @is_in_order() and @gives_true_reasons()
}

pub spec fn Meeting.lists_items_once(self) -> Bool {
  every id: Text { @agenda.times_listed(id) <= Int(@started_at is not none) }
}

pub spec fn Meeting.has_items_for(self, outcomes: Map<Text, Outcome>) -> Bool {
  every id: Text {
    if outcomes.has(id) {
      any topic in @agenda.topics { topic.id == id }
    }
  }
}

// Only an item that has been discussed is ahead of one that was passed over more often.
pub spec fn Meeting.is_in_order(self) -> Bool {
  topics = @agenda.topics
  every later in 0..topics.size {
    every earlier in 0..later {
      @outcomes.has(topics[earlier].id) or topics[earlier].passed_over >= topics[later].passed_over
    }
  }
}

pub spec fn Meeting.gives_true_reasons(self) -> Bool {
  @puts_off_by_date() and every left in @agenda.left_out {
    match left.reason {
      :absence => not left.topic.has_its_people(@present_ids)
      :no_time => left.topic.has_its_people(@present_ids)
        and minutes_ahead_of(left.topic, @agenda.topics, @outcomes, @given_minutes)
            + left.topic.length(@given_minutes)
          > @timing.length
      :withdrawn => true     // Only the saved item can show that.
      :not_reached => false  // Only a record can give this one.
    }
  }
}

// Being put off outranks every reason but a withdrawal.
spec fn Meeting.puts_off_by_date(self) -> Bool {
  (every topic in @agenda.put_off { topic.not_before is some(day) and @timing.date < day })
    and every left in @agenda.left_out {
      if left.topic.not_before is some(day) { day <= @timing.date or left.reason is :withdrawn }
    }
}

// The time for what has been discussed, or has been passed over at least as often as `other`.
spec fn minutes_ahead_of(
  other: Topic,
  topics: [Topic],
  outcomes: Map<Text, Outcome>,
  given: GivenMinutes,
) -> Int {
  topics.sum(topic => {
    if outcomes.has(topic.id) or topic.passed_over >= other.passed_over {
      Int(topic.length(given))
    } else {
      0
    }
  })
}

pub spec fn Meeting.lists_same_items(self, other: Meeting) -> Bool {
  every id: Text { @agenda.times_listed(id) == other.agenda.times_listed(id) }
}

pub proof fn no_outcome_before_start(planned: Meeting) {
  claim if planned.is_consistent() and planned.started_at is none {
    every id: Text { not planned.outcomes.has(id) }
  }

  prove every topic in planned.agenda.topics { planned.agenda.times_listed(topic.id) > 0 }
}
