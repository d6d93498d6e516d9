// Builds an agenda from the open items, the people in the room and the meeting's date and length.
import time
import ./item { Details, Item, Minutes, Terms, Title }

// An item as a meeting sees it. A meeting keeps these, so later edits don't rewrite its record.
pub data Topic {
  id: Text,
  title: Title,
  owner_id: Text,
  due: time.Date,
  needed_ids: List<Text>,
  minutes: Minutes,
  passed_over: Size,
  not_before: time.Date? = none,
}

// The minutes that a meeting gives to some of its items in place of their own, by item.
pub type GivenMinutes = Map<Text, Minutes>

// An item is `not_reached` if it was on the agenda, but the meeting closed before its turn. One
// that's `withdrawn` during a meeting stays listed, so that it isn't lost if it's reopened.
pub type Reason = absence | no_time | not_reached | withdrawn
pub data LeftOut { topic: Topic, reason: Reason }

// An item that's `put_off` didn't compete for the meeting, so it isn't being passed over.
pub data Agenda {
  topics: List<Topic> = [],
  left_out: List<LeftOut> = [],
  put_off: List<Topic> = [],
}

// Every item that it lists, apart from those put off.
pub fn Agenda.candidates(self) -> List<Topic> { @topics + @left_out.map(left => left.topic) }

pub fn Agenda.includes(self, item_id: Str) -> Bool { @topics.any(topic => topic.id == item_id) }

// Finds an item that's on the agenda, or that only lacks the time to be.
pub fn Agenda.competing_for_time(self, item_id: Str) -> Topic? {
  if @topics.first_where(topic => topic.id == item_id) is some(topic) { return topic }
  @left_out.first_where(left => left.topic.id == item_id and left.reason is :no_time)?.topic
}

pub spec fn Agenda.leaves_out(self, item_id: Str) -> Bool {
  @left_out.any(left => left.topic.id == item_id)
}

// How often an item is on the agenda, left out or put off.
pub spec fn Agenda.times_listed(self, item_id: Str) -> Int {
  times_in(@topics, item_id)
    + @left_out.count(left => left.topic.id == item_id)
    + times_in(@put_off, item_id)
}

pub spec fn times_in(topics: [Topic], item_id: Str) -> Int {
  topics.count(topic => topic.id == item_id)
}

pub fn Topic.new(id: Str, saved: Item) -> Topic {
  Details { title, owner_id, due, needed_ids, minutes, not_before, .. } = saved.details
  Topic {
    id,
    title,
    owner_id,
    due,
    needed_ids,
    minutes,
    passed_over: saved.passed_over,
    not_before,
  }
}

pub fn Topic.terms(self) -> Terms {
  Topic { owner_id, due, needed_ids, minutes, not_before, .. } = self
  Terms { owner_id, due, needed_ids, minutes, not_before }
}

// The time that it takes in its meeting, where `minutes` is always the item's own.
pub fn Topic.length(self, given: GivenMinutes) -> Minutes {
  // The rules and the code both call this.
  claim if given.has(@id) { given.get(@id) == result } else { result == @minutes }

  given.get(@id) else @minutes
}

pub fn Topic.is_put_off(self, meeting_date: time.Date) -> Bool {
  // The rules and the code both call this too. On its date, an item competes as usual.
  claim result == not ((@not_before else meeting_date) <= meeting_date)

  @not_before is some(day) and meeting_date < day
}

pub fn Topic.has_its_people(self, present_ids: [Text]) -> Bool {
  // The rules and the code both call this, so only this claim would notice a mistake in it.
  claim result == every id in @needed_ids { present_ids.has(id) }

  @needed_ids.all(id => present_ids.has(id))
}

// Whether an item is no longer what the agenda went by when it left it out or put it off.
pub fn Topic.differs_from(self, saved: Item) -> Bool {
  saved.status is :withdrawn
    or saved.details.minutes != @minutes
    or saved.details.due != @due
    or saved.details.not_before != @not_before
    or saved.details.needed_ids.sorted() != @needed_ids.sorted()
}

pub fn total_minutes(topics: [Topic], given: GivenMinutes) -> Int {
  // The rules and the code both call this too.
  claim result == topics.sum(topic => Int(topic.length(given)))

  topics.sum(topic => Int(topic.length(given)))
}

// Ids sort by age, so the oldest item wins a tie.
fn ranked(topics: [Topic]) -> List<Topic> {
  claim is_permutation(result, topics)
  claim is_most_passed_over_first(result)

  topics.sorted_by(topic => (-topic.passed_over, topic.due, topic.id[..]))
}

spec fn is_most_passed_over_first(topics: [Topic]) -> Bool {
  every later in 0..topics.size {
    every earlier in 0..later { topics[earlier].passed_over >= topics[later].passed_over }
  }
}

// The time that goes to the topics which have been passed over at least this often.
pub spec fn minutes_ahead(topics: [Topic], given: GivenMinutes, passed_over: Int) -> Int {
  topics.sum(topic => if topic.passed_over >= passed_over { Int(topic.length(given)) } else { 0 })
}

spec fn is_crowded_out(topic: Topic, topics: [Topic], given: GivenMinutes, length: Int) -> Bool {
  minutes_ahead(topics, given, topic.passed_over) + topic.length(given) > length
}

// Gives a turn to each item that isn't put off, and takes it if its people are present and it still
// fits.
pub fn build(
  items: [Topic],
  present_ids: [Text],
  date: time.Date,
  length: Size,
  given: GivenMinutes,
) -> Agenda {
  claim total_minutes(result.topics, given) <= length
  claim every topic in result.topics { topic.has_its_people(present_ids) }
  claim is_most_passed_over_first(result.topics)

  // No item is lost, repeated or made up.
  claim is_permutation(
    result.topics + result.left_out.map(left => left.topic) + result.put_off,
    items,
  )
  claim every id: Text { result.times_listed(id) == times_in(items, id) }
  claim every topic in result.topics { items.has(topic) }
  claim every left in result.left_out { items.has(left.topic) }
  claim every topic in result.put_off { items.has(topic) }

  // An item is put off exactly when the meeting is dated before its date.
  claim every topic in result.topics { not topic.is_put_off(date) }
  claim every left in result.left_out { not left.topic.is_put_off(date) }
  claim every topic in result.put_off { topic.is_put_off(date) }

  // An absence is given as the reason exactly when someone is missing.
  claim every left in result.left_out {
    left.reason == if left.topic.has_its_people(present_ids) { :no_time } else { :absence }
  }

  // No item loses its place to one that has been passed over less often, or to empty time.
  claim every left in result.left_out {
    if left.reason is :no_time { is_crowded_out(left.topic, result.topics, given, length) }
  }

  var topics = List<Topic>(), left_out = List<LeftOut>(), minutes_left: Int = length
  queue = ranked(items.filter(topic => not topic.is_put_off(date)))
  for turn, topic in queue {
    invariant 0 <= minutes_left == length - total_minutes(topics, given)
    invariant is_permutation(topics + left_out.map(left => left.topic), queue[..turn])
    invariant every taken in topics {
      every later in turn..queue.size { taken.passed_over >= queue[later].passed_over }
    }

    invariant every left in left_out {
      if left.reason is :no_time { is_crowded_out(left.topic, topics, given, length) }
    }

    prove minutes_ahead(topics, given, topic.passed_over) == total_minutes(topics, given)
    if not topic.has_its_people(present_ids) {
      left_out.push(LeftOut { topic, reason: :absence })
    } else if topic.length(given) > minutes_left {
      left_out.push(LeftOut { topic, reason: :no_time })
    } else {
      minutes_left -= topic.length(given)
      topics.push(topic)
    }
  }

  put_off = items
    .filter(topic => topic.is_put_off(date))
    .sorted_by(topic => (topic.not_before else never, topic.id[..]))

  // Each item either had a turn or is put off.
  prove every id: Text {
    times_in(queue, id) + times_in(put_off, id) == times_in(items, id)
  }

  Agenda { topics, left_out, put_off }
}

// Builds an agenda from the same items as `waiting`, but as they are now in `open_topics`.
pub fn build_from_latest(
  waiting: [Topic],
  open_topics: [Topic],
  present_ids: [Text],
  date: time.Date,
  length: Size,
  given: GivenMinutes,
) -> Agenda {
  claim total_minutes(result.topics, given) <= length
  claim is_most_passed_over_first(result.topics)
  claim every id: Text { result.times_listed(id) == times_in(waiting, id) }
  claim every topic in result.topics {
    open_topics.has(topic) and topic.has_its_people(present_ids) and not topic.is_put_off(date)
  }

  claim every topic in result.put_off { open_topics.has(topic) and topic.is_put_off(date) }

  claim every left in result.left_out {
    if left.reason is :withdrawn {
      waiting.has(left.topic) and times_in(open_topics, left.topic.id) == 0
    } else {
      open_topics.has(left.topic)
        and not left.topic.is_put_off(date)
        and left.reason == if left.topic.has_its_people(present_ids) { :no_time } else { :absence }
    }
  }

  claim every left in result.left_out {
    if left.reason is :no_time { is_crowded_out(left.topic, result.topics, given, length) }
  }

  latest_by_id = Map.of(open_topics, topic => (topic.id, topic))
  var still_open = List<Topic>(), withdrawn = List<LeftOut>()
  for done, topic in waiting {
    invariant every kept in still_open { open_topics.has(kept) }
    invariant every id: Text {
      times_in(still_open, id) + withdrawn.count(left => left.topic.id == id)
        == times_in(waiting[..done], id)
    }

    match latest_by_id.get(topic.id) {
      some(latest) => still_open.push(latest)
      none => withdrawn.push(LeftOut { topic, reason: :withdrawn })
    }
  }

  built = build(still_open, present_ids, date, length, given)
  Agenda { ..built, left_out: built.left_out + withdrawn }
}
