// Takes the real mutations and a plain model of NOTES.md through the same long run of steps. The
// proofs would pass a server that refused too much, or broke ties wrongly, and this wouldn't.
import calls { Edit, Seen }
import random
import time
import server/backend { Tx }
import server/saved_state
import ./cast { topic_in }
import ./closing
import ./dates { march }
import ./item { Details, Minutes, Status }
import ./items { ItemState }
import ./meeting_view { MeetingView }
import ./meetings
import ./requests
import ./roster
import ./running
import ./samples { sample_team }
import ./state { JoinRequest, State }

// An item is named by its position, oldest first.
type Step =
  | add(Details)
  | change(Int, Details)
  | withdraw(Int)
  | reopen(Int)
  | plan(Minutes)
  | set_length(Minutes)
  | set_date(time.Date)
  | tick(Text, Bool)
  | start
  | record(Int, Outcome?)
  | next_step(Int, Terms)
  | give(Int, Minutes)
  | cancel
  | close
  | leave(Text)
  | remove(Text)
  | let_in(Text)

// ## The model

data ModelItem { at: Int, details: Details, status: Status = :open, count: Int = 0 }

// `place` is "on" the agenda, "put_off", or else the reason why the item is left out.
data Line { item: ModelItem, place: Text, outcome: Outcome? = none, next: Details? = none }
type Stage = idle | planned | started

data Model {
  members: List<Text>,
  items: List<ModelItem> = [],
  stage: Stage = :idle,
  date: time.Date = march(1),
  length: Int = 0,
  present: List<Text> = [],
  lines: List<Line> = [],
  given: List<(Int, Int)> = [],  // an item, and its minutes in this meeting
}

fn Model.minutes(self, item: ModelItem) -> Int {
  for (at, minutes) in @given {
    if at == item.at { return minutes }
  }

  item.details.minutes
}

fn Model.is_there(self, person: Text) -> Bool { @present.has(person) and @members.has(person) }

fn Model.has_people_for(self, item: ModelItem) -> Bool {
  item.details.needed_ids.all(id => @is_there(id))
}

// Returns false if what has been discussed no longer fits.
fn Model.arrange(edit self) -> Bool {
  waiting = if @stage is :started {
    @lines.filter(line => line.outcome is none).map(line => @items[line.item.at])
  } else {
    @items.filter(item => item.status is :open)
  }

  @lines.retain(line => line.outcome is not none)
  var used = @lines.sum(line => @minutes(line.item))
  if used > @length { return false }

  for item in waiting.sorted_by(item => (-item.count, item.details.due, item.at)) {
    var place = "on"
    if used + @minutes(item) > @length { place = "no_time" }
    if not @has_people_for(item) { place = "absence" }
    if item.details.not_before is some(day) and day > @date { place = "put_off" }
    if item.status is :withdrawn { place = "withdrawn" }
    if place == "on" { used += @minutes(item) }
    @lines.push(Line { item, place })
  }

  true
}

// This is none if they aren't listed.
fn Model.attendance(self, person: Text) -> Text? {
  if @is_there(person) { return "present" }
  discussed = @lines.filter(line => line.outcome is not none)
  if discussed.any(line => line.item.details.needed_ids.has(person)) { return "left_early" }
  if @members.has(person) { "absent" } else { none }
}

fn Model.has_changed(self, line: Line) -> Bool {
  (was, now) = (line.item, @items[line.item.at])
  if was.status is :withdrawn and now.status is :withdrawn { return false }
  if was.details.not_before != now.details.not_before { return true }
  (was.status, was.details.needed_ids, was.details.minutes, was.details.due)
    != (now.status, now.details.needed_ids, now.details.minutes, now.details.due)
}

fn Model.is_on_started_agenda(self, at: Int) -> Bool {
  @stage is :started and @lines.any(line => line.item.at == at and line.place == "on")
}

fn Model.accepts(self, details: Details) -> Bool {
  if details.not_before is some(day) and details.due < day { return false }
  @members.has(details.owner_id) and details.needed_ids.all(id => @members.has(id))
}

// What an item would be after this next step.
fn Model.stepped(self, at: Int, terms: Terms) -> Details {
  Details {
    title: @items[at].details.title,
    notes: @items[at].details.notes,
    owner_id: terms.owner_id,
    due: terms.due,
    needed_ids: terms.needed_ids,
    minutes: terms.minutes,
    not_before: terms.not_before,
  }
}

fn Model.allows(self, step: Step) -> Bool {
  match step {
    :add(details) => @accepts(details)
    :change(at, details) =>
      not @is_on_started_agenda(at) and @items[at].status is :open and @accepts(details)
    :withdraw(at) => not @is_on_started_agenda(at) and @items[at].status is not :finished
    :reopen(at) => not @is_on_started_agenda(at)
    :plan(_) => @stage is :idle
    :tick(person, true) => @stage is not :idle and @members.has(person)
    :set_length(_) | :set_date(_) | :tick(_, false) | :cancel => @stage is not :idle
    :start => @stage is :started or (@stage is :planned and @present.any(id => @is_there(id)))
    :record(at, _) => @is_on_started_agenda(at)
    :next_step(at, terms) => @lines.any(
      line => line.item.at == at and line.outcome is some(:continuing)
    ) and (@stepped(at, terms) == @items[at].details or @accepts(@stepped(at, terms)))
    :give(at, _) => @stage is :started
      and @lines.any(line => line.item.at == at and line.place is "on" | "no_time")
    :close => @stage is :started
    :remove(_) | :let_in(_) => true
    :leave(person) => @members.has(person)
  }
}

// This is none if the step is refused.
fn Model.after(self, step: Step) -> Model? {
  if not @allows(step) { return none }
  var next = copy self, builds_again = step is :set_length(_) | :set_date(_) | :tick(_, _)
  match step {
    :add(details) => next.items.push(ModelItem { at: @items.size, details })
    :change(at, details) => next.items[at].details = details
    :withdraw(at) => next.items[at].status = :withdrawn
    :reopen(at) => next.items[at].status = :open
    :plan(length) => next = Model {
      members: @members,
      items: @items,
      stage: :planned,
      length,
      present: ["ann"],
    }
    :set_length(length) => next.length = length
    :set_date(date) => next.date = date
    :tick(person, true) => next.present.push(person)
    :tick(person, false) => next.present.retain(other => other != person)
    :start => {
      next.stage = :started
      next.present.retain(person => @members.has(person))
    }
    :leave(person) | :remove(person) => {
      next.members.retain(other => other != person)
      builds_again = @stage is :started and @present.has(person)
      if builds_again { next.present.retain(other => other != person) }
    }
    :let_in(person) => next.members.push(person)
    :record(at, outcome) => for edit line in next.lines {
      if line.item.at != at { continue }
      builds_again = outcome is none and line.outcome is not none
      line.outcome = outcome
      if outcome is not some(:continuing) { line.next = none }
    }
    :next_step(at, terms) => for edit line in next.lines {
      if line.item.at != at { continue }
      line.next = if @stepped(at, terms) == line.item.details { none } else { @stepped(at, terms) }
    }
    :give(at, minutes) => {
      next.given.retain(given => given.0 != at)
      if minutes != @items[at].details.minutes { next.given.push((at, minutes)) }
      builds_again = true
    }
    :cancel => next = Model { members: @members, items: @items }
    :close => {
      next = Model { members: @members, items: @items }
      for line in @lines {
        if line.place == "put_off" { continue }
        next.items[line.item.at].count = if line.outcome is none { line.item.count + 1 } else { 0 }
        if line.outcome is some(:finished) { next.items[line.item.at].status = :finished }
        if line.next is some(details) { next.items[line.item.at].details = details }
      }
    }
  }

  if (builds_again or next.stage is :planned) and not next.arrange() { return none }
  next
}

// ## The real thing

fn current(db: State) -> MeetingView? { meetings.current(backend.fake_user("ann"), db, "team") }

fn state_of(db: State, id: Text) -> ItemState {
  item = items.one(backend.fake_user("ann"), db, "team", id)
  ItemState { id, details: item.details, status: item.status }
}

fn send(edit db: State, edit tx: Tx, edit ids: List<Text>, step: Step) {
  shown = current(db)
  id = shown?.id else ""
  timing = shown?.timing else Timing { date: march(1), length: 1 }
  progress = shown?.progress else Progress { meeting_id: "", has_started: false, outcomes: [] }
  match step {
    :add(details) => ids.push(items.add(edit db, edit tx, "team", details))
    :change(at, details) => {
      change = Edit.of(state_of(db, ids[at]).details, details)
      _ = items.update(edit db, edit tx, "team", ids[at], change)
    }
    :withdraw(at) => items.withdraw(edit db, edit tx, "team", Seen.of(state_of(db, ids[at])))
    :reopen(at) => items.reopen(edit db, edit tx, "team", Seen.of(state_of(db, ids[at])))
    :plan(length) => _ = meetings.plan(edit db, edit tx, "team", Timing { ..timing, length })
    :set_length(length) => {
      change = Edit.of(timing, Timing { ..timing, length })
      _ = meetings.set_timing(edit db, edit tx, "team", id, change)
    }
    :set_date(date) => {
      change = Edit.of(timing, Timing { ..timing, date })
      _ = meetings.set_timing(edit db, edit tx, "team", id, change)
    }
    :tick(person, is_present) =>
      meetings.set_present(edit db, edit tx, "team", id, [person], is_present)
    :start => running.start(edit db, edit tx, "team", id)
    :record(at, outcome) => running.set_outcome(edit db, edit tx, "team", id, ids[at], outcome)
    :next_step(at, terms) => {
      slot = shown?.slots.first_where(it => it.topic.id == ids[at])
      change = Edit.of(slot?.next_step?.terms else slot?.terms else terms, terms)
      _ = running.set_next_step(edit db, edit tx, "team", id, ids[at], change)
    }
    :give(at, minutes) => {
      change = Edit.of(topic_in(shown, ids[at])?.minutes else minutes, minutes)
      _ = running.set_minutes(edit db, edit tx, "team", id, ids[at], change)
    }
    :cancel => running.cancel(edit db, edit tx, "team", Seen.of(progress))
    :close => closing.close(edit db, edit tx, "team", Seen.of(progress))
    :leave(_) => roster.leave(edit db, edit tx, "team")
    :remove(person) => roster.remove(edit db, edit tx, "team", person)
    :let_in(person) => requests.let_in(edit db, edit tx, "team", person)
  }
}

// ## Comparing them

// There are few values, so that items often tie and fill a meeting exactly.
fn random_step(edit rng: random.Rng, model: Model) -> Step {
  people = sample_team.member_ids
  details = Details {
    title: "Item {rng.below(99)}",
    notes: "",
    owner_id: people[rng.below(3)],
    due: march(2 + rng.below(2)),
    needed_ids: people[rng.below(4)..],
    minutes: 5 + 5 * rng.below(3),
    not_before: if rng.below(2) == 0 { march(1 + rng.below(3)) } else { none },
  }

  if model.items.size < 4 { return :add(details) }
  (at, length) = (rng.below(model.items.size), 5 + 5 * rng.below(8))

  // Most outcomes are aimed at the agenda, or else few would be accepted.
  aims = [at] + model.lines.filter(line => line.place == "on").map(line => line.item.at)
  (aim, not_chair) = (aims[rng.below(aims.size)], people[1 + rng.below(2)])
  match rng.below(50) {
    0 => :add(details)
    1 | 2 => :change(at, details)
    3 | 4 => :withdraw(at)
    5..=7 => :reopen(at)
    8 | 9 => :plan(length)
    10 | 11 => :set_length(length)
    12..=16 => :tick(people[rng.below(3)], rng.below(4) > 0)
    17..=19 => :start
    20..=22 => :record(aim, none)
    23..=27 => :record(aim, Outcome.all[rng.below(2)])
    28 => if rng.below(2) == 0 { :leave(not_chair) } else { :remove(not_chair) }
    29..=32 => :let_in(not_chair)
    33..=35 => :set_date(march(1 + rng.below(3)))
    36..=41 => {
      continuing = model.lines.filter(line => line.outcome is some(:continuing))
      on = continuing.first()?.item.at else aim
      :next_step(on, (if rng.below(4) == 0 { model.items[on].details } else { details }).terms())
    }
    42..=47 => :give(if rng.below(2) == 0 { at } else { aim }, 5 + 5 * rng.below(4))
    else => if rng.below(4) == 0 { :cancel } else { :close }
  }
}

test "a team's meetings agree with a plain model" (seed: u32) {
  set_time_limit(2m)
  var db = State {}, model = Model { members: sample_team.member_ids }
  var ids = List<Text>(), rng = random.new(seed)
  var chairs_tx = saved_state.fake_tx("ann", Moment.epoch())
  db.teams.insert("team", sample_team)
  for _ in 0..230 {
    step = random_step(edit rng, model)
    if step is :let_in(person) { db.requests.put(("team", person), JoinRequest { email: "" }) }
    var draft = copy db
    var own_tx =
      saved_state.fake_tx(if step is :leave(person) { person } else { "" }, Moment.epoch())
    edit tx = if step is :leave(_) { own_tx } else { chairs_tx }
    model = model.after(step) else {
      expect send(edit draft, edit tx, edit ids, step) fails _
      continue
    }

    send(edit draft, edit tx, edit ids, step)
    saved_state.run_rules(db, draft, edit tx)
    expect tx.broken_rule is none
    db = draft

    for item in model.items {
      saved = items.one(backend.fake_user("ann"), db, "team", ids[item.at])
      expect (saved.details, saved.status, saved.passed_over)
        == (item.details, item.status, item.count)
    }

    expect (current(db) is none) == (model.stage is :idle)
    shown = current(db) else continue
    expect shown.attendees.map(it => "{it.person.id} {it.attendance.name}").sorted()
      == sample_team.member_ids.filter_map(person => "{person} {try model.attendance(person)}")
    on_agenda = model.lines.filter(line => line.place == "on")
    left_out = model.lines.filter(line => line.place != "on" and line.place != "put_off")
    put_off = model.lines
      .filter(line => line.place == "put_off")
      .sorted_by(line => (line.item.details.not_before else never, line.item.at))
    expect shown.put_off.map(it => (it.topic.id, it.until, it.has_changed)) == put_off.map(
      line => (ids[line.item.at], line.item.details.not_before, model.has_changed(line))
    )
    expect shown.slots.map(slot => (slot.topic.id, slot.outcome))
      == on_agenda.map(line => (ids[line.item.at], line.outcome))
    expect shown.slots.map(slot => slot.next_step?.terms)
      == on_agenda.map(line => line.next?.terms())
    expect shown.left_out
        .map(left => "{left.topic.id} {left.reason?.name else never} {left.has_changed}")
        .sorted()
      == left_out.map(line => "{ids[line.item.at]} {line.place} {model.has_changed(line)}").sorted()

    var clock = 0
    for at, line in on_agenda {
      expect shown.slots[at].start == clock
      clock += model.minutes(line.item)
    }

    expect shown.minutes_used == clock

    // An agenda doesn't go by a withdrawn item's minutes, so it needn't have the latest.
    for line in model.lines.filter(it => it.place != "withdrawn") {
      topic = topic_in(shown, ids[line.item.at]) else never
      (minutes, own) = (model.minutes(line.item), line.item.details.minutes)
      expect topic.minutes == minutes and topic.planned == if minutes == own { none } else { own }
    }
  }
}
