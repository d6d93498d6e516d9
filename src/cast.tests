// The team that the scenes are played with.
import calls { Edit, Seen }
import tasks
import test_tabs { BrowserTab }
import time
import server/scenarios { Reply, TestClient }
import ./account { joined }
import ./closing
import ./dates { march }
import ./item { Details, Minutes, Notes, Terms, Title }
import ./items { ItemState, ItemView }
import ./meeting_parts { Outcome, Progress, Timing }
import ./meeting_view { MeetingView, Slot, TopicView }
import ./meetings
import ./requests
import ./roster
import ./running
import ./teams

pub data Actor { client: TestClient, id: Text, team_id: Text }

// Ann is the chair.
pub data Cast { team_id: Text, ann: Actor, bo: Actor, cy: Actor }

pub fn festival() -> Cast {
  ann = founder("ann", "Festival")
  (bo, cy) = (ann.recruit("bo"), ann.recruit("cy"))
  Cast { team_id: ann.team_id, ann, bo, cy }
}

pub fn founder(name: Str, team_name: Str) -> Actor {
  client = joined(name)
  team_id = client.send(Server.teams.create(team_name))
  id = client.send(Server.teams.one(team_id)).my_id
  Actor { client, id, team_id }
}

// Has someone create an account and ask to join this chair's team.
pub fn Actor.attract(self, name: Str, called: Str? = none) -> Actor {
  client = joined(name, called: called)
  client.send(Server.requests.ask(@team_id))
  waiting = @client.send(Server.requests.waiting(@team_id))
  id = (waiting.first_where(applicant => applicant.email == "{name}@example.com") else never).id
  Actor { client, id, team_id: @team_id }
}

pub fn Actor.recruit(self, name: Str, called: Str? = none) -> Actor {
  newcomer = @attract(name, called: called)
  @client.send(Server.requests.let_in(@team_id, newcomer.id))
  newcomer
}

pub fn Actor.leave(self) { @client.send(Server.roster.leave(@team_id)) }

pub fn Actor.remove(self, member: Actor) { @client.send(Server.roster.remove(@team_id, member.id)) }

// Has someone who has left ask to join again, and lets them in.
pub fn Actor.let_back_in(self, leaver: Actor) {
  leaver.client.send(Server.requests.ask(@team_id))
  @client.send(Server.requests.let_in(@team_id, leaver.id))
}

// Opens one of the team's screens, such as "/members".
pub fn Actor.open(self, path: Str = "") -> BrowserTab {
  @client.open_tab("/teams/{@team_id}{path}")
}

// ## Items

// An item of their own, which needs nobody.
pub fn Actor.details(self, title: Title, minutes: Minutes) -> Details {
  Details { title, notes: "", owner_id: @id, due: march(10), needed_ids: [], minutes }
}

pub fn needing(details: Details, people: [Actor]) -> Details {
  Details { ..details, needed_ids: people.map(person => person.id) }
}

pub fn Actor.add(
  self,
  title: Title,
  minutes: Minutes,
  needs: [Actor] = [],
  due_day: Int = 10,
) -> Text {
  details = Details { ..needing(@details(title, minutes), needs), due: march(due_day) }
  @client.send(Server.items.add(@team_id, details))
}

pub fn Actor.put_off(self, id: Str, day: Int) {
  @revise(id, was => Details { ..was, not_before: march(day) })
}

pub fn Actor.item(self, id: Str) -> ItemView { @client.send(Server.items.one(@team_id, id)) }

pub fn Actor.revise(self, id: Str, revised: fn(Details) -> Details) {
  was = @item(id).details
  _ = @client.send(Server.items.update(@team_id, id, Edit.of(was, revised(was))))
}

pub fn Actor.seen_item(self, id: Str) -> Seen<ItemState> {
  ItemView { details, status, .. } = @item(id)
  Seen.of(ItemState { id, details, status })
}

pub fn Actor.withdraw(self, id: Str) {
  @client.send(Server.items.withdraw(@team_id, @seen_item(id)))
}

pub fn Actor.reopen(self, id: Str) { @client.send(Server.items.reopen(@team_id, @seen_item(id))) }

// ## Meetings

pub fn timing_of(length: Minutes) -> Timing { Timing { date: march(1), length } }

// Plans a meeting of this chair and the others, and returns its id.
pub fn Actor.plan(self, length: Minutes, others: [Actor]) -> Text {
  id = @client.send(Server.meetings.plan(@team_id, timing_of(length)))
  @client.send(Server.meetings.set_present(@team_id, id, others.map(other => other.id), true))
  id
}

pub fn Actor.meeting(self) -> MeetingView {
  @client.send(Server.meetings.current(@team_id)) else never
}

pub fn Actor.seen_meeting(self) -> Seen<Progress> { Seen.of(@meeting().progress) }

// Plans a meeting and starts it.
pub fn Actor.start(self, length: Minutes, others: [Actor]) -> Text {
  id = @plan(length, others)
  @client.send(Server.running.start(@team_id, id))
  id
}

pub fn Actor.start_planned(self) { @client.send(Server.running.start(@team_id, @meeting().id)) }

pub fn Actor.record(self, item_id: Str, outcome: Outcome?) {
  @client.send(Server.running.set_outcome(@team_id, @meeting().id, item_id, outcome))
}

pub fn Actor.slot(self, item_id: Str) -> Slot {
  @meeting().slots.first_where(slot => slot.topic.id == item_id) else never
}

pub fn Actor.write_note(self, item_id: Str, note: Notes) {
  change = Edit.of(@slot(item_id).note, note)
  _ = @client.send(Server.running.set_note(@team_id, @meeting().id, item_id, change))
}

pub fn Actor.set_next_step(self, item_id: Str, revised: fn(Terms) -> Terms) {
  slot = @slot(item_id)
  was = slot.next_step?.terms else slot.terms
  change = Edit.of(was, revised(was))
  _ = @client.send(Server.running.set_next_step(@team_id, @meeting().id, item_id, change))
}

// The item's minutes in the meeting, as in "5, planned 20", whichever list it's in.
pub fn Actor.minutes_of(self, item_id: Str) -> Text {
  topic = topic_in(@meeting(), item_id) else never
  if topic.planned is some(own) { "{topic.minutes}, planned {own}" } else { "{topic.minutes}" }
}

pub fn topic_in(shown: MeetingView?, item_id: Str) -> TopicView? {
  MeetingView { slots, left_out, put_off, .. } = try shown
  listed = slots.map(it => it.topic) + left_out.map(it => it.topic) + put_off.map(it => it.topic)
  listed.first_where(topic => topic.id == item_id)
}

pub fn Actor.give(self, item_id: Str, minutes: Minutes) {
  change =
    Edit.of(topic_in(@meeting(), item_id)?.minutes else @item(item_id).details.minutes, minutes)
  _ = @client.send(Server.running.set_minutes(@team_id, @meeting().id, item_id, change))
}

pub fn Actor.close(self) {
  @client.send(Server.closing.close(@team_id, @seen_meeting()))
}

pub fn Actor.cancel(self) {
  @client.send(Server.running.cancel(@team_id, @seen_meeting()))
}

pub fn Actor.set_present(self, person: Actor, is_present: Bool) {
  @client.send(Server.meetings.set_present(@team_id, @meeting().id, [person.id], is_present))
}

pub fn Actor.set_timing(self, revised: fn(Timing) -> Timing) {
  MeetingView { id, timing, .. } = @meeting()
  _ = @client.send(Server.meetings.set_timing(@team_id, id, Edit.of(timing, revised(timing))))
}

pub fn Actor.set_length(self, length: Minutes) { @set_timing(was => Timing { ..was, length }) }

pub fn Actor.set_date(self, date: time.Date) { @set_timing(was => Timing { ..was, date }) }

// The agenda, what's left out and anything put off, as in "Tents | Budget:absence | Venue".
pub fn Actor.outline(self) -> Text {
  shown = @meeting()
  left_out = shown.left_out.map(left => "{left.topic.title}:{left.reason?.name else never}")
  var parts: List<Text> = [shown.slots.map(slot => slot.topic.title).join(" "), left_out.join(" ")]
  if not shown.put_off.is_empty() {
    parts.push(shown.put_off.map(it => it.topic.title).join(" "))
  }

  parts.join(" | ")
}

pub fn copied_from(tab: BrowserTab) -> Text {
  tab.click("Share")
  tab.click("Copy as text")
  tab.copied() else never
}

// ## Races

// Sends two calls at once, and gives the status of each. The scene is played in both orders.
pub fn race(one: fn() -> Reply, other: fn() -> Reply) -> (Int, Int) {
  ones_turn = each(0, 1)
  replies = simulate(only: [], () => tasks.map_index(2, turn => {
    if turn == ones_turn { one() } else { other() }
  }))

  (replies[ones_turn].status(), replies[1 - ones_turn].status())
}
