// What the server saves. Rows are held in memory, and each change is synced to a log on disk before
// the reply is sent.
import server/members
import server/private_rows { Private }
import server/saved_state { Tx }
import server/store
import ./integrity
import ./item { Item }
import ./meeting { Meeting, Record }
import ./revision_spec { is_revision }
import ./roles { Role }
import ./rules
import ./team { Team }

// A form shows the message that follows each `where`.
pub type UserName = Text
  where not it.is_blank() and it.char_count() <= 100, "Enter a name of up to 100 characters."

pub data TeamIndexes { member: store.Index<Text> }

pub TeamIndexes is store.Indexes<Text, Team> {
  fn add_keys(edit self, _id: Text, team: Team) {
    for member_id in team.member_ids { @member.add(member_id) }
  }
}

// Items are saved by team and id. With this, finding the open ones gets no slower over the years.
pub data ItemIndexes { team_and_status: store.Index<(Text, Text)> }

pub ItemIndexes is store.Indexes<(Text, Text), Private<Item>> {
  fn add_keys(edit self, key: (Text, Text), row: Private<Item>) {
    status = row.read_for_index(@team_and_status).status
    @team_and_status.add((key.0, status.name))
  }
}

pub type Items = store.Table<(Text, Text), Private<Item>, store.InMemory, ItemIndexes>

// Anyone can choose any name, so the chair goes by the address, which has been confirmed.
pub data JoinRequest { email: Text }

// A private row belongs to its team, and access.stet opens it only for a member.
pub type State {
  // By user id. Show these to others, and not email addresses.
  pub names: store.Table<Text, UserName> = store.Table(),
  pub teams: store.Table<Text, Team, store.InMemory, TeamIndexes> = store.Table(),  // by id
  pub requests: store.Table<(Text, Text), JoinRequest> = store.Table(),  // by team and user
  pub items: Items = store.Table(),
  pub meetings: store.Table<Text, Private<Meeting>> = store.Table(),        // the open one, by team
  pub records: store.Table<(Text, Text), Private<Record>> = store.Table(),  // by team and meeting
}

pub State is store.Tables

pub const database = saved_state.Database<State>.new()

// Users sign in with an email address that they've shown is theirs. Their session is in a cookie.
pub const store_options: saved_state.Options = saved_state.Options {
  members: members.Options {
    token_transport: :cookie,
    names: :confirmed_emails,
    // So that an admin who leaves can be removed by another. Any admin can then demote or disable
    // the rest, so say that in your README.
    top_role: Role.admin.rank(),
  },
}

pub State is saved_state.Stored {
  keeps_members = true
  keeps_jobs = true
  staff_role = Role.staff.rank()  // The lowest rank for an export that takes `Staff`.

  // This runs after every change, whichever mutation made it, and nothing is saved if a rule is
  // broken. What one row can show is in the `where` of its type: rules 1 and 2 of NOTES.md on
  // Meeting, rule 8 on Record and rule 11 on Team.
  fn rules(before: State, after: State, edit tx: Tx) {
    // A new table won't compile until it's listed here, as a reminder to give it a rule.
    State { names, teams: _, requests: _, items: _, meetings: _, records: _ } = after

    only_own_name = names.all_changes(before.names, (member_id, _, _) => member_id == tx.user_id)
    tx.guard_rule(
      "only staff can set someone else's name",
      only_own_name or tx.role >= Role.staff.rank(),
    )

    keep_team_rules(before, after, edit tx)
    keep_meeting_rules(before, after, edit tx)
    keep_record_rules(before, after, edit tx)
    keep_count_rules(before, after, edit tx)
    keep_outcome_rules(before, after, edit tx)
    keep_item_rules(before, after, edit tx)

    // These are about every item, so they're proved and never run.
    if not tx.skips_proof {
      proof if is_revision(before, after) and integrity.is_sound(before) {
        integrity.revision_keeps_these(before, after)
      }

      // Rules 3 and 4.
      proved require if integrity.is_sound(before) { integrity.is_sound(after) }
      proved require if integrity.is_sound(before) { integrity.loses_no_item(before, after) }
      proved require if integrity.is_sound(before) {
        integrity.builds_from_saved_items(before, after)
      }

      // Rule 6.
      proved require if integrity.is_sound(before) {
        integrity.leaves_put_off_counts_alone(before, after)
      }

      // Rule 2.
      proved require integrity.puts_no_outsider_in_room(before, after)
    }
  }
}

// ## The rules, by subject
// Each `keeps_rule` checks its rule at every change, and the `proved require` below it has
// `stet prove` show that no mutation can break it. Each rule has its own pair, so that a failed
// proof names it. The numbers are those in NOTES.md.

fn keep_team_rules(before: State, after: State, edit tx: Tx) {
  // Rule 11.
  chair_changes_team = tx.keeps_rule(
    "only its chair can change a team",
    rules.only_chair_changes_team(before, after, tx.user_id),
  )
  proved require chair_changes_team

  // Rule 10.
  newcomers_were_let_in = tx.keeps_rule(
    "nobody joins unless they ask and the chair agrees",
    rules.newcomers_asked_and_were_let_in(before, after, tx.user_id),
  )
  proved require newcomers_were_let_in

  // Rule 10.
  chair_answers_requests = tx.keeps_rule(
    "people ask for themselves, and the chair answers",
    rules.only_chair_answers_requests(before, after, tx.user_id),
  )
  proved require chair_answers_requests
}

fn keep_meeting_rules(before: State, after: State, edit tx: Tx) {
  // Rule 5.
  chair_runs_meetings = tx.keeps_rule(
    "only the chair can plan, run or close a meeting",
    rules.only_chair_runs_meetings(before, after, tx.user_id),
  )
  proved require chair_runs_meetings

  // Rule 2.
  outcomes_have_their_people = tx.keeps_rule(
    "an item gets an outcome only while its people are there",
    rules.outcomes_need_their_people(before, after),
  )
  proved require outcomes_have_their_people

  // Rules 5 and 12.
  minutes_stay_in_meeting = tx.keeps_rule(
    "minutes are given in a started meeting, and stay there",
    rules.minutes_stay_in_their_meeting(before, after),
  )
  proved require minutes_stay_in_meeting
}

// Rule 8. Having just one record is also why a second close counts nothing, as rule 6 says.
fn keep_record_rules(before: State, after: State, edit tx: Tx) {
  meetings_close_once = tx.keeps_rule(
    "a meeting gets one record, which never changes",
    rules.meetings_close_once(before, after, tx.user_id),
  )
  proved require meetings_close_once

  records_match_meetings = tx.keeps_rule(
    "a record has its meeting as the chair left it",
    rules.records_match_their_meetings(before, after),
  )
  proved require records_match_meetings
}

// Rule 6.
fn keep_count_rules(before: State, after: State, edit tx: Tx) {
  only_closing_counts = tx.keeps_rule(
    "only closing adds one to a count, or clears it",
    rules.only_closing_counts(before, after),
  )
  proved require only_closing_counts

  left_out_are_counted = tx.keeps_rule(
    "closing counts every item that was left out",
    rules.closing_counts_all_left_out(before, after),
  )
  proved require left_out_are_counted

  discussed_are_cleared = tx.keeps_rule(
    "closing clears each discussed item's count",
    rules.closing_clears_all_discussed(before, after),
  )
  proved require discussed_are_cleared
}

// Rule 7.
fn keep_outcome_rules(before: State, after: State, edit tx: Tx) {
  only_closing_finishes = tx.keeps_rule(
    "an item is finished only as a meeting recorded",
    rules.only_closing_finishes(before, after),
  )
  proved require only_closing_finishes

  only_next_steps_edit = tx.keeps_rule(
    "ending a meeting edits an item only to its recorded next step",
    rules.ending_edits_only_by_next_steps(before, after),
  )
  proved require only_next_steps_edit

  outcomes_are_given = tx.keeps_rule(
    "closing gives each item its recorded outcome",
    rules.closing_follows_outcomes(before, after),
  )
  proved require outcomes_are_given

  next_steps_are_given = tx.keeps_rule(
    "closing gives each item its recorded next step",
    rules.closing_gives_next_steps(before, after),
  )
  proved require next_steps_are_given
}

// Rule 9.
fn keep_item_rules(before: State, after: State, edit tx: Tx) {
  keepers_change_items = tx.keeps_rule(
    "only its owner, author or chair can change an item",
    rules.only_keepers_change_items(before, after, tx.user_id),
  )
  proved require keepers_change_items

  agenda_items_stay_fixed = tx.keeps_rule(
    "an item doesn't change while it's on a started agenda",
    rules.items_on_agenda_stay_fixed(before, after),
  )
  proved require agenda_items_stay_fixed

  authors_are_true = tx.keeps_rule(
    "an item's author is whoever added it",
    rules.authors_are_true(before, after, tx.user_id),
  )
  proved require authors_are_true
}

// ## Saving rows

pub fn State.add_item(edit self, team_id: Str, id: Str, take item: Item) {
  @items.insert((team_id, id), Private(team_id, item))
}

pub fn State.put_item(edit self, team_id: Str, id: Str, take item: Item) {
  @items.put((team_id, id), Private(team_id, item))
}

pub fn State.put_meeting(edit self, team_id: Str, take meeting: Meeting) {
  @meetings.put(team_id, Private(team_id, meeting))
}

pub fn State.add_record(edit self, team_id: Str, record: Record) {
  @records.insert((team_id, record.meeting.id), Private(team_id, record))
}
