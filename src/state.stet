// What the server saves. Rows are held in memory, and each change is synced to a log on disk before
// the reply is sent.
import server/members
import server/private_rows { Private }
import server/saved_state
import server/store
import ./integrity
import ./item { Item }
import ./meeting { Meeting, Record }
import ./revision_spec { is_revision }
import ./roles { Role }
import ./rules
import ./team { Team }

// A form shows the message that follows each `where`.
pub type UserName = Text
  where not it.is_blank() and it.char_count() <= 100, "Enter a name of up to 100 characters."

pub data TeamIndexes { member: store.Index<Text> }

pub TeamIndexes is store.Indexes<Text, Team> {
  fn add_keys(edit self, _id: Text, team: Team) {
    for member_id in team.member_ids { @member.add(member_id) }
  }
}

// Items are saved by team and id. With this, finding the open ones gets no slower over the years.
pub data ItemIndexes { team_and_status: store.Index<(Text, Text)> }

pub ItemIndexes is store.Indexes<(Text, Text), Private<Item>> {
  fn add_keys(edit self, key: (Text, Text), row: Private<Item>) {
    status = row.read_for_index(@team_and_status).status
    @team_and_status.add((key.0, status.name))
  }
}

pub type Items = store.Table<(Text, Text), Private<Item>, store.InMemory, ItemIndexes>

// Anyone can choose any name, so the chair goes by the address, which has been confirmed.
pub data JoinRequest { email: Text }

// A private row belongs to its team, and access.stet opens it only for a member.
pub type State {
  // By user id. Show these to others, and not email addresses.
  pub names: store.Table<Text, UserName> = store.Table(),
  pub teams: store.Table<Text, Team, store.InMemory, TeamIndexes> = store.Table(),  // by id
  pub requests: store.Table<(Text, Text), JoinRequest> = store.Table(),  // by team and user
  pub items: Items = store.Table(),
  pub meetings: store.Table<Text, Private<Meeting>> = store.Table(),        // the open one, by team
  pub records: store.Table<(Text, Text), Private<Record>> = store.Table(),  // by team and meeting
}

pub State is store.Tables

pub const database = saved_state.Database<State>.new()

// Users sign in with an email address that they've shown is theirs. Their session is in a cookie.
pub const store_options: saved_state.Options = saved_state.Options {
  members: members.Options {
    token_transport: :cookie,
    names: :confirmed_emails,
    // So that an admin who leaves can be removed by another. Any admin can then demote or disable
    // the rest, so say that in your README.
    top_role: Role.admin.rank(),
  },
}

pub State is saved_state.Stored {
  keeps_members = true
  keeps_jobs = true
  staff_role = Role.staff.rank()  // The lowest rank for an export that takes `Staff`.

  // This runs after every change, whichever mutation made it, and nothing is saved if a rule is
  // broken. Each `proved require` also has `stet prove` show that no mutation can break its rule.
  fn rules(before: State, after: State, edit tx: saved_state.Tx) {
    // A new table won't compile until it's listed here, as a reminder to give it a rule.
    State { names, teams: _, requests: _, items: _, meetings: _, records: _ } = after

    only_own_name = names.all_changes(before.names, (member_id, _, _) => member_id == tx.user_id)
    tx.guard_rule(
      "only staff can set someone else's name",
      only_own_name or tx.role >= Role.staff.rank(),
    )

    by_chair = rules.only_chair_changes_team(before, after, tx.user_id)
    kept_teams = tx.keeps_rule("only its chair can change a team", by_chair)
    proved require kept_teams

    were_let_in = rules.newcomers_asked_and_were_let_in(before, after, tx.user_id)
    kept_members = tx.keeps_rule("nobody joins unless they ask and the chair agrees", were_let_in)
    proved require kept_members

    by_asker = rules.only_chair_answers_requests(before, after, tx.user_id)
    kept_requests = tx.keeps_rule("people ask for themselves, and the chair answers", by_asker)
    proved require kept_requests

    by_keeper = rules.only_keepers_change_items(before, after, tx.user_id)
    kept_items = tx.keeps_rule("only its owner, author or chair can change an item", by_keeper)
    proved require kept_items

    run_by_chair = rules.only_chair_runs_meetings(before, after, tx.user_id)
    kept_meetings = tx.keeps_rule("only the chair can plan, run or close a meeting", run_by_chair)
    proved require kept_meetings

    are_fixed = rules.items_on_agenda_stay_fixed(before, after)
    kept_fixed = tx.keeps_rule("an item doesn't change while it's on a started agenda", are_fixed)
    proved require kept_fixed

    were_there = rules.outcomes_need_their_people(before, after)
    kept_people =
      tx.keeps_rule("an item gets an outcome only while its people are there", were_there)
    proved require kept_people

    are_local = rules.minutes_stay_in_their_meeting(before, after)
    kept_minutes =
      tx.keeps_rule("minutes are given in a started meeting, and stay there", are_local)
    proved require kept_minutes

    closes_once = rules.meetings_close_once(before, after, tx.user_id)
    kept_records = tx.keeps_rule("a meeting gets one record, which never changes", closes_once)
    proved require kept_records

    by_closing = rules.only_closing_counts(before, after)
    kept_counts = tx.keeps_rule("only closing adds one to a count, or clears it", by_closing)
    proved require kept_counts

    counts_all = rules.closing_counts_all_left_out(before, after)
    kept_left_out = tx.keeps_rule("closing counts every item that was left out", counts_all)
    proved require kept_left_out

    clears_all = rules.closing_clears_all_discussed(before, after)
    kept_cleared = tx.keeps_rule("closing clears each discussed item's count", clears_all)
    proved require kept_cleared

    as_recorded = rules.only_closing_finishes(before, after)
    kept_finished = tx.keeps_rule("an item is finished only as a meeting recorded", as_recorded)
    proved require kept_finished

    as_held = rules.records_match_their_meetings(before, after)
    kept_as_held = tx.keeps_rule("a record has its meeting as the chair left it", as_held)
    proved require kept_as_held

    as_written = rules.ending_edits_only_by_next_steps(before, after)
    kept_as_written =
      tx.keeps_rule("ending a meeting edits an item only to its recorded next step", as_written)
    proved require kept_as_written

    as_decided = rules.closing_follows_outcomes(before, after)
    kept_outcomes = tx.keeps_rule("closing gives each item its recorded outcome", as_decided)
    proved require kept_outcomes

    as_agreed = rules.closing_gives_next_steps(before, after)
    kept_steps = tx.keeps_rule("closing gives each item its recorded next step", as_agreed)
    proved require kept_steps

    as_added = rules.authors_are_true(before, after, tx.user_id)
    kept_authors = tx.keeps_rule("an item's author is whoever added it", as_added)
    proved require kept_authors

    // These are about every item, so they're proved and never run.
    if not tx.skips_proof {
      proof if is_revision(before, after) and integrity.is_sound(before) {
        integrity.revision_keeps_these(before, after)
      }

      proved require if integrity.is_sound(before) { integrity.is_sound(after) }
      proved require if integrity.is_sound(before) { integrity.loses_no_item(before, after) }
      proved require if integrity.is_sound(before) {
        integrity.builds_from_saved_items(before, after)
      }

      proved require if integrity.is_sound(before) {
        integrity.leaves_put_off_counts_alone(before, after)
      }

      proved require integrity.puts_no_outsider_in_room(before, after)
    }
  }
}

pub fn State.add_item(edit self, team_id: Str, id: Str, take item: Item) {
  @items.insert((team_id, id), Private(team_id, item))
}

pub fn State.put_item(edit self, team_id: Str, id: Str, take item: Item) {
  @items.put((team_id, id), Private(team_id, item))
}

pub fn State.put_meeting(edit self, team_id: Str, take meeting: Meeting) {
  @meetings.put(team_id, Private(team_id, meeting))
}

pub fn State.add_record(edit self, team_id: Str, record: Record) {
  @records.insert((team_id, record.meeting.id), Private(team_id, record))
}
