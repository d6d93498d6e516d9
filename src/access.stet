// Who may see and do what. Queries and mutations get their rows from these functions, and don't
// test the user themselves.
import calls
import server/backend { Tx, User }
import server/private_rows { Private, Reader }
import ./agenda { Agenda }
import ./integrity { saved_item }
import ./item { Item, Status }
import ./meeting { Meeting, Record }
import ./state { JoinRequest, State }
import ./team { Team }

// A caller who belongs to a team. Only this module can make one, so no export can skip the check.
pub check Member {
  pub readonly id: Text,
  pub readonly team_id: Text,
  pub readonly team: Team,
  reader: Reader,
}

pub fn member(db: State, user: User, team_id: Str) -> Member { find_member(db, user.id, team_id) }

// The member that a change is made for.
pub fn editor(db: State, tx: Tx, team_id: Str) -> Member { find_member(db, tx.user_id, team_id) }

pub fn chair(db: State, tx: Tx, team_id: Str) -> Member {
  claim succeeds == (db.teams.row(team_id) is some(saved) and saved.chair_id == tx.user_id)

  found = editor(db, tx, team_id)
  if not found.is_chair() { fail calls.forbidden("Only the team's chair can do that.") }
  found
}

pub fn deputy(db: State, tx: Tx, team_id: Str) -> Member {
  found = editor(db, tx, team_id)
  if found.team.deputy_id != found.id {
    fail calls.forbidden("Only the team's deputy can do that.")
  }

  found
}

// A stranger gets the same answer whether or not the team exists.
fn find_member(db: State, user_id: Str, team_id: Str) -> Member {
  claim succeeds == (db.teams.row(team_id) is some(saved) and saved.member_ids.has(user_id))
  claim if succeeds { result.reader.owner == team_id }

  if db.teams.get(team_id) is some(team) and team.member_ids.has(user_id) {
    return Member { id: user_id, team_id, team, reader: private_rows.read_as(team_id) }
  }

  fail calls.not_found("There's no such team, or you aren't in it.")
}

pub fn memberships(db: State, user: User) -> List<Member> {
  db.teams.all_with_key(it => it.member, user.id).keys().map(id => member(db, user, id))
}

pub fn Member.is_chair(self) -> Bool { @team.chair_id == @id }

fn Member.open<T: Copy + Owned>(self, row: Private<T>) -> read T {
  from row

  row.read(@reader) else panic("a row is saved under the team that owns it")
}

// ## Joining

pub type Standing = stranger | asking | member

// This is all that someone can see of a team by having its link.
pub data Invitation { team_name: Text, standing: Standing }

pub fn invitation(db: State, user: User, team_id: Str) -> Invitation {
  team = db.teams.get(team_id) else fail calls.not_found("That link doesn't lead to a team.")
  standing: Standing = if team.member_ids.has(user.id) {
    :member
  } else if db.requests.has((team_id, user.id)) {
    :asking
  } else {
    :stranger
  }

  Invitation { team_name: team.name, standing }
}

// Gives each request with the id of whoever made it. Only the chair sees them.
pub fn requests(db: State, viewer: Member) -> List<(Text, JoinRequest)> {
  if not viewer.is_chair() { return [] }
  db.requests.all().under(viewer.team_id).map(row => (row.key().1, row.value()))
}

// ## Items

// Gives each item with its id, oldest first.
pub fn items(db: State, viewer: Member, status: Status) -> List<(Text, Item)> {
  claim every (id, found) in result {
    identical(saved_item(db.items, viewer.team_id, id), some(found)) and found.status == status
  }

  claim result.all_distinct(entry => entry.0)
  claim every id: Text {
    if saved_item(db.items, viewer.team_id, id) is some(found) and found.status == status {
      any entry in result { entry.0 == id }
    }
  }

  rows = db.items.all_with_key(it => it.team_and_status, (viewer.team_id, status.name)).to_list()
  prove every (key, _) in rows { key.0 == viewer.team_id }
  prove rows.all_distinct(entry => entry.0)
  prove every id: Text {
    if saved_item(db.items, viewer.team_id, id) is some(found) and found.status == status {
      any entry in rows { entry.0 == (viewer.team_id, id) }
    }
  }

  rows.map(((key, row)) => (key.1, viewer.open(row)))
}

pub fn item(db: State, viewer: Member, id: Str) -> Item {
  row = db.items.get((viewer.team_id, id)) else fail calls.not_found("There's no such item.")
  viewer.open(row)
}

// Gives what `pick` takes from an item, without copying the rest.
pub fn read_item<T: Owned>(db: State, viewer: Member, id: Str, pick: fn(Item) -> T) -> T? {
  db.items.read((viewer.team_id, id), row => pick(viewer.open(row)))
}

pub fn Member.may_change(self, saved: Item) -> Bool {
  @is_chair() or @id == saved.details.owner_id or @id == saved.author_id
}

pub fn item_to_change(db: State, viewer: Member, id: Str) -> Item {
  saved = item(db, viewer, id)
  if not viewer.may_change(saved) {
    fail calls.forbidden("Only its owner, whoever added it or the chair can change this item.")
  }

  // An edit could make it need someone who is absent, or more time than the meeting has.
  if started_agenda(db, viewer).includes(id) {
    fail calls.invalid("This item is on the agenda of a meeting that's under way.")
  }

  saved
}

// ## Meetings

pub fn open_meeting(db: State, viewer: Member) -> Meeting? {
  viewer.open(try db.meetings.get(viewer.team_id))
}

// This is empty unless a meeting is under way.
pub fn started_agenda(db: State, viewer: Member) -> Agenda {
  open_meeting(db, viewer)?.agenda else Agenda {}
}

pub fn meeting(db: State, viewer: Member, id: Str) -> Meeting {
  if open_meeting(db, viewer) is some(found) and found.id == id { return found }
  fail calls.not_found("That meeting has been closed or canceled.")
}

// Gives what `pick` takes from each record, newest first. Copies of them all might not fit in
// memory.
pub fn map_records<T: Owned>(db: State, viewer: Member, pick: fn(Record) -> T) -> List<T> {
  db.records.all().under(viewer.team_id).reversed().map(row => pick(viewer.open(row.value())))
}

pub fn record(db: State, viewer: Member, id: Str) -> Record {
  row = db.records.get((viewer.team_id, id)) else fail calls.not_found("There's no such meeting.")
  viewer.open(row)
}
