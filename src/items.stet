// A team's action items.
import calls { Edit, Seen }
import server/backend { Tx, User }
import ./access { Member }
import ./agenda { Agenda }
import ./item { Details, Item, Status, Terms }
import ./roster { Teammate }
import ./state { State }
import ./team { Team }

// What someone goes by when they withdraw or reopen an item.
pub data ItemState { id: Text, details: Details, status: Status }

pub data ItemView {
  key id: Text,
  details: Details,
  status: Status,
  owner: Teammate,
  needed: List<Teammate>,
  author: Teammate,
  passed_over: Int,
  may_change: Bool,
  is_on_agenda: Bool,  // of a meeting that has started
}

fn shown(db: State, viewer: Member, started: Agenda, id: Str, item: Item) -> ItemView {
  ItemView {
    id,
    details: item.details,
    status: item.status,
    owner: roster.teammate(db, viewer, item.details.owner_id),
    needed: roster.teammates(db, viewer, item.details.needed_ids),
    author: roster.teammate(db, viewer, item.author_id),
    passed_over: item.passed_over,
    may_change: viewer.may_change(item),
    is_on_agenda: started.includes(id),
  }
}

export query list(user: User, db: State, team_id: Text, status: Status) -> List<ItemView> {
  viewer = access.member(db, user, team_id)
  started = access.started_agenda(db, viewer)
  access.items(db, viewer, status).map(((id, item)) => shown(db, viewer, started, id, item))
}

export query one(user: User, db: State, team_id: Text, id: Text) -> ItemView {
  viewer = access.member(db, user, team_id)
  shown(db, viewer, access.started_agenda(db, viewer), id, access.item(db, viewer, id))
}

export mutation add(edit db: State, edit tx: Tx, team_id: Text, details: Details) -> Text {
  editor = access.editor(db, tx, team_id)
  check_terms(editor.team, details.terms())
  id = tx.new_id()
  db.add_item(team_id, id, Item { details, author_id: editor.id })
  id
}

export mutation update(
  edit db: State,
  edit tx: Tx,
  team_id: Text,
  id: Text,
  change: Edit<Details>,
) -> Details {
  editor = access.editor(db, tx, team_id)
  item = access.item_to_change(db, editor, id)
  if item.status is not :open {
    fail calls.invalid("This item is {item.status.name}. Reopen it first.")
  }

  details = change.over(item.details)
  check_terms(editor.team, details.terms())
  db.put_item(team_id, id, Item { ..item, details })
  details
}

// For an item that no longer needs a meeting.
export mutation withdraw(edit db: State, edit tx: Tx, team_id: Text, seen: Seen<ItemState>) {
  item = item_as_seen(db, access.editor(db, tx, team_id), seen)
  if item.status is :finished { fail calls.invalid("This item is already finished.") }
  db.put_item(team_id, seen.value.id, Item { ..item, status: :withdrawn })
}

export mutation reopen(edit db: State, edit tx: Tx, team_id: Text, seen: Seen<ItemState>) {
  item = item_as_seen(db, access.editor(db, tx, team_id), seen)
  db.put_item(team_id, seen.value.id, Item { ..item, status: :open })
}

fn item_as_seen(db: State, editor: Member, seen: Seen<ItemState>) -> Item {
  id = seen.value.id
  item = access.item_to_change(db, editor, id)
  seen.check_unchanged(ItemState { id, details: item.details, status: item.status })
  item
}

pub fn check_terms(team: Team, terms: Terms) {
  if not team.member_ids.has(terms.owner_id) {
    fail calls.invalid("Choose an owner who is in the team.")
  }

  if not terms.needed_ids.all(id => team.member_ids.has(id)) {
    fail calls.invalid("This item needs someone who isn't in the team. Take them off it first.")
  }

  if Set.of(terms.needed_ids).size < terms.needed_ids.size {
    fail calls.invalid("Name each person only once.")
  }

  if terms.not_before is some(day) and day > terms.due {
    fail calls.invalid("“Not before” can't be later than the due date.", field: "not_before")
  }
}
