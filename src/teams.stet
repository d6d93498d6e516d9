// Starting a team, and the teams that someone is in.
import calls { Edit }
import time
import server/backend { Tx, User }
import ./access { Member }
import ./account
import ./roster { Teammate }
import ./state { State }
import ./team { Team, TeamName }

pub data OwnItem { key id: Text, title: Text, due: time.Date }

pub data TeamSummary {
  key id: Text,
  name: TeamName,
  chair: Text,
  is_chair: Bool,
  member_count: Int,
  next_meeting: time.Date?,
  my_items: List<OwnItem>,
}

pub data TeamView {
  id: Text,
  name: TeamName,
  members: List<Teammate>,
  chair: Teammate,
  deputy_id: Text?,
  open_item_count: Int,
  my_id: Text,
  is_chair: Bool,
}

fn summary(db: State, member: Member) -> TeamSummary {
  TeamSummary {
    id: member.team_id,
    name: member.team.name,
    chair: account.name_of(db, member.team.chair_id),
    is_chair: member.is_chair(),
    member_count: member.team.member_ids.size,
    next_meeting: access.open_meeting(db, member)?.timing.date,
    my_items: own_items(db, member),
  }
}

// The open items that a member owns, with the most pressing first.
fn own_items(db: State, member: Member) -> List<OwnItem> {
  access.items(db, member, :open)
    .filter(((_, item)) => item.details.owner_id == member.id)
    .map(((id, item)) => OwnItem { id, title: item.details.title, due: item.details.due })
    .sorted_by(item => item.due)
}

export query mine(user: User, db: State) -> List<TeamSummary> {
  access.memberships(db, user).map(member => summary(db, member))
}

export query one(user: User, db: State, team_id: Text) -> TeamView {
  viewer = access.member(db, user, team_id)
  TeamView {
    id: team_id,
    name: viewer.team.name,
    members: roster.teammates(db, viewer, viewer.team.member_ids),
    chair: roster.teammate(db, viewer, viewer.team.chair_id),
    deputy_id: viewer.team.deputy_id,
    open_item_count: access.items(db, viewer, :open).size,
    my_id: viewer.id,
    is_chair: viewer.is_chair(),
  }
}

export mutation create(edit db: State, edit tx: Tx, name: TeamName) -> Text {
  id = tx.new_id()
  db.teams.insert(id, Team { name, member_ids: [tx.user_id], chair_id: tx.user_id })
  id
}

export mutation rename(
  edit db: State,
  edit tx: Tx,
  team_id: Text,
  change: Edit<TeamName>,
) -> TeamName {
  team = access.chair(db, tx, team_id).team
  name = change.over(team.name)
  db.teams.put(team_id, Team { ..team, name })
  name
}
