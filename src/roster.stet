// The people in a team.
import unicode
import ./access { Member }
import ./account
import ./state { State }

// Items and meetings go on naming someone after they have left.
pub data Teammate { key id: Text, name: Text, has_left: Bool }

pub fn teammate(db: State, viewer: Member, id: Str) -> Teammate {
  Teammate { id, name: account.name_of(db, id), has_left: not viewer.team.member_ids.has(id) }
}

// Gives them in order of name.
pub fn teammates(db: State, viewer: Member, ids: [Text]) -> List<Teammate> {
  ids.map(id => teammate(db, viewer, id)).sorted_by(person => unicode.name_key(person.name))
}
