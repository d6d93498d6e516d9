// Breaks the rules on who may change an item, and when.
import server/private_rows { Private }
import ./item { Item }
import ./samples { broken_rule, planned, sample_item, topic_for }

fn withdrawn() -> Item { Item { ..sample_item(), status: :withdrawn } }

fn added_by(author_id: Str) -> Item { Item { ..sample_item(), author_id } }

test "only its owner, its author or the chair can change an item, and nobody deletes one" {
  rule = "only its owner, author or chair can change an item"
  expect broken_rule(each("ann", "bo"), db => db.put_item("team", "late", withdrawn())) is none
  expect broken_rule("cy", db => db.put_item("team", "late", added_by("cy"))) == rule
  expect broken_rule("di", db => db.add_item("team", "more", added_by("di"))) == rule
  expect broken_rule("ann", db => db.items.remove(("team", "late"))) == rule
  given_away = Private("rivals", sample_item())
  expect broken_rule("ann", db => db.items.put(("team", "late"), given_away)) == rule
}

test "an item's author is whoever added it, and never changes" {
  rule = "an item's author is whoever added it"
  (mine, theirs) = (added_by("ann"), added_by("cy"))
  expect broken_rule("ann", db => db.add_item("team", "more", mine)) is none
  expect broken_rule(each("ann", "bo"), db => db.add_item("team", "more", theirs)) == rule
  expect broken_rule("ann", db => db.put_item("team", "late", mine)) == rule
  expect broken_rule("bo", db => db.put_item("team", "late", theirs)) == rule
}

test "an item doesn't change while it's on a started agenda" {
  broken = broken_rule("ann", db => {
    db.put_meeting("team", planned().with_agenda([topic_for("late")], ["ann"]))
    db.put_item("team", "late", withdrawn())
  })

  expect broken == "an item doesn't change while it's on a started agenda"
}
