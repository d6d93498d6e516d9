// How an open meeting agrees with its team's items. This is only for proofs, and never runs.
import server/private_rows { Private }
import ./agenda { Topic }
import ./item { Item }
import ./state { Items }

pub spec fn is_copy_of_open_item(items: Items, team_id: Str, topic: Topic) -> Bool {
  item = saved_item(items, team_id, topic.id) else return false
  item.status is :open
    and topic.title == item.details.title
    and topic.owner_id == item.details.owner_id
    and topic.due == item.details.due
    and topic.needed_ids == item.details.needed_ids
    and topic.minutes == item.details.minutes
    and topic.passed_over == item.passed_over
}

pub spec fn is_open(items: Items, team_id: Str, id: Str) -> Bool {
  saved_item(items, team_id, id) is some(item) and item.status is :open
}

pub spec fn saved_item(items: Items, team_id: Str, id: Str) -> Item? {
  inside(items.row((team_id, id)))
}

spec fn inside<T: Copy + Owned>(found: Private<T>?) -> T? {
  row = try found
  row.read(private_rows.read_as(row.owner))
}
