// A team's action list.
import fields
import time
import extra/data_table { DataTable, column }
import widgets/tabs
import ../../src/item { Status }
import ../../src/items { ItemView }
import ../../src/teams
import ./item_forms { NewItemButton, NewItemDialog }
import ./item_parts { DueDate, name_of, names_of, short_date }
import ./team_layout { TeamLayout }

view ItemsScreen(
  team_id: Text,
  edit status: Status = :open,
) at "/teams/{team_id}/items" in TeamLayout {
  live team = await Server.teams.one(team_id)
  live listed = await Server.items.list(team_id, @status)
  var is_adding = false

  <title>"Action items · {@team.name}"</title>
  <header>
    <hgroup><h1>"Action items"</h1><p>{summary(@listed, @status)}</p></hgroup>
    <NewItemButton class="primary" on.click={@is_adding = true}/>
  </header>
  <tabs.Tabs
    id="status"
    aria-label="Status"
    items={Status.all}
    selected={@status}
    on.select={@status = value}
  >
    view label(choice) { {status_label(choice)} }
  </tabs.Tabs>
  <tabs.Panel id="status">
    <ItemTable team_id={team_id} listed={@listed} status={@status}/>
  </tabs.Panel>
  if @is_adding {
    <NewItemDialog team={@team} on.close={@is_adding = false}/>
  }
}

pub table status_label(status: Status) -> Str {
  :open      => "Open"
  :finished  => "Finished"
  :withdrawn => "Withdrawn"
}

table when_empty(status: Status) -> Str {
  :open      => "Nothing is waiting. Add an item, and it will find its way onto an agenda."
  :finished  => "The items that the chair records as finished will be listed here."
  :withdrawn => "An item that no longer needs a meeting can be withdrawn, and is kept here."
}

fn summary(listed: [ItemView], status: Status) -> Text {
  count = listed.size.with_noun("{status.name} item", "{status.name} items")
  if status is not :open or listed.is_empty() { return count }
  "{count}, needing {listed.sum(it => Int(it.details.minutes))} min in all"
}

data Row {
  id: Text,
  title: Text,
  owner: Text,
  needs: Text,
  due: time.Date,
  not_before: time.Date?,
  minutes: Int,
  passed_over: Int,
}

Row is fields.Fields

fn Row.new(shown: ItemView) -> Row {
  Row {
    id: shown.id,
    title: shown.details.title,
    owner: name_of(shown.owner),
    needs: if shown.needed.is_empty() { "Anyone" } else { names_of(shown.needed) },
    due: shown.details.due,
    not_before: shown.details.not_before,
    minutes: shown.details.minutes,
    passed_over: shown.passed_over,
  }
}

view ItemTable(team_id: Text, listed: List<ItemView>, status: Status) {
  live columns = [
    column("title", "Item", cell_class: "wrap"),
    column("owner", "Owned by", filter: true),
    column("needs", "Needs", sortable: false, cell_class: "wrap"),
    column("due", "Due"),
    column("not_before", "Not before"),
    column("minutes", "Minutes"),
    column("passed_over", "Passed over"),
  ]

  // The default order is the one in which an agenda considers them.
  live table = data_table.table(
    listed.map(it => Row(it)),
    row => row.id,
    @columns,
    default_sort: "-passed_over,due",
  )

  <DataTable table={@table} label="Action items" empty={when_empty(status)}>
    view cell(row, field) {
      match field {
        "title" => <a class="row-link" href="/teams/{team_id}/items/{row.id}">{row.title}</a>
        "due" => <DueDate due={row.due} is_open={status is :open}/>
        "not_before" => if row.not_before is some(day) { {short_date(day)} }
        else => "{@table.cell_text(row, field)}"
      }
    }
  </DataTable>
}
