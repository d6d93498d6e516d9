// The dialogs that add an item and edit one. Draw them at the top of a screen, since a part of one
// can go at any time, when someone else changes the meeting.
import editing { Draft }
import icons { Icon }
import text_search
import widgets/combobox { MultiSelect, Option }
import widgets/dialog
import widgets/toasts
import ../../src/item { Details }
import ../../src/items { ItemView }
import ../../src/roster { Teammate }
import ../../src/teams { TeamView }
import ./item_parts { name_of }
import ./layout { Field }
import ./wall_clock

pub view NewItemButton(...button) {<button ...><Icon name={icons.plus}/>"New item"</button>}

pub view NewItemDialog(team: TeamView, on.close) {
  var draft = Draft<Details>.blank().preset((edit new) => {
    new.owner_id.set(team.my_id)
    new.needed_ids.set([team.my_id])
    new.due.set(wall_clock.today.plus_days(7) else wall_clock.today)
    new.minutes.set(10)
  })

  <dialog.Dialog aria-label="New action item" class="item-dialog" on.close={on.close()}>
    <form
      edits={edit @draft}
      key={team.id}
      on.submit={
        _ = await Server.items.add(team.id, form)
        toasts.show("The item has been added.", kind: :success)
        on.close()
      }
    >
      <h2>"New action item"</h2>
      <ItemFields draft={edit @draft} people={team.members}/>
      <footer>
        <button type="button" on.click={on.close()}>"Cancel"</button>
        <button class="primary">"Add the item"</button>
      </footer>
    </form>
  </dialog.Dialog>
}

pub view EditItemDialog(team: TeamView, item: ItemView, on.close) {
  var draft = Draft.of(item.details)
  live named = [item.owner] + item.needed.filter(person => person.id != item.owner.id)
  live people = team.members + @named.filter(person => person.has_left)

  <dialog.Dialog aria-label="Edit the item" class="item-dialog" on.close={on.close()}>
    <form
      edits={edit @draft}
      key={item.id}
      on.submit={
        await Server.items.update(team.id, item.id, form)
        on.close()
      }
    >
      <h2>"Edit the item"</h2>
      <ItemFields draft={edit @draft} people={@people}/>
      <footer>
        <button type="button" on.click={on.close()}>"Cancel"</button>
        <button class="primary">"Save"</button>
      </footer>
    </form>
  </dialog.Dialog>
}

view ItemFields(edit draft: Draft<Details>, people: List<Teammate>) {
  // An owner is nearly always needed, so choosing one adds them. They can be taken off again.
  fn suggest_owner() {
    (owner_id, needed_ids) = (@draft.owner_id.text(), @draft.needed_ids.value() else [])
    if not needed_ids.has(owner_id) { @draft.needed_ids.set(needed_ids + [owner_id]) }
  }

  <Field label="Title" value={edit @draft.title} required autofocus autocomplete="off"/>
  <div class="field-row">
    <div>
      <label>
        "Owner"
        <select value={edit @draft.owner_id} on.change={suggest_owner()}>
          for person in people { <option value={person.id}>{name_of(person)}</option> }
        </select>
      </label>
    </div>
    <Field label="Minutes needed" type="number" value={edit @draft.minutes} required/>
  </div>
  <div class="field-row">
    <Field label="Due date" type="date" value={edit @draft.due} required/>
    <Field label="Not before (optional)" type="date" value={edit @draft.not_before}/>
  </div>
  <NeededField
    people={people}
    ids={@draft.needed_ids.value() else []}
    on.change={@draft.needed_ids.set(value)}
  />
  <div><label>"Background (optional)" <textarea value={edit @draft.notes}></textarea></label></div>
}

view NeededField(people: List<Teammate>, ids: List<Text>, on.change: List<Text>) {
  var search = ""
  live options = people.map(person => Option { value: person.id, label: name_of(person) })

  // Someone may leave while the form is open. They keep a chip, so that they can be taken off.
  live chosen = ids.map(id => Option {
    value: id,
    label: @options.first_where(option => option.value == id)?.label else "Someone who has left",
  })

  <div class="needed-field">
    <label for="needed">"People needed"</label>
    <MultiSelect
      id="needed"
      placeholder="Add someone"
      chosen={@chosen}
      options={@options.filter(option => text_search.contains(option.label, @search))}
      on.search={@search = value}
      on.change={on.change(value.map(option => option.value))}
    />
    <small class="muted">"It goes on an agenda only when all of them are present."</small>
  </div>
}
