// The dialogs that add an item and edit one. Draw them at the top of a screen, since a part of one
// can go at any time, when someone else changes the meeting.
import editing { Draft }
import icons { Icon }
import text_search
import time
import unicode
import widgets/combobox { MultiSelect, Option }
import widgets/dialog
import widgets/toasts
import ../../src/item { Details, Minutes }
import ../../src/items { ItemView }
import ../../src/roster { Teammate }
import ../../src/teams { TeamView }
import ./item_parts { name_of }
import ./layout { Field }
import ./wall_clock

pub view NewItemButton(...button) {<button ...><Icon name={icons.plus}/>"New item"</button>}

pub view NewItemDialog(team: TeamView, on.close) {
  var draft = Draft<Details>.blank().preset((edit new) => {
    new.owner_id.set(team.my_id)
    new.needed_ids.set([team.my_id])
    new.due.set(wall_clock.today.plus_days(7) else wall_clock.today)
    new.minutes.set(10)
  })

  <dialog.Dialog aria-label="New action item" class="item-dialog" on.close={on.close()}>
    <form
      edits={edit @draft}
      key={team.id}
      on.submit={
        _ = await Server.items.add(team.id, form)
        toasts.show("The item has been added.", kind: :success)
        on.close()
      }
    >
      <h2>"New action item"</h2>
      <ItemFields draft={edit @draft} saved={none} people={team.members}/>
      <footer>
        <button type="button" on.click={on.close()}>"Cancel"</button>
        <button class="primary">"Add the item"</button>
      </footer>
    </form>
  </dialog.Dialog>
}

pub view EditItemDialog(team: TeamView, item: ItemView, on.close) {
  var draft = Draft.of(item.details)
  live named = [item.owner] + item.needed.filter(person => person.id != item.owner.id)
  live people = team.members + @named.filter(person => person.has_left)

  <dialog.Dialog aria-label="Edit the item" class="item-dialog" on.close={on.close()}>
    <form
      edits={edit @draft}
      key={item.id}
      on.submit={
        await Server.items.update(team.id, item.id, form)
        on.close()
      }
    >
      <h2>"Edit the item"</h2>
      <ItemFields draft={edit @draft} saved={copy item.details} people={@people}/>
      <footer>
        <button type="button" on.click={on.close()}>"Cancel"</button>
        <button class="primary">"Save"</button>
      </footer>
    </form>
  </dialog.Dialog>
}

view ItemFields(edit draft: Draft<Details>, saved: Details?, people: List<Teammate>) {
  <Field label="Title" value={edit @draft.title} required autofocus autocomplete="off"/>
  <TermsFields
    owner_id={edit @draft.owner_id}
    due={edit @draft.due}
    needed_ids={edit @draft.needed_ids}
    minutes={edit @draft.minutes}
    not_before={edit @draft.not_before}
    saved_owner_id={saved?.owner_id}
    saved_needed_ids={saved?.needed_ids else []}
    people={people}
  />
  <div><label>"Background (optional)" <textarea value={edit @draft.notes}></textarea></label></div>
}

// The fields that an item's form shares with that of its next step. A new item has no saved owner.
pub view TermsFields(
  edit owner_id: Draft<Text>,
  edit due: Draft<time.Date>,
  edit needed_ids: Draft<List<Text>>,
  edit minutes: Draft<Minutes>,
  edit not_before: Draft<time.Date?>,
  saved_owner_id: Text?,
  saved_needed_ids: List<Text>,
  people: List<Teammate>,
) {
  var first_owner_id = saved_owner_id

  // Whoever is needed only because they're the chosen owner.
  var suggested_id: Text? = if saved_owner_id is none { @owner_id.text() } else { none }
  live ids = @needed_ids.value() else []

  // An owner is nearly always needed, so choosing one adds them. They can be taken off again.
  fn suggest_owner() {
    withdraw_suggestion()
    chosen_id = Text(@owner_id.text())
    if @first_owner_id == chosen_id or @ids.has(chosen_id) { return }
    @needed_ids.set(@ids + [chosen_id])
    @suggested_id = chosen_id
  }

  fn withdraw_suggestion() {
    if @suggested_id.take() is some(id) { @needed_ids.set(@ids.filter(other => other != id)) }
  }

  // They can also be taken off by hand, or lose the item to an owner whom someone else has saved.
  task end_suggestion {
    restart on @owner_id.text(), @ids

    if @suggested_id is some(id) and (id != @owner_id.text() or not @ids.has(id)) {
      withdraw_suggestion()
    }
  }

  // If someone else makes them needed meanwhile, they're no longer only a suggestion.
  task adopt_suggestion {
    restart on saved_needed_ids

    if @suggested_id is some(id) and saved_needed_ids.has(id) { @suggested_id = none }
  }

  <div class="field-row">
    <div>
      <label>
        "Owner"
        <select value={edit @owner_id} on.change={suggest_owner()}>
          for person in people { <option value={person.id}>{name_of(person)}</option> }
        </select>
      </label>
    </div>
    <Field label="Minutes needed" type="number" value={edit @minutes} required/>
  </div>
  <div class="field-row">
    <Field label="Due date" type="date" value={edit @due} required/>
    <Field label="Not before (optional)" type="date" value={edit @not_before}/>
  </div>
  <NeededField people={people} ids={edit @needed_ids}/>
}

view NeededField(people: List<Teammate>, edit ids: Draft<List<Text>>) {
  var search = ""
  live options = people.map(person => Option { value: person.id, label: name_of(person) })

  // Someone may leave while the form is open. They keep a chip, so that they can be taken off.
  live picked = (@ids.value() else []).map(id => Option {
    value: id,
    label: @options.first_where(option => option.value == id)?.label else "Someone who has left",
  })

  // Chips are in the order of picking, but namesakes go by id, as in every other list of people.
  live chosen = @picked.sorted_by(
    chip => (@picked.find_where(other => other.label == chip.label) else never, chip.value[..])
  )

  // A name that's only typed looks as if it's needed, so the form mustn't be saved without it.
  live problem: Text? = if unicode.trim(@search).is_empty() {
    none
  } else {
    "Pick a name from the list, or clear what you typed."
  }

  <div class="needed-field">
    <label for="needed">"People needed"</label>
    <MultiSelect
      id="needed"
      placeholder="Add someone"
      form-part={edit @ids}
      form-problem={@problem}
      chosen={@chosen}
      options={@options.filter(option => text_search.contains(option.label, @search))}
      on.search={@search = value}
      on.change={@ids.set(value.map(option => option.value))}
    />
    <small class="muted">"It goes on an agenda only when all of them are present."</small>
  </div>
}
