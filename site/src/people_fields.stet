// The "Owner" and "People needed" fields, of an item's form and of its next step's.
import editing { Draft }
import text_search
import unicode
import widgets/combobox { MultiSelect, Option }
import ../../src/roster { Teammate }
import ./item_parts { name_of }

// What's saved follows other people's changes while the form is open. A new item has nobody saved.
pub data FormPeople {
  offered: List<Teammate>,
  saved_owner_id: Text? = none,
  saved_needed_ids: List<Text> = [],
}

// The members, and then anyone whom a form begins with although they have left, the owner first.
pub fn people_to_offer(members: [Teammate], owner: Teammate, needed: [Teammate]) -> List<Teammate> {
  named = [owner] + needed.filter(person => person.id != owner.id)
  members + named.filter(person => person.has_left)
}

// An owner is nearly always needed, so choosing one suggests them. They can be taken off again.
pub view OwnerField(
  edit owner_id: Draft<Text>,
  edit needed_ids: Draft<List<Text>>,
  people: FormPeople,
) {
  // Going back to the owner that the form began with suggests nobody. This is a copy, so that it's
  // still that owner after someone else has saved another.
  var first_owner_id = people.saved_owner_id

  // Whoever is needed only because they're the chosen owner. A new item begins with its writer.
  var suggested_id: Text? = if people.saved_owner_id is none { @owner_id.text() } else { none }
  live ids = @needed_ids.value() else []

  fn suggest_owner() {
    withdraw_suggestion()
    chosen_id = Text(@owner_id.text())
    if @first_owner_id == chosen_id or @ids.has(chosen_id) { return }
    @needed_ids.set(@ids + [chosen_id])
    @suggested_id = chosen_id
  }

  fn withdraw_suggestion() {
    if @suggested_id.take() is some(id) { @needed_ids.set(@ids.filter(other => other != id)) }
  }

  // They can also be taken off by hand, or lose the item to an owner whom someone else has saved.
  task end_suggestion {
    restart on @owner_id.text(), @ids

    if @suggested_id is some(id) and (id != @owner_id.text() or not @ids.has(id)) {
      withdraw_suggestion()
    }
  }

  // If someone else makes them needed meanwhile, they're no longer only a suggestion.
  task adopt_suggestion {
    restart on people.saved_needed_ids

    if @suggested_id is some(id) and people.saved_needed_ids.has(id) { @suggested_id = none }
  }

  <div>
    <label>
      "Owner"
      <select value={edit @owner_id} on.change={suggest_owner()}>
        for person in people.offered { <option value={person.id}>{name_of(person)}</option> }
      </select>
    </label>
  </div>
}

pub view NeededField(people: List<Teammate>, edit ids: Draft<List<Text>>) {
  var search = ""
  live options = people.map(person => Option { value: person.id, label: name_of(person) })

  // Someone may leave while the form is open. They keep a chip, so that they can be taken off.
  live picked = (@ids.value() else []).map(id => Option {
    value: id,
    label: @options.first_where(option => option.value == id)?.label else "Someone who has left",
  })

  // Chips are in the order of picking, but namesakes go by id, as in every other list of people.
  live chosen = @picked.sorted_by(
    chip => (@picked.find_where(other => other.label == chip.label) else never, chip.value[..])
  )

  // A name that's only typed looks as if it's needed, so the form mustn't be saved without it.
  live problem: Text? = if unicode.trim(@search).is_empty() {
    none
  } else {
    "Pick a name from the list, or clear what you typed."
  }

  <div class="needed-field">
    <label for="needed">"People needed"</label>
    <MultiSelect
      id="needed"
      placeholder="Add someone"
      form-part={edit @ids}
      form-problem={@problem}
      chosen={@chosen}
      options={@options.filter(option => text_search.contains(option.label, @search))}
      on.search={@search = value}
      on.change={@ids.set(value.map(option => option.value))}
    />
    <small class="muted">"It goes on an agenda only when all of them are present."</small>
  </div>
}
