// The dialogs that add an item and edit one. Draw them at the top of a screen, since a part of one
// can go at any time, when someone else changes the meeting.
import editing { Draft }
import icons { Icon }
import time
import widgets/dialog
import widgets/toasts
import ../../src/item { Details, Minutes }
import ../../src/items { ItemView }
import ../../src/teams { TeamView }
import ./layout { Field }
import ./people_fields { FormPeople, NeededField, OwnerField, people_to_offer }
import ./wall_clock

pub view NewItemButton(...button) {<button ...><Icon name={icons.plus}/>"New item"</button>}

pub view NewItemDialog(team: TeamView, on.close) {
  var draft = Draft<Details>.blank().preset((edit new) => {
    new.owner_id.set(team.my_id)
    new.needed_ids.set([team.my_id])
    new.due.set(wall_clock.today.plus_days(7) else wall_clock.today)
    new.minutes.set(10)
  })

  live people = FormPeople { offered: copy team.members }

  <dialog.Dialog aria-label="New action item" class="item-dialog" on.close={on.close()}>
    <form
      edits={edit @draft}
      key={team.id}
      on.submit={
        _ = await Server.items.add(team.id, form)
        toasts.show("The item has been added.", kind: :success)
        on.close()
      }
    >
      <h2>"New action item"</h2>
      <ItemFields draft={edit @draft} people={@people}/>
      <footer>
        <button type="button" on.click={on.close()}>"Cancel"</button>
        <button class="primary">"Add the item"</button>
      </footer>
    </form>
  </dialog.Dialog>
}

pub view EditItemDialog(team: TeamView, item: ItemView, on.close) {
  var draft = Draft.of(item.details)
  live people = FormPeople {
    offered: people_to_offer(team.members, item.owner, item.needed),
    saved_owner_id: item.details.owner_id,
    saved_needed_ids: item.details.needed_ids,
  }

  <dialog.Dialog aria-label="Edit the item" class="item-dialog" on.close={on.close()}>
    <form
      edits={edit @draft}
      key={item.id}
      on.submit={
        await Server.items.update(team.id, item.id, form)
        on.close()
      }
    >
      <h2>"Edit the item"</h2>
      <ItemFields draft={edit @draft} people={@people}/>
      <footer>
        <button type="button" on.click={on.close()}>"Cancel"</button>
        <button class="primary">"Save"</button>
      </footer>
    </form>
  </dialog.Dialog>
}

view ItemFields(edit draft: Draft<Details>, people: FormPeople) {
  <Field label="Title" value={edit @draft.title} required autofocus autocomplete="off"/>
  <TermsFields
    owner_id={edit @draft.owner_id}
    due={edit @draft.due}
    needed_ids={edit @draft.needed_ids}
    minutes={edit @draft.minutes}
    not_before={edit @draft.not_before}
    people={people}
  />
  <div><label>"Background (optional)" <textarea value={edit @draft.notes}></textarea></label></div>
}

// Lays out the fields that an item's form shares with that of its next step. One has a draft of
// Details and the other of Terms, so each field's draft is passed by itself.
pub view TermsFields(
  edit owner_id: Draft<Text>,
  edit due: Draft<time.Date>,
  edit needed_ids: Draft<List<Text>>,
  edit minutes: Draft<Minutes>,
  edit not_before: Draft<time.Date?>,
  people: FormPeople,
) {
  <div class="field-row">
    <OwnerField owner_id={edit @owner_id} needed_ids={edit @needed_ids} people={people}/>
    <Field label="Minutes needed" type="number" value={edit @minutes} required/>
  </div>
  <div class="field-row">
    <Field label="Due date" type="date" value={edit @due} required/>
    <Field label="Not before (optional)" type="date" value={edit @not_before}/>
  </div>
  <NeededField people={people.offered} ids={edit @needed_ids}/>
}
