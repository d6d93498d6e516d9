// Scenes in which "People needed" is filled in, for a new item, an edit and a next step.
import test_tabs { BrowserTab, css }
import server/scenarios
import ./cast { Actor, Cast, festival, needing }
import ./item { Details, Terms }
import ./items { ItemView }
import ./main { play }

with scenarios, test_tabs

const field = "People needed"
const not_picked = "Pick a name from the list, or clear what you typed."

fn pick(tab: BrowserTab, name: Str) {
  tab.type(field, name)
  tab.click(css("[role=option]", text: name))
}

fn chips(tab: BrowserTab) -> List<Text> {
  ["ann", "bo", "cy"].filter(name => tab.is_visible(css(".chip", showing: name))).map(Text)
}

fn take_off(tab: BrowserTab, name: Str) { tab.click("Remove: {name}") }

fn refusals(tab: BrowserTab) -> List<Text> { tab.texts(css(".needed-field .field-error")) }

test "a new item is refused until the name that was typed has been picked" {
  play(() => {
    Cast { ann, bo, .. } = festival()
    _ = ann.plan(30, [bo])
    tab = ann.open("/items")
    tab.click("New item")
    tab.type("Title", "Budget")
    tab.type(field, "cy")
    tab.press("tab")
    tab.click("Add the item")
    expect ann.outline() == " | "
    expect refusals(tab) == [not_picked] and tab.is_focused(field)
    expect (tab.value("Title"), tab.value(field)) == ("Budget", "cy")

    pick(tab, "cy")
    expect refusals(tab).is_empty()
    tab.click("Add the item")
    expect tab.texts(css("tbody td"))[..3] == ["Budget", "ann", "ann and cy"]
    expect ann.outline() == " | Budget:absence"
  })
}

test "an edit and a next step are refused for a name that isn't picked, but not for a space" {
  play(() => {
    Cast { ann, bo, .. } = festival()
    tents = ann.add("Tents", 10)
    tab = ann.open("/items/{tents}")
    tab.click("Edit")
    tab.type(field, "zed")
    tab.click("Save")
    expect refusals(tab) == [not_picked]
    tab.type(field, " ")
    tab.click("Save")
    expect not tab.is_visible("Save") and ann.item(tents).needed.is_empty()

    _ = ann.start(30, [bo])
    ann.record(tents, :continuing)
    tab.visit("/teams/{ann.team_id}")
    tab.click("Next step for Tents")
    tab.type("Minutes needed", "5")
    tab.type(field, "bo")
    tab.click("Save")
    expect refusals(tab) == [not_picked] and ann.slot(tents).next_step is none
    expect (tab.value("Minutes needed"), tab.value(field)) == ("5", "bo")
  })
}

// ## Suggesting the owner

fn go_down_to_cy(tab: BrowserTab) {
  tab.press_in("Owner", "down")
  tab.press("down")
}

fn go_to_bo_and_back(tab: BrowserTab) {
  tab.type("Owner", "bo")
  tab.type("Owner", "ann")
}

// As in "cy needs bo cy".
fn people_of(shown: ItemView?) -> Text {
  ItemView { owner, needed, .. } = shown else never
  "{owner.name} needs {needed.map(person => person.name).join(" ")}"
}

test "an edit doesn't need the owners whom the arrow keys passed on the way" {
  play(() => {
    Cast { ann, bo, cy, .. } = festival()
    (tents, posters) = (ann.add("Tents", 10), ann.add("Posters", 10, needs: [bo]))
    for id in [tents, posters] {
      tab = ann.open("/items/{id}")
      tab.click("Edit")
      go_down_to_cy(tab)
      tab.click("Save")
    }

    expect people_of(ann.item(tents)) == "cy needs cy"
    expect people_of(ann.item(posters)) == "cy needs bo cy"
    _ = ann.plan(30, [cy])
    expect ann.outline() == "Tents | Posters:absence"
  })
}

test "a new item needs its chosen owner, unless they're taken off, and whoever was picked" {
  play(() => {
    ann = festival().ann
    tab = ann.open("/items")
    for way in 0..4 {
      tab.click("New item")
      tab.type("Title", "Tents")
      if way == 1 { pick(tab, "bo") }
      if way == 2 { go_to_bo_and_back(tab) } else { go_down_to_cy(tab) }
      if way == 3 { take_off(tab, "cy") }
      tab.click("Add the item")
    }

    expect ann.client.send(Server.items.list(ann.team_id, :open)).map(it => people_of(it))
      == ["cy needs cy", "cy needs bo cy", "ann needs ann", "cy needs "]
  })
}

test "going back to the first owner changes nothing in an edit, and gives no next step" {
  play(() => {
    Cast { ann, bo, .. } = festival()
    tents = ann.add("Tents", 10)
    tab = ann.open("/items/{tents}")
    tab.click("Edit")
    go_to_bo_and_back(tab)
    tab.click("Save")
    expect not tab.is_visible("Save") and people_of(ann.item(tents)) == "ann needs "

    _ = ann.start(30, [bo])
    ann.record(tents, :continuing)
    tab.visit("/teams/{ann.team_id}")
    tab.click("Next step for Tents")
    go_to_bo_and_back(tab)
    tab.click("Save")
    expect not tab.is_visible("Save") and ann.slot(tents).next_step is none
  })
}

test "a next step that's opened again begins from its own owner and people" {
  play(() => {
    Cast { ann, bo, cy, .. } = festival()
    (tents, _) = (ann.add("Tents", 10), ann.start(30, [bo]))
    ann.record(tents, :continuing)
    ann.set_next_step(tents, was => Terms { ..was, owner_id: bo.id, needed_ids: [cy.id] })
    tab = ann.open()
    tab.click("Next step for Tents")
    for (owner, needed) in [("ann", "ann cy"), ("cy", "cy"), ("bo", "cy")] {
      tab.type("Owner", owner)
      expect chips(tab).join(" ") == needed
    }
  })
}

test "a suggestion goes if someone else's owner is taken, and stays if they have made it needed" {
  play(() => {
    Cast { ann, bo, cy, .. } = festival()
    (tents, posters) = (ann.add("Tents", 10), ann.add("Posters", 10))
    (tents_tab, posters_tab) = (ann.open("/items/{tents}"), ann.open("/items/{posters}"))
    for tab in [tents_tab, posters_tab] {
      tab.click("Edit")
      tab.type("Owner", "bo")
    }

    ann.revise(tents, was => Details { ..was, owner_id: cy.id })
    ann.revise(posters, was => needing(was, [bo]))
    scenarios.wait(5s)
    tents_tab.click("Save")
    tents_tab.click("Use theirs")
    expect chips(tents_tab).is_empty()
    posters_tab.type("Owner", "cy")
    expect chips(posters_tab) == ["bo", "cy"]
  })
}

test "someone else's edit changes neither the owner that a form began with nor its suggestion" {
  play(() => {
    Cast { ann, bo, cy, .. } = festival()
    (tents, posters) = (ann.add("Tents", 10), ann.add("Posters", 10, needs: [bo]))
    (tents_tab, posters_tab) = (ann.open("/items/{tents}"), ann.open("/items/{posters}"))
    for tab in [tents_tab, posters_tab] { tab.click("Edit") }
    take_off(posters_tab, "bo")
    posters_tab.type("Owner", "bo")
    ann.revise(tents, was => Details { ..was, owner_id: cy.id })
    ann.revise(posters, was => Details { ..was, minutes: 15 })
    _ = ann.recruit("di")
    scenarios.wait(5s)

    tents_tab.type("Owner", "ann")
    expect chips(tents_tab).is_empty()
    tents_tab.type("Owner", "cy")
    expect chips(tents_tab) == ["cy"]
    expect chips(posters_tab) == ["bo"]
    posters_tab.type("Owner", "cy")
    expect chips(posters_tab) == ["cy"]
  })
}

// ## Any steps, on any of the forms

type Form = new_item | item_edit | next_step

// Opens a form whose owner is ann. Unless it's for a new item, it begins by needing `needs`.
fn open_form(ann: Actor, form: Form, needs: [Actor]) -> BrowserTab {
  if form is :new_item {
    tab = ann.open("/items")
    tab.click("New item")
    tab.type("Title", "Tents")
    return tab
  }

  tents = ann.add("Tents", 10, needs: needs)
  if form is :next_step {
    _ = ann.start(30, needs)
    ann.record(tents, :continuing)
  }

  tab = ann.open(if form is :next_step { "" } else { "/items/{tents}" })
  tab.click(if form is :next_step { "Next step for Tents" } else { "Edit" })
  tab
}

// The item as its form left it, which for a next step is after the close.
fn saved_by(ann: Actor, form: Form) -> ItemView? {
  if form is :next_step { ann.close() }
  ann.client.send(Server.items.list(ann.team_id, :open)).first()
}

table Typing | text: Str   | counts: Bool {
  nothing    | ""          | false
  spaces     | " \u{3000}" | false
  a_letter   | "b"         | true
  a_name     | "cy"        | true
  padded     | " ann "     | true
  a_stranger | "zed"       | true
}

type Name = ann | bo | cy
type Entry = typing(Typing) | toggle(Name) | tab_out
type Entries = List<Entry> where it.size <= 5

test "a form saves exactly the people that it shows, or else keeps all that was entered" (
  form: Form,
  entries: Entries,
) {
  set_time_limit(2m)
  play(() => {
    Cast { ann, bo, .. } = festival()
    tab = open_form(ann, form, [bo])
    tab.type("Minutes needed", "5")
    for entry in entries {
      match entry {
        :typing(typing) => tab.type(field, typing.text)
        :toggle(who) => if chips(tab).has(who.name) {
          take_off(tab, who.name)
        } else {
          pick(tab, who.name)
        }
        :tab_out => tab.press_in(field, "tab")
      }
    }

    (shown, typed) = (chips(tab), tab.value(field))
    tab.press_in("Minutes needed", "enter")
    if Typing.all.any(typing => typing.counts and typing.text == typed) {
      expect refusals(tab) == [not_picked]
      expect (chips(tab), tab.value(field), tab.value("Minutes needed")) == (shown, typed, "5")
      expect saved_by(ann, form)?.details.minutes != 5
    } else {
      saved = saved_by(ann, form) else never
      expect (saved.needed.map(person => person.name), saved.details.minutes) == (shown, 5)
    }
  })
}

type Choice = choose_owner(Name) | toggle(Name)
type Choices = List<Choice> where 6 <= it.size <= 16

test "a form needs those who were asked for, and nobody else but the owner who is chosen now" (
  form: Form,
  needs_ann: Bool,
  choices: Choices,
) {
  set_time_limit(2m)
  play(() => {
    Cast { ann, bo, .. } = festival()
    tab = open_form(ann, form, if needs_ann { [ann, bo] } else { [bo] })
    var asked_for = Set<Name>(), owner = Name.ann, is_suggested = form is :new_item
    if form is not :new_item { asked_for.add(:bo) }
    if form is not :new_item and needs_ann { asked_for.add(:ann) }
    for choice in choices {
      match choice {
        :choose_owner(who) => if who != owner {
          tab.type("Owner", who.name)
          (owner, is_suggested) = (who, form is :new_item or who is not :ann)
        }
        :toggle(who) if chips(tab).has(who.name) => {
          take_off(tab, who.name)
          _ = asked_for.swap_remove(who)
          if who == owner { is_suggested = false }
        }
        :toggle(who) => {
          pick(tab, who.name)
          asked_for.add(who)
        }
      }

      needed = Name.all.filter(who => asked_for.has(who) or (is_suggested and who == owner))
      expect chips(tab) == needed.map(who => Text(who.name))
    }

    shown = chips(tab)
    tab.press_in("Minutes needed", "enter")
    expect people_of(saved_by(ann, form)) == "{owner.name} needs {shown.join(" ")}"
  })
}
