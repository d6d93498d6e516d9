// Scenes in which "People needed" is filled in, for a new item, an edit and a next step.
import test_tabs { BrowserTab, css }
import server/scenarios
import ./cast { Cast, festival }
import ./main { play }

with scenarios, test_tabs

const field = "People needed"
const not_picked = "Pick a name from the list, or clear what you typed."

fn pick(tab: BrowserTab, name: Str) {
  tab.type(field, name)
  tab.click(css("[role=option]", text: name))
}

fn refusals(tab: BrowserTab) -> List<Text> { tab.texts(css(".needed-field .field-error")) }

test "a new item is refused until the name that was typed has been picked" {
  play(() => {
    Cast { ann, bo, .. } = festival()
    _ = ann.plan(30, [bo])
    tab = ann.open("/items")
    tab.click("New item")
    tab.type("Title", "Budget")
    tab.type(field, "cy")
    tab.press("tab")
    tab.click("Add the item")
    expect ann.outline() == " | "
    expect refusals(tab) == [not_picked] and tab.is_focused(field)
    expect (tab.value("Title"), tab.value(field)) == ("Budget", "cy")

    pick(tab, "cy")
    expect refusals(tab).is_empty()
    tab.click("Add the item")
    expect tab.texts(css("tbody td"))[..3] == ["Budget", "ann", "ann and cy"]
    expect ann.outline() == " | Budget:absence"
  })
}

test "an edit and a next step are refused for a name that isn't picked, but not for a space" {
  play(() => {
    Cast { ann, bo, .. } = festival()
    tents = ann.add("Tents", 10)
    tab = ann.open("/items/{tents}")
    tab.click("Edit")
    tab.type(field, "zed")
    tab.click("Save")
    expect refusals(tab) == [not_picked]
    tab.type(field, " ")
    tab.click("Save")
    expect not tab.is_visible("Save") and ann.item(tents).needed.is_empty()

    _ = ann.start(30, [bo])
    ann.record(tents, :continuing)
    tab.visit("/teams/{ann.team_id}")
    tab.click("Next step for Tents")
    tab.type("Minutes needed", "5")
    tab.type(field, "bo")
    tab.click("Save")
    expect refusals(tab) == [not_picked] and ann.slot(tents).next_step is none
    expect (tab.value("Minutes needed"), tab.value(field)) == ("5", "bo")
  })
}
