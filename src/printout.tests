// What a printed meeting says. test/printout.py checks that it's legible with no backgrounds.
import test_tabs { BrowserTab, css }
import server/scenarios
import ./cast { Cast, festival }
import ./main { play }

with scenarios, test_tabs

// For each row, those of the words that it shows, in any element.
fn words_by_row(tab: BrowserTab, rows: Str, words: [Str]) -> List<Text> {
  tab.texts(css(rows)).map(row => words.filter(word => row.contains(word)).join(" "))
}

fn outcomes_on(tab: BrowserTab) -> List<Text> {
  words_by_row(tab, ".agenda .topics > li", ["Finished", "Continuing"])
}

fn attendance_on(tab: BrowserTab) -> List<Text> {
  words_by_row(tab, ".attendance li", ["Present", "Left early", "Absent"])
}

test "the chair's printout gives the recorded outcomes and who is present, and her screen stays" {
  play(() => {
    Cast { ann, bo, .. } = festival()
    (tents, budget, _) = (ann.add("Tents", 10), ann.add("Budget", 10), ann.add("Posters", 10))
    _ = ann.start(30, [bo])
    ann.record(tents, :finished)
    ann.record(budget, :continuing)
    tab = ann.open()
    tab.set_printing(true)
    expect outcomes_on(tab) == ["Finished", "Continuing", ""]
    expect attendance_on(tab) == ["Present", "Present", "Absent"]

    tab.set_printing(false)
    expect tab.texts(css(".outcome-controls [aria-pressed]")).size == 6
    expect not tab.is_visible(css(".outcome"))
    expect attendance_on(tab) == ["", "", ""] and tab.is_checked("bo is present")
  })
}
