// What a printed meeting says. test/printout.py checks that it's legible with no backgrounds.
import test_tabs { BrowserTab, css }
import server/scenarios
import ./cast { Cast, festival }
import ./main { play }
import ./meeting_parts { Outcome }

with scenarios, test_tabs

// For each row, those of the words that it shows, in any element.
fn words_by_row(tab: BrowserTab, rows: Str, words: [Str]) -> List<Text> {
  tab.texts(css(rows)).map(row => words.filter(word => row.contains(word)).join(" "))
}

fn outcomes_on(tab: BrowserTab) -> List<Text> {
  words_by_row(tab, ".agenda .topics > li", ["Finished", "Continuing"])
}

fn attendance_on(tab: BrowserTab) -> List<Text> {
  words_by_row(tab, ".attendance li", ["Present", "Left early", "Absent"])
}

test "the chair's printout gives the recorded outcomes and who is present, and her screen stays" {
  play(() => {
    Cast { ann, bo, .. } = festival()
    (tents, budget, _) = (ann.add("Tents", 10), ann.add("Budget", 10), ann.add("Posters", 10))
    _ = ann.start(30, [bo])
    ann.record(tents, :finished)
    ann.record(budget, :continuing)
    tab = ann.open()
    tab.set_printing(true)
    expect outcomes_on(tab) == ["Finished", "Continuing", ""]
    expect attendance_on(tab) == ["Present", "Present", "Absent"]

    tab.set_printing(false)
    expect tab.texts(css(".outcome-controls [aria-pressed]")).size == 6
    expect not tab.is_visible(css(".outcome"))
    expect attendance_on(tab) == ["", "", ""] and tab.is_checked("bo is present")
  })
}

test "anyone's printout gives just what was recorded, during a meeting and after it" {
  play(() => {
    Cast { ann, bo, cy, .. } = festival()
    tents = ann.add("Tents", 10, needs: [bo])
    (budget, _, id) = (ann.add("Budget", 10), ann.add("Posters", 10), ann.start(30, [bo]))
    reader = each(ann, cy)
    tab = reader.open()
    tab.set_printing(true)

    // Budget's outcome is recorded, changed and taken back, and ends as finished.
    ann.record(tents, :continuing)
    ann.set_present(bo, false)
    changes: List<(Outcome?, Text)> = [
      (:finished, "Finished"), (:continuing, "Continuing"), (none, ""), (:finished, "Finished"),
    ]
    for (outcome, word) in changes {
      ann.record(budget, outcome)
      scenarios.wait(5s)
      expect outcomes_on(tab) == ["Continuing", word, ""]
      expect attendance_on(tab) == ["Present", "Left early", "Absent"]
    }

    ann.close()
    tab.visit("/teams/{ann.team_id}/past/{id}")
    expect outcomes_on(tab) == ["Continuing", "Finished"]
    expect attendance_on(tab) == ["Present", "Left early", "Absent"]
  })
}
