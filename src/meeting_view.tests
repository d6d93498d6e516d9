import test_tabs { css }
import server/scenarios { becomes_true }
import ./cast { Cast, festival, needing }
import ./dates { march }
import ./item { Details }
import ./items
import ./main { play }

with scenarios

const mark = "Changed since the agenda was built"

test "a left-out item that's edited is marked until the agenda is built again" with test_tabs {
  play(() => {
    Cast { ann, bo, cy, .. } = festival()
    (_, budget, _) = (ann.add("Tents", 10), ann.add("Budget", 10, needs: [cy]), ann.start(30, [bo]))
    ann.revise(budget, was => Details { ..was, notes: "Ask Di." })
    (tab, bos_tab) = (ann.open(), bo.open())
    expect not tab.is_visible(mark)

    ann.revise(budget, was => needing(was, []))
    expect ann.outline() == "Tents | Budget:absence"
    expect becomes_true(5s, () => tab.is_visible(mark) and bos_tab.is_visible(mark))

    tab.click("Update the agenda")
    expect tab.texts(css(".agenda a")) == ["Tents", "Budget"] and not tab.is_visible(mark)
  })
}

// Each has few values, so that a run often changes something back.
type Needs = bo | bo_and_cy | cy_and_bo
type Change = needs(Needs) | minutes(Bool) | due(Bool) | the_rest | withdraw | reopen | build
type Changes = List<Change> where it.size <= 8

// What an agenda goes by. Of a withdrawn item, that's only that it's withdrawn.
fn facts_of(shown: items.ItemView) -> Text {
  if shown.status is :withdrawn { return "withdrawn" }
  "{shown.needed.size} people, {shown.details.minutes} min, due {shown.details.due}"
}

test "a left-out item is marked exactly while it differs from what the agenda went by" (
  changes: Changes,
) with test_tabs {
  set_time_limit(2m)
  play(() => {
    Cast { ann, bo, cy, .. } = festival()
    (budget, id) = (ann.add("Budget", 10, needs: [bo, cy]), ann.start(30, []))
    tab = ann.open()
    var gone_by = facts_of(ann.item(budget))
    for change in changes {
      if change is not :build { ann.reopen(budget) }

      match change {
        :needs(:bo) => ann.revise(budget, was => needing(was, [bo]))
        :needs(:bo_and_cy) => ann.revise(budget, was => needing(was, [bo, cy]))
        :needs(:cy_and_bo) => ann.revise(budget, was => needing(was, [cy, bo]))
        :minutes(is_more) =>
          ann.revise(budget, was => Details { ..was, minutes: 10 + Int(is_more) })
        :due(is_later) =>
          ann.revise(budget, was => Details { ..was, due: march(10 + Int(is_later)) })
        :the_rest =>
          ann.revise(budget, was => Details { ..was, title: "Money", notes: "?", owner_id: bo.id })
        :withdraw => ann.withdraw(budget)
        :reopen => {}
        :build => {
          tab.click("Update the agenda")
          gone_by = facts_of(ann.item(budget))
        }
      }

      scenarios.wait(5s)
      expect tab.is_visible(mark) == (facts_of(ann.item(budget)) != gone_by)
    }

    // The record keeps what the agenda went by, without the mark.
    listed = tab.texts(css(".left-out a, .about, .reason, .length"))
    tab.click("Close meeting")
    tab.click("Close it")
    expect tab.address().ends_with("/past/{id}") and not tab.is_visible(mark)
    expect tab.texts(css(".left-out a, .about, .reason, .length")) == listed
  })
}
