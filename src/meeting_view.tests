import test_tabs { css }
import server/scenarios { becomes_true }
import ./cast { Cast, festival, needing }
import ./item { Details }
import ./main { play }

with scenarios

const mark = "Changed since the agenda was built"

test "a left-out item that's edited is marked until the agenda is built again" with test_tabs {
  play(() => {
    Cast { ann, bo, cy, .. } = festival()
    (_, budget, _) = (ann.add("Tents", 10), ann.add("Budget", 10, needs: [cy]), ann.start(30, [bo]))
    ann.revise(budget, was => Details { ..was, notes: "Ask Di." })
    (tab, bos_tab) = (ann.open(), bo.open())
    expect not tab.is_visible(mark)

    ann.revise(budget, was => needing(was, []))
    expect ann.outline() == "Tents | Budget:absence"
    expect becomes_true(5s, () => tab.is_visible(mark) and bos_tab.is_visible(mark))

    tab.click("Update the agenda")
    expect tab.texts(css(".agenda a")) == ["Tents", "Budget"] and not tab.is_visible(mark)
  })
}
