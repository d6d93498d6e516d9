// Members who have the same name, and so can only be told apart by their order.
import test_tabs { css }
import server/scenarios { kill, start }
import ./cast { Cast, festival }
import ./main { play }
import ./running

with scenarios

// The box in a row of the room, counting from 1.
fn box(row: Int) -> Text { css(".attendance li:nth-child({row}) input") }

test "the lower sam's box ticks and unticks the lower sam" with test_tabs {
  play(() => {
    Cast { team_id, ann, bo, .. } = festival()
    (upper, lower) = (ann.recruit("sam1", called: "sam"), ann.recruit("sam2", called: "sam"))
    _ = (ann.add("Tents", 10, needs: [upper]), ann.add("Posters", 10, needs: [lower]))
    id = ann.plan(30, [bo])
    tab = ann.open()
    for stage in 0..3 {
      if stage == 1 { ann.client.send(Server.running.start(team_id, id)) }
      if stage == 2 {
        kill()
        start([])
      }

      tab.reload()
      tab.click(box(5))
      expect not tab.is_checked(box(4)) and tab.is_checked(box(5))
      expect tab.texts(css(".agenda a")) == ["Posters"]
      tab.click(box(5))
      expect not tab.is_checked(box(4)) and not tab.is_checked(box(5))
      expect ann.outline() == " | Tents:absence Posters:absence"
    }
  })
}
