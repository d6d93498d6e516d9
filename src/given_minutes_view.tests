// Scenes in which given minutes are entered and read on the page.
import test_tabs { css }
import server/scenarios { wait }
import ./cast { Cast, copied_from, festival }
import ./given_minutes { start_without_budget }
import ./main { play }
import ./running

with scenarios

const times = css(".budget, .topics a, .length")

test "freed time goes to an item that was waiting, and the record keeps both figures"
    with test_tabs {
  play(() => {
    team = festival()
    Cast { ann, bo, .. } = team
    ((tents, posters, budget), id) = (start_without_budget(team), ann.meeting().id)
    tab = bo.open()
    ann.record(tents, :finished)
    ann.give(tents, 5)
    wait(5s)
    expected: List<Text> = [
      "30 of 30 min",
      "Tents",
      "5 min planned 20 0:00–0:05",
      "Posters",
      "10 min 0:05–0:15",
      "Budget",
      "15 min 0:15–0:30",
    ]

    expect tab.texts(times) == expected
    scenarios.kill()
    scenarios.start([])
    for item_id in [posters, budget] { ann.record(item_id, :continuing) }
    ann.close()

    record = bo.open("/past/{id}")
    expect record.texts(times) == expected
    expect copied_from(record)
      .contains("1. Tents (ann, 5 min, planned 20)\n   Finished\n2. Posters (ann, 10 min)\n")
    expect bo.open("/past").texts(css("td"))[1..] == ["2", "30", "1", "2", "0"]
    expect bo.open("/items/{tents}").texts(css("dd"))[3] == "20 min"
    expect bo.item(budget).passed_over == 0
  })
}

test "an item that's left out or put off shows both figures too, and isn't marked" with test_tabs {
  play(() => {
    Cast { ann, bo, .. } = festival()
    (tents, venue) = (ann.add("Tents", 10, needs: [bo]), ann.add("Venue", 10))
    (_, id) = (ann.add("Bands", 45), ann.plan(30, [bo]))
    ann.set_date(8)
    ann.put_off(venue, 8)
    ann.client.send(Server.running.start(ann.team_id, id))
    ann.give(tents, 5)
    ann.give(venue, 15)
    ann.set_present(bo, false)
    ann.set_date(1)
    is_closed = each(false, true)
    if is_closed { ann.close() }

    tab = bo.open(if is_closed { "/past/{id}" } else { "" })
    expect tab.texts(css(".length, .changed"))
      == ["5 min planned 10", "45 min", "15 min planned 10"]
    expect copied_from(tab).ends_with("""
      Left out:
      - Tents (Absent: bo; 5 min, planned 10)
      - Bands (Not enough time)

      Put off:
      - Venue (Put off until March 8, 2027; 15 min, planned 10)

      """)
  })
}
