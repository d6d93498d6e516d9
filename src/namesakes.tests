// Members who have the same name, and so can only be told apart by their order.
import test_tabs { css }
import server/scenarios { kill, start }
import ./cast { Cast, festival, founder }
import ./main { play }
import ./meeting_view { MeetingView }
import ./records
import ./roster { Teammate }
import ./teams

with scenarios

// The box in a row of the room, counting from 1.
fn box(row: Int) -> Text { css(".attendance li:nth-child({row}) input") }

test "the lower sam's box ticks and unticks the lower sam" with test_tabs {
  play(() => {
    Cast { ann, bo, .. } = festival()
    (upper, lower) = (ann.recruit("sam1", called: "sam"), ann.recruit("sam2", called: "sam"))
    _ = (ann.add("Tents", 10, needs: [upper]), ann.add("Posters", 10, needs: [lower]))
    _ = ann.plan(30, [bo])
    tab = ann.open()
    for stage in 0..3 {
      if stage == 1 { ann.start_planned() }
      if stage == 2 {
        kill()
        start([])
      }

      tab.reload()
      tab.click(box(5))
      expect not tab.is_checked(box(4)) and tab.is_checked(box(5))
      expect tab.texts(css(".agenda a")) == ["Posters"]
      tab.click(box(5))
      expect not tab.is_checked(box(4)) and not tab.is_checked(box(5))
      expect ann.outline() == " | Tents:absence Posters:absence"
    }
  })
}

test "each form lists them as the team's screen does, whichever was needed or ticked first"
    with test_tabs {
  play(() => {
    ann = festival().ann
    (upper, lower) = (ann.recruit("sam1", called: "sam"), ann.recruit("sam2", called: "sam"))
    expect ids_of(ann.client.send(Server.teams.one(ann.team_id)).members)[3..]
      == [upper.id, lower.id]
    sams = each([upper, lower], [lower, upper])
    tents = ann.add("Tents", 10, needs: sams)
    is_next_step = each(false, true)
    if is_next_step {
      _ = ann.start(30, sams)
      ann.record(tents, :continuing)
    }

    tab = ann.open(if is_next_step { "" } else { "/items/{tents}" })
    tab.click(if is_next_step { "Next step for Tents" } else { "Edit" })
    expect tab.attribute(css("dialog option:nth-child(4)"), "value") == upper.id
    tab.click(css(".chip:first-child .chip-remove"))
    tab.click("Save")
    if is_next_step { ann.close() }
    expect ann.item(tents).details.needed_ids == [lower.id]
  })
}

fn ids_of(people: [Teammate]) -> List<Text> { people.map(person => person.id) }

fn room_of(shown: MeetingView) -> List<Text> { shown.attendees.map(it => it.person.id) }

// Names that differ only in case sort as one.
table Name    | text: Str {
  sam         | "sam"
  capital_sam | "Sam"
  ann         | "ann"
}

type Who = Int where 0 <= it < 3
type Step = tick(Who, Bool) | rejoin(Who) | begin | discuss
type Steps = List<Step> where it.size <= 10

test "people are listed in one order everywhere, whatever their names and whoever is ticked" (
  names: [Name; 3],
  steps: Steps,
) {
  play(() => {
    chair = founder("ann", "Festival")
    team_id = chair.team_id
    others = List.filled_by(3, i => chair.recruit("member{i}", called: names[i].text))
    order = ids_of(chair.client.send(Server.teams.one(team_id)).members)
    tents = chair.add("Tents", 10, needs: others.reversed())
    id = chair.plan(30, others)
    for step in steps {
      match step {
        :tick(who, is_present) => chair.set_present(others[who], is_present)
        :rejoin(who) => {
          others[who].leave()
          chair.let_back_in(others[who])
        }
        :begin => chair.start_planned()
        :discuss => if chair.item(tents).is_on_agenda { chair.record(tents, :continuing) }
      }

      expect room_of(chair.meeting()) == order
      expect ids_of(chair.client.send(Server.teams.one(team_id)).members) == order
    }

    expect ids_of(chair.item(tents).needed) == order.filter(other => other != chair.id)
    chair.start_planned()
    chair.close()
    expect room_of(chair.client.send(Server.records.one(team_id, id)).meeting) == order
  })
}
