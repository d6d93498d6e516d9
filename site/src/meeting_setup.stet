// What the chair tells the agenda: who is in the room, and how long they have.
import avatar { Avatar }
import editing { Draft }
import ../../src/meeting { Timing }
import ../../src/meeting_view { Attendee, MeetingView }
import ../../src/meetings
import ./item_parts { name_of }
import ./layout { Field }
import ./wall_clock

pub view PlanForm(team_id: Text) {
  var draft = Draft<Timing>.blank().preset((edit new) => {
    new.date.set(wall_clock.today)
    new.length.set(45)
  })

  <form
    class="inline-form"
    edits={edit @draft}
    key={team_id}
    on.submit={_ = await Server.meetings.plan(team_id, form)}
  >
    <TimingFields draft={edit @draft}/>
    <button class="primary">"Plan the meeting"</button>
  </form>
}

pub view TimingCard(shown: MeetingView) {
  var draft = Draft.of(shown.timing)

  <form
    class="card timing"
    edits={edit @draft}
    key={shown.id}
    on.submit={await Server.meetings.set_timing(shown.team_id, shown.id, form)}
  >
    <h2>"When, and how long"</h2>
    <div class="field-row"><TimingFields draft={edit @draft}/></div>
    <button>"Update the agenda"</button>
  </form>
}

view TimingFields(edit draft: Draft<Timing>) {
  <Field label="Date" type="date" value={edit @draft.date} required/>
  <Field label="Length in minutes" type="number" value={edit @draft.length} required/>
}

pub view AttendanceCard(shown: MeetingView, may_tick: Bool) {
  live absent_ids = shown.attendees.filter(it => not it.is_present).map(it => it.person.id)

  <div class="card stack attendance">
    <div class="row">
      <h2>"In the room"</h2>
      <p class="end muted head-count">
        <strong>{shown.attendees.size - @absent_ids.size}</strong>" of {shown.attendees.size}"
      </p>
    </div>
    <ul>
      for attendee in shown.attendees key attendee.person.id {
        <li class.away={not attendee.is_present}>
          if may_tick {
            <label class="attendee">
              <PresentBox shown={shown} attendee={attendee}/><AttendeeName attendee={attendee}/>
            </label>
          } else {
            <div class="attendee">
              <AttendeeName attendee={attendee}/>
              if not attendee.is_present { <span class="badge">"Absent"</span> }
            </div>
          }
        </li>
      }
    </ul>
    if may_tick {
      <button
        disabled={@absent_ids.is_empty()}
        on.click={Server.meetings.set_present(shown.team_id, shown.id, @absent_ids, true)}
      >
        "Tick everyone"
      </button>
    }
  </div>
}

// A tick shows at once, and goes back if the server refuses it.
view PresentBox(shown: MeetingView, attendee: Attendee) {
  live id = attendee.person.id
  live unsaved = Server.meetings.set_present.pending.filter(call => call.args.person_ids.has(@id))

  <input
    type="checkbox"
    aria-label="{attendee.person.name} is present"
    checked={@unsaved.last()?.args.is_present else attendee.is_present}
    on.change={Server.meetings.set_present(shown.team_id, shown.id, [@id], checked)}
  />
}

view AttendeeName(attendee: Attendee) {
  <Avatar name={attendee.person.name}/>
  <span class="who">
    {name_of(attendee.person)}
    if attendee.needed_for > 0 {
      " " <small>"Needed for {attendee.needed_for.with_noun("item", "items")}"</small>
    }
  </span>
}
