// What the chair tells the agenda: who is in the room, and how long they have.
import avatar { Avatar }
import calls
import editing { Draft }
import form_state
import ../../src/meeting_parts { Timing }
import ../../src/meeting_view { Attendance, Attendee, MeetingView }
import ../../src/meetings
import ./item_parts { name_of }
import ./layout { Field }
import ./wall_clock

pub view PlanForm(team_id: Text) {
  var draft = Draft<Timing>.blank().preset((edit new) => {
    new.date.set(wall_clock.today)
    new.length.set(45)
  })

  <form
    class="inline-form"
    edits={edit @draft}
    key={team_id}
    on.submit={_ = await Server.meetings.plan(team_id, form)}
  >
    <TimingFields draft={edit @draft}/>
    <button class="primary">"Plan the meeting"</button>
  </form>
}

pub view TimingCard(shown: MeetingView) {
  var draft = Draft.of(shown.timing)

  <form
    id="timing"
    class="card timing"
    edits={edit @draft}
    key={shown.id}
    on.submit={await Server.meetings.set_timing(shown.team_id, shown.id, form)}
  >
    <h2>"When, and how long"</h2>
    <div class="field-row"><TimingFields draft={edit @draft}/></div>
    <button>"Update the agenda"</button>
  </form>
}

// Starting and closing go by what's saved, so the card mustn't show anything else.
pub fn check_timing_is_saved() {
  if form_state.is_dirty("timing") {
    fail calls.invalid("The date or length has an unsaved change. Update the agenda first.")
  }
}

view TimingFields(edit draft: Draft<Timing>) {
  <Field label="Date" type="date" value={edit @draft.date} required/>
  <Field label="Length in minutes" type="number" value={edit @draft.length} required/>
}

pub table attendance_label(attendance: Attendance) -> Str {
  :present    => "Present"
  :left_early => "Left early"
  :absent     => "Absent"
}

pub view AttendanceCard(shown: MeetingView, may_tick: Bool) {
  live away = shown.attendees.filter(it => it.attendance is not :present)
  live tickable_ids = @away.filter(it => not it.person.has_left).map(it => it.person.id)

  <div class="card stack attendance">
    <div class="row">
      <h2>"In the room"</h2>
      <p class="end muted head-count">
        <strong>{shown.attendees.size - @away.size}</strong>" of {shown.attendees.size}"
      </p>
    </div>
    <ul>
      for attendee in shown.attendees key attendee.person.id {
        <li class.away={attendee.attendance is not :present}>
          if may_tick {
            <label class="attendee">
              <PresentBox shown={shown} attendee={attendee}/><AttendeeName attendee={attendee}/>
              <AttendanceBadge
                attendee={attendee}
                is_on_screen={attendee.attendance is :left_early}
              />
            </label>
          } else {
            <div class="attendee">
              <AttendeeName attendee={attendee}/>
              <AttendanceBadge
                attendee={attendee}
                is_on_screen={attendee.attendance is not :present}
              />
            </div>
          }
        </li>
      }
    </ul>
    if may_tick {
      <button
        disabled={@tickable_ids.is_empty()}
        on.click={Server.meetings.set_present(shown.team_id, shown.id, @tickable_ids, true)}
      >
        "Tick everyone"
      </button>
    }
  </div>
}

// A tick shows at once, and goes back if the server refuses it.
view PresentBox(shown: MeetingView, attendee: Attendee) {
  live id = attendee.person.id
  live unsaved = Server.meetings.set_present.pending.filter(call => call.args.person_ids.has(@id))

  <input
    type="checkbox"
    aria-label="{attendee.person.name} is present"
    checked={@unsaved.last()?.args.is_present else (attendee.attendance is :present)}
    on.change={Server.meetings.set_present(shown.team_id, shown.id, [@id], checked)}
  />
}

view AttendeeName(attendee: Attendee) {
  <Avatar name={attendee.person.name}/>
  <span class="who">
    {name_of(attendee.person)}
    if attendee.needed_for > 0 {
      " " <small>"Needed for {attendee.needed_for.with_noun("item", "items")}"</small>
    }
  </span>
}

// A printout has no boxes, so it gives everyone's attendance in words.
view AttendanceBadge(attendee: Attendee, is_on_screen: Bool) {
  <span class="badge" class.print-only={not is_on_screen}>
    {attendance_label(attendee.attendance)}
  </span>
}
