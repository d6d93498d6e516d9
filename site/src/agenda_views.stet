// An agenda, and the items that it leaves out or puts off.
import icons { Icon }
import locale
import ../../src/meeting_view { MeetingView, OffAgendaView, Slot, TopicView }
import ./item_parts { DueDate, Faces, Note, name_of, names_of }
import ./minutes_button { MinutesButton }
import ./next_steps { NextStep }
import ./outcome_controls { OutcomeBadge, OutcomeControls }

// `minutes_gone` is none unless the meeting is under way.
pub view AgendaCard(meeting: MeetingView, minutes_gone: Int? = none, may_record: Bool = false) {
  <div class="card stack agenda">
    <div class="row">
      <h2>"Agenda"</h2>
      <p class="end muted budget">
        <strong>{meeting.minutes_used}</strong>" of {meeting.timing.length} min"
      </p>
    </div>
    <TimeBar meeting={meeting} minutes_gone={minutes_gone}/>
    if meeting.slots.is_empty() {
      <p class="empty">
        if meeting.is_closed {
          "Nothing was discussed."
        } else {
          {why_empty(not meeting.left_out.is_empty(), not meeting.put_off.is_empty())}
        }
      </p>
    } else {
      <ol class="topics">
        for slot in meeting.slots key slot.topic.id {
          <SlotRow meeting={meeting} slot={slot} may_record={may_record}/>
        }
      </ol>
    }
  </div>
}

table why_empty(has_left_out: Bool, has_put_off: Bool) -> Str {
  false | false => "There are no open items to discuss."
  false | true  => "Every item has been put off."
  true  | false => "No item has both its people and enough time."
  true  | true  => "Apart from those put off, no item has both its people and enough time."
}

view SlotRow(meeting: MeetingView, slot: Slot, may_record: Bool) {
  <li class.discussed={is_faded(meeting, slot)}>
    <span class="place">{slot.place}</span>
    <div class="topic"><TopicHeading meeting={meeting} topic={slot.topic}/></div>
    <Faces people={slot.topic.needed}/>
    <p class="length"><TopicMinutes topic={slot.topic}/>" "<small>{time_span(slot)}</small></p>
    <Note text={slot.note}/>
    if may_record { <OutcomeControls shown={meeting} slot={slot}/> }
    if slot.outcome is some(outcome) {
      <OutcomeBadge outcome={outcome} class.print-only={may_record}/>
    }
    if slot.next_step is some(step) { <NextStep step={step}/> }
  </li>
}

// During a meeting, what has been discussed fades, so that what's still to come stands out.
fn is_faded(meeting: MeetingView, slot: Slot) -> Bool {
  slot.outcome is not none and not meeting.is_closed
}

// Gives the hours and minutes from the meeting's start, as in "0:50–1:05".
fn time_span(slot: Slot) -> Text {
  [slot.start, slot.start + slot.topic.minutes]
    .map(at => "{at / 60}:{(at % 60).zero_pad(2)}")
    .join("–")
}

// The meeting's length, drawn to scale. The list below says the same in words.
view TimeBar(meeting: MeetingView, minutes_gone: Int?) {
  <div class="time-bar" aria-hidden="true">
    for slot in meeting.slots key slot.topic.id {
      <span
        class.discussed={is_faded(meeting, slot)}
        style.width="{percent_of(meeting, slot.topic.minutes)}%"
        data-tip={slot.topic.title}
      >
        {slot.place}
      </span>
    }
    if minutes_gone is some(gone) and gone < meeting.timing.length {
      <div class="now" style.left="{percent_of(meeting, gone)}%"></div>
    }
  </div>
}

fn percent_of(meeting: MeetingView, minutes: Int) -> F64 {
  100.0 * F64(minutes) / F64(meeting.timing.length)
}

pub view OffAgendaCards(meeting: MeetingView, may_give_minutes: Bool = false) {
  <OffAgendaCard
    class="left-out"
    meeting={meeting}
    rows={meeting.left_out}
    may_give_minutes={may_give_minutes}
  >
    <h2>"Left out"</h2>
    <p>
      "Each time an item is passed over, it moves up the queue. Its count runs from when it was last discussed."
    </p>
  </OffAgendaCard>
  <OffAgendaCard class="put-off" meeting={meeting} rows={meeting.put_off}>
    <h2>"Put off"</h2>
    <p>"An item isn't passed over before its date, so its count stays as it is."</p>
  </OffAgendaCard>
}

// Its children are its heading.
view OffAgendaCard(
  meeting: MeetingView,
  rows: List<OffAgendaView>,
  may_give_minutes: Bool = false,
  children: view(),
  ...div,
) {
  if not rows.is_empty() {
    <div class="card stack" ...>
      <hgroup>children()</hgroup>
      <ul class="topics">
        for row in rows key row.topic.id {
          <OffAgendaRow meeting={meeting} row={row} may_give_minutes={may_give_minutes}/>
        }
      </ul>
    </div>
  }
}

view OffAgendaRow(meeting: MeetingView, row: OffAgendaView, may_give_minutes: Bool) {
  is_left_out = row.reason is not none

  <li>
    <span class="place">
      <Icon
        name={match row.reason {
          some(:absence) => icons.user_x
          some(:no_time | :not_reached) => icons.hourglass
          some(:withdrawn) => icons.archive
          none => icons.calendar_clock
        }}
      />
    </span>
    <div class="topic">
      <TopicHeading meeting={meeting} topic={row.topic}/>
      <p class="reason" class.warning={is_left_out}>{why_off_agenda(row)}</p>
      if row.has_changed { <p class="changed">"Changed since the agenda was built"</p> }
    </div>
    <Faces people={row.topic.needed} missing={if is_left_out { row.topic.missing } else { [] }}/>
    <p class="length"><TopicMinutes topic={row.topic}/></p>
    <Note text={row.note}/>
    if may_give_minutes and row.reason is some(:no_time) {
      <MinutesButton shown={meeting} topic={row.topic}/>
    }
  </li>
}

pub fn why_off_agenda(row: OffAgendaView) -> Text {
  match row.reason {
    some(:absence) => "Absent: {names_of(row.topic.missing)}"
    some(:no_time) => "Not enough time"
    some(:not_reached) => "Not reached before the meeting closed"
    some(:withdrawn) => "Withdrawn during the meeting"
    none => "Put off until {locale.date(row.until else never, :long)}"
  }
}

view TopicMinutes(topic: TopicView) {
  "{topic.minutes} min"
  if topic.planned is some(own) { " " <small class="planned">"planned {own}"</small> }
}

view TopicHeading(meeting: MeetingView, topic: TopicView) {
  <a href="/teams/{meeting.team_id}/items/{topic.id}">{topic.title}</a>
  <p class="about muted">
    "{name_of(topic.owner)} · Due "
    <DueDate due={topic.due} is_open={not meeting.is_closed}/>
    if topic.passed_over > 0 { " · " <strong>"Passed over {topic.passed_over}×"</strong> }
  </p>
}
