// A team's first screen, which shows the meeting that it has open.
import locale
import ../../src/items
import ../../src/meeting_view { MeetingView }
import ../../src/meetings
import ../../src/teams { TeamView }
import ./agenda_views { AgendaCard, OffAgendaCards }
import ./item_forms { NewItemButton, NewItemDialog }
import ./meeting_buttons { ChairButtons }
import ./meeting_setup { AttendanceCard, PlanForm, TimingCard }
import ./share_menu { ShareMenu }
import ./team_layout { TeamLayout }
import ./wall_clock

view MeetingScreen(team_id: Text) at "/teams/{team_id}" in TeamLayout {
  live team = await Server.teams.one(team_id)
  live current = await Server.meetings.current(team_id)
  var is_adding = false

  <title>"Meeting · {@team.name}"</title>
  if @current is some(meeting) {
    <OpenMeeting team={@team} meeting={meeting} key={meeting.id} on.add={@is_adding = true}/>
  } else {
    <NoMeeting team={@team} on.add={@is_adding = true}/>
  }
  if @is_adding {
    <NewItemDialog team={@team} on.close={@is_adding = false}/>
  }
}

view NoMeeting(team: TeamView, on.add) {
  <header>
    <hgroup>
      <h1>"No meeting is planned"</h1>
      <p>"{team.open_item_count.with_noun("item is", "items are")} waiting for the next one."</p>
    </hgroup>
    <NewItemButton on.click={on.add()}/>
  </header>
  if team.is_chair {
    <div class="card stack"><h2>"The next meeting"</h2><PlanForm team_id={team.id}/></div>
  } else {
    <p class="empty">"The agenda will appear here when {team.chair.name} plans a meeting."</p>
  }
  <ol class="how-it-works">
    <li>
      <span class="place">"1"</span>
      <p>
        <a href="/teams/{team.id}/members">"Invite the team."</a>
        " Everyone adds their items, with the people and the minutes that each one needs."
      </p>
    </li>
    <li>
      <span class="place">"2"</span>
      <p>
        "The chair ticks who is in the room. The agenda fills the time, starting with whatever has been passed over most since it was last discussed."
      </p>
    </li>
    <li>
      <span class="place">"3"</span>
      <p>
        "The chair records each item as finished or continuing. Those left out move up the queue."
      </p>
    </li>
  </ol>
}

view OpenMeeting(team: TeamView, meeting: MeetingView, on.add) {
  // This device's clock may be a little behind the server's.
  live minutes_gone = meeting.started_at.map(at => max(0, (wall_clock.now - at).ms() / 60_000))
  live is_chairing = team.is_chair and meeting.started_at is not none

  <header>
    <hgroup>
      <h1>{locale.date(meeting.timing.date, :full)}</h1>
      <p class="stage">{stage_text(@minutes_gone, meeting.timing.length)}</p>
    </hgroup>
    <div class="row toolbar">
      <NewItemButton on.click={on.add()}/>
      <ShareMenu meeting={meeting}/>
      if team.is_chair { <ChairButtons meeting={meeting}/> }
    </div>
  </header>
  <div class="with-aside">
    <div class="stack">
      <AgendaCard meeting={meeting} minutes_gone={@minutes_gone} may_record={@is_chairing}/>
      <OffAgendaCards meeting={meeting} may_give_minutes={@is_chairing}/>
    </div>
    <aside class="stack" class.comes-first={team.is_chair and meeting.started_at is none}>
      <AttendanceCard shown={meeting} may_tick={team.is_chair}/>
      if team.is_chair { <TimingCard shown={meeting}/> }
    </aside>
  </div>
}

fn stage_text(minutes_gone: Int?, length: Int) -> Text {
  gone = minutes_gone else return "The agenda follows who is ticked, and every change to the items."
  if gone < length {
    "Under way, with {length - gone} min left."
  } else {
    "The time is up. The chair has yet to close the meeting."
  }
}
