// A team's first screen, which shows the meeting that it has open.
import locale
import ../../src/items
import ../../src/meeting_view { MeetingView }
import ../../src/meetings
import ../../src/teams { TeamView }
import ./agenda_views { AgendaCard, LeftOutList }
import ./item_forms { NewItemButton }
import ./meeting_setup { AttendanceCard, PlanForm, TimingCard }
import ./team_layout { TeamLayout }

view MeetingScreen(team_id: Text) at "/teams/{team_id}" in TeamLayout {
  live team = await Server.teams.one(team_id)
  live current = await Server.meetings.current(team_id)

  <title>"Meeting · {@team.name}"</title>
  if @current is some(meeting) {
    <OpenMeeting team={@team} meeting={meeting} key={meeting.id}/>
  } else {
    <NoMeeting team={@team}/>
  }
}

view NoMeeting(team: TeamView) {
  <header>
    <hgroup>
      <h1>"No meeting is planned"</h1>
      <p>"{team.open_item_count.with_noun("item is", "items are")} waiting for the next one."</p>
    </hgroup>
    <NewItemButton team={team}/>
  </header>
  if team.is_chair {
    <div class="card stack"><h2>"The next meeting"</h2><PlanForm team_id={team.id}/></div>
  } else {
    <p class="empty">"The agenda will appear here when {team.chair.name} plans a meeting."</p>
  }
  <ol class="how-it-works">
    <li>
      <span class="place">"1"</span>
      <p>
        <a href="/teams/{team.id}/members">"Invite the team."</a>
        " Everyone adds their items, with the people and the minutes that each one needs."
      </p>
    </li>
    <li>
      <span class="place">"2"</span>
      <p>
        "The chair ticks who is in the room. The agenda fills the time, starting with whatever has been passed over most."
      </p>
    </li>
    <li>
      <span class="place">"3"</span>
      <p>
        "The chair records each item as finished or continuing. Those left out move up the queue."
      </p>
    </li>
  </ol>
}

view OpenMeeting(team: TeamView, meeting: MeetingView) {
  <header>
    <hgroup>
      <h1>{locale.date(meeting.timing.date, :full)}</h1>
      <p>"The agenda follows who is ticked, until the meeting starts."</p>
    </hgroup>
    <div class="row"><NewItemButton team={team}/></div>
  </header>
  <div class="with-aside">
    <div class="stack">
      <AgendaCard meeting={meeting}/>
      <LeftOutList meeting={meeting}/>
    </div>
    <aside class="stack">
      <AttendanceCard shown={meeting} may_tick={team.is_chair}/>
      if team.is_chair { <TimingCard shown={meeting}/> }
    </aside>
  </div>
}
