// A team's people, and those who are asking to join it.
import avatar { Avatar }
import browser
import ../../src/requests { Applicant }
import ../../src/roster { Teammate }
import ../../src/teams { TeamView }
import ./copying { copy_to_clipboard }
import ./layout { Field }
import ./team_controls { MemberMenu, YourPartCard }
import ./team_layout { TeamLayout }

view MembersScreen(team_id: Text) at "/teams/{team_id}/members" in TeamLayout {
  live team = await Server.teams.one(team_id)
  live applicants = await Server.requests.waiting(team_id)

  <title>"Team · {@team.name}"</title>
  <header>
    <hgroup><h1>"The team"</h1><p>{@team.members.size.with_noun("member", "members")}</p></hgroup>
  </header>
  <div class="with-aside">
    <div class="stack">
      if not @applicants.is_empty() {
        <div class="card stack applicants">
          <h2>"Asking to join"</h2>
          <ul class="list">
            for applicant in @applicants { <ApplicantRow team_id={team_id} applicant={applicant}/> }
          </ul>
        </div>
      }
      <div class="card">
        <ul class="list members">
          for person in @team.members { <MemberRow team={@team} person={person}/> }
        </ul>
      </div>
    </div>
    <aside class="stack">
      <InviteCard team_id={team_id}/>
      <YourPartCard team={@team}/>
    </aside>
  </div>
}

view ApplicantRow(team_id: Text, applicant: Applicant) {
  <li>
    <Avatar name={applicant.name}/>
    <div>{applicant.name}<small>{applicant.email}</small></div>
    <button
      class="ghost"
      aria-label="Decline {applicant.name}"
      on.click={await Server.requests.decline(team_id, applicant.id)}
    >
      "Decline"
    </button>
    <button
      class="primary"
      aria-label="Let in {applicant.name}"
      on.click={await Server.requests.let_in(team_id, applicant.id)}
    >
      "Let in"
    </button>
  </li>
}

view MemberRow(team: TeamView, person: Teammate) {
  <li>
    <Avatar name={person.name}/>
    <div>
      <span class="row member">
        <span>
          {person.name} if person.id == team.my_id { <span class="muted">" (you)"</span> }
        </span>
        if person.id == team.chair.id { " " <span class="badge primary">"Chair"</span> }
        if team.deputy_id == person.id { " " <span class="badge">"Deputy"</span> }
      </span>
    </div>
    if team.is_chair and person.id != team.my_id { <MemberMenu team={team} person={person}/> }
  </li>
}

view InviteCard(team_id: Text) {
  var origin = ""
  live link = "{@origin}/join/{team_id}"

  // The server draws this screen first, and has no browser to ask.
  task read_origin { @origin = browser.window.origin }

  <div class="card stack">
    <h2>"Invite people"</h2>
    <p class="muted">
      "Anyone with this link can ask to join. They see nothing until the chair lets them in."
    </p>
    <div class="inline-form">
      <Field label="The team's link" value={@link} readonly/>
      <button on.click={await copy_to_clipboard(@link, "link")}>"Copy"</button>
    </div>
  </div>
}
