// Where a team's link leads.
import ../../src/requests
import ./layout { HomeLayout }

view JoinScreen(team_id: Text) at "/join/{team_id}" in HomeLayout {
  live invitation = await Server.requests.invitation(team_id)

  <title>"Join {@invitation.team_name}"</title>
  <div class="card stack">
    <h1>{@invitation.team_name}</h1>
    match @invitation.standing {
      :stranger => {
        <p>"The team's chair will see your name and email address, and can let you in."</p>
        <button class="primary" on.click={await Server.requests.ask(team_id)}>"Ask to join"</button>
      }
      :asking => <p role="status">
        "You've asked to join. This page will change when the chair answers."
      </p>
      :member => {
        <p role="status">"You're in this team."</p>
        <a class="button primary" href="/teams/{team_id}">"Go to the team"</a>
      }
    }
  </div>
}
