// The teams that someone is in, and a form to start another.
import router
import ../../src/teams { TeamSummary }
import ./item_parts { DueDate, short_date }
import ./layout { Field, HomeLayout }

view HomeScreen() at "/" in HomeLayout {
  live my_teams = await Server.teams.mine()

  <title>"Your teams"</title>
  <h1>"Your teams"</h1>
  if @my_teams.is_empty() {
    <p class="empty">
      "You aren't in a team yet. Ask your chair for its link, or start one below."
    </p>
  } else {
    <div class="team-cards">
      for team in @my_teams { <TeamCard team={team}/> }
    </div>
  }
  <section>
    <hgroup>
      <h2>"Start a team"</h2>
      <p>"You'll be its chair, who lets people in and runs its meetings."</p>
    </hgroup>
    <form
      class="inline-form"
      on.submit={
        id = await Server.teams.create(form)
        router.push("/teams/{id}")
      }
    >
      <Field label="Team name" name="name" required autocomplete="off"/>
      <button class="primary">"Start the team"</button>
    </form>
  </section>
}

view TeamCard(team: TeamSummary) {
  live chair = if team.is_chair { "You're the chair" } else { "Chaired by {team.chair}" }

  <div class="card stack team-card">
    <div class="row">
      <hgroup>
        <h2><a href="/teams/{team.id}">{team.name}</a></h2>
        <p>"{team.member_count.with_noun("member", "members")} · {@chair}"</p>
      </hgroup>
      <a class="button end" href="/teams/{team.id}">
        if team.next_meeting is some(day) {
          "Agenda for {short_date(day)}"
        } else {
          "Open the team"
        }
      </a>
    </div>
    if team.my_items.is_empty() {
      <p class="muted">"You own no open items here."</p>
    } else {
      <ul class="list" aria-label="Your items">
        for item in team.my_items {
          <li>
            <div><a href="/teams/{team.id}/items/{item.id}">{item.title}</a></div>
            <small class="muted">"Yours, due "<DueDate due={item.due} is_open={true}/></small>
          </li>
        }
      </ul>
    }
  </div>
}
