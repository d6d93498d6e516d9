// The controls that change a team's name, its members and its chair.
import editing { Draft }
import icons { Icon }
import router
import widgets/dialog
import widgets/menus
import ../../src/roster { Teammate }
import ../../src/teams { TeamView }
import ./layout { Field }

// What the chair can do about another member.
pub view MemberMenu(team: TeamView, person: Teammate) {
  action hand_over() {
    skip if running

    detail = "They'll run the meetings from now on, and you'll be their deputy."
    if await dialog.confirm("Make {person.name} the chair?", detail: detail, accept: "Hand over") {
      await Server.roster.hand_over(team.id, person.id)
    }
  }

  action remove() {
    skip if running

    detail = "The items that need them will be left out of meetings until they're edited."
    if await dialog.confirm(
      "Remove {person.name}?",
      detail: detail,
      accept: "Remove",
      is_destructive: true,
    ) {
      await Server.roster.remove(team.id, person.id)
    }
  }

  <menus.Menu class="ghost icon" aria-label="Options for {person.name}">
    view label() { <Icon name={icons.ellipsis}/> }
    if team.deputy_id == person.id {
      <menus.MenuItem on.click={Server.roster.set_deputy(team.id, none)}>
        "Stand down as deputy"
      </menus.MenuItem>
    } else {
      <menus.MenuItem on.click={Server.roster.set_deputy(team.id, person.id)}>
        "Make deputy"
      </menus.MenuItem>
    }
    <menus.MenuItem on.click={hand_over()}>"Make chair"</menus.MenuItem>
    <menus.MenuItem on.click={remove()}>"Remove from the team"</menus.MenuItem>
  </menus.Menu>
}

pub view YourPartCard(team: TeamView) {
  action leave() {
    skip if running

    detail = "To come back, you'll have to ask the chair."
    if await dialog.confirm(
      "Leave {team.name}?",
      detail: detail,
      accept: "Leave",
      is_destructive: true,
    ) {
      await Server.roster.leave(team.id)
      router.push("/")
    }
  }

  <div class="card stack">
    <h2>"Your part"</h2>
    if team.is_chair {
      <p class="muted">
        "You run the meetings. Name a deputy, and they can take the chair when you're away."
      </p>
      <RenameForm team={team}/>
    } else {
      if team.deputy_id == team.my_id {
        <p class="muted">"You're the deputy. If {team.chair.name} is away, you can swap places."</p>
        <button on.click={await Server.roster.take_chair(team.id)}>"Take the chair"</button>
      } else {
        <p class="muted">"You keep action items, and {team.chair.name} runs the meetings."</p>
      }
      <button class="ghost" on.click={leave()}>"Leave the team"</button>
    }
  </div>
}

view RenameForm(team: TeamView) {
  var draft = Draft.of(team.name)

  <form
    class="inline-form"
    edits={edit @draft}
    key={team.id}
    on.submit={await Server.teams.rename(team.id, form)}
  >
    <Field label="Team name" value={edit @draft} required/>
    <button>"Rename"</button>
  </form>
}
