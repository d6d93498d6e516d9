// The frame around a team's screens.
import icons { Icon }
import router
import ../../src/account
import ../../src/requests
import ../../src/teams
import ./layout { AccountLinks, Layout }

pub view TeamLayout(team_id: Text, children: view()) at "/teams/{team_id}" in Layout {
  live name = await Server.account.my_name()
  live team = await Server.teams.one(team_id)
  live applicants = await Server.requests.waiting(team_id)
  live section: Text = router.segments().get(2) else ""

  task live { await Server.follow_changes() }

  <div class="shell">
    <header>
      <a class="brand" href="/" data-tip="All your teams">
        <Icon name={icons.list_ordered}/><span>{@team.name}</span>
      </a>
      <nav>
        <a href="/teams/{team_id}" aria-current={if @section == "" { "page" }}>
          <Icon name={icons.calendar_clock}/>"Meeting"
        </a>
        <a href="/teams/{team_id}/items" aria-current={if @section == "items" { "page" }}>
          <Icon name={icons.list_checks}/>"Items"
        </a>
        <a href="/teams/{team_id}/past" aria-current={if @section == "past" { "page" }}>
          <Icon name={icons.archive}/>"History"
        </a>
        <a href="/teams/{team_id}/members" aria-current={if @section == "members" { "page" }}>
          <Icon name={icons.users}/>"Team"
          if not @applicants.is_empty() {
            <span class="badge warning">
              {@applicants.size}<span class="sr-only">" asking to join"</span>
            </span>
          }
        </a>
      </nav>
      <AccountLinks name={@name}/>
    </header>
    <main class="flow">children()</main>
  </div>
}
