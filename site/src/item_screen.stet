// One action item.
import calls
import icons { Icon }
import locale
import ../../src/agenda { Reason }
import ../../src/items { ItemState, ItemView }
import ../../src/records { Appearance }
import ../../src/teams { TeamView }
import ./item_forms { EditItemDialog }
import ./item_parts { DueDate, Note, name_of, names_of, short_date }
import ./items_screen { status_label }
import ./next_steps { NextStep }
import ./outcome_controls { OutcomeBadge }
import ./team_layout { TeamLayout }

view ItemScreen(team_id: Text, id: Text) at "/teams/{team_id}/items/{id}" in TeamLayout {
  live team = await Server.teams.one(team_id)
  live item = await Server.items.one(team_id, id)
  live history = await Server.records.history(team_id, id)
  var is_editing = false

  <title>{@item.details.title}</title>
  <header>
    <hgroup>
      <h1>{@item.details.title}</h1>
      <p>"{status_label(@item.status)} · Added by {name_of(@item.author)}"</p>
    </hgroup>
    if @item.is_on_agenda {
      <a href="/teams/{team_id}">"In the meeting that's under way"</a>
    } else if @item.may_change {
      <ItemButtons team={@team} item={@item} on.revise={@is_editing = true}/>
    }
  </header>
  <div class="with-aside">
    <div class="stack sections">
      <div class="stack">
        <h2>"Background"</h2>
        if @item.details.notes.is_blank() {
          <p class="muted">"None has been written."</p>
        } else {
          <p class="written">{@item.details.notes}</p>
        }
      </div>
      <History team_id={team_id} history={@history}/>
    </div>
    <aside class="card"><Facts item={@item}/></aside>
  </div>
  if @is_editing {
    <EditItemDialog team={@team} item={@item} on.close={@is_editing = false}/>
  }
}

view ItemButtons(team: TeamView, item: ItemView, on.revise) {
  live decision =
    calls.deciding_on(ItemState { id: item.id, details: item.details, status: item.status })

  <div class="row">
    if item.status is :open {
      <button
        class="ghost"
        data-tip="It no longer needs a meeting"
        on.click={await Server.items.withdraw(team.id, @decision.seen)}
      >
        "Withdraw"
      </button>
      <button on.click={on.revise()}><Icon name={icons.pencil}/>"Edit"</button>
    } else {
      <button on.click={await Server.items.reopen(team.id, @decision.seen)}>"Reopen"</button>
    }
  </div>
}

view Facts(item: ItemView) {
  <dl class="facts">
    <dt>"Owned by"</dt>
    <dd>{name_of(item.owner)}</dd>
    <dt>"Due"</dt>
    <dd><DueDate due={item.details.due} is_open={item.status is :open}/></dd>
    if item.details.not_before is some(day) {
      <dt>"Not before"</dt>
      <dd>{short_date(day)}</dd>
    }
    <dt>"Needs"</dt>
    <dd>
      if item.needed.is_empty() { "Anyone" } else { {names_of(item.needed)} }
    </dd>
    <dt>"Takes"</dt>
    <dd>"{item.details.minutes} min"</dd>
    <dt>"Passed over"</dt>
    <dd>
      <div>{item.passed_over.with_noun("time", "times")}</div>
      <small class="muted">"since it was last discussed"</small>
    </dd>
  </dl>
}

view History(team_id: Text, history: List<Appearance>) {
  <div class="stack history">
    <h2>"At meetings"</h2>
    if history.is_empty() {
      <p class="muted">"No meeting has discussed it or passed it over yet."</p>
    }
    <ul class="list">
      for appearance in history {
        <li>
          <a href="/teams/{team_id}/past/{appearance.meeting_id}">
            {locale.date(appearance.date, :full)}
          </a>
          match appearance.fate {
            :discussed(outcome) => <OutcomeBadge outcome={outcome}/>
            :passed_over(reason) => <span class="badge warning">
              "Passed over: {in_brief(reason)}"
            </span>
          }
          <Note text={appearance.note}/>
          if appearance.next_step is some(step) { <NextStep step={step}/> }
        </li>
      }
    </ul>
  </div>
}

table in_brief(reason: Reason) -> Str {
  :absence     => "someone was absent"
  :no_time     => "not enough time"
  :not_reached => "not reached"
  :withdrawn   => "withdrawn during the meeting"
}
