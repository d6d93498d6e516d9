// The list of past meetings, and the record of one.
import locale
import extra/data_table { column }
import ../../src/records
import ./agenda_views { AgendaCard, OffAgendaCards }
import ./item_parts { name_of }
import ./meeting_setup { AttendanceCard }
import ./share_menu { ShareMenu }
import ./team_layout { TeamLayout }

view RecordsScreen(team_id: Text) at "/teams/{team_id}/past" in TeamLayout {
  live summaries = await Server.records.list(team_id)
  live columns = [
    column("date", "Date"),
    column("present", "Present"),
    column("minutes", "Minutes"),
    column("finished", "Finished"),
    column("continuing", "Continuing"),
    column("left_out", "Left out"),
  ]

  live table = data_table.table(@summaries, row => row.id, @columns, default_sort: "-date")

  <title>"Past meetings"</title>
  <h1>"Past meetings"</h1>
  <data_table.Table
    table={@table}
    label="Past meetings"
    empty="A meeting is listed here once the chair has closed it."
  >
    view cell(row, field) {
      match field {
        "date" => <a class="row-link" href="/teams/{team_id}/past/{row.id}">
          {locale.date(row.date, :full)}
        </a>
        else => "{@table.cell_text(row, field)}"
      }
    }
  </data_table.Table>
  <data_table.Footer table={@table}/>
}

view RecordScreen(team_id: Text, id: Text) at "/teams/{team_id}/past/{id}" in TeamLayout {
  live record = await Server.records.one(team_id, id)
  live day = locale.date(@record.meeting.timing.date, :full)

  <title>{@day}</title>
  <header>
    <hgroup>
      <h1>{@day}</h1><p>"Closed by {name_of(@record.chair)}. This record is final."</p>
    </hgroup>
    <div class="toolbar"><ShareMenu meeting={@record.meeting}/></div>
  </header>
  <div class="with-aside">
    <div class="stack">
      <AgendaCard meeting={@record.meeting}/>
      <OffAgendaCards meeting={@record.meeting}/>
    </div>
    <aside><AttendanceCard shown={@record.meeting} may_tick={false}/></aside>
  </div>
}
