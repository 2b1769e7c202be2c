// The first screen: everything that's still open, and whose agreement is missing.
import extra/data_table { DataTable, FilterOption }
import ../../share/status { Status }
import ../../src/desk { DeskRow }
import ./deceased_forms { OpenFileButton }
import ./indicators { Meter, PlannedDate, StatusBadge }
import ./layout { Shell }
import ./wording

const open_statuses: List<Status> = Status.all.filter(each_status => each_status.is_open())

view DeskScreen() at "/" in Shell {
  live rows = await Server.desk.list()

  <title>"Open arrangements"</title>
  <header>
    <hgroup>
      <h1>"Open arrangements"</h1><p>"What may go ahead, and whose agreement is still missing."</p>
    </hgroup>
    <OpenFileButton/>
  </header>
  if @rows.is_empty() {
    <p class="empty">
      "Nothing is waiting. Arrangements show here once they're added to a family's file."
    </p>
  } else {
    <dl class="stats">
      for counted in open_statuses.reversed() {
        <div>
          <dt><span class="status {counted.tone}">{counted.label}</span></dt>
          <dd>"{@rows.count(row => row.status == counted)}"</dd>
        </div>
      }
    </dl>
    <DeskTable rows={@rows}/>
  }
}

view DeskTable(rows: List<DeskRow>) {
  live options =
    open_statuses.map(choice => FilterOption { value: choice.name, label: choice.label })
  live columns = [
    data_table.column("deceased", "Deceased"),
    data_table.column("title", "Arrangement"),
    data_table.column("planned_for", "Planned for"),
    data_table.column("status", "Status", options: @options, cell_class: "card-top"),
    data_table.column("consents", "Consents", has_data: false),
    data_table.column("missing", "Yet to agree", sortable: false, cell_class: "wrap"),
    data_table.column("searches", "Searches", cell_class: "wrap", has_data: false),
  ].filter(column => column.field != "searches" or rows.any(row => not row.searches.is_empty()))
  live table = data_table.table(
    rows,
    row => "{row.family_id}/{row.number}",
    @columns,
    default_sort: "planned_for",
  )

  <DataTable table={@table} label="Open arrangements">
    view cell(row, field) {
      match field {
        "deceased" => <a class="row-link" href="/families/{row.family_id}">{row.deceased}</a>
        "planned_for" => {
          if row.planned_for is some(day) { <PlannedDate day={day}/> }
        }
        "status" => <StatusBadge of={row.status}/>
        "consents" => <Meter stances={row.stances}/>
        "searches" => {
          for i, sought in row.searches key i {
            <p class="sought">"{sought.name}: {wording.progress(sought.shortfall)}"</p>
          }
        }
        else => "{@table.cell_text(row, field)}"
      }
    }
  </DataTable>
}
