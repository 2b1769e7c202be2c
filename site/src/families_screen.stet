// Every family's file, to search and to add to.
import locale
import extra/data_table { DataTable, Query }
import ../../src/families
import ./deceased_forms { OpenFileButton }
import ./layout { Shell }

view FamiliesScreen(
  edit search: Text = "",
  edit filter: Text = "",
  edit sort: Text = "",
  edit page: Int = 1,
  edit page_size: Int = 25,
) at "/families" in Shell {
  live found = await Server.families.list(Query {
    search: @search,
    filter: @filter,
    sort: @sort,
    page: @page,
    page_size: @page_size,
  })

  live query = Query {
    search: @search,
    filter: @filter,
    sort: @sort,
    page: @page,
    page_size: @page_size,
  }

  live columns = [
    data_table.column("name", "Deceased"),
    data_table.column("died_on", "Died"),
    data_table.column("relative_count", "Relatives", sortable: false),
  ]
  live table = data_table.table(
    @found.rows,
    row => row.id,
    @columns,
    @query,
    default_sort: "-died_on",
    server_total: @found.total,
    is_loading: @found.query != @query,
    on.query: (@search, @filter, @sort, @page, @page_size) = value.parts(),
  )

  <title>"Families"</title>
  <header>
    <hgroup><h1>"Families"</h1><p>"There's one file for each person in our care."</p></hgroup>
    <OpenFileButton/>
  </header>
  <DataTable table={@table} label="Families" empty="No files have been opened yet.">
    view cell(row, field) {
      match field {
        "name" => <a class="row-link" href="/families/{row.id}">{row.name}</a>
        "died_on" => "{locale.date(row.died_on)}"
        else => "{@table.cell_text(row, field)}"
      }
    }
  </DataTable>
}
