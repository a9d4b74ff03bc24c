// Every negotiation in the book, to search, filter and sort.
import fields
import extra/data_table { DataTable, Query }
import ../../share/rights
import ../../share/summaries { Summary }
import ../../src/negotiations
import ./badges { StageBadge }
import ./layout { Shell }
import ./table_cells { Advance, RightsCell, rights_column }

// What the table searches and sorts by.
data Row {
  id: Text,
  buyer: Text,
  novel: Text,
  rights: RightsCell,
  agent: Text,
  status: Text,
  advance: Int?,
}

Row is fields.Fields

fn Row.new(summary: Summary) -> Row {
  Row {
    id: summary.id,
    buyer: summary.buyer,
    novel: summary.novel_title,
    rights: RightsCell(summary),
    agent: summary.agent,
    status: summary.label(),
    advance: summary.terms?.advance,
  }
}

view BookScreen(
  edit search: Text = "",
  edit filter: Text = "",
  edit sort: Text = "",
  edit page: Int = 1,
  edit page_size: Int = 25,
) at "/negotiations" in Shell {
  live book = await Server.negotiations.list()
  live by_id = Map.of(@book, summary => (summary.id, summary))
  live columns = [
    data_table.column("buyer", "Buyer"),
    data_table.column("novel", "Novel", filter: true, cell_class: "wrap"),
    rights_column(),
    data_table.column("agent", "Agent", filter: true),
    data_table.column("status", "Status", filter: true),
    data_table.column("advance", "Advance"),
  ]

  live query = Query {
    search: @search,
    filter: @filter,
    sort: @sort,
    page: @page,
    page_size: @page_size,
  }

  live table = data_table.table(
    @book.map(summary => Row(summary)),
    row => row.id,
    @columns,
    @query,
    on.query: (@search, @filter, @sort, @page, @page_size) = value.parts(),
  )

  <title>"Negotiations"</title>
  <header>
    <hgroup><h1>"Negotiations"</h1><p>"Everyone's buyers, with the newest first"</p></hgroup>
  </header>
  <DataTable table={@table} label="Negotiations" empty="No interest has been recorded yet.">
    view cell(row, field) {
      summary = @by_id.get(row.id) else return
      match field {
        "buyer" => <a class="row-link buyer" href="/negotiations/{row.id}">{row.buyer}</a>
        "rights.sentence" => <div class="sentence">{row.rights.sentence}</div>
        "status" => <StageBadge summary={summary}/>
        "advance" => <Advance amount={row.advance} is_private={summary.terms is none}/>
        else => "{@table.cell_text(row, field)}"
      }
    }
  </DataTable>
}
