// The deals that have been signed, with their totals, and a spreadsheet of them.
import browser
import csv
import fields
import icons { Icon }
import locale
import time
import extra/data_table { DataTable, FilterOption }
import ../../share/inputs { Percent }
import ../../share/rights
import ../../share/seoul
import ../../share/spans { DealStatus }
import ../../share/summaries { Summary }
import ../../src/account
import ../../src/negotiations
import ./days { describe_end }
import ./layout { Shell }
import ./table_cells { Advance, RightsCell, rights_column }

data Deal {
  id: Text,
  buyer: Text,
  novel: Text,
  rights: RightsCell,
  cells_in_force: Int,
  agent: Text,
  signed: time.Date,
  starts: time.Date,
  ends: time.Date?,
  status: Text,
  advance: Int?,
  royalty: Percent?,
}

Deal is fields.Fields

// A reverted deal is left out, since its rights and its money no longer count.
fn as_deal(summary: Summary) -> Deal? {
  (status, days) = (try summary.status, try summary.days)
  Deal {
    id: summary.id,
    buyer: summary.buyer,
    novel: summary.novel_title,
    rights: RightsCell(summary),
    cells_in_force: if status is :in_force { summary.on_table.size } else { 0 },
    agent: summary.agent,
    signed: seoul.date(try summary.signed_at),
    starts: days.first,
    ends: days.last,
    status: status.label,
    advance: summary.terms?.advance,
    royalty: summary.terms?.royalty,
  }
}

view LedgerScreen() at "/deals" in Shell {
  live book = await Server.negotiations.list()
  live is_director = await Server.account.is_director()
  live deals = @book.filter_map(as_deal)
  live statuses = DealStatus.all.map(it => FilterOption { value: it.label, label: it.label })
  live columns = [
    data_table.column("buyer", "Buyer"),
    data_table.column("novel", "Novel", filter: true, cell_class: "wrap"),
    rights_column(),
    data_table.column("agent", "Agent", filter: true),
    data_table.column("signed", "Signed"),
    data_table.column("starts", "Starts"),
    data_table.column("ends", "Ends"),
    data_table.column("status", "Status", options: @statuses),
    data_table.column("advance", "Advance"),
  ]

  live table = data_table.table(@deals, deal => deal.id, @columns, default_sort: "-signed")

  <title>"Deals"</title>
  <header>
    <hgroup>
      <h1>"Deals"</h1><p>"The exclusive licenses that are in force, upcoming or expired"</p>
    </hgroup>
    <button
      disabled={@deals.is_empty()}
      on.click={Files.download(File([spreadsheet(@table.matching_rows())], "deals.csv"))}
    >
      <Icon name={icons.download}/>
      "Download CSV"
    </button>
  </header>
  <Totals deals={@table.matching_rows()} is_director={@is_director}/>
  <DataTable table={@table} label="Deals" empty="No deal has been signed yet.">
    view cell(deal, field) {
      match field {
        "buyer" => <a class="row-link buyer" href="/negotiations/{deal.id}">{deal.buyer}</a>
        "rights.sentence" => <div class="sentence">{deal.rights.sentence}</div>
        "signed" => "{locale.date(deal.signed)}"
        "starts" => "{locale.date(deal.starts)}"
        "ends" => "{describe_end(deal.ends)}"
        // A deal always has an advance, so one that wasn't sent is private.
        "advance" => <Advance amount={deal.advance} is_private={deal.advance is none}/>
        else => "{@table.cell_text(deal, field)}"
      }
    }
  </DataTable>
}

// An agent is only sent the advances of their own deals.
view Totals(deals: List<Deal>, is_director: Bool) {
  <dl class="stats">
    <div><dt>"Deals"</dt><dd>{deals.size}</dd></div>
    <div><dt>"Rights sold"</dt><dd>{deals.sum(deal => deal.cells_in_force)}</dd></div>
    <div>
      <dt>
        if is_director { "Advances" } else { "Advances on your deals" }
      </dt>
      <dd>{inputs.dollars(deals.sum(deal => deal.advance else 0))}</dd>
    </div>
  </dl>
}

// The first character tells Excel that it's UTF-8, without which Hangul is garbled.
fn spreadsheet(deals: [Deal]) -> Text {
  var sheet = csv.Writer.for_people(',', [:words, :words, :words, :words])
  sheet.write_row([
    "Buyer", "Novel", "Rights", "Agent", "Signed", "Advance (USD)", "Royalty (%)", "Starts", "Ends",
    "Status",
  ])
  for deal in deals {
    advance = deal.advance.map(amount => "{amount}") else ""
    royalty = deal.royalty.map(rate => "{rate}") else ""
    sheet.write_row([
      deal.buyer,
      deal.novel,
      deal.rights.sentence,
      deal.agent,
      "{deal.signed}",
      advance,
      royalty,
      "{deal.starts}",
      deal.ends.map(day => "{day}") else "No end",
      deal.status,
    ])
  }

  "\u{feff}{sheet.take_text()}"
}
