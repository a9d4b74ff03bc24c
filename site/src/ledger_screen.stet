// The deals that have been signed, with their totals, and a spreadsheet of them.
import browser
import csv
import fields
import icons { Icon }
import locale
import time
import extra/data_table { DataTable }
import ../../share/inputs { Percent }
import ../../share/seoul
import ../../share/summaries { Summary }
import ../../src/account
import ../../src/negotiations
import ./layout { Shell }

data Deal {
  id: Text,
  buyer: Text,
  novel: Text,
  rights: Text,
  cell_count: Int,
  agent: Text,
  signed: time.Date,
  advance: Int?,
  royalty: Percent?,
}

Deal is fields.Fields

// A reverted deal is left out, since its rights and its money no longer count.
fn in_force(summary: Summary) -> Deal? {
  if summary.stage is not :signed { return none }
  Deal {
    id: summary.id,
    buyer: summary.buyer,
    novel: summary.novel_title,
    rights: summary.describe_rights(),
    cell_count: summary.on_table.size,
    agent: summary.agent,
    signed: seoul.date(try summary.signed_at),
    advance: summary.terms?.advance,
    royalty: summary.terms?.royalty,
  }
}

view LedgerScreen() at "/deals" in Shell {
  live book = await Server.negotiations.list()
  live is_director = await Server.account.is_director()
  live deals = @book.filter_map(in_force)
  live columns = [
    data_table.column("buyer", "Buyer"),
    data_table.column("novel", "Novel", filter: true, cell_class: "wrap"),
    data_table.column("rights", "Rights", sortable: false, cell_class: "wrap"),
    data_table.column("agent", "Agent", filter: true),
    data_table.column("signed", "Signed"),
    data_table.column("advance", "Advance"),
  ]

  live table = data_table.table(@deals, deal => deal.id, @columns, default_sort: "-signed")

  <title>"Deals"</title>
  <header>
    <hgroup><h1>"Deals"</h1><p>"The exclusive licenses that are in force"</p></hgroup>
    <button
      disabled={@deals.is_empty()}
      on.click={Files.download(File([spreadsheet(@table.matching_rows())], "deals.csv"))}
    >
      <Icon name={icons.download}/>
      "Download CSV"
    </button>
  </header>
  <Totals deals={@table.matching_rows()} is_director={@is_director}/>
  <DataTable table={@table} label="Deals" empty="No deal has been signed yet.">
    view cell(deal, field) {
      match field {
        "buyer" => <a class="row-link buyer" href="/negotiations/{deal.id}">{deal.buyer}</a>
        "rights" => <div class="sentence">{deal.rights}</div>
        "signed" => "{locale.date(deal.signed)}"
        "advance" => if deal.advance is some(amount) {
          {inputs.dollars(amount)}
        } else {
          <span class="muted">"Private"</span>
        }
        else => "{@table.cell_text(deal, field)}"
      }
    }
  </DataTable>
}

// An agent is only sent the advances of their own deals.
view Totals(deals: List<Deal>, is_director: Bool) {
  <dl class="stats">
    <div><dt>"Deals"</dt><dd>{deals.size}</dd></div>
    <div><dt>"Rights sold"</dt><dd>{deals.sum(deal => deal.cell_count)}</dd></div>
    <div>
      <dt>
        if is_director { "Advances" } else { "Advances on your deals" }
      </dt>
      <dd>{inputs.dollars(deals.sum(deal => deal.advance else 0))}</dd>
    </div>
  </dl>
}

// The first character tells Excel that it's UTF-8, without which Hangul is garbled.
fn spreadsheet(deals: [Deal]) -> Text {
  var sheet = csv.Writer.for_people(',', [:words, :words, :words, :words])
  sheet.write_row(["Buyer", "Novel", "Rights", "Agent", "Signed", "Advance (USD)", "Royalty (%)"])
  for deal in deals {
    advance = deal.advance.map(amount => "{amount}") else ""
    royalty = deal.royalty.map(rate => "{rate}") else ""
    sheet.write_row([
      deal.buyer,
      deal.novel,
      deal.rights,
      deal.agent,
      "{deal.signed}",
      advance,
      royalty,
    ])
  }

  "\u{feff}{sheet.take_text()}"
}
