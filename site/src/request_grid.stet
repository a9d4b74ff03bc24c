// One buyer's request, cut down to its own languages, with what has become of each right.
import ../../share/rights { Format, Right }
import ../../share/stages { Stage }
import ../../share/summaries { Summary }
import ./market_grid { FormatName }

table Fate  | label: Str     | look: Literal {
  kept      | "Available"    | "is-wanted"
  contested | "Contested"    | "is-contested"
  back      | "Back again"   | "is-wanted is-back"
  lost      | "Lost"         | "is-lost"
  doomed    | "Would lose"   | "is-lost"
  gone      | "Lost earlier" | "is-gone"
  bought    | "Bought"       | "is-sold"
  expired   | "Expired"      | "is-gone"
  dropped   | "Dropped"      | "is-gone"
}

table fate_of(stage: Stage, was_proposed: Bool, is_on_table: Bool) -> Fate {
  :closed or :reverted | _     | _     => :dropped
  _                    | false | false => :gone
  :signed              | _     | _     => :bought
  _                    | true  | false => :lost
  _                    | false | true  => :back
  _                    | true  | true  => :kept
}

// Shows what has changed since the buyer last heard.
pub view RequestGrid(summary: Summary, contested: List<Right>) {
  <Grid summary={summary}>
    view cell(right) {
      found = fate_of(summary.stage, summary.proposal.has(right), summary.on_table.has(right))
      match found {
        :kept | :back if contested.has(right) => <Cell fate={:contested}/>
        :bought if summary.status == :expired => <Cell fate={:expired}/>
        else => <Cell fate={found}/>
      }
    }
  </Grid>
}

// Shows what would be left if another buyer signed for `taken`.
pub view WhatIfGrid(summary: Summary, taken: List<Right>) {
  <Grid summary={summary}>
    view cell(right) {
      if not summary.on_table.has(right) {
        <Cell fate={:gone}/>
      } else if taken.has(right) {
        <Cell fate={:doomed}/>
      } else {
        <Cell fate={:kept}/>
      }
    }
  </Grid>
}

view Cell(fate: Fate) {
  <div class="cell {fate.look}"><span>{fate.label}</span></div>
}

view Grid(summary: Summary, cell: view(Right)) {
  <table class="rights-grid request" aria-label="What {summary.buyer} asked for">
    <thead>
      <tr>
        <td></td>
        for format in Format.all key format { <th scope="col"><FormatName format={format}/></th> }
      </tr>
    </thead>
    <tbody>
      for language in rights.languages_in(summary.requested) key language {
        <tr>
          <th scope="row">{language.label}</th>
          for format in Format.all key format {
            right = Right { language, format }
            <td>
              if summary.requested.has(right) {
                cell(right)
              } else {
                <div class="cell not-asked" role="img" aria-label="Not asked for">"–"</div>
              }
            </td>
          }
        </tr>
      }
    </tbody>
  </table>
}
