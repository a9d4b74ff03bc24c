// One buyer's request, cut down to its own languages, with what has become of each right.
import ../../share/rights { Format, Right }
import ../../share/stages { Stage }
import ../../share/summaries { Summary }
import ./market_grid { FormatName }

table Fate  | label: Str     | look: Literal {
  kept      | "On the table" | "is-wanted"
  contested | "Contested"    | "is-contested"
  back      | "Back again"   | "is-wanted is-back"
  lost      | "Lost"         | "is-lost"
  gone      | "Lost earlier" | "is-gone"
  bought    | "Bought"       | "is-sold"
  dropped   | "Dropped"      | "is-gone"
}

// `before` and `after` say whether the right is in the buyer's proposal, on each side of a change.
table fate(stage: Stage, before: Bool, after: Bool, is_contested: Bool) -> Fate {
  :closed or :reverted | _     | _     | _     => :dropped
  _                    | false | false | _     => :gone
  :signed              | _     | _     | _     => :bought
  _                    | true  | false | _     => :lost
  _                    | false | true  | _     => :back
  _                    | true  | true  | true  => :contested
  _                    | true  | true  | false => :kept
}

// Shows what has changed since the buyer last heard.
pub view RequestGrid(summary: Summary, contested: List<Right> = []) {
  <ChangeGrid
    summary={summary}
    before={summary.proposal}
    after={summary.on_table}
    contested={contested}
  />
}

pub view ChangeGrid(
  summary: Summary,
  before: List<Right>,
  after: List<Right>,
  contested: List<Right> = [],
) {
  <table class="rights-grid request" aria-label="What {summary.buyer} asked for">
    <thead>
      <tr>
        <td></td>
        for format in Format.all key format { <th scope="col"><FormatName format={format}/></th> }
      </tr>
    </thead>
    <tbody>
      for language in rights.languages_in(summary.requested) key language {
        <tr>
          <th scope="row">{language.label}</th>
          for format in Format.all key format {
            right = Right { language, format }
            <td>
              if summary.requested.has(right) {
                shown =
                  fate(summary.stage, before.has(right), after.has(right), contested.has(right))
                <div class="cell {shown.look}"><span>{shown.label}</span></div>
              } else {
                <div class="cell not-asked" role="img" aria-label="Not asked for">"–"</div>
              }
            </td>
          }
        </tr>
      }
    </tbody>
  </table>
}
