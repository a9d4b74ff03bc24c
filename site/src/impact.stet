// Which parts of each rival negotiation survive if one buyer signs.
import ../../share/inputs
import ../../share/rights
import ../../share/summaries { Summary }
import ./request_grid { WhatIfGrid }

// `beside` has all of the novel's negotiations.
pub view Impact(deal: Summary, beside: List<Summary>) {
  live rivals = deal.rivals(beside)

  if @rivals.is_empty() and deal.renews is not none {
    <p class="muted">"They already have these rights, so no other buyer would lose anything."</p>
  } else if @rivals.is_empty() {
    <p class="muted">"No other buyer wants any of these rights, so nobody would lose anything."</p>
  }
  <ul class="impact">
    for rival in @rivals {
      left = rights.without(rival.on_table, deal.on_table)
      <li>
        <div class="row">
          <a class="buyer" href="/negotiations/{rival.id}">{rival.buyer}</a>
          <span class="badge end" class.danger={left.is_empty()}>
            if left.is_empty() {
              "Loses everything"
            } else {
              "Keeps {left.size} of {rival.on_table.size}"
            }
          </span>
        </div>
        <small class="muted">
          "{rival.agent} · {rival.stage.label}"
          if rival.terms is some(terms) {
            " · {inputs.describe_offer(terms.advance, terms.royalty, terms.months)}"
          }
        </small>
        <WhatIfGrid summary={rival} taken={deal.on_table}/>
      </li>
    }
  </ul>
}
