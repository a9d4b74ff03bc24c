// The button that renews a deal, and the links between a deal and its renewals.
import icons { Icon }
import router
import ../../share/summaries { Summary }
import ../../src/renewals
import ./badges { StageBadge }
import ./days { describe_days }

// `beside` has all of the novel's negotiations.
pub view RenewButton(deal: Summary, beside: List<Summary>) {
  live is_taken = beside.any(it => it.renews == deal.id and it.stage is not :closed | :reverted)

  if deal.status == :in_force and deal.days?.last is not none and not @is_taken {
    <button
      class="primary"
      on.click={
        id = await Server.renewals.open(deal.id)
        router.push("/negotiations/{id}")
      }
    >
      <Icon name={icons.refresh_cw}/>
      "Renew"
    </button>
  }
}

pub view RenewalLinks(summary: Summary, beside: List<Summary>) {
  if beside.first_where(it => it.id == summary.renews) is some(deal) {
    <p class="renewal">
      "Renews "<a href="/negotiations/{deal.id}">"the deal of {describe_days(deal.days)}"</a>
    </p>
  }
  for renewal in beside if renewal.renews == summary.id {
    <p class="renewal">
      <a href="/negotiations/{renewal.id}">"Renewal by {renewal.agent}"</a>" "
      <StageBadge summary={renewal}/>
    </p>
  }
}
