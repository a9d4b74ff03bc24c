// The buttons with which a director decides on a negotiation.
import calls
import icons { Icon }
import widgets/dialog
import widgets/toasts
import ../../share/inputs
import ../../share/rights
import ../../share/summaries { Signing, Summary }
import ../../src/deals
import ../../src/handover
import ../../src/last_days
import ./days { describe_days }
import ./handover_dialog { HandoverDialog }
import ./last_day_dialog { LastDayDialog }
import ./reason_dialog { ReasonDialog }

pub view DirectorActions(summary: Summary, beside: List<Summary>) {
  live decision = calls.deciding_on(summary.standing())
  live signing = calls.deciding_on(summary.signing(beside))
  live custody = calls.deciding_on(summary.custody())
  live ending = calls.deciding_on(summary.ending())
  var is_sending_back = false
  var is_reverting = false
  var is_handing_over = false
  var is_changing_last_day = false

  if not summary.stage.was_signed() {
    <button class="ghost" on.click={@is_handing_over = true}>"Hand over"</button>
  }
  if summary.stage is :ready {
    <button on.click={@is_sending_back = true}>"Send back"</button>
  }
  if summary.stage is :ready and not summary.needs_call_back {
    <button
      class="primary"
      on.click={
        // The question is worded from the very value that's sent.
        (question, seen) = ("Sign with {summary.buyer}?", copy @signing.seen)
        if await dialog.confirm(question, detail: consequences(seen.value), accept: "Sign") {
          await Server.deals.sign(seen)
          toasts.show("Signed with {summary.buyer}.", kind: :success)
        }
      }
    >
      <Icon name={icons.stamp}/>
      "Sign the deal"
    </button>
  }
  if summary.stage is :signed {
    <button on.click={@is_changing_last_day = true}>"Change last day"</button>
  }
  if summary.is_binding() {
    <button on.click={@is_reverting = true}>"Revert the deal"</button>
  }

  if @is_handing_over {
    <HandoverDialog
      summary={summary}
      on.accept={await Server.handover.give(@custody.seen, value)}
      on.close={@is_handing_over = false}
    />
  }
  if @is_sending_back {
    <ReasonDialog
      title="Send this back to {summary.agent}?"
      accept="Send it back"
      on.accept={await Server.deals.send_back(@decision.seen, value)}
      on.close={@is_sending_back = false}
    >
      "It leaves your desk, and goes back to being negotiated."
    </ReasonDialog>
  }
  if @is_changing_last_day and summary.days is some(span) {
    <LastDayDialog
      buyer={summary.buyer}
      days={span}
      on.accept={await Server.last_days.change(@ending.seen, value.last, value.reason)}
      on.close={@is_changing_last_day = false}
    />
  }
  if @is_reverting {
    <ReasonDialog
      title="Revert the deal with {summary.buyer}?"
      accept="Revert it"
      on.accept={await Server.deals.revert(@decision.seen, value)}
      on.close={@is_reverting = false}
    >
      if summary.status == :upcoming {
        "This cancels the renewal, and can't be undone. The deal that it renews still runs to its last day."
      } else {
        "This puts {summary.describe_rights()} up for sale again, takes the deal and its money out of the ledger, and can't be undone. Do it only if the deal was signed in error. For one that ended early, use “Change last day” instead."
      }
    </ReasonDialog>
  }
}

// This is given only what the server compares, so nothing in the question can go stale unnoticed.
fn consequences(signing: Signing) -> Text {
  Signing { deal, naming, days, rivals } = signing
  korean = if naming.korean_title.is_blank() { "" } else { " ({naming.korean_title})" }
  sold = "{naming.title}{korean} by {naming.author}: {rights.describe(deal.on_table)}"
  offer = inputs.describe_offer(deal.advance, deal.royalty, deal.months)
  var words = "They get exclusive rights to {sold}. The terms are {offer}. {describe_days(days)}."
  to_call = rivals.filter(it => it.will_need_call_back).map(it => it.standing.buyer)
  if rivals.is_empty() { words.add(" No other buyer is affected.") }
  if not to_call.is_empty() {
    words.add(" {rights.spoken_list(to_call)} will be due a call-back.")
  }

  words
}
