// An agent has called a buyer back, and the buyer is carrying on with what's left. If they walk
// away instead, the agent closes the negotiation, in progress.stet.
import calls { Seen }
import server/backend { Tx, User }
import server/private_rows { Private }
import ../share/inputs { Dollars, Note }
import ../share/rights { Right }
import ../share/seoul
import ../share/summaries { Standing }
import ./access
import ./history
import ./negotiation { Negotiation, Terms }
import ./state { State }
import ./summarize

// The page doesn't say which rights are left, but only which it showed. If another sale has come
// since, the agent has told the buyer something out of date, and this is refused.
export mutation narrow(
  user: User,
  edit db: State,
  edit tx: Tx,
  seen: Seen<Standing>,
  advance: Dollars?,
  note: Note = "",
) {
  // What's saved as the buyer's proposal is what the agent's screen told them to propose.
  claim if succeeds {
    db.negotiations.row(seen.value.id) is some(told)
      and every right: Right { told.proposal().has(right) == seen.value.on_table.has(right) }
  }

  id = seen.value.id
  saved = access.editable_negotiation(db, tx.user_id, id)
  today = seoul.date(tx.now)
  summarize.check_seen(db, user, today, seen)
  sold = db.sold_for(saved, today)
  if not saved.needs_call_back(sold) { fail calls.invalid("This buyer isn't due a call-back.") }
  if saved.narrowed(sold).is_empty() {
    fail calls.invalid("Nothing that they asked for is left, so close the negotiation.")
  }

  narrowed = after_call(saved, sold)
  terms = Terms { ..access.own_terms(db, user, id), advance }
  db.negotiations.put(id, narrowed)
  db.terms.put(id, Private(id, terms))
  price = inputs.describe_offer(advance, terms.royalty, terms.months)
  offer = "{rights.describe(narrowed.proposal())} ({price})"
  history.record(edit db, edit tx, id, "called back and proposed {offer}", note: note)
}

// The buyer agreed to other rights than these, so it's no longer ready to sign.
fn after_call(saved: Negotiation, sold: [Right]) -> Negotiation {
  claim every right: Right {
    result.proposal().has(right) == (saved.requested.has(right) and not sold.has(right))
  }

  stage = if saved.stage is :ready { :negotiating } else { saved.stage }
  Negotiation { ..saved, ruled_out: rights.shared(saved.requested, sold), stage }
}
