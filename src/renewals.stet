// A deal's agent or a director opens a negotiation to follow on from it. That takes the usual steps
// from there. lapsed_renewals.stet has what becomes of one whose deal expires and is put back.
import calls
import time { Date }
import server/backend { Tx, User }
import server/private_rows { Private }
import ../share/rights
import ../share/seoul
import ./access
import ./history
import ./negotiation { Negotiation, Terms }
import ./negotiations
import ./spelling
import ./state { State }

// Returns the renewal's id.
export mutation open(user: User, edit db: State, edit tx: Tx, id: Text) -> Text {
  (deal, today) = (access.deal_to_renew(db, tx, id), seoul.date(tx.now))
  check_is_renewable(deal, today)
  _ = access.novel(db, deal.novel_id)
  renewal = Negotiation {
    novel_id: deal.novel_id,
    agent_id: tx.user_id,
    buyer: deal.buyer,
    requested: deal.proposal(),
    span: none,
    renews: id,
    signed_span: none,
  }

  renewal_id = tx.new_id()
  terms = Terms { contact: access.own_terms(db, user, id).contact, months: none }
  negotiations.check_is_worth_opening(db, renewal_id, renewal, today)
  db.negotiations.insert(renewal_id, renewal)
  db.terms.insert(renewal_id, Private(renewal_id, terms))
  event = "opened it to renew the deal for {rights.describe(renewal.requested)}"
  history.record(edit db, edit tx, renewal_id, event)
  renewal_id
}

fn check_is_renewable(deal: Negotiation, today: Date) {
  claim succeeds == (deal.status(today) == :in_force and deal.span?.last is not none)

  match deal.status(today) {
    none => fail calls.invalid("This isn't a deal that's in force.")
    some(:expired) => fail calls.invalid("This deal has expired, so it can't be renewed.")
    some(:upcoming) => fail calls.invalid("This deal can't be renewed until it has started.")
    some(:in_force) => {}
  }

  if deal.span?.last is none {
    fail calls.invalid("This deal has no end, so it needs no renewal.")
  }
}

// Refuses a renewal with another buyer or other rights, or that isn't its deal's only one.
pub fn check_follows_deal(db: State, id: Str, renewal: Negotiation, today: Date) {
  claim if succeeds { db.renews_alone(id, renewal, today) }
  claim if db.renews_alone(id, renewal, today) { succeeds == db.fits_its_deal(renewal, today) }

  (some(deal_id), some(deal)) = (renewal.renews, db.deal_to_follow(renewal, today)) else return
  if db.has_open_or_signed_renewal(deal_id, renewal.novel_id, except: id) {
    fail calls.invalid("That deal already has a renewal.")
  }

  if spelling.key(renewal.buyer) != spelling.key(deal.buyer) {
    fail calls.invalid("A renewal keeps its buyer, {deal.buyer}.", field: "buyer")
  }

  extra = rights.without(renewal.requested, deal.proposal())
  if not extra.is_empty() {
    fail calls.invalid(
      "A renewal can only have its deal's rights, so not {rights.describe(extra)}.",
      field: "requested",
    )
  }
}
