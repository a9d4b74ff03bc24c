// A deal's agent or a director opens a negotiation to follow on from it. That takes the usual steps
// from there.
import calls
import time { Date }
import server/backend { Tx, User }
import server/private_rows { Private }
import ../share/rights
import ../share/seoul
import ./access
import ./history
import ./negotiation { Negotiation, Terms }
import ./negotiations
import ./spelling
import ./state { State }

// Returns the renewal's id.
export mutation open(user: User, edit db: State, edit tx: Tx, id: Text) -> Text {
  (deal, today) = (access.deal_to_renew(db, tx, id), seoul.date(tx.now))
  check_is_renewable(deal, today)
  _ = access.novel(db, deal.novel_id)
  renewal = Negotiation {
    novel_id: deal.novel_id,
    agent_id: tx.user_id,
    buyer: deal.buyer,
    requested: deal.proposal(),
    span: none,
    renews: id,
    signed_span: none,
  }

  renewal_id = tx.new_id()
  terms = Terms { contact: access.own_terms(db, user, id).contact, months: none }
  negotiations.check_is_worth_opening(db, renewal_id, renewal, today)
  db.negotiations.insert(renewal_id, renewal)
  db.terms.insert(renewal_id, Private(renewal_id, terms))
  event = "opened it to renew the deal for {rights.describe(renewal.requested)}"
  history.record(edit db, edit tx, renewal_id, event)
  renewal_id
}

fn check_is_renewable(deal: Negotiation, today: Date) {
  claim succeeds == (deal.status(today) == :in_force and deal.span?.last is not none)

  match deal.status(today) {
    none => fail calls.invalid("This isn't a deal that's in force.")
    some(:expired) => fail calls.invalid("This deal has expired, so it can't be renewed.")
    some(:upcoming) => fail calls.invalid("This deal can't be renewed until it has started.")
    some(:in_force) => {}
  }

  if deal.span?.last is none {
    fail calls.invalid("This deal has no end, so it needs no renewal.")
  }
}

// Refuses a renewal that strays from its deal, or that isn't its only one.
pub fn check_follows_deal(db: State, id: Str, renewal: Negotiation, today: Date) {
  claim if succeeds { db.renews_alone(id, renewal, today) }
  claim if db.renews_alone(id, renewal, today) { succeeds == db.fits_its_deal(renewal, today) }

  (some(deal_id), some(deal)) = (renewal.renews, db.deal_to_follow(renewal, today)) else return
  if db.has_renewal(deal_id, renewal.novel_id, except: id) {
    fail calls.invalid("That deal already has a renewal.")
  }

  if spelling.key(renewal.buyer) != spelling.key(deal.buyer) {
    fail calls.invalid("A renewal keeps its buyer, {deal.buyer}.", field: "buyer")
  }

  extra = rights.without(renewal.requested, deal.proposal())
  if not extra.is_empty() {
    fail calls.invalid(
      "A renewal can only have its deal's rights, so not {rights.describe(extra)}.",
      field: "requested",
    )
  }
}

// Call this once an expired deal is back in force. Its unsigned renewals were ordinary negotiations
// meanwhile, and could be edited or reopened freely. Those that can't follow it now stay ordinary.
pub fn release_strays(edit db: State, edit tx: Tx, deal_id: Str, novel_id: Str, today: Date) {
  for id in find_strays(db, deal_id, novel_id, today) {
    _ = db.negotiations.update(id, stray => { stray.renews = none })
    history.record(edit db, edit tx, id, left_ordinary)
  }
}

const left_ordinary =
  "put the deal that this was opened to renew back in force, and left this an ordinary negotiation"

fn find_strays(db: State, deal_id: Str, novel_id: Str, today: Date) -> List<Text> {
  all_ids = db.negotiations.all_with_key(it => it.novel, novel_id).keys()
  ids = all_ids.filter(id => db.negotiations.get(id)?.renews == deal_id and not db.was_signed(id))
  fitting = ids.filter(id => db.negotiations.get(id) is some(it) and db.fits_its_deal(it, today))
  open = fitting.filter(id => db.negotiations.get(id)?.stage.is_open == true)
  ids.filter(id => not fitting.has(id) or (open.has(id) and open.any(other => other != id)))
}
