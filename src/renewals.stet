// A deal's agent or a director opens a negotiation to follow on from it. That takes the usual steps
// from there.
import calls
import time { Date }
import server/backend { Tx, User }
import server/private_rows { Private }
import ../share/rights
import ../share/seoul
import ./access
import ./history
import ./negotiation { Negotiation, Terms }
import ./negotiations
import ./spelling
import ./state { State }

// Returns the renewal's id.
export mutation open(user: User, edit db: State, edit tx: Tx, id: Text) -> Text {
  (deal, today) = (access.deal_to_renew(db, tx, id), seoul.date(tx.now))
  check_is_renewable(deal, today)
  _ = access.novel(db, deal.novel_id)
  renewal = Negotiation {
    novel_id: deal.novel_id,
    agent_id: tx.user_id,
    buyer: deal.buyer,
    requested: deal.proposal(),
    span: none,
    renews: id,
    signed_span: none,
  }

  renewal_id = tx.new_id()
  terms = Terms { contact: access.own_terms(db, user, id).contact, months: none }
  negotiations.check_is_worth_opening(db, renewal_id, renewal, today)
  db.negotiations.insert(renewal_id, renewal)
  db.terms.insert(renewal_id, Private(renewal_id, terms))
  event = "opened it to renew the deal for {rights.describe(renewal.requested)}"
  history.record(edit db, edit tx, renewal_id, event)
  renewal_id
}

fn check_is_renewable(deal: Negotiation, today: Date) {
  claim succeeds == (deal.status(today) == :in_force and deal.span?.last is not none)

  match deal.status(today) {
    none => fail calls.invalid("This isn't a deal that's in force.")
    some(:expired) => fail calls.invalid("This deal has expired, so it can't be renewed.")
    some(:upcoming) => fail calls.invalid("This deal can't be renewed until it has started.")
    some(:in_force) => {}
  }

  if deal.span?.last is none {
    fail calls.invalid("This deal has no end, so it needs no renewal.")
  }
}

// Refuses a renewal that strays from its deal, or that isn't its only one.
pub fn check_follows_deal(db: State, id: Str, renewal: Negotiation, today: Date) {
  claim if succeeds { db.renews_alone(id, renewal, today) }
  claim if db.renews_alone(id, renewal, today) { succeeds == db.fits_its_deal(renewal, today) }

  (some(deal_id), some(deal)) = (renewal.renews, db.deal_to_follow(renewal, today)) else return
  if db.has_renewal(deal_id, renewal.novel_id, except: id) {
    fail calls.invalid("That deal already has a renewal.")
  }

  if spelling.key(renewal.buyer) != spelling.key(deal.buyer) {
    fail calls.invalid("A renewal keeps its buyer, {deal.buyer}.", field: "buyer")
  }

  extra = rights.without(renewal.requested, deal.proposal())
  if not extra.is_empty() {
    fail calls.invalid(
      "A renewal can only have its deal's rights, so not {rights.describe(extra)}.",
      field: "requested",
    )
  }
}

// Call this once an expired deal is back in force. Its unsigned renewals were ordinary negotiations
// meanwhile, and could be edited or reopened freely. Those that can't follow it now stay ordinary.
pub fn release_strays(edit db: State, edit tx: Tx, deal_id: Str, novel_id: Str, today: Date) {
  proved require every id: Text {
    if db.is_live_renewal(id, deal_id, novel_id) { not db.was_signed(id) }
  }

  claim tx.now == (old tx).now
  claim history.only_adds_lines(old db, db, (old tx).user_id, (old tx).now)
  claim every id: Text {
    is_untouched(old db, db, id) or is_released(old db, db, id, deal_id)
  }

  claim db.has_only_true_renewals(deal_id, novel_id, today)

  ids = find_strays(db, deal_id, novel_id, today)
  for done, id in ids {
    invariant history.only_adds_lines(old db, db, (old tx).user_id, (old tx).now)
    invariant every key: Text { ids[..done].has(key) or is_untouched(old db, db, key) }
    invariant every i in 0..done { is_released(old db, db, ids[i], deal_id) }

    release(edit db, edit tx, id)
  }
}

fn release(edit db: State, edit tx: Tx, id: Str) {
  claim history.only_adds_lines(old db, db, (old tx).user_id, (old tx).now)
  claim db.history.count_in(:under(id)) > (old db).history.count_in(:under(id))
  claim every other_id: Text { other_id == id or is_untouched(old db, db, other_id) }

  stray = db.negotiations.get(id) else panic("it's in the index")
  db.negotiations.put(id, Negotiation { ..stray, renews: none })
  history.record(edit db, edit tx, id, left_ordinary)
}

const left_ordinary =
  "put the deal that this was opened to renew back in force, and left this an ordinary negotiation"

pub spec fn is_released(before: State, after: State, id: Str, deal_id: Str) -> Bool {
  is_unlinked(before, after, id, deal_id)
    and after.history.count_in(:under(id)) > before.history.count_in(:under(id))
}

spec fn is_unlinked(before: State, after: State, id: Str, deal_id: Str) -> Bool {
  before.negotiations.row(id) is some(saved)
    and saved.renews == deal_id
    and not saved.stage.was_signed()
    and identical(after.negotiations.row(id), some(Negotiation { ..saved, renews: none }))
}

spec fn is_untouched(before: State, after: State, id: Str) -> Bool {
  identical(after.negotiations.row(id), before.negotiations.row(id))
    and after.history.count_in(:under(id)) == before.history.count_in(:under(id))
    and every line_id: Text {
      identical(after.history.row((id, line_id)), before.history.row((id, line_id)))
    }
}

fn find_strays(db: State, deal_id: Str, novel_id: Str, today: Date) -> List<Text> {
  claim every id: Text {
    result.has(id) == must_stay_ordinary(db, id, deal_id, novel_id, today)
  }

  ids = db.negotiations.all_with_key(it => it.novel, novel_id).keys()
  contenders = find_contenders(db, deal_id, novel_id, today)
  var strays = List<Text>()
  for done, id in ids {
    invariant every key: Text {
      strays.has(key)
        == (ids[..done].has(key) and must_stay_ordinary(db, key, deal_id, novel_id, today))
    }

    if is_stray(db, id, deal_id, novel_id, contenders, today) { strays.push(id) }
  }

  strays
}

fn find_contenders(db: State, deal_id: Str, novel_id: Str, today: Date) -> List<Text> {
  claim every id: Text {
    result.has(id) == could_be_renewal(db, id, deal_id, novel_id, today)
  }

  db.negotiations
    .all_with_key(it => it.novel, novel_id)
    .keys()
    .filter(
      id => unsigned_renewal(db, id, deal_id, novel_id) is some(saved)
        and saved.stage.is_open
        and db.fits_its_deal(saved, today)
    )
}

fn is_stray(
  db: State,
  id: Str,
  deal_id: Str,
  novel_id: Str,
  contenders: [Text],
  today: Date,
) -> Bool {
  proved require every other_id: Text {
    contenders.has(other_id) == could_be_renewal(db, other_id, deal_id, novel_id, today)
  }

  claim result == must_stay_ordinary(db, id, deal_id, novel_id, today)

  saved = unsigned_renewal(db, id, deal_id, novel_id) else return false
  not db.fits_its_deal(saved, today) or (saved.stage.is_open and contenders.any(it => it != id))
}

fn unsigned_renewal(db: State, id: Str, deal_id: Str, novel_id: Str) -> Negotiation? {
  saved = try db.negotiations.get(id)
  if saved.novel_id != novel_id or saved.renews != deal_id { return none }
  if saved.stage.was_signed() { none } else { saved }
}

// It has another buyer or other rights, or is one of several open ones that could be the renewal.
spec fn must_stay_ordinary(db: State, id: Str, deal_id: Str, novel_id: Str, today: Date) -> Bool {
  db.negotiations.row(id) is some(saved)
    and saved.novel_id == novel_id
    and saved.renews == deal_id
    and not saved.stage.was_signed()
    and (not db.fits_its_deal(saved, today)
      or (saved.stage.is_open and any other_id: Text {
        other_id != id and could_be_renewal(db, other_id, deal_id, novel_id, today)
      }))
}

spec fn could_be_renewal(db: State, id: Str, deal_id: Str, novel_id: Str, today: Date) -> Bool {
  db.negotiations.row(id) is some(saved)
    and saved.novel_id == novel_id
    and saved.renews == deal_id
    and saved.stage.is_open
    and db.fits_its_deal(saved, today)
}
