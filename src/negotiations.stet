// An agent records a buyer's interest, and keeps it up to date.
import calls { Edit }
import time { Date }
import server/backend { Now, Tx, User }
import server/private_rows { Private }
import ../share/inputs { Dollars, Line, Months, Name, Percent }
import ../share/rights { Right }
import ../share/seoul
import ../share/summaries { Summary }
import ./access
import ./account
import ./blank_names
import ./history
import ./negotiation { Negotiation, Terms }
import ./renewals
import ./spelling
import ./state { State }
import ./summarize

// What an agent fills in.
pub data Interest {
  buyer: Name,
  contact: Line = "",
  requested: List<Right>,
  advance: Dollars? = none,
  royalty: Percent? = none,
  months: Months? = none,
}

// Gives the newest first, which is the reverse order of their ids.
export query list(user: User, now: Now, db: State) -> List<Summary> {
  summarize.everything(db, user, seoul.date(now)).sorted_by(summary => summary.id).reversed()
}

export query one(user: User, now: Now, db: State, id: Text) -> Summary {
  claim if succeeds {
    result.id == id and summarize.is_true(db, user, seoul.date(now), result)
  }

  summarize.one(db, user, seoul.date(now), id)
}

// Every negotiation for the same novel as this one, including itself.
export query beside(user: User, now: Now, db: State, id: Text) -> List<Summary> {
  summarize.for_novel(db, user, seoul.date(now), access.negotiation(db, id).novel_id)
}

// The ids of the other buyers' negotiations, at any stage, that asked for any of a deal's rights.
export query also_asked(_: User, db: State, id: Text) -> List<Text> {
  claim succeeds == db.negotiations.has(id)
  claim if succeeds {
    every other_id: Text { result.has(other_id) == is_prospect(db, other_id, id) }
  }

  deal = access.negotiation(db, id)
  if not deal.stage.was_signed() { return [] }
  (buyer, bought) = (spelling.key(deal.buyer), deal.proposal())
  rows = db.negotiations.all_with_key(it => it.novel, deal.novel_id).to_list()
  askers = rows.filter(
    ((_, other)) => rights.overlap(other.requested, bought) and spelling.key(other.buyer) != buyer
  )

  askers.map(((other_id, _)) => other_id)
}

// Whether it's another buyer's, for the same novel, and its request has a right that the deal got.
spec fn is_prospect(db: State, other_id: Str, deal_id: Str) -> Bool {
  db.negotiations.row(deal_id) is some(deal)
    and deal.stage is :signed | :reverted
    and db.negotiations.row(other_id) is some(other)
    and other.novel_id == deal.novel_id
    and spelling.key(other.buyer) != spelling.key(deal.buyer)
    and any right in other.requested { deal.requested.has(right) and not deal.ruled_out.has(right) }
}

export query buyers(_: User, db: State) -> List<Text> {
  var names = Map<Text, Text>()
  for row in db.negotiations.all() { names[spelling.key(row.value().buyer)] = row.value().buyer }
  names.values().sorted()
}

export query interest(user: User, db: State, id: Text) -> Interest {
  saved = access.editable_negotiation(db, user.id, id)
  as_interest(saved, access.own_terms(db, user, id))
}

// If some of the rights are sold, the buyer is due a call-back straight away.
export mutation record(
  _: User,
  edit db: State,
  edit tx: Tx,
  novel_id: Text,
  interest: Interest,
) -> Text {
  _ = access.novel(db, novel_id)
  Interest { buyer, contact, advance, royalty, months, .. } = interest
  blank_names.refuse(buyer, "buyer")
  requested = rights.in_order(interest.requested)
  (id, added) = (tx.new_id(), Negotiation { novel_id, agent_id: tx.user_id, buyer, requested })
  check_is_worth_opening(db, id, added, seoul.date(tx.now))
  db.negotiations.insert(id, added)
  db.terms.insert(id, Private(id, Terms { contact, advance, royalty, months }))
  history.record(edit db, edit tx, id, "recorded interest in {rights.describe(requested)}")
  id
}

export mutation update(
  user: User,
  edit db: State,
  edit tx: Tx,
  id: Text,
  change: Edit<Interest>,
) -> Interest {
  saved = access.editable_negotiation(db, tx.user_id, id)
  terms = access.own_terms(db, user, id)
  was = as_interest(saved, terms)
  typed = change.over(was)
  blank_names.refuse(typed.buyer, "buyer")
  now = Interest { ..typed, requested: rights.in_order(typed.requested) }
  if now == was { return now }

  var edited = Negotiation { ..saved, buyer: now.buyer, requested: now.requested }
  if edited != saved {
    edited.ruled_out = still_ruled_out(saved, now)
    check_is_worth_opening(db, id, edited, seoul.date(tx.now))
  }

  // Being ready means that the buyer has agreed to these very terms.
  var changes = describe_changes(was, now)
  if saved.stage is :ready and Interest { ..now, contact: was.contact } != was {
    edited.stage = :negotiating
    changes.push("took it off the signing desk")
  }

  revised = Terms {
    ..terms,
    contact: now.contact,
    advance: now.advance,
    royalty: now.royalty,
    months: now.months,
  }

  save_edit(edit db, edit tx, id, edited, revised, rights.spoken_list(changes))
  now
}

// The claims spare the rules' proofs from reading how the edit was worked out.
fn save_edit(edit db: State, edit tx: Tx, id: Str, edited: Negotiation, terms: Terms, event: Str) {
  claim tx.now == (old tx).now
  claim db.negotiations.differs_only_at((old db).negotiations, id)
    and identical(db.negotiations.row(id), some(edited))
  claim db.offer(id) == (terms.advance, terms.royalty, terms.months)

  db.negotiations.put(id, edited)
  db.terms.put(id, Private(id, terms))
  history.record(edit db, edit tx, id, event)
}

// Refuses a request that has nothing for sale in it, that would have a buyer bid against itself, or
// that a renewal can't make.
pub fn check_is_worth_opening(db: State, id: Str, wanted: Negotiation, today: Date) {
  claim if succeeds { db.fits_its_deal(wanted, today) }
  claim if succeeds { db.renews_alone(id, wanted, today) }

  renewals.check_follows_deal(db, id, wanted, today)
  if wanted.requested.is_empty() {
    fail calls.invalid("Choose at least one language and format.", field: "requested")
  }

  if wanted.narrowed(db.sold_for(wanted, today)).is_empty() {
    fail calls.invalid("All of those rights have been sold.", field: "requested")
  }

  buyer = spelling.key(wanted.buyer)
  for row in db.negotiations.all_with_key(it => it.novel, wanted.novel_id) {
    other = row.value()
    if row.key() == id or not other.stage.is_open { continue }
    common = rights.shared(other.requested, wanted.requested)
    if not common.is_empty() and spelling.key(other.buyer) == buyer {
      agent = account.name_of(db, other.agent_id)
      fail calls.invalid(
        "{agent} is already talking to {other.buyer} about {rights.describe(common)}.",
        field: "requested",
      )
    }
  }
}

// A call-back was with one buyer, about the rights that they were asking for. So a right that's
// asked for anew starts afresh, and another buyer has heard nothing.
fn still_ruled_out(saved: Negotiation, now: Interest) -> List<Right> {
  if spelling.key(now.buyer) != spelling.key(saved.buyer) { return [] }
  rights.shared(rights.shared(saved.ruled_out, saved.requested), now.requested)
}

fn as_interest(saved: Negotiation, terms: Terms) -> Interest {
  Terms { contact, advance, royalty, months, .. } = terms
  Interest { buyer: saved.buyer, contact, requested: saved.requested, advance, royalty, months }
}

fn describe_changes(was: Interest, now: Interest) -> List<Text> {
  // No field is changed without a word in the history.
  claim result.is_empty() == (now == was)

  var changes = List<Text>()
  if now.buyer != was.buyer {
    changes.push("changed the buyer from {was.buyer} to {now.buyer}")
  }

  if now.contact != was.contact { changes.push("changed the contact") }
  if now.requested != was.requested {
    changes.push("changed the request to {rights.describe(now.requested)}")
  }

  if (now.advance, now.royalty, now.months) != (was.advance, was.royalty, was.months) {
    offer = inputs.describe_offer(now.advance, now.royalty, now.months)
    changes.push("changed the offer to {offer}")
  }

  changes
}
