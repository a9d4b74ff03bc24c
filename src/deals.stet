// What a director decides: signing a deal, sending it back to its agent, and reverting it.
import calls { Seen }
import time { Date }
import server/backend { Tx, User }
import ../share/inputs { Remark }
import ../share/rights { Right }
import ../share/seoul
import ../share/spans { Span }
import ../share/summaries { Signing, Standing, Summary }
import ./access
import ./history
import ./negotiation { Negotiation, Signature }
import ./renewals
import ./state { State }
import ./summarize

// Changes are saved one at a time. So of two signings that arrive together, the second finds that
// the first has bought its rights.
// allow(mass-assignment): The naming that was seen is only compared, and never saved.
export mutation sign(user: User, edit db: State, edit tx: Tx, seen: Seen<Signing>) {
  spec deal_id = seen.value.deal.id

  // What's sold, to whom, for how much and for which days is what the director's screen showed.
  claim if succeeds { is_signed_as_shown(db, user, seen.value) }

  // So are its titles and author. The rules let only a deal have a former naming.
  claim if succeeds and not (old db).former_namings.has(deal_id) {
    db.signed_as(deal_id) == seen.value.naming
  }

  // It changes no other negotiation, and no other deal has any of its rights on any of its days.
  claim if succeeds {
    db.negotiations.differs_only_at((old db).negotiations, deal_id)
  }

  claim if succeeds {
    every other_id: Text { not db.is_clash(deal_id, other_id) }
  }

  // These promise nothing more. They're the parts of the rules whose proofs need a hint.
  claim tx.now == (old tx).now
  claim if succeeds {
    day = seoul.date(tx.now)
    (old db).negotiations.row(deal_id) is some(was)
      and db.negotiations.row(deal_id) is some(now)
      and (old db).runs_as_agreed(deal_id, was, now, day)
      and (old db).fits_its_deal(was, day)
      and not (old db).has_titles_sold_elsewhere(was.novel_id, day)
      and db.renews_alone(deal_id, now, day)
      and db.history.count_in(:under(deal_id)) > (old db).history.count_in(:under(deal_id))
  }

  (id, today) = (seen.value.deal.id, seoul.date(tx.now))
  saved = access.negotiation_to_decide(db, tx, id)
  check_can_sign(saved, db.sold_for(saved, today))
  check_sender(db, user, id, saved.agent_id)
  refuse_if_sold_elsewhere(db, saved.novel_id, today)

  // Its edits were checked too, but not any made while a clock that was wrong had its deal expired.
  renewals.check_follows_deal(db, id, saved, today)
  (deal, others) =
    (summarize.one(db, user, today, id), summarize.for_novel(db, user, today, saved.novel_id))
  seen.check_unchanged(deal.signing(others))

  signature = Signature { director_id: tx.user_id, at: tx.now }
  span = Span(deal.would_start, access.own_terms(db, user, id).months)
  prove span == Span(deal.would_start, db.offer(id).2)
  proof other_deals_end_first(db, saved, today, span.first)
  db.negotiations.put(id, Negotiation {
    ..saved,
    stage: :signed,
    signature,
    span,
    renews: deal.renews,
  })

  record_sale(edit db, edit tx, deal, others)
}

// A screen that showed no days stands for no end.
spec fn is_signed_as_shown(db: State, user: User, shown: Signing) -> Bool {
  terms = access.terms(db, user, shown.deal.id)
  db.negotiations.row(shown.deal.id) is some(deal)
    and deal.buyer == shown.deal.buyer
    and (every right: Right { deal.bought().has(right) == shown.deal.on_table.has(right) })
    and terms?.advance == shown.deal.advance
    and terms?.royalty == shown.deal.royalty
    and terms?.months == shown.deal.months
    and deal.span is some(span)
    and if shown.days is some(days) { span == days } else { span.last is none }
}

// With no call-back due, nothing in the proposal is sold. So any other deal for it has expired, or
// is the one that it renews.
proof fn other_deals_end_first(db: State, saved: Negotiation, today: Date, first: Date) {
  require saved.stage.is_open and not saved.needs_call_back(db.sold_for(saved, today))
  require today <= first
  require if db.deal_to_follow(saved, today) is some(renewed) {
    renewed.span is some(span) and span.ends_before(first)
  }

  claim every other_id: Text {
    if db.negotiations.row(other_id) is some(other)
        and other.novel_id == saved.novel_id
        and rights.overlap(other.bought(), saved.proposal()) {
      other.span is some(theirs) and theirs.ends_before(first)
    }
  }

  prove every right in saved.proposal() {
    not db.is_sold(saved.novel_id, right, today, saved.renews)
  }
}

// The claims spare the rules' proofs from reading how the lines are worded.
fn record_sale(edit db: State, edit tx: Tx, deal: Summary, others: [Summary]) {
  claim history.only_adds_lines(old db, db, (old tx).user_id, (old tx).now)
  claim db.history.count_in(:under(deal.id)) > (old db).history.count_in(:under(deal.id))

  notify_rivals(edit db, edit tx, deal, others, lost => "sold {lost} to {deal.buyer}")
  history.record(edit db, edit tx, deal.id, "signed the deal for {rights.describe(deal.on_table)}")
}

// Adds a line to each rival's history. `event` words it, given the rights that both are after.
fn notify_rivals(
  edit db: State,
  edit tx: Tx,
  deal: Summary,
  others: [Summary],
  event: fn(Str) -> Text,
) {
  notices = deal.rivals(others)
    .map(rival => (rival.id, event(rights.describe(rights.shared(rival.on_table, deal.on_table)))))

  history.notify(edit db, edit tx, deal.id, notices)
}

// The rules would all hold if nothing could be signed, so this claims just when it can.
fn check_can_sign(saved: Negotiation, sold: [Right]) {
  claim succeeds == (saved.stage is :ready and not saved.needs_call_back(sold))

  if saved.stage is :signed { fail calls.invalid("This deal has already been signed.") }
  if saved.stage is not :ready {
    fail calls.invalid("Its agent hasn't marked this as ready to sign.")
  }

  if not saved.needs_call_back(sold) { return }

  lost = rights.shared(saved.proposal(), sold)
  reason = if lost.is_empty() {
    "What's on the table has changed"
  } else {
    "Another buyer has signed for {rights.describe(lost)}"
  }

  fail calls.invalid("{reason}, so this wasn't signed. {saved.buyer} needs a call-back first.")
}

// The rules don't cover a negotiation that an earlier release handed over and left ready.
fn check_sender(db: State, user: User, id: Str, agent_id: Str) {
  if access.last_author(db, user, id, history.sent_for_signing) != agent_id {
    fail calls.invalid(
      "This was sent for signing by an earlier agent, so send it back to its new one."
    )
  }
}

// An earlier release, or a clock that was wrong, may have let in an entry under another's deal's
// titles.
fn refuse_if_sold_elsewhere(db: State, novel_id: Str, today: Date) {
  claim succeeds == (db.novels.has(novel_id) and not db.has_titles_sold_elsewhere(novel_id, today))

  naming = access.novel(db, novel_id).naming()
  other_id = db.other_novel_sold_as(naming, novel_id, today) else return
  listed_as = access.novel(db, other_id).title
  fail calls.invalid(
    "Another entry, {listed_as}, has a deal signed under this one's author and title, so this wasn't signed."
  )
}

export mutation send_back(
  user: User,
  edit db: State,
  edit tx: Tx,
  seen: Seen<Standing>,
  reason: Remark,
) {
  claim if succeeds {
    history.adds_note(old db, db, seen.value.id, reason) and not inputs.looks_blank(reason)
  }

  id = seen.value.id
  saved = access.negotiation_to_decide(db, tx, id)
  if saved.stage is not :ready { fail calls.invalid("This isn't waiting to be signed.") }
  summarize.check_seen(db, user, seoul.date(tx.now), seen)
  db.negotiations.put(id, Negotiation { ..saved, stage: :negotiating })
  history.record(edit db, edit tx, id, "sent it back", note: reason)
}

// The deal stays in the book, and its rights are for sale again.
export mutation revert(
  user: User,
  edit db: State,
  edit tx: Tx,
  seen: Seen<Standing>,
  reason: Remark,
) {
  id = seen.value.id
  saved = access.negotiation_to_decide(db, tx, id)
  if saved.stage is not :signed { fail calls.invalid("This isn't a deal that's in force.") }
  today = seoul.date(tx.now)
  if not saved.is_binding(today) {
    fail calls.invalid("This deal has expired, so it can't be reverted.")
  }

  if db.has_signed_renewal(id, saved.novel_id) {
    fail calls.invalid("This deal has an upcoming renewal, so revert that first.")
  }

  summarize.check_seen(db, user, today, seen)

  db.negotiations.put(id, Negotiation { ..saved, stage: :reverted })
  (deal, others) =
    (summarize.one(db, user, today, id), summarize.for_novel(db, user, today, saved.novel_id))
  notify_rivals(edit db, edit tx, deal, others, freed => "put {freed} back on the table")
  history.record(edit db, edit tx, id, "reverted the deal", note: reason)
}
