// What a director decides: signing a deal, sending it back to its agent, and reverting it.
import calls { Seen }
import time { Date }
import server/backend { Tx, User }
import ../share/inputs { Remark }
import ../share/rights { Right }
import ../share/seoul
import ../share/spans { Span }
import ../share/summaries { Signing, Standing, Summary }
import ./access
import ./history
import ./negotiation { Negotiation, Signature }
import ./renewals
import ./state { State }
import ./summarize

// Changes are saved one at a time. So of two signings that arrive together, the second finds that
// the first has bought its rights.
// allow(mass-assignment): The naming that was seen is only compared, and never saved.
export mutation sign(user: User, edit db: State, edit tx: Tx, seen: Seen<Signing>) {
  // What's sold, to whom and for how much, is what the director's screen showed.
  claim if succeeds {
    db.negotiations.row(seen.value.deal.id) is some(deal)
      and deal.buyer == seen.value.deal.buyer
      and every right: Right {
        deal.bought().has(right) == seen.value.deal.on_table.has(right)
      }
  }

  claim if succeeds {
    terms = access.terms(db, user, seen.value.deal.id)
    terms?.advance == seen.value.deal.advance
      and terms?.royalty == seen.value.deal.royalty
      and terms?.months == seen.value.deal.months
  }

  // It's signed under the titles and author that the screen showed. The rules let only a deal have
  // a former naming.
  claim if succeeds and not (old db).former_namings.has(seen.value.deal.id) {
    db.signed_as(seen.value.deal.id) == seen.value.naming
  }

  // It runs for the days that the screen showed, or has no end if that showed none.
  claim if succeeds {
    db.negotiations.row(seen.value.deal.id)?.span is some(span)
      and if seen.value.days is some(shown) { span == shown } else { span.last is none }
  }

  // It changes no other negotiation, and no other deal has any of its rights on any of its days.
  claim if succeeds {
    db.negotiations.differs_only_at((old db).negotiations, seen.value.deal.id)
  }

  claim if succeeds {
    every other_id: Text { not db.is_clash(seen.value.deal.id, other_id) }
  }

  // The rules ask these of the row that's saved.
  claim tx.now == (old tx).now
  claim if succeeds {
    signed_id = seen.value.deal.id
    (was, now) = ((old db).negotiations.row(signed_id), db.negotiations.row(signed_id))
    (old db).runs_as_agreed(signed_id, was, now, seoul.date(tx.now))
  }

  claim if succeeds {
    (old db).negotiations.row(seen.value.deal.id) is some(was)
      and (old db).novels.row(was.novel_id) is some(novel)
      and not (old db).is_sold_elsewhere(novel.naming(), was.novel_id, seoul.date(tx.now))
  }

  claim if succeeds {
    db.negotiations.row(seen.value.deal.id) is some(deal)
      and db.renews_alone(seen.value.deal.id, deal, seoul.date(tx.now))
  }

  (id, today) = (seen.value.deal.id, seoul.date(tx.now))
  saved = access.negotiation_to_decide(db, tx, id)
  check_can_sign(saved, db.sold_for(saved, today))
  check_sender(db, user, id, saved.agent_id)
  refuse_if_sold_elsewhere(db, saved.novel_id, today)

  // Its edits were checked too, but not any made while a clock that was wrong had its deal expired.
  renewals.check_follows_deal(db, id, saved, today)
  (deal, others) =
    (summarize.one(db, user, today, id), summarize.for_novel(db, user, today, saved.novel_id))
  seen.check_unchanged(deal.signing(others))

  // No call-back is due, so nothing in the proposal has been sold.
  prove every right in saved.proposal() {
    not db.is_sold(saved.novel_id, right, today, saved.renews)
  }

  signature = Signature { director_id: tx.user_id, at: tx.now }
  span = Span(deal.would_start, access.own_terms(db, user, id).months)
  prove every right: Right {
    saved.proposal().has(right) == seen.value.deal.on_table.has(right)
  }

  prove span == Span(deal.would_start, db.offer(id).2)

  // Every other deal for any of it ends before this starts.
  prove today <= span.first
  prove every other_id: Text {
    if db.negotiations.row(other_id) is some(other)
        and other.novel_id == saved.novel_id
        and rights.overlap(other.bought(), saved.proposal()) {
      other.span is some(theirs) and theirs.ends_before(span.first)
    }
  }

  db.negotiations.put(id, Negotiation {
    ..saved,
    stage: :signed,
    signature,
    span,
    renews: deal.renews,
  })

  record_sale(edit db, edit tx, deal, others)
}

// The claims spare the rules' proofs from reading how the lines are worded.
fn record_sale(edit db: State, edit tx: Tx, deal: Summary, others: [Summary]) {
  claim history.only_adds_lines(old db, db, (old tx).user_id, (old tx).now)
  claim db.history.count_in(:under(deal.id)) > (old db).history.count_in(:under(deal.id))

  notices = deal.rivals(others).map(rival => {
    lost = rights.shared(rival.on_table, deal.on_table)
    (rival.id, "sold {rights.describe(lost)} to {deal.buyer}")
  })

  history.notify(edit db, edit tx, deal.id, notices)
  history.record(edit db, edit tx, deal.id, "signed the deal for {rights.describe(deal.on_table)}")
}

// The rules would all hold if nothing could be signed, so this claims just when it can.
fn check_can_sign(saved: Negotiation, sold: [Right]) {
  claim succeeds == (saved.stage is :ready and not saved.needs_call_back(sold))

  if saved.stage is :signed { fail calls.invalid("This deal has already been signed.") }
  if saved.stage is not :ready {
    fail calls.invalid("Its agent hasn't marked this as ready to sign.")
  }

  if not saved.needs_call_back(sold) { return }

  lost = rights.shared(saved.proposal(), sold)
  reason = if lost.is_empty() {
    "What's on the table has changed"
  } else {
    "Another buyer has signed for {rights.describe(lost)}"
  }

  fail calls.invalid("{reason}, so this wasn't signed. {saved.buyer} needs a call-back first.")
}

// The rules don't cover a negotiation that an earlier release handed over and left ready.
fn check_sender(db: State, user: User, id: Str, agent_id: Str) {
  if access.last_author(db, user, id, history.sent_for_signing) != agent_id {
    fail calls.invalid(
      "This was sent for signing by an earlier agent, so send it back to its new one."
    )
  }
}

// An earlier release, or a clock that was wrong, may have let in an entry under another's deal's
// titles.
fn refuse_if_sold_elsewhere(db: State, novel_id: Str, today: Date) {
  claim succeeds
    == (db.novels.row(novel_id) is some(novel)
      and not db.is_sold_elsewhere(novel.naming(), novel_id, today))

  naming = access.novel(db, novel_id).naming()
  other_id = db.other_novel_sold_as(naming, novel_id, today) else return
  listed_as = access.novel(db, other_id).title
  fail calls.invalid(
    "Another entry, {listed_as}, has a deal signed under this one's author and title, so this wasn't signed."
  )
}

export mutation send_back(
  user: User,
  edit db: State,
  edit tx: Tx,
  seen: Seen<Standing>,
  reason: Remark,
) {
  claim if succeeds {
    history.adds_note(old db, db, seen.value.id, reason) and not inputs.looks_blank(reason)
  }

  id = seen.value.id
  saved = access.negotiation_to_decide(db, tx, id)
  if saved.stage is not :ready { fail calls.invalid("This isn't waiting to be signed.") }
  summarize.check_seen(db, user, seoul.date(tx.now), seen)
  db.negotiations.put(id, Negotiation { ..saved, stage: :negotiating })
  history.record(edit db, edit tx, id, "sent it back", note: reason)
}

// The deal stays in the book, and its rights are for sale again.
export mutation revert(
  user: User,
  edit db: State,
  edit tx: Tx,
  seen: Seen<Standing>,
  reason: Remark,
) {
  id = seen.value.id
  saved = access.negotiation_to_decide(db, tx, id)
  if saved.stage is not :signed { fail calls.invalid("This isn't a deal that's in force.") }
  today = seoul.date(tx.now)
  if not saved.is_binding(today) {
    fail calls.invalid("This deal has expired, so it can't be reverted.")
  }

  if db.has_signed_renewal(id, saved.novel_id) {
    fail calls.invalid("This deal has an upcoming renewal, so revert that first.")
  }

  summarize.check_seen(db, user, today, seen)

  db.negotiations.put(id, Negotiation { ..saved, stage: :reverted })
  (deal, others) =
    (summarize.one(db, user, today, id), summarize.for_novel(db, user, today, saved.novel_id))
  notices = deal.rivals(others).map(rival => {
    freed = rights.shared(rival.on_table, deal.on_table)
    (rival.id, "put {rights.describe(freed)} back on the table")
  })

  history.notify(edit db, edit tx, id, notices)
  history.record(edit db, edit tx, id, "reverted the deal", note: reason)
}
