// A director changes a deal's last day.
import calls { Seen }
import time { Date }
import server/backend { Tx }
import ../share/inputs { Remark }
import ../share/rights { Right }
import ../share/seoul
import ../share/spans { Span }
import ../share/summaries { Ending }
import ./access
import ./history
import ./lapsed_renewals
import ./negotiation { Negotiation }
import ./roles
import ./state { State }

export mutation change(
  edit db: State,
  edit tx: Tx,
  seen: Seen<Ending>,
  last: Date,
  reason: Remark,
) {
  spec deal_id = seen.value.id
  spec is_new_day = seen.value.last != last

  // A director takes it from the day that their screen showed to the one that they picked.
  claim if succeeds { roles.is_director((old tx).role) }
  claim if succeeds {
    (old db).negotiations.row(deal_id)?.days()?.last == seen.value.last
      and db.negotiations.row(deal_id)?.days()?.last == last
  }

  // The day that it already has changes nothing, and any other is recorded with its reason.
  claim if not is_new_day { identical(db, old db) }
  claim if succeeds and is_new_day {
    history.adds_note(old db, db, deal_id, reason) and not inputs.looks_blank(reason)
  }

  // No other deal has any of its rights on any of its days.
  claim if succeeds and is_new_day {
    every other_id: Text { not db.is_clash(deal_id, other_id) }
  }

  // Nothing else about it changes, and no other negotiation does, except by being unlinked.
  claim if succeeds and is_new_day { changes_only_last_day(old db, db, deal_id) }
  claim if succeeds { leaves_others_alone(old db, db, deal_id, seoul.date(tx.now)) }

  // These promise nothing more. They're the part of the rules whose proof needs a hint.
  claim tx.now == (old tx).now
  claim if succeeds and is_new_day {
    db.negotiations.row(deal_id) is some(now)
      and if state.is_put_back((old db).negotiations.row(deal_id), now, seoul.date(tx.now)) {
        db.has_no_wrong_link(deal_id, now.novel_id, seoul.date(tx.now))
      }
  }

  (id, today) = (seen.value.id, seoul.date(tx.now))
  saved = access.negotiation_to_decide(db, tx, id)
  if saved.stage is not :signed {
    fail calls.invalid("This isn't a deal that's in force, upcoming or expired.")
  }

  was = saved.days() else panic("a deal has a signature")
  seen.check_unchanged(Ending { id, last: was.last })
  if was.last == last { return }

  deal = Negotiation { ..saved, span: Span { ..was, last }, signed_span: saved.signed_days() }
  is_put_back = deal.is_binding(today) and not saved.is_binding(today)
  check_is_in_range(was.first, last)
  check_has_no_signed_renewal(db, id, deal.novel_id)
  check_days_are_free(db, id, deal)
  if is_put_back { refuse_if_listed_elsewhere(db, id, deal.novel_id) }

  save(edit db, edit tx, id, deal, describe_change(was.last, last), reason)
  if is_put_back {
    lapsed_renewals.unlink_those_that_cannot_follow(edit db, edit tx, id, deal.novel_id, today)
  }
}

spec fn changes_only_last_day(before: State, after: State, id: Str) -> Bool {
  before.negotiations.row(id) is some(saved)
    and after.negotiations.row(id) is some(deal)
    and saved.stage is :signed
    and state.differs_only_in_last_day(saved, deal)
}

// Another negotiation is at most unlinked from the deal, and only as that's put back in force.
spec fn leaves_others_alone(before: State, after: State, deal_id: Str, today: Date) -> Bool {
  every id: Text {
    id == deal_id
      or identical(after.negotiations.row(id), before.negotiations.row(id))
      or (lapsed_renewals.was_unlinked(before, after, id, deal_id)
        and before.negotiations.row(deal_id)?.status(today) == :expired
        and after.negotiations.row(deal_id)?.is_binding(today) == true)
  }
}

fn describe_change(was: Date?, last: Date) -> Text {
  "changed the last day from {was.map(day => "{day}") else "No end"} to {last}"
}

// The claims spare the rules' proofs from reading how the line is added.
fn save(edit db: State, edit tx: Tx, id: Str, deal: Negotiation, event: Str, reason: Remark) {
  claim tx.now == (old tx).now
  claim db.negotiations.differs_only_at((old db).negotiations, id)
    and identical(db.negotiations.row(id), some(deal))
  claim history.adds_note(old db, db, id, reason)
  claim every other_id: Text {
    db.history.count_in(:under(other_id)) >= (old db).history.count_in(:under(other_id))
  }

  db.negotiations.put(id, deal)
  history.record(edit db, edit tx, id, event, note: reason)
}

fn check_is_in_range(first: Date, last: Date) {
  claim succeeds == (first <= last <= spans.latest_last_day(first))

  latest = spans.latest_last_day(first)
  if last < first or last > latest {
    fail calls.invalid("Choose a day from {first} to {latest}.", field: "last")
  }
}

fn check_has_no_signed_renewal(db: State, id: Str, novel_id: Str) {
  if db.has_signed_renewal(id, novel_id) {
    fail calls.invalid(
      "This deal has a signed renewal, which starts the day after it, so its last day can't be changed."
    )
  }
}

// Names the first deal that's in the way, so that the director knows how far this one can go.
fn check_days_are_free(db: State, id: Str, deal: Negotiation) {
  claim succeeds == every other_id: Text { not is_in_the_way(db, other_id, id, deal) }

  clashes = db.negotiations.all()
    .to_list()
    .filter(
      ((other_id, other)) => other_id != id
        and deal.competes_with(other)
        and (other.novel_id == deal.novel_id or were_signed_as_one_novel(db, id, other_id))
    )

  prove every (other_id, _) in clashes { is_in_the_way(db, other_id, id, deal) }
  (_, next) = clashes.min_by(((_, other)) => first_day(other)) else return
  taken = rights.describe(rights.shared(next.bought(), deal.bought()))
  entry = if next.novel_id == deal.novel_id {
    ""
  } else {
    ", signed under the same title and now listed as {access.novel(db, next.novel_id).title}"
  }

  fail calls.invalid(
    "{next.buyer} has a deal for {taken} from {first_day(next)}{entry}, so choose an earlier day.",
    field: "last",
  )
}

// Whether another deal has one of this one's rights on one of its days, under any name for its
// novel.
spec fn is_in_the_way(db: State, other_id: Str, id: Str, deal: Negotiation) -> Bool {
  other_id != id
    and db.negotiations.row(other_id) is some(other)
    and deal.shares_a_day_with(other)
    and (any right: Right { deal.bought().has(right) and other.bought().has(right) })
    and (other.novel_id == deal.novel_id
      or (db.signed_as(id) is some(own)
        and db.signed_as(other_id) is some(theirs)
        and state.is_same_novel(own, theirs)))
}

// Once a retitled novel's deal has expired, another entry can take its titles and be sold under
// them.
fn were_signed_as_one_novel(db: State, id: Str, other_id: Str) -> Bool {
  (some(own), some(theirs)) = (db.signed_as(id), db.signed_as(other_id)) else return false
  state.shares_identity(own, theirs)
}

// Another entry may have taken the titles that it was signed under while it was expired.
fn refuse_if_listed_elsewhere(db: State, id: Str, novel_id: Str) {
  naming = db.signed_as(id) else panic("it's a deal, and no novel leaves the catalog")
  other = db.other_novel_listed_as(naming, novel_id) else return
  fail calls.invalid(
    "Another entry, {other.title}, now has the author and a title that this deal was signed under, so it can't be put back in force."
  )
}

fn first_day(deal: Negotiation) -> Date { deal.days()?.first else panic("a deal has a signature") }
