// A director changes a deal's last day.
import calls { Seen }
import time { Date }
import server/backend { Tx }
import ../share/inputs { Remark }
import ../share/rights
import ../share/seoul
import ../share/spans { Span }
import ../share/summaries { Ending }
import ./access
import ./history
import ./negotiation { Negotiation }
import ./renewals
import ./state { State }

export mutation change(
  edit db: State,
  edit tx: Tx,
  seen: Seen<Ending>,
  last: Date,
  reason: Remark,
) {
  (id, today) = (seen.value.id, seoul.date(tx.now))
  saved = access.negotiation_to_decide(db, tx, id)
  if saved.stage is not :signed {
    fail calls.invalid("This isn't a deal that's in force, upcoming or expired.")
  }

  was = saved.days() else panic("a deal has a signature")
  seen.check_unchanged(Ending { id, last: was.last })
  if was.last == last { return }

  check_is_in_range(was.first, last)
  if db.is_renewed(id, saved.novel_id) {
    fail calls.invalid(
      "This deal has a signed renewal, which starts the day after it, so its last day can't be changed."
    )
  }

  deal = Negotiation { ..saved, span: Span { ..was, last }, signed_span: saved.signed_days() }
  check_days_are_free(db, id, deal)
  is_put_back = deal.is_binding(today) and not saved.is_binding(today)
  if is_put_back { check_titles_are_free(db, id, saved.novel_id) }

  db.negotiations.put(id, deal)
  if is_put_back {
    renewals.release_strays(edit db, edit tx, id, saved.novel_id, today)
  }

  from = was.last.map(day => "{day}") else "No end"
  history.record(edit db, edit tx, id, "changed the last day from {from} to {last}", note: reason)
}

fn check_is_in_range(first: Date, last: Date) {
  latest = spans.latest_last_day(first)
  if last < first or last > latest {
    fail calls.invalid("Choose a day from {first} to {latest}.", field: "last")
  }
}

// Names the first deal that's in the way, so that the director knows how far this one can go.
fn check_days_are_free(db: State, id: Str, deal: Negotiation) {
  clashes = db.negotiations.all()
    .to_list()
    .filter(
      ((other_id, other)) => other_id != id
        and deal.competes_with(other)
        and (other.novel_id == deal.novel_id or were_signed_as_one_novel(db, id, other_id))
    )

  (_, next) = clashes.min_by(((_, other)) => first_day(other)) else return
  taken = rights.describe(rights.shared(next.bought(), deal.bought()))
  entry = if next.novel_id == deal.novel_id {
    ""
  } else {
    ", signed under the same title and now listed as {access.novel(db, next.novel_id).title}"
  }

  fail calls.invalid(
    "{next.buyer} has a deal for {taken} from {first_day(next)}{entry}, so choose an earlier day.",
    field: "last",
  )
}

// Once a retitled novel's deal has expired, another entry can take its titles and be sold under
// them.
fn were_signed_as_one_novel(db: State, id: Str, other_id: Str) -> Bool {
  (some(own), some(theirs)) = (db.signed_as(id), db.signed_as(other_id)) else return false
  state.shares_identity(own, theirs)
}

fn check_titles_are_free(db: State, id: Str, novel_id: Str) {
  naming = db.signed_as(id) else panic("it's a deal, and no novel leaves the catalog")
  other = db.other_novel_listed_as(naming, novel_id) else return
  fail calls.invalid(
    "Another entry, {other.title}, now has the author and a title that this deal was signed under, so it can't be put back in force."
  )
}

fn first_day(deal: Negotiation) -> Date { deal.days()?.first else panic("a deal has a signature") }
