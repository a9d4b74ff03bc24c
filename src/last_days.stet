// A director changes a deal's last day.
import calls { Seen }
import time { Date }
import server/backend { Tx }
import ../share/inputs { Remark }
import ../share/rights
import ../share/spans { Span }
import ../share/summaries { Ending }
import ./access
import ./history
import ./negotiation { Negotiation }
import ./state { State }

export mutation change(
  edit db: State,
  edit tx: Tx,
  seen: Seen<Ending>,
  last: Date,
  reason: Remark,
) {
  id = seen.value.id
  saved = access.negotiation_to_decide(db, tx, id)
  if saved.stage is not :signed {
    fail calls.invalid("This isn't a deal that's in force, upcoming or expired.")
  }

  was = saved.days() else panic("a deal has a signature")
  seen.check_unchanged(Ending { id, last: was.last })
  if was.last == last { return }

  check_is_in_range(was.first, last)
  if db.is_renewed(id, saved.novel_id) {
    fail calls.invalid(
      "This deal has a signed renewal, which starts the day after it, so its last day can't be changed."
    )
  }

  deal = Negotiation { ..saved, span: Span { ..was, last }, signed_span: saved.signed_days() }
  check_days_are_free(db, id, deal)
  db.negotiations.put(id, deal)
  from = was.last.map(day => "{day}") else "No end"
  history.record(edit db, edit tx, id, "changed the last day from {from} to {last}", note: reason)
}

fn check_is_in_range(first: Date, last: Date) {
  latest = spans.latest_last_day(first)
  if last < first or last > latest {
    fail calls.invalid("Choose a day from {first} to {latest}.", field: "last")
  }
}

// Names the first deal that's in the way, so that the director knows how far this one can go.
fn check_days_are_free(db: State, id: Str, deal: Negotiation) {
  rows = db.negotiations.all_with_key(it => it.signed, deal.novel_id).to_list()
  clashes = rows.filter(((other_id, other)) => other_id != id and deal.competes_with(other))
  (_, next) = clashes.min_by(((_, other)) => first_day(other)) else return
  taken = rights.describe(rights.shared(next.bought(), deal.bought()))
  fail calls.invalid(
    "{next.buyer} has a deal for {taken} from {first_day(next)}, so choose an earlier day.",
    field: "last",
  )
}

fn first_day(deal: Negotiation) -> Date { deal.days()?.first else panic("a deal has a signature") }
