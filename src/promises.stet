// What the rules come to for a buyer, a day at a time. Nothing calls this code.
import time { Date }
import ../share/rights { Right }
import ../share/spans
import ./state { State }

// Whether the deal `id` lets its buyer use this right on that day.
spec fn holds_on(db: State, id: Str, novel_id: Str, right: Right, day: Date) -> Bool {
  has(db, id, novel_id, right)
    and if db.negotiations.row(id)?.span is some(span) {
      span.first <= day and if span.last is some(last) { day <= last }
    }
}

spec fn has(db: State, id: Str, novel_id: Str, right: Right) -> Bool {
  db.negotiations.row(id) is some(deal)
    and deal.novel_id == novel_id
    and deal.stage is :signed
    and deal.requested.has(right)
    and not deal.ruled_out.has(right)
}

// Every change keeps `sells_nothing_twice`, as rules.stet proves.
pub proof fn no_two_deals_hold_a_right_on_one_day(
  db: State,
  id: Text,
  other_id: Text,
  novel_id: Text,
  right: Right,
  day: Date,
) {
  require db.sells_nothing_twice() and id != other_id
  claim not (holds_on(db, id, novel_id, right, day)
    and holds_on(db, other_id, novel_id, right, day))

  prove not db.is_clash(id, other_id)
}

pub proof fn a_right_is_sold_through_its_last_day(
  db: State,
  id: Text,
  novel_id: Text,
  right: Right,
  day: Date,
) {
  require holds_on(db, id, novel_id, right, day)
  claim db.is_sold(novel_id, right, day, none)
}

pub proof fn a_right_is_free_once_its_deals_have_ended(
  db: State,
  novel_id: Text,
  right: Right,
  day: Date,
) {
  require every id: Text {
    if has(db, id, novel_id, right) {
      db.negotiations.row(id)?.span?.last is some(last) and last < day
    }
  }

  claim not db.is_sold(novel_id, right, day, none)
}

// The rules have a renewal start on the day after its deal's last, with only that deal's rights.
pub proof fn a_renewed_right_is_never_free_in_between(
  db: State,
  id: Text,
  renewal_id: Text,
  novel_id: Text,
  right: Right,
  day: Date,
) {
  require has(db, id, novel_id, right) and has(db, renewal_id, novel_id, right)
  require db.negotiations.row(id)?.span is some(span)
    and span.last is some(last)
    and db.negotiations.row(renewal_id)?.span is some(next)
    and next.first == spans.day_after(last)
    and span.first <= day
    and not next.ends_before(day)
  claim holds_on(db, id, novel_id, right, day) or holds_on(db, renewal_id, novel_id, right, day)
}
