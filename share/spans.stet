// The days for which a deal holds its rights. They're Seoul's.
import time { Date }
import ./inputs { Months }

// Both days are included. `last` is none if there's no end.
pub data Span { first: Date, last: Date? }

// The last day is the day before the same date that many months later, or that month's last day if
// it has no such date.
pub fn Span.new(first: Date, months: Months?) -> Span {
  claim result.first == first and (result.last is none) == (months is none)
  claim if months is some(count) {
    result.last is some(last) and is_last_day(first, count, last)
  }

  count = months else return Span { first, last: none }
  later = first.plus_months(count) else panic("no deal runs past the year 9999")
  Span { first, last: if later.day == first.day { day_before(later) } else { later } }
}

spec fn is_last_day(first: Date, months: Int, last: Date) -> Bool {
  count = first.year * 12 + first.month - 1 + months
  (year, month) = (count / 12, count % 12 + 1)
  length = time.days_in_month(year, month)
  if first.day > length {
    return (last.year, last.month, last.day) == (year, month, length)
  }

  next = day_after(last)
  (next.year, next.month, next.day) == (year, month, first.day)
}

// The furthest that a deal's last day can be moved.
pub fn latest_last_day(first: Date) -> Date {
  claim is_last_day(first, 360, result)

  Span(first, 360).last else panic("it has a term")
}

pub fn day_after(day: Date) -> Date {
  claim every other: Date { (day < other) == (result <= other) }

  day.plus_days(1) else panic("no deal runs past the year 9999")
}

fn day_before(day: Date) -> Date { day.plus_days(-1) else panic("it's at least a month in") }

pub fn Span.ends_before(self, day: Date) -> Bool { @last is some(last) and last < day }

pub fn Span.overlaps(self, other: Span) -> Bool {
  not @ends_before(other.first) and not other.ends_before(@first)
}

// Where a deal that hasn't been reverted stands on some day.
pub table DealStatus | label: Str {
  in_force           | "In force"
  upcoming           | "Upcoming"
  expired            | "Expired"
}

pub fn Span.status(self, today: Date) -> DealStatus {
  if @ends_before(today) { return :expired }
  if today < @first { :upcoming } else { :in_force }
}
