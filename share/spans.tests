fn last_day(first: Str, months: Months) -> Text {
  span = Span(Date.parse(first) else panic("it's a date"), months)
  span.last.map(day => "{day}") else "none"
}

test last_day {
  "2027-03-01", 12  => "2028-02-29"
  "2028-01-29", 1   => "2028-02-28"
  "2028-01-30", 1   => "2028-02-29"
  "2028-01-31", 1   => "2028-02-29"
  "2027-03-15", 60  => "2032-03-14"
  "2027-01-01", 360 => "2056-12-31"
  "2028-02-29", 12  => "2029-02-28"
  "2027-03-31", 1   => "2027-04-30"
}

// This walks the calendar a day at a time, and stops short of the same date or the month after.
fn walk_to_last_day(first: Date, months: Int) -> Date {
  var day = first, months_begun = 0
  loop {
    next = day.plus_days(1) else panic("it's this century")
    if next.day == 1 { months_begun += 1 }
    if months_begun > months or (months_begun == months and next.day == first.day) { return day }
    day = next
  }
}

test "a term ends where a walk through the calendar does, from each day of two years" {
  for number in 0..731 {
    first = Date { year: 2027, month: 1, day: 1 }.plus_days(number) else panic("it's this century")
    expect Span(first, none) == Span { first, last: none }
    for months in [1, 2, 11, 12, 13] {
      expect Span(first, months) == Span { first, last: walk_to_last_day(first, months) }
    }
  }
}
