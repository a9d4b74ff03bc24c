// The book's dates are those of the publisher's office, wherever an agent is traveling.
import time

// Korea has no daylight saving time.
pub fn date(at: Moment) -> time.Date { time.date(at + 9h) }
