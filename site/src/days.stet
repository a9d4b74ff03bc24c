// How a deal's first and last days are written.
import locale
import time { Date }
import ../../share/spans { Span }

pub fn describe_end(last: Date?) -> Text {
  if last is some(day) { locale.date(day) } else { "No end" }
}

pub fn describe_until(last: Date?) -> Text {
  if last is some(day) { "until {locale.date(day)}" } else { "No end" }
}

// Takes what `Summary.days_if_signed` gives.
pub fn describe_days(days: Span?) -> Text {
  span = days else return "No end"
  last = span.last else return "From {locale.date(span.first)}. No end"
  "{locale.date(span.first)} to {locale.date(last)}"
}

// These go in a list of facts.
pub view Days(span: Span, is_changed: Bool) {
  <div class="starts"><dt>"Starts"</dt><dd>{locale.date(span.first)}</dd></div>
  <div class="ends">
    <dt>"Ends"</dt>
    <dd>
      {describe_end(span.last)}
      if is_changed { " "<span class="badge">"Changed"</span> }
    </dd>
  </div>
}
