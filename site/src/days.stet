// How a deal's first and last days are written.
import locale
import time { Date }
import ../../share/spans { Span }

pub fn describe_end(last: Date?) -> Text {
  if last is some(day) { locale.date(day) } else { "No end" }
}

// These go in a list of facts.
pub view Days(span: Span) {
  <div class="starts"><dt>"Starts"</dt><dd>{locale.date(span.first)}</dd></div>
  <div class="ends"><dt>"Ends"</dt><dd>{describe_end(span.last)}</dd></div>
}
