// Says where a negotiation stands, wherever one is listed.
import icons { Icon }
import ../../share/stages { Stage }
import ../../share/summaries { Summary }

table tone(stage: Stage) -> Literal {
  :negotiating => "primary"
  :ready       => "success"
  :signed      => "is-sold"
  else         => ""
}

pub view StageBadge(summary: Summary) {
  if summary.needs_call_back {
    <span class="badge danger"><Icon name={icons.phone_outgoing}/>{summary.label()}</span>
  } else if summary.status == :expired {
    <span class="badge">{summary.label()}</span>
  } else {
    <span class="badge {tone(summary.stage)}">{summary.label()}</span>
  }
}
