// Says where a negotiation stands, wherever one is listed.
import icons { Icon }
import ../../share/stages { Stage }
import ../../share/summaries { Summary }

table tone(stage: Stage) -> Literal {
  :negotiating => "primary"
  :ready       => "success"
  :signed      => "is-sold"
  else         => ""
}

// A call-back hides the stage, since nothing can go on until it's made.
pub view StageBadge(summary: Summary) {
  if summary.needs_call_back {
    <span class="badge danger"><Icon name={icons.phone_outgoing}/>"Call back"</span>
  } else {
    <span class="badge {tone(summary.stage)}">{summary.stage.label}</span>
  }
}
