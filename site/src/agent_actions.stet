// The buttons with which an agent moves their own negotiation along.
import calls
import icons { Icon }
import ../../share/stages { Stage }
import ../../share/summaries { Summary }
import ../../src/progress
import ./close_dialog { CloseDialog }

table next_step(stage: Stage) -> (Stage, Str)? {
  :inquiry     => (:negotiating, "Start negotiating")
  :negotiating => (:ready, "Send for signing")
  :ready       => (:negotiating, "Take back")
  :closed      => (:inquiry, "Reopen")
  else         => none
}

pub view AgentActions(summary: Summary) {
  live decision = calls.deciding_on(summary.standing())
  var is_closing = false

  if summary.stage.is_open {
    <button class="ghost" on.click={@is_closing = true}>"Close negotiation"</button>
    <a class="button" href="/negotiations/{summary.id}/edit"><Icon name={icons.pencil}/>"Edit"</a>
  }
  if not summary.needs_call_back and next_step(summary.stage) is some((stage, label)) {
    <button
      key={label}
      class.primary={summary.stage is not :ready}
      on.click={await Server.progress.move(@decision.seen, stage)}
    >
      {label}
    </button>
  }
  if @is_closing {
    <CloseDialog decision={@decision} on.close={@is_closing = false}>
      "{summary.buyer} comes off the grid. You can reopen it later."
    </CloseDialog>
  }
}
