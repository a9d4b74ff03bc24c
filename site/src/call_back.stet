// What to tell a buyer whose rights have changed, and the buttons that record their answer.
import calls
import widgets/dialog
import ../../share/inputs { Dollars, Note }
import ../../share/rights
import ../../share/summaries { Summary }
import ../../src/call_backs
import ../../src/progress
import ./close_dialog { CloseDialog }
import ./layout { Field, FormButtons }

pub view CallScript(summary: Summary) {
  live lost = rights.without(summary.proposal, summary.on_table)
  live back = rights.without(summary.on_table, summary.proposal)

  <dl class="facts script">
    if not @lost.is_empty() {
      <div>
        <dt class="danger">"Already sold"</dt>
        <dd class="sentence">{rights.describe(@lost)}</dd>
      </div>
    }
    if not @back.is_empty() {
      <div>
        <dt class="success">"Back on the table"</dt>
        <dd class="sentence">{rights.describe(@back)}</dd>
      </div>
    }
    if summary.on_table.is_empty() {
      <div><dt>"Tell them"</dt><dd>"Nothing that they asked for is left."</dd></div>
    } else {
      <div>
        <dt>"Propose"</dt>
        <dd class="sentence"><strong>{rights.describe(summary.on_table)}</strong></dd>
      </div>
    }
  </dl>
}

pub view CallButtons(summary: Summary) {
  live decision = calls.deciding_on(summary.standing())
  var is_narrowing = false
  var is_closing = false

  action narrow(advance: Dollars?, note: Note) {
    skip if running

    await Server.call_backs.narrow(@decision.seen, advance, note)
    @is_narrowing = false
  }

  <div class="row">
    if summary.on_table.is_empty() {
      <button on.click={@is_closing = true}>"I've told them"</button>
    } else {
      <button class="primary" on.click={@is_narrowing = true}>"They'll carry on"</button>
      <button on.click={@is_closing = true}>"They walked away"</button>
    }
  </div>
  if @is_narrowing {
    <dialog.Dialog aria-label="Record the new proposal" on.close={@is_narrowing = false}>
      <form on.submit={narrow(form)}>
        <h2>"New proposal for {summary.buyer}"</h2>
        <CallScript summary={summary}/>
        <Field
          label="Advance for these rights (USD)"
          name="advance"
          inputmode="numeric"
          value={summary.terms?.advance}
          autofocus
        />
        <div><label>"What they said" <textarea name="note" rows="2"></textarea></label></div>
        <FormButtons accept="Save proposal" on.cancel={@is_narrowing = false}/>
      </form>
    </dialog.Dialog>
  }
  if @is_closing {
    <CloseDialog decision={@decision} on.close={@is_closing = false}>
      "{summary.buyer} comes off the grid and off your call-backs."
    </CloseDialog>
  }
}
