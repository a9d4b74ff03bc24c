// The dialog in which an agent closes their negotiation.
import calls
import widgets/dialog
import ../../share/inputs { Note }
import ../../share/summaries { Standing }
import ../../src/progress
import ./layout { FormButtons }

// `decision` is the caller's, since one that began here would miss a change from before this
// opened.
pub view CloseDialog(decision: calls.deciding_on<Standing>, children: view(), on.close) {
  action submit(reason: Note) {
    skip if running

    await Server.progress.move(decision.seen, :closed, reason)
    await on.close()
  }

  <dialog.Dialog aria-label="Close this negotiation?" on.close={on.close()}>
    <form on.submit={submit(form)}>
      <hgroup><h2>"Close this negotiation?"</h2><p>children()</p></hgroup>
      <div>
        <label>"Reason (optional)" <textarea name="reason" rows="2" autofocus></textarea></label>
      </div>
      <FormButtons accept="Close it" on.cancel={on.close()}/>
    </form>
  </dialog.Dialog>
}
