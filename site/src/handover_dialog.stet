// The dialog in which a director gives a negotiation to someone else.
import widgets/dialog
import ../../share/summaries { Summary }
import ../../src/people
import ./layout { FormButtons }

pub view HandoverDialog(summary: Summary, on.accept: Text, on.close) {
  live everyone = Server.people.list()

  action submit(agent_id: Text) {
    skip if running

    await on.accept(agent_id)
    await on.close()
  }

  <dialog.Dialog aria-label="Hand this over" on.close={on.close()}>
    <form on.submit={submit(form)}>
      <hgroup>
        <h2>"Hand over {summary.buyer}"</h2>
        <p>"Its terms, its history and any call-back go from {summary.agent} to the new agent."</p>
      </hgroup>
      if summary.stage is :ready {
        <p class="alert warning">
          "Handing it over puts it back to Negotiating. Its new agent has to send it for signing again."
        </p>
      }
      <div>
        <label>
          "New agent"
          <select name="agent_id" required>
            <option value="">"Choose someone"</option>
            for person in (@everyone else []) if not person.is_disabled and not person.is_invited {
              <option value={person.id}>"{person.name} ({person.email})"</option>
            }
          </select>
        </label>
      </div>
      <FormButtons accept="Hand it over" on.cancel={on.close()}/>
    </form>
  </dialog.Dialog>
}
