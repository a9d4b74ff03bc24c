// Asks why, before a step that others will read about in the history.
import widgets/dialog
import ../../share/inputs { Note }
import ./layout { FormButtons }

pub view ReasonDialog(
  title: Str,
  accept: Str,
  is_required: Bool = false,
  children: view(),
  on.accept: Note,
  on.close,
) {
  action submit(reason: Note) {
    skip if running

    await on.accept(reason)
    await on.close()
  }

  <dialog.Dialog aria-label={title} on.close={on.close()}>
    <form on.submit={submit(form)}>
      <hgroup><h2>{title}</h2><p>children()</p></hgroup>
      <div>
        <label>
          if is_required { "Reason" } else { "Reason (optional)" }
          <textarea name="reason" rows="2" required={is_required} autofocus></textarea>
        </label>
      </div>
      <FormButtons accept={accept} on.cancel={on.close()}/>
    </form>
  </dialog.Dialog>
}
