// Asks why, before a step that needs a reason for the history.
import calls
import widgets/dialog
import ../../share/inputs { Note, Remark }
import ./layout { FormButtons }

pub view ReasonDialog(title: Str, accept: Str, children: view(), on.accept: Remark, on.close) {
  // If this took a Remark, an empty field would get that type's message in place of "This is
  // required." So it takes a Note, and repeats the message, which a `where` can't share.
  action submit(reason: Note) {
    skip if running

    remark = Remark.of(reason) else fail calls.invalid("Write a few words.", field: "reason")
    await on.accept(remark)
    await on.close()
  }

  <dialog.Dialog aria-label={title} on.close={on.close()}>
    <form on.submit={submit(form)}>
      <hgroup><h2>{title}</h2><p>children()</p></hgroup>
      <div>
        <label>"Reason" <textarea name="reason" rows="2" required autofocus></textarea></label>
      </div>
      <FormButtons accept={accept} on.cancel={on.close()}/>
    </form>
  </dialog.Dialog>
}
