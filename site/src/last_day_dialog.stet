// The dialog in which a director changes a deal's last day.
import time { Date }
import widgets/dialog
import ../../share/inputs { Remark }
import ../../share/spans { Span }
import ./days { describe_days }
import ./layout { Field, FormButtons }

pub data NewLastDay { last: Date, reason: Remark }

pub view LastDayDialog(buyer: Str, days: Span, on.accept: NewLastDay, on.close) {
  action submit(choice: NewLastDay) {
    skip if running

    await on.accept(choice)
    await on.close()
  }

  <dialog.Dialog aria-label="Change last day" on.close={on.close()}>
    <form on.submit={submit(form)}>
      <hgroup>
        <h2>"Change the last day of the deal with {buyer}"</h2>
        <p>
          "{describe_days(days)}. A change takes effect at once, and a day that has passed makes the deal Expired."
        </p>
      </hgroup>
      <Field
        label="New last day"
        name="last"
        type="date"
        min="{days.first}"
        max="{spans.latest_last_day(days.first)}"
        required
        autofocus
      />
      <div><label>"Reason" <textarea name="reason" rows="2" required></textarea></label></div>
      <FormButtons accept="Change it" on.cancel={on.close()}/>
    </form>
  </dialog.Dialog>
}
