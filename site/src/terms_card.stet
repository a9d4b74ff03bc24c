// A negotiation's money, term and contact, and the day on which its agent means to follow up.
import editing { Draft }
import icons { Icon }
import locale
import time
import widgets/toasts
import ../../share/inputs
import ../../share/seoul
import ../../share/summaries { Summary }
import ../../src/progress
import ./days { Days, describe_days }

pub view TermsCard(summary: Summary) {
  <section class="card stack">
    <h2>"Terms"</h2>
    <dl class="facts terms">
      if summary.terms is some(terms) {
        <div>
          <dt>"Advance"</dt>
          <dd class="figure">{terms.advance.map(inputs.dollars) else "Not set"}</dd>
        </div>
        <div>
          <dt>"Royalty"</dt>
          <dd class="figure">{terms.royalty.map(inputs.percent) else "Not set"}</dd>
        </div>
        if terms.months is some(count) {
          <div class="whole"><dt>"Term"</dt><dd>{count.with_noun("month", "months")}</dd></div>
        }
        if summary.stage is :ready {
          <div class="whole if-signed">
            <dt>"If it's signed now"</dt>
            <dd>{describe_days(summary.days_if_signed())}</dd>
          </div>
        }
        if not terms.contact.is_blank() {
          <div class="whole"><dt>"Contact"</dt><dd>{terms.contact}</dd></div>
        }
      }
      <div><dt>"Agent"</dt><dd>{summary.agent}</dd></div>
      if summary.signed_at is some(at) {
        <div><dt>"Signed"</dt><dd>{locale.date(seoul.date(at))}</dd></div>
        if summary.days is some(span) {
          <Days span={span} is_changed={summary.is_last_day_changed}/>
        }
      } else if summary.stage.is_open
          and not summary.is_mine
          and summary.terms?.follow_up is some(day) {
        <div><dt>"Follow up on"</dt><dd>{locale.date(day)}</dd></div>
      }
    </dl>
    if summary.terms is none {
      <p class="muted">
        <Icon name={icons.lock}/>
        " Only {summary.agent} and the directors see the money, the term, the contact and the history."
      </p>
    } else if summary.is_mine and summary.stage.is_open {
      <FollowUpForm id={summary.id} day={summary.terms?.follow_up}/>
    }
  </section>
}

view FollowUpForm(id: Text, day: time.Date?) {
  var draft = Draft.of(day)

  <form
    class="inline-form"
    edits={edit @draft}
    key={id}
    on.submit={
      await Server.progress.set_follow_up(id, form)
      toasts.show("The follow-up is saved.", kind: :success)
    }
  >
    <div><label>"Follow up on" <input type="date" value={edit @draft}/></label></div>
    <button aria-label="Save the follow-up">"Save"</button>
  </form>
}
