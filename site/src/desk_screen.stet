// The first screen: deals to sign, buyers to call back, deals that are ending, and the rest of
// one's own negotiations.
import icons { Icon }
import locale
import time
import ../../share/inputs
import ../../share/rights { Right }
import ../../share/seoul
import ../../share/summaries { Summary }
import ../../src/account
import ../../src/desk { ReadyDeal }
import ./badges { StageBadge }
import ./call_back { CallButtons, CallScript }
import ./layout { Shell }
import ./request_grid { RequestGrid }

view DeskScreen() at "/" in Shell {
  live work = await Server.desk.contents()
  live is_director = await Server.account.is_director()
  var today = seoul.date(Clock.now())
  live calls_due = @work.mine.filter(it => it.needs_call_back)
  live others = @work.mine.filter(it => not it.needs_call_back)

  task clock {
    loop {
      await sleep(1m)
      @today = seoul.date(Clock.now())
    }
  }

  <title>"Your desk"</title>
  <header>
    <hgroup><h1>"Your desk"</h1><p>"{locale.date(@today, :full)} in Seoul"</p></hgroup>
    <a class="button" href="/novels"><Icon name={icons.library}/>"Browse the novels"</a>
  </header>
  if @is_director {
    <Section
      title="Ready to sign"
      count={@work.to_sign.size}
      empty="No deal is waiting for you."
      id="to-sign"
    >
      <ul class="list card">
        for deal in @work.to_sign key deal.summary.id { <ReadyRow deal={deal}/> }
      </ul>
    </Section>
  }
  if not @is_director or not @calls_due.is_empty() {
    <Section
      title="Call back"
      count={@calls_due.size}
      empty="No sale has changed what any of your buyers can have."
      id="call-backs"
    >
      <ul class="cards">
        for summary in @calls_due {
          <CallCard summary={summary} contested={@work.contested.get(summary.id) else []}/>
        }
      </ul>
    </Section>
  }
  if @is_director {
    <Section
      title="Calls that agents owe"
      count={@work.team_call_backs.size}
      empty="No colleague owes a call."
      id="team"
    >
      <Rows negotiations={@work.team_call_backs} today={@today}/>
    </Section>
  }
  if not @work.ending_soon.is_empty() {
    <Section title="Ending soon" count={@work.ending_soon.size} id="ending-soon">
      <Rows negotiations={@work.ending_soon} today={@today}/>
    </Section>
  }
  if not @is_director or not @others.is_empty() {
    <Section
      title="In talks"
      count={@others.size}
      empty="When a buyer asks about a novel, open it and record their interest."
      id="in-talks"
    >
      <Rows negotiations={soonest_first(@others)} today={@today}/>
    </Section>
  }
}

fn soonest_first(negotiations: [Summary]) -> List<Summary> {
  negotiations.sorted_by(it => if it.terms?.follow_up is some(day) {
    (false, "{day}")
  } else {
    (true, "")
  })
}

view Section(title: Str, count: Int, empty: Str = "", children: view(), ...div) {
  <div class="stack pile" tabindex="-1" ...>
    <h2>
      {title} if count > 0 { " " <span class="badge">{count}</span> }
    </h2>
    if count == 0 { <p class="empty">{empty}</p> } else { children() }
  </div>
}

view Heading(summary: Summary) {
  <a class="buyer" href="/negotiations/{summary.id}">{summary.buyer}</a>
  <span class="muted">" · {summary.novel_title}"</span>
}

view CallCard(summary: Summary, contested: List<Right>) {
  <li class="card call-back call">
    <div class="stack">
      <div>
        <h3><Heading summary={summary}/></h3>
        if summary.terms is some(terms) and not terms.contact.is_blank() {
          <small class="muted">{terms.contact}</small>
        }
      </div>
      <CallScript summary={summary}/>
      <CallButtons summary={summary}/>
    </div>
    <RequestGrid summary={summary} contested={contested}/>
  </li>
}

view ReadyRow(deal: ReadyDeal) {
  live summary = deal.summary
  live losers: List<Text> = if deal.has_more_rivals {
    deal.rivals + ["others"]
  } else {
    deal.rivals
  }

  <li>
    <div>
      <Heading summary={@summary}/>
      <small class="sentence">{@summary.describe_rights()}</small>
      <small>
        "From {@summary.agent}"
        if not deal.rivals.is_empty() {
          <span class="warning">" · takes rights from {rights.spoken_list(@losers)}"</span>
        }
      </small>
    </div>
    <strong class="number">{inputs.dollars(@summary.terms?.advance else 0)}</strong>
    <a
      class="button primary"
      href="/negotiations/{@summary.id}"
      aria-label="Review {@summary.buyer}"
    >
      "Review"
    </a>
  </li>
}

view Rows(negotiations: List<Summary>, today: time.Date) {
  <ul class="list card">
    for summary in negotiations {
      <li>
        <div>
          <Heading summary={summary}/>
          <small class="sentence">{summary.describe_rights()}</small>
        </div>
        if not summary.is_mine {
          <span class="muted">{summary.agent}</span>
        } else if summary.stage.is_open and summary.terms?.follow_up is some(day) {
          <FollowUp day={day} today={today}/>
        }
        if summary.days?.last is some(last) {
          <span class="last-day warning">"Ends {locale.date(last)}"</span>
        }
        <StageBadge summary={summary}/>
      </li>
    }
  </ul>
}

view FollowUp(day: time.Date, today: time.Date) {
  <span
    class="follow-up"
    class.danger={day < today}
    class.warning={day == today}
    class.muted={day > today}
  >
    if day < today { "Follow-up was due" } else { "Follow up" }
    " {locale.relative_date(day, today)}"
  </span>
}
