// One negotiation: what the buyer wants, what's left of it, and what signing would do to others.
import ../../share/market { Market }
import ../../share/naming { Naming }
import ../../share/rights
import ../../share/stages { Stage }
import ../../share/summaries { Summary }
import ../../src/account
import ../../src/history
import ../../src/negotiations
import ./agent_actions { AgentActions }
import ./badges { StageBadge }
import ./call_back { CallButtons, CallScript }
import ./director_actions { DirectorActions }
import ./impact { Impact }
import ./layout { Shell }
import ./renewal { RenewButton, RenewalLinks }
import ./request_grid { RequestGrid }
import ./terms_card { TermsCard }
import ./timeline { Timeline }

view NegotiationScreen(id: Text) at "/negotiations/{id}" in Shell {
  live beside = await Server.negotiations.beside(id)
  live askers = await Server.negotiations.also_asked(id)
  live asker_ids = Set.of(@askers)
  live is_director = await Server.account.is_director()
  live newest_lines = await Server.history.of(id)

  // This comes from the same reply as its rivals, so that they can't be from different moments.
  summary = @beside.first_where(it => it.id == id) else return

  <title>"{summary.buyer} · {summary.novel_title}"</title>
  <header>
    <hgroup>
      <h1>{summary.buyer}</h1>
      <p>
        <a href="/novels/{summary.novel_id}">{summary.novel_title}</a>" "
        <StageBadge summary={summary}/>
      </p>
      if summary.signed_as is some(naming) { <SignedAs naming={naming}/> }
      <RenewalLinks summary={summary} beside={@beside}/>
    </hgroup>
    if summary.is_mine { <AgentActions summary={summary}/> }
    if @is_director { <DirectorActions summary={summary} beside={@beside}/> }
    if summary.is_mine or @is_director { <RenewButton deal={summary} beside={@beside}/> }
  </header>
  if summary.stage.is_open or summary.is_binding() { <Steps stage={summary.stage}/> }
  <div class="with-aside">
    <div class="stack">
      if summary.needs_call_back { <CallBackCard summary={summary}/> }
      <RightsCard summary={summary} beside={@beside}/>
      if summary.stage.is_open and not summary.on_table.is_empty() {
        <section class="card stack">
          <h2>"If {summary.buyer} signs"</h2>
          <Impact deal={summary} beside={@beside}/>
        </section>
      }
      if summary.stage.was_signed() {
        <AlsoAsked deal={summary} askers={@beside.filter(it => @asker_ids.has(it.id))}/>
      }
    </div>
    <div class="stack">
      <TermsCard summary={summary}/>
      if summary.terms is not none { <Timeline id={id} newest={@newest_lines}/> }
    </div>
  </div>
}

view SignedAs(naming: Naming) {
  <p class="signed-as">
    "Signed as "<strong>{naming.title}</strong>
    if not naming.korean_title.is_blank() { " ("<span lang="ko">{naming.korean_title}</span>")" }
    " by {naming.author}"
  </p>
}

const steps: List<Stage> = [:inquiry, :negotiating, :ready, :signed]

view Steps(stage: Stage) {
  <ol class="steps" aria-label="Progress">
    for step in steps key step {
      <li class.reached={Int(step) <= Int(stage)} aria-current={if step == stage { "step" }}>
        {step.label}
      </li>
    }
  </ol>
}

view CallBackCard(summary: Summary) {
  <section class="card stack call-back">
    <h2>
      if summary.is_mine { "Call them back" } else { "{summary.agent} has to call them back" }
    </h2>
    <CallScript summary={summary}/>
    if summary.is_mine { <CallButtons summary={summary}/> }
  </section>
}

table rights_heading(stage: Stage, is_binding: Bool) -> Str {
  :signed              | true => "Exclusive rights"
  :signed or :reverted | _    => "What the deal had"
  :closed              | _    => "What they asked for"
  _                    | _    => "Still on the table"
}

view RightsCard(summary: Summary, beside: List<Summary>) {
  <section class="card stack own-rights">
    <hgroup>
      <h2>{rights_heading(summary.stage, summary.is_binding())}</h2>
      <p class="sentence">{summary.describe_rights()}</p>
    </hgroup>
    <RequestGrid summary={summary} contested={Market(beside).contested}/>
  </section>
}

// Whom to call when the deal ends.
view AlsoAsked(deal: Summary, askers: List<Summary>) {
  <section class="card stack also-asked">
    <h2>"Who else asked"</h2>
    if askers.is_empty() {
      <p class="muted">"No other buyer's request includes any of these rights."</p>
    } else {
      <ul class="list">
        for asker in askers {
          <li>
            <div>
              <a class="buyer" href="/negotiations/{asker.id}">{asker.buyer}</a>
              <small class="sentence">
                {rights.describe(rights.shared(asker.requested, deal.on_table))}
              </small>
            </div>
            <span class="muted">{asker.agent}</span>
            <StageBadge summary={asker}/>
          </li>
        }
      </ul>
    }
  </section>
}
