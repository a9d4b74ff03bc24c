// The screens on which an agent records a buyer's interest, and edits it.
import drafts
import editing { Draft }
import router
import text_search
import widgets/combobox
import ../../share/inputs { Name }
import ../../share/market { Market }
import ../../share/rights { Right }
import ../../src/negotiations { Interest }
import ../../src/novels
import ./layout { Field, Shell }
import ./rights_picker { RightsPicker }

view NewInterestScreen(novel_id: Text) at "/novels/{novel_id}/interest" in Shell {
  live board = await Server.novels.board(novel_id)
  var draft = Draft<Interest>.blank()

  <title>"Record interest"</title>
  <header>
    <hgroup>
      <h1>"Record interest"</h1>
      <p><a href="/novels/{novel_id}">{@board.novel.title}</a></p>
    </hgroup>
  </header>
  <form
    edits={edit @draft}
    key={novel_id}
    on.submit={
      id = await Server.negotiations.record(novel_id, form)
      router.replace("/negotiations/{id}")
    }
  >
    <drafts.Autosave name="interest"/>
    <InterestFields interest={edit @draft} grid={Market(@board.negotiations)}>
      <DraftButtons
        accept="Record interest"
        on.click={
          form.reset()
          router.push("/novels/{novel_id}")
        }
      />
    </InterestFields>
  </form>
}

view EditInterestScreen(id: Text) at "/negotiations/{id}/edit" in Shell {
  live interest = await Server.negotiations.interest(id)
  live summary = await Server.negotiations.one(id)
  live beside = await Server.negotiations.beside(id)
  var draft = Draft.of(@interest)

  <title>"Edit {@summary.buyer}"</title>
  <header>
    <hgroup>
      <h1>"Edit the negotiation"</h1>
      <p><a href="/novels/{@summary.novel_id}">{@summary.novel_title}</a></p>
    </hgroup>
  </header>
  <form
    edits={edit @draft}
    key={id}
    on.submit={
      await Server.negotiations.update(id, form)
      router.replace("/negotiations/{id}")
    }
  >
    <drafts.Autosave name="interest"/>

    // This negotiation and any deal that it renews are left out, so that the grid shows only the
    // competition.
    competition = @beside.filter(other => other.id != id and other.id != @summary.renews)
    <InterestFields interest={edit @draft} grid={Market(competition)}>
      if @beside.first_where(other => other.id == @summary.renews) is some(deal) {
        <p class="alert">
          "A renewal keeps its buyer, and can only have its deal's rights: {deal.describe_rights()}."
        </p>
      }
      if @summary.stage is :ready {
        <p class="alert warning">
          "Changing the buyer, the rights, the money or the term takes this off the signing desk."
        </p>
      }
      <DraftButtons
        accept="Save"
        on.click={
          form.reset()
          router.push("/negotiations/{id}")
        }
      />
    </InterestFields>
  </form>
}

// Cancel gets the button's own handler, since only that can reset the form and so erase its draft.
view DraftButtons(accept: Str, ...button) {
  <footer>
    <button type="button" ...>"Cancel"</button>
    <button class="primary">{accept}</button>
  </footer>
}

view InterestFields(edit interest: Draft<Interest>, grid: Market, children: view()) {
  live chosen = @interest.requested.value() else []

  <div class="with-aside">
    <section class="card stack">
      <hgroup>
        <h2>"What do they want?"</h2>
        <p>"Tick cells, or press a language or a format to add it or drop it as a whole."</p>
      </hgroup>
      <RightsPicker chosen={@chosen} grid={grid} on.change={@interest.requested.set(value)}/>
    </section>
    <section class="card stack sticky">
      <BuyerField buyer={edit @interest.buyer}/>
      <Field label="Contact" placeholder="Name, email or phone" value={edit @interest.contact}/>
      <div class="pair">
        <Field label="Advance (USD)" inputmode="numeric" value={edit @interest.advance}/>
        <Field label="Royalty (%)" inputmode="decimal" value={edit @interest.royalty}/>
      </div>
      <Field
        label="Term (months)"
        inputmode="numeric"
        placeholder="No end"
        value={edit @interest.months}
      />
      <small class="muted">
        "Only you and the directors see the contact, the money and the term."
      </small>
      // A refusal of the rights is shown here, beside the button that was pressed.
      <fieldset name="requested"><Outlook chosen={@chosen} grid={grid}/></fieldset>
      children()
    </section>
  </div>
}

// Suggests the buyers that are in the book, so that each keeps one spelling.
view BuyerField(edit buyer: Draft<Name>) {
  live known = Server.negotiations.buyers()
  live matches = (@known else []).filter(name => text_search.contains(name, @buyer.text()))

  <div class="buyer-field">
    <label for="buyer">"Buyer"</label>
    <combobox.Combobox
      id="buyer"
      text={@buyer.text()}
      options={@matches[..min(8, @matches.size)]}
      no_options=""
      form-part={edit @buyer}
      on.input={editing.enter(edit @buyer, value)}
      on.pick={editing.enter(edit @buyer, value)}
    >
      view row(name) { {name} }
    </combobox.Combobox>
  </div>
}

view Outlook(chosen: List<Right>, grid: Market) {
  live sold = rights.shared(chosen, grid.sold)
  live unsold = rights.without(chosen, grid.sold)
  live wanted = rights.shared(chosen, grid.contested + grid.wanted)

  <dl class="facts outlook" aria-live="polite">
    if not @unsold.is_empty() {
      <div><dt>"On the table"</dt><dd class="sentence">{rights.describe(@unsold)}</dd></div>
    }
    if not @wanted.is_empty() {
      <div>
        <dt class="warning">"Others want"</dt><dd class="sentence">{rights.describe(@wanted)}</dd>
      </div>
    }
    if not @sold.is_empty() {
      <div>
        <dt class="danger">"Already sold"</dt><dd class="sentence">{rights.describe(@sold)}</dd>
      </div>
    }
  </dl>
}
