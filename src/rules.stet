// What every change has to keep to, whichever mutation makes it. Each rule is tested before a
// change is saved, and all but the first two are proved too. state.tests breaks each one on
// purpose.
part of state

pub State is saved_state.Stored {
  keeps_members = true
  keeps_jobs = true
  staff_role = Role.director.rank()  // The lowest rank for an export that takes `Staff`.

  fn rules(before: State, after: State, edit tx: saved_state.Tx) {
    State { names, inviters, novels, negotiations, former_namings, terms, history } = after
    actor = Actor { id: tx.user_id, is_director: roles.is_director(tx.role) }
    today = seoul.date(tx.now)

    by_inviter = inviters.all_changes(
      before.inviters,
      (_, _, inviter) => actor.is_director and (inviter is none or inviter == actor.id),
    )
    tx.guard_rule("only a director invites, and in their own name", by_inviter)

    // This isn't in the names' types, or an invariant, since a book that has one still has to open.
    is_legible = names.all_new_values(before.names, it => Text(it), is_visible)
      and novels.all_new_values(before.novels, it => Text(it.title), is_visible)
      and novels.all_new_values(before.novels, it => Text(it.author), is_visible)
      and negotiations.all_new_values(before.negotiations, it => Text(it.buyer), is_visible)
    tx.guard_rule("no new name looks blank", is_legible)

    is_directors_choice = names.all_changes(before.names, (_, _, _) => actor.is_director)
    kept_names = tx.keeps_rule("only a director changes anyone's name", is_directors_choice)
    proved require kept_names

    by_director =
      novels.all_changes(before.novels, (_, _, novel) => actor.is_director and novel is not none)
    kept_catalog =
      tx.keeps_rule("only a director changes the catalog, and no novel leaves it", by_director)
    proved require kept_catalog

    by_own_agent = negotiations.all_changes(
      before.negotiations,
      (_, was, now) => actor.may_edit(was, now),
    )
      and terms.all_changes(
        before.terms,
        (id, _, _) => after.is_agent_of(actor, id)
          and (before.is_agent_of(actor, id) or not before.negotiations.has(id)),
      )
    kept_agents = tx.keeps_rule("only its agent edits a negotiation", by_own_agent)
    proved require kept_agents

    is_exact = negotiations.all_changes(
      before.negotiations,
      (_, was, now) => before.is_narrowed_exactly(was, now, today),
    )
    kept_narrowing =
      tx.keeps_rule("a narrowed proposal is just what's requested and unsold", is_exact)
    proved require kept_narrowing

    is_heard =
      negotiations.all_changes(before.negotiations, (_, was, now) => keeps_what_was_heard(was, now))
    kept_calls = tx.keeps_rule("a call-back counts only for its own buyer and rights", is_heard)
    proved require kept_calls

    is_agreed = negotiations.all_changes(
      before.negotiations,
      (id, _, _) => after.is_ready_as_agreed(before, id, today),
    ) and terms.all_changes(before.terms, (id, _, _) => after.is_ready_as_agreed(before, id, today))
    kept_agreement = tx.keeps_rule("what's ready to sign is what the buyer agreed to", is_agreed)
    proved require kept_agreement

    is_in_order = negotiations.all_changes(
      before.negotiations,
      (_, was, now) => before.is_signed_properly(actor, was, now, today),
    )
    kept_signing =
      tx.keeps_rule("a director signs, and only what's ready and up to date", is_in_order)
    proved require kept_signing

    is_for_term = negotiations.all_changes(
      before.negotiations,
      (id, was, now) => before.runs_as_agreed(id, was, now, today),
    )
    kept_term = tx.keeps_rule("a deal runs from its start for the agreed term", is_for_term)
    proved require kept_term

    is_linked = negotiations.all_changes(
      before.negotiations,
      (_, was, now) => before.keeps_link(after, actor, was, now, today),
    )
    kept_links =
      tx.keeps_rule("a renewal is opened on a deal in force, and stays its renewal", is_linked)
    proved require kept_links

    is_faithful = negotiations.all_changes(
      before.negotiations,
      (_, was, now) => now is not some(edited)
        or not is_put_forward(was, edited)
        or before.fits_its_deal(edited, today),
    )
    kept_requests =
      tx.keeps_rule("a renewal has its deal's buyer, and only its rights", is_faithful)
    proved require kept_requests

    is_alone = negotiations.all_changes(
      before.negotiations,
      (id, was, now) => now is not some(edited)
        or not is_put_forward(was, edited)
        or after.is_only_renewal(id, edited, today),
    )
    kept_renewals = tx.keeps_rule("a deal has one renewal that's open or signed", is_alone)
    proved require kept_renewals

    is_resumed = negotiations.all_changes(
      before.negotiations,
      (id, was, now) => not is_put_back(was, now, today) or after.has_no_strays(id, today),
    )
    kept_resumed = tx.keeps_rule("a deal isn't put back in force with a stray renewal", is_resumed)
    proved require kept_resumed

    is_unbroken = negotiations.all_changes(
      before.negotiations,
      (id, was, now) => after.leaves_no_gap(id, was, now),
    )
    kept_chain = tx.keeps_rule("a deal isn't reverted before its renewal", is_unbroken)
    proved require kept_chain

    is_senders =
      negotiations.all_changes(before.negotiations, (_, was, now) => actor.keeps_sender(was, now))
    kept_sender =
      tx.keeps_rule("whoever sends it for signing is its agent when it's signed", is_senders)
    proved require kept_sender

    is_final = negotiations.all_changes(
      before.negotiations,
      (_, was, now) => actor.leaves_deal_alone(was, now, today),
    )
      and terms.all_changes(
        before.terms,
        (id, _, _) => not before.was_signed(id) and not after.was_signed(id),
      )
    kept_deals = tx.keeps_rule("a director can only revert a deal or change its last day", is_final)
    proved require kept_deals

    is_in_range = negotiations.all_changes(
      before.negotiations,
      (_, was, now) => not is_new_last_day(was, now) or ends_in_range(now?.span),
    )
    kept_range = tx.keeps_rule("a new last day is within 360 months of the first", is_in_range)
    proved require kept_range

    is_joined = negotiations.all_changes(
      before.negotiations,
      (id, was, now) => not is_new_last_day(was, now) or not after.has_signed_renewal(id),
    )
    kept_joins = tx.keeps_rule("a deal with a signed renewal keeps its last day", is_joined)
    proved require kept_joins

    // Another rule has every change add a line.
    is_explained = history.all_changes(
      before.history,
      (key, _, line) => gives_reason(line)
        or not actor.owes_reason(before.negotiations.get(key.0), negotiations.get(key.0)),
    )
    kept_reasons =
      tx.keeps_rule("a step that needs a reason has one that can be seen", is_explained)
    proved require kept_reasons

    is_as_signed = former_namings.all_changes(
      before.former_namings,
      (id, was, now) => was is none and now == before.signed_as(id),
    )
      and novels.all_changes(
        before.novels,
        (id, was, _) => was is none or after.keeps_namings(before, id),
      )
    kept_namings =
      tx.keeps_rule("a deal keeps the titles and author that it was signed under", is_as_signed)
    proved require kept_namings

    is_unclaimed =
      novels.all_changes(before.novels, (id, _, novel) => after.is_free_to_list(id, novel, today))
    kept_titles = tx.keeps_rule("no novel is listed as what another was sold as", is_unclaimed)
    proved require kept_titles

    // An earlier release may have listed an entry that this one would refuse.
    is_sold_once = negotiations.all_changes(
      before.negotiations,
      (_, was, now) => was is not some(saved)
        or now is not some(deal)
        or not is_signing(saved, deal)
        or before.is_free_to_list(saved.novel_id, before.novels.get(saved.novel_id), today),
    )
    kept_sales = tx.keeps_rule("no novel is sold as what another was sold as", is_sold_once)
    proved require kept_sales

    is_reclaimed = negotiations.all_changes(
      before.negotiations,
      (id, was, now) => not is_put_back(was, now, today) or after.has_own_titles(id),
    )
    kept_reserved =
      tx.keeps_rule("a deal isn't put back in force under another entry's titles", is_reclaimed)
    proved require kept_reserved

    is_recorded = history.all_old_rows(before.history, _ => false)
      and negotiations.all_changes(
        before.negotiations,
        (id, _, _) => after.has_new_history(before, id),
      )
      and terms.all_changes(before.terms, (id, _, _) => after.has_new_history(before, id))
    kept_history = tx.keeps_rule("every change is added to the history", is_recorded)
    proved require kept_history

    is_signed_by_writer =
      history.all_changes(before.history, (key, _, line) => after.may_write(actor, key.0, line))
    kept_authors = tx.keeps_rule(
      "only its agent or a director adds to a history, and in their own name",
      is_signed_by_writer,
    )
    proved require kept_authors

    is_dated = history.all_changes(before.history, (_, _, line) => is_written_at(line, tx.now))
      and negotiations.all_new_values(
        before.negotiations,
        it => it.signature?.at,
        at => at is none or at == tx.now,
      )
    kept_times = tx.keeps_rule("a line or a signature bears the time of its change", is_dated)
    proved require kept_times

    // The invariant below looks at the deals that change. This says it of the whole book.
    if not tx.skips_proof {
      proved require if before.sells_nothing_twice() { after.sells_nothing_twice() }
    }
  }

  // A release also tests these on the rows that it starts with.
  fn invariants(before: State, after: State, edit checks: saved_state.Checks) {
    is_exclusive =
      after.negotiations.all_changes(before.negotiations, (id, _, _) => after.is_exclusive(id))
    kept_exclusive = checks.keeps_rule("no right is sold twice", is_exclusive)
    proved require kept_exclusive

    // The owner decides who may open a private row, so a wrong one would show it to another agent.
    is_filed_right = after.terms.all_changes(
      before.terms,
      (id, _, row) => row is none or row?.owner == id,
    )
      and after.history.all_changes(
        before.history,
        (key, _, row) => row is none or row?.owner == key.0,
      )
    kept_owners =
      checks.keeps_rule("a private row's owner is the negotiation that it's under", is_filed_right)
    proved require kept_owners

    // Without its novel, a negotiation would be on no grid and no desk.
    is_whole = after.negotiations.all_new_values(
      before.negotiations,
      negotiation => negotiation.novel_id,
      novel_id => after.novels.has(novel_id),
    )
      and after.negotiations.all_changes(
        before.negotiations,
        (id, was, _) => was is not none or after.terms.has(id),
      )
      and after.terms.all_changes(before.terms, (_, _, row) => row is not none)
    kept_whole = checks.keeps_rule("a negotiation has a novel and terms", is_whole)
    proved require kept_whole
  }
}

// ## No right is sold twice

pub spec fn State.sells_nothing_twice(self) -> Bool {
  every id: Text, other_id: Text { not @is_clash(id, other_id) }
}

// Whether these are two deals that have both bought some right to the same novel, for some day.
pub spec fn State.is_clash(self, id: Str, other_id: Str) -> Bool {
  id != other_id
    and @negotiations.row(id) is some(deal)
    and @negotiations.row(other_id) is some(other)
    and deal.novel_id == other.novel_id
    and deal.shares_a_day_with(other)
    and any right: Right { deal.bought().has(right) and other.bought().has(right) }
}

pub proof fn a_new_book_sells_nothing_twice() { claim State {}.sells_nothing_twice() }

// Whether no other deal has any right that this one has bought, on any of its days.
fn State.is_exclusive(self, id: Str) -> Bool {
  claim result == every other_id: Text { not @is_clash(id, other_id) }

  deal = @negotiations.get(id) else return true
  if deal.stage is not :signed { return true }
  ids = @negotiations.all_with_key(it => it.novel, deal.novel_id).keys()
  ids.all(other_id => other_id == id or not @has_any_of(other_id, deal))
}

fn State.has_any_of(self, id: Str, deal: Negotiation) -> Bool {
  @negotiations.get(id) is some(other) and deal.competes_with(other)
}

// ## What a deal was signed as

fn State.keeps_namings(self, before: State, novel_id: Str) -> Bool {
  ids = before.negotiations.all_with_key(it => it.novel, novel_id).keys()
  ids.all(id => not before.was_signed(id) or @signed_as(id) == before.signed_as(id))
}

// The catalog's unique index covers the novels that haven't been retitled.
pub fn State.is_free_to_list(self, id: Str, listed: Novel?, today: Date) -> Bool {
  novel = listed else return true
  (by_title, by_korean_title) = identities(novel.naming())
  @other_novel_sold_as(by_title, id, today) is none
    and @other_novel_sold_as(by_korean_title, id, today) is none
}

// ## Renewals

// The deal's agent or a director opens it. It's signed as an ordinary deal just if that has ended.
// Otherwise it stays linked, unless a director lets it go as its deal is put back in force.
fn State.keeps_link(
  self,
  after: State,
  actor: Actor,
  was: Negotiation?,
  now: Negotiation?,
  today: Date,
) -> Bool {
  edited = now else return true
  if was is some(saved) {
    has_lapsed = @deal_to_follow(saved, today) is none
    if is_signing(saved, edited) and has_lapsed { return edited.renews is none }
    if edited.renews == saved.renews { return true }
    return actor.is_director
      and edited == Negotiation { ..saved, renews: none }
      and saved.renews is some(deal_id)
      and is_put_back(@negotiations.get(deal_id), after.negotiations.get(deal_id), today)
  }

  deal_id = edited.renews else return true
  @negotiations.get(deal_id) is some(deal)
    and (actor.is_director or deal.agent_id == actor.id)
    and deal.novel_id == edited.novel_id
    and deal.status(today) == :in_force
    and deal.span?.last is not none
}

// Whether it's being opened, reopened, given a new request or signed.
fn is_put_forward(was: Negotiation?, edited: Negotiation) -> Bool {
  saved = was else return true
  (saved.stage is :closed and edited.stage is not :closed)
    or is_new_request(saved, edited)
    or is_signing(saved, edited)
}

pub fn State.fits_its_deal(self, renewal: Negotiation, today: Date) -> Bool {
  deal = @deal_to_follow(renewal, today) else return true
  spelling.key(renewal.buyer) == spelling.key(deal.buyer)
    and renewal.requested.all(right => deal.bought().has(right))
}

// While its deal is binding, that has no other renewal that's open or signed.
pub spec fn State.renews_alone(self, id: Str, renewal: Negotiation, today: Date) -> Bool {
  deal_id = renewal.renews else return true
  deal = @negotiations.row(deal_id) else return true
  not deal.is_binding(today) or every other_id: Text {
    other_id == id or not @is_live_renewal(other_id, deal_id, renewal.novel_id)
  }
}

fn State.is_only_renewal(self, id: Str, renewal: Negotiation, today: Date) -> Bool {
  claim result == @renews_alone(id, renewal, today)

  deal_id = renewal.renews else return true
  @deal_to_follow(renewal, today) is none or not @has_renewal(deal_id, renewal.novel_id, except: id)
}

fn State.leaves_no_gap(self, id: Str, was: Negotiation?, now: Negotiation?) -> Bool {
  deal = was else return true
  deal.stage is not :signed or now?.stage == :signed or not @is_renewed(id, deal.novel_id)
}

fn is_signing(saved: Negotiation, edited: Negotiation) -> Bool {
  edited.stage.was_signed() and not saved.stage.was_signed()
}

// ## Changing a last day

fn is_new_last_day(was: Negotiation?, now: Negotiation?) -> Bool {
  was is some(deal) and deal.stage.was_signed() and now?.span != deal.span
}

pub fn differs_only_in_last_day(deal: Negotiation, edited: Negotiation) -> Bool {
  edited == Negotiation { ..deal, span: edited.span, signed_span: edited.signed_span }
    and edited.days()?.first == deal.days()?.first
}

pub fn ends_in_range(days: Span?) -> Bool {
  days is some(span)
    and span.last is some(last)
    and span.first <= last <= spans.latest_last_day(span.first)
}

pub fn is_put_back(was: Negotiation?, now: Negotiation?, today: Date) -> Bool {
  was?.status(today) == :expired and now?.is_binding(today) == true
}

// No other entry has the author and either title that the deal was signed under.
pub spec fn State.is_listed_once(self, id: Str) -> Bool {
  @negotiations.row(id) is some(deal) and @signed_as(id) is some(naming) and every novel_id: Text {
    if @novels.row(novel_id) is some(novel) and is_same_novel(novel.naming(), naming) {
      novel_id == deal.novel_id
    }
  }
}

fn State.has_own_titles(self, id: Str) -> Bool {
  claim result == @is_listed_once(id)

  @negotiations.get(id) is some(deal)
    and @signed_as(id) is some(naming)
    and @other_novel_listed_as(naming, deal.novel_id) is none
}

pub spec fn State.has_only_true_renewals(self, deal_id: Str, novel_id: Str, today: Date) -> Bool {
  every id: Text {
    @negotiations.row(id)?.novel_id != novel_id or not @is_stray(id, deal_id, today)
  }
}

// An unsigned renewal with another buyer or other rights, or an open one that isn't the only one.
spec fn State.is_stray(self, id: Str, deal_id: Str, today: Date) -> Bool {
  @negotiations.row(id) is some(renewal)
    and renewal.renews == deal_id
    and not renewal.stage.was_signed()
    and not (@fits_its_deal(renewal, today)
      and (renewal.stage is :closed or @renews_alone(id, renewal, today)))
}

pub fn State.has_no_strays(self, deal_id: Str, today: Date) -> Bool {
  claim result
    == if @negotiations.row(deal_id) is some(deal) {
      @has_only_true_renewals(deal_id, deal.novel_id, today)
    }

  deal = @negotiations.get(deal_id) else return true
  ids = @negotiations.all_with_key(it => it.novel, deal.novel_id).keys()
  ids.all(id => @may_stay_linked(id, deal_id, today))
}

fn State.may_stay_linked(self, id: Str, deal_id: Str, today: Date) -> Bool {
  claim result == not @is_stray(id, deal_id, today)

  renewal = @negotiations.get(id) else return true
  if renewal.renews != deal_id or renewal.stage.was_signed() { return true }
  @fits_its_deal(renewal, today)
    and (renewal.stage is :closed or @is_only_renewal(id, renewal, today))
}

pub fn State.has_signed_renewal(self, id: Str) -> Bool {
  @negotiations.get(id) is some(deal) and @is_renewed(id, deal.novel_id)
}

// ## The other rules
// `was` is none for a negotiation that's new, and `now` for one that has been removed.

data Actor { id: Text, is_director: Bool }

fn is_visible(name: Text) -> Bool { not inputs.looks_blank(name) }

fn Actor.may_edit(self, was: Negotiation?, now: Negotiation?) -> Bool {
  edited = now else return false
  saved = was else return edited.agent_id == @id
  if edited.novel_id != saved.novel_id { return false }
  if saved.agent_id == @id and edited.agent_id == @id { return true }

  // A director may hand it over, or decide on what's ready or signed, but leaves the request alone.
  @is_director
    and (edited.buyer, edited.requested, edited.ruled_out)
      == (saved.buyer, saved.requested, saved.ruled_out)
    and (edited.stage == saved.stage or is_directors_step(saved.stage, edited.stage))
}

table is_directors_step(from: Stage, to: Stage) -> Bool {
  :ready  | :signed or :negotiating => true
  :signed | :reverted               => true
  _       | _                       => false
}

fn State.is_agent_of(self, actor: Actor, id: Str) -> Bool {
  @negotiations.get(id) is some(negotiation) and negotiation.agent_id == actor.id
}

fn State.is_narrowed_exactly(self, was: Negotiation?, now: Negotiation?, today: Date) -> Bool {
  edited = now else return true
  saved = was else return edited.ruled_out.is_empty()
  is_new_request(saved, edited)
    or edited.ruled_out == saved.ruled_out
    or edited.is_up_to_date(@sold_for(edited, today))
}

fn is_new_request(saved: Negotiation, edited: Negotiation) -> Bool {
  (edited.buyer, edited.requested) != (saved.buyer, saved.requested)
}

// After an edit, a right is ruled out just if this buyer had asked for it and heard that it's gone.
fn keeps_what_was_heard(was: Negotiation?, now: Negotiation?) -> Bool {
  edited = now else return true
  saved = was else return true
  if not is_new_request(saved, edited) { return true }
  is_same_buyer = spelling.key(edited.buyer) == spelling.key(saved.buyer)
  edited.requested.all(
    right => edited.ruled_out.has(right)
      == (is_same_buyer and saved.requested.has(right) and saved.ruled_out.has(right))
  )
}

// It comes to the desk with an advance and no call-back due, and stays there only while the buyer,
// the rights, the money and the term stay the same.
fn State.is_ready_as_agreed(self, before: State, id: Str, today: Date) -> Bool {
  now = @negotiations.get(id) else return true
  if now.stage is not :ready { return true }
  if before.negotiations.get(id) is some(was) and was.stage is :ready {
    return (now.buyer, now.requested, now.ruled_out) == (was.buyer, was.requested, was.ruled_out)
      and @offer(id) == before.offer(id)
  }

  @offer(id).0 is not none and not now.needs_call_back(before.sold_for(now, today))
}

// This, `may_write`, `is_written_at` and `gives_reason` open anyone's rows, so main.stet lets only
// the rules call them.
pub fn State.offer(self, id: Str) -> (Dollars?, Percent?, Months?) {
  stored = @terms.get(id) else return (none, none, none)
  terms = stored.read(private_rows.read_as(id)) else return (none, none, none)
  (terms.advance, terms.royalty, terms.months)
}

fn State.is_signed_properly(
  self,
  actor: Actor,
  was: Negotiation?,
  now: Negotiation?,
  today: Date,
) -> Bool {
  deal = now else return true
  if not deal.stage.was_signed() { return true }
  saved = was else return false
  if saved.stage.was_signed() { return true }

  actor.is_director
    and saved.stage is :ready
    and not saved.needs_call_back(@sold_for(saved, today))
    and deal == Negotiation {
      ..saved,
      stage: :signed,
      signature: deal.signature,
      span: deal.span,
      renews: deal.renews,
    }
    and deal.signature?.director_id == actor.id
}

pub fn State.runs_as_agreed(
  self,
  id: Str,
  was: Negotiation?,
  now: Negotiation?,
  today: Date,
) -> Bool {
  deal = now else return true
  saved = was else return deal.span is none and deal.signed_span is none
  if saved.stage.was_signed() { return deal.signed_days() == saved.signed_days() }
  if not is_signing(saved, deal) {
    return deal.span == saved.span and deal.signed_span == saved.signed_span
  }

  renewed = @deal_to_follow(saved, today)
  first = if renewed?.span?.last is some(last) { spans.day_after(last) } else { today }
  deal.span == Span(first, @offer(id).2)
}

// Only its agent makes it ready, and it has that agent for as long as it's ready, and as it's
// signed.
fn Actor.keeps_sender(self, was: Negotiation?, now: Negotiation?) -> Bool {
  edited = now else return true
  if was is some(saved) and saved.stage is :ready {
    return edited.agent_id == saved.agent_id or edited.stage is not :ready | :signed
  }

  edited.stage is not :ready or edited.agent_id == @id
}

fn Actor.leaves_deal_alone(self, was: Negotiation?, now: Negotiation?, today: Date) -> Bool {
  deal = was else return true
  if not deal.stage.was_signed() or now == deal { return true }
  edited = now else return false
  if not @is_director or deal.stage is not :signed { return false }
  differs_only_in_last_day(deal, edited)
    or (deal.is_binding(today) and edited == Negotiation { ..deal, stage: :reverted })
}

pub fn State.was_signed(self, id: Str) -> Bool {
  @negotiations.get(id) is some(negotiation) and negotiation.stage.was_signed()
}

fn State.has_new_history(self, before: State, id: Str) -> Bool {
  @history.count_under(id) > before.history.count_under(id)
}

fn State.may_write(self, actor: Actor, id: Str, line: Private<Entry>?) -> Bool {
  stored = line else return true
  (actor.is_director or @is_agent_of(actor, id))
    and stored.read(private_rows.read_as(stored.owner))?.author_id == actor.id
}

fn is_written_at(line: Private<Entry>?, now: Moment) -> Bool {
  stored = line else return true
  stored.read(private_rows.read_as(stored.owner))?.at == now
}

// Changing a last day, reverting and sending back do. A director who sends back her own negotiation
// can't be told from an agent who takes it back, so `deals.send_back` claims that.
fn Actor.owes_reason(self, was: Negotiation?, now: Negotiation?) -> Bool {
  if is_new_last_day(was, now) { return true }
  (some(saved), some(edited)) = (was, now) else return false
  match (saved.stage, edited.stage) {
    (:signed, :reverted) => true
    (:ready, :negotiating) => edited.agent_id == saved.agent_id and saved.agent_id != @id
    else => false
  }
}

fn gives_reason(line: Private<Entry>?) -> Bool {
  stored = line else return false
  stored.read(private_rows.read_as(stored.owner)) is some(entry)
    and not inputs.looks_blank(entry.note)
}
