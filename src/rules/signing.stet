// Rule 4 in NOTES.md: only a director signs, and only what its agent and its buyer have agreed. No
// row says what the director saw, so `deals.sign` claims that part.
part of state

fn only_what_was_agreed_is_ready(before: State, after: State, edit tx: Tx) {
  today = seoul.date(tx.now)
  holds = after.negotiations.all_changes(
    before.negotiations,
    (id, _, _) => after.is_ready_as_agreed(before, id, today),
  )
    and after.terms.all_changes(
      before.terms,
      (id, _, _) => after.is_ready_as_agreed(before, id, today),
    )
  kept = tx.keeps_rule("what's ready to sign is what the buyer agreed to", holds)
  proved require kept
}

// It comes to the desk with an advance and no call-back due, and stays there only while the buyer,
// the rights, the money and the term stay the same.
fn State.is_ready_as_agreed(self, before: State, id: Str, today: Date) -> Bool {
  now = @negotiations.get(id) else return true
  if now.stage is not :ready { return true }
  if before.negotiations.get(id) is some(was) and was.stage is :ready {
    return (now.buyer, now.requested, now.ruled_out) == (was.buyer, was.requested, was.ruled_out)
      and @offer(id) == before.offer(id)
  }

  @offer(id).0 is not none and not now.needs_call_back(before.sold_for(now, today))
}

// This opens anyone's terms, so main.stet lets only the rules call it.
pub fn State.offer(self, id: Str) -> (Dollars?, Percent?, Months?) {
  stored = @terms.get(id) else return (none, none, none)
  terms = stored.read(private_rows.read_as(id)) else return (none, none, none)
  (terms.advance, terms.royalty, terms.months)
}

fn a_director_signs_what_is_ready(before: State, after: State, edit tx: Tx) {
  (actor, today) = (Actor(tx), seoul.date(tx.now))
  holds = after.negotiations.all_changes(
    before.negotiations,
    (_, was, now) => before.is_signed_properly(actor, was, now, today),
  )
  kept = tx.keeps_rule("a director signs, and only what's ready and up to date", holds)
  proved require kept
}

fn State.is_signed_properly(
  self,
  actor: Actor,
  was: Negotiation?,
  now: Negotiation?,
  today: Date,
) -> Bool {
  deal = now else return true
  if not deal.stage.was_signed() { return true }
  saved = was else return false
  if saved.stage.was_signed() { return true }

  actor.is_director
    and saved.stage is :ready
    and not saved.needs_call_back(@sold_for(saved, today))
    and deal == Negotiation {
      ..saved,
      stage: :signed,
      signature: deal.signature,
      span: deal.span,
      renews: deal.renews,
    }
    and deal.signature?.director_id == actor.id
}

fn a_deal_runs_for_its_term(before: State, after: State, edit tx: Tx) {
  today = seoul.date(tx.now)
  holds = after.negotiations.all_changes(
    before.negotiations,
    (id, was, now) => before.runs_as_agreed(id, was, now, today),
  )
  kept = tx.keeps_rule("a deal runs from its start for the agreed term", holds)
  proved require kept
}

pub fn State.runs_as_agreed(
  self,
  id: Str,
  was: Negotiation?,
  now: Negotiation?,
  today: Date,
) -> Bool {
  deal = now else return true
  saved = was else return deal.span is none and deal.signed_span is none
  if saved.stage.was_signed() { return deal.signed_days() == saved.signed_days() }
  if not is_signing(saved, deal) {
    return deal.span == saved.span and deal.signed_span == saved.signed_span
  }

  renewed = @deal_to_follow(saved, today)
  first = if renewed?.span?.last is some(last) { spans.day_after(last) } else { today }
  deal.span == Span(first, @offer(id).2)
}

fn its_sender_is_its_agent(before: State, after: State, edit tx: Tx) {
  actor = Actor(tx)
  holds = after.negotiations.all_changes(
    before.negotiations,
    (_, was, now) => actor.keeps_sender(was, now),
  )
  kept = tx.keeps_rule("whoever sends it for signing is its agent when it's signed", holds)
  proved require kept
}

// Only its agent makes it ready, and it has that agent for as long as it's ready, and as it's
// signed.
fn Actor.keeps_sender(self, was: Negotiation?, now: Negotiation?) -> Bool {
  edited = now else return true
  if was is some(saved) and saved.stage is :ready {
    return edited.agent_id == saved.agent_id or edited.stage is not :ready | :signed
  }

  edited.stage is not :ready or edited.agent_id == @id
}
