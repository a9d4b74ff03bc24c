// Rules 2 and 3 in NOTES.md: only its agent edits a negotiation, and a call-back narrows its
// proposal to just what's unsold.
part of state

fn only_its_agent_edits(before: State, after: State, edit tx: Tx) {
  actor = Actor(tx)
  holds = after.negotiations.all_changes(
    before.negotiations,
    (_, was, now) => actor.may_edit(was, now),
  )
    and after.terms.all_changes(
      before.terms,
      (id, _, _) => after.is_agent_of(actor, id)
        and (before.is_agent_of(actor, id) or not before.negotiations.has(id)),
    )
  kept = tx.keeps_rule("only its agent edits a negotiation", holds)
  proved require kept
}

fn Actor.may_edit(self, was: Negotiation?, now: Negotiation?) -> Bool {
  edited = now else return false
  saved = was else return edited.agent_id == @id
  if edited.novel_id != saved.novel_id { return false }
  if saved.agent_id == @id and edited.agent_id == @id { return true }

  // A director may hand it over, or decide on what's ready or signed, but leaves the request alone.
  @is_director
    and (edited.buyer, edited.requested, edited.ruled_out)
      == (saved.buyer, saved.requested, saved.ruled_out)
    and (edited.stage == saved.stage or is_directors_step(saved.stage, edited.stage))
}

table is_directors_step(from: Stage, to: Stage) -> Bool {
  :ready  | :signed or :negotiating => true
  :signed | :reverted               => true
  _       | _                       => false
}

fn a_proposal_is_narrowed_exactly(before: State, after: State, edit tx: Tx) {
  today = seoul.date(tx.now)
  holds = after.negotiations.all_changes(
    before.negotiations,
    (_, was, now) => before.is_narrowed_exactly(was, now, today),
  )
  kept = tx.keeps_rule("a narrowed proposal is just what's requested and unsold", holds)
  proved require kept
}

fn State.is_narrowed_exactly(self, was: Negotiation?, now: Negotiation?, today: Date) -> Bool {
  edited = now else return true
  saved = was else return edited.ruled_out.is_empty()
  is_new_request(saved, edited)
    or edited.ruled_out == saved.ruled_out
    or edited.is_up_to_date(@sold_for(edited, today))
}

fn an_edit_is_no_call_back(before: State, after: State, edit tx: Tx) {
  holds = after.negotiations.all_changes(
    before.negotiations,
    (_, was, now) => keeps_what_was_heard(was, now),
  )
  kept = tx.keeps_rule("a call-back counts only for its own buyer and rights", holds)
  proved require kept
}

// After an edit, a right is ruled out just if this buyer had asked for it and heard that it's gone.
fn keeps_what_was_heard(was: Negotiation?, now: Negotiation?) -> Bool {
  edited = now else return true
  saved = was else return true
  if not is_new_request(saved, edited) { return true }
  is_same_buyer = spelling.key(edited.buyer) == spelling.key(saved.buyer)
  edited.requested.all(
    right => edited.ruled_out.has(right)
      == (is_same_buyer and saved.requested.has(right) and saved.ruled_out.has(right))
  )
}
