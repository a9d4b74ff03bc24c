// What every change has to keep to, whichever mutation makes it. Each rule is tested before a
// change is saved, and those that call `keeps_rule` are proved too. state.tests breaks each one on
// purpose.
//
// This lists the rules, under their numbers in NOTES.md. Each is written out in rules/, with its
// helpers just below it. Rule 1 is here, since `rules` and `invariants` each need a
// `proved require` of their own to pass the others on to the mutations. Rules 6 and 9 are about
// replies and not changes, so access.stet keeps the first, and the exports keep the second by
// taking a user.
part of state

pub State is saved_state.Stored {
  keeps_members = true
  keeps_jobs = true
  staff_role = Role.director.rank()  // The lowest rank for an export that takes `Staff`.

  // If a change breaks several, the log names the first.
  fn rules(before: State, after: State, edit tx: Tx) {
    // A new table won't compile until it's listed here. Give it a rule too.
    State {
      names: _,
      inviters: _,
      novels: _,
      negotiations: _,
      former_namings: _,
      terms: _,
      history: _,
    } = after

    // rules/rows.stet
    no_new_name_looks_blank(before, after, edit tx)

    // Rule 8: rules/directors.stet
    only_a_director_invites(before, after, edit tx)
    only_a_director_renames(before, after, edit tx)
    only_a_director_keeps_the_catalog(before, after, edit tx)

    // Rules 2 and 3: rules/requests.stet
    only_its_agent_edits(before, after, edit tx)
    a_proposal_is_narrowed_exactly(before, after, edit tx)
    an_edit_is_no_call_back(before, after, edit tx)

    // Rule 4: rules/signing.stet
    only_what_was_agreed_is_ready(before, after, edit tx)
    a_director_signs_what_is_ready(before, after, edit tx)
    a_deal_runs_for_its_term(before, after, edit tx)
    its_sender_is_its_agent(before, after, edit tx)

    // Rule 12: rules/renewals.stet
    a_renewal_stays_linked(before, after, edit tx)
    a_renewal_fits_its_deal(before, after, edit tx)
    a_deal_has_one_renewal(before, after, edit tx)
    no_deal_is_put_back_with_a_wrong_link(before, after, edit tx)

    // Rules 5 and 11: rules/deals.stet
    a_deal_stays_as_signed(before, after, edit tx)
    a_new_last_day_is_in_range(before, after, edit tx)
    a_renewed_deal_is_not_reverted(before, after, edit tx)
    a_renewed_deal_keeps_its_last_day(before, after, edit tx)

    // Rule 10: rules/titles.stet
    a_deal_keeps_its_titles(before, after, edit tx)
    no_novel_is_listed_as_another_was_sold(before, after, edit tx)
    no_novel_is_sold_as_another_was_sold(before, after, edit tx)
    no_deal_is_put_back_as_another_is_listed(before, after, edit tx)

    // Rule 7: rules/history.stet
    every_change_is_in_the_history(before, after, edit tx)
    a_line_bears_its_author(before, after, edit tx)
    a_line_bears_its_time(before, after, edit tx)
    a_needed_reason_can_be_seen(before, after, edit tx)

    // Rule 1. The invariant below looks at the deals that change, and this says it of the whole
    // book.
    if not tx.skips_proof {
      proved require if before.sells_nothing_twice() { after.sells_nothing_twice() }
    }
  }

  // A release also tests these on the rows that it starts with.
  fn invariants(before: State, after: State, edit checks: Checks) {
    // Rule 1
    holds =
      after.negotiations.all_changes(before.negotiations, (id, _, _) => after.is_exclusive(id))
    kept = checks.keeps_rule("no right is sold twice", holds)
    proved require kept

    // rules/rows.stet
    a_private_row_has_its_owner(before, after, edit checks)
    a_negotiation_has_a_novel_and_terms(before, after, edit checks)
  }
}

// ## Rule 1: no right is sold twice

// Whether no other deal has any right that this one has bought, on any of its days.
fn State.is_exclusive(self, id: Str) -> Bool {
  claim result == every other_id: Text { not @is_clash(id, other_id) }

  deal = @negotiations.get(id) else return true
  if deal.stage is not :signed { return true }
  ids = @negotiations.all_with_key(it => it.novel, deal.novel_id).keys()
  ids.all(other_id => other_id == id or not @has_any_of(other_id, deal))
}

fn State.has_any_of(self, id: Str, deal: Negotiation) -> Bool {
  @negotiations.get(id) is some(other) and deal.competes_with(other)
}

pub spec fn State.sells_nothing_twice(self) -> Bool {
  every id: Text, other_id: Text { not @is_clash(id, other_id) }
}

// Whether these are two deals that have both bought some right to the same novel, for some day.
pub spec fn State.is_clash(self, id: Str, other_id: Str) -> Bool {
  id != other_id
    and @negotiations.row(id) is some(deal)
    and @negotiations.row(other_id) is some(other)
    and deal.novel_id == other.novel_id
    and deal.shares_a_day_with(other)
    and any right: Right { deal.bought().has(right) and other.bought().has(right) }
}

pub proof fn a_new_book_sells_nothing_twice() { claim State {}.sells_nothing_twice() }

// ## What rules in several files ask
// In all of them, `was` is none for a row that's new, and `now` for one that has been removed.

// Whoever is making the change.
data Actor { id: Text, is_director: Bool }

fn Actor.new(tx: Tx) -> Actor {
  Actor { id: tx.user_id, is_director: roles.is_director(tx.role) }
}

fn State.is_agent_of(self, actor: Actor, id: Str) -> Bool {
  @negotiations.get(id) is some(negotiation) and negotiation.agent_id == actor.id
}

fn is_new_request(saved: Negotiation, edited: Negotiation) -> Bool {
  (edited.buyer, edited.requested) != (saved.buyer, saved.requested)
}

fn is_signing(saved: Negotiation, edited: Negotiation) -> Bool {
  edited.stage.was_signed() and not saved.stage.was_signed()
}

fn is_new_last_day(was: Negotiation?, now: Negotiation?) -> Bool {
  was is some(deal) and deal.stage.was_signed() and now?.span != deal.span
}

pub fn is_put_back(was: Negotiation?, now: Negotiation?, today: Date) -> Bool {
  was?.status(today) == :expired and now?.is_binding(today) == true
}
