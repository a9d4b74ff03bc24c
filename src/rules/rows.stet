// What the rest of the program takes for granted of the saved rows. Rule 6 in NOTES.md rests on
// their owners.
part of state

// This isn't in the names' types, or an invariant, since a book that has one still has to open.
fn no_new_name_looks_blank(before: State, after: State, edit tx: Tx) {
  holds = after.names.all_new_values(before.names, it => Text(it), is_visible)
    and after.novels.all_new_values(before.novels, it => Text(it.title), is_visible)
    and after.novels.all_new_values(before.novels, it => Text(it.author), is_visible)
    and after.negotiations.all_new_values(before.negotiations, it => Text(it.buyer), is_visible)
  tx.guard_rule("no new name looks blank", holds)
}

fn is_visible(name: Text) -> Bool { not inputs.looks_blank(name) }

// The owner decides who may open a private row, so a wrong one would show it to another agent.
fn a_private_row_has_its_owner(before: State, after: State, edit checks: Checks) {
  holds = after.terms.all_changes(before.terms, (id, _, row) => row is none or row?.owner == id)
    and after.history.all_changes(
      before.history,
      (key, _, row) => row is none or row?.owner == key.0,
    )
  kept = checks.keeps_rule("a private row's owner is the negotiation that it's under", holds)
  proved require kept
}

// Without its novel, a negotiation would be on no grid and no desk.
fn a_negotiation_has_a_novel_and_terms(before: State, after: State, edit checks: Checks) {
  holds = after.negotiations.all_new_values(
    before.negotiations,
    negotiation => negotiation.novel_id,
    novel_id => after.novels.has(novel_id),
  )
    and after.negotiations.all_changes(
      before.negotiations,
      (id, was, _) => was is not none or after.terms.has(id),
    )
    and after.terms.all_changes(before.terms, (_, _, row) => row is not none)
  kept = checks.keeps_rule("a negotiation has a novel and terms", holds)
  proved require kept
}
