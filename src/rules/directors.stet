// Rule 8 in NOTES.md: only a director changes the catalog, the invitations and people's names. The
// accounts themselves are Stet's, and people.stet changes them only for `Staff`.
part of state

fn only_a_director_invites(before: State, after: State, edit tx: Tx) {
  actor = Actor(tx)
  holds = after.inviters.all_changes(
    before.inviters,
    (_, _, inviter) => actor.is_director and (inviter is none or inviter == actor.id),
  )
  tx.guard_rule("only a director invites, and in their own name", holds)
}

fn only_a_director_renames(before: State, after: State, edit tx: Tx) {
  actor = Actor(tx)
  holds = after.names.all_changes(before.names, (_, _, _) => actor.is_director)
  kept = tx.keeps_rule("only a director changes anyone's name", holds)
  proved require kept
}

fn only_a_director_keeps_the_catalog(before: State, after: State, edit tx: Tx) {
  actor = Actor(tx)
  holds = after.novels.all_changes(
    before.novels,
    (_, _, novel) => actor.is_director and novel is not none,
  )
  kept = tx.keeps_rule("only a director changes the catalog, and no novel leaves it", holds)
  proved require kept
}
