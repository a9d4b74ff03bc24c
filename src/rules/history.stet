// Rule 7 in NOTES.md: every change is in its negotiation's history, with its author, its time and
// any reason that it needs. This code opens anyone's lines, so main.stet lets only the rules call
// it.
part of state

fn every_change_is_in_the_history(before: State, after: State, edit tx: Tx) {
  holds = after.history.all_old_rows(before.history, _ => false)
    and after.negotiations.all_changes(
      before.negotiations,
      (id, _, _) => after.has_new_history(before, id),
    )
    and after.terms.all_changes(before.terms, (id, _, _) => after.has_new_history(before, id))
  kept = tx.keeps_rule("every change is added to the history", holds)
  proved require kept
}

fn State.has_new_history(self, before: State, id: Str) -> Bool {
  @history.count_under(id) > before.history.count_under(id)
}

fn a_line_bears_its_author(before: State, after: State, edit tx: Tx) {
  actor = Actor(tx)
  holds =
    after.history.all_changes(before.history, (key, _, line) => after.may_write(actor, key.0, line))
  kept =
    tx.keeps_rule("only its agent or a director adds to a history, and in their own name", holds)
  proved require kept
}

fn State.may_write(self, actor: Actor, id: Str, line: Private<Entry>?) -> Bool {
  stored = line else return true
  (actor.is_director or @is_agent_of(actor, id))
    and stored.read(private_rows.read_as(stored.owner))?.author_id == actor.id
}

fn a_line_bears_its_time(before: State, after: State, edit tx: Tx) {
  holds = after.history.all_changes(before.history, (_, _, line) => is_written_at(line, tx.now))
    and after.negotiations.all_new_values(
      before.negotiations,
      it => it.signature?.at,
      at => at is none or at == tx.now,
    )
  kept = tx.keeps_rule("a line or a signature bears the time of its change", holds)
  proved require kept
}

fn is_written_at(line: Private<Entry>?, now: Moment) -> Bool {
  stored = line else return true
  stored.read(private_rows.read_as(stored.owner))?.at == now
}

// This only looks at new lines, since `every_change_is_in_the_history` has each step add one.
fn a_needed_reason_can_be_seen(before: State, after: State, edit tx: Tx) {
  actor = Actor(tx)
  holds = after.history.all_changes(
    before.history,
    (key, _, line) => gives_reason(line)
      or not actor.owes_reason(before.negotiations.get(key.0), after.negotiations.get(key.0)),
  )
  kept = tx.keeps_rule("a step that needs a reason has one that can be seen", holds)
  proved require kept
}

// Changing a last day, reverting and sending back do. A director who sends back her own negotiation
// can't be told from an agent who takes it back, so `deals.send_back` claims that.
fn Actor.owes_reason(self, was: Negotiation?, now: Negotiation?) -> Bool {
  if is_new_last_day(was, now) { return true }
  (some(saved), some(edited)) = (was, now) else return false
  match (saved.stage, edited.stage) {
    (:signed, :reverted) => true
    (:ready, :negotiating) => edited.agent_id == saved.agent_id and saved.agent_id != @id
    else => false
  }
}

fn gives_reason(line: Private<Entry>?) -> Bool {
  stored = line else return false
  stored.read(private_rows.read_as(stored.owner)) is some(entry)
    and not inputs.looks_blank(entry.note)
}
