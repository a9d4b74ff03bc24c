// Who may do what. Queries and mutations get their rows from these functions, and don't test the
// user themselves. Those for the catalog and for accounts take `Staff`, which is a director.
import calls
import server/backend { Tx, User }
import server/private_rows { Private }
import ./negotiation { Entry, Negotiation, Terms }
import ./roles
import ./state { Novel, State }

// ## What everyone who is signed in may see

pub fn novel(db: State, id: Str) -> Novel {
  db.novels.get(id) else fail calls.not_found("That novel isn't in the catalog.")
}

pub fn negotiation(db: State, id: Str) -> Negotiation {
  db.negotiations.get(id) else fail calls.not_found("There's no such negotiation.")
}

// ## What's only for a negotiation's agent and the directors

// The claims use this and not `is_insider`, so that a mistake there can't change them too.
pub spec fn may_see_secrets(db: State, user: User, id: Str) -> Bool {
  user.role >= roles.Role.director.rank() or db.negotiations.row(id)?.agent_id == user.id
}

pub fn is_insider(db: State, user: User, id: Str) -> Bool {
  is_director(user) or db.negotiations.get(id)?.agent_id == user.id
}

// This is the only way for an export to look inside a private row, as main.stet claims. `id` is the
// negotiation that the row was found under, so one that has the wrong owner opens for nobody.
pub fn unseal<T>(db: State, user: User, id: Str, stored: Private<T>) -> read T? {
  from stored

  claim (result is not none) == (may_see_secrets(db, user, id) and stored.owner == id)

  if not is_insider(db, user, id) { return none }
  stored.read(private_rows.read_as(id))
}

pub fn terms(db: State, user: User, id: Str) -> Terms? {
  claim (result is not none) == (may_see_secrets(db, user, id) and db.terms.row(id)?.owner == id)

  stored = try db.terms.get(id)
  copy try unseal(db, user, id, stored)
}

// Gives the newest `limit` lines that are earlier than the line `before`, newest first, with their
// ids.
pub fn history(db: State, user: User, id: Str, before: Text?, limit: Int) -> List<(Text, Entry)> {
  claim if not may_see_secrets(db, user, id) { result.is_empty() }
  claim every line in result {
    db.history.row((id, line.0)) is some(stored) and unseal(db, user, id, stored) == line.1
  }

  if not is_insider(db, user, id) { return [] }  // so that an outsider can't time its length
  end = before.map(line_id => (Text(id), copy line_id))
  var entries = List<(Text, Entry)>()
  for row in db.history.all().under(id).before(end).reversed().limit(limit) {
    stored = row.value()
    if unseal(db, user, id, stored) is some(entry) { entries.push((row.key().1, entry)) }
  }

  entries
}

// Returns the author of the newest line that has this event.
pub fn last_author(db: State, user: User, id: Str, event: Str) -> Text? {
  for row in db.history.all().under(id).reversed() {
    stored = row.value()
    entry = try unseal(db, user, id, stored)
    if entry.event == event { return entry.author_id }
  }

  none
}

pub fn check_may_add_note(db: State, user: User, id: Str) {
  _ = negotiation(db, id)
  if not is_insider(db, user, id) { fail not_yours() }
}

pub fn deal_to_renew(db: State, tx: Tx, id: Str) -> Negotiation {
  deal = negotiation(db, id)
  if deal.agent_id != tx.user_id and not roles.is_director(tx.role) {
    fail calls.forbidden("Only its agent or a rights director can renew a deal.")
  }

  deal
}

// ## What's only for its agent

// Returns the negotiation if the caller may edit it.
pub fn editable_negotiation(db: State, user_id: Str, id: Str) -> Negotiation {
  saved = negotiation(db, id)
  if saved.agent_id != user_id { fail not_yours() }
  if saved.stage.was_signed() {
    fail calls.forbidden("This has been signed, so it can't be changed.")
  }

  saved
}

pub fn own_terms(db: State, user: User, id: Str) -> Terms {
  terms(db, user, id) else panic("a negotiation is saved with terms, and its agent may read them")
}

fn not_yours() -> calls.CallError {
  calls.forbidden("This is another agent's negotiation, so you can't change it.")
}

// ## What's only for directors

pub fn is_director(user: User) -> Bool { roles.is_director(user.role) }

pub fn negotiation_to_decide(db: State, tx: Tx, id: Str) -> Negotiation {
  if not roles.is_director(tx.role) { fail calls.forbidden("Only a rights director can do that.") }
  negotiation(db, id)
}
