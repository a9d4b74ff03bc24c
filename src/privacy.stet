// Proves that no query's reply depends on a colleague's terms or history. Nothing calls this code.
import server/backend { Now, User }
import server/private_rows { Private }
import ../share/seoul
import ./account
import ./desk
import ./history
import ./negotiation { Entry, Terms }
import ./negotiations
import ./novels
import ./roles
import ./state { State }
import ./summarize

// Every query that an agent may call and that takes the State. Add a case for each new one.
pub type Query =
  | my_name
  | desk_contents
  | desk_waiting
  | history_of(id: Text, before: Text?)
  | negotiations_list
  | negotiations_one(id: Text)
  | negotiations_beside(id: Text)
  | negotiations_also_asked(id: Text)
  | negotiations_buyers
  | negotiations_interest(id: Text)
  | novels_list
  | novels_board(id: Text)

// Any new terms for a negotiation, or any line for its history.
pub type Secret =
  | terms(id: Text, row: Private<Terms>)
  | line(id: Text, line_id: Text, row: Private<Entry>)

pub fn a_secret_changes_no_reply(
  user: User,
  now: Now,
  edit db: State,
  secret: Secret,
  query: Query,
) -> ProofOnly<Bool> fails nothing {
  claim result

  match query {
    :my_name => hides(user, now, edit db, secret, it => account.my_name(user, it))
    :desk_contents => hides(user, now, edit db, secret, it => desk.contents(user, now, it))
    :desk_waiting => hides(user, now, edit db, secret, it => desk.waiting(user, now, it))

    // A proof can't compare two walks of a table that has changed. So for a history that the user
    // may read, `access.history` claims instead that each line is from that history.
    :history_of(id, _) if secret is :line(..) and not is_outsider(user, db, id) => proof_only(true)
    :history_of(id, before) =>
      hides(user, now, edit db, secret, it => history.of(user, it, id, before))
    :negotiations_list => hides(user, now, edit db, secret, it => negotiations.list(user, now, it))
    :negotiations_one(id) =>
      hides(user, now, edit db, secret, it => negotiations.one(user, now, it, id))
    :negotiations_beside(id) =>
      hides(user, now, edit db, secret, it => negotiations.beside(user, now, it, id))
    :negotiations_also_asked(id) =>
      hides(user, now, edit db, secret, it => negotiations.also_asked(user, it, id))
    :negotiations_buyers => hides(user, now, edit db, secret, it => negotiations.buyers(user, it))
    :negotiations_interest(id) =>
      hides(user, now, edit db, secret, it => negotiations.interest(user, it, id))
    :novels_list => hides(user, now, edit db, secret, it => novels.list(user, now, it))
    :novels_board(id) => hides(user, now, edit db, secret, it => novels.board(user, now, it, id))
  }
}

// Whether `ask` gives the same answer before and after the secret is saved, if the user may not see
// it.
fn hides<T: Owned, E>(
  user: User,
  now: Now,
  edit db: State,
  secret: Secret,
  ask: fn(State) -> T fails E,
) -> ProofOnly<Bool> {
  before = outcome(() => ask(db))
  spec book = summarize.everything(db, user, seoul.date(now))
  match secret {
    :terms(id, row) if is_outsider(user, db, id) => db.terms.put(id, row)
    :line(id, line_id, row) if is_outsider(user, db, id) => db.history.put((id, line_id), row)
    else => return proof_only(true)
  }

  after = outcome(() => ask(db))
  prove identical(book, summarize.everything(db, user, seoul.date(now)))
  proof_only(identical(before, after))
}

// A refusal could give a secret away too, so it's compared like any other reply.
type Outcome<T, E> = replied(T) | refused(E)

fn outcome<T, E>(ask: fn() -> T fails E) -> Outcome<T, E> {
  :replied(ask() catch refusal { return :refused(refusal) })
}

// This doesn't call access.stet, or a mistake there would change the rule along with the code.
fn is_outsider(user: User, db: State, id: Str) -> Bool {
  not roles.is_director(user.role) and db.negotiations.get(id)?.agent_id != user.id
}
