// Who may do what. Queries and mutations get their rows from these functions, and don't test the
// user themselves.
import calls
import ./state { Novel, State }

// Everyone who is signed in may see every novel.
pub fn novel(db: State, id: Str) -> Novel {
  db.novels.get(id) else fail calls.not_found("That novel isn't in the catalog.")
}
