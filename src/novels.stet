// The catalog of novels whose rights are for sale.
import calls { Edit }
import unicode
import server/backend { Staff, Tx, User }
import ../share/market { Market, Status }
import ../share/rights { Right }
import ../share/summaries { Summary }
import ./access
import ./state { State }
import ./summarize

pub type Novel = state.Novel

pub data ListedNovel { key id: Text, novel: Novel, market: Market }

// A novel with all of its negotiations, from which the page draws its grid.
pub data Board { novel: Novel, negotiations: List<Summary> }

export query list(user: User, db: State) -> List<ListedNovel> {
  listed = db.novels.all().map(row => ListedNovel {
    id: row.key(),
    novel: row.value(),
    market: Market(summarize.public_for_novel(db, user, row.key())),
  })

  listed.sorted_by(it => unicode.lower(it.novel.title))
}

export query board(user: User, db: State, id: Text) -> Board {
  claim succeeds == db.novels.has(id)
  claim if succeeds { is_true_grid(db, id, result.negotiations) }

  Board { novel: access.novel(db, id), negotiations: summarize.for_novel(db, user, id) }
}

// Whether the grid that the page draws from these says what the saved rows do.
spec fn is_true_grid(db: State, novel_id: Str, shown: [Summary]) -> Bool {
  every right: Right {
    market.status(shown, right) == true_status(db, novel_id, right)
  }
}

spec fn true_status(db: State, novel_id: Str, right: Right) -> Status {
  if db.is_sold(novel_id, right) { return :sold }
  has_rivals = any id: Text, other_id: Text {
    id != other_id and asks_for(db, id, novel_id, right) and asks_for(db, other_id, novel_id, right)
  }

  if has_rivals { return :contested }
  if any id: Text { asks_for(db, id, novel_id, right) } { :wanted } else { :free }
}

spec fn asks_for(db: State, id: Str, novel_id: Str, right: Right) -> Bool {
  db.negotiations.row(id) is some(saved)
    and saved.novel_id == novel_id
    and saved.stage is :inquiry | :negotiating | :ready
    and saved.requested.has(right)
}

// allow(mass-assignment): A director may set every field of a novel.
export mutation add(_: Staff, edit db: State, edit tx: Tx, novel: Novel) -> Text {
  id = tx.new_id()
  save(edit db, id, novel)
  id
}

// allow(mass-assignment): A director may set every field of a novel.
export mutation update(_: Staff, edit db: State, id: Text, change: Edit<Novel>) -> Novel {
  novel = change.over(access.novel(db, id))
  save(edit db, id, novel)
  novel
}

// A novel that was listed twice would have two grids, and each of its rights could be sold on both.
fn save(edit db: State, id: Str, novel: Novel) {
  for (field, identity) in novel.identities() {
    if db.novels.find(it => it.identity, identity) is some((other_id, other)) and other_id != id {
      fail calls.invalid("That author's novel is already listed, as {other.title}.", field: field)
    }
  }

  db.novels.put(id, novel)
}
