// The catalog of novels whose rights are for sale.
import calls { Edit }
import time { Date }
import unicode
import server/backend { Now, Staff, Tx, User }
import ../share/market { Market, Status }
import ../share/naming { Naming }
import ../share/rights { Right }
import ../share/seoul
import ../share/summaries { Summary }
import ./access
import ./blank_names
import ./state { State }
import ./summarize

pub type Novel = state.Novel

pub data ListedNovel { key id: Text, novel: Novel, market: Market }

// A novel with all of its negotiations, from which the page draws its grid.
pub data Board { novel: Novel, negotiations: List<Summary> }

export query list(user: User, now: Now, db: State) -> List<ListedNovel> {
  listed = db.novels.all().map(row => ListedNovel {
    id: row.key(),
    novel: row.value(),
    market: Market(summarize.public_for_novel(db, user, seoul.date(now), row.key())),
  })

  listed.sorted_by(it => unicode.lower(it.novel.title))
}

export query board(user: User, now: Now, db: State, id: Text) -> Board {
  claim succeeds == db.novels.has(id)
  claim if succeeds { is_true_grid(db, seoul.date(now), id, result.negotiations) }

  Board {
    novel: access.novel(db, id),
    negotiations: summarize.for_novel(db, user, seoul.date(now), id),
  }
}

// Whether the grid that the page draws from these says what the saved rows do.
spec fn is_true_grid(db: State, today: Date, novel_id: Str, shown: [Summary]) -> Bool {
  every right: Right {
    market.status(shown, right) == true_status(db, today, novel_id, right)
  }
}

spec fn true_status(db: State, today: Date, novel_id: Str, right: Right) -> Status {
  if db.is_sold(novel_id, right, today, none) { return :sold }
  has_rivals = any id: Text, other_id: Text {
    id != other_id and asks_for(db, id, novel_id, right) and asks_for(db, other_id, novel_id, right)
  }

  if has_rivals { return :contested }
  if any id: Text { asks_for(db, id, novel_id, right) } { :wanted } else { :free }
}

spec fn asks_for(db: State, id: Str, novel_id: Str, right: Right) -> Bool {
  db.negotiations.row(id) is some(saved)
    and saved.novel_id == novel_id
    and saved.stage is :inquiry | :negotiating | :ready
    and saved.requested.has(right)
}

// allow(mass-assignment): A director may set every field of a novel.
export mutation add(_: Staff, edit db: State, edit tx: Tx, novel: Novel) -> Text {
  id = tx.new_id()
  save(edit db, id, novel, seoul.date(tx.now))
  id
}

// allow(mass-assignment): A director may set every field of a novel.
export mutation update(
  _: Staff,
  edit db: State,
  edit tx: Tx,
  id: Text,
  change: Edit<Novel>,
) -> Novel {
  novel = change.over(access.novel(db, id))
  save(edit db, id, novel, seoul.date(tx.now))
  novel
}

fn save(edit db: State, id: Str, novel: Novel, today: Date) {
  // No binding deal for another novel was signed under this one's author and either of its titles.
  claim if succeeds {
    every deal_id: Text {
      if (old db).negotiations.row(deal_id) is some(deal)
          and deal.is_binding(today)
          and deal.novel_id != id
          and (old db).signed_as(deal_id) is some(sold_as) {
        not state.is_same_novel(sold_as, novel.naming())
      }
    }
  }

  // The rules ask the same of the rows that are saved.
  claim if succeeds { not db.is_sold_elsewhere(novel.naming(), id, today) }

  blank_names.refuse(novel.title, "title")
  blank_names.refuse(novel.author, "author")

  // The title is tried alone first, so that a refusal names the field that's at fault.
  title_alone = Naming { ..novel.naming(), korean_title: "" }
  refuse_if_listed_or_sold_elsewhere(db, id, title_alone, "title", today)
  refuse_if_listed_or_sold_elsewhere(db, id, novel.naming(), "korean_title", today)
  if db.novels.get(id) is some(was) and was.naming() != novel.naming() {
    keep_for_deals(edit db, id, was.naming())
  }

  db.novels.put(id, novel)
}

// A novel that was listed twice would have two grids, and each of its rights could be sold on both.
fn refuse_if_listed_or_sold_elsewhere(db: State, id: Str, naming: Naming, field: Str, today: Date) {
  claim fails == (db.is_listed_elsewhere(naming, id) or db.is_sold_elsewhere(naming, id, today))

  if db.other_novel_listed_as(naming, id) is some(other) {
    fail calls.invalid("That author's novel is already listed, as {other.title}.", field: field)
  }

  if db.other_novel_sold_as(naming, id, today) is some(other_id) {
    listed_as = access.novel(db, other_id).title
    fail calls.invalid(
      "That author's novel is now listed as {listed_as}, and has a deal signed under this title.",
      field: field,
    )
  }
}

// A deal that has been through an earlier retitling keeps what it was given then.
fn keep_for_deals(edit db: State, novel_id: Str, naming: Naming) {
  claim identical(db, State { ..old db, former_namings: db.former_namings })
  claim every id: Text {
    identical(
      db.former_namings.row(id),
      if follows_catalog(old db, id, novel_id) {
        some(naming)
      } else {
        (old db).former_namings.row(id)
      },
    )
  }

  all_ids = db.negotiations.all_with_key(it => it.novel, novel_id).keys()
  ids = all_ids.filter(id => db.was_signed(id) and not db.former_namings.has(id))
  for done, id in ids {
    invariant identical(db, State { ..old db, former_namings: db.former_namings })
    invariant every key: Text {
      identical(
        db.former_namings.row(key),
        if ids[..done].has(key) { some(naming) } else { (old db).former_namings.row(key) },
      )
    }

    db.former_namings.put(id, naming)
  }
}

spec fn follows_catalog(db: State, id: Str, novel_id: Str) -> Bool {
  db.negotiations.row(id)?.novel_id == novel_id
    and db.was_signed(id)
    and not db.former_namings.has(id)
}
