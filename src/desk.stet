// The work that's waiting for one person.
import time { Date }
import server/backend { Now, User }
import ../share/rights { Right }
import ../share/seoul
import ../share/summaries { Summary }
import ./access
import ./negotiation { Negotiation }
import ./state { State }
import ./summarize

// `mine` is the user's open negotiations. `contested` has, by the id of each of their call-backs,
// its rights that another buyer wants too. `ending_soon` has their deals, or everyone's for a
// director. The other lists are only filled for a director.
pub data Desk {
  mine: List<Summary>,
  contested: Map<Text, List<Right>>,
  ending_soon: List<Summary>,
  to_sign: List<ReadyDeal>,
  team_call_backs: List<Summary>,
}

// `rivals` names the first few buyers who would lose a right. The deal's own screen has them all.
pub data ReadyDeal { summary: Summary, rivals: List<Text>, has_more_rivals: Bool }

const most_rivals_named = 5

export query contents(user: User, now: Now, db: State) -> Desk {
  claim succeeds and every shown in result.mine {
    summarize.is_true(db, user, seoul.date(now), shown) and shown.is_mine and shown.stage.is_open
  }

  claim succeeds and every deal in result.to_sign {
    summarize.is_true(db, user, seoul.date(now), deal.summary)
      and deal.summary.stage is :ready
      and not deal.summary.needs_call_back
  }

  claim succeeds and every deal in result.ending_soon {
    summarize.is_true(db, user, seoul.date(now), deal)
      and deal.is_ending_soon
      and (deal.is_mine or access.is_director(user))
  }

  claim succeeds and every at in 1..result.ending_soon.size {
    result.ending_soon[at - 1].days?.last is some(sooner)
      and result.ending_soon[at].days?.last is some(later)
      and sooner <= later
  }

  // However many buyers are after one novel, a deal's row stays short.
  claim succeeds and every deal in result.to_sign { deal.rivals.size <= 5 }

  // Nothing is left off. An invariant says that every negotiation's novel is in the catalog.
  claim succeeds and every id: Text {
    if db.negotiations.row(id) is some(saved) and db.novels.has(saved.novel_id) {
      result.is_complete_for(db, user, seoul.date(now), id, saved)
    }
  }

  sort_work(summarize.everything(db, user, seoul.date(now)), access.is_director(user))
}

fn sort_work(everything: [Summary], is_director: Bool) -> Desk {
  open = everything.filter(it => it.stage.is_open)
  mine = open.filter(it => it.is_mine)
  bidders = first_bidders(open)
  contested =
    Map.of(mine.filter(it => it.needs_call_back), it => (it.id, contested_in(it, bidders)))
  ending = everything.filter(it => it.is_ending_soon and (it.is_mine or is_director))
  ending_soon = ending.sorted_by(it => it.days?.last else panic("it has an end"))
  if not is_director {
    return Desk { mine, contested, ending_soon, to_sign: [], team_call_backs: [] }
  }

  ready = open.filter(it => it.stage is :ready and not it.needs_call_back)
  Desk {
    mine,
    contested,
    ending_soon,
    to_sign: ready.map(summary => ready_deal(summary, open, bidders)),
    team_call_backs: open.filter(it => it.needs_call_back and not it.is_mine),
  }
}

// By novel and right, the positions in `open` of the first who want it. This spares comparing each
// deal with the whole book.
type Bidders = Map<(Text, Right), List<Int>>

fn first_bidders(open: [Summary]) -> Bidders {
  var bidders = Bidders()
  for at, summary in open {
    for right in summary.on_table {
      // One may be the deal itself, and one more shows that there are others.
      edit positions = bidders.get_or_insert((summary.novel_id, right), [])
      if positions.size < most_rivals_named + 2 { positions.push(at) }
    }
  }

  bidders
}

fn contested_in(summary: Summary, bidders: Bidders) -> List<Right> {
  summary.on_table.filter(right => bidders.get((summary.novel_id, right)) is some([_, _, ..]))
}

fn ready_deal(summary: Summary, open: [Summary], bidders: Bidders) -> ReadyDeal {
  claim result.summary == summary and result.rivals.size <= most_rivals_named

  var positions = List<Int>()
  for right in summary.on_table {
    for at in bidders.get((summary.novel_id, right)) else panic("the deal is one of its bidders") {
      if open[at].id != summary.id and not positions.has(at) { positions.push(at) }
    }
  }

  named = positions.sorted()[..min(positions.size, most_rivals_named)].map(at => open[at].buyer)
  ReadyDeal { summary, rivals: named, has_more_rivals: positions.size > most_rivals_named }
}

spec fn Desk.is_complete_for(
  self,
  db: State,
  user: User,
  today: Date,
  id: Str,
  saved: Negotiation,
) -> Bool {
  is_mine = saved.agent_id == user.id
  if not saved.stage.is_open {
    return if summarize.is_due_warning(db, today, id, saved)
        and (is_mine or access.is_director(user)) {
      any deal in @ending_soon { deal.id == id }
    } else {
      true
    }
  }

  is_owed_call = summarize.is_owed_call(db, today, saved)
  (if is_mine {
    any shown in @mine { shown.id == id }
  })
    and (if access.is_director(user) and is_owed_call and not is_mine {
      any shown in @team_call_backs { shown.id == id }
    })
    and (if access.is_director(user) and not is_owed_call and saved.stage is :ready {
      any deal in @to_sign { deal.summary.id == id }
    })
}

// How many calls the user has to make and deals they have to sign. Every open page asks this every
// two seconds, since midnight can change it, so it doesn't lay out the whole desk.
export query waiting(user: User, now: Now, db: State) -> Int {
  is_director = access.is_director(user)
  summarize.public_everything(db, user, seoul.date(now))
    .count(it => if it.needs_call_back { it.is_mine } else { is_director and it.stage is :ready })
}
