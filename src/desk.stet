// The work that's waiting for one person.
import server/backend { User }
import ../share/summaries { Summary }
import ./access
import ./state { State }
import ./summarize

// `mine` is the user's open negotiations. The other lists are only filled for a director.
pub data Desk { mine: List<Summary>, to_sign: List<ReadyDeal>, team_call_backs: List<Summary> }

pub data ReadyDeal { summary: Summary, rivals: List<Text> }

export query contents(user: User, db: State) -> Desk {
  open = summarize.everything(db, user).filter(it => it.stage.is_open)
  mine = open.filter(it => it.is_mine)
  if not access.is_director(user) { return Desk { mine, to_sign: [], team_call_backs: [] } }

  ready = open.filter(it => it.stage is :ready and not it.needs_call_back)
  Desk {
    mine,
    to_sign: ready.map(summary => ReadyDeal {
      summary,
      rivals: summary.rivals(open).map(rival => rival.buyer),
    }),
    team_call_backs: open.filter(it => it.needs_call_back and not it.is_mine),
  }
}

// How many calls the user has to make and deals they have to sign.
export query waiting(user: User, db: State) -> Int {
  desk = contents(user, db)
  desk.mine.count(it => it.needs_call_back) + desk.to_sign.size
}
