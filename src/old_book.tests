// A book as an earlier release left it. No mutation can save such rows now, so a test writes them
// by hand, and calls the exports with no server.
import calls { Seen }
import server/backend { Tx, User }
import server/private_rows { Private }
import server/saved_state
import ../share/seoul
import ../share/stages { Stage }
import ../share/summaries { Summary }
import ./deals
import ./negotiation { Negotiation, Signature, Terms }
import ./office { thai_audio }
import ./roles { Role }
import ./state { Novel, State }
import ./summarize

// Dana is a director, and `tx` is a change of hers. The catalog has one novel, "tower".
pub data OldBook { db: State, tx: Tx, dana: User }

pub fn OldBook.new(now: Moment = Moment.epoch()) -> OldBook {
  var db = State {}
  db.novels.put("tower", Novel { title: "The Ninth Tower", author: "Han Seo-yun" })
  tx = saved_state.fake_tx("dana", now, Role.director.rank())
  OldBook { db, tx, dana: backend.fake_user("dana") }
}

// Adds Dana's negotiation with Lantern for Thai audio. It has no history, and no days even if it's
// signed.
pub fn OldBook.add(edit self, id: Str, stage: Stage, signed_at: Moment? = none) {
  @db.terms.put(id, Private(id, Terms { advance: 1 }))
  @db.negotiations.put(id, Negotiation {
    novel_id: "tower",
    agent_id: "dana",
    buyer: "Lantern",
    requested: [thai_audio],
    stage,
    signature: signed_at.map(at => Signature { director_id: "dana", at }),
  })
}

pub fn OldBook.look_up(self, id: Str) -> Summary {
  summarize.one(@db, @dana, seoul.date(@tx.now), id)
}

// For a negotiation that has no rivals.
pub fn OldBook.sign(edit self, id: Str) {
  seen = Seen.of(@look_up(id).signing([]))
  deals.sign(@dana, edit @db, edit @tx, seen)
}

// Whether the store would save the change from `before` to this.
pub fn OldBook.keeps_rules(edit self, before: State) -> Bool {
  saved_state.run_rules(before, @db, edit @tx)
  @tx.broken_rule is none
}
