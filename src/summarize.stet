// Turns saved negotiations into what one user is shown of them.
import calls { Seen }
import server/backend { User }
import ../share/rights { Right }
import ../share/summaries { ShownTerms, Standing, Summary }
import ./access
import ./account
import ./negotiation { Negotiation }
import ./state { State }

pub fn one(db: State, user: User, id: Str) -> Summary {
  saved = access.negotiation(db, id)
  summary(db, user, id, saved, db.sold(saved.novel_id))
}

// Gives the oldest first.
pub fn for_novel(db: State, user: User, novel_id: Str) -> List<Summary> {
  sold = db.sold(novel_id)
  rows = db.negotiations.all_with_key(it => it.novel, novel_id)
  rows.map(row => summary(db, user, row.key(), row.value(), sold))
}

// Gives them novel by novel, so that each one's sales are only added up once.
pub fn everything(db: State, user: User) -> List<Summary> {
  db.novels.all().keys().flat_map(novel_id => for_novel(db, user, novel_id))
}

// Refuses a decision that was made on a screen that's out of date.
pub fn check_seen(db: State, user: User, seen: Seen<Standing>) {
  seen.check_unchanged(one(db, user, seen.value.id).standing())
}

fn summary(db: State, user: User, id: Str, saved: Negotiation, sold: [Right]) -> Summary {
  Summary {
    id,
    novel_id: saved.novel_id,
    novel_title: db.novels.get(saved.novel_id)?.title else panic("no novel leaves the catalog"),
    buyer: saved.buyer,
    agent: account.name_of(db, saved.agent_id),
    is_mine: saved.agent_id == user.id,
    stage: saved.stage,
    requested: saved.requested,
    proposal: saved.proposal(),
    on_table: if saved.stage.was_signed() { saved.proposal() } else { saved.narrowed(sold) },
    needs_call_back: saved.needs_call_back(sold),
    signed_at: saved.signature?.at,
    terms: access.terms(db, user, id).map(terms => ShownTerms {
      contact: terms.contact,
      advance: terms.advance,
      royalty: terms.royalty,
      follow_up: terms.follow_up,
    }),
  }
}
