// Turns saved negotiations into what one user is shown of them.
import calls { Seen }
import time { Date, days_between }
import server/backend { User }
import ../share/rights { Right }
import ../share/spans
import ../share/summaries { ShownTerms, Standing, Summary }
import ./access
import ./account
import ./negotiation { Negotiation }
import ./state { State }

// What a summary has to say, in terms of the saved rows alone. The grids, the desks and the script
// for a call-back are all drawn from these fields.
pub spec fn is_true(db: State, user: User, today: Date, shown: Summary) -> Bool {
  db.negotiations.row(shown.id) is some(saved)
    and (shown.novel_id, shown.buyer, shown.stage) == (saved.novel_id, saved.buyer, saved.stage)
    and shown.requested == saved.requested
    and shown.status == saved.status(today)
    and shown.would_start == would_start(db, today, saved)
    and shown.renews == renews(db, today, saved)
    and shown.days == saved.days()
    and shown.is_last_day_changed == (saved.days()?.last != saved.signed_days()?.last)
    and shown.is_ending_soon == is_due_warning(db, today, shown.id, saved)
    and shown.is_mine == (saved.agent_id == user.id)
    and shown.needs_call_back == is_owed_call(db, today, saved)
    and every right: Right {
      shown.proposal.has(right) == was_proposed(saved, right)
        and shown.on_table.has(right)
          == if saved.stage is :signed | :reverted {
            was_proposed(saved, right)
          } else {
            is_left(db, today, saved, right)
          }
    }
}

spec fn was_proposed(saved: Negotiation, right: Right) -> Bool {
  saved.requested.has(right) and not saved.ruled_out.has(right)
}

spec fn is_left(db: State, today: Date, saved: Negotiation, right: Right) -> Bool {
  saved.requested.has(right) and not db.is_sold(saved.novel_id, right, today, saved.renews)
}

// What the buyer can have differs from what they were last told, or nothing is left.
pub spec fn is_owed_call(db: State, today: Date, saved: Negotiation) -> Bool {
  saved.stage is :inquiry | :negotiating | :ready
    and ((any right: Right {
      was_proposed(saved, right) != is_left(db, today, saved, right)
    }) or (every right: Right { not is_left(db, today, saved, right) }))
}

// From 90 days before its last day until it expires, unless a signed renewal has all its rights.
pub spec fn is_due_warning(db: State, today: Date, id: Str, deal: Negotiation) -> Bool {
  deal.stage is :signed
    and deal.span?.last is some(last)
    and today <= last
    and last.day_number() - today.day_number() <= 90
    and not db.has_signed_renewal(id, deal.novel_id, kept: deal.bought())
}

pub fn one(db: State, user: User, today: Date, id: Str) -> Summary {
  claim succeeds == db.negotiations.has(id)
  claim if succeeds { result.id == id and is_true(db, user, today, result) }
  claim if succeeds { today <= result.would_start }
  claim if succeeds { result.naming() == db.novels.row(result.novel_id)?.naming() }
  claim if succeeds {
    terms = access.terms(db, user, id)
    result.terms?.advance == terms?.advance
      and result.terms?.royalty == terms?.royalty
      and result.terms?.months == terms?.months
  }

  saved = access.negotiation(db, id)
  with_terms(db, user, public_summary(db, user, today, id, saved, db.sold_for(saved, today)))
}

// Gives the oldest first.
pub fn for_novel(db: State, user: User, today: Date, novel_id: Str) -> List<Summary> {
  claim lists_novel(db, user, today, novel_id, result)

  public_for_novel(db, user, today, novel_id).map(shown => with_terms(db, user, shown))
}

pub fn everything(db: State, user: User, today: Date) -> List<Summary> {
  claim lists_book(db, user, today, result)

  public_everything(db, user, today).map(shown => with_terms(db, user, shown))
}

// Each of the novel's negotiations is there once, and nothing else is.
pub spec fn lists_novel(
  db: State,
  user: User,
  today: Date,
  novel_id: Str,
  list: [Summary],
) -> Bool {
  (every shown in list {
    shown.novel_id == novel_id and is_true(db, user, today, shown)
  })
    and (every id: Text {
      if db.negotiations.row(id)?.novel_id == novel_id {
        any shown in list { shown.id == id }
      }
    })
    and every j in 0..list.size {
      every i in 0..j { list[i].id != list[j].id }
    }
}

pub spec fn lists_book(db: State, user: User, today: Date, list: [Summary]) -> Bool {
  (every shown in list { is_true(db, user, today, shown) }) and every id: Text {
    if db.negotiations.row(id) is some(saved) and db.novels.has(saved.novel_id) {
      any shown in list { shown.id == id }
    }
  }
}

// Refuses a decision that was made on a screen that's out of date.
pub fn check_seen(db: State, user: User, today: Date, seen: Seen<Standing>) {
  seen.check_unchanged(one(db, user, today, seen.value.id).standing())
}

fn with_terms(db: State, user: User, shown: Summary) -> Summary {
  Summary {
    ..shown,
    terms: access.terms(db, user, shown.id).map(terms => ShownTerms {
      contact: terms.contact,
      advance: terms.advance,
      royalty: terms.royalty,
      months: terms.months,
      follow_up: terms.follow_up,
    }),
  }
}

// ## What everyone may see
// These never read the terms, which lets privacy.stet prove that no list depends on them.

pub fn public_for_novel(db: State, user: User, today: Date, novel_id: Str) -> List<Summary> {
  claim lists_novel(db, user, today, novel_id, result)

  sold = db.sold(novel_id, today)
  rows = db.negotiations.all_with_key(it => it.novel, novel_id).to_list()
  rows.map(((id, saved)) => if saved.renews is none {
    public_summary(db, user, today, id, saved, sold)
  } else {
    public_summary(db, user, today, id, saved, db.sold_for(saved, today))
  })
}

// Gives them novel by novel, so that each one's sales are only added up once.
pub fn public_everything(db: State, user: User, today: Date) -> List<Summary> {
  claim lists_book(db, user, today, result)

  novel_ids = db.novels.all().keys()
  list = novel_ids.flat_map(novel_id => public_for_novel(db, user, today, novel_id))
  prove every novel_id: Text { novel_ids.has(novel_id) == db.novels.has(novel_id) }
  prove every novel_id in novel_ids {
    every shown in public_for_novel(db, user, today, novel_id) { list.has(shown) }
  }

  prove every novel_id in novel_ids {
    every id: Text {
      if db.negotiations.row(id)?.novel_id == novel_id {
        any shown in list { shown.id == id }
      }
    }
  }

  list
}

fn public_summary(
  db: State,
  user: User,
  today: Date,
  id: Str,
  saved: Negotiation,
  sold: [Right],
) -> Summary {
  proved require identical(db.negotiations.row(id), some(saved))
  proved require every right: Right {
    sold.has(right) == db.is_sold(saved.novel_id, right, today, saved.renews)
  }

  claim result.id == id and is_true(db, user, today, result)

  novel = db.novels.get(saved.novel_id) else panic("no novel leaves the catalog")
  former = db.former_namings.get(id)
  Summary {
    id,
    novel_id: saved.novel_id,
    novel_title: novel.title,
    korean_title: novel.korean_title,
    author: novel.author,
    buyer: saved.buyer,
    agent: account.name_of(db, saved.agent_id),
    is_mine: saved.agent_id == user.id,
    stage: saved.stage,
    requested: saved.requested,
    proposal: saved.proposal(),
    on_table: if saved.stage.was_signed() { saved.proposal() } else { saved.narrowed(sold) },
    needs_call_back: saved.needs_call_back(sold),
    signed_at: saved.signature?.at,
    days: saved.days(),
    is_last_day_changed: saved.days()?.last != saved.signed_days()?.last,
    status: saved.status(today),
    would_start: would_start(db, today, saved),
    renews: renews(db, today, saved),
    is_ending_soon: is_ending_soon(db, today, id, saved),
    signed_as: if former == novel.naming() { none } else { former },
    terms: none,
  }
}

fn would_start(db: State, today: Date, saved: Negotiation) -> Date {
  deal = db.deal_to_follow(saved, today) else return today
  spans.day_after(deal.span?.last else panic("only a deal with an end is renewed"))
}

fn renews(db: State, today: Date, saved: Negotiation) -> Text? {
  has_lapsed = not saved.stage.was_signed() and db.deal_to_follow(saved, today) is none
  if has_lapsed { none } else { saved.renews }
}

const days_of_warning = 90

fn is_ending_soon(db: State, today: Date, id: Str, deal: Negotiation) -> Bool {
  last = deal.span?.last else return false
  deal.is_binding(today)
    and days_between(today, last) <= days_of_warning
    and not db.has_signed_renewal(id, deal.novel_id, kept: deal.bought())
}
