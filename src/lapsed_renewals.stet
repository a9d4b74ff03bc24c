// What becomes of a deal's unsigned renewals when it's put back in force.
//
// They *lapsed* as it expired, and could then be edited or reopened freely, though each kept its
// link to the deal in `renews`. Those that can still follow the deal are its renewals again. The
// others are *unlinked* from it for good.
//
// `must_be_unlinked` says which those are, and the code here is proved to unlink just them.
// rules/renewals.stet checks the outcome separately, by looking for any that's wrongly linked.
import time { Date }
import server/backend { Tx }
import ./history
import ./negotiation { Negotiation }
import ./state { State }

// Call this once an expired deal is back in force.
pub fn unlink_those_that_cannot_follow(
  edit db: State,
  edit tx: Tx,
  deal_id: Str,
  novel_id: Str,
  today: Date,
) {
  proved require every id: Text {
    if db.is_open_or_signed_renewal(id, deal_id, novel_id) { not db.was_signed(id) }
  }

  claim tx.now == (old tx).now
  claim history.only_adds_lines(old db, db, (old tx).user_id, (old tx).now)
  claim every id: Text {
    is_untouched(old db, db, id) or was_unlinked(old db, db, id, deal_id)
  }

  claim db.has_no_wrong_link(deal_id, novel_id, today)
  claim not db.has_signed_renewal(deal_id, novel_id)

  ids = find_to_unlink(db, deal_id, novel_id, today)
  for done, id in ids {
    invariant history.only_adds_lines(old db, db, (old tx).user_id, (old tx).now)
    invariant every key: Text { ids[..done].has(key) or is_untouched(old db, db, key) }
    invariant every i in 0..done { was_unlinked(old db, db, ids[i], deal_id) }

    unlink(edit db, edit tx, id)
  }
}

fn unlink(edit db: State, edit tx: Tx, id: Str) {
  claim history.only_adds_lines(old db, db, (old tx).user_id, (old tx).now)
  claim db.history.count_in(:under(id)) > (old db).history.count_in(:under(id))
  claim every other_id: Text { other_id == id or is_untouched(old db, db, other_id) }

  saved = db.negotiations.get(id) else panic("it's in the index")
  db.negotiations.put(id, Negotiation { ..saved, renews: none })
  history.record(edit db, edit tx, id, unlinking_event)
}

const unlinking_event =
  "put the deal that this was opened to renew back in force, and left this an ordinary negotiation"

// It has lost its link to the deal and nothing else, and its history has a line for that.
pub spec fn was_unlinked(before: State, after: State, id: Str, deal_id: Str) -> Bool {
  before.negotiations.row(id) is some(saved)
    and saved.renews == deal_id
    and not saved.stage.was_signed()
    and identical(after.negotiations.row(id), some(Negotiation { ..saved, renews: none }))
    and after.history.count_in(:under(id)) > before.history.count_in(:under(id))
}

spec fn is_untouched(before: State, after: State, id: Str) -> Bool {
  identical(after.negotiations.row(id), before.negotiations.row(id))
    and after.history.count_in(:under(id)) == before.history.count_in(:under(id))
    and every line_id: Text {
      identical(after.history.row((id, line_id)), before.history.row((id, line_id)))
    }
}

// ## Which to unlink

// It has another buyer or other rights, or is one of several open ones that could be the renewal.
spec fn must_be_unlinked(db: State, id: Str, deal_id: Str, novel_id: Str, today: Date) -> Bool {
  db.negotiations.row(id) is some(saved)
    and saved.novel_id == novel_id
    and saved.renews == deal_id
    and not saved.stage.was_signed()
    and (not db.fits_its_deal(saved, today)
      or (saved.stage.is_open and any other_id: Text {
        other_id != id and could_be_renewal(db, other_id, deal_id, novel_id, today)
      }))
}

spec fn could_be_renewal(db: State, id: Str, deal_id: Str, novel_id: Str, today: Date) -> Bool {
  db.negotiations.row(id) is some(saved)
    and saved.novel_id == novel_id
    and saved.renews == deal_id
    and saved.stage.is_open
    and db.fits_its_deal(saved, today)
}

fn find_to_unlink(db: State, deal_id: Str, novel_id: Str, today: Date) -> List<Text> {
  claim every id: Text {
    result.has(id) == must_be_unlinked(db, id, deal_id, novel_id, today)
  }

  ids = db.negotiations.all_with_key(it => it.novel, novel_id).keys()
  contenders = find_contenders(db, deal_id, novel_id, today)
  var found = List<Text>()
  for done, id in ids {
    invariant every key: Text {
      found.has(key)
        == (ids[..done].has(key) and must_be_unlinked(db, key, deal_id, novel_id, today))
    }

    if needs_unlinking(db, id, deal_id, novel_id, contenders, today) { found.push(id) }
  }

  found
}

fn find_contenders(db: State, deal_id: Str, novel_id: Str, today: Date) -> List<Text> {
  claim every id: Text {
    result.has(id) == could_be_renewal(db, id, deal_id, novel_id, today)
  }

  db.negotiations
    .all_with_key(it => it.novel, novel_id)
    .keys()
    .filter(
      id => unsigned_renewal(db, id, deal_id, novel_id) is some(saved)
        and saved.stage.is_open
        and db.fits_its_deal(saved, today)
    )
}

fn needs_unlinking(
  db: State,
  id: Str,
  deal_id: Str,
  novel_id: Str,
  contenders: [Text],
  today: Date,
) -> Bool {
  proved require every other_id: Text {
    contenders.has(other_id) == could_be_renewal(db, other_id, deal_id, novel_id, today)
  }

  claim result == must_be_unlinked(db, id, deal_id, novel_id, today)

  saved = unsigned_renewal(db, id, deal_id, novel_id) else return false
  not db.fits_its_deal(saved, today) or (saved.stage.is_open and contenders.any(it => it != id))
}

fn unsigned_renewal(db: State, id: Str, deal_id: Str, novel_id: Str) -> Negotiation? {
  saved = try db.negotiations.get(id)
  if saved.novel_id != novel_id or saved.renews != deal_id { return none }
  if saved.stage.was_signed() { none } else { saved }
}
