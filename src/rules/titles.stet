// Rule 10 in NOTES.md: a deal keeps the titles and author that it was signed under, and no other
// entry in the catalog has them while it's in force or upcoming. ../spelling.stet says which
// spellings are the same title, and ../titles.stet looks them up.
part of state

fn a_deal_keeps_its_titles(before: State, after: State, edit tx: Tx) {
  holds = after.former_namings.all_changes(
    before.former_namings,
    (id, was, now) => was is none and now == before.signed_as(id),
  )
    and after.novels.all_changes(
      before.novels,
      (id, was, _) => was is none or after.keeps_namings(before, id),
    )
  kept = tx.keeps_rule("a deal keeps the titles and author that it was signed under", holds)
  proved require kept
}

fn State.keeps_namings(self, before: State, novel_id: Str) -> Bool {
  ids = before.negotiations.all_with_key(it => it.novel, novel_id).keys()
  ids.all(id => not before.was_signed(id) or @signed_as(id) == before.signed_as(id))
}

// The catalog's unique index covers the novels that haven't been retitled.
fn no_novel_is_listed_as_another_was_sold(before: State, after: State, edit tx: Tx) {
  today = seoul.date(tx.now)
  holds = after.novels.all_changes(
    before.novels,
    (id, _, _) => not after.has_titles_sold_elsewhere(id, today),
  )
  kept = tx.keeps_rule("no novel is listed as what another was sold as", holds)
  proved require kept
}

// An earlier release may have listed an entry that this one would refuse.
fn no_novel_is_sold_as_another_was_sold(before: State, after: State, edit tx: Tx) {
  today = seoul.date(tx.now)
  holds = after.negotiations.all_changes(
    before.negotiations,
    (_, was, now) => was is not some(saved)
      or now is not some(deal)
      or not is_signing(saved, deal)
      or not before.has_titles_sold_elsewhere(saved.novel_id, today),
  )
  kept = tx.keeps_rule("no novel is sold as what another was sold as", holds)
  proved require kept
}

pub fn State.has_titles_sold_elsewhere(self, novel_id: Str, today: Date) -> Bool {
  @novels.get(novel_id) is some(novel)
    and @other_novel_sold_as(novel.naming(), novel_id, today) is not none
}

fn no_deal_is_put_back_as_another_is_listed(before: State, after: State, edit tx: Tx) {
  today = seoul.date(tx.now)
  holds = after.negotiations.all_changes(
    before.negotiations,
    (id, was, now) => not is_put_back(was, now, today)
      or (now is some(deal)
        and after.signed_as(id) is some(naming)
        and after.other_novel_listed_as(naming, deal.novel_id) is none),
  )
  kept = tx.keeps_rule("a deal isn't put back in force under another entry's titles", holds)
  proved require kept
}
