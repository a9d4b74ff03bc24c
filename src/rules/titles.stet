// Rule 10 in NOTES.md: a deal keeps the titles and author that it was signed under, and no other
// entry in the catalog has them while it's in force or upcoming.
part of state

fn a_deal_keeps_its_titles(before: State, after: State, edit tx: Tx) {
  holds = after.former_namings.all_changes(
    before.former_namings,
    (id, was, now) => was is none and now == before.signed_as(id),
  )
    and after.novels.all_changes(
      before.novels,
      (id, was, _) => was is none or after.keeps_namings(before, id),
    )
  kept = tx.keeps_rule("a deal keeps the titles and author that it was signed under", holds)
  proved require kept
}

fn State.keeps_namings(self, before: State, novel_id: Str) -> Bool {
  ids = before.negotiations.all_with_key(it => it.novel, novel_id).keys()
  ids.all(id => not before.was_signed(id) or @signed_as(id) == before.signed_as(id))
}

fn no_novel_is_listed_as_another_was_sold(before: State, after: State, edit tx: Tx) {
  today = seoul.date(tx.now)
  holds = after.novels.all_changes(
    before.novels,
    (id, _, novel) => after.is_free_to_list(id, novel, today),
  )
  kept = tx.keeps_rule("no novel is listed as what another was sold as", holds)
  proved require kept
}

// The catalog's unique index covers the novels that haven't been retitled.
pub fn State.is_free_to_list(self, id: Str, listed: Novel?, today: Date) -> Bool {
  novel = listed else return true
  (by_title, by_korean_title) = identities(novel.naming())
  @other_novel_sold_as(by_title, id, today) is none
    and @other_novel_sold_as(by_korean_title, id, today) is none
}

// An earlier release may have listed an entry that this one would refuse.
fn no_novel_is_sold_as_another_was_sold(before: State, after: State, edit tx: Tx) {
  today = seoul.date(tx.now)
  holds = after.negotiations.all_changes(
    before.negotiations,
    (_, was, now) => was is not some(saved)
      or now is not some(deal)
      or not is_signing(saved, deal)
      or before.is_free_to_list(saved.novel_id, before.novels.get(saved.novel_id), today),
  )
  kept = tx.keeps_rule("no novel is sold as what another was sold as", holds)
  proved require kept
}

fn no_deal_is_put_back_as_another_is_listed(before: State, after: State, edit tx: Tx) {
  today = seoul.date(tx.now)
  holds = after.negotiations.all_changes(
    before.negotiations,
    (id, was, now) => not is_put_back(was, now, today) or after.has_own_titles(id),
  )
  kept = tx.keeps_rule("a deal isn't put back in force under another entry's titles", holds)
  proved require kept
}

fn State.has_own_titles(self, id: Str) -> Bool {
  claim result == @is_listed_once(id)

  @negotiations.get(id) is some(deal)
    and @signed_as(id) is some(naming)
    and @other_novel_listed_as(naming, deal.novel_id) is none
}

// No other entry has the author and either title that the deal was signed under.
pub spec fn State.is_listed_once(self, id: Str) -> Bool {
  @negotiations.row(id) is some(deal) and @signed_as(id) is some(naming) and every novel_id: Text {
    if @novels.row(novel_id) is some(novel) and is_same_novel(novel.naming(), naming) {
      novel_id == deal.novel_id
    }
  }
}
