// Rules 5 and 11 in NOTES.md: a deal only changes by being reverted or given a new last day, and
// neither leaves a gap before its renewal. promises.stet has the rest of rule 11.
part of state

fn a_deal_stays_as_signed(before: State, after: State, edit tx: Tx) {
  (actor, today) = (Actor(tx), seoul.date(tx.now))
  holds = after.negotiations.all_changes(
    before.negotiations,
    (_, was, now) => actor.leaves_deal_alone(was, now, today),
  )
    and after.terms.all_changes(
      before.terms,
      (id, _, _) => not before.was_signed(id) and not after.was_signed(id),
    )
  kept = tx.keeps_rule("a director can only revert a deal or change its last day", holds)
  proved require kept
}

fn Actor.leaves_deal_alone(self, was: Negotiation?, now: Negotiation?, today: Date) -> Bool {
  deal = was else return true
  if not deal.stage.was_signed() or now == deal { return true }
  edited = now else return false
  if not @is_director or deal.stage is not :signed { return false }
  differs_only_in_last_day(deal, edited)
    or (deal.is_binding(today) and edited == Negotiation { ..deal, stage: :reverted })
}

pub fn differs_only_in_last_day(deal: Negotiation, edited: Negotiation) -> Bool {
  edited == Negotiation { ..deal, span: edited.span, signed_span: edited.signed_span }
    and edited.days()?.first == deal.days()?.first
}

fn a_new_last_day_is_in_range(before: State, after: State, edit tx: Tx) {
  holds = after.negotiations.all_changes(
    before.negotiations,
    (_, was, now) => not is_new_last_day(was, now) or ends_in_range(now?.span),
  )
  kept = tx.keeps_rule("a new last day is within 360 months of the first", holds)
  proved require kept
}

fn ends_in_range(days: Span?) -> Bool {
  days is some(span)
    and span.last is some(last)
    and span.first <= last <= spans.latest_last_day(span.first)
}

fn a_renewed_deal_is_not_reverted(before: State, after: State, edit tx: Tx) {
  holds = after.negotiations.all_changes(
    before.negotiations,
    (id, was, now) => after.leaves_no_gap(id, was, now),
  )
  kept = tx.keeps_rule("a deal isn't reverted before its renewal", holds)
  proved require kept
}

fn State.leaves_no_gap(self, id: Str, was: Negotiation?, now: Negotiation?) -> Bool {
  deal = was else return true
  deal.stage is not :signed or now?.stage == :signed or not @has_signed_renewal(id, deal.novel_id)
}

fn a_renewed_deal_keeps_its_last_day(before: State, after: State, edit tx: Tx) {
  holds = after.negotiations.all_changes(
    before.negotiations,
    (id, was, now) => not is_new_last_day(was, now)
      or now is not some(deal)
      or not after.has_signed_renewal(id, deal.novel_id),
  )
  kept = tx.keeps_rule("a deal with a signed renewal keeps its last day", holds)
  proved require kept
}
