// Rule 12 in NOTES.md: a deal has at most one renewal that's open or signed, which has its buyer
// and only its rights.
part of state

fn a_renewal_stays_linked(before: State, after: State, edit tx: Tx) {
  (actor, today) = (Actor(tx), seoul.date(tx.now))
  holds = after.negotiations.all_changes(
    before.negotiations,
    (_, was, now) => before.keeps_link(after, actor, was, now, today),
  )
  kept = tx.keeps_rule("a renewal is opened on a deal in force, and stays its renewal", holds)
  proved require kept
}

// The deal's agent or a director opens it. It's unlinked as it's signed just if it has lapsed.
// Otherwise it stays linked, unless a director unlinks it as its deal is put back in force.
fn State.keeps_link(
  self,
  after: State,
  actor: Actor,
  was: Negotiation?,
  now: Negotiation?,
  today: Date,
) -> Bool {
  edited = now else return true
  if was is some(saved) {
    has_lapsed = @deal_to_follow(saved, today) is none
    if is_signing(saved, edited) and has_lapsed { return edited.renews is none }
    if edited.renews == saved.renews { return true }
    return actor.is_director
      and edited == Negotiation { ..saved, renews: none }
      and saved.renews is some(deal_id)
      and is_put_back(@negotiations.get(deal_id), after.negotiations.get(deal_id), today)
  }

  deal_id = edited.renews else return true
  @negotiations.get(deal_id) is some(deal)
    and (actor.is_director or deal.agent_id == actor.id)
    and deal.novel_id == edited.novel_id
    and deal.status(today) == :in_force
    and deal.span?.last is not none
}

fn a_renewal_fits_its_deal(before: State, after: State, edit tx: Tx) {
  today = seoul.date(tx.now)
  holds = after.negotiations.all_changes(
    before.negotiations,
    (_, was, now) => now is not some(edited)
      or not is_put_forward(was, edited)
      or before.fits_its_deal(edited, today),
  )
  kept = tx.keeps_rule("a renewal has its deal's buyer, and only its rights", holds)
  proved require kept
}

// Whether it's being opened, reopened, given a new request or signed.
fn is_put_forward(was: Negotiation?, edited: Negotiation) -> Bool {
  saved = was else return true
  (saved.stage is :closed and edited.stage is not :closed)
    or is_new_request(saved, edited)
    or is_signing(saved, edited)
}

pub fn State.fits_its_deal(self, renewal: Negotiation, today: Date) -> Bool {
  deal = @deal_to_follow(renewal, today) else return true
  spelling.key(renewal.buyer) == spelling.key(deal.buyer)
    and renewal.requested.all(right => deal.bought().has(right))
}

fn a_deal_has_one_renewal(before: State, after: State, edit tx: Tx) {
  today = seoul.date(tx.now)
  holds = after.negotiations.all_changes(
    before.negotiations,
    (id, was, now) => now is not some(edited)
      or not is_put_forward(was, edited)
      or after.is_only_renewal(id, edited, today),
  )
  kept = tx.keeps_rule("a deal has one renewal that's open or signed", holds)
  proved require kept
}

fn State.is_only_renewal(self, id: Str, renewal: Negotiation, today: Date) -> Bool {
  claim result == @renews_alone(id, renewal, today)

  deal_id = renewal.renews else return true
  @deal_to_follow(renewal, today) is none
    or not @has_open_or_signed_renewal(deal_id, renewal.novel_id, except: id)
}

// While its deal is binding, that has no other renewal that's open or signed.
pub spec fn State.renews_alone(self, id: Str, renewal: Negotiation, today: Date) -> Bool {
  deal_id = renewal.renews else return true
  deal = @negotiations.row(deal_id) else return true
  not deal.is_binding(today) or every other_id: Text {
    other_id == id or not @is_open_or_signed_renewal(other_id, deal_id, renewal.novel_id)
  }
}

// lapsed_renewals.stet chooses which to unlink, and this checks those that it leaves linked.
fn no_deal_is_put_back_with_a_wrong_link(before: State, after: State, edit tx: Tx) {
  today = seoul.date(tx.now)
  holds = after.negotiations.all_changes(
    before.negotiations,
    (id, was, now) => not is_put_back(was, now, today)
      or (now is some(deal) and after.all_may_stay_linked(id, deal.novel_id, today)),
  )
  kept = tx.keeps_rule("a deal isn't put back in force with a wrongly linked renewal", holds)
  proved require kept
}

fn State.all_may_stay_linked(self, deal_id: Str, novel_id: Str, today: Date) -> Bool {
  claim result == @has_no_wrong_link(deal_id, novel_id, today)

  ids = @negotiations.all_with_key(it => it.novel, novel_id).keys()
  ids.all(id => @may_stay_linked(id, deal_id, today))
}

fn State.may_stay_linked(self, id: Str, deal_id: Str, today: Date) -> Bool {
  claim result == not @is_wrongly_linked(id, deal_id, today)

  renewal = @negotiations.get(id) else return true
  if renewal.renews != deal_id or renewal.stage.was_signed() { return true }
  @fits_its_deal(renewal, today)
    and (renewal.stage is :closed or @is_only_renewal(id, renewal, today))
}

pub spec fn State.has_no_wrong_link(self, deal_id: Str, novel_id: Str, today: Date) -> Bool {
  every id: Text {
    @negotiations.row(id)?.novel_id != novel_id or not @is_wrongly_linked(id, deal_id, today)
  }
}

// An unsigned renewal with another buyer or other rights, or an open one that isn't the only one.
spec fn State.is_wrongly_linked(self, id: Str, deal_id: Str, today: Date) -> Bool {
  @negotiations.row(id) is some(renewal)
    and renewal.renews == deal_id
    and not renewal.stage.was_signed()
    and not (@fits_its_deal(renewal, today)
      and (renewal.stage is :closed or @renews_alone(id, renewal, today)))
}
