// One buyer's interest in one novel, as it's saved. A deal is a negotiation that has been signed.
import time { Date }
import ../share/inputs { Dollars, Line, Months, Name, Note, Percent }
import ../share/rights { Right }
import ../share/seoul
import ../share/spans { DealStatus, Span }
import ../share/stages { Stage }

pub data Signature { director_id: Text, at: Moment }

// `requested` is all that the buyer asked for, and a sale never changes it. `ruled_out` is what
// they were told, at their last call-back, had gone to others. `span` is saved as it's signed, and
// is none for a deal from before there were terms until that's given a last day. `signed_span` is
// the days that it was signed for, and is saved when its last day is first changed. `renews` is the
// id of the deal that it was opened to renew, and is cleared, which unlinks it, if it's signed
// once that has ended, or can't follow it when it's put back in force.
pub data Negotiation {
  novel_id: Text,
  agent_id: Text,
  buyer: Name,
  requested: List<Right>,
  ruled_out: List<Right> = [],
  stage: Stage = :inquiry,
  signature: Signature? = none,
  span: Span? = none,
  renews: Text? = none,
  signed_span: Span? = none,
}

// The part of a negotiation that only its agent and the directors may see. `months` is its term,
// or none for no end.
pub data Terms {
  contact: Line = "",
  advance: Dollars? = none,
  royalty: Percent? = none,
  follow_up: Date? = none,
  months: Months? = none,
}

// A line of a negotiation's history. `event` follows its author's name, as in "signed the deal".
pub data Entry { at: Moment, author_id: Text, event: Text, note: Note }

// What the buyer believes is on the table. Once it's signed, it's what they've bought.
pub fn Negotiation.proposal(self) -> List<Right> { rights.without(@requested, @ruled_out) }

// A deal's first and last days. Returns none if it hasn't been signed.
pub fn Negotiation.days(self) -> Span? {
  @span else Span { first: seoul.date((try @signature).at), last: none }
}

// Its days as they were signed. They aren't worked out from the term, since that's private.
pub fn Negotiation.signed_days(self) -> Span? { @signed_span else @days() }

// Returns none unless it's signed. Expiry is worked out and never saved, so it can't come late.
pub fn Negotiation.status(self, today: Date) -> DealStatus? {
  claim (result is none) == (@stage is not :signed)
  claim (result == :expired) == (@stage is :signed and @span?.last is some(last) and today > last)
  claim if result == :upcoming { @span is some(span) and today < span.first }
  claim if result == :in_force and @span is some(span) { today >= span.first }

  if @stage is not :signed { return none }
  @span?.status(today) else :in_force
}

// Whether it's a deal that keeps its rights and its titles from others.
pub fn Negotiation.is_binding(self, today: Date) -> Bool {
  claim result == (@stage is :signed and if @span?.last is some(last) { today <= last })

  @status(today) is some(:in_force | :upcoming)
}

// A deal from before there were terms counts as having every day.
pub fn Negotiation.shares_a_day_with(self, other: Negotiation) -> Bool {
  (some(own), some(theirs)) = (@span, other.span) else return true
  own.overlaps(theirs)
}

// Whether both deals have some language and format on the same day, whatever their novels.
pub fn Negotiation.competes_with(self, other: Negotiation) -> Bool {
  @shares_a_day_with(other) and rights.overlap(@bought(), other.bought())
}

// The rights that this takes off the market, until it expires.
pub fn Negotiation.bought(self) -> List<Right> {
  claim every right: Right {
    result.has(right) == (@stage is :signed and @requested.has(right) and not @ruled_out.has(right))
  }

  if @stage is :signed { @proposal() } else { [] }
}

// The proposal that can still be made, given the novel's sold rights.
pub fn Negotiation.narrowed(self, sold: [Right]) -> List<Right> {
  claim every right: Right {
    result.has(right) == (@requested.has(right) and not sold.has(right))
  }

  rights.without(@requested, sold)
}

// Whether the buyer's proposal has just the requested rights that are unsold.
pub fn Negotiation.is_up_to_date(self, sold: [Right]) -> Bool {
  claim result == every right: Right { @proposal().has(right) == @narrowed(sold).has(right) }

  @requested.all(right => @ruled_out.has(right) == sold.has(right))
}

// Whether the agent owes the buyer a call. That's worked out and never saved, so it can't be
// missed.
pub fn Negotiation.needs_call_back(self, sold: [Right]) -> Bool {
  // Nobody is left bargaining for a right that's gone, and nobody whose request is whole is
  // bothered.
  claim if @stage.is_open and rights.overlap(@proposal(), sold) { result }
  claim if @ruled_out.is_empty()
      and not @requested.is_empty()
      and not rights.overlap(@requested, sold) {
    not result
  }

  @stage.is_open and (not @is_up_to_date(sold) or @narrowed(sold).is_empty())
}
