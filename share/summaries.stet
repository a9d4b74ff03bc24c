// A negotiation as the page is shown it.
import time
import ./inputs { Dollars, Months, Percent }
import ./naming { Naming }
import ./rights { Right }
import ./spans { DealStatus, Span }
import ./stages { Stage }

// `on_table` is what a deal bought, or else the requested rights that are unsold. `proposal` is
// what the buyer last heard. `signed_as` is none unless it's a deal whose novel now goes by other
// titles or another author. `days` is none until it's signed, and `status` is none unless its stage
// is `:signed`. `would_start` is its first day if it's signed now. `renews` is the id of the deal
// that it follows, and is none if that ended before this was signed. `terms` is none for someone
// who may not see them.
pub data Summary {
  key id: Text,
  novel_id: Text,
  novel_title: Text,
  korean_title: Text,
  author: Text,
  buyer: Text,
  agent: Text,
  is_mine: Bool,
  stage: Stage,
  requested: List<Right>,
  proposal: List<Right>,
  on_table: List<Right>,
  needs_call_back: Bool,
  signed_at: Moment?,
  days: Span?,
  is_last_day_changed: Bool,
  status: DealStatus?,
  would_start: time.Date,
  renews: Text?,
  is_ending_soon: Bool,
  signed_as: Naming?,
  terms: ShownTerms?,
}

pub data ShownTerms {
  contact: Text,
  advance: Dollars?,
  royalty: Percent?,
  months: Months?,
  follow_up: time.Date?,
}

// Whether it's a deal that keeps its rights from others.
pub fn Summary.is_binding(self) -> Bool { @status is some(:in_force | :upcoming) }

// What its novel goes by now.
pub fn Summary.naming(self) -> Naming {
  Naming { title: @novel_title, korean_title: @korean_title, author: @author }
}

// A call-back hides the stage, since nothing can go on until it's made.
pub fn Summary.label(self) -> Str {
  if @needs_call_back { return "Call back" }
  if @status is some(status) and status is not :in_force { status.label } else { @stage.label }
}

// All that a decision about a negotiation depends on. The page sends back the one that it showed,
// and the decision is refused if any of it has changed.
pub data Standing {
  id: Text,
  buyer: Text,
  stage: Stage,
  on_table: List<Right>,
  advance: Dollars?,
  royalty: Percent?,
  months: Months?,
}

pub fn Summary.standing(self) -> Standing {
  Standing {
    id: @id,
    buyer: @buyer,
    stage: @stage,
    on_table: @on_table,
    advance: @terms?.advance,
    royalty: @terms?.royalty,
    months: @terms?.months,
  }
}

// All that a handover depends on: whose a negotiation is, and whether it will leave the signing
// desk.
pub data Custody { id: Text, agent: Text, is_ready: Bool }

pub fn Summary.custody(self) -> Custody {
  Custody { id: @id, agent: @agent, is_ready: @stage is :ready }
}

// All that a change of a deal's last day depends on.
pub data Ending { id: Text, last: time.Date? }

pub fn Summary.ending(self) -> Ending { Ending { id: @id, last: @days?.last } }

// The open negotiations that lose something if this one is signed.
pub fn Summary.rivals(self, others: [Summary]) -> List<Summary> {
  claim every other: Summary {
    result.has(other)
      == (others.has(other)
        and other.id != @id
        and other.novel_id == @novel_id
        and other.stage is :inquiry | :negotiating | :ready
        and any right: Right { other.on_table.has(right) and @on_table.has(right) })
  }

  others.filter(
    other => other.id != @id
      and other.novel_id == @novel_id
      and other.stage.is_open
      and rights.overlap(other.on_table, @on_table)
  )
}

// Returns none if all there is to tell the director is "No end", which midnight doesn't change.
pub fn Summary.days_if_signed(self) -> Span? {
  months = @terms?.months
  if months is none and @renews is none { none } else { Span(@would_start, months) }
}

// Whether this open negotiation would be due a call-back if another buyer signed for `taken`. It
// wouldn't if that leaves just what its buyer last heard, as when they hadn't been told it was
// back.
fn Summary.needs_call_back_without(self, taken: [Right]) -> Bool {
  left = rights.without(@on_table, taken)
  left.is_empty() or rights.in_order(left) != rights.in_order(@proposal)
}

pub data Rival { standing: Standing, will_need_call_back: Bool }

// What a director weighs before signing. A rival that appears or raises its bid stops the pen.
pub data Signing { deal: Standing, naming: Naming, days: Span?, rivals: List<Rival> }

pub fn Summary.signing(self, others: [Summary]) -> Signing {
  Signing {
    deal: @standing(),
    naming: @naming(),
    days: @days_if_signed(),
    rivals: @rivals(others).map(rival => Rival {
      standing: rival.standing(),
      will_need_call_back: rival.needs_call_back_without(@on_table),
    }),
  }
}

// What an open negotiation can still have, what a deal bought, or what a closed one asked for.
pub fn Summary.listed_rights(self) -> List<Right> {
  if @stage is :closed { @requested } else { @on_table }
}

pub fn Summary.describe_rights(self) -> Text {
  listed = @listed_rights()
  if listed.is_empty() { "nothing left" } else { rights.describe(listed) }
}
