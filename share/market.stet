// Where each right to one novel stands, given all of that novel's negotiations.
import time { Date }
import ./rights { Right }
import ./summaries { Summary }

// A right that one buyer wants is still free, but it's drawn differently from one that nobody does.
pub table Status | label: Str {
  sold           | "Sold"
  contested      | "Contested"
  wanted         | "Wanted"
  free           | "Free"
}

spec fn holds(deal: Summary, right: Right) -> Bool {
  deal.status is some(:in_force | :upcoming) and deal.on_table.has(right)
}

spec fn wants(bidder: Summary, right: Right) -> Bool {
  bidder.stage is :inquiry | :negotiating | :ready and bidder.on_table.has(right)
}

pub fn owner(negotiations: [Summary], right: Right) -> Summary? {
  claim (result is not none) == any deal in negotiations { holds(deal, right) }
  claim if result is some(deal) { negotiations.has(deal) and holds(deal, right) }

  copy try negotiations.first_where(deal => deal.is_binding() and deal.on_table.has(right))
}

// The deal in force, and any renewal that follows it.
pub fn holders(negotiations: [Summary], right: Right) -> List<Summary> {
  claim result == negotiations.filter(deal => holds(deal, right))

  negotiations.filter(deal => deal.is_binding() and deal.on_table.has(right))
}

// The last day of the last deal that has this right. Returns none if that has no end, or if the
// right isn't sold.
pub fn sold_until(negotiations: [Summary], right: Right) -> Date? {
  var latest: Date? = none
  for deal in holders(negotiations, right) {
    last = try deal.days?.last
    latest = max(last, latest else last)
  }

  latest
}

pub fn bidders(negotiations: [Summary], right: Right) -> List<Summary> {
  claim result == negotiations.filter(other => wants(other, right))

  negotiations.filter(other => other.stage.is_open and other.on_table.has(right))
}

pub fn status(negotiations: [Summary], right: Right) -> Status {
  spec is_sold = any deal in negotiations { holds(deal, right) }
  spec is_wanted = any bidder in negotiations { wants(bidder, right) }
  spec has_rivals = any j in 0..negotiations.size {
    any i in 0..j {
      wants(negotiations[i], right) and wants(negotiations[j], right)
    }
  }

  claim (result is :sold) == is_sold
  claim (result is :contested) == (not is_sold and has_rivals)
  claim (result is :free) == (not is_sold and not is_wanted)

  if owner(negotiations, right) is not none { return :sold }
  match bidders(negotiations, right).size {
    0 => :free
    1 => :wanted
    else => :contested
  }
}

// A whole grid in little space. Any right that isn't listed is `:free`.
pub data Market { sold: List<Right>, contested: List<Right>, wanted: List<Right> }

pub fn Market.new(negotiations: [Summary]) -> Market {
  claim result.sold == rights.all.filter(right => status(negotiations, right) is :sold)
  claim result.contested == rights.all.filter(right => status(negotiations, right) is :contested)
  claim result.wanted == rights.all.filter(right => status(negotiations, right) is :wanted)

  var market = Market { sold: [], contested: [], wanted: [] }
  for right in rights.all {
    match status(negotiations, right) {
      :sold => market.sold.push(right)
      :contested => market.contested.push(right)
      :wanted => market.wanted.push(right)
      :free => {}
    }
  }

  market
}

pub fn Market.status(self, right: Right) -> Status {
  if @sold.has(right) { return :sold }
  if @contested.has(right) { return :contested }
  if @wanted.has(right) { :wanted } else { :free }
}

// A thumbnail, which is drawn from a Market, agrees with the full grid.
pub proof fn small_grid_agrees(negotiations: [Summary], right: Right) {
  claim Market(negotiations).status(right) == status(negotiations, right)

  filter_is(rights.all, other => status(negotiations, other) is :sold)
  filter_is(rights.all, other => status(negotiations, other) is :contested)
  filter_is(rights.all, other => status(negotiations, other) is :wanted)
}

pub fn Market.free_count(self) -> Int { rights.all.size - @sold.size - @contested.size }
