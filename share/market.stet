// Where each right to one novel stands, given all of that novel's negotiations.
import ./rights { Right }
import ./summaries { Summary }

// A right that one buyer wants is still free, but it's drawn differently from one that nobody does.
pub table Status | label: Str {
  sold           | "Sold"
  contested      | "Contested"
  wanted         | "Wanted"
  free           | "Free"
}

pub fn owner(negotiations: [Summary], right: Right) -> Summary? {
  copy try negotiations.first_where(deal => deal.stage is :signed and deal.on_table.has(right))
}

pub fn bidders(negotiations: [Summary], right: Right) -> List<Summary> {
  negotiations.filter(other => other.stage.is_open and other.on_table.has(right))
}

pub fn status(negotiations: [Summary], right: Right) -> Status {
  if owner(negotiations, right) is not none { return :sold }
  match bidders(negotiations, right).size {
    0 => :free
    1 => :wanted
    else => :contested
  }
}

// A whole grid in little space. Any right that isn't listed is `:free`.
pub data Market { sold: List<Right>, contested: List<Right>, wanted: List<Right> }

pub fn Market.new(negotiations: [Summary]) -> Market {
  var market = Market { sold: [], contested: [], wanted: [] }
  for right in rights.all {
    match status(negotiations, right) {
      :sold => market.sold.push(right)
      :contested => market.contested.push(right)
      :wanted => market.wanted.push(right)
      :free => {}
    }
  }

  market
}

pub fn Market.status(self, right: Right) -> Status {
  if @sold.has(right) { return :sold }
  if @contested.has(right) { return :contested }
  if @wanted.has(right) { :wanted } else { :free }
}

pub fn Market.free_count(self) -> Int { rights.all.size - @sold.size - @contested.size }
