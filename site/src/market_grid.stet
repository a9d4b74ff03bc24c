// A novel's grid of what's sold, contested and free, at full size and as a thumbnail.
import icons { Icon }
import ../../share/market { Market, Status }
import ../../share/rights { Format, Language, Right }
import ../../share/summaries { Summary }
import ./days { describe_until }

// `picked` is the cell that was clicked. If `spotlit` has any rights, the others are dimmed.
pub view MarketGrid(
  negotiations: List<Summary>,
  picked: Right?,
  spotlit: List<Right>,
  on.pick: Right,
) {
  <table
    class="rights-grid market"
    class.has-spotlight={not spotlit.is_empty()}
    aria-label="Rights by language and format"
  >
    <thead>
      <tr>
        <td></td>
        for format in Format.all key format { <th scope="col"><FormatName format={format}/></th> }
      </tr>
    </thead>
    <tbody>
      for language in Language.all key language {
        <tr>
          <th scope="row">{language.label}</th>
          for format in Format.all key format {
            right = Right { language, format }
            <td class.spotlit={spotlit.has(right)}>
              <MarketCell
                negotiations={negotiations}
                right={right}
                aria-pressed={picked == right}
                on.click={on.pick(right)}
              />
            </td>
          }
        </tr>
      }
    </tbody>
  </table>
}

view MarketCell(negotiations: List<Summary>, right: Right, ...button) {
  live status = market.status(negotiations, right)
  live bidders = market.bidders(negotiations, right).map(bidder => bidder.buyer)
  live owner = market.owner(negotiations, right)?.buyer else ""
  live until = describe_until(market.sold_until(negotiations, right))
  live description = match @status {
    :sold => "sold to {@owner} ({@until})"
    :contested => "contested by {rights.spoken_list(@bidders)}"
    :wanted => "free, wanted by {rights.spoken_list(@bidders)}"
    :free => "free"
  }

  <button
    class="plain cell is-{@status.name}"
    aria-label="{right.label()}: {@description}"
    data-tip={if @status is not :free { "{right.label()}: {@description}" }}
    ...
  >
    match @status {
      :sold => {
        <Icon name={icons.stamp}/>
        <div class="sale"><div>{@owner}</div><small>{@until}</small></div>
      }
      :contested => {
        <Icon name={icons.swords}/>
        <span>"{@bidders.size} buyers"</span>
      }
      :wanted => <span>{rights.spoken_list(@bidders)}</span>
      :free => <span>"Free"</span>
    }
  </button>
}

pub view FormatName(format: Format) {
  <span class="format-name">
    match format {
      :translation => <Icon name={icons.book_open_text}/>
      :comics => <Icon name={icons.panels_top_left}/>
      :audio => <Icon name={icons.headphones}/>
    }
    {format.label}
  </span>
}

// This lies on its side, with a column for each language. The tally beside it says the same in
// words.
pub view Thumbnail(grid: Market) {
  <div class="thumbnail" aria-hidden="true">
    <span></span>
    for language in Language.all key language { <small>{language.code}</small> }
    for format in Format.all key format {
      <small>{format.label.first_bytes(1)}</small>
      for language in Language.all key language {
        right = Right { language, format }
        <span class="cell is-{grid.status(right).name}" data-tip={right.label()}></span>
      }
    }
  </div>
}

pub view Tally(grid: Market) {
  <p class="legend tally">
    <Key status={:sold}>"{grid.sold.size} sold"</Key>
    <Key status={:contested}>"{grid.contested.size} contested"</Key>
    <Key status={:free}>"{grid.free_count()} free"</Key>
    if not grid.wanted.is_empty() {
      <Key status={:wanted}>"({grid.wanted.size} wanted)"</Key>
    }
  </p>
}

view Key(status: Status, children: view()) {
  <span><i class="cell is-{status.name}"></i>children()</span>
}
