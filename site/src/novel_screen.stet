// One novel: its grid, and beside that its negotiations.
import icons { Icon }
import ../../share/market { Market }
import ../../share/rights { Right }
import ../../share/summaries { Summary }
import ../../src/account
import ../../src/novels
import ./badges { StageBadge }
import ./catalog_screen { byline }
import ./layout { Shell }
import ./market_grid { MarketGrid, Tally }
import ./novel_form { EditNovelDialog }

view NovelScreen(id: Text) at "/novels/{id}" in Shell {
  live board = await Server.novels.board(id)
  live is_director = await Server.account.is_director()
  var is_editing = false
  var picked: Right? = none

  <title>{@board.novel.title}</title>
  <header>
    <hgroup>
      <h1>{@board.novel.title}</h1>
      <p>{byline(@board.novel)}</p>
    </hgroup>
    if @is_director {
      <button class="ghost" on.click={@is_editing = true}>
        <Icon name={icons.pencil}/>"Edit novel"
      </button>
    }
    <a class="button primary" href="/novels/{id}/interest">
      <Icon name={icons.plus}/>"Record interest"
    </a>
  </header>
  if not @board.novel.pitch.is_blank() { <p class="pitch">{@board.novel.pitch}</p> }
  <div class="with-aside">
    <section class="card stack">
      <Tally grid={Market(@board.negotiations)}/>
      <MarketGrid
        negotiations={@board.negotiations}
        picked={@picked}
        spotlit={[]}
        on.pick={@picked = if @picked == value { none } else { value }}
      />
    </section>
    <aside class="stack">
      if @picked is some(right) {
        <RightPanel right={right} negotiations={@board.negotiations} on.close={@picked = none}/>
      } else {
        <NegotiationGroups negotiations={@board.negotiations}/>
      }
    </aside>
  </div>
  if @is_editing {
    <EditNovelDialog id={id} novel={@board.novel} on.close={@is_editing = false}/>
  }
}

view NegotiationGroups(negotiations: List<Summary>) {
  if negotiations.is_empty() {
    <p class="empty">"No buyer has asked about this novel yet."</p>
  }
  <Group title="In talks" negotiations={negotiations.filter(it => it.stage.is_open)}/>
  <Group title="Deals" negotiations={negotiations.filter(it => it.stage is :signed)}/>
  <Group title="Ended" negotiations={negotiations.filter(it => it.stage is :closed | :reverted)}/>
}

view RightPanel(right: Right, negotiations: List<Summary>, on.close) {
  live asking = negotiations.filter(it => it.stage.is_open and it.requested.has(right))

  <PanelHeading title={right.label()} on.close={on.close()}/>
  if market.owner(negotiations, right) is some(deal) {
    <Group title="Sold to" negotiations={[deal]}/>
    <Group title="Also asked for it" negotiations={@asking}/>
  } else if @asking.is_empty() {
    <p class="empty">"This right is free, and no buyer is asking for it."</p>
  } else {
    <Group title="Wanted by" negotiations={@asking}/>
  }
}

view PanelHeading(title: Str, on.close) {
  <header class="row">
    <h2>{title}</h2>
    <button class="small end" on.click={on.close()}>"Show all"</button>
  </header>
}

view Group(title: Str, negotiations: List<Summary>) {
  if not negotiations.is_empty() {
    <h3 class="eyebrow">{title}</h3>
    <ul class="cards">
      for summary in negotiations { <NegotiationCard summary={summary}/> }
    </ul>
  }
}

view NegotiationCard(summary: Summary) {
  <li class="card">
    <div class="row">
      <a class="buyer" href="/negotiations/{summary.id}">{summary.buyer}</a>
      <span class="end"><StageBadge summary={summary}/></span>
    </div>
    <p class="sentence">{summary.describe_rights()}</p>
    <div class="row">
      <small class="muted">{summary.agent}</small>
    </div>
  </li>
}
