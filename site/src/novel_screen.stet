// One novel: its grid, and beside that its negotiations.
import icons { Icon }
import ../../share/market { Market }
import ../../share/rights { Right }
import ../../share/summaries { Summary }
import ../../src/account
import ../../src/novels
import ./badges { StageBadge }
import ./catalog_screen { byline }
import ./impact { Impact }
import ./layout { Shell }
import ./market_grid { MarketGrid, Tally }
import ./novel_form { EditNovelDialog }

// What the column beside the grid shows.
type Panel = everything | right(Right) | what_if(Text)

view NovelScreen(id: Text) at "/novels/{id}" in Shell {
  live board = await Server.novels.board(id)
  live is_director = await Server.account.is_director()
  var is_editing = false
  var panel = Panel.everything
  live picked: Right? = if @panel is :right(right) { right } else { none }
  live supposed =
    @board.negotiations.first_where(it => it.stage.is_open and @panel == :what_if(it.id))

  <title>{@board.novel.title}</title>
  <header>
    <hgroup>
      <h1>{@board.novel.title}</h1>
      <p>{byline(@board.novel)}</p>
    </hgroup>
    if @is_director {
      <button class="ghost" on.click={@is_editing = true}>
        <Icon name={icons.pencil}/>"Edit novel"
      </button>
    }
    <a class="button primary" href="/novels/{id}/interest">
      <Icon name={icons.plus}/>"Record interest"
    </a>
  </header>
  if not @board.novel.pitch.is_blank() { <p class="pitch">{@board.novel.pitch}</p> }
  <div class="with-aside">
    <section class="card stack">
      <Tally grid={Market(@board.negotiations)}/>
      <MarketGrid
        negotiations={@board.negotiations}
        picked={@picked}
        spotlit={@supposed?.on_table else []}
        on.pick={@panel = if @picked == value { :everything } else { :right(value) }}
      />
    </section>
    <aside class="stack">
      if @supposed is some(deal) {
        <section class="card stack what-if">
          <PanelHeading title="If {deal.buyer} signs" on.close={@panel = :everything}/>
          <p>"They get {deal.describe_rights()}."</p>
          <Impact deal={deal} beside={@board.negotiations}/>
        </section>
      } else if @picked is some(right) {
        <PanelHeading title={right.label()} on.close={@panel = :everything}/>
        <RightGroups
          right={right}
          negotiations={@board.negotiations}
          on.suppose={@panel = :what_if(value)}
        />
      } else {
        <AllGroups negotiations={@board.negotiations} on.suppose={@panel = :what_if(value)}/>
      }
    </aside>
  </div>
  if @is_editing {
    <EditNovelDialog id={id} novel={@board.novel} on.close={@is_editing = false}/>
  }
}

view AllGroups(negotiations: List<Summary>, on.suppose: Text) {
  if negotiations.is_empty() {
    <p class="empty">"No buyer has asked about this novel yet."</p>
  }
  <Group
    title="In talks"
    negotiations={negotiations.filter(it => it.stage.is_open)}
    on.suppose={on.suppose(value)}
  />
  <Group title="Deals" negotiations={negotiations.filter(it => it.is_binding())}/>
  <Group
    title="Ended"
    negotiations={negotiations.filter(it => not it.stage.is_open and not it.is_binding())}
  />
}

view RightGroups(right: Right, negotiations: List<Summary>, on.suppose: Text) {
  live holders = market.holders(negotiations, right)
  live asking = negotiations.filter(it => it.stage.is_open and it.requested.has(right))

  if not @holders.is_empty() {
    <Group title="Sold to" negotiations={@holders}/>
    <Group title="Also asked for it" negotiations={@asking} on.suppose={on.suppose(value)}/>
  } else if @asking.is_empty() {
    <p class="empty">"This right is free, and no buyer is asking for it."</p>
  } else {
    <Group title="Wanted by" negotiations={@asking} on.suppose={on.suppose(value)}/>
  }
}

// This takes the focus, which on a phone also scrolls down to it.
view PanelHeading(title: Str, on.close) {
  <div class="row">
    <h2>{title}</h2>
    <button class="small end" key={title} autofocus on.click={on.close()}>"Show all"</button>
  </div>
}

view Group(title: Str, negotiations: List<Summary>, on.suppose: Text) {
  if not negotiations.is_empty() {
    <h3 class="eyebrow">{title}</h3>
    <ul class="cards">
      for summary in negotiations {
        <NegotiationCard summary={summary} on.suppose={on.suppose(summary.id)}/>
      }
    </ul>
  }
}

view NegotiationCard(summary: Summary, on.suppose) {
  <li class="card">
    <div class="row">
      <a class="buyer" href="/negotiations/{summary.id}">{summary.buyer}</a>
      <span class="end"><StageBadge summary={summary}/></span>
    </div>
    <p class="sentence">{summary.describe_rights()}</p>
    <div class="row">
      <small class="muted">{summary.agent}</small>
      if summary.stage.is_open and not summary.on_table.is_empty() {
        <button
          class="link end"
          aria-label="What if {summary.buyer} signs?"
          on.click={on.suppose()}
        >
          "What if they sign?"
        </button>
      }
    </div>
  </li>
}
