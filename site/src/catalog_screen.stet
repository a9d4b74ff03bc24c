// Every novel in the catalog.
import icons { Icon }
import text_search
import ../../src/account
import ../../src/novels { ListedNovel, Novel }
import ./layout { Shell }
import ./market_grid { Tally, Thumbnail }
import ./novel_form { NewNovelDialog }

view CatalogScreen(edit search: Text = "") at "/novels" in Shell {
  live catalog = await Server.novels.list()
  live is_director = await Server.account.is_director()
  live found = @catalog.filter(listed => is_match(listed.novel, @search))
  var is_adding = false

  <title>"Novels"</title>
  <header>
    <hgroup>
      <h1>"Novels"</h1>
      <p>"{@catalog.size.with_noun("title", "titles")} in the catalog"</p>
    </hgroup>
    <div class="search">
      <input type="search" aria-label="Search novels" placeholder="Search" value={edit @search}/>
    </div>
    if @is_director {
      <button class="primary" on.click={@is_adding = true}>
        <Icon name={icons.plus}/>
        "Add a novel"
      </button>
    }
  </header>
  if @catalog.is_empty() {
    <p class="empty">
      "The catalog is empty. A rights director adds the novels that are for sale."
    </p>
  } else if @found.is_empty() {
    <p class="empty">"No title, author or genre matches that search."</p>
  }
  <ul class="shelf">
    for listed in @found { <NovelCard listed={listed}/> }
  </ul>
  if @is_adding { <NewNovelDialog on.close={@is_adding = false}/> }
}

fn is_match(novel: Novel, search: Str) -> Bool {
  words = "{novel.title} {novel.korean_title} {novel.author} {novel.genre}"
  text_search.contains(words, search.trim())
}

view NovelCard(listed: ListedNovel) {
  <li class="card">
    <hgroup>
      <h2><a href="/novels/{listed.id}">{listed.novel.title}</a></h2>
      <p>{byline(listed.novel)}</p>
    </hgroup>
    // This lies above the link that covers the card, so that its cells' tooltips show.
    <a
      class="picture"
      href="/novels/{listed.id}"
      tabindex="-1"
      aria-label="The grid of {listed.novel.title}"
    >
      <Thumbnail grid={listed.market}/>
    </a>
    <Tally grid={listed.market}/>
  </li>
}

pub fn byline(novel: Novel) -> Text {
  parts: List<Text> = [novel.korean_title, novel.author, novel.genre]
  parts.filter(part => not part.is_blank()).join(" · ")
}
