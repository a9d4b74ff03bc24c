// What a deal says was sold, and what the catalog accepts, once its novel has been retitled.
import calls { Seen }
import test_tabs { BrowserTab, css }
import server/scenarios { becomes_true, kill, start }
import ../share/rights { Language }
import ./main { play }
import ./negotiations
import ./novels { Listing, Novel }
import ./office { Office, add_novel, asking, open_office, revert, sign }
import ./old_book { OldBook }
import ./progress

with scenarios, test_tabs

const glass_tower = Novel {
  title: "The Glass Tower",
  korean_title: "유리탑",
  author: "Han Seo-yun",
}

const winter_court = Novel { ..glass_tower, title: "Winter Court", korean_title: "겨울 궁정" }
const as_glass_tower = "Signed as The Glass Tower (유리탑) by Han Seo-yun"

fn signed_as(tab: BrowserTab) -> List<Text> { tab.texts(css(".signed-as")) }

// Returns the office, whose novel is The Glass Tower, and the deal's id.
fn sell_glass_tower() -> (Office, Text) {
  var office = open_office()
  office.novel_id = office.director.send(Server.novels.add(glass_tower))
  id = office.ready(office.mina, asking("Lantern", [:thai], [:audio]))
  sign(office.director, id)
  (office, id)
}

test "a deal keeps the titles that it was signed under, and no other entry can take them" {
  play(() => {
    (office, id) = sell_glass_tower()
    director = office.director
    office.edit_novel(winter_court)
    kill()
    start([])

    expect add_novel(director, "the glass tower", author: "Han Seoyun") fails e
      and e.field == "title"
      and e.message.contains("Winter Court")
    translated = Novel { ..glass_tower, title: "Tower of Glass" }
    expect director.send(Server.novels.add(translated)) fails e
      and e.field == "korean_title"
      and e.message.contains("Winter Court")
    her_other = Office { ..office, novel_id: add_novel(director, "Moonlit Ledger") }
    expect her_other.edit_novel(Novel { ..glass_tower, korean_title: "" }) fails e
      and e.message.contains("Winter Court")
    _ = add_novel(director, "The Glass Tower", author: "Park Jin")

    tab = office.joon.open_tab("/negotiations/{id}")
    expect tab.is_visible("Winter Court") and signed_as(tab) == [as_glass_tower]
  })
}

test "a novel can have its titles back, and reverting its deal frees them" {
  play(() => {
    (office, id) = sell_glass_tower()
    office.edit_novel(winter_court)
    tab = office.director.open_tab("/negotiations/{id}")
    expect signed_as(tab) == [as_glass_tower]
    office.edit_novel(glass_tower)
    expect becomes_true(5s, () => signed_as(tab).is_empty())

    office.edit_novel(winter_court)
    revert(office.director, id)
    _ = office.director.send(Server.novels.add(glass_tower))
    tab.reload()
    expect tab.is_visible("Reverted") and signed_as(tab) == [as_glass_tower]
  })
}

test "brackets don't get round a deal's former title, or make another buyer" {
  play(() => {
    (office, _) = sell_glass_tower()
    office.edit_novel(winter_court)
    again = Novel { ..glass_tower, title: "Tower of Glass", korean_title: "《유리탑》" }
    expect office.director.send(Server.novels.add(again)) fails e
      and e.message.contains("Winter Court")

    _ = office.record(office.joon, asking("Crane", [:english], [:comics]))
    expect office.record(office.mina, asking("「Crane」", [:english], [:comics])) fails e
      and e.message == "Joon is already talking to Crane about comics in English."
  })
}

// A start can't see this pair, since only one of the two titles is in the catalog.
test "an entry that an earlier release listed under a deal's title in brackets can't be sold" {
  is_in_force = each(true, false)
  var book = OldBook()
  book.add("deal", if is_in_force { :signed } else { :reverted }, signed_at: Moment.epoch())
  book.db.former_namings.put("deal", glass_tower.naming())
  book.db.novels.put("tower", winter_court)
  book.db.novels.put("again", Novel {
    ..glass_tower,
    title: "Tower of Glass",
    korean_title: "《유리탑》",
  })

  interest = asking("Encre", [:thai], [:audio])
  id = negotiations.record(book.dana, edit book.db, edit book.tx, "again", interest)
  progress.move(book.dana, edit book.db, edit book.tx, Seen.of(book.look_up(id).standing()), :ready)
  if is_in_force {
    expect book.sign(id) fails calls.CallError(e) and e.message.contains("Winter Court")
  } else {
    book.sign(id)
  }
}

// ## Against a plain model

// `novel` is a position in the catalog.
data Deal { id: Text, novel: Int, signed_as: Listing, is_in_force: Bool = true }

type Catalog { ids: List<Text> = [], listed: List<Listing> = [], deals: List<Deal> = [] }

fn Catalog.is_taken(self, at: Int, listing: Listing) -> Bool {
  for other, entry in @listed {
    if other != at and entry.is_same_novel(listing) { return true }
  }

  @deals.any(it => it.is_in_force and it.novel != at and it.signed_as.is_same_novel(listing))
}

// Edits the entry at this position if there is one, and otherwise adds an entry.
fn Catalog.list(edit self, office: Office, at: Int, listing: Listing) {
  if at < @ids.size {
    Office { ..office, novel_id: @ids[at] }.edit_novel(listing.novel())
    @listed[at] = listing
  } else {
    @ids.push(office.director.send(Server.novels.add(listing.novel())))
    @listed.push(listing)
  }
}

fn Catalog.expected_line(self, deal: Deal) -> List<Text> {
  was = deal.signed_as.novel()
  if was == @listed[deal.novel].novel() { return [] }
  korean = if was.korean_title.is_empty() { "" } else { " ({was.korean_title})" }
  ["Signed as {was.title}{korean} by {was.author}"]
}

type Position = Int where 0 <= it <= 3

// Each turn lists a novel, and then perhaps sells one of its rights or reverts one of its deals.
type Then = nothing_more | sell | revert

test "every deal says what it was signed as, and just those in force hold their titles" (
  turns: [(Position, Listing, Then); 16],
) {
  set_time_limit(5m)
  play(() => {
    office = open_office()
    office.edit_novel(glass_tower)  // so that it's none of the listings
    var catalog = Catalog {}
    for count, (position, listing, then) in turns {
      if catalog.is_taken(position, listing) {
        expect catalog.list(office, position, listing) fails e and e.kind is :invalid
      } else {
        catalog.list(office, position, listing)
      }

      novel = min(position, catalog.ids.size - 1)
      if then is :sell {
        interest = asking("Lantern", [Language.all[count]], [:audio])
        id = Office { ..office, novel_id: catalog.ids[novel] }.ready(office.mina, interest)
        sign(office.director, id)
        catalog.deals.push(Deal { id, novel, signed_as: catalog.listed[novel] })
      } else if then is :revert
          and catalog.deals.find_where(it => it.novel == novel and it.is_in_force) is some(at) {
        revert(office.director, catalog.deals[at].id)
        catalog.deals[at].is_in_force = false
      }
    }

    tab = office.joon.open_tab("/")
    for deal in catalog.deals {
      tab.visit("/negotiations/{deal.id}")
      expect signed_as(tab) == catalog.expected_line(deal)
    }
  })
}
