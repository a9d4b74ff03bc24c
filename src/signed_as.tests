// What a deal says was sold, and what the catalog accepts, once its novel has been retitled.
import calls { Edit }
import test_tabs { BrowserTab, css }
import server/scenarios { becomes_true, kill, start }
import ./deals
import ./main { play }
import ./novels { Novel, add_novel }
import ./office { Office, asking, open_office, sign, standing }

with scenarios, test_tabs

const glass_tower = Novel {
  title: "The Glass Tower",
  korean_title: "유리탑",
  author: "Han Seo-yun",
}

const winter_court = Novel { ..glass_tower, title: "Winter Court", korean_title: "겨울 궁정" }
const as_glass_tower = "Signed as The Glass Tower (유리탑) by Han Seo-yun"

fn signed_as(tab: BrowserTab) -> List<Text> { tab.texts(css(".signed-as")) }

fn retitle(office: Office, novel: Novel) {
  was = office.director.send(Server.novels.board(office.novel_id)).novel
  _ = office.director.send(Server.novels.update(office.novel_id, Edit.of(was, novel)))
}

fn revert(office: Office, id: Str) {
  office.director.send(Server.deals.revert(standing(office.director, id), "It has ended."))
}

// Returns the office, whose novel is The Glass Tower, and the deal's id.
fn sell_glass_tower() -> (Office, Text) {
  var office = open_office()
  office.novel_id = office.director.send(Server.novels.add(glass_tower))
  id = office.ready(office.mina, asking("Lantern", [:thai], [:audio]))
  sign(office.director, id)
  (office, id)
}

test "a deal keeps the titles that it was signed under, and no other entry can take them" {
  play(() => {
    (office, id) = sell_glass_tower()
    director = office.director
    retitle(office, winter_court)
    kill()
    start([])

    expect add_novel(director, "the glass tower", author: "Han Seoyun") fails e
      and e.field == "title"
      and e.message.contains("Winter Court")
    translated = Novel { ..glass_tower, title: "Tower of Glass" }
    expect director.send(Server.novels.add(translated)) fails e
      and e.field == "korean_title"
      and e.message.contains("Winter Court")
    her_other = Office { ..office, novel_id: add_novel(director, "Moonlit Ledger") }
    expect retitle(her_other, Novel { ..glass_tower, korean_title: "" }) fails e
      and e.message.contains("Winter Court")
    _ = add_novel(director, "The Glass Tower", author: "Park Jin")

    tab = office.joon.open_tab("/negotiations/{id}")
    expect tab.is_visible("Winter Court") and signed_as(tab) == [as_glass_tower]
  })
}

test "a novel can have its titles back, and reverting its deal frees them" {
  play(() => {
    (office, id) = sell_glass_tower()
    retitle(office, winter_court)
    tab = office.director.open_tab("/negotiations/{id}")
    expect signed_as(tab) == [as_glass_tower]
    retitle(office, glass_tower)
    expect becomes_true(5s, () => signed_as(tab).is_empty())

    retitle(office, winter_court)
    revert(office, id)
    _ = office.director.send(Server.novels.add(glass_tower))
    tab.reload()
    expect tab.is_visible("Reverted") and signed_as(tab) == [as_glass_tower]
  })
}
