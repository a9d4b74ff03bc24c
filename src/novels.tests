import test_tabs { css }
import server/scenarios { TestClient }
import ./account { agent, first_director }
import ./main { play }

with scenarios

pub fn add_novel(director: TestClient, title: Str, author: Str = "Han Seo-yun") -> Text {
  director.send(Server.novels.add(Novel { title, author }))
}

test "a director adds a novel, and everyone can find it by either title" with test_tabs {
  play(() => {
    director = first_director()
    tab = director.open_tab("/novels")
    expect tab.has_text(css(".empty"), "The catalog is empty.")
    tab.click("Add a novel")
    tab.type("Title", "The Ninth Tower")
    tab.type("Korean title", "아홉 번째 탑")
    tab.type("Author", "Baek Do-ha")
    tab.click("Add to catalog")
    expect tab.texts(css("h1")) == ["The Ninth Tower"]
    _ = add_novel(director, "moonlit Ledger")

    catalog = agent("mina").open_tab("/novels")
    expect catalog.texts(css(".shelf h2")) == ["moonlit Ledger", "The Ninth Tower"]
    expect not catalog.is_visible("Add a novel")
    catalog.type("Search novels", each("ninth", "아홉", "baek"))
    expect catalog.texts(css(".shelf hgroup")) == ["The Ninth Tower 아홉 번째 탑 · Baek Do-ha"]
  })
}

test "a novel can't be listed twice, however its name is typed" {
  play(() => {
    director = first_director()
    _ = add_novel(director, "The Ninth Tower")
    expect add_novel(director, " the ninth  TOWER") fails e and e.field == "title"
    for gap in ["\u{a0}", "\u{3000}", "\t", "\n", "\u{200b}", ""] {
      expect add_novel(director, "The{gap}Ninth Tower") fails e and e.field == "title"
      expect add_novel(director, "The Ninth Tower", author: "Han{gap}Seo-yun") fails e
        and e.field == "title"
    }

    other = add_novel(director, "The Ninth Tower", author: "Someone Else")
    was = Novel { title: "The Ninth Tower", author: "Someone Else" }
    renaming = Server.novels.update(other, Edit.of(was, Novel { ..was, author: "Han Seo-yun" }))
    expect director.send(renaming) fails e and e.field == "title"
    _ = director.send(Server.novels.update(other, Edit.of(was, Novel { ..was, genre: "Fantasy" })))
  })
}

test "a novel can't be listed again with a phone's apostrophe, or a typeset hyphen" {
  play(() => {
    director = first_director()
    _ = add_novel(director, "A Swordsman's Spring")
    (title, author) = each(
      ("A Swordsman\u{2019}s Spring", "Han Seo-yun"),
      ("A Swordsman's Spring", "Han Seo\u{2011}yun"),
    )

    expect add_novel(director, title, author: author) fails e and e.field == "title"
  })
}

test "a novel can't be listed again under another translation of its title, or under none" {
  play(() => {
    director = first_director()
    tower = Novel { title: "The Ninth Tower", korean_title: "아홉 번째 탑", author: "Baek Do-ha" }
    _ = director.send(Server.novels.add(tower))
    expect director.send(Server.novels.add(Novel { ..tower, title: "Tower Nine" })) fails e
      and e.field == "korean_title"
    expect add_novel(director, "아홉 번째 탑", author: "Baek Do-ha") fails e and e.field == "title"
  })
}
