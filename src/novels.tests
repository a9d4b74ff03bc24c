import test_tabs { css }
import server/scenarios
import ./account { agent, first_director }
import ./main { play }
import ./office { add_novel, lantern_book }

with scenarios

test "a director adds a novel, and everyone can find it by either title" with test_tabs {
  play(() => {
    director = first_director()
    tab = director.open_tab("/novels")
    expect tab.has_text(css(".empty"), "The catalog is empty.")
    tab.click("Add a novel")
    tab.type("Title", "The Ninth Tower")
    tab.type("Korean title", "아홉 번째 탑")
    tab.type("Author", "Baek Do-ha")
    tab.click("Add to catalog")
    expect tab.texts(css("h1")) == ["The Ninth Tower"]
    _ = add_novel(director, "moonlit Ledger")

    catalog = agent("mina").open_tab("/novels")
    expect catalog.texts(css(".shelf h2")) == ["moonlit Ledger", "The Ninth Tower"]
    expect not catalog.is_visible("Add a novel")
    catalog.type("Search novels", each("ninth", "아홉", "baek"))
    expect catalog.texts(css(".shelf hgroup")) == ["The Ninth Tower 아홉 번째 탑 · Baek Do-ha"]
  })
}

test "a novel can't be listed twice, however its name is typed" {
  play(() => {
    director = first_director()
    _ = add_novel(director, "The Ninth Tower")
    expect add_novel(director, " the ninth  TOWER") fails e and e.field == "title"
    for gap in ["\u{a0}", "\u{3000}", "\t", "\n", "\u{200b}", ""] {
      expect add_novel(director, "The{gap}Ninth Tower") fails e and e.field == "title"
      expect add_novel(director, "The Ninth Tower", author: "Han{gap}Seo-yun") fails e
        and e.field == "title"
    }

    other = add_novel(director, "The Ninth Tower", author: "Someone Else")
    was = Novel { title: "The Ninth Tower", author: "Someone Else" }
    renaming = Server.novels.update(other, Edit.of(was, Novel { ..was, author: "Han Seo-yun" }))
    expect director.send(renaming) fails e and e.field == "title"
    _ = director.send(Server.novels.update(other, Edit.of(was, Novel { ..was, genre: "Fantasy" })))
  })
}

test "a novel can't be listed again with a phone's apostrophe, or a typeset hyphen" {
  play(() => {
    director = first_director()
    _ = add_novel(director, "A Swordsman's Spring")
    (title, author) = each(
      ("A Swordsman\u{2019}s Spring", "Han Seo-yun"),
      ("A Swordsman's Spring", "Han Seo\u{2011}yun"),
    )

    expect add_novel(director, title, author: author) fails e and e.field == "title"
  })
}

test "a novel can't be listed again under another translation of its title, or under none" {
  play(() => {
    director = first_director()
    tower = Novel { title: "The Ninth Tower", korean_title: "아홉 번째 탑", author: "Baek Do-ha" }
    _ = director.send(Server.novels.add(tower))
    expect director.send(Server.novels.add(Novel { ..tower, title: "Tower Nine" })) fails e
      and e.field == "korean_title"
    expect add_novel(director, "아홉 번째 탑", author: "Baek Do-ha") fails e and e.field == "title"
  })
}

test "a refusal names the title before the Korean title, even if only a deal still has that" {
  play(() => {
    (office, _) = lantern_book()
    office.retitle("Winter Court", korean_title: "겨울 궁정")
    both = Novel { title: "The Ninth Tower", korean_title: "겨울 궁정", author: "Han Seo-yun" }
    expect office.director.send(Server.novels.add(both)) fails e
      and e.field == "title"
      and e.message.ends_with("has a deal signed under this title.")
  })
}

test "a novel can't be listed again with its title in brackets, or a control character in it" {
  play(() => {
    director = first_director()
    tower = Novel { title: "The Glass Tower", korean_title: "유리탑", author: "Han Seo-yun" }
    _ = director.send(Server.novels.add(tower))
    again = Novel { ..tower, title: "Tower of Glass" }
    for korean_title in [
      "『유리탑』",
      "「유리탑」",
      "《유리탑》",
      "〈유리탑〉",
      "<유리탑>",
      "[유리탑]",
      "\u{301d}유리탑\u{301e}",
      "유리\u{8}탑",
      "유리\u{1d}탑",
      "유리\u{fff9}탑",
    ] {
      expect director.send(Server.novels.add(Novel { ..again, korean_title })) fails e
        and e.field == "korean_title"
    }

    _ = director.send(Server.novels.add(Novel { ..again, korean_title: "유리탑 2" }))
    _ = director.send(Server.novels.add(Novel {
      ..again,
      korean_title: "『유리탑』",
      author: "Park Jin",
    }))

    for title in ["Tower 1.5", "Tower 15"] { _ = add_novel(director, title) }
  })
}

// Spellings of one title have the same number, and 0 is no title.
pub table Title | typed: Str          | number: Int {
  tower         | "The Ninth Tower"   | 1
  tower_too     | "the ninth-tower"   | 1
  nine          | "Tower Nine"        | 2
  hangul        | "아홉 번째 탑"      | 3
  hangul_too    | "아홉번째 탑"       | 3
  hangul_quoted | "『아홉 번째 탑』"  | 3
  nine_quoted   | "<Tower\u{8} Nine>" | 2
  blank         | ""                  | 0
  dash          | " - "               | 0
}

pub data Listing { title: Title, korean_title: Title, is_by_baek: Bool }

pub fn Listing.novel(self) -> Novel {
  Novel {
    title: if @title.number == 0 { "Untitled" } else { @title.typed },
    korean_title: @korean_title.typed,
    author: if @is_by_baek { "Baek Do-ha" } else { "Han Seo-yun" },
  }
}

pub fn Listing.is_same_novel(self, other: Listing) -> Bool {
  others = [other.title.number, other.korean_title.number]
  @is_by_baek == other.is_by_baek
    and (@title.number == other.title.number
      or [@title.number, @korean_title.number].any(it => it != 0 and others.has(it)))
}

type Position = Int where 0 <= it <= 5

// A step edits the entry at its position if there is one, and otherwise adds an entry.
test "an entry is refused just if its author has another with either of its titles" (
  steps: [(Position, Listing); 12],
) {
  play(() => {
    director = first_director()
    var ids = List<Text>(), listed = List<Listing>()
    for (at, listing) in steps {
      is_taken = listed.count(it => it.is_same_novel(listing))
        > (if listed.get(at) is some(own) and own.is_same_novel(listing) { 1 } else { 0 })
      if listed.get(at) is some(was) {
        editing = Server.novels.update(ids[at], Edit.of(was.novel(), listing.novel()))
        expect director.post_call(editing).status() == if is_taken { 400 } else { 200 }
        if not is_taken { listed[at] = listing }
      } else if is_taken {
        expect director.send(Server.novels.add(listing.novel())) fails e and e.kind is :invalid
      } else {
        ids.push(director.send(Server.novels.add(listing.novel())))
        listed.push(listing)
      }
    }
  })
}
