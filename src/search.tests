// Searching Deals and Negotiations for a right.
import test_tabs { BrowserTab, css }
import server/scenarios { wait }
import ../share/rights { Language, Right }
import ../share/stages { Stage }
import ./main { play }
import ./negotiations { Interest }
import ./office { add_novel, asking, lantern_book, move_to, open_office, sign }

with scenarios, test_tabs

// Returns the buyers who are found, in alphabetical order.
fn search(tab: BrowserTab, words: Str) -> List<Text> {
  tab.type("Search", words)
  wait(1s)
  tab.texts(css("tbody .buyer")).sorted()
}

test "a search for one language finds a deal for every language, and the totals and the CSV follow" {
  play(() => {
    office = open_office()
    for interest in [
      asking("Audible", Language.all, [:audio], advance: 10_000),
      asking("Siam", [:thai], [:comics], advance: 2_000),
    ] {
      sign(office.director, office.ready(office.mina, interest))
    }

    (ledger, book) = (office.director.open_tab("/deals"), office.director.open_tab("/negotiations"))
    for tab in [copy ledger, copy book] { expect search(tab, "Thai") == ["Audible", "Siam"] }
    expect ledger.texts(css(".stats dd")) == ["2", "17", "$12,000"]

    for words in ["Thai audio", "Polish", "every language"] {
      for tab in [copy ledger, copy book] {
        expect search(tab, words) == ["Audible"]
        expect tab.texts(css("tbody .sentence")) == ["audio in every language"]
      }

      expect ledger.texts(css(".stats dd")) == ["1", "16", "$10,000"]
      ledger.click("Download CSV")
      expect ledger.downloads().last()?.text().replace("\"", "").lines()[1..] == [
        "Audible,The Ninth Tower,audio in every language,Mina,2027-03-01,10000,,2027-03-01,No end,In force",
      ]
    }

    for tab in [copy ledger, copy book] { expect search(tab, "Polish comics").is_empty() }
    expect ledger.texts(css(".stats dd")) == ["0", "0", "$0"]
  })
}

test "a request for every language is found by what's left of it, and by all of it once it's closed" {
  play(() => {
    (office, _) = lantern_book()
    id = office.record(office.mina, asking("Audible", Language.all, [:audio]))
    searches = ["Polish audio", "Japanese audio", "every language"]
    tab = office.mina.open_tab("/negotiations")
    expect searches.map(words => search(tab, words).has("Audible")) == [true, false, false]
    move_to(office.mina, id, :closed)
    tab.reload()
    expect searches.all(words => search(tab, words).has("Audible"))
  })
}

// How far a request for one format reaches.
type Reach = nowhere | everywhere | only(Language) | all_but(Language)

fn Reach.has(self, language: Language) -> Bool {
  match self {
    :nowhere => false
    :everywhere => true
    :only(chosen) => language == chosen
    :all_but(left_out) => language != left_out
  }
}

// Each buyer has a novel of their own, and a reach for each format.
test "a search for a right finds just the buyers who have its language and its format" (
  buyers: [([Reach; 3], Stage); 4],
  sought: [Right; 3],
) {
  set_time_limit(5m)
  play(() => {
    var office = open_office()
    var asked = List<(Text, List<Right>, Stage)>()
    for at, (reaches, stage) in buyers {
      requested = rights.all.filter(it => reaches[Int(it.format)].has(it.language))
      if requested.is_empty() { continue }
      office.novel_id = add_novel(office.director, "Novel {at}")
      id = office.ready(office.mina, Interest { buyer: "Buyer {at}", requested, advance: 1 })
      if stage.was_signed() { sign(office.director, id) } else { move_to(office.mina, id, stage) }
      asked.push(("Buyer {at}", requested, stage))
    }

    for address in ["/negotiations", "/deals"] {
      listed = asked.filter(it => address == "/negotiations" or it.2.was_signed())
      if listed.is_empty() { continue }
      tab = office.joon.open_tab(address)
      for right in sought {
        found = listed.filter(
          it => rights.languages_in(it.1).has(right.language)
            and rights.formats_in(it.1).has(right.format)
        )
        expect search(tab, right.label()) == found.map(it => copy it.0)
      }
    }
  })
}
