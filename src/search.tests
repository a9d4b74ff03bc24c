// Searching Deals and Negotiations for a right.
import test_tabs { BrowserTab, css }
import server/scenarios { wait }
import ../share/rights { Language }
import ./main { play }
import ./office { asking, open_office, sign }

with scenarios, test_tabs

// Returns the buyers who are found, in alphabetical order.
fn search(tab: BrowserTab, words: Str) -> List<Text> {
  tab.type("Search", words)
  wait(1s)
  tab.texts(css("tbody .buyer")).sorted()
}

test "a search for one language finds a deal for every language, and the totals and the CSV follow" {
  play(() => {
    office = open_office()
    for interest in [
      asking("Audible", Language.all, [:audio], advance: 10_000),
      asking("Siam", [:thai], [:comics], advance: 2_000),
    ] {
      sign(office.director, office.ready(office.mina, interest))
    }

    (ledger, book) = (office.director.open_tab("/deals"), office.director.open_tab("/negotiations"))
    for tab in [copy ledger, copy book] { expect search(tab, "Thai") == ["Audible", "Siam"] }
    expect ledger.texts(css(".stats dd")) == ["2", "17", "$12,000"]

    for words in ["Thai audio", "Polish", "every language"] {
      for tab in [copy ledger, copy book] {
        expect search(tab, words) == ["Audible"]
        expect tab.texts(css("tbody .sentence")) == ["audio in every language"]
      }

      expect ledger.texts(css(".stats dd")) == ["1", "16", "$10,000"]
      ledger.click("Download CSV")
      expect ledger.downloads().last()?.text().replace("\"", "").lines()[1..] == [
        "Audible,The Ninth Tower,audio in every language,Mina,2027-03-01,10000,,2027-03-01,No end,In force",
      ]
    }

    for tab in [copy ledger, copy book] { expect search(tab, "Polish comics").is_empty() }
    expect ledger.texts(css(".stats dd")) == ["0", "0", "$0"]
  })
}
