import test_tabs { css }
import server/scenarios { wait }
import ./main { play }
import ./office { open_office }
import ./season { full_office }

with scenarios, test_tabs

test "the book lists everyone's negotiations, with only the money that one may see" {
  play(() => {
    tab = full_office().joon.open_tab("/negotiations")
    expect tab.count(css("tbody .buyer")) == 12
    expect tab.texts(css("tbody .buyer"))[..2] == ["Bosphorus Kitap", "Nusa Komik"]
    tab.type("Search", "german")
    wait(1s)
    expect tab.texts(css("tbody tr")) == [
      "Nordlicht Verlag The Ninth Tower translation in German and Polish Joon Inquiry $9,000",
      "Éditions Encre The Ninth Tower translation and comics in French and German Mina Inquiry Private",
    ]
  })
}

test "the book can be filtered to call-backs, and sorted by advance" {
  play(() => {
    tab = full_office().director.open_tab("/negotiations?filter=status:Call%20back&sort=advance")
    expect tab.texts(css("tbody .buyer")) == ["Siam Sound", "Paper Crane Media"]
  })
}

test "an empty book says so" {
  play(() => {
    expect open_office().mina
      .open_tab("/negotiations")
      .is_visible("No interest has been recorded yet.")
  })
}
