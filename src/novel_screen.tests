import test_tabs { css }
import server/scenarios { becomes_true }
import ./main { play }
import ./novels { Novel }
import ./office { Office, asking, grid_row, lantern_book, move_to, open_office }

with scenarios, test_tabs

// Thai audio is sold, English comics is contested, and English audio and Thai comics each have one
// buyer. The closed negotiation counts for nothing.
fn busy_office() -> Office {
  office = open_office()
  _ = office.record(office.joon, asking("Paper Crane", [:english, :thai], [:comics, :audio]))
  _ = office.record(office.mina, asking("Inkwell", [:english], [:comics]))
  move_to(
    office.mina,
    office.record(office.mina, asking("Encre", [:english, :french], [:audio])),
    :closed,
  )
  office.sell("Lantern", [:thai], [:audio])
  office
}

test "the grid shows what's sold, contested and free" {
  play(() => {
    tab = busy_office().mina.open_tab("/novels")
    expect tab.texts(css(".tally > span")) == ["1 sold", "1 contested", "46 free", "(2 wanted)"]
    expect tab.count(css(`.thumbnail .is-sold[data-tip="Thai audio"]`)) == 1
    expect tab.count(css(`.thumbnail .is-contested[data-tip="English comics"]`)) == 1

    tab.click("The Ninth Tower")
    expect tab.texts(css(".tally > span")) == ["1 sold", "1 contested", "46 free", "(2 wanted)"]
    expect grid_row(tab, "English") == ["English Free 2 buyers Paper Crane"]
    expect grid_row(tab, "Thai") == ["Thai Free Paper Crane Lantern No end"]
    expect grid_row(tab, "French") == ["French Free Free Free"]
    expect tab.texts(css("aside .buyer")) == ["Paper Crane", "Inkwell", "Lantern", "Encre"]
    expect tab.texts(css("aside .badge")) == ["Call back", "Inquiry", "Signed", "Closed"]
  })
}

test "a sold cell shows its last day, even to another agent" {
  play(() => {
    (office, _) = lantern_book()
    tab = office.joon.open_tab("/novels/{office.novel_id}")
    expect grid_row(tab, "Thai") == ["Thai Free Free Lantern until Aug 31, 2027"]
    expect tab.is_visible("Japanese audio: sold to Lantern (until Aug 31, 2027)")
  })
}

test "a cell lists who has it, and who wants it" {
  play(() => {
    office = busy_office()
    tab = office.mina.open_tab("/novels/{office.novel_id}")
    tab.click("English comics: contested by Paper Crane and Inkwell")
    expect tab.texts(css("aside .buyer")) == ["Paper Crane", "Inkwell"]
    tab.click("Thai audio: sold to Lantern (No end)")
    expect tab.texts(css("aside h3, aside .buyer"))
      == ["Sold to", "Lantern", "Also asked for it", "Paper Crane"]
    tab.click("French audio: free")
    expect tab.is_visible("This right is free, and no buyer is asking for it.")
  })
}

test "a novel is found by its genre and not its pitch, and a wanted cell lists its one buyer" {
  play(() => {
    (office, _) = lantern_book()
    office.edit_novel(Novel { ..office.board().novel, genre: "Fantasy", pitch: "A long climb" })
    tab = office.mina.open_tab("/novels")
    tab.type("Search novels", "climb")
    expect tab.is_visible("No title, author or genre matches that search.")
    tab.type("Search novels", "fantasy")
    expect tab.texts(css(".shelf h2")) == ["The Ninth Tower"]

    tab.click("The Ninth Tower")
    tab.click("English comics: free, wanted by Crane")
    expect tab.texts(css("aside h3, aside .buyer")) == ["Wanted by", "Crane"]
  })
}

test "the grid follows a signing on another screen" {
  play(() => {
    office = busy_office()
    tab = office.joon.open_tab("/novels/{office.novel_id}")
    office.sell("Tidewater", [:english], [:translation, :comics])
    expect becomes_true(
      5s,
      () => grid_row(tab, "English") == ["English Tidewater No end Tidewater No end Paper Crane"],
    )
    expect tab.texts(css("aside .sentence"))[..2]
      == ["audio in English; comics in Thai", "nothing left"]
  })
}

test "only a director is offered the novel to edit" {
  play(() => {
    office = open_office()
    expect not office.mina.open_tab("/novels/{office.novel_id}").is_visible("Edit novel")
    tab = office.director.open_tab("/novels/{office.novel_id}")
    expect tab.is_visible("No buyer has asked about this novel yet.")
    tab.click("Edit novel")
    tab.type("Title", "The Tenth Tower")
    tab.click("Save")
    expect tab.texts(css("h1")) == ["The Tenth Tower"]
  })
}
