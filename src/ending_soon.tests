// The warning that a deal is about to expire.
import test_tabs { css }
import server/scenarios { wait }
import ./main { play }
import ./negotiations { Interest }
import ./office {
  Office, asking, edit_interest, ending_soon, lantern_book, move_to, open_office, ready_renewal,
  revert, set_clock, sign, thai_audio,
}
import ../share/rights
import ../share/inputs

with scenarios, test_tabs

test "a deal is ending soon from 90 days before its last until it expires, for its agent and directors" {
  play(() => {
    var (office, buyers) = lantern_book()
    office.skip_to("2027-06-01 23:59")
    desks = [office.mina.open_tab("/"), office.director.open_tab("/"), office.joon.open_tab("/")]
    expect desks.all(tab => not tab.is_visible(css("#ending-soon")))
    wait(65s)
    expect desks.map(tab => tab.texts(css("#ending-soon li")).join("; ")) == [
      "Lantern · The Ninth Tower audio in Japanese and Thai Ends Aug 31, 2027 Signed",
      "Lantern · The Ninth Tower audio in Japanese and Thai Mina Ends Aug 31, 2027 Signed",
      "",
    ]

    for tab in desks { tab.close() }
    office.skip_to("2027-08-31 23:59")
    expect ending_soon(office.mina) == [buyers.lantern]
    set_clock("2027-09-01 00:00")
    expect ending_soon(office.mina).is_empty() and ending_soon(office.director).is_empty()
  })
}

fn sell_for(office: Office, language: rights.Language, months: inputs.Months?) -> Text {
  id = office.ready(office.mina, Interest { ..asking("Lantern", [language], [:audio]), months })
  sign(office.director, id)
  id
}

test "the soonest comes first, and a reverted deal or one with no end isn't there" {
  play(() => {
    var office = open_office()
    october = sell_for(office, :thai, 8)
    august = sell_for(office, :french, 6)
    september = sell_for(office, :german, 7)
    _ = sell_for(office, :polish, none)
    revert(office.director, sell_for(office, :arabic, 6))
    office.skip_to("2027-08-15 10:00")
    expect ending_soon(office.mina) == [august, september, october]
  })
}

test "only a signed renewal of all its rights takes a deal off the list" {
  play(() => {
    (office, buyers, id) = ready_renewal()
    is_whole = each(true, false)
    if not is_whole {
      edit_interest(office.mina, id, it => Interest { ..it, requested: [thai_audio] })
      move_to(office.mina, id, :ready)
    }

    expect ending_soon(office.mina) == [buyers.lantern]
    sign(office.director, id)
    expect ending_soon(office.mina).has(buyers.lantern) == not is_whole
    revert(office.director, id)
    expect ending_soon(office.mina) == [buyers.lantern]
  })
}

test "a short renewal takes its deal's place on the list, until it's reverted" {
  play(() => {
    (office, _, id) = ready_renewal()
    edit_interest(office.mina, id, it => Interest { ..it, months: 1 })
    move_to(office.mina, id, :ready)
    sign(office.director, id)
    expect not office.mina.open_tab("/").is_visible(css("#ending-soon"))
    set_clock("2027-07-01 23:59")
    desk = office.mina.open_tab("/")
    expect not desk.is_visible(css("#ending-soon"))

    wait(65s)
    deal = "Lantern · The Ninth Tower audio in Japanese and Thai"
    expect desk.texts(css("#ending-soon li")) == ["{deal} Ends Sep 30, 2027 Upcoming"]
    expect desk.count(css("nav .badge")) == 0

    tab = office.director.open_tab("/negotiations/{id}")
    tab.click("Revert the deal")
    expect tab.texts(css("dialog hgroup p")) == [
      "This cancels the renewal, and can't be undone. The deal that it renews still runs to its last day.",
    ]

    tab.type("Reason", "Signed in error.")
    tab.click("Revert it")
    wait(3s)
    expect desk.texts(css("#ending-soon li")) == ["{deal} Ends Aug 31, 2027 Signed"]
  })
}
