// Renewing a deal on the real page.
import test_tabs { css }
import server/scenarios { becomes_true, wait }
import ./main { play }
import ./negotiations { Interest }
import ./office {
  Office, edit_interest, grid_row, july_book, lantern_book, move_to, ready_renewal, renew,
  set_clock, sign,
}

with scenarios, test_tabs

fn totals(office: Office) -> List<Text> {
  office.director.open_tab("/deals").texts(css(".stats dd"))
}

test "an agent renews one of two rights, and the grid and the ledger follow" {
  play(() => {
    var (office, buyers) = july_book()
    deal_page = "/negotiations/{buyers.lantern}"
    expect not office.joon.open_tab(deal_page).is_visible("Renew")
    expect office.director.open_tab(deal_page).is_visible("Renew")
    tab = office.mina.open_tab(deal_page)
    tab.click("Renew")
    renewal_page = tab.address()
    expect tab.texts(css(".terms > div"))
      == ["Advance Not set", "Royalty Not set", "Contact Ploy", "Agent Mina"]
    tab.click("the deal of Mar 1, 2027 to Aug 31, 2027")
    expect tab.address() == deal_page and not tab.is_visible("Renew")
    expect tab.texts(css(".renewal")) == ["Renewal by Mina Inquiry"]
    tab.click("Renewal by Mina")
    expect tab.address() == renewal_page

    tab.click("Edit")
    expect tab.texts(css(".outlook > div")) == ["On the table audio in Japanese and Thai"]
    tab.click("English comics")
    tab.click("Save")
    expect tab.is_visible("A renewal can only have its deal's rights, so not comics in English.")
    for right in ["English comics", "Japanese audio"] { tab.click(right) }
    tab.type("Advance (USD)", "4000")
    tab.type("Term (months)", "12")
    for button in ["Save", "Start negotiating", "Send for signing"] {
      wait(1s)
      tab.click(button)
    }

    set_clock("2027-07-10 10:00")
    desk = office.director.open_tab(renewal_page)
    expect desk.is_visible("They already have these rights, so no other buyer would lose anything.")
    desk.click("Sign the deal")
    expect desk.has_text(css("dialog"), "Sep 1, 2027 to Aug 31, 2028. No other buyer is affected.")
    desk.click("Sign")
    expect desk.texts(css("hgroup .badge")) == ["Upcoming"] and not desk.is_visible("Renew")

    grid = office.joon.open_tab("/novels/{office.novel_id}")
    expect grid_row(grid, "Thai") == ["Thai Free Free Lantern until Aug 31, 2028"]
    expect grid_row(grid, "Japanese") == ["Japanese Free Free Lantern until Aug 31, 2027"]
    expect totals(office) == ["2", "2", "$13,000"]
    office.skip_to("2027-09-01 00:00")
    expect totals(office) == ["2", "1", "$13,000"]
    expect office.mina.open_tab(renewal_page).is_visible("Renew")
  })
}

test "a Renew that someone else has beaten is refused" {
  play(() => {
    (office, buyers) = lantern_book()
    tab = office.mina.open_tab("/negotiations/{buyers.lantern}")
    tab.set_network(:late_request(2s))
    tab.click("Renew")
    _ = renew(office.director, buyers.lantern)
    expect becomes_true(10s, () => tab.has_text(css("body"), "That deal already has a renewal."))
  })
}

test "a deal with no end has no Renew, and a renewal with none leaves its cells with none" {
  play(() => {
    (office, buyers) = lantern_book()
    sign(office.director, buyers.crane)
    expect not office.director.open_tab("/negotiations/{buyers.crane}").is_visible("Renew")

    id = renew(office.mina, buyers.lantern)
    edit_interest(office.mina, id, it => Interest { ..it, advance: 0 })
    move_to(office.mina, id, :ready)
    tab = office.director.open_tab("/negotiations/{id}")
    expect tab.texts(css(".if-signed dd")) == ["From Sep 1, 2027. No end"]
    sign(office.director, id)
    tab.visit("/novels/{office.novel_id}")
    tab.click("Thai audio: sold to Lantern (No end)")
    expect tab.texts(css("aside .badge"))[..2] == ["Signed", "Upcoming"]
  })
}

test "a lapsed renewal has no link, and a rival's call-back card says that it's contested" {
  play(() => {
    var (office, _, id) = ready_renewal()
    office.skip_to("2027-09-01 00:00")
    expect office.mina.open_tab("/negotiations/{id}").count(css(".renewal")) == 0
    expect office.joon.open_tab("/").texts(css("#call-backs tbody tr"))
      == ["English – Available –", "Thai – – Contested"]
  })
}
