import test_tabs { css }
import server/scenarios { wait }
import ./main { play }
import ./office { asking, lantern_book, open_office, revert, sign }
import ./season { full_office }

with scenarios, test_tabs

test "the totals count the deals in force, and follow the search" {
  play(() => {
    office = full_office()
    mistake = office.ready(office.mina, asking("Mistake", [:arabic], [:audio]))
    sign(office.director, mistake)
    revert(office.director, mistake)

    tab = office.director.open_tab("/deals")
    expect tab.texts(css(".stats > div")) == ["Deals 4", "Rights sold 12", "Advances $221,500"]
    tab.type("Search", "duchess")
    wait(1s)
    expect tab.texts(css(".stats > div")) == ["Deals 2", "Rights sold 5", "Advances $128,000"]

    expect office.mina.open_tab("/deals").texts(css(".stats > div"))
      == ["Deals 4", "Rights sold 12", "Advances on your deals $75,000"]
  })
}

test "a deal is dated in Seoul, and the spreadsheet has only the money that one may see" {
  play(() => {
    office = open_office()
    expect office.joon.open_tab("/deals").is_visible("No deal has been signed yet.")
    office.sell("Lantern", [:thai], [:audio])
    wait(7h)  // It's Tuesday in Seoul, and still Monday in UTC.
    sign(
      office.director,
      office.ready(office.joon, asking("Encre", [:french], [:comics], advance: 900)),
    )

    tab = office.joon.open_tab("/deals")
    expect tab.texts(css("tbody tr")) == [
      "Encre The Ninth Tower comics in French Joon Mar 2, 2027 Mar 2, 2027 No end In force $900",
      "Lantern The Ninth Tower audio in Thai Mina Mar 1, 2027 Mar 1, 2027 No end In force Private",
    ]

    tab.click("Download CSV")
    expect tab.downloads()[0].text().replace("\"", "").lines()[1..] == [
      "Encre,The Ninth Tower,comics in French,Joon,2027-03-02,900,,2027-03-02,No end,In force",
      "Lantern,The Ninth Tower,audio in Thai,Mina,2027-03-01,,,2027-03-01,No end,In force",
    ]
  })
}

test "an expired deal keeps its money in the ledger, but not its rights, and can be filtered for" {
  play(() => {
    var (office, _) = lantern_book()
    office.skip_to("2027-09-01 00:00")
    tab = office.director.open_tab("/deals")
    expect tab.texts(css(".stats > div")) == ["Deals 1", "Rights sold 0", "Advances $9,000"]

    office.sell("Encre", [:french], [:comics])
    tab.reload()
    expect tab.texts(css(".stats > div")) == ["Deals 2", "Rights sold 1", "Advances $19,000"]
    tab.click(css("button:not(th button)", text: "Status"))
    tab.click(css("label", showing: "Expired"))
    tab.press("escape")
    expect tab.texts(css("tbody tr")) == [
      "Lantern The Ninth Tower audio in Japanese and Thai Mina Mar 1, 2027 Mar 1, 2027 Aug 31, 2027 Expired $9,000",
    ]

    tab.click("Download CSV")
    expect tab.downloads()[0].text().replace("\"", "").lines() == [
      "Buyer,Novel,Rights,Agent,Signed,Advance (USD),Royalty (%),Starts,Ends,Status",
      "Lantern,The Ninth Tower,audio in Japanese and Thai,Mina,2027-03-01,9000,7.00,2027-03-01,2027-08-31,Expired",
    ]
  })
}
