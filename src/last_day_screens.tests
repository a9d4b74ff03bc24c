// Changing a deal's last day on the real page.
import test_tabs { BrowserTab, css }
import server/scenarios { becomes_true, wait }
import ./main { play }
import ./office { end_on, events, grid_row, july_book, ready_renewal, revert, sign }
import ./people { invited }

with scenarios, test_tabs

fn fill_in(tab: BrowserTab, last: Str, reason: Str = "Launch delayed") {
  tab.click("Change last day")
  tab.type("New last day", last)
  tab.type("Reason", reason)
}

fn change_to(tab: BrowserTab, last: Str) {
  fill_in(tab, last)
  tab.click("Change it")
}

fn ends(tab: BrowserTab) -> Text { tab.texts(css(".ends dd")).join("; ") }

test "a new last day is on the deal's page, the grid, the ledger and its CSV, and its reason is private" {
  play(() => {
    (office, buyers) = july_book()
    page = "/negotiations/{buyers.lantern}"
    (tab, joon, desk) =
      (office.director.open_tab(page), office.joon.open_tab(page), office.mina.open_tab("/"))
    expect ends(joon) == "Aug 31, 2027" and desk.is_visible(css("#ending-soon"))
    change_to(tab, "2027-12-31")
    expect tab.count(css("dialog")) == 0
    expect tab.texts(css(".terms > div")) == [
      "Advance $9,000", "Royalty 7%", "Term 6 months", "Contact Ploy", "Agent Mina",
      "Signed Mar 1, 2027", "Starts Mar 1, 2027", "Ends Dec 31, 2027 Changed",
    ]

    expect tab.texts(css(".timeline p"))[0]
      == "Rights director changed the last day from 2027-08-31 to 2027-12-31"
    expect tab.texts(css(".timeline blockquote"))[0] == "Launch delayed"

    wait(3s)
    expect ends(joon) == "Dec 31, 2027 Changed" and not joon.screen().contains("Launch delayed")
    expect not desk.is_visible(css("#ending-soon"))
    joon.visit("/novels/{office.novel_id}")
    expect grid_row(joon, "Thai") == ["Thai Free Free Lantern until Dec 31, 2027"]
    tab.visit("/deals")
    expect tab.texts(css("tbody tr")) == [
      "Lantern The Ninth Tower audio in Japanese and Thai Mina Mar 1, 2027 Mar 1, 2027 Dec 31, 2027 In force $9,000",
    ]

    tab.click("Download CSV")
    expect tab.downloads()[0].text().replace("\"", "").lines()[1..] == [
      "Lantern,The Ninth Tower,audio in Japanese and Thai,Mina,2027-03-01,9000,7.00,2027-03-01,2027-12-31,In force",
    ]
  })
}

test "a deal that's ended early is Expired, and isn't marked once it has its signed day again" {
  play(() => {
    (office, buyers) = july_book()
    tab = office.director.open_tab("/negotiations/{buyers.lantern}")
    for (day, badge) in [("2027-07-01", "Signed"), ("2027-06-30", "Expired")] {
      change_to(tab, day)
      expect tab.texts(css("hgroup .badge")) == [badge]
      wait(1s)
    }

    expect office.joon.open_tab("/").texts(css("#call-backs .script"))
      == ["Back on the table audio in Thai Propose comics in English; audio in Thai"]
    expect office.director.open_tab("/deals").texts(css(".stats dd")) == ["1", "0", "$9,000"]

    change_to(tab, "2027-08-31")
    expect tab.texts(css("hgroup .badge")) == ["Signed"] and ends(tab) == "Aug 31, 2027"
    expect tab.texts(css(".timeline p")).count(it => it.contains("changed the last day")) == 3
  })
}

test "only a director has the button, and only on a deal that hasn't been reverted" {
  play(() => {
    (office, buyers, renewal) = ready_renewal()
    for agent in [copy office.mina, copy office.joon] {
      expect not agent.open_tab("/negotiations/{buyers.lantern}").is_visible("Change last day")
    }

    tab = office.director.open_tab("/negotiations/{renewal}")
    expect not tab.is_visible("Change last day")
    sign(office.director, renewal)
    tab.reload()
    expect tab.texts(css("hgroup .badge")) == ["Upcoming"] and tab.is_visible("Change last day")
    revert(office.director, renewal)
    tab.reload()
    expect not tab.is_visible("Change last day")
  })
}

test "the dialog stays open without a reason, a day or a day in range, and says why a renewal stops it" {
  play(() => {
    (office, buyers, renewal) = ready_renewal()
    lines = events(office.mina, buyers.lantern)
    tab = office.director.open_tab("/negotiations/{buyers.lantern}")
    (day, reason) = each(
      ("2027-12-31", ""),
      ("2027-12-31", " "),
      ("", "Late"),
      ("2027-02-28", "Late"),
      ("2057-03-01", "Late"),
    )

    fill_in(tab, day, reason: reason)
    tab.click("Change it")
    expect tab.count(css("dialog")) == 1 and events(office.mina, buyers.lantern) == lines

    sign(office.director, renewal)
    wait(3s)
    tab.type("New last day", "2027-12-31")
    tab.type("Reason", "Late")
    tab.click("Change it")
    expect tab.has_text(css("dialog"), "This deal has a signed renewal")
  })
}

test "of two directors who saw the same last day, the slower is refused once" {
  play(() => {
    (office, buyers) = july_book()
    tab = invited("Dana", :director).0.open_tab("/negotiations/{buyers.lantern}")
    fill_in(tab, "2027-11-30")

    // The other change comes either while the request is on its way, or while the dialog is open.
    is_late = each(true, false)
    if is_late {
      tab.set_network(:late_request(5s))
      tab.click("Change it")
    }

    end_on(office.director, buyers.lantern, "2027-10-31")
    wait(20s)
    tab.set_network(:ok)
    if not is_late { tab.click("Change it") }
    wait(10s)
    expect ends(tab) == "Oct 31, 2027 Changed"
    expect tab.has_text(css("dialog"), "Mar 1, 2027 to Oct 31, 2027")
    tab.click("Change it")
    expect ends(tab) == "Nov 30, 2027 Changed"
  })
}

test "a deal with no end is given one once, even if the reply is lost, and can then be renewed" {
  play(() => {
    (office, buyers) = july_book()
    sign(office.director, buyers.crane)
    tab = office.director.open_tab("/negotiations/{buyers.crane}")
    expect ends(tab) == "No end" and not tab.is_visible("Renew")
    fill_in(tab, "2027-08-31")
    tab.set_network(:lost_reply(1))
    tab.click("Change it")
    expect becomes_true(45s, () => tab.count(css("dialog")) == 0)
    expect ends(tab) == "Aug 31, 2027 Changed" and tab.is_visible("Renew")
    expect events(office.joon, buyers.crane).filter(it => it.contains("last day"))
      == ["Rights director changed the last day from No end to 2027-08-31"]
  })
}
