// What a director is asked before a signing, and that nothing else is signed.
import test_tabs { BrowserTab, css }
import server/scenarios { wait }
import ./expiry { lantern_book }
import ./main { play }
import ./novels { Novel }
import ./office { look_up }
import ./people { invited }
import ./signed_as { retitle }

with scenarios, test_tabs

const ninth_tower = Novel { title: "The Ninth Tower", author: "Han Seo-yun" }

// Presses "Sign the deal", and returns the question.
fn ask(tab: BrowserTab) -> Text {
  tab.click("Sign the deal")
  tab.texts(css("dialog")).join("")
}

test "a signing is refused once if its novel's titles or author change behind the question" {
  play(() => {
    (office, buyers) = lantern_book()
    tab = invited("Dana", :director).0.open_tab("/negotiations/{buyers.crane}")
    first_question = ask(tab)
    (edited, named) = each(
      (Novel { ..ninth_tower, title: "Winter Court" }, "Winter Court by Han Seo-yun"),
      (Novel { ..ninth_tower, author: "Park Jin" }, "The Ninth Tower by Park Jin"),
      (Novel { ..ninth_tower, korean_title: "유리탑" }, "The Ninth Tower (유리탑) by Han Seo-yun"),
    )

    // With no pause, the change comes while her request is on its way.
    pause = each(some(5s), some(15m), none)
    if pause is some(time) {
      retitle(office, edited)
      wait(time)
      tab.click("Sign")
    } else {
      tab.set_network(:late_request(5s))
      tab.click("Sign")
      retitle(office, edited)
      wait(20s)
      tab.set_network(:ok)
    }

    wait(10s)
    expect look_up(office.joon, buyers.crane).stage is :ready
    expect first_question.contains("rights to The Ninth Tower by Han Seo-yun: comics in English.")
    expect ask(tab).contains("rights to {named}: comics in English.")
    tab.click("Sign")
    expect look_up(office.joon, buyers.crane).stage is :signed
  })
}

test "a new genre doesn't stop a signing" {
  play(() => {
    (office, buyers) = lantern_book()
    tab = invited("Dana", :director).0.open_tab("/negotiations/{buyers.crane}")
    tab.click("Sign the deal")
    retitle(office, Novel { ..ninth_tower, genre: "Fantasy" })
    wait(each(0s, 5s, 15m))
    tab.click("Sign")
    expect look_up(office.joon, buyers.crane).stage is :signed
  })
}
