// The example in README.md, step by step.
import test_tabs { BrowserTab, css, open_tab }
import server/scenarios { wait }
import ./account { sign_in_by_form }
import ./main { play }

with scenarios, test_tabs

fn record(tab: BrowserTab, buyer: Str, rights: [Str], advance: Str = "") {
  tab.click("Record interest")
  tab.type("Buyer", buyer)
  for right in rights { tab.click(right) }
  tab.type("Advance (USD)", advance)
  tab.click("Record interest")
}

test "from an empty book, one of two rivals is signed and the other is called back" {
  play(() => {
    tab = open_tab("/")
    sign_in_by_form(tab, "admin", "a-password")
    tab.click("Novels")
    tab.click("Add a novel")
    tab.type("Title", "The Ninth Tower")
    tab.type("Author", "Han Seo-yun")
    tab.click("Add to catalog")

    record(tab, "Crane", ["Thai audio", "English comics"])
    tab.click("The Ninth Tower")
    record(tab, "Lantern", ["Thai audio", "Japanese audio"], advance: "9000")
    expect tab.texts(css(".impact .row")) == ["Crane Keeps 1 of 2"]

    for button in ["Start negotiating", "Send for signing", "Sign the deal"] {
      wait(1s)
      tab.click(button)
    }

    expect tab.texts(css("dialog")).join("").ends_with("Crane will be due a call-back. Cancel Sign")
    tab.click("Sign")

    tab.click(css("nav a", showing: "Desk"))
    expect tab.texts(css("#call-backs h2, #call-backs .buyer")) == ["Call back 1", "Crane"]
    expect tab.texts(css("#call-backs .script > div"))
      == ["Already sold audio in Thai", "Propose comics in English"]

    tab.click("They'll carry on")
    tab.type("Advance for these rights (USD)", "4000")
    tab.click("Save proposal")
    expect tab.texts(css("#in-talks .buyer, #in-talks .sentence")) == ["Crane", "comics in English"]
    expect not tab.is_visible(css("#call-backs"))
  })
}
