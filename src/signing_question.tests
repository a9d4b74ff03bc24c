// What a director is asked before a signing, and that nothing else is signed.
import test_tabs { BrowserTab, css }
import server/scenarios { wait }
import ../share/rights { Format }
import ./main { play }
import ./negotiations { Interest }
import ./novels { Listing, Novel }
import ./office { Office, asking, lantern_book, look_up, narrow, open_office, revert, sign }
import ./people { invited }

with scenarios, test_tabs

const ninth_tower = Novel { title: "The Ninth Tower", author: "Han Seo-yun" }

// Presses "Sign the deal", and returns the question.
fn ask(tab: BrowserTab) -> Text {
  tab.click("Sign the deal")
  tab.texts(css("dialog")).join("")
}

test "a signing is refused once if its novel's titles or author change behind the question" {
  play(() => {
    (office, buyers) = lantern_book()
    tab = invited("Dana", :director).0.open_tab("/negotiations/{buyers.crane}")
    first_question = ask(tab)
    (edited, named) = each(
      (Novel { ..ninth_tower, title: "Winter Court" }, "Winter Court by Han Seo-yun"),
      (Novel { ..ninth_tower, author: "Park Jin" }, "The Ninth Tower by Park Jin"),
      (Novel { ..ninth_tower, korean_title: "유리탑" }, "The Ninth Tower (유리탑) by Han Seo-yun"),
    )

    // With no pause, the change comes while her request is on its way.
    pause = each(some(5s), some(15m), none)
    if pause is some(time) {
      office.edit_novel(edited)
      wait(time)
      tab.click("Sign")
    } else {
      tab.set_network(:late_request(5s))
      tab.click("Sign")
      office.edit_novel(edited)
      wait(20s)
      tab.set_network(:ok)
    }

    wait(10s)
    expect look_up(office.joon, buyers.crane).stage is :ready
    expect first_question.contains("rights to The Ninth Tower by Han Seo-yun: comics in English.")
    expect ask(tab).contains("rights to {named}: comics in English.")
    tab.click("Sign")
    expect look_up(office.joon, buyers.crane).stage is :signed
  })
}

// A page takes whatever comes with the answer to a save for its user's own change.
test "a note that's still being saved doesn't hide a new title" {
  play(() => {
    (office, buyers) = lantern_book()
    tab = office.director.open_tab("/negotiations/{buyers.crane}")
    tab.type("Note", "Signing today")
    tab.set_network(each(:late_reply(5s), :offline))
    tab.click("Add note")
    tab.click("Sign the deal")
    office.retitle("Winter Court")
    wait(6s)
    tab.set_network(:ok)
    wait(20s)
    tab.click("Sign")
    expect look_up(office.joon, buyers.crane).stage is :ready
    expect ask(tab).contains("Winter Court")
    tab.click("Sign")
    expect look_up(office.joon, buyers.crane).stage is :signed
  })
}

test "a new genre doesn't stop a signing" {
  play(() => {
    (office, buyers) = lantern_book()
    tab = invited("Dana", :director).0.open_tab("/negotiations/{buyers.crane}")
    tab.click("Sign the deal")
    office.edit_novel(Novel { ..ninth_tower, genre: "Fantasy" })
    wait(each(0s, 5s, 15m))
    tab.click("Sign")
    expect look_up(office.joon, buyers.crane).stage is :signed
  })
}

test "a new pitch doesn't stop a signing, but a title's capital does, and older deals keep theirs" {
  play(() => {
    (office, buyers) = lantern_book()
    tab = office.director.open_tab("/negotiations/{buyers.crane}")
    tab.click("Sign the deal")
    is_retitled = each(false, true)
    if is_retitled {
      office.retitle("The ninth Tower")
      tab.click("Sign")
      expect look_up(office.joon, buyers.crane).stage is :ready
      wait(3s)
      tab.click("Sign the deal")
    } else {
      office.edit_novel(Novel { ..ninth_tower, pitch: "A long climb" })
    }

    tab.click("Sign")
    expect look_up(office.joon, buyers.crane).stage is :signed
    expect not tab.screen().contains("Signed as")
    tab.visit("/negotiations/{buyers.lantern}")
    expect tab.is_visible("Signed as The Ninth Tower by Han Seo-yun") == is_retitled
  })
}

test "the question says that a rival will be due a call-back only if they will" {
  play(() => {
    (office, buyers) = lantern_book()
    revert(office.director, buyers.lantern)
    encre = office.ready(office.mina, asking("Encre", [:thai], [:audio]))
    was_told = each(false, true)
    if was_told { narrow(office.joon, buyers.crane) }

    tab = office.director.open_tab("/negotiations/{encre}")
    calls_due = if was_told { " Crane will be due a call-back." } else { "" }
    expect ask(tab).ends_with("No end.{calls_due} Cancel Sign")
    tab.click("Sign")
    crane = look_up(office.joon, buyers.crane)
    expect crane.needs_call_back == was_told and (crane.stage is :ready) == not was_told
  })
}

// ## Whatever happens meanwhile

type Event = relist(Listing) | seconds_pass | minutes_pass

fn Event.happen(self, office: Office) {
  match self {
    :relist(listing) => office.edit_novel(listing.novel())
    :seconds_pass => wait(6s)
    :minutes_pass => wait(15m)
  }
}

test "a deal is signed under just the titles and author that its question named" (
  before: [Event; 2],
  is_saving_note: Bool,
  behind: [Event; 3],
) {
  set_time_limit(5m)
  play(() => {
    office = open_office()
    id = office.ready(office.mina, asking("Lantern", [:thai], [:audio]))
    tab = office.director.open_tab("/negotiations/{id}")
    for event in before { event.happen(office) }
    if is_saving_note {
      tab.type("Note", "Signing today")
      tab.set_network(:late_reply(5s))
      tab.click("Add note")
    }

    var question = ask(tab)
    for event in behind { event.happen(office) }
    tab.set_network(:ok)
    tab.click("Sign")
    wait(20s)
    if look_up(office.mina, id).stage is :ready {
      expect (before[..] + behind[..]).any(it => it is :relist(_))
      question = ask(tab)
      tab.click("Sign")
    }

    expect look_up(office.mina, id).stage is :signed
    novel = office.board().novel
    korean = if novel.korean_title.is_empty() { "" } else { " ({novel.korean_title})" }
    expect question.contains("rights to {novel.title}{korean} by {novel.author}: ")
  })
}

// ## Whatever each rival has heard

// Some of three rights.
type Wish = Int where 1 <= it <= 7

fn wishing(buyer: Str, wish: Wish) -> Interest {
  asking(buyer, [:thai], Format.all.filter(format => (wish >> Int(format)) & 1 == 1))
}

// When a rival is last called back, around a sale that's then reverted.
type Call = not_called | after_sale | after_revert

data Bidder { id: Text, buyer: Text, wish: Wish, call: Call }

// There's a bidder for each wish and each call.
test "the question names just the rivals who are due a call-back once it's signed" {
  set_time_limit(5m)
  play(() => {
    office = open_office()
    var bidders = List<Bidder>()
    for wish in 1..=7 {
      for call in Call.all {
        buyer = "Bidder {wish} {call.name}"
        bidders.push(Bidder {
          id: office.record(office.joon, wishing(buyer, wish)),
          buyer,
          wish,
          call,
        })
      }
    }

    mistake = office.ready(office.mina, wishing("Lantern", each(1, 3)))
    sign(office.director, mistake)
    call_back(office, bidders.filter(it => it.call is not :not_called))
    revert(office.director, mistake)

    // The second round of calls comes either before the question, or behind it.
    (sold, is_late) = (each(1..8), each(false, true))
    deal = office.ready(office.mina, wishing("Encre", sold))
    told_again = bidders.filter(it => it.call is :after_revert)
    if not is_late { call_back(office, told_again) }
    tab = office.director.open_tab("/negotiations/{deal}")
    var question = ask(tab)
    if is_late { call_back(office, told_again) }
    tab.click("Sign")
    if is_late and look_up(office.mina, deal).stage is :ready {
      question = ask(tab)
      tab.click("Sign")
    }

    expect look_up(office.mina, deal).stage is :signed
    due = bidders.filter(
      it => (it.wish & sold) != 0 and look_up(office.joon, it.id).needs_call_back
    )
    expect bidders.filter(it => question.contains(it.buyer)) == due
  })
}

fn call_back(office: Office, bidders: [Bidder]) {
  for bidder in bidders {
    shown = look_up(office.joon, bidder.id)
    if shown.needs_call_back and not shown.on_table.is_empty() { narrow(office.joon, bidder.id) }
  }
}
