import test_tabs { css }
import server/scenarios { becomes_true, wait }
import ./main { play }
import ./negotiations { Interest }
import ./office {
  asking, edit_interest, events, hand_over, lantern_book, look_up, move_to, open_office, own_grid,
}
import ./people { invited }

with scenarios, test_tabs

test "a director is told what a signing does, signs, and later reverts it" {
  play(() => {
    office = open_office()
    rival = office.record(office.joon, asking("Paper Crane", [:thai], [:comics, :audio]))
    id = office.ready(office.mina, asking("Lantern", [:thai], [:audio], advance: 18_500))
    expect not office.mina.open_tab("/negotiations/{id}").is_visible("Sign the deal")

    tab = office.director.open_tab("/negotiations/{id}")
    tab.click("Sign the deal")
    expect tab.has_text(
      css("dialog"),
      "The Ninth Tower by Han Seo-yun: audio in Thai. The terms are $18,500 advance. No end. Paper Crane will be due a call-back.",
    )
    tab.click("Sign")
    expect own_grid(tab) == ["Thai – – Bought"] and look_up(office.joon, rival).needs_call_back
    expect tab.texts(css(".terms > div")).has("Signed Mar 1, 2027")

    tab.click("Revert the deal")
    tab.click("Revert it")
    expect tab.is_visible("This is required.")
    tab.type("Reason", " ")
    tab.click("Revert it")
    expect tab.is_visible("Write a few words.")
    tab.type("Reason", "It was the wrong novel.")
    tab.click("Revert it")
    expect tab.is_visible("Reverted") and not look_up(office.joon, rival).needs_call_back
  })
}

test "reverting is recommended only for a deal that was signed in error" {
  play(() => {
    (office, buyers) = lantern_book()
    tab = office.director.open_tab("/negotiations/{buyers.lantern}")
    tab.click("Revert the deal")
    expect tab.texts(css("dialog hgroup p")) == [
      "This puts audio in Japanese and Thai up for sale again, takes the deal and its money out of the ledger, and can't be undone. Do it only if the deal was signed in error. For one that ended early, use “Change last day” instead.",
    ]
  })
}

test "a director sends a deal back, and its agent reads why" {
  play(() => {
    office = open_office()
    id = office.ready(office.mina, asking("Lantern", [:thai], [:audio]))
    tab = office.director.open_tab("/negotiations/{id}")
    tab.click("Send back")
    tab.type("Reason", "Ask for 8%.")
    tab.click("Send it back")
    expect not tab.is_visible("Sign the deal")
    expect office.mina.open_tab("/negotiations/{id}").texts(css(".timeline blockquote"))
      == ["Ask for 8%."]
  })
}

test "of two directors who sign for the same right, the slower is told that it's gone" {
  play(() => {
    office = open_office()
    first = office.ready(office.mina, asking("Lantern", [:thai], [:audio]))
    second = office.ready(office.joon, asking("Paper Crane", [:thai], [:comics, :audio]))
    quick = office.director.open_tab("/negotiations/{first}")
    slow = invited("Dana", :director).0.open_tab("/negotiations/{second}")
    slow.click("Sign the deal")
    slow.set_network(:late_request(2s))
    slow.click("Sign")
    quick.click("Sign the deal")
    quick.click("Sign")

    expect becomes_true(
      10s,
      () => slow.has_text(css("body"), "Another buyer has signed for audio in Thai"),
    )
    expect becomes_true(10s, () => own_grid(slow) == ["Thai – Available Lost"])
    expect not slow.is_visible("Sign the deal")
  })
}

test "a price that changes behind the question isn't signed" {
  play(() => {
    office = open_office()
    id = office.ready(office.mina, asking("Lantern", [:thai], [:audio]))
    tab = office.director.open_tab("/negotiations/{id}")
    tab.click("Sign the deal")
    edit_interest(office.mina, id, it => Interest { ..it, advance: 1 })
    move_to(office.mina, id, :ready)
    wait(each(0s, 5s))
    if tab.is_visible("Sign") { tab.click("Sign") }
    expect look_up(office.mina, id).stage is :ready
  })
}

test "a deal is signed once, even if the reply is lost" {
  play(() => {
    office = open_office()
    id = office.ready(office.mina, asking("Lantern", [:thai], [:audio]))
    tab = office.director.open_tab("/negotiations/{id}")
    tab.click("Sign the deal")
    tab.set_network(:lost_reply(1))
    tab.click("Sign")
    expect becomes_true(45s, () => tab.is_visible("Signed with Lantern."))
    expect events(office.mina, id).count(event => event.contains("signed the deal")) == 1
  })
}

test "no decision is saved if the negotiation has moved on since it was shown" {
  play(() => {
    office = open_office()
    (sora, sora_id) = invited("Sora")
    id = office.ready(office.mina, asking("Lantern", [:thai], [:audio]))
    tab = invited("Dana", :director).0.open_tab("/negotiations/{id}")
    (button, accept) =
      each(("Sign the deal", "Sign"), ("Send back", "Send it back"), ("Hand over", "Hand it over"))
    tab.click(button)
    if button == "Send back" { tab.type("Reason", "Too low.") }
    if button == "Hand over" { tab.type("New agent", "Joon (joon@example.com)") }

    // The change comes either while the request is on its way, or while the dialog is open.
    is_late = each(true, false)
    if is_late {
      tab.set_network(:late_request(5s))
      tab.click(accept)
    }

    hand_over(office.director, id, sora_id)
    edit_interest(sora, id, it => Interest { ..it, advance: 20_000 })
    move_to(sora, id, :ready)
    history = events(sora, id)
    wait(20s)
    if not is_late and tab.count(css("dialog")) > 0 { tab.click(accept) }
    expect events(office.director, id) == history
  })
}
