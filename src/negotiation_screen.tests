import test_tabs { css }
import server/scenarios { wait }
import ./main { play }
import ./negotiations { Interest }
import ./office { asking, lantern_book, move_to, narrow, open_office, own_grid, revert, sign }

with scenarios, test_tabs

test "a negotiation shows what's lost, what's contested and what's still on the table" {
  play(() => {
    office = open_office()
    id = office.record(office.joon, asking("Paper Crane", [:english, :thai], [:comics, :audio]))
    office.sell("Lantern", [:thai], [:audio])
    narrow(office.joon, id)
    office.sell("Siam Toons", [:thai], [:comics])
    _ = office.record(office.mina, asking("Inkwell", [:english], [:comics]))

    tab = office.joon.open_tab("/negotiations/{id}")
    expect own_grid(tab) == ["English – Contested Available", "Thai – Lost Lost earlier"]
    expect tab.texts(css(".own-rights hgroup"))
      == ["Still on the table comics and audio in English"]
    expect tab.texts(css(".terms > div")) == ["Advance $5,000", "Royalty Not set", "Agent Joon"]
    expect tab.texts(css(".timeline p"))[0] == "Rights director sold comics in Thai to Siam Toons"
  })
}

test "before a signing, everyone can see what would survive of each rival" {
  play(() => {
    office = open_office()
    _ = office.record(
      office.joon,
      asking("Paper Crane", [:english, :thai], [:comics, :audio], advance: 48_000),
    )
    _ = office.record(office.mina, asking("Siam Sound", [:thai], [:audio], advance: 3_000))
    _ = office.record(office.mina, asking("Encre", [:french], [:audio]))
    move_to(office.mina, office.record(office.mina, asking("Gone", [:thai], [:audio])), :closed)
    id = office.record(office.mina, asking("Lantern", [:thai, :german], [:audio]))

    is_from_novel = each(true, false)
    tab = office.mina.open_tab(
      if is_from_novel { "/novels/{office.novel_id}" } else { "/negotiations/{id}" }
    )
    if is_from_novel {
      tab.click("What if Lantern signs?")
      expect tab.texts(css(".spotlit")) == ["3 buyers", "Lantern"]
    }

    expect tab.texts(css(".impact .row"))
      == ["Paper Crane Keeps 3 of 4", "Siam Sound Loses everything"]
    expect tab.texts(css(".impact small")) == ["Joon · Inquiry", "Mina · Inquiry · $3,000 advance"]
    expect tab.texts(css(".impact tbody tr"))
      == ["English – Available Available", "Thai – Available Would lose", "Thai – – Would lose"]
  })
}

test "an agent adds a note and a follow-up, which a colleague isn't shown" {
  play(() => {
    office = open_office()
    id = office.record(office.mina, asking("Lantern", [:thai], [:audio]))
    tab = office.mina.open_tab("/negotiations/{id}")
    tab.click("Add note")
    expect tab.is_visible("Write a few words.")
    tab.type("Note", "They want a sample.")
    tab.click("Add note")
    expect tab.texts(css(".timeline blockquote")) == ["They want a sample."]

    tab.type("Follow up on", "2027-02-28")
    tab.click("Save the follow-up")
    expect tab.is_visible("That day has already passed in Seoul.")
    tab.type("Follow up on", "2027-03-05")
    tab.click("Save the follow-up")
    expect office.director.open_tab("/negotiations/{id}")
      .texts(css(".terms > div"))
      .has("Follow up on Mar 5, 2027")

    colleague = office.joon.open_tab("/negotiations/{id}")
    expect colleague.texts(css(".terms > div")) == ["Agent Mina"]
      and not colleague.is_visible("History")
  })
}

test "a second call-back tells only what's news, both lost and back again" {
  play(() => {
    office = open_office()
    id = office.record(office.joon, asking("Paper Crane", [:english, :thai], [:comics, :audio]))
    mistake = office.ready(office.mina, asking("Lantern", [:thai], [:audio]))
    sign(office.director, mistake)
    office.sell("Siam Toons", [:thai], [:comics])
    narrow(office.joon, id)
    revert(office.director, mistake)
    office.sell("Inkwell", [:english], [:comics])

    tab = office.joon.open_tab("/negotiations/{id}")
    expect own_grid(tab) == ["English – Lost Available", "Thai – Lost earlier Back again"]
    expect tab.texts(css(".script > div")) == [
      "Already sold comics in English",
      "Back on the table audio in Thai",
      "Propose audio in English and Thai",
    ]

    // What was lost earlier isn't counted as something to keep.
    newcomer = office.record(office.mina, asking("Echo", [:english], [:audio]))
    tab.visit("/negotiations/{newcomer}")
    expect tab.texts(css(".impact .row")) == ["Paper Crane Keeps 1 of 2"]
    expect tab.texts(css(".impact tbody tr"))
      == ["English – Lost earlier Would lose", "Thai – Lost earlier Available"]
  })
}

test "a narrowed deal shows what it bought and its terms, even once it's reverted and sold again" {
  play(() => {
    office = open_office()
    interest = Interest {
      ..asking("Paper Crane", [:thai], [:comics, :audio]),
      contact: "Aiko",
      royalty: 7.5,
    }

    id = office.record(office.joon, interest)
    office.sell("Lantern", [:thai], [:audio])
    narrow(office.joon, id)
    move_to(office.joon, id, :ready)
    wait(7h)  // It's Tuesday in Seoul, and still Monday in UTC.
    sign(office.director, id)
    expect office.joon.open_tab("/deals").texts(css(".stats > div"))[1] == "Rights sold 2"

    tab = office.joon.open_tab("/negotiations/{id}")
    expect own_grid(tab) == ["Thai – Bought Lost earlier"]
    expect tab.texts(css(".terms > div")) == [
      "Advance $5,000", "Royalty 7.5%", "Contact Aiko", "Agent Joon", "Signed Mar 2, 2027",
      "Starts Mar 2, 2027", "Ends No end",
    ]

    revert(office.director, id)
    office.sell("Siam Toons", [:thai], [:comics])
    tab.reload()
    expect tab.texts(css(".own-rights hgroup")) == ["What the deal had comics in Thai"]
  })
}

test "a deal's page lists the other buyers who asked for any of its rights, even once it's expired" {
  play(() => {
    var (office, buyers) = lantern_book()
    _ = office.record(office.joon, asking("Encre", [:french], [:audio]))
    _ = office.record(office.mina, asking("LANTERN", [:thai], [:comics, :audio]))
    tab = office.joon.open_tab("/negotiations/{buyers.lantern}")
    expect tab.texts(css(".also-asked li"))
      == ["Crane audio in Thai Joon Ready to sign", "Siam audio in Thai Joon Closed"]
    expect tab.texts(css(".terms > div"))
      == ["Agent Mina", "Signed Mar 1, 2027", "Starts Mar 1, 2027", "Ends Aug 31, 2027"]

    office.skip_to("2027-09-01 00:00")
    expect office.mina.open_tab("/negotiations/{buyers.lantern}").texts(css(".also-asked .buyer"))
      == ["Crane", "Siam"]
  })
}

test "a buyer who lost a deal's right stays on its page once they've signed for the rest" {
  play(() => {
    (office, buyers) = lantern_book()
    sign(office.director, buyers.crane)
    tab = office.mina.open_tab("/negotiations/{buyers.lantern}")
    expect tab.texts(css(".also-asked li"))
      == ["Crane audio in Thai Joon Signed", "Siam audio in Thai Joon Closed"]
    expect not tab.screen().contains("$5,000") and not tab.screen().contains("$10,000")

    // Crane's deal didn't get Thai audio, so those who asked for that aren't on its page.
    expect office.joon.open_tab("/negotiations/{buyers.crane}").texts(css(".also-asked p"))
      == ["No other buyer's request includes any of these rights."]

    revert(office.director, buyers.crane)
    tab.reload()
    expect tab.texts(css(".also-asked li"))
      == ["Crane audio in Thai Joon Reverted", "Siam audio in Thai Joon Closed"]
  })
}
