import test_tabs { BrowserTab, css }
import server/scenarios
import ./main { play }
import ./office { asking, move_to, narrow, open_office }

with scenarios, test_tabs

pub fn own_grid(tab: BrowserTab) -> List<Text> { tab.texts(css(".own-rights tbody tr")) }

test "a negotiation shows what's lost, what's contested and what's still on the table" {
  play(() => {
    office = open_office()
    id = office.record(office.joon, asking("Paper Crane", [:english, :thai], [:comics, :audio]))
    office.sell("Lantern", [:thai], [:audio])
    narrow(office.joon, id)
    office.sell("Siam Toons", [:thai], [:comics])
    _ = office.record(office.mina, asking("Inkwell", [:english], [:comics]))

    tab = office.joon.open_tab("/negotiations/{id}")
    expect own_grid(tab) == ["English – Contested Available", "Thai – Lost Lost earlier"]
    expect tab.texts(css(".own-rights hgroup"))
      == ["Still on the table comics and audio in English"]
    expect tab.texts(css(".terms > div")) == ["Advance $5,000", "Royalty Not set", "Agent Joon"]
    expect tab.texts(css(".timeline p"))[0] == "Rights director sold comics in Thai to Siam Toons"
  })
}

test "before a signing, everyone can see what would survive of each rival" {
  play(() => {
    office = open_office()
    _ = office.record(
      office.joon,
      asking("Paper Crane", [:english, :thai], [:comics, :audio], advance: 48_000),
    )
    _ = office.record(office.mina, asking("Siam Sound", [:thai], [:audio], advance: 3_000))
    _ = office.record(office.mina, asking("Encre", [:french], [:audio]))
    move_to(office.mina, office.record(office.mina, asking("Gone", [:thai], [:audio])), :closed)
    id = office.record(office.mina, asking("Lantern", [:thai, :german], [:audio]))

    is_from_novel = each(true, false)
    tab = office.mina.open_tab(
      if is_from_novel { "/novels/{office.novel_id}" } else { "/negotiations/{id}" }
    )
    if is_from_novel {
      tab.click("What if Lantern signs?")
      expect tab.texts(css(".spotlit")) == ["3 buyers", "Lantern"]
    }

    expect tab.texts(css(".impact .row"))
      == ["Paper Crane Keeps 3 of 4", "Siam Sound Loses everything"]
    expect tab.texts(css(".impact small")) == ["Joon · Inquiry", "Mina · Inquiry · $3,000 advance"]
    expect tab.texts(css(".impact tbody tr"))
      == ["English – Available Available", "Thai – Available Would lose", "Thai – – Would lose"]
  })
}

test "an agent adds a note and a follow-up, which a colleague isn't shown" {
  play(() => {
    office = open_office()
    id = office.record(office.mina, asking("Lantern", [:thai], [:audio]))
    tab = office.mina.open_tab("/negotiations/{id}")
    tab.click("Add note")
    expect tab.is_visible("Write a few words.")
    tab.type("Note", "They want a sample.")
    tab.click("Add note")
    expect tab.texts(css(".timeline blockquote")) == ["They want a sample."]

    tab.type("Follow up on", "2027-02-28")
    tab.click("Save the follow-up")
    expect tab.is_visible("That day has already passed in Seoul.")
    tab.type("Follow up on", "2027-03-05")
    tab.click("Save the follow-up")
    expect office.director.open_tab("/negotiations/{id}")
      .texts(css(".terms > div"))
      .has("Follow up on Mar 5, 2027")

    colleague = office.joon.open_tab("/negotiations/{id}")
    expect colleague.texts(css(".terms > div")) == ["Agent Mina"]
      and not colleague.is_visible("History")
  })
}
