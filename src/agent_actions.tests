import test_tabs { BrowserTab, css }
import server/scenarios { becomes_true, wait }
import ../share/rights
import ./main { play }
import ./office { asking, lantern_book, look_up, newest_line, open_office, own_grid, revert }

with scenarios, test_tabs

fn step(tab: BrowserTab) -> List<Text> { tab.texts(css(".steps [aria-current]")) }

test "an agent moves their negotiation along, and nobody else is offered that" {
  play(() => {
    office = open_office()
    id = office.record(office.mina, asking("Lantern", [:thai], [:audio]))
    for other in [copy office.joon, copy office.director] {
      theirs = other.open_tab("/negotiations/{id}")
      expect not theirs.is_visible("Start negotiating") and not theirs.is_visible("Edit")
    }

    tab = office.mina.open_tab("/negotiations/{id}")
    tab.click("Start negotiating")
    wait(1s)
    tab.click("Send for signing")
    expect step(tab) == ["Ready to sign"]
    tab.click("Close negotiation")
    tab.type("Reason (optional)", "Their budget was cut.")
    tab.click("Close it")
    expect own_grid(tab) == ["Thai – – Dropped"]
    expect tab.texts(css(".timeline blockquote")) == ["Their budget was cut."]
    tab.click("Reopen")
    expect step(tab) == ["Inquiry"]
  })
}

test "an agent is told what to propose, and records the buyer's answer" {
  play(() => {
    office = open_office()
    id = office.ready(office.joon, asking("Paper Crane", [:english, :thai], [:comics, :audio]))
    office.sell("Lantern", [:thai], [:audio])
    expect not office.mina.open_tab("/negotiations/{id}").is_visible("They'll carry on")

    tab = office.joon.open_tab("/negotiations/{id}")
    expect tab.texts(css(".script > div"))
      == ["Already sold audio in Thai", "Propose comics and audio in English; comics in Thai"]
    tab.click("They'll carry on")
    expect tab.value("Advance for these rights (USD)") == "10000"
    tab.type("Advance for these rights (USD)", "8000")
    tab.click("Save proposal")
    expect own_grid(tab) == ["English – Available Available", "Thai – Available Lost earlier"]
    expect step(tab) == ["Negotiating"]
      and tab.is_visible("$8,000")
      and tab.count(css(".script")) == 0
  })
}

test "a sale while the agent is on the phone stops the proposal until they've seen it" {
  play(() => {
    office = open_office()
    id = office.record(office.joon, asking("Paper Crane", [:thai], rights.Format.all))
    office.sell("Lantern", [:thai], [:audio])
    tab = office.joon.open_tab("/negotiations/{id}")
    tab.click("They'll carry on")
    office.sell("Siam Toons", [:thai], [:comics])
    expect becomes_true(5s, () => tab.has_text(css("dialog"), "comics and audio in Thai"))
    wait(2s)
    tab.click("Save proposal")
    expect tab.has_text(css("dialog"), "changed") and look_up(office.joon, id).needs_call_back
    tab.click("Save proposal")
    expect look_up(office.joon, id).proposal == rights.block([:thai], [:translation])
  })
}

test "a buyer who has nothing left can only be told" {
  play(() => {
    office = open_office()
    id = office.record(office.joon, asking("Siam Sound", [:thai], [:audio]))
    office.sell("Lantern", [:thai], [:audio])
    tab = office.joon.open_tab("/negotiations/{id}")
    expect tab.is_visible("Nothing that they asked for is left.")
      and not tab.is_visible("They'll carry on")
    tab.click("I've told them")
    tab.click("Close it")
    expect look_up(office.joon, id).stage is :closed
  })
}

test "the script is true whoever bought the right, even the buyer themselves" {
  play(() => {
    office = open_office()
    office.sell(each("Lantern", "Encre"), [:thai], [:audio])
    id = office.record(office.mina, asking("Lantern", [:thai], rights.Format.all))
    office.sell("Siam Toons", [:thai], [:comics])
    tab = office.mina.open_tab(if each(true, false) { "/" } else { "/negotiations/{id}" })
    expect tab.texts(css(".script > div"))
      == ["Already sold comics and audio in Thai", "Propose translation in Thai"]
  })
}

test "a buyer who is due a call-back is closed by either button, and only by their agent" {
  play(() => {
    (office, buyers) = lantern_book()
    revert(office.director, buyers.lantern)
    page = "/negotiations/{buyers.crane}"
    colleague = office.mina.open_tab(page)
    expect colleague.is_visible("Joon has to call them back")
    expect not colleague.is_visible("They walked away")

    (button, warning) = each(
      ("They walked away", "Crane comes off the grid and off your call-backs."),
      ("Close negotiation", "Crane comes off the grid. You can reopen it later."),
    )

    tab = office.joon.open_tab(page)
    tab.click(button)
    expect tab.texts(css("dialog h2, dialog hgroup p")) == ["Close this negotiation?", warning]
    tab.type("Reason (optional)", "No budget")
    tab.click("Close it")
    crane = look_up(office.joon, buyers.crane)
    expect crane.stage is :closed and not crane.needs_call_back and tab.count(css("dialog")) == 0
    expect newest_line(tab) == ["Joon closed it", "No budget"]
  })
}

test "a sale stops a closing once, whether it came before the dialog opened or behind it" {
  play(() => {
    (office, buyers) = lantern_book()
    revert(office.director, buyers.lantern)
    tab = office.joon.open_tab("/negotiations/{buyers.crane}")
    (button, is_behind) = (each("They walked away", "Close negotiation"), each(true, false))
    if is_behind { tab.click(button) }
    office.sell("Encre", [:english], [:comics])
    wait(5s)
    if not is_behind { tab.click(button) }
    tab.click("Close it")
    expect tab.has_text(css("dialog"), "changed")
      and look_up(office.joon, buyers.crane).stage is :ready
    tab.click("Close it")
    expect look_up(office.joon, buyers.crane).stage is :closed
  })
}

test "an agent takes one back from the signing desk, and its new buyer is due a call-back" {
  play(() => {
    (office, buyers) = lantern_book()
    tab = office.joon.open_tab("/negotiations/{buyers.crane}")
    tab.click("Take back")
    expect step(tab) == ["Negotiating"]
    expect newest_line(tab) == ["Joon took it off the signing desk"]
    expect office.director.open_tab("/").is_visible("No deal is waiting for you.")

    tab.click("Edit")
    tab.type("Buyer", "Encre")
    tab.type("Contact", "Aiko")
    tab.click("Save")
    expect newest_line(tab)
      == ["Joon changed the buyer from Crane to Encre and changed the contact"]
    expect tab.texts(css("h1, hgroup .badge")) == ["Encre", "Call back"]
  })
}
