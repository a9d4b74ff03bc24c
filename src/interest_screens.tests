import test_tabs { BrowserTab, css }
import server/scenarios { wait }
import ./account { sign_in_by_form }
import ./main { play }
import ./office { asking, look_up, open_office, sign }

with scenarios, test_tabs

fn outlook(tab: BrowserTab) -> List<Text> { tab.texts(css(".outlook > div")) }

test "an agent picks languages and formats, and is told what's sold and who else wants them" {
  play(() => {
    office = open_office()
    office.sell("Lantern", [:thai], [:audio])
    _ = office.record(office.mina, asking("Inkwell", [:english], [:comics]))
    tab = office.joon.open_tab("/novels/{office.novel_id}")
    tab.click("Record interest")
    for control in ["English", "Translation", "Thai", "French translation"] { tab.click(control) }
    expect outlook(tab) == [
      "On the table comics and audio in English; comics in Thai; translation in French",
      "Others want comics in English",
      "Already sold audio in Thai",
    ]

    tab.type("Buyer", "Paper Crane")
    tab.type("Advance (USD)", "12000")
    tab.type("Royalty (%)", "7.5")
    tab.click("Record interest")
    saved = copy office.board().negotiations[2]
    expect tab.address() == "/negotiations/{saved.id}" and saved.needs_call_back
    expect saved.requested.map(right => right.label())
      == ["English comics", "English audio", "Thai comics", "Thai audio", "French translation"]
    expect saved.terms?.advance == 12_000 and saved.terms?.royalty == 7.5
  })
}

test "each mistake is explained, and a known buyer is suggested" {
  play(() => {
    office = open_office()
    office.sell("Lantern Audio", [:thai], [:audio])
    tab = office.joon.open_tab("/novels/{office.novel_id}/interest")
    tab.type("Advance (USD)", "-5")
    tab.click("Record interest")
    expect tab.is_visible("Enter a name of up to 120 characters.")
    expect tab.is_visible("Enter whole dollars, up to a billion.")

    tab.type("Advance (USD)", "")
    tab.type("Buyer", "lant")
    tab.click(test_tabs.role(:option, name: "Lantern Audio"))
    expect tab.value("Buyer") == "Lantern Audio"
    tab.click("Record interest")
    expect tab.is_visible("Choose at least one language and format.")
    tab.click("Thai audio")
    tab.click("Record interest")
    expect tab.is_visible("All of those rights have been sold.")
  })
}

test "interest is recorded once, whatever the network does" {
  play(() => {
    office = open_office()
    tab = office.joon.open_tab("/novels/{office.novel_id}/interest")
    tab.type("Buyer", "Paper Crane")
    tab.click("Audio")
    tab.set_network(each(:lost_request(1), :lost_reply(1), :repeat(5s)))
    tab.click("Record interest")
    wait(45s)
    expect office.board().negotiations.map(it => it.describe_rights())
      == ["audio in every language"]
    expect tab.address().starts_with("/negotiations/")
  })
}

test "an agent edits their own negotiation, and is refused a colleague's" {
  play(() => {
    office = open_office()
    id = office.record(office.mina, asking("Inkwell", [:english, :thai], [:comics]))
    tab = office.mina.open_tab("/negotiations/{id}/edit")
    expect outlook(tab) == ["On the table comics in English and Thai"]
    tab.click("Thai")
    tab.click("Audio")
    tab.click("Save")
    expect look_up(office.mina, id).describe_rights() == "comics and audio in English"

    expect office.joon.open_tab("/negotiations/{id}/edit")
      .is_visible("This is another agent's negotiation, so you can't change it.")
  })
}

test "an edit doesn't undo one that was made on another device" {
  play(() => {
    office = open_office()
    id = office.record(office.mina, asking("Inkwell", [:english], [:comics]))
    editor = "/negotiations/{id}/edit"
    (laptop, phone) = (office.mina.open_tab(editor), office.mina.open_tab(editor, browser: "phone"))
    laptop.click("Thai")
    phone.click("French")
    laptop.click("Save")
    phone.click("Save")
    expect look_up(office.mina, id).describe_rights() == "comics in English and Thai"

    phone.click("Keep mine")
    phone.click("Save")
    expect look_up(office.mina, id).describe_rights() == "comics in English and French"
  })
}

test "a request that's half filled in is still there after a reload" {
  play(() => {
    office = open_office()
    tab = office.joon.open_tab("/novels/{office.novel_id}/interest")
    tab.type("Buyer", "Paper Crane")
    for control in ["Thai", "French audio"] { tab.click(control) }
    wait(3s)
    tab.reload()
    expect outlook(tab) == ["On the table translation, comics and audio in Thai; audio in French"]
    expect tab.value("Buyer") == "Paper Crane"
  })
}

test "a draft lasts until it's saved or canceled, or its agent signs out" {
  play(() => {
    office = open_office()
    id = office.record(office.joon, asking("Inkwell", [:english], [:comics]))
    address = if each(true, false) {
      "/novels/{office.novel_id}/interest"
    } else {
      "/negotiations/{id}/edit"
    }

    tab = office.joon.open_tab(address)
    tab.type("Buyer", "Paper Crane")
    tab.click("French audio")
    tab.click("Desk")
    tab.visit(address)
    expect tab.value("Buyer") == "Paper Crane" and tab.is_checked("French audio")

    ending = each("save", "cancel", "sign out")
    match ending {
      "save" => tab.click(css("footer .primary"))
      "cancel" => tab.click("Cancel")
      else => {
        tab.click("Your menu")
        tab.click("Sign out")
        sign_in_by_form(tab, "joon", "a-password")
      }
    }

    tab.visit(address)
    is_saved_edit = ending == "save" and address.ends_with("/edit")
    expect tab.is_checked("French audio") == is_saved_edit
    expect (tab.value("Buyer") == "Paper Crane") == is_saved_edit
  })
}

test "an edit that's overtaken by a signing can still be read" {
  play(() => {
    office = open_office()
    id = office.ready(office.mina, asking("Lantern", [:thai], [:audio]))
    tab = office.mina.open_tab("/negotiations/{id}/edit")
    tab.type("Contact", "Ploy, in Bangkok")
    sign(office.director, id)
    wait(5s)
    expect tab.screen().contains("has been signed") and tab.screen().contains("Ploy, in Bangkok")
  })
}
