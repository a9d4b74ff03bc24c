// A negotiation's term, and the days that a deal is signed for.
import test_tabs { css }
import time
import server/scenarios { wait }
import ./deals
import ./main { play }
import ./negotiations { Interest }
import ./office { asking, events, look_up, narrow, open_office, set_clock, sign, signing }
import ../share/inputs

with scenarios, test_tabs

test "a term is 1 to 360 whole months, or blank" {
  play(() => {
    office = open_office()
    tab = office.mina.open_tab("/novels/{office.novel_id}/interest")
    tab.type("Buyer", "Lantern")
    tab.click("Thai audio")
    for typed in ["0", "361", "1.5"] {
      tab.type("Term (months)", typed)
      tab.click("Record interest")
      expect tab.is_visible(
        if typed == "1.5" { "Enter a whole number." } else { "Enter whole months, from 1 to 360." }
      )

      requested = `[{"language": "thai", "format": "audio"}]`
      interest = `{"buyer": "Encre", "months": ` + typed + `, "requested": ` + requested + "}"
      body = `{"novel_id": "` + office.novel_id + `", "interest": ` + interest + "}"
      reply = office.mina.post("/_calls/negotiations/record", body)
      expect reply.status() == 400 and reply.contains("months")
    }

    (typed, months) = each(("1", some(1)), ("360", some(360)), ("", none))
    tab.type("Term (months)", typed)
    tab.click("Record interest")
    expect office.mina.send(Server.negotiations.list()).map(it => it.terms?.months) == [months]
  })
}

test "a change of term takes it off the desk, is in its history, and is hidden from a colleague" {
  play(() => {
    office = open_office()
    id = office.ready(office.mina, Interest { ..asking("Lantern", [:thai], [:audio]), months: 60 })
    tab = office.mina.open_tab("/negotiations/{id}/edit")
    expect tab.value("Term (months)") == "60"
    tab.type("Term (months)", "36")
    tab.click("Save")
    expect tab.texts(css(".terms > div")).has("Term 36 months")
    expect look_up(office.mina, id).stage is :negotiating
    expect events(office.mina, id)[0]
      == "Mina changed the offer to $10,000 advance, 36-month term and took it off the signing desk"
    expect office.joon.open_tab("/negotiations/{id}").texts(css(".terms > div")) == ["Agent Mina"]
  })
}

test "a call-back keeps the term" {
  play(() => {
    office = open_office()
    interest = Interest { ..asking("Crane", [:thai], [:comics, :audio]), months: 24 }
    id = office.record(office.joon, interest)
    office.sell("Lantern", [:thai], [:audio])
    narrow(office.joon, id)
    expect look_up(office.joon, id).terms?.months == 24
    expect events(office.joon, id)[0]
      == "Joon called back and proposed comics in Thai ($5,000 advance, 24-month term)"
  })
}

test "a deal starts on the day in Seoul that it's signed, and everyone then sees its days" {
  play(() => {
    var office = open_office()
    id = office.ready(office.mina, Interest { ..asking("Lantern", [:thai], [:audio]), months: 60 })
    office.skip_to("2027-03-15 00:30")  // It's 15:30 on March 14 in UTC.
    sign(office.director, id)
    expect office.joon.open_tab("/negotiations/{id}").texts(css(".terms > div"))
      == ["Agent Mina", "Signed Mar 15, 2027", "Starts Mar 15, 2027", "Ends Mar 14, 2032"]
  })
}

test "a signing that crosses midnight is refused once, unless it has no end" {
  play(() => {
    var office = open_office()
    months: inputs.Months? = each(some(36), none)
    id = office.ready(office.mina, Interest { ..asking("Lantern", [:thai], [:audio]), months })
    office.skip_to("2027-03-09 23:59")
    stale = Server.deals.sign(signing(office.director, id))
    set_clock("2027-03-10 00:01")
    if months is none {
      office.director.send(stale)
    } else {
      expect office.director.send(stale) fails e and e.code == "changed_elsewhere"
      sign(office.director, id)
    }

    days = look_up(office.joon, id).days else panic("it's signed")
    expect "{days.first}" == "2027-03-10"
    expect days.last == if months is none { none } else { time.Date.parse("2030-03-09") }
  })
}

test "a director sees both days before signing, and doesn't sign for others" {
  play(() => {
    var office = open_office()
    id = office.ready(office.mina, Interest { ..asking("Lantern", [:thai], [:audio]), months: 36 })
    office.skip_to("2027-03-09 23:59")
    expect office.joon.open_tab("/negotiations/{id}").texts(css(".terms > div")) == ["Agent Mina"]
    tab = office.director.open_tab("/negotiations/{id}")
    expect tab.texts(css(".if-signed dd")) == ["Mar 9, 2027 to Mar 8, 2030"]
    tab.click("Sign the deal")
    expect tab.has_text(css("dialog"), "36-month term. Mar 9, 2027 to Mar 8, 2030.")

    wait(2m)
    tab.click("Sign")
    expect look_up(office.mina, id).stage is :ready
    expect tab.texts(css(".if-signed dd")) == ["Mar 10, 2027 to Mar 9, 2030"]
    wait(1s)
    tab.click("Sign the deal")
    expect tab.has_text(css("dialog"), "Mar 10, 2027 to Mar 9, 2030.")
    tab.click("Sign")
    expect tab.texts(css(".starts, .ends")) == ["Starts Mar 10, 2027", "Ends Mar 9, 2030"]
  })
}
