// A negotiation's term, and the days that a deal is signed for.
import test_tabs { css }
import server/scenarios
import ./main { play }
import ./negotiations { Interest }
import ./office { asking, events, look_up, narrow, open_office, sign }

with scenarios, test_tabs

test "a term is 1 to 360 whole months, or blank" {
  play(() => {
    office = open_office()
    tab = office.mina.open_tab("/novels/{office.novel_id}/interest")
    tab.type("Buyer", "Lantern")
    tab.click("Thai audio")
    for typed in ["0", "361", "1.5"] {
      tab.type("Term (months)", typed)
      tab.click("Record interest")
      expect tab.is_visible(
        if typed == "1.5" { "Enter a whole number." } else { "Enter whole months, from 1 to 360." }
      )

      requested = `[{"language": "thai", "format": "audio"}]`
      interest = `{"buyer": "Encre", "months": ` + typed + `, "requested": ` + requested + "}"
      body = `{"novel_id": "` + office.novel_id + `", "interest": ` + interest + "}"
      reply = office.mina.post("/_calls/negotiations/record", body)
      expect reply.status() == 400 and reply.contains("months")
    }

    (typed, months) = each(("1", some(1)), ("360", some(360)), ("", none))
    tab.type("Term (months)", typed)
    tab.click("Record interest")
    expect office.mina.send(Server.negotiations.list()).map(it => it.terms?.months) == [months]
  })
}

test "a change of term takes it off the desk, is in its history, and is hidden from a colleague" {
  play(() => {
    office = open_office()
    id = office.ready(office.mina, Interest { ..asking("Lantern", [:thai], [:audio]), months: 60 })
    tab = office.mina.open_tab("/negotiations/{id}/edit")
    expect tab.value("Term (months)") == "60"
    tab.type("Term (months)", "36")
    tab.click("Save")
    expect tab.texts(css(".terms > div")).has("Term 36 months")
    expect look_up(office.mina, id).stage is :negotiating
    expect events(office.mina, id)[0]
      == "Mina changed the offer to $10,000 advance, 36-month term and took it off the signing desk"
    expect office.joon.open_tab("/negotiations/{id}").texts(css(".terms > div")) == ["Agent Mina"]
  })
}

test "a call-back keeps the term" {
  play(() => {
    office = open_office()
    interest = Interest { ..asking("Crane", [:thai], [:comics, :audio]), months: 24 }
    id = office.record(office.joon, interest)
    office.sell("Lantern", [:thai], [:audio])
    narrow(office.joon, id)
    expect look_up(office.joon, id).terms?.months == 24
    expect events(office.joon, id)[0]
      == "Joon called back and proposed comics in Thai ($5,000 advance, 24-month term)"
  })
}

test "a deal starts on the day in Seoul that it's signed, and everyone then sees its days" {
  play(() => {
    var office = open_office()
    id = office.ready(office.mina, Interest { ..asking("Lantern", [:thai], [:audio]), months: 60 })
    office.skip_to("2027-03-15 00:30")  // It's 15:30 on March 14 in UTC.
    sign(office.director, id)
    expect office.joon.open_tab("/negotiations/{id}").texts(css(".terms > div"))
      == ["Agent Mina", "Signed Mar 15, 2027", "Starts Mar 15, 2027", "Ends Mar 14, 2032"]
  })
}
