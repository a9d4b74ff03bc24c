import calls { Edit }
import test_tabs { css }
import time
import server/scenarios { becomes_true, wait }
import ./main { play }
import ./office { asking, open_office }
import ./progress
import ./season { full_office }

with scenarios, test_tabs

test "an agent's desk has just their own buyers, with the calls to make first" {
  play(() => {
    office = full_office()
    mina = office.mina.open_tab("/")
    expect mina.texts(css("#call-backs .buyer")) == ["Paper Crane Media", "Siam Sound"]
    expect mina.texts(css("#call-backs .script")) == [
      "Sold to another buyer audio in Japanese and Thai Propose comics and audio in English; comics in Japanese and Thai",
      "Sold to another buyer audio in Thai Tell them Nothing that they asked for is left.",
    ]

    expect mina.texts(css("#in-talks .buyer"))
      == ["Tidewater Press", "Éditions Encre", "Nusa Komik"]
    expect mina.texts(css("nav .badge")) == ["2"] and not mina.is_visible(css("#to-sign"))

    joon = office.joon.open_tab("/")
    expect joon.is_visible("No sale has changed what any of your buyers can have.")
    expect joon.texts(css("#in-talks .buyer")) == ["Nordlicht Verlag", "Inkwell Toons"]
    expect joon.count(css("nav .badge")) == 0
    theirs = office.joon.send(Server.desk.contents())
    expect theirs.to_sign.is_empty() and theirs.team_call_backs.is_empty()
  })
}

test "a director's desk has what can be signed, and the calls that agents owe" {
  play(() => {
    office = full_office()
    _ = office.ready(office.joon, asking("Too Late", [:italian], [:comics, :audio]))
    office.sell("Quick", [:italian], [:audio])
    _ = office.record(office.director, asking("Her Own", [:italian], [:translation, :audio]))

    // This wants the same cells as Nusa Komik, but of another novel.
    _ = office.record(office.joon, asking("Elsewhere", [:indonesian], [:comics]))

    tab = office.director.open_tab("/")
    expect tab.texts(css("#call-backs .buyer")) == ["Her Own"]
    expect tab.texts(css("#to-sign .buyer")) == ["Inkwell Toons", "Nusa Komik"]
    expect tab.texts(css("#to-sign .number")) == ["$61,000", "$6,500"]
    expect tab.texts(css("#to-sign .warning"))
      == ["· takes rights from Paper Crane Media and Éditions Encre"]
    expect tab.texts(css("#team .buyer")) == ["Paper Crane Media", "Siam Sound", "Too Late"]
    expect tab.texts(css("nav .badge")) == ["3"]
  })
}

test "a call-back arrives on an open desk, and leaves it once it's made" {
  play(() => {
    office = open_office()
    _ = office.record(office.joon, asking("Paper Crane", [:thai], [:comics, :audio]))
    tab = office.joon.open_tab("/")
    office.sell("Lantern", [:thai], [:audio])
    expect becomes_true(
      5s,
      () => tab.texts(css("#call-backs tbody tr")) == ["Thai – Available Lost"],
    )
    wait(2s)
    tab.click("They'll carry on")
    tab.click("Save proposal")
    expect tab.count(css("#call-backs li")) == 0
    expect tab.texts(css("#in-talks .sentence")) == ["comics in Thai"]
  })
}

test "a follow-up becomes overdue at midnight in Seoul" {
  play(() => {
    tab = full_office().mina.open_tab("/")
    expect tab.texts(css(".follow-up")) == ["Follow up today"]
    wait(4h + 5m)
    expect becomes_true(2m, () => tab.texts(css(".follow-up")) == ["Follow-up was due yesterday"])
  })
}

test "the soonest follow-up comes first, and those without one last" {
  play(() => {
    office = open_office()
    for (buyer, day) in [("Never", ""), ("Later", "2027-03-04"), ("Sooner", "2027-03-02")] {
      id = office.record(office.mina, asking(buyer, [:thai], [:audio]))
      _ = office.mina.send(Server.progress.set_follow_up(id, Edit.of(none, time.Date.parse(day))))
    }

    tab = office.mina.open_tab("/")
    expect tab.texts(css("#in-talks .buyer")) == ["Sooner", "Later", "Never"]
    expect tab.texts(css(".follow-up")) == ["Follow up tomorrow", "Follow up in 3 days"]
  })
}
