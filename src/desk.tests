import calls { Edit }
import test_tabs { css }
import time
import server/scenarios { becomes_true, wait }
import ./main { play }
import ./office { asking, narrow, open_office, own_grid, revert, sign }
import ./progress
import ./season { full_office }

with scenarios, test_tabs

test "an agent's desk has just their own buyers, with the calls to make first" {
  play(() => {
    office = full_office()
    mina = office.mina.open_tab("/")
    expect mina.texts(css("#call-backs .buyer")) == ["Paper Crane Media", "Siam Sound"]
    expect mina.texts(css("#call-backs .script")) == [
      "Already sold audio in Japanese and Thai Propose comics and audio in English; comics in Japanese and Thai",
      "Already sold audio in Thai Tell them Nothing that they asked for is left.",
    ]

    expect mina.texts(css("#in-talks .buyer"))
      == ["Tidewater Press", "Éditions Encre", "Nusa Komik"]
    expect mina.texts(css("nav .badge")) == ["2"] and not mina.is_visible(css("#to-sign"))

    joon = office.joon.open_tab("/")
    expect joon.is_visible("No sale has changed what any of your buyers can have.")
    expect joon.texts(css("#in-talks .buyer")) == ["Nordlicht Verlag", "Inkwell Toons"]
    expect joon.count(css("nav .badge")) == 0
    theirs = office.joon.send(Server.desk.contents())
    expect theirs.to_sign.is_empty() and theirs.team_call_backs.is_empty()
  })
}

test "a director's desk has what can be signed, and the calls that agents owe" {
  play(() => {
    office = full_office()
    _ = office.ready(office.joon, asking("Too Late", [:italian], [:comics, :audio]))
    office.sell("Quick", [:italian], [:audio])
    _ = office.record(office.director, asking("Her Own", [:italian], [:translation, :audio]))

    // This wants the same cells as Nusa Komik, but of another novel.
    _ = office.record(office.joon, asking("Elsewhere", [:indonesian], [:comics]))

    tab = office.director.open_tab("/")
    expect tab.texts(css("#call-backs .buyer")) == ["Her Own"]
    expect tab.texts(css("#to-sign .buyer")) == ["Inkwell Toons", "Nusa Komik"]
    expect tab.texts(css("#to-sign .number")) == ["$61,000", "$6,500"]
    expect tab.texts(css("#to-sign .warning"))
      == ["· takes rights from Paper Crane Media and Éditions Encre"]
    expect tab.texts(css("#team .buyer")) == ["Paper Crane Media", "Siam Sound", "Too Late"]
    expect tab.texts(css("nav .badge")) == ["3"]
  })
}

test "a director is told that no colleague owes a call just when none does, whatever she owes" {
  play(() => {
    office = open_office()
    (is_hers_due, is_joons_due) = (each(true, false), each(false, true))
    formats = [rights.Format.translation, :audio]
    if is_hers_due {
      _ = office.record(office.director, asking("Her Own", [:italian], formats))
    }

    if is_joons_due {
      _ = office.record(office.joon, asking("Encre", [:italian], formats))
    }

    office.sell("Lantern", [:italian], [:audio])

    tab = office.director.open_tab("/")
    expect tab.texts(css("#call-backs .buyer")).has("Her Own") == is_hers_due
    expect tab.texts(css("#team .empty, #team .buyer"))
      == [if is_joons_due { "Encre" } else { "No colleague owes a call." }]
  })
}

test "a ready deal names its first five rivals, and says if there are others" {
  play(() => {
    office = open_office()
    (count, own_place) = (each(5, 6, 9), each(0, 4))
    for at in 0..count {
      if at == own_place {
        _ = office.ready(office.mina, asking("Lantern", [:thai], [:comics, :audio]))
      }

      _ = office.record(
        office.joon,
        asking("B{at}", [:thai], [if at == 1 { :comics } else { :audio }]),
      )
    }

    ending = if count == 5 { "B3 and B4" } else { "B3, B4 and others" }
    expect office.director.open_tab("/").texts(css("#to-sign .warning"))
      == ["· takes rights from B0, B1, B2, {ending}"]
  })
}

// Each negotiation is for one of two novels, and wants some of three rights.
type Wish = Int where 1 <= it <= 7

test "a desk's shortcut finds the rivals that a full search does" (wishes: [(Bool, Wish); 20]) {
  cells = rights.block([:thai], rights.Format.all)
  var open = List<Summary>()
  for at, (is_first_novel, wish) in wishes {
    wanted = [0, 1, 2].filter(bit => (wish >> bit) & 1 == 1).map(bit => cells[bit])
    open.push(Summary {
      id: "{at}",
      novel_id: "{is_first_novel}",
      novel_title: "",
      korean_title: "",
      author: "",
      buyer: "Buyer {at}",
      agent: "",
      is_mine: false,
      stage: :ready,
      requested: wanted,
      proposal: wanted,
      on_table: wanted,
      needs_call_back: false,
      renews: none,
      is_ending_soon: false,
      signed_at: none,
      days: none,
      is_last_day_changed: false,
      status: none,
      would_start: time.date(Moment.epoch()),
      signed_as: none,
      terms: none,
    })
  }

  for deal in sort_work(open, true).to_sign {
    rivals = deal.summary.rivals(open).map(rival => rival.buyer)
    expect deal.rivals == rivals[..min(5, rivals.size)]
    expect deal.has_more_rivals == (rivals.size > 5)
  }
}

test "a call-back arrives on an open desk, and leaves it once it's made" {
  play(() => {
    office = open_office()
    _ = office.record(office.joon, asking("Paper Crane", [:thai], [:comics, :audio]))
    tab = office.joon.open_tab("/")
    office.sell("Lantern", [:thai], [:audio])
    expect becomes_true(
      5s,
      () => tab.texts(css("#call-backs tbody tr")) == ["Thai – Available Lost"],
    )
    wait(2s)
    tab.click("They'll carry on")
    tab.click("Save proposal")
    expect tab.count(css("#call-backs li")) == 0
    expect tab.texts(css("#in-talks .sentence")) == ["comics in Thai"]
  })
}

test "a call-back card calls a right contested just as its negotiation's page does" {
  play(() => {
    office = open_office()
    crane = office.record(office.joon, asking("Crane", [:english, :thai], [:comics, :audio]))
    lantern = office.ready(office.mina, asking("Lantern", [:thai], [:comics, :audio]))
    sign(office.director, lantern)
    narrow(office.joon, crane)
    revert(office.director, lantern)
    _ = office.record(office.mina, asking("Inkwell", [:english, :thai], [:comics]))

    expected: List<Text> = ["English – Contested Available", "Thai – Contested Back again"]
    expect office.joon.open_tab("/").texts(css("#call-backs tbody tr")) == expected
    expect own_grid(office.joon.open_tab("/negotiations/{crane}")) == expected
  })
}

test "a follow-up becomes overdue at midnight in Seoul" {
  play(() => {
    tab = full_office().mina.open_tab("/")
    expect tab.texts(css(".follow-up")) == ["Follow up today"]
    wait(4h + 5m)
    expect becomes_true(2m, () => tab.texts(css(".follow-up")) == ["Follow-up was due yesterday"])
  })
}

test "the soonest follow-up comes first, and those without one last" {
  play(() => {
    office = open_office()
    for (buyer, day) in [("Never", ""), ("Later", "2027-03-04"), ("Sooner", "2027-03-02")] {
      id = office.record(office.mina, asking(buyer, [:thai], [:audio]))
      _ = office.mina.send(Server.progress.set_follow_up(id, Edit.of(none, time.Date.parse(day))))
    }

    tab = office.mina.open_tab("/")
    expect tab.texts(css("#in-talks .buyer")) == ["Sooner", "Later", "Never"]
    expect tab.texts(css(".follow-up")) == ["Follow up tomorrow", "Follow up in 3 days"]
  })
}
