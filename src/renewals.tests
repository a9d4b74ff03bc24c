// Renewing a deal, from the book in which Lantern has a deal.
import calls
import tasks
import server/scenarios
import ../share/market { Market }
import ./deals
import ./main { play }
import ./negotiations { Interest }
import ./office {
  Office, add_novel, asking, edit_interest, english_comics, events, japanese_audio, july_book,
  lantern_book, look_up, market_of, move_to, narrow, ready_renewal, renew, revert, set_clock, sign,
  signing, standing, thai_audio,
}

with scenarios

fn days_of(office: Office, id: Str) -> Text {
  days = look_up(office.joon, id).days else return "unsigned"
  "{days.first} to {days.last.map(day => "{day}") else "no end"}"
}

test "a renewal has its deal's buyer, contact and rights, and belongs to whoever opened it" {
  play(() => {
    (office, buyers) = july_book()
    expect renew(office.joon, buyers.lantern) fails e and e.kind is :forbidden
    (opener, name) = each((copy office.mina, "Mina"), (copy office.director, "Rights director"))
    id = renew(opener, buyers.lantern)
    expect opener.send(Server.negotiations.interest(id))
      == Interest { buyer: "Lantern", contact: "Ploy", requested: [japanese_audio, thai_audio] }
    renewal = look_up(opener, id)
    expect renewal.stage is :inquiry
      and renewal.renews == buyers.lantern
      and not renewal.needs_call_back
    expect events(opener, id)
      == ["{name} opened it to renew the deal for audio in Japanese and Thai"]

    expect renew(office.mina, buyers.lantern) fails e
      and e.message.contains("already has a renewal")
    expect edit_interest(opener, id, it => Interest {
      ..it,
      requested: [english_comics, thai_audio],
    }) fails e and e.message.contains("not comics in English")

    expect edit_interest(opener, id, it => Interest { ..it, buyer: "Crane" }) fails e
      and e.field == "buyer"
    edit_interest(opener, id, it => Interest { ..it, buyer: "LANTERN" })
    expect look_up(office.joon, buyers.crane).on_table == [english_comics]
  })
}

test "only a deal that's in force and has an end can be renewed" {
  play(() => {
    var (office, buyers) = lantern_book()
    expect renew(office.joon, buyers.crane) fails e and e.message.contains("isn't a deal")
    sign(office.director, buyers.crane)
    expect renew(office.joon, buyers.crane) fails e and e.message.contains("has no end")
    if each(true, false) {
      revert(office.director, buyers.lantern)
      expect renew(office.mina, buyers.lantern) fails e and e.message.contains("isn't a deal")
    } else {
      office.skip_to("2027-09-01 00:00")
      expect renew(office.mina, buyers.lantern) fails e and e.message.contains("has expired")
    }
  })
}

test "a buyer doesn't bid against itself by renewing" {
  play(() => {
    (office, buyers) = lantern_book()
    _ = office.record(office.joon, asking("Lantern", [:thai], [:comics, :audio]))
    expect renew(office.mina, buyers.lantern) fails e
      and e.message.contains("Joon is already talking")
  })
}

test "a closed renewal makes way for another, and can be reopened if there's none" {
  play(() => {
    (office, buyers, first) = ready_renewal()
    move_to(office.mina, first, :closed)
    second = renew(office.mina, buyers.lantern)
    expect move_to(office.mina, first, :inquiry) fails e
      and e.message.contains("already has a renewal")
    move_to(office.mina, second, :closed)
    move_to(office.mina, first, :ready)
    sign(office.director, first)
    expect move_to(office.mina, second, :inquiry) fails e
      and e.message.contains("already has a renewal")
  })
}

test "a renewed right is never free, and one that's left out comes back as the renewal starts" {
  play(() => {
    var (office, buyers, id) = ready_renewal()
    edit_interest(office.mina, id, it => Interest { ..it, requested: [thai_audio] })
    move_to(office.mina, id, :ready)
    set_clock("2027-07-10 10:00")
    sign(office.director, id)
    expect look_up(office.joon, id).status == :upcoming
    expect days_of(office, id) == "2027-09-01 to 2028-08-31"

    office.skip_to("2027-08-31 23:59")
    expect market_of(office).sold == [japanese_audio, thai_audio]
    expect renew(office.mina, id) fails e and e.message.contains("until it has started")
    set_clock("2027-09-01 00:00")
    expect market_of(office)
      == Market { sold: [thai_audio], contested: [], wanted: [english_comics] }
    expect look_up(office.joon, id).status == :in_force
      and look_up(office.joon, id).renews == buyers.lantern
    expect not look_up(office.joon, buyers.crane).needs_call_back
    _ = renew(office.mina, id)
  })
}

test "a deal can't be reverted until its upcoming renewal is, and can then be renewed again" {
  play(() => {
    (office, buyers, id) = ready_renewal()
    sign(office.director, id)
    set_clock("2027-07-20 10:00")
    expect revert(office.director, buyers.lantern) fails e
      and e.message.contains("upcoming renewal")
    heard = events(office.joon, buyers.crane)
    revert(office.director, id)
    expect days_of(office, buyers.lantern) == "2027-03-01 to 2027-08-31"
    expect market_of(office).sold == [japanese_audio, thai_audio]
      and events(office.joon, buyers.crane) == heard
    _ = renew(office.mina, buyers.lantern)
  })
}

test "an upcoming renewal reserves the titles that it's signed under" {
  play(() => {
    (office, _, id) = ready_renewal()
    office.retitle("Winter Court")
    sign(office.director, id)
    office.retitle("Spring Court")
    expect add_novel(office.director, "Winter Court") fails e and e.message.contains("Spring Court")
    revert(office.director, id)
    _ = add_novel(office.director, "Winter Court")
  })
}

test "a renewal that's unsigned when its deal ends stays ready, and starts as it's signed" {
  play(() => {
    var (office, buyers, id) = ready_renewal()
    stale = Server.deals.sign(signing(office.director, id))
    if each(true, false) {
      revert(office.director, buyers.lantern)
    } else {
      office.skip_to("2027-09-01 00:00")
    }

    lapsed = look_up(office.mina, id)
    expect lapsed.stage is :ready and lapsed.renews is none and not lapsed.needs_call_back
    expect market_of(office).contested == [thai_audio]
    expect office.director.send(stale) fails e and e.code == "changed_elsewhere"

    office.skip_to("2027-09-02 10:00")
    sign(office.director, id)
    expect days_of(office, id) == "2027-09-02 to 2028-09-01"
      and look_up(office.joon, id).renews is none
  })
}

test "a lapsed renewal can lose a right to a rival, and can ask for anything" {
  play(() => {
    var (office, buyers, id) = ready_renewal()
    office.skip_to("2027-09-01 00:00")
    narrow(office.joon, buyers.crane)
    move_to(office.joon, buyers.crane, :ready)
    sign(office.director, buyers.crane)
    expect look_up(office.mina, id).needs_call_back
      and look_up(office.mina, id).on_table == [japanese_audio]
    edit_interest(office.mina, id, _ => asking("Encre", [:french], [:comics]))
  })
}

test "if a lapsed renewal and its rival are signed together, just one goes through" {
  play(() => {
    var (office, buyers, id) = ready_renewal()
    office.skip_to("2027-09-01 00:00")
    narrow(office.joon, buyers.crane)
    move_to(office.joon, buyers.crane, :ready)
    signings = [id, buyers.crane].map(it => Server.deals.sign(signing(office.director, it)))
    simulate(only: [], () => {
      replies = tasks.map_index(2, i => office.director.post_call(signings[i]))
      expect replies.count(reply => reply.status() == 200) == 1
      expect replies.count(reply => reply.contains("Another buyer has signed for audio in Thai"))
        == 1
    })
  })
}

test "of two renewals that are opened together, just one is" {
  play(() => {
    (office, buyers) = lantern_book()
    openers = [copy office.mina, copy office.director]
    simulate(only: [], () => {
      replies = tasks.map_index(2, i => openers[i].post_call(Server.renewals.open(buyers.lantern)))
      expect replies.count(reply => reply.status() == 200) == 1
      expect replies.count(reply => reply.contains("already has a renewal")) == 1
    })
  })
}

test "if a renewal is signed as its deal is reverted, just one goes through" {
  play(() => {
    (office, buyers, id) = ready_renewal()
    decisions = [
      Server.deals.sign(signing(office.director, id)),
      Server.deals.revert(standing(office.director, buyers.lantern), "Unpaid."),
    ]

    simulate(only: [], () => {
      replies = tasks.map_index(2, i => office.director.post_call(decisions[i]))
      expect replies.count(reply => reply.status() == 200) == 1
      expect replies.all(reply => reply.status() < 500)
    })
  })
}

test "a clock that's set back doesn't let a renewal take what was sold meanwhile, or change its buyer" {
  play(() => {
    var (office, buyers, id) = ready_renewal()
    office.skip_to("2027-09-01 00:00")
    is_sold = each(true, false)
    if is_sold {
      office.sell("Encre", [:thai], [:audio])
    } else {
      edit_interest(office.mina, id, it => Interest { ..it, buyer: "Encre" })
      move_to(office.mina, id, :ready)
    }

    office.skip_to("2027-08-31 23:00")
    expect look_up(office.mina, id).renews == buyers.lantern
    expect sign(office.director, id) fails e
      and e.message.contains(if is_sold { "Another buyer has signed" } else { "keeps its buyer" })
  })
}

test "a renewal with no end is refused once if it's no longer to start when the director saw" {
  play(() => {
    (office, buyers) = lantern_book()
    move_to(office.joon, buyers.crane, :closed)
    id = renew(office.mina, buyers.lantern)
    edit_interest(office.mina, id, it => Interest { ..it, advance: 0 })
    move_to(office.mina, id, :ready)
    stale = Server.deals.sign(signing(office.director, id))
    if each(true, false) {
      office.director.send(stale)
      expect days_of(office, id) == "2027-09-01 to no end"
    } else {
      revert(office.director, buyers.lantern)
      expect office.director.send(stale) fails e and e.code == "changed_elsewhere"
    }
  })
}
