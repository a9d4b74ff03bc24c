// Changing a deal's last day, from the book in which Lantern has a deal.
import calls
import tasks
import server/scenarios { kill, start }
import ../share/market
import ../share/stages
import ./deals
import ./main { play }
import ./negotiations { Interest }
import ./novels
import ./office {
  Office, add_novel, asking, date, edit_interest, end_on, ending, ending_soon, english_comics,
  events, japanese_audio, july_book, lantern_book, look_up, market_of, moment, move_to, narrow,
  ready_renewal, renew, revert, set_clock, sign, signing, thai_audio,
}
import ./old_book { OldBook }
import ./people { invited }
import ./renewals
import ./summarize

with scenarios

fn last_day(office: Office, id: Str) -> Text {
  look_up(office.joon, id).days?.last.map(day => "{day}") else "none"
}

test "a later last day changes nothing else, and the warning and the expiry follow it" {
  play(() => {
    var (office, buyers) = july_book()
    (id, was) = (buyers.lantern, look_up(office.mina, buyers.lantern))
    (lines, rivals_lines) = (events(office.mina, id), events(office.joon, buyers.crane))
    expect ending_soon(office.mina) == [id]
    end_on(office.director, id, "2027-12-31")
    expect look_up(office.mina, id) == summaries.Summary {
      ..was,
      days: Span { first: date("2027-03-01"), last: date("2027-12-31") },
      is_last_day_changed: true,
      is_ending_soon: false,
    }

    expect events(office.mina, id)[1..] == lines
    line = office.mina.send(Server.history.of(id)).entries[0]
    expect (line.author, line.event, line.note)
      == ("Rights director", "changed the last day from 2027-08-31 to 2027-12-31", "Launch delayed")
    expect events(office.joon, buyers.crane) == rivals_lines

    kill()
    start([])
    office.skip_to("2027-10-01 23:59")
    expect ending_soon(office.mina).is_empty()
    set_clock("2027-10-02 00:00")
    expect ending_soon(office.mina) == [id] and ending_soon(office.director) == [id]
    office.skip_to("2027-12-31 23:59")
    expect market_of(office).sold == [japanese_audio, thai_audio]
    set_clock("2028-01-01 00:00")
    expect look_up(office.joon, id).status == :expired and market_of(office).sold.is_empty()
  })
}

test "a day that has passed expires a deal at once, and the signed day brings it back unchanged" {
  play(() => {
    (office, buyers) = july_book()
    (id, was) = (buyers.lantern, look_up(office.mina, buyers.lantern))
    end_on(office.director, id, "2027-07-01")
    expect look_up(office.joon, id).status == :in_force
    end_on(office.director, id, "2027-06-30")
    expect look_up(office.joon, id).status == :expired
    crane = look_up(office.joon, buyers.crane)
    expect crane.needs_call_back and crane.on_table == [english_comics, thai_audio]

    end_on(office.director, id, "2027-08-31")
    expect look_up(office.mina, id) == was
    expect events(office.mina, id)[..3] == [
      "Rights director changed the last day from 2027-06-30 to 2027-08-31",
      "Rights director changed the last day from 2027-07-01 to 2027-06-30",
      "Rights director changed the last day from 2027-08-31 to 2027-07-01",
    ]
  })
}

test "an expired deal is put back in force, and a rival is due a call only if they'd heard" {
  play(() => {
    var (office, buyers) = lantern_book()
    office.skip_to("2027-09-02 10:00")
    was_called = each(false, true)
    if was_called { narrow(office.joon, buyers.crane) }
    set_clock("2027-09-03 10:00")
    expect look_up(office.joon, buyers.lantern).status == :expired

    end_on(office.director, buyers.lantern, "2027-09-30")
    expect look_up(office.joon, buyers.lantern).status == :in_force
    expect ending_soon(office.mina) == [buyers.lantern]
    board = office.joon.send(Server.novels.board(office.novel_id)).negotiations
    for right in [thai_audio, japanese_audio] {
      expect market.sold_until(board, right) == date("2027-09-30")
    }

    crane = look_up(office.joon, buyers.crane)
    expect crane.needs_call_back == was_called and crane.on_table == [english_comics]
    expect (crane.stage is :ready) == (not was_called)
  })
}

test "only a director changes it, with a reason, to a day within 360 months, and only of a deal" {
  play(() => {
    (office, buyers) = july_book()
    (id, lines) = (buyers.lantern, events(office.mina, buyers.lantern))
    for agent in [copy office.mina, copy office.joon] {
      expect end_on(agent, id, "2027-12-31") fails e and e.kind is :forbidden
    }

    for (fields, missing) in [
      (`"last": "2027-12-31"`, "reason"),
      (`"last": "2027-12-31", "reason": " "`, "reason"),
      (`"last": "2027-12-31", "reason": "\u3164"`, "reason"),
      (`"reason": "Late"`, "last"),
      (`"last": null, "reason": "Late"`, "last"),
    ] {
      body = `{"seen": {"id": "` + id + `", "last": "2027-08-31"}, ` + fields + "}"
      reply = office.director.post("/_calls/last_days/change", body)
      expect reply.status() == 400 and reply.contains(missing)
    }

    for day in ["0001-01-01", "2027-02-28", "2057-03-01", "9999-12-31"] {
      expect end_on(office.director, id, day) fails e
        and e.message == "Choose a day from 2027-03-01 to 2057-02-28."
    }

    expect end_on(office.director, buyers.crane, "2027-12-31") fails e
      and e.message.contains("isn't a deal")
    end_on(office.director, id, "2027-08-31")
    expect events(office.mina, id) == lines and not look_up(office.joon, id).is_last_day_changed

    for day in ["2027-03-01", "2057-02-28"] {
      end_on(office.director, id, day)
      expect last_day(office, id) == day
    }

    revert(office.director, id)
    expect end_on(office.director, id, "2027-12-31") fails e and e.message.contains("isn't a deal")
  })
}

test "a change is refused once if the last day isn't the one that the director saw" {
  play(() => {
    (office, buyers) = july_book()
    (id, dana) = (buyers.lantern, invited("Dana", :director).0)
    day = each("2027-11-30", "2027-10-31")
    stale = Server.last_days.change(ending(dana, id), date(day), "More time")
    end_on(office.director, id, "2027-10-31")
    expect dana.send(stale) fails e and e.code == "changed_elsewhere"
    expect last_day(office, id) == "2027-10-31"
    end_on(dana, id, day)
    expect last_day(office, id) == day
  })
}

test "a deal can't reach a day on which another has one of its rights, even if that has expired" {
  play(() => {
    var (office, buyers) = lantern_book()
    sign(office.director, buyers.crane)  // It has other rights, so it's never in the way.
    office.skip_to("2027-09-10 10:00")
    encre = office.ready(office.joon, Interest { ..asking("Encre", [:thai], [:audio]), months: 1 })
    nusa = office.ready(office.joon, asking("Nusa", [:japanese], [:audio]))
    sign(office.director, nusa)
    set_clock("2027-09-20 10:00")
    sign(office.director, encre)
    office.skip_to(each("2027-09-20 11:00", "2028-01-01 10:00"))
    for day in ["2027-09-10", "2028-06-30"] {
      expect end_on(office.director, buyers.lantern, day) fails e
        and e.message
          == "Nusa has a deal for audio in Japanese from 2027-09-10, so choose an earlier day."
    }

    end_on(office.director, buyers.lantern, "2027-09-09")
    revert(office.director, nusa)
    expect end_on(office.director, buyers.lantern, "2027-09-20") fails e
      and e.message.starts_with("Encre has a deal for audio in Thai from 2027-09-20")
    end_on(office.director, buyers.lantern, "2027-09-19")
  })
}

test "a deal with a signed renewal keeps its last day, and the renewal's own can be changed" {
  play(() => {
    var (office, buyers, id) = ready_renewal()
    sign(office.director, id)
    expect end_on(office.director, id, "2027-08-31") fails e and e.message.contains("2027-09-01 to")
    end_on(office.director, id, "2027-09-01")
    expect look_up(office.joon, id).status == :upcoming and last_day(office, id) == "2027-09-01"

    for now in ["2027-07-01 11:00", "2027-09-01 10:00", "2027-09-02 10:00"] {
      office.skip_to(now)
      end_on(office.director, buyers.lantern, "2027-08-31")
      for day in ["2027-08-30", "2027-09-01"] {
        expect end_on(office.director, buyers.lantern, day) fails e
          and e.message.contains("has a signed renewal")
      }
    }

    end_on(office.director, id, "2027-12-31")
    revert(office.director, id)
    end_on(office.director, buyers.lantern, "2027-09-30")
  })
}

test "an open renewal follows its deal's new last day, and a signing for the old one is refused" {
  play(() => {
    (office, buyers, id) = ready_renewal()
    stale = Server.deals.sign(signing(office.director, id))
    end_on(office.director, buyers.lantern, "2027-09-30")
    expect office.director.send(stale) fails e and e.code == "changed_elsewhere"
    sign(office.director, id)
    expect look_up(office.joon, id).days
      == Span { first: date("2027-10-01"), last: date("2028-09-30") }
  })
}

test "a lapsed renewal follows its deal again once that's back in force" {
  play(() => {
    var (office, buyers, id) = ready_renewal()
    lines = events(office.mina, id)
    if each(true, false) {
      office.skip_to("2027-09-03 10:00")
    } else {
      end_on(office.director, buyers.lantern, "2027-06-30")
    }

    expect look_up(office.mina, id).renews is none
    end_on(office.director, buyers.lantern, "2027-09-30")
    expect look_up(office.mina, id).renews == buyers.lantern and events(office.mina, id) == lines
    expect renew(office.mina, buyers.lantern) fails e
      and e.message.contains("already has a renewal")
    sign(office.director, id)
    expect look_up(office.joon, id).days?.first == date("2027-10-01")
  })
}

test "a lapsed renewal that was given another buyer or other rights is unlinked" {
  play(() => {
    var (office, buyers, id) = ready_renewal()
    office.skip_to("2027-09-03 10:00")
    (buyer, requested) =
      each(("Encre", [thai_audio, japanese_audio]), ("Lantern", [thai_audio, english_comics]))
    edit_interest(office.mina, id, it => Interest { ..it, buyer, requested })
    stage = each(:ready, stages.Stage.closed)
    move_to(office.mina, id, stage)

    end_on(office.director, buyers.lantern, "2027-09-30")
    unlinked = look_up(office.mina, id)
    expect unlinked.renews is none
      and unlinked.stage == stage
      and not unlinked.on_table.has(thai_audio)
    expect unlinked.needs_call_back == (stage is :ready)
    expect events(office.mina, id)[0].ends_with("and left this an ordinary negotiation")
    expect sign(office.director, id) fails e and e.kind is :invalid
    if stage is :closed { _ = renew(office.mina, buyers.lantern) }
  })
}

test "of two renewals that were both opened while their deal was expired, no more than one follows it" {
  play(() => {
    var (office, buyers, first) = ready_renewal()
    edit_interest(office.mina, first, it => Interest { ..it, requested: [thai_audio] })
    move_to(office.mina, first, :closed)
    second = renew(office.mina, buyers.lantern)
    office.skip_to("2027-09-03 10:00")
    buyer = each("Lantern", "Encre")
    edit_interest(office.mina, second, it => Interest { ..it, buyer, requested: [japanese_audio] })

    move_to(office.mina, first, :inquiry)

    end_on(office.director, buyers.lantern, "2027-09-30")
    expect look_up(office.mina, second).renews is none
    expect (look_up(office.mina, first).renews == buyers.lantern) == (buyer == "Encre")
  })
}

test "a deal isn't put back in force while another entry has its titles, and then reserves them" {
  play(() => {
    var (office, buyers) = lantern_book()
    office.retitle("Winter Court")
    office.skip_to("2027-09-03 10:00")
    again = Office { ..office, novel_id: add_novel(office.director, "Zenith") }
    (title, korean_title) = each(("the ninth TOWER", ""), ("Zenith", "The Ninth Tower"))
    again.retitle(title, korean_title: korean_title)
    expect end_on(office.director, buyers.lantern, "2027-09-03") fails e
      and e.message.starts_with("Another entry, {title}, now has")
    end_on(office.director, buyers.lantern, "2027-09-02")

    again.retitle("Zenith")
    end_on(office.director, buyers.lantern, "2027-09-03")
    expect add_novel(office.director, "The Ninth Tower") fails e
      and e.message.contains("Winter Court")
  })
}

test "a deal can't reach a day on which another entry had sold its right under the same title" {
  play(() => {
    var (office, buyers) = lantern_book()
    office.retitle("Winter Court")
    office.skip_to("2027-09-03 10:00")
    (title, language) =
      (each("The Ninth Tower", "Moonlit Ledger"), each(:thai, rights.Language.french))
    office.novel_id = add_novel(office.director, title)
    office.sell("Encre", [language], [:audio])
    office.retitle("Zenith")

    end_on(office.director, buyers.lantern, "2027-09-02")
    if title == "The Ninth Tower" and language is :thai {
      expect end_on(office.director, buyers.lantern, "2027-09-03") fails e
        and e.message.contains(
          "from 2027-09-03, signed under the same title and now listed as Zenith"
        )
    } else {
      end_on(office.director, buyers.lantern, "2027-09-03")
    }
  })
}

test "of a change that races another change, a rival's signing or a renewal's, just one goes through" {
  play(() => {
    var (office, buyers, renewal) = ready_renewal()
    other = each("change", "rival", "renewal")
    if other == "rival" {
      office.skip_to("2027-09-01 00:00")
      narrow(office.joon, buyers.crane)
      move_to(office.joon, buyers.crane, :ready)
    }

    seen = ending(office.director, buyers.lantern)
    decisions = [
      Server.last_days.change(seen, date("2027-10-31"), "More time"),
      match other {
        "change" => Server.last_days.change(seen, date("2027-11-30"), "Much more time")
        "rival" => Server.deals.sign(signing(office.director, buyers.crane))
        else => Server.deals.sign(signing(office.director, renewal))
      },
    ]

    simulate(only: [], () => {
      replies = tasks.map_index(2, i => office.director.post_call(decisions[i]))
      expect replies.count(reply => reply.status() == 200) == 1
      expect replies.all(reply => reply.status() < 500)
    })
  })
}

test "a deal from before there were terms is given a last day, and keeps its first" {
  var book = OldBook(now: moment("2027-06-02 10:00"))
  book.add("old", :signed, signed_at: moment("2027-03-01 00:30"))
  expect not book.look_up("old").is_last_day_changed

  (before, seen) = (copy book.db, Seen.of(Ending { id: "old", last: none }))
  change(edit book.db, edit book.tx, seen, date("2027-08-31"), "Contract")
  expect book.keeps_rules(before)

  shown = book.look_up("old")
  expect shown.days == Span { first: date("2027-03-01"), last: date("2027-08-31") }
  expect shown.is_last_day_changed and shown.is_ending_soon
  expect history.of(book.dana, book.db, "old").entries.map(it => it.event)
    == ["changed the last day from No end to 2027-08-31"]
  expect book.db.sold("tower", date("2027-08-31")) == [thai_audio]
  expect summarize.one(book.db, book.dana, date("2027-09-01"), "old").status == :expired
  _ = renewals.open(book.dana, edit book.db, edit book.tx, "old")
}
