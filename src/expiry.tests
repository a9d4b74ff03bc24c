// What happens as a deal's last day comes and goes.
import calls { Seen }
import test_tabs { css }
import server/scenarios { kill, start, wait }
import ../share/market { Market }
import ../share/seoul
import ../share/spans { Span }
import ./deals
import ./main { play }
import ./office {
  Buyers, add_novel, asking, date, english_comics, events, japanese_audio, lantern_book, look_up,
  market_of, move_to, newest_line, open_office, own_grid, revert, set_clock, sign, thai_audio,
}
import ./old_book { OldBook }
import ./renewals

with scenarios, test_tabs

test "a deal expires at the midnight after its last day, even if the server was stopped" {
  play(() => {
    var (office, buyers) = lantern_book()
    Buyers { lantern, crane, siam } = buyers
    office.skip_to("2027-08-31 23:59")
    expect market_of(office).sold == [japanese_audio, thai_audio]
    expect not look_up(office.joon, crane).needs_call_back
    expect move_to(office.joon, siam, :inquiry) fails e and e.message.contains("have been sold")
    histories = [lantern, crane, siam].map(id => events(office.director, id))

    is_stopped = each(false, true)
    if is_stopped { kill() }
    set_clock("2027-09-01 00:00")
    if is_stopped { start([]) }
    expect look_up(office.joon, lantern).status == :expired
    expect market_of(office)
      == Market { sold: [], contested: [], wanted: [english_comics, thai_audio] }
    due = look_up(office.joon, crane)
    expect due.needs_call_back and due.on_table == [english_comics, thai_audio]
    expect sign(office.director, crane) fails e and e.message.contains("needs a call-back")
    expect revert(office.director, lantern) fails e and e.message.contains("has expired")
    expect [lantern, crane, siam].map(id => events(office.director, id)) == histories

    expect look_up(office.joon, siam).stage is :closed
    move_to(office.joon, siam, :ready)
  })
}

test "open pages catch up with midnight" {
  play(() => {
    var (office, buyers) = lantern_book()
    office.skip_to("2027-08-31 23:59")
    deal = office.director.open_tab("/negotiations/{buyers.lantern}")
    (desk, novel) = (office.joon.open_tab("/"), office.mina.open_tab("/novels/{office.novel_id}"))
    expect deal.is_visible("Revert the deal") and desk.count(css("#call-backs li")) == 0

    wait(65s)
    expect deal.texts(css("hgroup .badge")) == ["Expired"]
      and not deal.is_visible("Revert the deal")
    expect own_grid(deal) == ["Japanese – – Expired", "Thai – – Expired"]
    expect desk.texts(css("#call-backs .script"))
      == ["Back on the table audio in Thai Propose comics in English; audio in Thai"]
    expect desk.texts(css("nav .badge")) == ["1"]
    expect novel.texts(css(".tally > span")) == ["0 sold", "0 contested", "48 free", "(2 wanted)"]
    expect novel.texts(css("aside h3, aside .buyer"))
      == ["In talks", "Crane", "Ended", "Siam", "Lantern"]
  })
}

test "a rival who is ready isn't signed until they've heard that a right is back" {
  play(() => {
    var (office, buyers) = lantern_book()
    office.skip_to("2027-09-01 10:00")
    expect sign(office.director, buyers.crane) fails e
      and e.message
        == "What's on the table has changed, so this wasn't signed. Crane needs a call-back first."

    tab = office.joon.open_tab("/negotiations/{buyers.crane}")
    tab.click("They'll carry on")
    tab.type("Advance for these rights (USD)", "7000")
    tab.type("What they said", "Glad to")
    tab.click("Save proposal")
    expect tab.texts(css("hgroup .badge")) == ["Negotiating"]
    expect newest_line(tab) == [
      "Joon called back and proposed comics in English; audio in Thai ($7,000 advance)",
      "Glad to",
    ]
  })
}

test "expiry frees a deal's titles" {
  play(() => {
    var (office, _) = lantern_book()
    office.retitle("Winter Court")
    office.skip_to("2027-08-31 23:59")
    expect add_novel(office.director, "The Ninth Tower") fails e
      and e.message.contains("Winter Court")
    set_clock("2027-09-01 00:00")
    _ = add_novel(office.director, "The Ninth Tower")
  })
}

test "an entry that took a deal's titles isn't sold while a clock that's set back has it in force" {
  play(() => {
    var (office, _) = lantern_book()
    office.retitle("Winter Court")
    office.skip_to("2027-09-01 00:05")
    office.novel_id = add_novel(office.director, "The Ninth Tower")
    id = office.ready(office.mina, asking("Encre", [:thai], [:audio]))
    set_clock("2027-08-31 15:05")
    expect sign(office.director, id) fails e and e.message.contains("Winter Court")
    set_clock("2027-09-01 00:10")
    sign(office.director, id)
  })
}

test "a deal with no end never expires, and can still be reverted" {
  play(() => {
    var office = open_office()
    id = office.ready(office.mina, asking("Lantern", [:thai], [:audio]))
    sign(office.director, id)
    office.skip_to("2099-01-01 00:00")
    expect look_up(office.joon, id).status == :in_force and market_of(office).sold == [thai_audio]
    revert(office.director, id)
    expect market_of(office).sold.is_empty()
  })
}

test "a deal from before there were terms has no end, and can be reverted but not renewed" {
  var book = OldBook(now: Moment.epoch() + 876_000h)
  book.add("old", :signed, signed_at: Moment.epoch() + 15h)

  (shown, today) = (book.look_up("old"), seoul.date(book.tx.now))
  expect shown.days == Span { first: date("1970-01-02"), last: none }
  expect shown.status == :in_force and not shown.is_ending_soon
  expect book.db.sold("tower", today) == [thai_audio]
  expect renewals.open(book.dana, edit book.db, edit book.tx, "old") fails calls.CallError(e)
    and e.message.contains("has no end")
  deals.revert(book.dana, edit book.db, edit book.tx, Seen.of(shown.standing()), "Signed in error.")
  expect book.db.sold("tower", today).is_empty()
}
