// Plays generated steps on the real server and on a plain model, which keeps each set of rights as
// bits and shares no code with it. They have to accept the same steps, and show each person the
// same book, grids and desk.
import calls { Edit }
import random
import time
import server/scenarios { TestClient, kill, start }
import ../share/market { Market }
import ../share/rights { Right }
import ../share/stages
import ../share/summaries { Summary }
import ./account { signed_in }
import ./call_backs
import ./desk
import ./history
import ./main { play }
import ./negotiations { Interest }
import ./novels
import ./office {
  add_novel, end_on, hand_over, move_to, open_office, renew, revert, send_back, set_clock, sign,
  standing,
}
import ./people { id_of }

// ## The model

// Buyers want parts of a grid of four cells, so that they're always in each other's way.
type Bits = Int where 1 <= it <= 15

table Person | shown: Str        | login: Str {
  mina       | "Mina"            | "mina"
  joon       | "Joon"            | "joon"
  director   | "Rights director" | "admin"
}

table Buyer   | typed: Str               | company: Int {
  lantern     | "Lantern Audio"          | 0
  encre       | "Encre"                  | 1
  nusa        | "Nusa Komik"             | 2
  crane       | "Paper Crane"            | 3
  lantern_too | "「LANTERN」\u{a0}audio" | 0
  tidewater   | "Tidewater"              | 4
}

table Price | dollars: Int? {
  low       | 1
  high      | 9_000
  nothing   | 0
  unset     | none
}

table Term | months: Int? {
  one      | 1
  two      | 2
  four     | 4
  endless  | none
}

// A day is 100 for each month since March 2027, plus its date. The game is only played on the 9th
// and the 10th, so the day before or after is always in the same month.
const first_day = 9
const never_ends = 1_000_000

// A new last day, counted from today.
table Shift  | offset: Int {
  last_month | -100
  yesterday  | -1
  same_day   | 0
  next_month | 99
  far_off    | 400
  too_far    | 40_000
}

fn date_of(day: Int) -> time.Date {
  month = 2 + day / 100
  time.Date.of(2027 + month / 12, month % 12 + 1, day % 100) else panic("it's a date")
}

type Phase = asking | talking | on_desk | bought | ran_out | over | undone

// `told` is what the buyer has been told is sold, and `lines` is the length of its history.
// `renews` is the position of the deal that it renews, and `lapsed_from` of one that ended first.
data Talk {
  novel: Int,
  agent: Person,
  buyer: Buyer,
  asked: Int,
  told: Int = 0,
  phase: Phase = :asking,
  advance: Price = :low,
  has_royalty: Bool = false,
  has_contact: Bool = false,
  lines: Int = 1,
  term: Term = :two,
  first: Int = 0,
  last: Int = 0,
  signed_last: Int = 0,
  renews: Int? = none,
  lapsed_from: Int? = none,
}

// `record` adds a negotiation for the same novel as the one that the step is on.
type Step =
  | record(Buyer, Bits)
  | ask_for(Bits)
  | rename(Buyer)
  | reprice(Price)
  | set_term(Term)
  | switch_royalty
  | switch_contact
  | send_for_signing
  | call_back(Price)
  | close
  | reopen
  | add_note
  | sign_it
  | send_back
  | revert
  | hand_to(Person)
  | renew
  | move_end(Shift)

fn Step.is_decision(self) -> Bool {
  self is :sign_it | :send_back | :revert | :hand_to(_) | :move_end(_)
}

fn Talk.is_active(self) -> Bool { @phase is :asking | :talking | :on_desk }

fn Talk.was_signed(self) -> Bool { @phase is :bought | :ran_out | :undone }

fn Talk.is_seen_by(self, person: Person) -> Bool { person is :director or person == @agent }

data Book { talks: List<Talk>, today: Int = first_day }

fn Talk.proposed(self) -> Int { @asked & ~@told }

// What the deals in force have today.
fn Book.sold(self, novel: Int) -> Int {
  var sold = 0
  for talk in @talks {
    if talk.novel == novel and talk.phase is :bought and talk.first <= @today {
      sold = sold | talk.proposed()
    }
  }

  sold
}

// A deal's rights are unsold for its renewal, unless another renewal has been signed for them.
fn Book.sold_for(self, talk: Talk) -> Int {
  deal = talk.renews else return @sold(talk.novel)
  taken = @signed_renewal(deal)?.proposed() else 0
  (@sold(talk.novel) & ~@talks[deal].proposed()) | taken
}

fn Book.signed_renewal(self, deal: Int) -> Talk? {
  copy try @talks.first_where(it => it.renews == deal and it.phase is :bought)
}

fn Book.is_ending_soon(self, at: Int) -> Bool {
  deal = @talks[at]
  deal.phase is :bought
    and deal.last != never_ends
    and time.days_between(date_of(@today), date_of(deal.last)) <= 90
    and @signed_renewal(at)?.proposed() != deal.proposed()
}

// Expires the deals whose time is up, and lapses the renewals that have lost their deal.
fn Book.settle(edit self) {
  for at in 0..@talks.size {
    if @talks[at].phase is :bought and @talks[at].last < @today { @talks[at].phase = :ran_out }
    if @talks[at].renews is some(deal)
        and not @talks[at].was_signed()
        and @talks[deal].phase is not :bought {
      (@talks[at].renews, @talks[at].lapsed_from) = (none, deal)
    }
  }
}

// Once a deal is back in force, what lapsed from it is its renewal again, or is told that it isn't.
fn Book.take_back_renewals(edit self, deal: Int) {
  (company, bought) = (@talks[deal].buyer.company, @talks[deal].proposed())
  lapsed = @positions(it => it.lapsed_from == deal and not it.was_signed())
  faithful =
    lapsed.filter(at => @talks[at].buyer.company == company and (@talks[at].asked & ~bought) == 0)
  active = faithful.count(at => @talks[at].is_active())
  for at in lapsed {
    edit talk = @talks[at]
    talk.lapsed_from = none
    if faithful.has(at) and (active == 1 or not talk.is_active()) {
      talk.renews = deal
    } else {
      talk.lines += 1
    }
  }
}

// The game's first month has none before it.
fn Book.shifted(self, shift: Shift) -> Int { max(1, @today + shift.offset) }

// It can't part from a signed renewal, or run into another deal for one of its rights.
fn Book.with_last_day(self, at: Int, last: Int) -> Talk? {
  deal = @talks[at]
  if last == deal.last { return deal }
  if last < deal.first or last >= deal.first + 360 * 100 { return none }
  for other_at, other in @talks {
    if other_at == at or other.phase is not :bought | :ran_out { continue }
    is_rival = other.novel == deal.novel and (other.proposed() & deal.proposed()) != 0
    if other.renews == at or (is_rival and deal.first <= other.first <= last) { return none }
  }

  Talk { ..deal, last, phase: if last < @today { :ran_out } else { :bought } }
}

fn Book.on_table(self, talk: Talk) -> Int {
  talk.asked & ~(if talk.was_signed() { talk.told } else { @sold_for(talk) })
}

fn Book.is_owed_call(self, talk: Talk) -> Bool {
  talk.is_active() and (@on_table(talk) != (talk.asked & ~talk.told) or @on_table(talk) == 0)
}

fn Book.positions(self, is_wanted: fn(Talk) -> Bool) -> List<Int> {
  var found = List<Int>()
  for at, talk in @talks {
    if is_wanted(talk) { found.push(at) }
  }

  found
}

fn Book.rivals(self, at: Int) -> List<Int> {
  deal = @talks[at]
  @positions(
    it => it.is_active() and it.novel == deal.novel and (@on_table(it) & @on_table(deal)) != 0
  ).filter(other => other != at)
}

// Something has to be left, and a company can't bid against itself. A deal's one renewal keeps its
// buyer, and has only its rights.
fn Book.may_open(self, at: Int, talk: Talk) -> Bool {
  clashes = @positions(
    it => it.is_active()
      and (it.novel, it.buyer.company) == (talk.novel, talk.buyer.company)
      and (it.asked & talk.asked) != 0
  )

  if talk.renews is some(deal) {
    renewals = @positions(it => it.renews == deal and (it.is_active() or it.phase is :bought))
    if renewals.any(other => other != at) { return false }
    if talk.buyer.company != @talks[deal].buyer.company { return false }
    if (talk.asked & ~@talks[deal].proposed()) != 0 { return false }
  }

  @on_table(talk) != 0 and clashes.all(other => other == at)
}

// This and the next two return none if the step should be refused.
fn Book.after_agents_step(self, at: Int, step: Step) -> Talk? {
  was = @talks[at]
  if was.was_signed() { return none }
  off_desk = Talk { ..was, phase: if was.phase is :on_desk { :talking } else { was.phase } }
  now = match step {
    :ask_for(asked) if asked == was.asked => was
    :ask_for(asked) => Talk { ..off_desk, asked, told: was.told & asked }
    :rename(buyer) if buyer == was.buyer => was
    :rename(buyer) if buyer.company == was.buyer.company => Talk { ..off_desk, buyer }
    :rename(buyer) => Talk { ..off_desk, buyer, told: 0 }
    :reprice(advance) => if advance == was.advance { was } else { Talk { ..off_desk, advance } }
    :set_term(term) => if term == was.term { was } else { Talk { ..off_desk, term } }
    :switch_royalty => Talk { ..off_desk, has_royalty: not was.has_royalty }
    :switch_contact => Talk { ..was, has_contact: not was.has_contact }
    :send_for_signing => Talk { ..was, phase: :on_desk }
    :close => Talk { ..was, phase: :over }
    :reopen => Talk { ..was, phase: :asking }
    :call_back(advance) if @is_owed_call(was) and @on_table(was) != 0 => Talk {
      ..off_desk,
      told: was.asked & @sold_for(was),
      advance,
    }
    else => return none
  }

  is_new_request =
    (now.asked, now.buyer) != (was.asked, was.buyer) or (now.is_active() and not was.is_active())
  if is_new_request and not @may_open(at, now) { return none }
  comes_to_desk = now.phase is :on_desk and was.phase is not :on_desk
  if comes_to_desk and (now.advance is :unset or @is_owed_call(now)) { return none }
  now
}

fn Book.after_decision(self, at: Int, step: Step) -> Talk? {
  was = @talks[at]
  match step {
    :sign_it if was.phase is :on_desk and not @is_owed_call(was) => {
      first = if was.renews is some(deal) { @talks[deal].last + 1 } else { @today }
      last = if was.term.months is some(months) { first + 100 * months - 1 } else { never_ends }
      Talk { ..was, phase: :bought, first, last, signed_last: last }
    }
    :move_end(shift) if was.phase is :bought | :ran_out => try @with_last_day(at, @shifted(shift))
    :send_back if was.phase is :on_desk => Talk { ..was, phase: :talking }
    :revert if was.phase is :bought and @signed_renewal(at) is none => Talk {
      ..was,
      phase: :undone,
    }
    :hand_to(agent) if was.phase is :on_desk and agent != was.agent => Talk {
      ..was,
      agent,
      phase: :talking,
    }
    :hand_to(agent) if not was.was_signed() and agent != was.agent => Talk { ..was, agent }
    else => none
  }
}

fn Book.renewal_by(self, person: Person, at: Int) -> Talk? {
  deal = @talks[at]
  if not deal.is_seen_by(person) or deal.phase is not :bought { return none }
  if deal.first > @today or deal.last == never_ends { return none }
  Talk {
    novel: deal.novel,
    agent: person,
    buyer: deal.buyer,
    asked: deal.proposed(),
    advance: :unset,
    has_contact: deal.has_contact,
    term: :endless,
    renews: at,
  }
}

fn Book.after(self, person: Person, at: Int, step: Step) -> Book? {
  was = @talks[at]
  var next = copy self
  if step is :record(_, _) | :renew {
    added = if step is :record(buyer, asked) {
      Talk { novel: was.novel, agent: person, buyer, asked }
    } else {
      try @renewal_by(person, at)
    }

    if not @may_open(@talks.size, added) { return none }
    next.talks.push(added)
    return next
  }

  if step is :add_note {
    if not was.is_seen_by(person) { return none }
  } else if step.is_decision() {
    if person is not :director { return none }
    next.talks[at] = try @after_decision(at, step)
  } else {
    if person != was.agent { return none }
    next.talks[at] = try @after_agents_step(at, step)
  }

  if next != self or step is :add_note { next.talks[at].lines += 1 }
  if was.phase is :ran_out and next.talks[at].phase is :bought { next.take_back_renewals(at) }
  next.settle()
  notified = match step {
    :sign_it => @rivals(at)
    :revert => next.rivals(at)
    else => []
  }

  for rival in notified { next.talks[rival].lines += 1 }
  next
}

fn Book.proper_person(self, at: Int, step: Step) -> Person {
  if step.is_decision() { :director } else { @talks[at].agent }
}

// ## The real server

const cells = rights.block([:english, :thai], [:comics, :audio])

fn rights_of(bits: Int) -> List<Right> {
  [0, 1, 2, 3].filter(at => (bits >> at) & 1 == 1).map(at => cells[at])
}

fn Talk.interest(self) -> Interest {
  Interest {
    buyer: @buyer.typed,
    contact: if @has_contact { "Ploy" } else { "" },
    requested: rights_of(@asked),
    advance: @advance.dollars,
    royalty: if @has_royalty { some(7.5) } else { none },
    months: @term.months,
  }
}

// `clients` is in the order of `Person`, and `ids` in that of the book's talks.
type Game { clients: List<TestClient>, novel_ids: List<Text>, ids: List<Text>, book: Book }

// The first novel has four buyers, and two of them are after the second as well.
fn Game.new(asked: [Bits; 6]) -> Game {
  office = open_office()
  set_clock("{date_of(first_day)} 23:00")
  var game = Game {
    clients: [copy office.mina, copy office.joon, copy office.director],
    novel_ids: [copy office.novel_id, add_novel(office.director, "Zenith")],
    ids: [],
    book: Book { talks: [] },
  }

  for at, bits in asked {
    talk = Talk {
      novel: at / 4,
      agent: Person.all[at % 3],
      buyer: Buyer.all[at % 4],
      asked: bits,
      term: Term.all[at % 4],
    }

    game.record(talk)
    game.book.talks.push(talk)
  }

  game
}

fn Game.record(edit self, talk: Talk) {
  recording = Server.negotiations.record(@novel_ids[talk.novel], talk.interest())
  @ids.push(@clients[Int(talk.agent)].send(recording))
}

fn Game.perform(edit self, person: Person, at: Int, step: Step) {
  (client, id, was) = (copy @clients[Int(person)], copy @ids[at], copy @book.talks[at])
  match step {
    :record(buyer, asked) => @record(Talk { novel: was.novel, agent: person, buyer, asked })
    :ask_for(asked) => update(client, id, was, Talk { ..was, asked })
    :rename(buyer) => update(client, id, was, Talk { ..was, buyer })
    :reprice(advance) => update(client, id, was, Talk { ..was, advance })
    :set_term(term) => update(client, id, was, Talk { ..was, term })
    :renew => @ids.push(renew(client, id))
    :switch_royalty => update(client, id, was, Talk { ..was, has_royalty: not was.has_royalty })
    :switch_contact => update(client, id, was, Talk { ..was, has_contact: not was.has_contact })
    :send_for_signing => move_to(client, id, :ready)
    :call_back(price) => client.send(Server.call_backs.narrow(standing(client, id), price.dollars))
    :close => move_to(client, id, :closed)
    :reopen => move_to(client, id, :inquiry)
    :add_note => client.send(Server.history.add_note(id, "Noted"))
    :sign_it => sign(client, id)
    :send_back => send_back(client, id)
    :revert => revert(client, id)
    :move_end(shift) => end_on(client, id, "{date_of(@book.shifted(shift))}")
    :hand_to(agent) => {
      agent_id = id_of(@clients[Int(Person.director)], agent.login)
      hand_over(client, id, agent_id)
    }
  }
}

fn update(client: TestClient, id: Str, was: Talk, now: Talk) {
  _ = client.send(Server.negotiations.update(id, Edit.of(was.interest(), now.interest())))
}

// Takes the step in both, as `by` or else as whoever it's for. Returns whether it was accepted.
fn Game.take_step(edit self, by: Person?, at: Int, step: Step) -> Bool {
  person = by else @book.proper_person(at, step)
  expected = @book.after(person, at, step)
  if expected is some(book) {
    @perform(person, at, step)
    @book = book
  } else {
    expect @perform(person, at, step) fails e and e.kind is :invalid | :forbidden
  }

  expected is not none
}

// Goes from late on the 9th to midnight, or from there to the next month's 9th.
fn Game.pass_time(edit self) {
  is_midnight_next = @book.today % 100 == 9
  @book.today += if is_midnight_next { 1 } else { 99 }
  @book.settle()
  set_clock("{date_of(@book.today)} {if is_midnight_next { "00:00" } else { "23:00" }}")
  if not is_midnight_next { @clients = Person.all.map(person => signed_in(person.login)) }
}

// Opens a renewal and sends it for signing, which would seldom be drawn a step at a time.
fn Game.offer_renewal(edit self, at: Int, term: Term) -> Bool {
  steps: List<Step> = [:reprice(:high), :set_term(term), :send_for_signing]
  if not @take_step(none, at, :renew) { return false }
  for step in steps { expect @take_step(none, @ids.size - 1, step) }
  true
}

// ## Comparing them

table phase_of(stage: stages.Stage, has_expired: Bool) -> Phase {
  :inquiry     | _     => :asking
  :negotiating | _     => :talking
  :ready       | _     => :on_desk
  :signed      | false => :bought
  :signed      | true  => :ran_out
  :closed      | _     => :over
  :reverted    | _     => :undone
}

fn Game.check_book(self, viewer: Person) {
  shown = @clients[Int(viewer)].send(Server.negotiations.list()).reversed()
  expect shown.map(it => it.id) == @ids
  for at, talk in @book.talks {
    (summary, interest) = (shown[at], talk.interest())
    expect summary.novel_id == @novel_ids[talk.novel]
    expect phase_of(summary.stage, summary.status == :expired) == talk.phase
    expect (summary.status == :upcoming) == (talk.phase is :bought and talk.first > @book.today)
    expect summary.days?.first == if talk.was_signed() { some(date_of(talk.first)) } else { none }
    expect summary.days?.last == if talk.was_signed() { end_of(talk.last) } else { none }
    expect summary.is_last_day_changed == (talk.last != talk.signed_last)
    expect summary.renews == talk.renews.map(deal => copy @ids[deal])
    expect summary.agent == talk.agent.shown and summary.is_mine == (talk.agent == viewer)
    expect summary.buyer == interest.buyer and summary.requested == interest.requested
    expect summary.proposal == rights_of(talk.asked & ~talk.told)
    expect summary.on_table == rights_of(@book.on_table(talk))
    expect summary.needs_call_back == @book.is_owed_call(talk)
    expect (summary.terms is not none) == talk.is_seen_by(viewer)
    if summary.terms is some(terms) {
      expect (terms.contact, terms.advance, terms.royalty, terms.months)
        == (interest.contact, interest.advance, interest.royalty, interest.months)
    }
  }

  for novel, listed in @clients[Int(viewer)].send(Server.novels.list()) {
    own = shown.filter(it => it.novel_id == listed.id)
    expect listed.id == @novel_ids[novel] and listed.market == Market(own)
    @book.check_grid(novel, own)
  }
}

fn end_of(last: Int) -> time.Date? {
  if last == never_ends { none } else { date_of(last) }
}

// No day, past or to come, is in two of these deals.
fn check_no_day_is_shared(deals: [Summary]) {
  days = deals.filter_map(it => copy it.days).sorted_by(span => span.first)
  for at in 1..days.size {
    expect days[at - 1].last is some(last) and last < days[at].first
  }
}

fn Book.check_grid(self, novel: Int, shown: [Summary]) {
  grid = Market(shown)
  expect grid.sold == rights_of(@sold(novel))
  for at, right in cells {
    check_no_day_is_shared(shown.filter(it => it.stage is :signed and it.on_table.has(right)))
    holders = @talks.filter(
      it => it.novel == novel and it.phase is :bought and ((it.proposed() >> at) & 1) == 1
    )
    if holders.map(it => it.last).max() is some(last) {
      expect grid.sold.has(right) and market.sold_until(shown, right) == end_of(last)
      continue
    }

    bidders =
      @talks.count(it => it.novel == novel and it.is_active() and ((@on_table(it) >> at) & 1) == 1)
    expect grid.contested.has(right) == (bidders >= 2) and grid.wanted.has(right) == (bidders == 1)
  }
}

fn Game.check_desk(self, viewer: Person) {
  (client, book, is_director) = (@clients[Int(viewer)], @book, viewer is :director)
  mine = book.positions(it => it.is_active() and it.agent == viewer)
  to_sign = book.positions(it => is_director and it.phase is :on_desk and not book.is_owed_call(it))
  team = book.positions(it => is_director and it.agent != viewer and book.is_owed_call(it))

  shown = client.send(Server.desk.contents())
  expect @positions_of(shown.mine) == mine and @positions_of(shown.team_call_backs) == team
  ending = book.positions(it => it.is_seen_by(viewer)).filter(at => book.is_ending_soon(at))
  expect @positions_of(shown.ending_soon) == ending
  for summary in shown.mine {
    if not summary.needs_call_back { continue }
    grid = Market(client.send(Server.negotiations.beside(summary.id)))
    expect shown.contested.get(summary.id) == rights.shared(summary.on_table, grid.contested)
  }

  expect @positions_of(shown.to_sign.map(it => it.summary)) == to_sign
  for deal in shown.to_sign {
    at = @ids.find(deal.summary.id) else panic("it's in to_sign")
    rivals = book.rivals(at).map(rival => Text(book.talks[rival].buyer.typed))
    expect deal.rivals == rivals[..min(5, rivals.size)]
    expect deal.has_more_rivals == (rivals.size > 5)
  }

  calls_due = mine.count(at => book.is_owed_call(book.talks[at]))
  expect client.send(Server.desk.waiting()) == calls_due + to_sign.size
}

fn Game.positions_of(self, shown: [Summary]) -> List<Int> {
  shown.map(it => @ids.find(it.id) else panic("it wasn't recorded")).sorted()
}

fn Game.check_history(self, viewer: Person, at: Int) {
  talk = @book.talks[at]
  var excerpt = @clients[Int(viewer)].send(Server.history.of(@ids[at]))
  var lines = excerpt.entries.size
  while excerpt.has_earlier {
    excerpt = @clients[Int(viewer)].send(Server.history.of(@ids[at], excerpt.entries.last()?.id))
    lines += excerpt.entries.size
  }

  expect lines == if talk.is_seen_by(viewer) { talk.lines } else { 0 }
}

// To keep a run short, the three take turns to look after each step.
fn Game.check_turn(self, turn: Int, at: Int) {
  viewer = Person.all[turn % 3]
  @check_book(viewer)
  @check_desk(viewer)
  @check_history(viewer, at)
}

fn Game.check_after_crash(self) {
  kill()
  start([])
  for viewer in Person.all {
    @check_book(viewer)
    @check_desk(viewer)
    for at in 0..@ids.size { @check_history(viewer, at) }
  }
}

// ## The tests

type Which = Int where 0 <= it <= 7

// A sale is two steps, which would seldom be drawn one after the other.
type Turn = step(Step) | step_by(Person, Step) | sale | renewal(Term, Bool) | time_passes

test "the book agrees with a plain model" (asked: [Bits; 6], turns: [(Which, Turn); 24])
    with scenarios {
  set_time_limit(5m)
  play(() => {
    var game = Game(asked)
    for count, (which, turn) in turns {
      at = which % game.ids.size
      _ = match turn {
        :step(step) => game.take_step(none, at, step)
        :step_by(person, step) => game.take_step(person, at, step)
        :sale => game.take_step(none, at, :send_for_signing) and game.take_step(none, at, :sign_it)
        :renewal(term, is_signed) => game.offer_renewal(at, term)
          and is_signed
          and game.take_step(none, game.ids.size - 1, :sign_it)
        :time_passes => {
          game.pass_time()
          true
        }
      }

      game.check_turn(count, at)
    }

    game.check_after_crash()
  })
}

// Mostly picks a negotiation that would accept the step.
fn Book.choose_for(self, step: Step, edit rng: random.Rng) -> Int {
  var at = rng.below(@talks.size)
  if rng.below(5) == 0 { return at }
  for _ in 0..20 {
    if @after(@proper_person(at, step), at, step) is none { at = rng.below(@talks.size) }
  }

  at
}

// Offers to renew about half of the deals that can be, and signs half of those.
fn Game.offer_renewals(edit self, term: Term, edit rng: random.Rng) {
  for at in @book.positions(it => it.phase is :bought) {
    if rng.below(2) == 0 { continue }
    if @offer_renewal(at, term) and rng.below(2) == 0 {
      expect @take_step(none, @ids.size - 1, :sign_it)
    }
  }
}

// Takes about half of the open renewals, ends their deals if those are still in force, and tries to
// put them back. Every second renewal is given another buyer in between. Adds to `fates` whether
// each follows its deal again.
fn Game.revive_deals(edit self, edit fates: List<Bool>, edit rng: random.Rng) {
  for at in @book.positions(it => it.is_active()) {
    deal = @book.talks[at].renews else @book.talks[at].lapsed_from else continue
    if rng.below(2) == 0 or not @take_step(none, deal, :move_end(:yesterday)) { continue }
    if fates.last() == true {
      _ = @take_step(none, at, :rename(Buyer.all[(Int(@book.talks[at].buyer) + 1) % 6]))
    }

    if @take_step(none, deal, :move_end(:same_day)) { fates.push(@book.talks[at].renews == deal) }
  }
}

// A short run seldom gets as far as reverting a deal that a rival was called back about. These are
// long, and fail unless each kind of step was both accepted and refused, a renewal both
// lapsed and started, and a deal that was put back in force both kept a renewal and lost one.
test "a long season agrees with the model, and tries every kind of step" with scenarios {
  set_time_limit(5m)
  var rng = random.new(each(1, 2, 3))
  play(() => {
    var game = Game([15, 3, 6, 12, 5, 7])
    var outcomes = Set<(Int, Bool)>(), lapses = 0, starts = 0, fates = List<Bool>()
    for turn in 0..600 {
      (buyer, price) = (Buyer.all[rng.below(6)], Price.all[rng.below(4)])
      (bits, person) = (Bits(1 + rng.below(15)), Person.all[rng.below(3)])
      (term, shift) = (Term.all[rng.below(4)], Shift.all[rng.below(6)])
      if turn % 10 == 9 {
        game.offer_renewals(term, edit rng)
        renewals = game.book.talks.count(it => it.renews is not none)
        game.pass_time()
        lapses += renewals - game.book.talks.count(it => it.renews is not none)
        starts += game.book.talks.count(it => it.renews is not none and it.first == game.book.today)
        game.revive_deals(edit fates, edit rng)
      }

      steps: List<Step> = [
        :send_for_signing, :call_back(price), :record(buyer, bits), :sign_it, :revert,
        :ask_for(bits), :rename(buyer), :reprice(price), :switch_royalty, :switch_contact, :close,
        :reopen, :add_note, :send_back, :hand_to(person), :set_term(term), :renew, :move_end(shift),
      ]

      // Half of the steps are the first five kinds, so that rights keep changing hands.
      kind = rng.below(if rng.below(2) == 0 { 5 } else { steps.size })
      step = steps[kind]
      by = if rng.below(3) == 0 { some(Person.all[rng.below(3)]) } else { none }
      at = game.book.choose_for(step, edit rng)
      outcomes.add((kind, game.take_step(by, at, step)))
      game.check_turn(turn, at)
    }

    game.check_after_crash()
    expect outcomes.size == 2 * 18 and lapses > 0 and starts > 0
    expect fates.has(true) and fates.has(false)
  })
}
