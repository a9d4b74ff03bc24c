// Plays generated steps on the real server and on a plain model, which keeps each set of rights as
// bits and shares no code with it. They have to accept the same steps, and show each person the
// same book, grids and desk.
import calls { Edit }
import random
import server/scenarios { TestClient, kill, start }
import ../share/market { Market }
import ../share/rights { Right }
import ../share/stages
import ../share/summaries { Summary }
import ./call_backs
import ./deals
import ./desk
import ./history
import ./main { play }
import ./negotiations { Interest }
import ./novels { add_novel }
import ./office { hand_over, move_to, open_office, sign, standing }
import ./people { id_of }

// ## The model

// Buyers want parts of a grid of four cells, so that they're always in each other's way.
type Bits = Int where 1 <= it <= 15

table Person | shown: Str        | login: Str {
  mina       | "Mina"            | "mina"
  joon       | "Joon"            | "joon"
  director   | "Rights director" | "admin"
}

table Buyer   | typed: Str           | company: Int {
  lantern     | "Lantern Audio"      | 0
  encre       | "Encre"              | 1
  nusa        | "Nusa Komik"         | 2
  crane       | "Paper Crane"        | 3
  lantern_too | "LANTERN\u{a0}audio" | 0
  tidewater   | "Tidewater"          | 4
}

table Price | dollars: Int? {
  low       | 1
  high      | 9_000
  nothing   | 0
  unset     | none
}

type Phase = asking | talking | on_desk | bought | over | undone

// `told` is what the buyer has been told is sold, and `lines` is the length of its history.
data Talk {
  novel: Int,
  agent: Person,
  buyer: Buyer,
  asked: Int,
  told: Int = 0,
  phase: Phase = :asking,
  advance: Price = :low,
  has_royalty: Bool = false,
  has_contact: Bool = false,
  lines: Int = 1,
}

// `record` adds a negotiation for the same novel as the one that the step is on.
type Step =
  | record(Buyer, Bits)
  | ask_for(Bits)
  | rename(Buyer)
  | reprice(Price)
  | switch_royalty
  | switch_contact
  | send_for_signing
  | call_back(Price)
  | close
  | reopen
  | add_note
  | sign_it
  | send_back
  | revert
  | hand_to(Person)

fn Step.is_decision(self) -> Bool { self is :sign_it | :send_back | :revert | :hand_to(_) }

fn Talk.is_active(self) -> Bool { @phase is :asking | :talking | :on_desk }

fn Talk.was_signed(self) -> Bool { @phase is :bought | :undone }

fn Talk.is_seen_by(self, person: Person) -> Bool { person is :director or person == @agent }

data Book { talks: List<Talk> }

fn Book.sold(self, novel: Int) -> Int {
  var sold = 0
  for talk in @talks {
    if talk.novel == novel and talk.phase is :bought { sold = sold | (talk.asked & ~talk.told) }
  }

  sold
}

fn Book.on_table(self, talk: Talk) -> Int {
  talk.asked & ~(if talk.was_signed() { talk.told } else { @sold(talk.novel) })
}

fn Book.is_owed_call(self, talk: Talk) -> Bool {
  talk.is_active() and (@on_table(talk) != (talk.asked & ~talk.told) or @on_table(talk) == 0)
}

fn Book.positions(self, is_wanted: fn(Talk) -> Bool) -> List<Int> {
  var found = List<Int>()
  for at, talk in @talks {
    if is_wanted(talk) { found.push(at) }
  }

  found
}

fn Book.rivals(self, at: Int) -> List<Int> {
  deal = @talks[at]
  @positions(
    it => it.is_active() and it.novel == deal.novel and (@on_table(it) & @on_table(deal)) != 0
  ).filter(other => other != at)
}

// Something has to be left, and a company can't bid against itself.
fn Book.may_open(self, at: Int, talk: Talk) -> Bool {
  clashes = @positions(
    it => it.is_active()
      and (it.novel, it.buyer.company) == (talk.novel, talk.buyer.company)
      and (it.asked & talk.asked) != 0
  )

  @on_table(talk) != 0 and clashes.all(other => other == at)
}

// This and the next two return none if the step should be refused.
fn Book.after_agents_step(self, at: Int, step: Step) -> Talk? {
  was = @talks[at]
  if was.was_signed() { return none }
  off_desk = Talk { ..was, phase: if was.phase is :on_desk { :talking } else { was.phase } }
  now = match step {
    :ask_for(asked) if asked == was.asked => was
    :ask_for(asked) => Talk { ..off_desk, asked, told: was.told & asked }
    :rename(buyer) if buyer == was.buyer => was
    :rename(buyer) if buyer.company == was.buyer.company => Talk { ..off_desk, buyer }
    :rename(buyer) => Talk { ..off_desk, buyer, told: 0 }
    :reprice(advance) => if advance == was.advance { was } else { Talk { ..off_desk, advance } }
    :switch_royalty => Talk { ..off_desk, has_royalty: not was.has_royalty }
    :switch_contact => Talk { ..was, has_contact: not was.has_contact }
    :send_for_signing => Talk { ..was, phase: :on_desk }
    :close => Talk { ..was, phase: :over }
    :reopen => Talk { ..was, phase: :asking }
    :call_back(advance) if @is_owed_call(was) and @on_table(was) != 0 => Talk {
      ..off_desk,
      told: was.asked & @sold(was.novel),
      advance,
    }
    else => return none
  }

  is_new_request =
    (now.asked, now.buyer) != (was.asked, was.buyer) or (now.is_active() and not was.is_active())
  if is_new_request and not @may_open(at, now) { return none }
  comes_to_desk = now.phase is :on_desk and was.phase is not :on_desk
  if comes_to_desk and (now.advance is :unset or @is_owed_call(now)) { return none }
  now
}

fn Book.after_decision(self, at: Int, step: Step) -> Talk? {
  was = @talks[at]
  match step {
    :sign_it if was.phase is :on_desk and not @is_owed_call(was) => Talk { ..was, phase: :bought }
    :send_back if was.phase is :on_desk => Talk { ..was, phase: :talking }
    :revert if was.phase is :bought => Talk { ..was, phase: :undone }
    :hand_to(agent) if was.phase is :on_desk and agent != was.agent => Talk {
      ..was,
      agent,
      phase: :talking,
    }
    :hand_to(agent) if not was.was_signed() and agent != was.agent => Talk { ..was, agent }
    else => none
  }
}

fn Book.after(self, person: Person, at: Int, step: Step) -> Book? {
  was = @talks[at]
  var next = copy self
  if step is :record(buyer, asked) {
    added = Talk { novel: was.novel, agent: person, buyer, asked }
    if not @may_open(@talks.size, added) { return none }
    next.talks.push(added)
    return next
  }

  if step is :add_note {
    if not was.is_seen_by(person) { return none }
  } else if step.is_decision() {
    if person is not :director { return none }
    next.talks[at] = try @after_decision(at, step)
  } else {
    if person != was.agent { return none }
    next.talks[at] = try @after_agents_step(at, step)
  }

  if next != self or step is :add_note { next.talks[at].lines += 1 }
  notified = match step {
    :sign_it => @rivals(at)
    :revert => next.rivals(at)
    else => []
  }

  for rival in notified { next.talks[rival].lines += 1 }
  next
}

fn Book.proper_person(self, at: Int, step: Step) -> Person {
  if step.is_decision() { :director } else { @talks[at].agent }
}

// ## The real server

const cells = rights.block([:english, :thai], [:comics, :audio])

fn rights_of(bits: Int) -> List<Right> {
  [0, 1, 2, 3].filter(at => (bits >> at) & 1 == 1).map(at => cells[at])
}

fn Talk.interest(self) -> Interest {
  Interest {
    buyer: @buyer.typed,
    contact: if @has_contact { "Ploy" } else { "" },
    requested: rights_of(@asked),
    advance: @advance.dollars,
    royalty: if @has_royalty { some(7.5) } else { none },
  }
}

// `clients` is in the order of `Person`, and `ids` in that of the book's talks.
type Game { clients: List<TestClient>, novel_ids: List<Text>, ids: List<Text>, book: Book }

// The first novel has four buyers, and two of them are after the second as well.
fn Game.new(asked: [Bits; 6]) -> Game {
  office = open_office()
  var game = Game {
    clients: [copy office.mina, copy office.joon, copy office.director],
    novel_ids: [copy office.novel_id, add_novel(office.director, "Zenith")],
    ids: [],
    book: Book { talks: [] },
  }

  for at, bits in asked {
    talk = Talk { novel: at / 4, agent: Person.all[at % 3], buyer: Buyer.all[at % 4], asked: bits }
    game.record(talk)
    game.book.talks.push(talk)
  }

  game
}

fn Game.record(edit self, talk: Talk) {
  recording = Server.negotiations.record(@novel_ids[talk.novel], talk.interest())
  @ids.push(@clients[Int(talk.agent)].send(recording))
}

fn Game.perform(edit self, person: Person, at: Int, step: Step) {
  (client, id, was) = (copy @clients[Int(person)], copy @ids[at], copy @book.talks[at])
  match step {
    :record(buyer, asked) => @record(Talk { novel: was.novel, agent: person, buyer, asked })
    :ask_for(asked) => update(client, id, was, Talk { ..was, asked })
    :rename(buyer) => update(client, id, was, Talk { ..was, buyer })
    :reprice(advance) => update(client, id, was, Talk { ..was, advance })
    :switch_royalty => update(client, id, was, Talk { ..was, has_royalty: not was.has_royalty })
    :switch_contact => update(client, id, was, Talk { ..was, has_contact: not was.has_contact })
    :send_for_signing => move_to(client, id, :ready)
    :call_back(price) => client.send(Server.call_backs.narrow(standing(client, id), price.dollars))
    :close => move_to(client, id, :closed)
    :reopen => move_to(client, id, :inquiry)
    :add_note => client.send(Server.history.add_note(id, "Noted"))
    :sign_it => sign(client, id)
    :send_back => client.send(Server.deals.send_back(standing(client, id), "Too low"))
    :revert => client.send(Server.deals.revert(standing(client, id), "Ended"))
    :hand_to(agent) => {
      agent_id = id_of(@clients[Int(Person.director)], agent.login)
      hand_over(client, id, agent_id)
    }
  }
}

fn update(client: TestClient, id: Str, was: Talk, now: Talk) {
  _ = client.send(Server.negotiations.update(id, Edit.of(was.interest(), now.interest())))
}

// Takes the step in both, as `by` or else as whoever it's for. Returns whether it was accepted.
fn Game.take_step(edit self, by: Person?, at: Int, step: Step) -> Bool {
  person = by else @book.proper_person(at, step)
  expected = @book.after(person, at, step)
  if expected is some(book) {
    @perform(person, at, step)
    @book = book
  } else {
    expect @perform(person, at, step) fails e and e.kind is :invalid | :forbidden
  }

  expected is not none
}

// ## Comparing them

table phase_of(stage: stages.Stage) -> Phase {
  :inquiry     => :asking
  :negotiating => :talking
  :ready       => :on_desk
  :signed      => :bought
  :closed      => :over
  :reverted    => :undone
}

fn Game.check_book(self, viewer: Person) {
  shown = @clients[Int(viewer)].send(Server.negotiations.list()).reversed()
  expect shown.map(it => it.id) == @ids
  for at, talk in @book.talks {
    (summary, interest) = (shown[at], talk.interest())
    expect summary.novel_id == @novel_ids[talk.novel] and phase_of(summary.stage) == talk.phase
    expect summary.agent == talk.agent.shown and summary.is_mine == (talk.agent == viewer)
    expect summary.buyer == interest.buyer and summary.requested == interest.requested
    expect summary.proposal == rights_of(talk.asked & ~talk.told)
    expect summary.on_table == rights_of(@book.on_table(talk))
    expect summary.needs_call_back == @book.is_owed_call(talk)
    expect (summary.terms is not none) == talk.is_seen_by(viewer)
    if summary.terms is some(terms) {
      expect (terms.contact, terms.advance, terms.royalty)
        == (interest.contact, interest.advance, interest.royalty)
    }
  }

  for novel, listed in @clients[Int(viewer)].send(Server.novels.list()) {
    own = shown.filter(it => it.novel_id == listed.id)
    expect listed.id == @novel_ids[novel] and listed.market == Market(own)
    @book.check_grid(novel, own)
  }
}

fn Book.check_grid(self, novel: Int, shown: [Summary]) {
  grid = Market(shown)
  expect grid.sold == rights_of(@sold(novel))
  for at, right in cells {
    expect shown.count(it => it.stage is :signed and it.on_table.has(right)) <= 1
    bidders =
      @talks.count(it => it.novel == novel and it.is_active() and ((@on_table(it) >> at) & 1) == 1)
    expect grid.contested.has(right) == (bidders >= 2) and grid.wanted.has(right) == (bidders == 1)
  }
}

fn Game.check_desk(self, viewer: Person) {
  (client, book, is_director) = (@clients[Int(viewer)], @book, viewer is :director)
  mine = book.positions(it => it.is_active() and it.agent == viewer)
  to_sign = book.positions(it => is_director and it.phase is :on_desk and not book.is_owed_call(it))
  team = book.positions(it => is_director and it.agent != viewer and book.is_owed_call(it))

  shown = client.send(Server.desk.contents())
  expect @positions_of(shown.mine) == mine and @positions_of(shown.team_call_backs) == team
  expect @positions_of(shown.to_sign.map(it => it.summary)) == to_sign
  for deal in shown.to_sign {
    at = @ids.find(deal.summary.id) else panic("it's in to_sign")
    rivals = book.rivals(at).map(rival => Text(book.talks[rival].buyer.typed))
    expect deal.rivals == rivals[..min(5, rivals.size)]
    expect deal.has_more_rivals == (rivals.size > 5)
  }

  calls_due = mine.count(at => book.is_owed_call(book.talks[at]))
  expect client.send(Server.desk.waiting()) == calls_due + to_sign.size
}

fn Game.positions_of(self, shown: [Summary]) -> List<Int> {
  shown.map(it => @ids.find(it.id) else panic("it wasn't recorded")).sorted()
}

fn Game.check_history(self, viewer: Person, at: Int) {
  talk = @book.talks[at]
  var excerpt = @clients[Int(viewer)].send(Server.history.of(@ids[at]))
  var lines = excerpt.entries.size
  while excerpt.has_earlier {
    excerpt = @clients[Int(viewer)].send(Server.history.of(@ids[at], excerpt.entries.last()?.id))
    lines += excerpt.entries.size
  }

  expect lines == if talk.is_seen_by(viewer) { talk.lines } else { 0 }
}

// To keep a run short, the three take turns to look after each step.
fn Game.check_turn(self, turn: Int, at: Int) {
  viewer = Person.all[turn % 3]
  @check_book(viewer)
  @check_desk(viewer)
  @check_history(viewer, at)
}

fn Game.check_after_crash(self) {
  kill()
  start([])
  for viewer in Person.all {
    @check_book(viewer)
    @check_desk(viewer)
    for at in 0..@ids.size { @check_history(viewer, at) }
  }
}

// ## The tests

type Which = Int where 0 <= it <= 7

// A sale is two steps, which would seldom be drawn one after the other.
type Turn = step(Step) | step_by(Person, Step) | sale

test "the book agrees with a plain model" (asked: [Bits; 6], turns: [(Which, Turn); 24])
    with scenarios {
  set_time_limit(5m)
  play(() => {
    var game = Game(asked)
    for count, (which, turn) in turns {
      at = which % game.ids.size
      _ = match turn {
        :step(step) => game.take_step(none, at, step)
        :step_by(person, step) => game.take_step(person, at, step)
        :sale => game.take_step(none, at, :send_for_signing) and game.take_step(none, at, :sign_it)
      }

      game.check_turn(count, at)
    }

    game.check_after_crash()
  })
}

// Mostly picks a negotiation that would accept the step.
fn Book.choose_for(self, step: Step, edit rng: random.Rng) -> Int {
  var at = rng.below(@talks.size)
  if rng.below(5) == 0 { return at }
  for _ in 0..20 {
    if @after(@proper_person(at, step), at, step) is none { at = rng.below(@talks.size) }
  }

  at
}

// A short run seldom gets as far as reverting a deal that a rival was called back about. These are
// long, and fail unless each kind of step was both accepted and refused.
test "a long season agrees with the model, and tries every kind of step" with scenarios {
  set_time_limit(5m)
  var rng = random.new(each(1, 2, 3))
  play(() => {
    var game = Game([15, 3, 6, 12, 5, 7])
    var outcomes = Set<(Int, Bool)>()
    for turn in 0..600 {
      (buyer, price) = (Buyer.all[rng.below(6)], Price.all[rng.below(4)])
      (bits, person) = (Bits(1 + rng.below(15)), Person.all[rng.below(3)])
      steps: List<Step> = [
        :send_for_signing, :call_back(price), :record(buyer, bits), :sign_it, :revert,
        :ask_for(bits), :rename(buyer), :reprice(price), :switch_royalty, :switch_contact, :close,
        :reopen, :add_note, :send_back, :hand_to(person),
      ]

      // Half of the steps are the first five kinds, so that rights keep changing hands.
      kind = rng.below(if rng.below(2) == 0 { 5 } else { steps.size })
      step = steps[kind]
      by = if rng.below(3) == 0 { some(Person.all[rng.below(3)]) } else { none }
      at = game.book.choose_for(step, edit rng)
      outcomes.add((kind, game.take_step(by, at, step)))
      game.check_turn(turn, at)
    }

    game.check_after_crash()
    expect outcomes.size == 2 * 15
  })
}
