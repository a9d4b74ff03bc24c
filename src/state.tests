// These tests break each rule on purpose. The mutations never do, so nothing else would notice if a
// rule were weakened or removed. Each names the rule that refuses, so that no other can cover for
// it.

const english_audio = rights.block([:english], [:audio])
const all_english = rights.block([:english], rights.Format.all)
const ninth_tower = Novel { title: "The Ninth Tower", author: "Baek Do-ha" }
const today = seoul.date(Moment.epoch())
const agreed = Terms { advance: 5_000, royalty: 7 }

// Dana, the director, has signed Mina's deal for English audio. Mina has a Thai buyer who is ready,
// and so is Joon's, who wants all of English and hasn't heard of the sale. Mina is still talking to
// three more. One hasn't named an advance, and one hasn't heard of the sale.
fn sample_state() -> State {
  var sample = State {}
  sample.novels.put("tower", ninth_tower)
  sample.negotiations.put("deal", signed(ready("mina", english_audio), "dana"))
  sample.negotiations.put("thai", ready("mina", rights.block([:thai], [:comics])))
  sample.negotiations.put("late", ready("joon", all_english))
  sample.negotiations.put("open", talking("mina", rights.block([:french], [:audio])))
  sample.negotiations.put("unpriced", talking("mina", rights.block([:german], [:audio])))
  sample.negotiations.put("untold", talking("mina", all_english))
  for id in sample.negotiations.all().keys() { sample.terms.put(id, Private(id, agreed)) }
  sample.terms.put("unpriced", Private("unpriced", Terms {}))
  sample.history.put(("deal", "1"), entry("deal", "dana", "signed the deal"))
  sample
}

fn talking(agent_id: Str, requested: List<Right>) -> Negotiation {
  Negotiation { novel_id: "tower", agent_id, buyer: "A buyer", requested, stage: :negotiating }
}

fn ready(agent_id: Str, requested: List<Right>) -> Negotiation {
  Negotiation { ..talking(agent_id, requested), stage: :ready }
}

fn signed(saved: Negotiation, director_id: Str) -> Negotiation {
  signature = Signature { director_id, at: Moment.epoch() }
  Negotiation { ..saved, stage: :signed, signature, span: Span { first: today, last: none } }
}

fn entry(id: Str, author_id: Str, event: Str) -> Private<Entry> {
  Private(id, Entry { at: Moment.epoch(), author_id, event, note: "Agreed" })
}

const allowed = "allowed"

fn allowed_if(is_fair: Bool, rule: Str) -> Text {
  if is_fair { allowed } else { rule }
}

// Returns the name of the first rule that refuses the edit, or else `allowed`.
fn verdict(user_id: Str, make_edit: fn(edit State)) -> Text {
  verdict_after(_ => {}, user_id, make_edit)
}

// The same, for a book that `prepare` has added to.
fn verdict_after(prepare: fn(edit State), user_id: Str, make_edit: fn(edit State)) -> Text {
  role = if user_id == "dana" { Role.director } else { Role.agent }
  var before = sample_state()
  prepare(edit before)
  var after = copy before, tx = saved_state.fake_tx(user_id, Moment.epoch(), role.rank())
  make_edit(edit after)
  saved_state.run_rules(before, after, edit tx)
  tx.broken_rule?.text() else allowed
}

// These add to the history as well, so that it's another rule that decides.
fn add(edit current: State, id: Str, added: Negotiation) {
  current.negotiations.put(id, added)
  current.terms.put(id, Private(id, agreed))
  current.history.put((id, "1"), entry(id, added.agent_id, "opened it"))
}

fn save(edit current: State, user_id: Str, id: Str, change: fn(Negotiation) -> Negotiation) {
  current.negotiations.put(id, change(current.negotiations.get(id) else panic("it's a sample")))
  current.history.put((id, "2"), entry(id, user_id, "changed it"))
}

fn adding(user_id: Str, negotiation: Negotiation, terms: Terms = agreed) -> Text {
  verdict(user_id, current => {
    current.negotiations.put("new", negotiation)
    current.terms.put("new", Private("new", terms))
    current.history.put(("new", "1"), entry("new", user_id, "recorded it"))
  })
}

fn changing(
  user_id: Str,
  id: Str,
  change: fn(Negotiation) -> Negotiation,
  terms: Terms? = none,
) -> Text {
  verdict(user_id, current => {
    save(edit current, user_id, id, change)
    if terms is some(changed) { current.terms.put(id, Private(id, changed)) }
  })
}

fn repricing(user_id: Str, id: Str, terms: Terms = Terms { advance: 1 }) -> Text {
  changing(user_id, id, it => copy it, terms: terms)
}

test "only a director changes anyone's name" {
  user_id = each("mina", "joon", "dana")
  expect verdict(user_id, current => current.names.put(each("mina", "dana"), "Mina"))
    == allowed_if(user_id == "dana", "only a director changes anyone's name")
}

test "only a director invites, and in their own name" {
  (user_id, inviter_id) = (each("mina", "dana"), each("mina", "dana"))
  expect verdict(user_id, current => current.inviters.put("guest", inviter_id)) == allowed_if(
    user_id == "dana" and inviter_id == "dana",
    "only a director invites, and in their own name",
  )
}

test "no new name looks blank" {
  name = each("탑", "\u{3164}")
  expected = allowed_if(name == "탑", "no new name looks blank")
  expect verdict("dana", current => current.names.put("mina", name)) == expected
  expect changing("mina", "open", it => Negotiation { ..it, buyer: name }) == expected
  for novel in [Novel { ..ninth_tower, title: name }, Novel { ..ninth_tower, author: name }] {
    expect verdict("dana", current => current.novels.put("new", novel)) == expected
  }
}

test "a blank name that's already saved doesn't hold up its negotiation" {
  saved = Negotiation { ..talking("mina", all_english), buyer: "\u{3164}" }
  expect verdict_after(
    current => current.negotiations.put("open", saved),
    "mina",
    current => save(edit current, "mina", "open", it => Negotiation { ..it, stage: :closed }),
  ) == allowed
}

test "only a director changes the catalog, and no novel leaves it" {
  rule = "only a director changes the catalog, and no novel leaves it"
  novel = Novel { title: "Moonlit Ledger", author: "Han Seo-yun" }
  expect verdict("dana", current => current.novels.put("ledger", novel)) == allowed
  expect verdict("mina", current => current.novels.put(each("ledger", "tower"), novel)) == rule
  expect verdict("dana", current => current.novels.remove("tower")) == rule
}

test "only its agent edits a negotiation" {
  (rule, user_id) = ("only its agent edits a negotiation", each("mina", "joon", "dana"))
  if_hers = allowed_if(user_id == "mina", rule)
  expect adding(user_id, talking("mina", all_english)) == if_hers
  expect changing(user_id, "open", it => Negotiation { ..it, buyer: "Another" }) == if_hers
  expect changing(user_id, "open", it => Negotiation { ..it, requested: all_english }) == if_hers
  expect changing(user_id, "open", it => Negotiation { ..it, stage: :ready }) == if_hers
  expect changing(user_id, "thai", it => Negotiation { ..it, stage: :closed }) == if_hers
  expect changing(user_id, "untold", it => Negotiation { ..it, ruled_out: english_audio })
    == if_hers
  expect repricing(user_id, "open") == if_hers
  expect changing(user_id, "thai", it => Negotiation { ..it, novel_id: "ledger" }) == rule
  expect changing(user_id, "open", it => Negotiation { ..it, agent_id: "joon" })
    == allowed_if(user_id == "dana", rule)
}

test "a director can't take a negotiation over and change its terms in one go" {
  terms = each(copy agreed, Terms { advance: 1 })
  expect changing("dana", "open", it => Negotiation { ..it, agent_id: "dana" }, terms: terms)
    == allowed_if(terms == agreed, "only its agent edits a negotiation")
}

test "a narrowed proposal is just what's requested and unsold" {
  rule = "a narrowed proposal is just what's requested and unsold"
  told = each(copy english_audio, rights.block([:english], [:comics]), copy all_english)
  expect changing("joon", "late", it => Negotiation { ..it, ruled_out: told, stage: :negotiating })
    == allowed_if(told == english_audio, rule)
  expect adding("mina", Negotiation { ..talking("mina", all_english), ruled_out: told }) == rule
}

test "a call-back counts only for its own buyer and rights" {
  (buyer, is_kept) = (each("A buyer", "a  BUYER", "Another"), each(true, false))
  asked = rights.block([:english], [each(:audio, :comics)])
  told = Negotiation { ..talking("mina", asked), ruled_out: english_audio }
  ruled_out: List<Right> = if is_kept { english_audio } else { [] }
  edited = Negotiation { ..told, buyer, requested: all_english, ruled_out }
  is_fair = is_kept == (buyer != "Another" and asked == english_audio)
  expect verdict_after(
    current => current.negotiations.put("untold", told),
    "mina",
    current => save(edit current, "mina", "untold", _ => copy edited),
  ) == allowed_if(is_fair, "a call-back counts only for its own buyer and rights")
}

const as_agreed = "what's ready to sign is what the buyer agreed to"

test "it doesn't stay ready while its buyer, rights, money or term change" {
  stage = each(Stage.ready, Stage.negotiating)
  if_taken_off = allowed_if(stage is :negotiating, as_agreed)
  french = rights.block([:french], [:comics])
  expect changing("mina", "thai", it => Negotiation { ..it, stage, buyer: "Another" })
    == if_taken_off
  expect changing("mina", "thai", it => Negotiation { ..it, stage, requested: french })
    == if_taken_off
  expect changing("joon", "late", it => Negotiation { ..it, stage, ruled_out: english_audio })
    == if_taken_off
  for terms in [
    Terms { ..agreed, advance: 5_001 },
    Terms { ..agreed, advance: none },
    Terms { ..agreed, royalty: 7.01 },
    Terms { ..agreed, royalty: none },
    Terms { ..agreed, months: 36 },
  ] {
    expect changing("mina", "thai", it => Negotiation { ..it, stage }, terms: terms) == if_taken_off
  }

  expect repricing("mina", "thai", terms: Terms { ..agreed, contact: "Ploy" }) == allowed
}

test "it isn't made ready with no advance, or while a call-back is due" {
  id = each("open", "unpriced", "untold")
  expect changing("mina", id, it => Negotiation { ..it, stage: :ready })
    == allowed_if(id == "open", as_agreed)

  polish = ready("mina", rights.block([:polish], [:audio]))
  expect adding("mina", polish, terms: Terms { advance: 0 }) == allowed
  expect adding("mina", polish, terms: Terms { royalty: 7 }) == as_agreed
  expect adding("mina", ready("mina", [])) == as_agreed
}

test "a director signs, and only what's ready and up to date" {
  rule = "a director signs, and only what's ready and up to date"
  expect changing("dana", "thai", it => signed(it, "dana")) == allowed
  expect changing("mina", "thai", it => signed(it, each("mina", "dana"))) == rule
  expect changing("dana", "thai", it => signed(it, "mina")) == rule
  expect changing("dana", "late", it => signed(it, "dana")) == rule
  expect adding("dana", signed(ready("dana", rights.block([:french], [:audio])), "dana")) == rule
}

// The rule about agents lets a director edit these, so only the rules about signing are left.
test "a director's own negotiation is signed as it was marked ready" {
  (stage, buyer) = (each(Stage.ready, Stage.negotiating), each("A buyer", "Another"))
  terms = each(copy agreed, Terms { advance: 1 })
  own = Negotiation { ..ready("dana", rights.block([:polish], [:audio])), stage }
  outcome = verdict_after(current => add(edit current, "own", own), "dana", current => {
    save(edit current, "dana", "own", it => signed(Negotiation { ..it, buyer }, "dana"))
    current.terms.put("own", Private("own", terms))
  })

  expect (outcome == allowed) == (stage is :ready and buyer == "A buyer" and terms == agreed)
}

fn day(from_today: Int) -> Date { today.plus_days(from_today) else panic("it's in 1970") }

const for_term = "a deal runs from its start for the agreed term"

test "a deal runs from its start for the agreed term" {
  months: Months? = each(none, some(1))
  last = each(none, some(day(29)), some(day(30)), some(day(31)))
  span = each(some(Span { first: day(each(-1, 0, 1)), last }), none)
  is_fair = span == Span { first: today, last: if months is none { none } else { day(30) } }
  expect verdict_after(
    current => current.terms.put("thai", Private("thai", Terms { ..agreed, months })),
    "dana",
    current => save(edit current, "dana", "thai", it => Negotiation { ..signed(it, "dana"), span }),
  ) == allowed_if(is_fair, for_term)
  expect changing("mina", "open", it => Negotiation { ..it, span })
    == allowed_if(span is none, for_term)
}

test "whoever sends it for signing is its agent when it's signed" {
  (agent_id, stage) = (each("joon", "dana"), each(Stage.ready, Stage.negotiating))
  expect changing("dana", "thai", it => Negotiation { ..it, agent_id, stage }) == allowed_if(
    stage is :negotiating,
    "whoever sends it for signing is its agent when it's signed",
  )
}

test "no right is sold twice, even by two signings that would each do alone" {
  language = each(rights.Language.thai, :french)
  rival = ready("joon", rights.block([language], [:comics]))
  expect verdict_after(current => add(edit current, "rival", rival), "dana", current => {
    for id in ["thai", "rival"] { save(edit current, "dana", id, it => signed(it, "dana")) }
  }) == allowed_if(language is :french, "no right is sold twice")
}

test "a director can only revert a deal or change its last day" {
  rule = "a director can only revert a deal or change its last day"
  expect changing("dana", "deal", it => Negotiation { ..it, stage: :reverted }) == allowed
  expect changing("mina", "deal", it => Negotiation { ..it, stage: :reverted }) == rule
  expect changing("mina", "deal", it => Negotiation { ..it, stage: :negotiating }) == rule
  expect changing(each("mina", "dana"), "deal", it => Negotiation { ..it, stage: :ready })
    != allowed
  expect changing("dana", "deal", it => Negotiation { ..it, agent_id: "joon" }) == rule
  expect changing("mina", "deal", it => Negotiation { ..it, requested: all_english }) == rule
  expect repricing("mina", "deal") == rule
}

// Has the sample's deal end on that day.
fn end_deal(edit current: State, last: Date) {
  _ = current.negotiations.update("deal", it => { it.span = Span { first: day(-400), last } })
}

test "a deal's rights and titles are its own through its last day, and it can be reverted until then" {
  last = day(each(-1, 0))
  has_expired = last < today
  expect verdict_after(
    current => end_deal(edit current, last),
    "dana",
    current => save(edit current, "dana", "late", it => signed(it, "dana")),
  ) == allowed_if(has_expired, "a director signs, and only what's ready and up to date")
  expect verdict_after(
    current => end_deal(edit current, last),
    "dana",
    current => save(edit current, "dana", "deal", it => Negotiation { ..it, stage: :reverted }),
  ) == allowed_if(not has_expired, "a director can only revert a deal or change its last day")
  expect verdict_after(current => end_deal(edit current, last), "dana", current => {
    current.novels.put("tower", Novel { ..ninth_tower, title: "Winter Court" })
    current.former_namings.put("deal", ninth_tower.naming())
    current.novels.put("again", ninth_tower)
  }) == allowed_if(has_expired, "no novel is listed as what another was sold as")
}

test "two deals for a right clash just if they share a day" {
  last = day(each(-1, 0, 1))
  var book = sample_state()
  end_deal(edit book, last)
  book.negotiations.put("late", signed(ready("joon", all_english), "dana"))
  expect book.is_exclusive(each("deal", "late")) == (last < today)
}

test "a deal keeps the titles and author that it was signed under" {
  rule = "a deal keeps the titles and author that it was signed under"
  edited = each(
    Novel { ..ninth_tower, title: "Winter Court" },
    Novel { ..ninth_tower, korean_title: "겨울 궁정" },
    Novel { ..ninth_tower, author: "Park Jin" },
  )

  (id, kept) = (each("deal", "thai"), each(ninth_tower.naming(), edited.naming()))
  expect verdict("dana", current => current.novels.put("tower", edited)) == rule
  expect verdict("dana", current => {
    current.novels.put("tower", edited)
    current.former_namings.put(id, kept)
  }) == allowed_if(id == "deal" and kept == ninth_tower.naming(), rule)
}

test "no novel is listed as what another was sold as" {
  author = each("Baek Do-ha", "baek doha", "Park Jin")
  expect verdict("dana", current => {
    current.novels.put("tower", Novel { ..ninth_tower, title: "Winter Court" })
    current.former_namings.put("deal", ninth_tower.naming())
    current.novels.put("again", Novel { ..ninth_tower, author })
  }) == allowed_if(author == "Park Jin", "no novel is listed as what another was sold as")
}

test "no novel is sold as what another was sold as" {
  (last, author) = (day(each(-1, 0)), each("Baek Do-ha", "Park Jin"))
  expect verdict_after(
    current => {
      end_deal(edit current, last)
      current.novels.put("tower", Novel { ..ninth_tower, title: "Winter Court" })
      current.former_namings.put("deal", ninth_tower.naming())
      current.novels.put("again", Novel { title: "[The Ninth Tower]", author })
      add(edit current, "second", Negotiation { ..ready("joon", english_audio), novel_id: "again" })
    },
    "dana",
    current => save(edit current, "dana", "second", it => signed(it, "dana")),
  )
    == allowed_if(
      last < today or author == "Park Jin",
      "no novel is sold as what another was sold as",
    )
}

test "every change is added to the history" {
  rule = "every change is added to the history"
  expect verdict("mina", current => current.negotiations.put("open", talking("mina", all_english)))
    == rule
  expect verdict("mina", current => current.terms.put("open", Private("open", Terms {}))) == rule
  expect verdict("dana", current => current.history.remove(("deal", "1"))) == rule
  expect verdict(
    "dana",
    current => current.history.put(("deal", "1"), entry("deal", "dana", "lied")),
  ) == rule
  expect verdict("mina", current => {
    current.negotiations.remove("thai")
    current.history.put(("thai", "2"), entry("thai", "mina", "removed it"))
  }) == "only its agent edits a negotiation"
}

test "only its agent or a director adds to a history, and in their own name" {
  (user_id, author_id) = (each("mina", "joon", "dana"), each("mina", "joon", "dana"))
  line = entry("open", author_id, "added a note")
  expect verdict(user_id, current => current.history.put(("open", "2"), line)) == allowed_if(
    user_id != "joon" and author_id == user_id,
    "only its agent or a director adds to a history, and in their own name",
  )
}

test "a line or a signature bears the time of its change" {
  at = Moment.epoch() + each(0ms, 1ms)
  expected = allowed_if(at == Moment.epoch(), "a line or a signature bears the time of its change")
  line = Private("open", Entry { at, author_id: "mina", event: "added a note", note: "" })
  expect verdict("mina", current => current.history.put(("open", "2"), line)) == expected
  signature = Signature { director_id: "dana", at }
  expect changing("dana", "thai", it => Negotiation { ..signed(it, "dana"), signature }) == expected
}

test "a private row's owner is the negotiation that it's under" {
  (terms_owner, line_owner) = (each("open", "late"), each("open", "late"))
  expect verdict("mina", current => {
    current.terms.put("open", Private(terms_owner, agreed))
    current.history.put(("open", "2"), entry(line_owner, "mina", "changed it"))
  })
    == allowed_if(
      terms_owner == "open" and line_owner == "open",
      "a private row's owner is the negotiation that it's under",
    )
}

test "a negotiation has a novel and terms" {
  (rule, added) = ("a negotiation has a novel and terms", talking("mina", all_english))
  expect adding("mina", Negotiation { ..added, novel_id: "unlisted" }) == rule
  id = each("new", "open")
  expect verdict("mina", current => {
    current.negotiations.put(id, added)
    current.terms.remove(id)
    current.history.put((id, "2"), entry(id, "mina", "changed it"))
  }) == rule
}

// ## Renewals

fn renewal(stage: Stage = :inquiry, agent_id: Str = "mina") -> Negotiation {
  Negotiation { ..talking(agent_id, english_audio), stage, renews: "deal" }
}

// Gives the sample's deal a last day, and a renewal.
fn renew_deal(edit current: State, last: Date, stage: Stage) {
  end_deal(edit current, last)
  add(edit current, "renewal", renewal(stage: stage))
}

const stays_linked = "a renewal is opened on a deal in force, and stays its renewal"
const one_renewal = "a deal has one renewal that's open or signed"

test "a renewal is opened by its deal's agent or a director, once that has started and until it ends" {
  user_id = each("mina", "joon", "dana")
  span = Span { first: day(each(0, 1)), last: each(some(day(9)), some(day(-1)), none) }
  expect verdict_after(
    current => _ = current.negotiations.update("deal", it => { it.span = span }),
    user_id,
    current => add(edit current, "renewal", renewal(agent_id: user_id)),
  ) == allowed_if(user_id != "joon" and span == Span { first: today, last: day(9) }, stays_linked)
  expect adding("mina", Negotiation { ..renewal(), renews: each("open", "unknown") })
    == stays_linked
  expect changing("mina", "untold", it => Negotiation { ..it, renews: "deal" }) == stays_linked
}

test "a renewal starts the day after its deal's last, or as it's signed if that has expired" {
  (last, first) = (day(each(-2, 0)), day(each(0, 1, 2)))
  renews: Text? = each(some("deal"), none)
  is_in_time = last == today
  span = Span { first, last: none }
  expect verdict_after(
    current => renew_deal(edit current, last, :ready),
    "dana",
    current => save(edit current, "dana", "renewal", it => Negotiation {
      ..signed(it, "dana"),
      span,
      renews,
    }),
  )
    == if first != day(if is_in_time { 1 } else { 0 }) {
      for_term
    } else {
      allowed_if((renews is not none) == is_in_time, stays_linked)
    }
}

test "a renewal has its deal's buyer, and only its rights" {
  (last, stage) = (day(each(-1, 0)), each(Stage.inquiry, Stage.closed))
  for edited in [
    Negotiation { ..renewal(stage: stage), buyer: "Another" },
    Negotiation { ..renewal(stage: stage), requested: all_english },
  ] {
    expect verdict_after(
      current => renew_deal(edit current, last, stage),
      "mina",
      current => save(edit current, "mina", "renewal", _ => copy edited),
    ) == allowed_if(last < today, "a renewal has its deal's buyer, and only its rights")
  }
}

test "a deal has one renewal that's open or signed" {
  (last, stage) = (day(each(-1, 0)), each(Stage.inquiry, Stage.closed))
  expect verdict_after(current => end_deal(edit current, today), "mina", current => {
    for id in ["first", "second"] { add(edit current, id, renewal()) }
  }) == one_renewal

  expect verdict_after(
    current => renew_deal(edit current, today, stage),
    "mina",
    current => add(edit current, "second", renewal()),
  ) == allowed_if(stage is :closed, one_renewal)
  expect verdict_after(
    current => {
      renew_deal(edit current, last, stage)
      add(edit current, "second", renewal(stage: :closed))
    },
    "mina",
    current => save(edit current, "mina", "second", _ => renewal()),
  ) == allowed_if(stage is :closed or last < today, one_renewal)
}

test "a deal isn't reverted before its renewal" {
  stage = each(Stage.ready, Stage.signed, Stage.reverted)
  expect verdict_after(
    current => renew_deal(edit current, today, stage),
    "dana",
    current => save(edit current, "dana", "deal", it => Negotiation { ..it, stage: :reverted }),
  ) == allowed_if(stage is not :signed, "a deal isn't reverted before its renewal")
}

// ## Changing a last day

// Gives the sample's deal these days, as a change of its last day would.
fn redate(edit current: State, user_id: Str, span: Span?, reason: Str = "Launch delayed") {
  _ = current.negotiations.update("deal", it => {
    it.signed_span = it.signed_days()
    it.span = span
  })

  line = Entry { at: Moment.epoch(), author_id: user_id, event: "changed it", note: reason }
  current.history.put(("deal", "2"), Private("deal", line))
}

const ten_days = Span { first: today, last: day(9) }

test "only a director changes a last day, of a deal that isn't reverted, and nothing else with it" {
  rule = "a director can only revert a deal or change its last day"
  user_id = each("mina", "dana")
  expect verdict(user_id, current => redate(edit current, user_id, ten_days))
    == allowed_if(user_id == "dana", rule)
  expect verdict_after(
    current => _ = current.negotiations.update("deal", it => { it.stage = :reverted }),
    "dana",
    current => redate(edit current, "dana", ten_days),
  ) == rule

  // The deal is Dana's own here, so that the rule about agents doesn't decide.
  part = each("buyer", "rights", "money", "stage", "first day", "signed days")
  expect verdict_after(
    current => _ = current.negotiations.update("deal", it => { it.agent_id = "dana" }),
    "dana",
    current => {
      redate(edit current, "dana", ten_days)
      if part == "money" {
        current.terms.put("deal", Private("deal", Terms { advance: 1 }))
      }

      _ = current.negotiations.update("deal", it => match part {
        "buyer" => it.buyer = "Another"
        "rights" => it.requested = all_english
        "stage" => it.stage = :reverted
        "first day" => it.span = Span { ..ten_days, first: day(1) }
        "signed days" => it.signed_span = none
        else => {}
      })
    },
  ) == if part == "signed days" { for_term } else { rule }
}

test "a negotiation has no signed days before it's signed" {
  expect changing("mina", "open", it => Negotiation { ..it, signed_span: ten_days }) == for_term
  expect adding("mina", Negotiation { ..talking("mina", all_english), signed_span: ten_days })
    == for_term
}

test "a new last day is within 360 months of the first" {
  last = each("none", "1969-12-31", "1970-01-01", "1999-12-31", "2000-01-01")
  expect verdict_after(
    current => _ = current.negotiations.update("deal", it => { it.span = ten_days }),
    "dana",
    current => redate(edit current, "dana", Span { first: today, last: Date.parse(last) }),
  )
    == allowed_if(
      last is "1970-01-01" | "1999-12-31",
      "a new last day is within 360 months of the first",
    )
}

test "a deal with a signed renewal keeps its last day" {
  stage = each(Stage.ready, Stage.signed, Stage.reverted)
  expect verdict_after(
    current => renew_deal(edit current, day(5), stage),
    "dana",
    current => redate(edit current, "dana", Span { first: day(-400), last: day(each(4, 6)) }),
  ) == allowed_if(stage is not :signed, "a deal with a signed renewal keeps its last day")
}

test "a step that needs a reason has one that can be seen" {
  reason = each("Launch delayed", " ", "", "\u{3164}", "\u{2800}")
  expected =
    allowed_if(reason == "Launch delayed", "a step that needs a reason has one that can be seen")
  expect verdict("dana", current => redate(edit current, "dana", ten_days, reason: reason))
    == expected
  for (user_id, id, stage) in [
    ("dana", "deal", Stage.reverted),
    ("dana", "thai", :negotiating),
    ("mina", "thai", :negotiating),
  ] {
    line = Entry { at: Moment.epoch(), author_id: user_id, event: "changed it", note: reason }
    expect verdict(user_id, current => {
      _ = current.negotiations.update(id, it => { it.stage = stage })
      current.history.put((id, "2"), Private(id, line))
    }) == if user_id == "dana" { expected } else { allowed }
  }

  expect verdict("dana", current => {
    redate(edit current, "dana", ten_days)
    current.history.remove(("deal", "2"))
  }) == "every change is added to the history"
}

test "a new last day doesn't sell a right twice" {
  last = day(each(-1, 0))
  expect verdict_after(
    current => {
      end_deal(edit current, day(-5))
      current.negotiations.put("late", signed(ready("joon", all_english), "dana"))
    },
    "dana",
    current => redate(edit current, "dana", Span { first: day(-400), last }),
  ) == allowed_if(last < today, "no right is sold twice")
}

test "a deal isn't put back in force under another entry's titles" {
  (last, author) = (day(each(-1, 0)), each("Baek Do-ha", "Park Jin"))
  expect verdict_after(
    current => {
      end_deal(edit current, day(-5))
      current.novels.put("tower", Novel { ..ninth_tower, title: "Winter Court" })
      current.former_namings.put("deal", ninth_tower.naming())
      current.novels.put("again", Novel { ..ninth_tower, author })
    },
    "dana",
    current => redate(edit current, "dana", Span { first: day(-400), last }),
  )
    == allowed_if(
      last < today or author == "Park Jin",
      "a deal isn't put back in force under another entry's titles",
    )
}

test "an unsigned renewal is only unlinked by a director, as its deal is put back in force" {
  (user_id, last) = (each("mina", "dana"), day(each(-1, 0)))
  expect verdict_after(
    current => renew_deal(edit current, last, :inquiry),
    user_id,
    current => save(edit current, user_id, "renewal", it => Negotiation { ..it, renews: none }),
  ) == stays_linked

  (new_last, deal_id) = (day(each(-2, 1)), each("deal", "undone"))
  expect verdict_after(
    current => {
      end_deal(edit current, last)
      add(edit current, "undone", Negotiation {
        ..signed(ready("mina", english_audio), "dana"),
        stage: :reverted,
      })

      add(edit current, "renewal", Negotiation { ..renewal(), renews: deal_id })
    },
    user_id,
    current => {
      redate(edit current, user_id, Span { first: day(-400), last: new_last })
      save(edit current, user_id, "renewal", it => Negotiation { ..it, renews: none })
    },
  )
    == allowed_if(
      user_id == "dana" and deal_id == "deal" and last < today <= new_last,
      stays_linked,
    )
}

test "a deal isn't put back in force with a wrongly linked renewal" {
  (last, closed) = (day(each(-1, 0)), renewal(stage: :closed))
  second = each(
    copy closed,
    renewal(),
    Negotiation { ..closed, buyer: "Another" },
    Negotiation { ..closed, requested: all_english },
  )

  expect verdict_after(
    current => {
      renew_deal(edit current, day(-5), :inquiry)
      add(edit current, "second", second)
    },
    "dana",
    current => redate(edit current, "dana", Span { first: day(-400), last }),
  )
    == allowed_if(
      last < today or second == closed,
      "a deal isn't put back in force with a wrongly linked renewal",
    )
}
