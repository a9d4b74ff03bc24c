// These tests break each rule on purpose. The mutations never do, so nothing else would notice if a
// rule were weakened or removed.

const english_audio = rights.block([:english], [:audio])
const all_english = rights.block([:english], rights.Format.all)
const agreed = Terms { advance: 5_000, royalty: 7 }

// Dana, the director, has signed Mina's deal for English audio. Mina has a Thai buyer who is ready,
// and so is Joon's, who wants all of English and hasn't heard of the sale.
fn sample_state() -> State {
  var sample = State {}
  sample.novels.put("tower", Novel { title: "The Ninth Tower", author: "Baek Do-ha" })
  sample.negotiations.put("deal", signed(ready("mina", english_audio), "dana"))
  sample.negotiations.put("thai", ready("mina", rights.block([:thai], [:comics])))
  sample.negotiations.put("late", ready("joon", all_english))
  for id in ["deal", "thai", "late"] { sample.terms.put(id, Private(id, agreed)) }
  sample.history.put(("deal", "1"), entry("deal", "signed the deal"))
  sample
}

fn ready(agent_id: Str, requested: List<Right>) -> Negotiation {
  Negotiation { novel_id: "tower", agent_id, buyer: "A buyer", requested, stage: :ready }
}

fn signed(saved: Negotiation, director_id: Str) -> Negotiation {
  Negotiation { ..saved, stage: :signed, signature: Signature { director_id, at: Moment.epoch() } }
}

fn entry(id: Str, event: Str) -> Private<Entry> {
  Private(id, Entry { at: Moment.epoch(), author_id: "dana", event, note: "" })
}

fn broken_rule(user_id: Str, make_edit: fn(edit State)) -> Text? {
  role = if user_id == "dana" { Role.director } else { Role.agent }
  before = sample_state()
  var after = copy before, tx = saved_state.fake_tx(user_id, Moment.epoch(), role.rank())
  make_edit(edit after)
  saved_state.run_rules(before, after, edit tx)
  tx.broken_rule.map(name => Text(name.text()))
}

fn is_allowed(user_id: Str, make_edit: fn(edit State)) -> Bool {
  broken_rule(user_id, make_edit) is none
}

// These three add to the history as well, so that it's another rule that decides.
fn may_save(user_id: Str, id: Str, negotiation: Negotiation) -> Bool {
  is_allowed(user_id, current => {
    current.negotiations.put(id, negotiation)
    if not current.terms.has(id) { current.terms.put(id, Private(id, agreed)) }
    current.history.put((id, "2"), entry(id, "changed it"))
  })
}

fn may_change(user_id: Str, id: Str, change: fn(Negotiation) -> Negotiation) -> Bool {
  may_save(
    user_id,
    id,
    change(sample_state().negotiations.get(id) else panic("it's in the sample")),
  )
}

fn may_set_price(user_id: Str, id: Str) -> Bool {
  is_allowed(user_id, current => {
    current.terms.put(id, Private(id, Terms { advance: 1 }))
    current.history.put((id, "2"), entry(id, "changed it"))
  })
}

test "only a director can set someone else's name" {
  expect is_allowed(each("mina", "dana"), current => current.names.put("mina", "Mina"))
  expect not is_allowed("joon", current => current.names.put("mina", "Mina"))
}

test "only a director changes the catalog, and no novel leaves it" {
  novel = Novel { title: "Moonlit Ledger", author: "Han Seo-yun" }
  expect is_allowed("dana", current => current.novels.put("ledger", novel))
  expect not is_allowed("mina", current => current.novels.put("ledger", novel))
  expect not is_allowed("dana", current => current.novels.remove("tower"))
}

test "only its agent edits a negotiation" {
  user_id = each("mina", "joon", "dana")
  is_hers = user_id == "mina"
  expect may_save(user_id, "new", ready("mina", all_english)) == is_hers
  expect may_change(user_id, "thai", it => Negotiation { ..it, buyer: "Another" }) == is_hers
  expect may_change(user_id, "thai", it => Negotiation { ..it, requested: all_english }) == is_hers
  expect may_change(user_id, "thai", it => Negotiation { ..it, stage: :closed }) == is_hers
  expect may_set_price(user_id, "thai") == is_hers
  expect not may_change(user_id, "thai", it => Negotiation { ..it, novel_id: "ledger" })
  expect may_change(user_id, "thai", it => Negotiation { ..it, agent_id: "joon" })
    == (user_id == "dana")
}

test "a narrowed proposal is just what's requested and unsold" {
  expect may_change("joon", "late", it => Negotiation { ..it, ruled_out: english_audio })
  wrong = each(rights.block([:english], [:comics]), copy all_english)
  expect not may_change("joon", "late", it => Negotiation { ..it, ruled_out: wrong })
}

test "a director signs, and only what's ready and up to date" {
  expect may_change("dana", "thai", it => signed(it, "dana"))
  expect not may_change("mina", "thai", it => signed(it, each("mina", "dana")))
  expect not may_change("dana", "thai", it => signed(it, "mina"))
  expect not may_change("dana", "late", it => signed(it, "dana"))
  expect not may_save(
    "dana",
    "new",
    signed(ready("dana", rights.block([:french], [:audio])), "dana"),
  )
}

test "no right is sold twice, even by two signings that would each do alone" {
  var before = sample_state()
  before.negotiations.put("rival", ready("joon", rights.block([each(:thai, :french)], [:comics])))
  var after = copy before, tx = saved_state.fake_tx("dana", Moment.epoch(), Role.director.rank())
  for id in ["thai", "rival"] {
    _ = after.negotiations.update(id, it => { it = signed(it, "dana") })
    after.history.put((id, "2"), entry(id, "signed the deal"))
  }

  saved_state.run_rules(before, after, edit tx)
  is_french_sold = after.sold("tower").has(Right { language: :french, format: :comics })
  expect tx.broken_rule?.text()
    == if is_french_sold { none } else { some("no right is sold twice") }
}

test "a deal never changes, unless a director reverts it" {
  expect may_change("dana", "deal", it => Negotiation { ..it, stage: :reverted })
  expect not may_change("mina", "deal", it => Negotiation { ..it, stage: :reverted })
  expect not may_change(each("mina", "dana"), "deal", it => Negotiation { ..it, stage: :ready })
  expect not may_change("mina", "deal", it => Negotiation { ..it, requested: all_english })
  expect not may_set_price("mina", "deal")
}

test "every change is added to the history" {
  expect not is_allowed(
    "mina",
    current => current.negotiations.put("thai", ready("mina", all_english)),
  )
  expect not is_allowed("mina", current => current.terms.put("thai", Private("thai", Terms {})))
  expect not is_allowed("dana", current => current.history.remove(("deal", "1")))
  expect not is_allowed(
    "dana",
    current => current.history.put(("deal", "1"), entry("deal", "lied")),
  )
  expect not is_allowed("mina", current => {
    current.negotiations.remove("thai")
    current.history.put(("thai", "2"), entry("thai", "removed it"))
  })
}

test "a private row's owner is the negotiation that it's under" {
  (terms_owner, line_owner) = (each("thai", "late"), each("thai", "late"))
  broken = broken_rule("mina", current => {
    current.terms.put("thai", Private(terms_owner, agreed))
    current.history.put(("thai", "2"), entry(line_owner, "changed it"))
  })

  is_right = terms_owner == "thai" and line_owner == "thai"
  expect broken
    == if is_right {
      none
    } else {
      some("a private row's owner is the negotiation that it's under")
    }
}

test "a negotiation has a novel and terms" {
  (novel_id, has_terms) = (each("tower", "unlisted"), each(true, false))
  broken = broken_rule("mina", current => {
    added = Negotiation { novel_id, agent_id: "mina", buyer: "A buyer", requested: all_english }
    current.negotiations.put("new", added)
    current.terms.put("new", Private("new", agreed))
    current.history.put(("new", "1"), entry("new", "recorded it"))
    if not has_terms { current.terms.remove("new") }
  })

  is_whole = novel_id == "tower" and has_terms
  expect broken == if is_whole { none } else { some("a negotiation has a novel and terms") }
  expect not is_allowed("mina", current => {
    _ = current.negotiations.update("thai", it => { it.stage = :closed })
    current.terms.remove("thai")
    current.history.put(("thai", "2"), entry("thai", "closed it"))
  })
}
