import calls
import tasks
import server/scenarios { kill, start }
import ./main { play }
import ./negotiations { Interest }
import ./office {
  add_novel, asking, edit_interest, events, look_up, move_to, open_office, revert, send_back, sign,
  signing,
}
import ./people { invited }

with scenarios

test "a signing takes its cells from each rival, and leaves the rest" {
  play(() => {
    office = open_office()
    rival = office.record(office.joon, asking("Paper Crane", [:english, :thai], [:comics, :audio]))
    bystander = office.record(office.joon, asking("Encre", [:french], [:audio]))
    other_novel = office.mina.send(
      Server.negotiations.record(
        add_novel(office.director, "Moonlit Ledger"),
        asking("Lantern", [:thai], [:audio]),
      )
    )
    deal = office.ready(office.mina, asking("Lantern", [:thai, :german], [:audio]))
    sign(office.director, deal)

    expect look_up(office.mina, deal).stage is :signed
    narrowed = look_up(office.joon, rival)
    expect narrowed.on_table.map(right => right.label())
      == ["English comics", "English audio", "Thai comics"]
    expect narrowed.needs_call_back and narrowed.requested.size == 4
    expect events(office.joon, rival)[0] == "Rights director sold audio in Thai to Lantern"
    for id in [bystander, other_novel] {
      expect not look_up(office.director, id).needs_call_back
        and events(office.director, id).size == 1
    }
  })
}

test "of four signings that arrive together, one gets the cell that they all want" {
  play(() => {
    office = open_office()
    directors = [copy office.director, invited("Dana", :director).0]
    own_languages = [rights.Language.english, :french, :german, :polish]
    ids = own_languages.map(
      own => office.ready(office.mina, asking(own.label, [own, :thai], [:audio]))
    )
    signings = ids.map(id => Server.deals.sign(signing(office.director, id)))

    simulate(only: [], () => {
      replies = tasks.map_index(4, i => directors[i % 2].post_call(signings[i]))
      expect replies.count(reply => reply.status() == 200) == 1
      expect replies.count(reply => reply.contains("Another buyer has signed for audio in Thai"))
        == 3
      expect ids.count(id => look_up(office.mina, id).stage is :signed) == 1
      expect ids.count(id => look_up(office.mina, id).needs_call_back) == 3
    })
  })
}

test "a signing is saved once, and still stands, if the server crashes or its disk fails" {
  play(() => {
    office = open_office()
    ids = ["Lantern", "Encre"].map(
      buyer => office.ready(office.mina, asking(buyer, [:thai], [:audio]))
    )
    signings = ids.map(id => Server.deals.sign(signing(office.director, id)))
    same_call = office.director.with_header("idempotency-key", "first-signing")
    _ = simulate(() => same_call.post_call(signings[0]))
    same_call.send(signings[0])
    kill()
    start([])
    expect office.director.send(signings[1]) fails e and e.message.contains("Another buyer")
    expect events(office.mina, ids[0]).count(event => event.contains("signed the deal")) == 1
  })
}

test "an agent can't sign, send back or revert, even their own" {
  play(() => {
    office = open_office()
    id = office.ready(office.mina, asking("Lantern", [:thai], [:audio]))
    expect sign(office.mina, id) fails e and e.kind is :forbidden
    expect send_back(office.mina, id) fails e and e.kind is :forbidden
    sign(office.director, id)
    expect revert(office.mina, id) fails e and e.kind is :forbidden
  })
}

test "nothing is signed before it's ready, after it's sent back, or twice" {
  play(() => {
    office = open_office()
    id = office.record(office.mina, asking("Lantern", [:thai], [:audio]))
    expect sign(office.director, id) fails e and e.message.contains("hasn't marked")
    move_to(office.mina, id, :ready)
    send_back(office.director, id)
    expect sign(office.director, id) fails e and e.message.contains("hasn't marked")
    move_to(office.mina, id, :ready)
    sign(office.director, id)
    expect sign(office.director, id) fails e and e.message.contains("already been signed")
    expect move_to(office.mina, id, :closed) fails e and e.message.contains("has been signed")
  })
}

test "a director doesn't sign a price, or pass over a rival, that they haven't seen" {
  play(() => {
    office = open_office()
    id = office.ready(office.mina, asking("Lantern", [:thai], [:audio]))
    stale = Server.deals.sign(signing(office.director, id))
    if each(true, false) {
      edit_interest(office.mina, id, it => Interest { ..it, advance: 1 })
      move_to(office.mina, id, :ready)
    } else {
      _ = office.record(office.joon, asking("Encre", [:thai], [:audio], advance: 90_000))
    }

    expect office.director.send(stale) fails e and e.code == "changed_elsewhere"
    sign(office.director, id)
  })
}

test "a reverted deal's rights can be sold again, and it can't be signed again" {
  play(() => {
    office = open_office()
    ids = ["Lantern", "Encre"].map(
      buyer => office.ready(office.mina, asking(buyer, [:thai], [:audio]))
    )
    sign(office.director, ids[0])
    revert(office.director, ids[0])
    expect events(office.mina, ids[1])[0] == "Rights director put audio in Thai back on the table"
    expect sign(office.director, ids[0]) fails e and e.kind is :invalid
    expect move_to(office.mina, ids[0], :ready) fails e and e.kind is :forbidden
    sign(office.director, ids[1])
  })
}
