import server/scenarios { anonymous, kill, start }
import ./main { play }
import ./office { asking, edit_interest, events, look_up, open_office }

with scenarios

test "an agent records a buyer's interest, and each edit goes in its history" {
  play(() => {
    office = open_office()
    was = asking("Lantern", [:thai, :english], [:audio])
    id = office.record(office.mina, was)
    saved = office.mina.send(Server.negotiations.interest(id))
    now = Interest { ..saved, requested: rights.block([:thai, :thai], [:comics]), royalty: 7.5 }
    _ = office.mina.send(Server.negotiations.update(id, Edit.of(saved, now)))

    expect look_up(office.joon, id).on_table == rights.block([:thai], [:comics])
    expect events(office.mina, id) == [
      "Mina changed the request to comics in Thai and changed the offer to $10,000 advance, 7.5% royalty",
      "Mina recorded interest in audio in English and Thai",
    ]

    expect office.mina.send(Server.negotiations.update(id, Edit.of(saved, was))) fails e
      and e.code == "changed_elsewhere"
  })
}

test "neither another agent nor a director can edit a negotiation" {
  play(() => {
    office = open_office()
    was = asking("Lantern", [:thai], [:audio])
    id = office.record(office.mina, was)
    editing = Server.negotiations.update(id, Edit.of(was, Interest { ..was, advance: 1 }))
    for other in [copy office.joon, copy office.director] {
      expect other.send(editing) fails e
        and e.message == "This is another agent's negotiation, so you can't change it."
      expect other.send(Server.negotiations.interest(id)) fails e and e.kind is :forbidden
    }

    expect office.joon.send(Server.history.add_note(id, "Hello")) fails e and e.kind is :forbidden
    expect anonymous().send(Server.negotiations.one(id)) fails e and e.kind is :signed_out
  })
}

test "only its agent and the directors see a negotiation's terms and history" {
  play(() => {
    office = open_office()
    id = office.record(office.mina, asking("Lantern", [:thai], [:audio], advance: 4_000))
    office.director.send(Server.history.add_note(id, "Ask for more."))
    for insider in [copy office.mina, copy office.director] {
      expect look_up(insider, id).terms?.advance == 4_000 and events(insider, id).size == 2
    }

    expect look_up(office.joon, id).terms is none and events(office.joon, id).is_empty()
  })
}

test "interest needs a novel and some rights, and a buyer can't bid against itself" {
  play(() => {
    office = open_office()
    interest = asking("Lantern Audio", [:thai, :french], [:audio])
    expect office.mina.send(Server.negotiations.record("none", interest)) fails e
      and e.kind is :not_found
    expect office.record(office.mina, asking("Lantern", [], [])) fails e
      and e.message == "Choose at least one language and format."

    _ = office.record(office.mina, interest)
    expect office.record(
      office.joon,
      asking("lantern  audio", [:french], [:comics, :audio]),
    ) fails e and e.message == "Mina is already talking to Lantern Audio about audio in French."
    _ = office.record(office.joon, asking("Lantern Audio", [:french], [:comics]))
  })
}

test "interest is recorded once, even if it's sent again after the server is killed" {
  play(() => {
    office = open_office()
    same_call = office.mina.with_header("idempotency-key", "k1")
    id = office.record(same_call, asking("Lantern", [:thai], [:audio]))
    kill()
    start([])
    expect office.record(same_call, asking("Lantern", [:thai], [:audio])) == id
    expect look_up(office.mina, id).terms?.advance == 10_000
  })
}

test "another kind of space doesn't make another buyer" {
  play(() => {
    office = open_office()
    _ = office.record(office.mina, asking("Lantern Audio", [:thai], [:audio]))
    respelled = "Lantern{each("\u{a0}", "\u{3000}", "\t")}Audio"
    expect office.record(office.joon, asking(respelled, [:thai], [:audio])) fails e
      and e.message.starts_with("Mina is already talking to Lantern Audio")

    id = office.record(office.joon, asking("Encre", [:thai], [:audio]))
    expect edit_interest(office.joon, id, it => Interest { ..it, buyer: respelled }) fails e
      and e.message.starts_with("Mina is already talking to Lantern Audio")

    _ = office.record(office.joon, asking(respelled, [:french], [:audio]))
    expect office.joon.send(Server.negotiations.buyers()).size == 2
  })
}
