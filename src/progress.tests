import server/scenarios { wait }
import ./main { play }
import ./negotiations { Interest }
import ./office { asking, edit_interest, events, look_up, move_to, open_office, standing }

with scenarios

test "an agent takes a negotiation to the desk, closes it and reopens it" {
  play(() => {
    office = open_office()
    id = office.record(office.mina, asking("Lantern", [:thai], [:audio]))
    for stage in [Stage.negotiating, Stage.ready, Stage.closed, Stage.inquiry] {
      move_to(office.mina, id, stage)
      expect look_up(office.joon, id).stage == stage
    }

    expect events(office.mina, id)[..4] == [
      "Mina reopened it",
      "Mina closed it",
      "Mina sent it for signing",
      "Mina began negotiating",
    ]
  })
}

test "nobody else moves it, and its agent can't sign it" {
  play(() => {
    office = open_office()
    id = office.record(office.mina, asking("Lantern", [:thai], [:audio]))
    expect move_to(office.joon, id, :closed) fails e and e.kind is :forbidden
    expect move_to(office.director, id, :ready) fails e and e.kind is :forbidden
    expect move_to(office.mina, id, :signed) fails e and e.kind is :forbidden
    expect move_to(office.mina, id, :reverted) fails e and e.kind is :forbidden
  })
}

test "it isn't ready without an advance, or from a screen that's out of date" {
  play(() => {
    office = open_office()
    unpriced = Interest { ..asking("Lantern", [:thai], [:audio]), advance: none }
    id = office.record(office.mina, unpriced)
    expect move_to(office.mina, id, :ready) fails e and e.message.contains("agreed advance")

    stale = standing(office.mina, id)
    edit_interest(office.mina, id, it => Interest { ..it, advance: 0 })
    expect office.mina.send(Server.progress.move(stale, :ready)) fails e
      and e.code == "changed_elsewhere"
    move_to(office.mina, id, :ready)
  })
}

test "a new price takes it off the desk, and a new contact doesn't" {
  play(() => {
    office = open_office()
    id = office.ready(office.mina, asking("Lantern", [:thai], [:audio]))
    edit_interest(office.mina, id, it => Interest { ..it, contact: "Ploy" })
    expect look_up(office.mina, id).stage is :ready
    edit_interest(office.mina, id, it => Interest { ..it, royalty: 1 })
    expect look_up(office.mina, id).stage is :negotiating
  })
}

test "it can't be reopened once a colleague has taken up the same buyer" {
  play(() => {
    office = open_office()
    id = office.record(office.mina, asking("Lantern", [:thai], [:audio]))
    move_to(office.mina, id, :closed)
    _ = office.record(office.joon, asking("Lantern", [:thai], [:audio]))
    expect move_to(office.mina, id, :inquiry) fails e and e.message.starts_with("Joon is already")
  })
}

test "a follow-up can't be set for a day that has passed in Seoul" {
  play(() => {
    office = open_office()
    id = office.record(office.mina, asking("Lantern", [:thai], [:audio]))
    monday = time.Date.parse("2027-03-01")
    expect office.joon.send(Server.progress.set_follow_up(id, Edit.of(none, monday))) fails e
      and e.kind is :forbidden
    _ = office.mina.send(Server.progress.set_follow_up(id, Edit.of(none, monday)))
    _ = office.mina.send(Server.progress.set_follow_up(id, Edit.of(monday, none)))

    wait(6h)  // It's still Monday in UTC.
    expect office.mina.send(Server.progress.set_follow_up(id, Edit.of(none, monday))) fails e
      and e.message == "That day has already passed in Seoul."
  })
}
