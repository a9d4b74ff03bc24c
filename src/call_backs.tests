import calls
import server/scenarios
import ./main { play }
import ./negotiations { Interest }
import ./office {
  asking, edit_interest, events, look_up, move_to, narrow, open_office, revert, sign, standing,
}

with scenarios

test "a narrowed proposal is what was requested and is unsold, and that's what gets signed" {
  play(() => {
    office = open_office()
    id = office.ready(office.joon, asking("Paper Crane", [:english, :thai], [:comics, :audio]))
    office.sell("Lantern", [:thai, :german], [:audio])
    expect sign(office.director, id) fails e
      and e.message.ends_with("Paper Crane needs a call-back first.")

    office.joon.send(Server.call_backs.narrow(standing(office.joon, id), 7_500))
    narrowed = look_up(office.joon, id)
    expect narrowed.stage is :negotiating and not narrowed.needs_call_back
    expect events(office.joon, id)[0]
      == "Joon called back and proposed comics and audio in English; comics in Thai ($7,500 advance)"

    move_to(office.joon, id, :ready)
    sign(office.director, id)
    expect look_up(office.mina, id).on_table.map(right => right.label())
      == ["English comics", "English audio", "Thai comics"]
  })
}

test "a sale during the call is refused, and one after it asks for another call" {
  play(() => {
    office = open_office()
    id = office.record(office.joon, asking("Paper Crane", [:english], rights.Format.all))
    office.sell("Lantern", [:english], [:audio])
    stale = standing(office.joon, id)
    office.sell("Encre", [:english], [:comics])
    expect office.joon.send(Server.call_backs.narrow(stale, none)) fails e
      and e.code == "changed_elsewhere"
    narrow(office.joon, id)
    expect narrow(office.joon, id) fails e and e.message == "This buyer isn't due a call-back."

    office.sell("Tidewater", [:english], [:translation])
    expect look_up(office.joon, id).needs_call_back
    expect narrow(office.joon, id) fails e and e.message.starts_with("Nothing that they asked for")
    move_to(office.joon, id, :closed)
    expect not look_up(office.joon, id).needs_call_back
    expect move_to(office.joon, id, :inquiry) fails e
      and e.message == "All of those rights have been sold."
  })
}

test "only its agent records a call-back, and an edit doesn't stand in for one" {
  play(() => {
    office = open_office()
    office.sell("Lantern", [:thai], [:audio])
    id = office.record(office.joon, asking("Paper Crane", [:thai], [:comics, :audio]))
    expect narrow(office.mina, id) fails e and e.kind is :forbidden
    expect narrow(office.director, id) fails e and e.kind is :forbidden

    wider = rights.block([:thai], rights.Format.all)
    edit_interest(office.joon, id, it => Interest { ..it, requested: wider })
    expect move_to(office.joon, id, :ready) fails e
      and e.message.ends_with("call Paper Crane back first.")
  })
}

test "a buyer who gave up a right is called again when it comes back" {
  play(() => {
    office = open_office()
    id = office.record(office.joon, asking("Paper Crane", [:thai], [:comics, :audio]))
    deal = office.ready(office.mina, asking("Lantern", [:thai], [:audio]))
    sign(office.director, deal)
    narrow(office.joon, id)
    revert(office.director, deal)
    expect look_up(office.joon, id).needs_call_back
    narrow(office.joon, id)
    expect look_up(office.joon, id).proposal == rights.block([:thai], [:comics, :audio])
  })
}

test "a right that's dropped and asked for again is news only if it's sold by then" {
  play(() => {
    office = open_office()
    both = asking("Paper Crane", [:thai], [:comics, :audio])
    comics = rights.block([:thai], [:comics])
    id = office.record(office.joon, both)
    deal = office.ready(office.mina, asking("Lantern", [:thai], [:audio]))
    sign(office.director, deal)
    narrow(office.joon, id)
    edit_interest(office.joon, id, it => Interest { ..it, requested: comics })

    revert(office.director, deal)
    is_sold_again = each(true, false)
    if is_sold_again { office.sell("Siam Sound", [:thai], [:audio]) }
    edit_interest(office.joon, id, it => Interest { ..it, requested: both.requested })
    shown = look_up(office.joon, id)
    expect shown.needs_call_back == is_sold_again and shown.proposal == both.requested
  })
}

test "what one buyer was told doesn't count for another who takes their place" {
  play(() => {
    office = open_office()
    id = office.record(office.joon, asking("Paper Crane", [:thai], [:comics, :audio]))
    office.sell("Lantern", [:thai], [:audio])
    narrow(office.joon, id)

    edit_interest(office.joon, id, it => Interest { ..it, buyer: "PAPER  crane" })
    expect not look_up(office.joon, id).needs_call_back

    edit_interest(office.joon, id, it => Interest { ..it, buyer: "Encre" })
    expect look_up(office.joon, id).needs_call_back
    expect move_to(office.joon, id, :ready) fails e
      and e.message.ends_with("call Encre back first.")
  })
}
