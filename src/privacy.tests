// The proof covers what a query reads. These cover what a change copies, as into a rival's history,
// and what a mutation answers. Each plays a scene twice, changing only a secret, and fails if any
// route then sends an outsider something different.
import calls { Edit }
import server/scenarios { Reply, TestClient, anonymous }
import server/two_worlds
import ../share/inputs { Percent }
import ./call_backs
import ./deals
import ./history
import ./last_days
import ./main { play }
import ./negotiations { Interest }
import ./office {
  Office, add_novel, asking, date, ending, hand_over, move_to, open_office, renew, sign, standing,
}
import ./people { invited }
import ./progress

with scenarios

// Changes all that's private in a negotiation's form. A signing makes the term public, as its days.
fn offer(agent: TestClient, id: Str, amount: Int, is_signed_later: Bool = false) -> Reply {
  was = agent.send(Server.negotiations.interest(id))
  now = Interest {
    ..was,
    contact: "Desk {amount}",
    advance: amount * 1_000,
    royalty: Percent.units(amount),
    months: if is_signed_later { was.months } else { some(amount) },
  }

  agent.post_call(Server.negotiations.update(id, Edit.of(was, now)))
}

test "an agent can't tell what advance a colleague agreed in a call-back, or what was said" {
  set_time_limit(5m)
  two_worlds.run(play, worlds => {
    office = open_office()
    _ = office.record(office.joon, asking("Encre", [:thai], [:comics]))
    id = office.record(office.mina, asking("Paper Crane", [:thai], [:comics, :audio]))
    deal = office.ready(office.joon, Interest { ..asking("Lantern", [:thai], [:audio]), months: 6 })
    sign(office.director, deal)
    seen = standing(office.mina, id)
    _ = worlds.secretly_either(
      owner: office.mina,
      outsiders: [copy office.joon, anonymous()],
      () => office.mina.post_call(Server.call_backs.narrow(seen, 25_000, "They're keen.")),
      () => office.mina.post_call(Server.call_backs.narrow(seen, none, "")),
    )

    _ = renew(office.joon, deal)
  })
}

test "a rival can't tell why a deal was sent back, reverted, closed or given a last day" {
  set_time_limit(5m)
  decision = each("sent back", "reverted", "closed", "ended")
  two_worlds.run(play, worlds => {
    office = open_office()
    _ = office.record(office.joon, asking("Encre", [:thai], [:comics, :audio]))
    id = office.ready(office.mina, asking("Lantern", [:thai], [:audio]))
    if decision is "reverted" | "ended" { sign(office.director, id) }
    _ = worlds.secretly_either(
      owner: office.mina,
      outsiders: [copy office.joon, anonymous()],
      () => decide(office, id, decision, "They never paid."),
      () => decide(office, id, decision, "Too low."),
    )

    expect office.joon.send(Server.history.add_note(id, "Why?")) fails e and e.kind is :forbidden
  })
}

fn decide(office: Office, id: Str, decision: Str, reason: Str) -> Reply {
  seen = standing(office.director, id)
  match decision {
    "sent back" => office.director.post_call(Server.deals.send_back(seen, reason))
    "reverted" => office.director.post_call(Server.deals.revert(seen, reason))
    "ended" => office.director.post_call(
      Server.last_days.change(ending(office.director, id), date("2027-08-31"), reason)
    )
    else => office.mina.post_call(Server.progress.move(seen, :closed, reason))
  }
}

test "a signing and its reversal tell neither side's agent what the other's buyer offered" {
  set_time_limit(5m)
  is_winners_secret = each(true, false)
  two_worlds.run(play, worlds => {
    office = open_office()
    winner = office.record(office.mina, asking("Lantern", [:thai], [:audio]))
    loser = office.record(office.joon, asking("Encre", [:thai], [:comics, :audio]))
    (id, owner, outsider) = if is_winners_secret {
      (winner, office.mina, office.joon)
    } else {
      (loser, office.joon, office.mina)
    }

    // One is above the other buyer's advance, and one below it.
    _ = worlds.secretly_either(
      owner: owner,
      outsiders: [outsider],
      () => offer(owner, id, 25, is_signed_later: is_winners_secret),
      () => offer(owner, id, 3, is_signed_later: is_winners_secret),
    )

    move_to(office.mina, winner, :ready)
    sign(office.director, winner)
    expect decide(office, winner, "reverted", "A mistake").status() == 200
    expect outsider.send(Server.history.add_note(id, "How much?")) fails e and e.kind is :forbidden
  })
}

test "a renewal tells a colleague nothing of its deal's money or contact" {
  set_time_limit(5m)
  two_worlds.run(play, worlds => {
    office = open_office()
    _ = office.record(office.joon, asking("Encre", [:thai], [:comics, :audio]))
    id = office.record(office.mina, Interest { ..asking("Lantern", [:thai], [:audio]), months: 6 })
    _ = worlds.secretly_either(
      owner: office.mina,
      outsiders: [copy office.joon],
      () => offer(office.mina, id, 25, is_signed_later: true),
      () => offer(office.mina, id, 3, is_signed_later: true),
    )

    move_to(office.mina, id, :ready)
    sign(office.director, id)
    expect renew(office.joon, id) fails e and e.kind is :forbidden
    renewal = renew(office.mina, id)
    expect office.joon.send(Server.history.add_note(renewal, "Who?")) fails e
      and e.kind is :forbidden
  })
}

test "a former agent can't tell what a negotiation held while it was theirs" {
  set_time_limit(5m)
  two_worlds.run(play, worlds => {
    office = open_office()
    ((ann, ann_id), (bo, bo_id)) = (invited("Ann"), invited("Bo"))
    id = office.record(ann, asking("Lantern", [:thai], [:audio]))
    _ = worlds.secretly_either(
      owner: ann,
      outsiders: [copy bo],
      () => offer(ann, id, 25),
      () => offer(ann, id, 3),
    )

    hand_round(office, id, [bo_id, ann_id])  // Bo has it for a while, and doesn't look.
  })
}

test "the agent who recorded a negotiation can't tell what's offered after its handover" {
  set_time_limit(5m)
  two_worlds.run(play, worlds => {
    (office, (ann, ann_id)) = (open_office(), invited("Ann"))
    id = office.record(office.mina, asking("Lantern", [:thai], [:audio]))
    hand_round(office, id, [ann_id])
    _ = worlds.secretly_either(
      owner: ann,
      outsiders: [copy office.mina],
      () => offer(ann, id, 25),
      () => offer(ann, id, 3),
    )
  })
}

fn hand_round(office: Office, id: Str, agent_ids: [Text]) {
  for agent_id in agent_ids { hand_over(office.director, id, agent_id) }
}

test "a director who is made an agent can't tell what a colleague's buyer has offered" {
  set_time_limit(5m)
  two_worlds.run(play, worlds => {
    (office, (dana, dana_id)) = (open_office(), invited("Dana", :director))
    id = office.record(office.mina, asking("Lantern", [:thai], [:audio]))
    office.director.send(Server.people.set_role(dana_id, :agent))
    _ = worlds.secretly_either(
      owner: office.mina,
      outsiders: [dana],
      () => offer(office.mina, id, 25),
      () => offer(office.mina, id, 3),
    )
  })
}

test "someone who isn't signed in, or has been disabled, can't tell what's in the book" {
  set_time_limit(5m)
  two_worlds.run(play, worlds => {
    (office, (leaver, leaver_id)) = (open_office(), invited("Leaver"))
    _ = office.record(leaver, asking("Encre", [:thai], [:comics, :audio]))
    office.director.send(Server.people.set_disabled(leaver_id, true))
    _ = worlds.secretly(owner: office.mina, outsiders: [leaver, anonymous()], () => {
      office.sell("Lantern", [:thai], [:audio])
      novel_id = add_novel(office.director, "Moonlit Ledger")
      office.mina.post_call(Server.negotiations.record(novel_id, asking("Nusa", [:thai], [:audio])))
    })
  })
}
