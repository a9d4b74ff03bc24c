import calls { Edit, Seen }
import time
import server/access_test { Customer }
import server/scenarios { TestClient, anonymous }
import server/two_worlds
import ../share/rights { Language }
import ../share/stages { Stage }
import ../share/summaries { Custody }
import ./account { agent, first_director }
import ./handover
import ./history
import ./main { play }
import ./negotiations { Interest }
import ./office {
  add_novel, asking, end_on, hand_over, move_to, narrow, open_office, renew, revert, send_back,
  sign,
}
import ./people { id_of, invited }
import ./progress

// This fails if an agent can see or change what's another's, or use what's only for directors. It
// finds each export by itself. The list has what everyone is meant to share.
test "each route keeps users apart" with scenarios {
  set_time_limit(5m)
  access_test.run(play, set_up_users, [
    :shared("/_calls/reset/*"),
    :shared("/_calls/novels/list"),
    :shared("/_calls/novels/board"),
    :shared("/_calls/negotiations/list"),
    :shared("/_calls/negotiations/one"),
    :shared("/_calls/negotiations/beside"),
    :shared("/_calls/negotiations/also_asked"),
    :shared("/_calls/negotiations/buyers"),
    :shared_input("/_calls/negotiations/record", "novel_id"),
  ])
}

// The test above lets a `:shared` route send anything. Those below play a scene twice, changing
// only a secret, and fail if any route then sends an outsider something different.
test "an agent can't tell what a colleague's buyer has offered, or what's been noted"
    with scenarios {
  set_time_limit(5m)
  two_worlds.run(play, worlds => {
    office = open_office()
    _ = office.record(office.joon, asking("Encre", [:thai], [:audio]))
    was = asking("Lantern", [:thai], [:audio])
    id = office.record(office.mina, was)
    _ = worlds.secretly(owner: office.mina, outsiders: [copy office.joon, anonymous()], () => {
      office.mina.send(Server.history.add_note(id, "They would go higher."))
      _ = office.mina.send(
        Server.progress.set_follow_up(id, Edit.of(none, time.Date.parse("2027-04-01")))
      )
      raised = Interest { ..was, contact: "Ploy", advance: 25_000, royalty: 9, months: 36 }
      office.mina.post_call(Server.negotiations.update(id, Edit.of(was, raised)))
    })
  })
}

test "only directors can tell what a member's email address is" with scenarios {
  set_time_limit(5m)
  two_worlds.run(play, worlds => {
    (director, (bo, bo_id)) = (first_director(), invited("bo"))
    _ = worlds.secretly_either(
      owner: director,
      outsiders: [bo, anonymous()],
      () => director.post_call(Server.people.invite("Ann", "ann@example.com", :agent)),
      () => director.post_call(Server.people.invite("Ann", "amy@example.com", :agent)),
    )

    taking =
      Server.handover.give(Seen.of(Custody { id: "any", agent: "bo", is_ready: false }), bo_id)
    expect bo.send(taking) fails e and e.kind is :forbidden
  })
}

// This is called for each of two users, on one server. If the test can't make an export work, it
// prints a line to add here, and a release waits for that.
fn set_up_users(name: Str) -> Customer {
  (user, signed_out, director) = (agent(name), agent("old-{name}"), first_director())
  expect signed_out.post("/_calls/sign_out", "").status() == 204
  (leaver, leaver_id) = invited("left-{name}", :director)
  fill_book(name, user, director)
  Customer {
    people: [user],
    staff: [copy director],  // They may see every user's data.
    staff_only: [
      "/_calls/people/*", "/_calls/deals/*", "/_calls/handover/*", "/_calls/last_days/*",
      "/_calls/novels/add", "/_calls/novels/update",
    ],
    refused: [(signed_out, "/_calls/account/my_name")],
    leavers: [(leaver, director.new_call(Server.people.set_disabled(leaver_id, true)))],
  }
}

// Takes negotiations through every stage, so that the test has a working request for each export.
// Everyone may see the novel, so it isn't given the user's name.
fn fill_book(name: Str, user: TestClient, director: TestClient) {
  novel_id = add_novel(director, if name == access_test.names[0] { "A novel" } else { "Another" })
  ids = [Language.thai, :french, :german, :polish].map(language => {
    interest = Interest { ..asking("Buyer of {name}", [language], [:audio]), months: 12 }
    id = user.send(Server.negotiations.record(novel_id, interest))
    for stage in [Stage.closed, :negotiating, :ready] { move_to(user, id, stage) }
    id
  })

  for login in ["admin", name] { hand_over(director, ids[3], id_of(director, login)) }
  move_to(user, ids[3], :ready)
  user.send(Server.history.add_note(ids[0], "A note by {name}"))
  send_back(director, ids[0])
  rivals = ["First", "Second"].map(which => {
    interest = asking("{which} rival of {name}", [:french], [:comics, :audio])
    user.send(Server.negotiations.record(novel_id, interest))
  })

  sign(director, ids[1])
  end_on(director, ids[1], "2028-12-31")
  narrow(user, rivals[0])
  move_to(user, renew(user, ids[1]), :closed)
  sign(director, ids[2])
  revert(director, ids[2])
}
