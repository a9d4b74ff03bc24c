import server/access_test { Customer }
import server/scenarios { anonymous }
import server/two_worlds
import ./account { agent, first_director }
import ./main { play }
import ./novels { add_novel }
import ./office { asking, move_to }
import ./people { invited }
import ./negotiations
import ./history

// This fails if a user can see or change what's another's, or use what's only for staff. It finds
// each export by itself, so keep it when you replace the example. If the app is meant to share
// something, list that here.
test "each route keeps users apart" with scenarios {
  set_time_limit(5m)
  access_test.run(play, set_up_users, [
    :shared("/_calls/reset/*"),
    :shared("/_calls/novels/list"),
    :shared("/_calls/negotiations/one"),
    :shared_input("/_calls/negotiations/record", "novel_id"),
  ])
}

// The test above lets a `:shared` route send anything. This one plays a scene twice, changing only
// a secret, and fails if any route then sends an outsider something different. Copy it for each
// thing that your app hides, such as a private title or a bid.
test "only directors can tell what a member's email address is" with scenarios {
  set_time_limit(5m)
  two_worlds.run(play, worlds => {
    (director, (bo, _)) = (first_director(), invited("bo"))
    _ = worlds.secretly_either(
      owner: director,
      outsiders: [bo, anonymous()],
      () => director.post_call(Server.people.invite("Ann", "ann@example.com", :agent)),
      () => director.post_call(Server.people.invite("Ann", "amy@example.com", :agent)),
    )
  })
}

// This is called for each of two users, on one server. If the test can't make an export work, it
// prints a line to add here, and a release waits for that.
fn set_up_users(name: Str) -> Customer {
  (user, signed_out, director) = (agent(name), agent("old-{name}"), first_director())
  expect signed_out.post("/_calls/sign_out", "").status() == 204
  (leaver, leaver_id) = invited("left-{name}", :director)
  novel_id =
    add_novel(director, "A novel", author: if name == access_test.names[0] { "A" } else { "B" })
  id = user.send(Server.negotiations.record(novel_id, asking("Buyer of {name}", [:thai], [:audio])))
  user.send(Server.history.add_note(id, "A note by {name}"))
  move_to(user, id, :negotiating)
  Customer {
    people: [user],
    staff: [copy director],  // They may see every user's data.
    staff_only: ["/_calls/people/*", "/_calls/novels/add", "/_calls/novels/update"],
    refused: [(signed_out, "/_calls/account/my_name")],
    leavers: [(leaver, director.new_call(Server.people.set_disabled(leaver_id, true)))],
  }
}
