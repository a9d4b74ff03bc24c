// What becomes of the invitations of a director who is disabled or demoted.
import tasks
import server/scenarios { TestClient, anonymous, checkpoint, consistently }
import ./account { first_director, mailed_code, signed_in }
import ./main { play }
import ./people { id_of, invited }
import ./reset
import ./roles { Role }

with scenarios

// Returns the code that's mailed.
fn invite(director: TestClient, name: Str, role: Role) -> Text {
  since = checkpoint()
  director.send(Server.people.invite(name, "{name}@example.com", role))
  mailed_code(name, since)
}

fn accept(code: Str) {
  anonymous().send(Server.reset.set_password(code, "a-password"))
}

fn listed(director: TestClient) -> List<Text> {
  director.send(Server.people.list()).map(it => Text(it.email.cut('@').0)).sorted()
}

type Removal = disabling | demoting

fn Removal.set(self, director: TestClient, id: Str, is_removed: Bool) {
  match self {
    :disabling => director.send(Server.people.set_disabled(id, is_removed))
    :demoting =>
      director.send(Server.people.set_role(id, if is_removed { :agent } else { :director }))
  }
}

test "a director's unaccepted invitations go when she does, and don't come back with her" {
  play(() => {
    (first, (dana, dana_id)) = (first_director(), invited("Dana", :director))
    code_of_a = invite(dana, "a", :director)
    _ = invite(dana, "b", :director)
    accept(invite(dana, "c", :agent))
    code_of_b = invite(first, "b", :director)

    removal = each(Removal.disabling, :demoting)
    for is_removed in [true, false] {
      removal.set(first, dana_id, is_removed)
      expect listed(first) == ["admin", "b", "c", "dana"]
      expect accept(code_of_a) fails _
      since = checkpoint()
      anonymous().send(Server.reset.send_link("a@example.com"))
      expect consistently(20s, () => since.outgoing_calls("MAIL").is_empty())
    }

    accept(code_of_b)
    expect signed_in("b").send(Server.account.is_director())
    expect signed_in("c").send(Server.account.my_name()) == "c"
  })
}

test "a disabled director can't come back by an invitation to her second address" {
  play(() => {
    (dana, dana_id) = invited("Dana", :director)
    code = invite(dana, "a", :director)
    first_director().send(Server.people.set_disabled(dana_id, true))
    expect accept(code) fails _
  })
}

type Sender = Int where 0 <= it <= 1
type Guest = Int where 0 <= it <= 2

type Step =
  | send(Sender, Guest, Role)
  | take_up(Guest)
  | delete(Guest)
  | remove_and_restore(Sender, Removal)
  | only_restore(Sender, Removal)

data Pending { sender: Int, code: Text }

test "just the invitations that a removed director was the last to send are withdrawn" (
  steps: [Step; 24],
) {
  set_time_limit(5m)
  play(() => {
    (first, senders) = (first_director(), ["dana", "eun"])
    ids = senders.map(name => invited(name, :director).1)
    var pending = Map<Text, Pending>(), members: List<Text> = ["admin", "dana", "eun"]
    for step in steps {
      match step {
        :send(sender, guest, role) if not members.has("guest{guest}") => {
          code = invite(signed_in(senders[sender]), "guest{guest}", role)
          pending["guest{guest}"] = Pending { sender, code }
        }
        :take_up(guest) => {
          accept((pending.swap_remove("guest{guest}") else continue).code)
          members.push("guest{guest}")
        }
        :delete(guest) if pending.has("guest{guest}") => {
          first.send(Server.people.withdraw(id_of(first, "guest{guest}")))
          _ = pending.swap_remove("guest{guest}")
        }
        :remove_and_restore(sender, removal) => {
          removal.set(first, ids[sender], true)
          for _, sent in pending {
            if sent.sender == sender { expect accept(sent.code) fails _ }
          }

          pending.retain((_, sent) => sent.sender != sender)
          removal.set(first, ids[sender], false)
        }
        :only_restore(sender, removal) => removal.set(first, ids[sender], false)
        else => continue
      }

      expect listed(first) == (members + pending.keys()).sorted()
    }

    for _, sent in pending { accept(sent.code) }
  })
}

test "an invitation that's sent just as its director is removed doesn't outlast her" {
  removal = each(Removal.disabling, :demoting)
  simulate(only: [], () => play(() => {
    (first, (dana, dana_id)) = (first_director(), invited("Dana", :director))
    _ = tasks.all(
      () => dana.post_call(Server.people.invite("a", "a@example.com", :director)),
      () => removal.set(first, dana_id, true),
    )

    expect listed(first) == ["admin", "dana"]
  }))
}
