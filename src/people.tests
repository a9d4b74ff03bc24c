import test_tabs { open_tab }
import server/scenarios { TestClient, anonymous, checkpoint }
import ./account { first_director, mailed_code, signed_in }
import ./history
import ./main { play }
import ./office { asking, events, look_up, open_office }
import ./people
import ./reset
import ./roles { Role }

// Returns someone whom the first director has invited, and their account's id.
pub fn invited(name: Str, role: Role = :agent) -> (TestClient, Text) {
  (director, since) = (first_director(), checkpoint())
  director.send(Server.people.invite(name, "{name.lower_ascii()}@example.com", role))
  anonymous().send(Server.reset.set_password(mailed_code(name, since), "a-password"))
  (signed_in(name), id_of(director, name))
}

pub fn id_of(staff: TestClient, name: Str) -> Text {
  everyone = staff.send(Server.people.list())
  copy (everyone.first_where(it => it.email == "{name.lower_ascii()}@example.com")
    else panic("not listed")).id
}

// Has the first director rename whoever was invited as `login`.
pub fn give_name(login: Str, name: Str) {
  was = signed_in(login).send(Server.account.my_name())
  director = first_director()
  _ = director.send(Server.people.rename(id_of(director, login), Edit.of(was, name)))
}

test "a director changes anyone's name, and their earlier work shows it" with scenarios, test_tabs {
  play(() => {
    office = open_office()
    id = office.record(office.joon, asking("Lantern", [:thai], [:audio]))
    office.joon.send(Server.history.add_note(id, "They want a sample."))
    tab = office.director.open_tab("/people")
    for (login, name) in [("joon", "Joon Park"), ("admin", "Dana Yoon"), ("mina", "Joon Park")] {
      tab.click("Rename {login}@example.com")
      tab.type("Name", name)
      tab.click("Change name")
    }

    expect tab.has_text("Your menu", "Dana Yoon")
    expect look_up(office.mina, id).agent == "Joon Park"
    expect events(office.joon, id)[0] == "Joon Park added a note"
    expect office.mina.send(Server.account.my_name()) == "Joon Park"
  })
}

test "a rename is refused if the person has gone, or has just been given another name"
    with scenarios {
  play(() => {
    (director, (_, id)) = (first_director(), invited("Joon"))
    give_name("joon", "Joon Park")
    expect director.send(Server.people.rename(id, Edit.of("Joon", "Joon Kim"))) fails _
    expect signed_in("joon").send(Server.account.my_name()) == "Joon Park"
    expect director.send(Server.people.rename("gone", Edit.of("Joon", "Joon Kim"))) fails e
      and e.kind is :not_found
  })
}

test "a director invites another, demotes them, and disables them" with scenarios, test_tabs {
  play(() => {
    (office, since) = (first_director().open_tab("/account"), checkpoint())
    office.click("Your menu")
    office.click("People")
    office.type("Their name", "ann")
    office.type("Their email", "ann@example.com")
    office.type("Their role", "director")
    office.click("Invite")
    anonymous().send(Server.reset.set_password(mailed_code("ann", since), "a-password"))

    ann = signed_in("ann")
    expect ann.send(Server.people.list()).size == 2
    office.click("Make ann@example.com agent")
    expect ann.send(Server.people.list()) fails e and e.kind is :forbidden
    office.click("Disable ann@example.com")
    expect ann.send(Server.people.list()) fails e and e.kind is :signed_out
  })
}

test "an agent can't invite anyone, give a role or disable an account" with scenarios {
  play(() => {
    ((ann, ann_id), (_, bo_id)) = (invited("ann"), invited("bo"))
    inviting = Server.people.invite("cy", "cy@example.com", :agent)
    expect ann.send(inviting) fails e and e.kind is :forbidden
    expect ann.send(Server.people.set_role(ann_id, :director)) fails e and e.kind is :forbidden
    expect ann.send(Server.people.set_disabled(bo_id, true)) fails e and e.kind is :forbidden
  })
}

test "a director can disable another, even the first, but not themselves" with scenarios {
  play(() => {
    ((ann, ann_id), first) = (invited("ann", :director), first_director())
    ann.send(Server.people.set_disabled(id_of(ann, "admin"), true))
    expect first.send(Server.people.list()) fails e and e.kind is :signed_out
    expect ann.send(Server.people.set_disabled(ann_id, true)) fails e and e.kind is :forbidden
  })
}
