import calls
import test_tabs { css }
import server/private_rows { Private }
import server/scenarios { wait }
import ../share/stages { Stage }
import ../share/inputs
import ./account
import ./desk
import ./main { play }
import ./negotiation { Entry }
import ./negotiations { Interest }
import ./office {
  asking, edit_interest, events, hand_over, lantern_book, look_up, move_to, open_office, sign,
}
import ./old_book { OldBook }
import ./people { give_name, id_of, invited }

with scenarios

test "a negotiation's terms, history and call-back go with it to its new agent" with test_tabs {
  play(() => {
    office = open_office()
    (sora, _) = invited("Sora")
    id = office.record(office.joon, asking("Paper Crane", [:thai], [:comics, :audio]))
    office.sell("Lantern", [:thai], [:audio])
    expect not office.joon.open_tab("/negotiations/{id}").is_visible("Hand over")

    tab = office.director.open_tab("/negotiations/{id}")
    tab.click("Hand over")
    tab.type("New agent", "Sora (sora@example.com)")
    tab.click("Hand it over")
    expect sora.open_tab("/").texts(css("#call-backs .buyer")) == ["Paper Crane"]
    expect events(sora, id)[0] == "Rights director handed it from Joon to Sora"
    expect look_up(office.joon, id).terms is none and events(office.joon, id).is_empty()
    expect move_to(office.joon, id, :closed) fails e and e.kind is :forbidden
    move_to(sora, id, :closed)
  })
}

test "an agent can't take one, a leaver can't be given one, and a deal stays put" {
  play(() => {
    office = open_office()
    ((sora, sora_id), (_, leaver_id)) = (invited("Sora"), invited("Leaver"))
    office.director.send(Server.people.set_disabled(leaver_id, true))
    id = office.ready(office.mina, asking("Lantern", [:thai], [:audio]))
    expect hand_over(sora, id, sora_id) fails e and e.kind is :forbidden
    expect hand_over(office.mina, id, sora_id) fails e and e.kind is :forbidden
    for nobody in [leaver_id, "unknown"] {
      expect hand_over(office.director, id, nobody) fails e and e.field == "agent_id"
    }

    sign(office.director, id)
    expect hand_over(office.director, id, sora_id) fails e
      and e.message.starts_with("A signed deal")
  })
}

test "it can't go to someone who hasn't accepted their invitation, or to its own agent"
    with test_tabs {
  play(() => {
    (office, buyers) = lantern_book()
    (director, lines) = (office.director, events(office.joon, buyers.crane))
    director.send(Server.people.invite("Sora", "sora@example.com", :agent))
    tab = director.open_tab("/negotiations/{buyers.crane}")
    tab.click("Hand over")
    expect tab.texts(css("dialog option")).sorted() == [
      "Choose someone",
      "Joon (joon@example.com)",
      "Mina (mina@example.com)",
      "Rights director (admin@example.com)",
    ]

    expect hand_over(director, buyers.crane, id_of(director, "Sora")) fails e
      and e.message == "Choose someone who can sign in."
    tab.type("New agent", "Joon (joon@example.com)")
    tab.click("Hand it over")
    expect tab.is_visible("It's theirs already.")
    expect look_up(office.joon, buyers.crane).stage is :ready
    expect events(office.joon, buyers.crane) == lines
  })
}

test "a director can tell apart two people with one name, and the chosen one gets it"
    with test_tabs {
  play(() => {
    office = open_office()
    give_name("joon", "Kim Min-ji")
    sora = invited("Sora").0
    give_name("sora", "Kim Min-ji")
    id = office.record(office.mina, asking("Lantern", [:thai], [:audio]))

    tab = office.director.open_tab("/negotiations/{id}")
    tab.click("Hand over")
    choices = tab.texts(css("dialog option"))
    expect Set.of(choices).size == choices.size
    tab.type("New agent", "Kim Min-ji (sora@example.com)")
    tab.click("Hand it over")
    expect look_up(sora, id).is_mine and look_up(office.joon, id).terms is none
  })
}

type Visible = account.UserName where not inputs.looks_blank(it)

// An address is the one thing about a person that they can't choose or share.
test "whatever people call themselves, each choice ends with its own address" (names: [Visible; 2])
    with test_tabs {
  play(() => {
    office = open_office()
    give_name("mina", names[0])
    give_name("joon", names[1])
    id = office.record(office.director, asking("Lantern", [:thai], [:audio]))

    tab = office.director.open_tab("/negotiations/{id}")
    tab.click("Hand over")
    for login in ["admin", "mina", "joon"] {
      choice = tab.texts(css("option[value='{id_of(office.director, login)}']"))
      expect choice.size == 1 and choice[0].ends_with("({login}@example.com)")
    }
  })
}

test "a handover that arrives late doesn't undo another director's" with test_tabs {
  play(() => {
    office = open_office()
    (sora, sora_id) = invited("Sora")
    id = office.record(office.mina, asking("Lantern", [:thai], [:audio]))
    tab = invited("Dana", :director).0.open_tab("/negotiations/{id}")
    tab.click("Hand over")
    tab.type("New agent", "Joon (joon@example.com)")
    tab.set_network(:late_request(5s))
    tab.click("Hand it over")
    hand_over(office.director, id, sora_id)
    wait(20s)
    expect look_up(sora, id).is_mine

    tab.set_network(:ok)
    tab.click("Hand it over")
    expect look_up(office.joon, id).is_mine
  })
}

test "a director can't cut a negotiation's price and sign it as its agent's deal" {
  play(() => {
    (office, (dana, dana_id)) = (open_office(), invited("Dana", :director))
    id = office.ready(office.mina, asking("Crane", [:thai], [:audio], advance: 12_000))
    hand_over(dana, id, dana_id)
    stage_when_taken = look_up(dana, id).stage
    edit_interest(dana, id, it => Interest { ..it, advance: 1 })
    move_to(dana, id, :ready)
    hand_over(dana, id, id_of(dana, "Mina"))

    expect sign(dana, id) fails e and e.message == "Its agent hasn't marked this as ready to sign."
    expect stage_when_taken is :negotiating and look_up(dana, id).stage is :negotiating
    for director in [dana, office.director] {
      expect director.send(Server.desk.contents()).to_sign.is_empty()
    }

    move_to(office.mina, id, :ready)
    sign(dana, id)
  })
}

test "only a ready negotiation changes stage, and the dialog and the history say so"
    with test_tabs {
  play(() => {
    (office, stage) = (open_office(), each(Stage.inquiry, :negotiating, :ready, :closed))
    id = office.record(office.mina, asking("Lantern", [:thai], [:audio]))
    move_to(office.mina, id, stage)
    tab = office.director.open_tab("/negotiations/{id}")
    tab.click("Hand over")
    expect tab.has_text(css("dialog"), "puts it back to Negotiating") == (stage is :ready)
    tab.type("New agent", "Joon (joon@example.com)")
    tab.click("Hand it over")

    effect = if stage is :ready { ", which put it back to Negotiating" } else { "" }
    expect tab.texts(css(".timeline p"))[0] == "Rights director handed it from Mina to Joon{effect}"
    expect look_up(office.joon, id).stage == if stage is :ready { :negotiating } else { stage }
  })
}

test "a handover is refused once if it became ready after the dialog was read" with test_tabs {
  play(() => {
    office = open_office()
    id = office.record(office.mina, asking("Lantern", [:thai], [:audio]))
    tab = office.director.open_tab("/negotiations/{id}")
    tab.click("Hand over")
    tab.type("New agent", "Joon (joon@example.com)")
    tab.set_network(:late_request(5s))
    tab.click("Hand it over")
    move_to(office.mina, id, :ready)
    wait(20s)
    expect look_up(office.mina, id).stage is :ready
    expect tab.has_text(css("dialog"), "puts it back to Negotiating")

    tab.set_network(:ok)
    tab.click("Hand it over")
    expect look_up(office.joon, id).is_mine and look_up(office.joon, id).stage is :negotiating
  })
}

test "one that an earlier release left ready through a handover isn't signed as its new agent's" {
  sender = each("mina", "dana")
  var book = OldBook()
  book.add("old", :ready)
  lines = [
    ("dana", "sent it for signing"),
    (sender, "sent it for signing"),
    ("dana", "added a note"),
  ]
  for count, (author_id, event) in lines {
    line = Entry { at: Moment.epoch(), author_id, event, note: "" }
    book.db.history.put(("old", "{count}"), Private("old", line))
  }

  if sender == "dana" {
    book.sign("old")
  } else {
    expect book.sign("old") fails calls.CallError(e) and e.message.contains("an earlier agent")
  }
}
