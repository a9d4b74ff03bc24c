// Every call that saves a title, an author, a buyer or a person's name.
import calls
import test_tabs { css }
import server/scenarios
import ./main { play }
import ./negotiations { Interest }
import ./novels { Novel }
import ./office { Office, add_novel, asking, edit_interest, open_office }
import ./people { give_name }

with scenarios

table Way       | field: Str {
  new_title     | "title"
  edited_title  | "title"
  new_author    | "author"
  edited_author | "author"
  new_buyer     | "buyer"
  edited_buyer  | "buyer"
  invitation    | "name"
  renaming      | "name"
}

fn Way.save(self, office: Office, name: Str) {
  (director, interest) = (office.director, asking("Lantern", [:thai], [:audio]))
  match self {
    :new_title => _ = add_novel(director, name)
    :edited_title => office.retitle(name)
    :new_author => _ = add_novel(director, "Zenith", author: name)
    :edited_author => office.edit_novel(Novel { ..office.board().novel, author: name })
    :new_buyer => _ = office.record(office.mina, Interest { ..interest, buyer: name })
    :edited_buyer => {
      id = office.record(office.mina, interest)
      edit_interest(office.mina, id, it => Interest { ..it, buyer: name })
    }
    :invitation => director.send(Server.people.invite(name, "sora@example.com", :agent))
    :renaming => give_name("joon", name)
  }
}

test "a name of fillers or braille blanks is refused, and a short or odd one isn't" {
  play(() => {
    (office, way) = (open_office(), Way.all[each(0..Way.all.size)])
    for name in ["\u{3164}", "\u{2800} \u{200b}"] {
      fresh = Office { ..office, novel_id: add_novel(office.director, "Novel {name.size}") }
      expect way.save(fresh, name) fails e and e.field == way.field
    }

    way.save(office, each("탑", "86", "???", "-"))
  })
}

test "a form says why such a name is refused" with test_tabs {
  play(() => {
    tab = open_office().director.open_tab("/people")
    tab.click("Rename joon@example.com")
    tab.type("Name", "\u{3164}")
    tab.click("Change name")
    expect tab.has_text(css("dialog"), "This can't be blank.")
  })
}
