// Every step that needs a reason or a note.
import test_tabs { css }
import server/backend
import server/saved_state
import server/scenarios
import ./history
import ./main { play }
import ./negotiations
import ./office { asking, events, lantern_book }
import ./roles { Role }
import ./state { Novel, State }

with scenarios, test_tabs

table Step     | opens: Str?       | field: Str | accept: Str {
  last_day     | "Change last day" | "Reason"   | "Change it"
  reverting    | "Revert the deal" | "Reason"   | "Revert it"
  sending_back | "Send back"       | "Reason"   | "Send it back"
  noting       | none              | "Note"     | "Add note"
}

test "a reason of fillers or braille blanks is refused as a space is, and a short one isn't" {
  play(() => {
    (office, buyers) = lantern_book()
    step = Step.all[each(0..Step.all.size)]
    id = if step is :sending_back { buyers.crane } else { buyers.lantern }
    histories = [buyers.lantern, buyers.crane].map(it => events(office.director, it))
    tab = office.director.open_tab("/negotiations/{id}")
    if step.opens is some(button) { tab.click(button) }
    if step is :last_day { tab.type("New last day", "2027-12-31") }
    for reason in [" ", "\u{3164}", "\u{2800}", "\u{3164} \u{2800}"] {
      tab.type(step.field, reason)
      tab.click(step.accept)
      expect [buyers.lantern, buyers.crane].map(it => events(office.director, it)) == histories
      expect tab.is_visible("Write a few words.")
    }

    tab.type(step.field, "지연")
    tab.click(step.accept)
    expect tab.texts(css(".timeline blockquote")) == ["지연"]
  })
}

// No mutation can save one now, so it's written by hand.
test "a line that was saved with an invisible reason stays, and its history can go on" {
  var db = State {}, tx = saved_state.fake_tx("dana", Moment.epoch(), Role.director.rank())
  dana = backend.fake_user("dana")
  db.novels.put("tower", Novel { title: "The Ninth Tower", author: "Han Seo-yun" })
  id = negotiations.record(dana, edit db, edit tx, "tower", asking("Lantern", [:thai], [:audio]))
  history.record(edit db, edit tx, id, "sent it back", note: "\u{3164}")

  before = copy db
  history.add_note(dana, edit db, edit tx, id, "지연")
  saved_state.run_rules(before, db, edit tx)
  expect tx.broken_rule is none
  expect history.of(dana, db, id).entries.map(it => it.note) == ["지연", "\u{3164}", ""]
}
