// Every step that needs a reason or a note.
import test_tabs { css }
import server/scenarios
import ./history
import ./main { play }
import ./negotiations
import ./office { asking, events, lantern_book }
import ./old_book { OldBook }

with scenarios, test_tabs

table Step     | opens: Str?       | field: Str | accept: Str {
  last_day     | "Change last day" | "Reason"   | "Change it"
  reverting    | "Revert the deal" | "Reason"   | "Revert it"
  sending_back | "Send back"       | "Reason"   | "Send it back"
  noting       | none              | "Note"     | "Add note"
}

test "a reason of fillers or braille blanks is refused as a space is, and a short one isn't" {
  play(() => {
    (office, buyers) = lantern_book()
    step = Step.all[each(0..Step.all.size)]
    id = if step is :sending_back { buyers.crane } else { buyers.lantern }
    histories = [buyers.lantern, buyers.crane].map(it => events(office.director, it))
    tab = office.director.open_tab("/negotiations/{id}")
    if step.opens is some(button) { tab.click(button) }
    if step is :last_day { tab.type("New last day", "2027-12-31") }
    for reason in [" ", "\u{3164}", "\u{2800}", "\u{3164} \u{2800}"] {
      tab.type(step.field, reason)
      tab.click(step.accept)
      expect [buyers.lantern, buyers.crane].map(it => events(office.director, it)) == histories
      expect tab.is_visible("Write a few words.")
    }

    tab.type(step.field, "지연")
    tab.click(step.accept)
    expect tab.texts(css(".timeline blockquote")) == ["지연"]
  })
}

test "a line that was saved with an invisible reason stays, and its history can go on" {
  var book = OldBook()
  interest = asking("Lantern", [:thai], [:audio])
  id = negotiations.record(book.dana, edit book.db, edit book.tx, "tower", interest)
  history.record(edit book.db, edit book.tx, id, "sent it back", note: "\u{3164}")

  before = copy book.db
  history.add_note(book.dana, edit book.db, edit book.tx, id, "지연")
  expect book.keeps_rules(before)
  expect history.of(book.dana, book.db, id).entries.map(it => it.note) == ["지연", "\u{3164}", ""]
}
