import test_tabs { BrowserTab, css }
import time
import server/scenarios { wait }
import ./main { play }
import ./office { Office, asking, look_up, moment, open_office, set_clock, sign }

with scenarios, test_tabs

// One of Mina's negotiations. After its first line, each is a note that gives its own number.
type Numbered { office: Office, id: Text, size: Int = 1 }

fn Numbered.new(size: Int) -> Numbered {
  office = open_office()
  id = office.record(office.mina, asking("Lantern", [:thai], [:audio]))
  var numbered = Numbered { office, id }
  numbered.add(size - 1)
  numbered
}

fn Numbered.add(edit self, count: Int) {
  for _ in 0..count {
    @size += 1
    @office.mina.send(Server.history.add_note(@id, "{@size}"))
  }
}

fn Numbered.open(self) -> BrowserTab { @office.director.open_tab("/negotiations/{@id}") }

fn shown(tab: BrowserTab) -> List<Int> {
  var numbers =
    tab.texts(css(".timeline blockquote")).map(it => it.to_int() else panic("it's numbered"))
  for _ in numbers.size..tab.count(css(".timeline > li")) { numbers.push(1) }
  numbers
}

fn countdown(newest: Int, oldest: Int) -> List<Int> {
  List.filled_by(newest - oldest + 1, i => newest - i)
}

test "a long history is shown 100 lines at a time, while another is added" {
  set_time_limit(2m)
  play(() => {
    var numbered = Numbered(250)
    tab = numbered.open()
    expect shown(tab) == countdown(250, 151)
    numbered.add(1)
    wait(2s)
    tab.click("Show earlier")
    expect shown(tab) == countdown(251, 52)
    tab.click("Show earlier")
    expect shown(tab) == countdown(251, 1) and not tab.is_visible("Show earlier")
  })
}

test "it offers earlier lines only if there are some" {
  set_time_limit(2m)
  play(() => {
    var numbered = Numbered(100)
    tab = numbered.open()
    expect shown(tab) == countdown(100, 1) and not tab.is_visible("Show earlier")
    numbered.add(1)
    wait(2s)
    expect shown(tab) == countdown(101, 2) and tab.is_visible("Show earlier")
  })
}

test "a colleague gets no line, whichever part they ask for" {
  set_time_limit(2m)
  play(() => {
    Numbered { office, id, .. } = Numbered(150)
    own = office.record(office.joon, asking("Encre", [:thai], [:audio]))
    line_ids = office.mina.send(Server.history.of(id)).entries.map(it => some(copy it.id))
    made_up: List<Text?> = [none, "", "0".repeat(10_000)]
    for before in line_ids + made_up {
      expect office.joon.send(Server.history.of(id, before))
        == Excerpt { entries: [], has_earlier: false }
      expect office.joon.send(Server.history.of(own, before)).entries.all(it => it.author == "Joon")
    }
  })
}

table Burst     | lines: Int {
  quiet         | 0
  one           | 1
  nearly_a_page | 99
  a_page        | 100
  over_a_page   | 101
}

test "lines that are added while earlier ones are on their way leave no gap" {
  set_time_limit(2m)
  play(() => {
    var numbered = Numbered(120)
    tab = numbered.open()
    tab.set_network(:late_request(5s), only: "history/of")
    tab.click("Show earlier")
    added = each(1, 99, 100, 101)
    numbered.add(added)
    wait(20s)
    expect shown(tab) == countdown(120 + added, if added < 100 { 1 } else { 21 + added })
    expect tab.is_visible("Show earlier") == (added >= 100)
  })
}

// Each turn adds lines, and may press the button first, so that they come while it's on its way.
test "whatever is added meanwhile, every line is reached once and in order" (
  at_first: [Burst; 2],
  turns: [(Burst, Bool); 3],
) {
  set_time_limit(5m)
  play(() => {
    var numbered = Numbered(1 + at_first.sum(it => it.lines))
    tab = numbered.open()
    expect shown(tab) == countdown(numbered.size, max(1, numbered.size - 99))
    for (burst, is_pressed) in turns {
      if is_pressed and tab.is_visible("Show earlier") {
        tab.set_network(:late_request(3s), only: "history/of")
        tab.click("Show earlier")
        tab.set_network(:ok)
      }

      numbered.add(burst.lines)
      wait(10s)
      numbers = shown(tab)
      expect numbers.size >= min(100, numbered.size)
      expect numbers == countdown(numbered.size, numbered.size - numbers.size + 1)
    }

    while tab.is_visible("Show earlier") {
      count = shown(tab).size
      tab.click("Show earlier")
      expect shown(tab).size == min(count + 100, numbered.size)
    }

    expect shown(tab) == countdown(numbered.size, 1)
  })
}

fn minute(at: Moment) -> Int { at.ms() / 60_000 }

test "each line bears the time of its change" {
  play(() => {
    office = open_office()
    times = ["2027-03-04 09:00", "2027-03-03 15:30", "2027-03-01 10:00"]
    set_clock(times[2])
    id = office.record(office.mina, asking("Paper Crane", [:thai], [:comics, :audio]))
    rival = office.ready(office.joon, asking("Lantern", [:thai], [:audio]))
    set_clock(times[1])
    office.mina.send(Server.history.add_note(id, "They want a sample."))
    set_clock(times[0])
    sign(office.director, rival)

    entries = office.mina.send(Server.history.of(id)).entries
    expect entries.map(it => minute(it.at)) == times.map(it => minute(moment(it)))
    expect look_up(office.mina, rival).signed_at == entries[0].at
    tab = office.mina.open_tab("/negotiations/{id}")
    for at, expected in times {
      stamp = tab.attribute(css(".timeline > li:nth-child({at + 1}) time"), "datetime")
      expect minute(try time.parse(try stamp)) == minute(moment(expected))
    }
  })
}
