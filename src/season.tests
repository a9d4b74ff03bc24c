// A realistic season's work, for scenes that need a full book and for screenshots with `stet eval`.
import calls { Edit }
import time
import server/scenarios { TestClient, wait }
import ../share/rights { Format }
import ./history
import ./negotiations { Interest }
import ./novels { Novel }
import ./office { Office, asking, move_to, narrow, open_office, sign }
import ./people { give_name }
import ./progress

pub fn full_office() -> Office {
  office = open_office()
  give_name("admin", "Dana Yoon")
  fill_tower(office)
  fill_duchess(for_novel(office, "The Duchess Resigns", "Seo Ha-rin", "Romance fantasy"))
  fill_ghosts(for_novel(office, "Night Shift at the Ghost Bureau", "Kang Min-jae", "Mystery"))
  _ = for_novel(office, "A Swordsman's Second Spring", "Oh Tae-ju", "Martial arts")
  office
}

fn for_novel(office: Office, title: Str, author: Str, genre: Str) -> Office {
  novel_id = office.director.send(Server.novels.add(Novel { title, author, genre }))
  Office { ..office, novel_id }
}

fn fill_tower(office: Office) {
  crane = Interest {
    ..asking("Paper Crane Media", [:english, :japanese, :thai], [:comics, :audio], advance: 48_000),
    contact: "Aiko Mori, aiko@papercrane.example",
    royalty: 8,
  }

  id = office.record(office.mina, crane)
  move_to(office.mina, id, :negotiating)
  office.mina.send(
    Server.history.add_note(id, "Met at the Taipei fair. Comics matter most to them.")
  )
  _ = office.record(office.mina, asking("Siam Sound", [:thai], [:audio], advance: 3_500))
  _ = office.record(
    office.mina,
    asking("Éditions Encre", [:french, :german], [:translation, :comics], advance: 22_000),
  )
  _ = office.record(
    office.joon,
    asking("Nordlicht Verlag", [:german, :polish], [:translation], advance: 9_000),
  )
  _ = office.ready(
    office.joon,
    asking("Inkwell Toons", [:english, :spanish, :french], [:comics], advance: 61_000),
  )
  wait(2h)
  deal(
    office,
    office.joon,
    asking("Lantern Audio", [:japanese, :thai, :vietnamese], [:audio], advance: 18_500),
  )
  deal(
    office,
    office.mina,
    asking(
      "Red Pagoda Books",
      [:simplified_chinese, :traditional_chinese],
      [:translation, :comics],
      advance: 75_000,
    ),
  )
}

fn fill_duchess(office: Office) {
  id = office.record(
    office.mina,
    asking(
      "Tidewater Press",
      [:english, :spanish, :portuguese],
      [:translation, :audio],
      advance: 30_000,
    ),
  )
  deal(office, office.joon, asking("Sakura Shobo", [:japanese], Format.all, advance: 120_000))
  deal(office, office.joon, asking("Voz Alta", [:spanish, :portuguese], [:audio], advance: 8_000))
  narrow(office.mina, id)
  _ = office.mina.send(
    Server.progress.set_follow_up(id, Edit.of(none, time.Date.parse("2027-03-01")))
  )
}

fn fill_ghosts(office: Office) {
  _ = office.ready(
    office.mina,
    asking("Nusa Komik", [:indonesian], [:translation, :comics], advance: 6_500),
  )
  move_to(
    office.joon,
    office.record(office.joon, asking("Bosphorus Kitap", [:turkish], Format.all)),
    :closed,
  )
}

fn deal(office: Office, agent: TestClient, interest: Interest) {
  sign(office.director, office.ready(agent, Interest { ..interest, royalty: 7.5 }))
}
