// The people and the books that the scenes start with, and shorthand for what they do and see.
// account.tests and people.tests have the shorthand for accounts.
import calls { Edit, Seen }
import test_tabs { BrowserTab, css }
import time { Date }
import server/scenarios { TestClient, checkpoint, move_clock }
import ../share/market { Market }
import ../share/rights { Format, Language, Right }
import ../share/stages { Stage }
import ../share/summaries { Ending, Signing, Standing, Summary }
import ./account { agent, first_director, signed_in }
import ./call_backs
import ./deals
import ./desk
import ./handover
import ./history
import ./last_days
import ./negotiations { Interest }
import ./novels { Board, Novel }
import ./progress
import ./renewals

pub const thai_audio = Right { language: :thai, format: :audio }
pub const japanese_audio = Right { language: :japanese, format: :audio }
pub const english_comics = Right { language: :english, format: :comics }

// ## The books

// Mina and Joon are agents.
pub type Office {
  pub director: TestClient,
  pub mina: TestClient,
  pub joon: TestClient,
  pub novel_id: Text,
}

pub fn open_office() -> Office {
  director = first_director()
  novel_id = add_novel(director, "The Ninth Tower")
  Office { director, mina: agent("Mina"), joon: agent("Joon"), novel_id }
}

pub data Buyers { lantern: Text, crane: Text, siam: Text }

// Mina's Lantern has Thai and Japanese audio from March 1 to August 31, 2027. Joon's Crane asked
// for Thai audio too, and is ready to sign for English comics. His Siam wanted just that, and is
// closed.
pub fn lantern_book() -> (Office, Buyers) {
  office = open_office()
  crane =
    office.record(office.joon, Interest { buyer: "Crane", requested: [thai_audio, english_comics] })
  siam = office.record(office.joon, asking("Siam", [:thai], [:audio]))
  lantern = office.ready(office.mina, Interest {
    ..asking("Lantern", [:thai, :japanese], [:audio], advance: 9_000),
    contact: "Ploy",
    royalty: 7,
    months: 6,
  })

  sign(office.director, lantern)
  narrow(office.joon, crane)
  move_to(office.joon, crane, :ready)
  move_to(office.joon, siam, :closed)
  (office, Buyers { lantern, crane, siam })
}

pub fn july_book() -> (Office, Buyers) {
  var (office, buyers) = lantern_book()
  office.skip_to("2027-07-01 10:00")
  (office, buyers)
}

// On July 1, Mina sends a renewal of both of Lantern's rights for signing, at $4,000 for 12 months.
pub fn ready_renewal() -> (Office, Buyers, Text) {
  (office, buyers) = july_book()
  id = renew(office.mina, buyers.lantern)
  edit_interest(office.mina, id, it => Interest { ..it, advance: 4_000, months: 12 })
  move_to(office.mina, id, :ready)
  (office, buyers, id)
}

// ## The clock

pub fn date(written: Str) -> Date { Date.parse(written) else panic("it's a date") }

// Reads a time in Seoul, such as "2027-09-01 00:00".
pub fn moment(written: Str) -> Moment {
  time.parse("{written.replace(" ", "T")}:00+09:00") else panic("it's a time")
}

// Sets the server's clock to a time in Seoul.
pub fn set_clock(to: Str) {
  move_clock(Duration.from_ms(moment(to).ms() - checkpoint().at))
}

// Everyone signs in again, since a session only lasts for a month.
pub fn Office.skip_to(edit self, to: Str) {
  set_clock(to)
  (@director, @mina, @joon) = (first_director(), signed_in("mina"), signed_in("joon"))
}

// ## The catalog

pub fn add_novel(director: TestClient, title: Str, author: Str = "Han Seo-yun") -> Text {
  director.send(Server.novels.add(Novel { title, author }))
}

// Has the director edit the office's novel to be this.
pub fn Office.edit_novel(self, novel: Novel) {
  _ = @director.send(Server.novels.update(@novel_id, Edit.of(@board().novel, novel)))
}

pub fn Office.retitle(self, title: Str, korean_title: Str = "") {
  @edit_novel(Novel { ..@board().novel, title, korean_title })
}

// ## What an agent does

pub fn asking(
  buyer: Str,
  languages: [Language],
  formats: [Format],
  advance: Int = 10_000,
) -> Interest {
  Interest { buyer, requested: rights.block(languages, formats), advance }
}

pub fn Office.record(self, client: TestClient, interest: Interest) -> Text {
  client.send(Server.negotiations.record(@novel_id, interest))
}

pub fn edit_interest(client: TestClient, id: Str, make: fn(Interest) -> Interest) {
  was = client.send(Server.negotiations.interest(id))
  _ = client.send(Server.negotiations.update(id, Edit.of(was, make(was))))
}

pub fn move_to(client: TestClient, id: Str, stage: Stage) {
  client.send(Server.progress.move(standing(client, id), stage))
}

pub fn Office.ready(self, client: TestClient, interest: Interest) -> Text {
  id = @record(client, interest)
  move_to(client, id, :ready)
  id
}

pub fn narrow(client: TestClient, id: Str) {
  client.send(Server.call_backs.narrow(standing(client, id), 5_000))
}

pub fn renew(client: TestClient, id: Str) -> Text { client.send(Server.renewals.open(id)) }

// ## What a director does

pub fn sign(client: TestClient, id: Str) { client.send(Server.deals.sign(signing(client, id))) }

// Has Mina bring a buyer, and the director sign.
pub fn Office.sell(self, buyer: Str, languages: [Language], formats: [Format]) {
  sign(@director, @ready(@mina, asking(buyer, languages, formats)))
}

pub fn send_back(client: TestClient, id: Str) {
  client.send(Server.deals.send_back(standing(client, id), "Too low."))
}

pub fn revert(client: TestClient, id: Str) {
  client.send(Server.deals.revert(standing(client, id), "Signed in error."))
}

pub fn end_on(client: TestClient, id: Str, last: Str) {
  client.send(Server.last_days.change(ending(client, id), date(last), "Launch delayed"))
}

pub fn hand_over(client: TestClient, id: Str, agent_id: Str) {
  client.send(Server.handover.give(Seen.of(look_up(client, id).custody()), agent_id))
}

// ## What people are shown

pub fn look_up(client: TestClient, id: Str) -> Summary { client.send(Server.negotiations.one(id)) }

// This and the next two give what a page would send back with a decision.
pub fn standing(client: TestClient, id: Str) -> Seen<Standing> {
  Seen.of(look_up(client, id).standing())
}

pub fn signing(client: TestClient, id: Str) -> Seen<Signing> {
  Seen.of(look_up(client, id).signing(client.send(Server.negotiations.beside(id))))
}

pub fn ending(client: TestClient, id: Str) -> Seen<Ending> { Seen.of(look_up(client, id).ending()) }

// Gives the newest first.
pub fn events(client: TestClient, id: Str) -> List<Text> {
  client.send(Server.history.of(id)).entries.map(entry => "{entry.author} {entry.event}")
}

// The ids of the deals under "Ending soon" on their desk.
pub fn ending_soon(client: TestClient) -> List<Text> {
  client.send(Server.desk.contents()).ending_soon.map(deal => deal.id)
}

pub fn Office.board(self) -> Board { @director.send(Server.novels.board(@novel_id)) }

// The novel's grid, as Joon sees it.
pub fn market_of(office: Office) -> Market {
  Market(office.joon.send(Server.novels.board(office.novel_id)).negotiations)
}

// The rows of the grid on a negotiation's page.
pub fn own_grid(tab: BrowserTab) -> List<Text> { tab.texts(css(".own-rights tbody tr")) }

// One row of the grid on a novel's page.
pub fn grid_row(tab: BrowserTab, language: Str) -> List<Text> {
  tab.texts(css(".market tbody tr", showing: language))
}

// The newest line of the history on a negotiation's page, and then its note if it has one.
pub fn newest_line(tab: BrowserTab) -> List<Text> {
  tab.texts(css(".timeline > li:first-child p, .timeline > li:first-child blockquote"))
}
