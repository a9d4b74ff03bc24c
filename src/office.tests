// The people and the novel that the scenes start with, and shorthand for what they do.
import calls { Seen }
import time
import server/scenarios { TestClient, checkpoint, move_clock }
import ../share/rights { Format, Language }
import ../share/stages { Stage }
import ../share/summaries { Signing, Standing, Summary }
import ./account { agent, first_director, signed_in }
import ./call_backs
import ./deals
import ./handover
import ./history
import ./negotiations { Interest }
import ./novels { add_novel }
import ./progress

// Mina and Joon are agents.
pub type Office {
  pub director: TestClient,
  pub mina: TestClient,
  pub joon: TestClient,
  pub novel_id: Text,
}

pub fn open_office() -> Office {
  director = first_director()
  novel_id = add_novel(director, "The Ninth Tower")
  Office { director, mina: agent("Mina"), joon: agent("Joon"), novel_id }
}

// Sets the server's clock to a time in Seoul, such as "2027-09-01 00:00".
pub fn set_clock(to: Str) {
  moment = time.parse("{to.replace(" ", "T")}:00+09:00") else panic("it's a time")
  move_clock(Duration.from_ms(moment.ms() - checkpoint().at))
}

// Everyone signs in again, since a session only lasts for a month.
pub fn Office.skip_to(edit self, to: Str) {
  set_clock(to)
  (@director, @mina, @joon) = (first_director(), signed_in("mina"), signed_in("joon"))
}

pub fn asking(
  buyer: Str,
  languages: [Language],
  formats: [Format],
  advance: Int = 10_000,
) -> Interest {
  Interest { buyer, requested: rights.block(languages, formats), advance }
}

pub fn Office.record(self, client: TestClient, interest: Interest) -> Text {
  client.send(Server.negotiations.record(@novel_id, interest))
}

pub fn look_up(client: TestClient, id: Str) -> Summary { client.send(Server.negotiations.one(id)) }

pub fn standing(client: TestClient, id: Str) -> Seen<Standing> {
  Seen.of(look_up(client, id).standing())
}

pub fn move_to(client: TestClient, id: Str, stage: Stage) {
  client.send(Server.progress.move(standing(client, id), stage))
}

pub fn Office.ready(self, client: TestClient, interest: Interest) -> Text {
  id = @record(client, interest)
  move_to(client, id, :ready)
  id
}

pub fn signing(client: TestClient, id: Str) -> Seen<Signing> {
  Seen.of(look_up(client, id).signing(client.send(Server.negotiations.beside(id))))
}

pub fn sign(client: TestClient, id: Str) { client.send(Server.deals.sign(signing(client, id))) }

// Has Mina bring a buyer, and the director sign.
pub fn Office.sell(self, buyer: Str, languages: [Language], formats: [Format]) {
  sign(@director, @ready(@mina, asking(buyer, languages, formats)))
}

pub fn narrow(client: TestClient, id: Str) {
  client.send(Server.call_backs.narrow(standing(client, id), 5_000))
}

pub fn hand_over(client: TestClient, id: Str, agent_id: Str) {
  client.send(Server.handover.give(Seen.of(look_up(client, id).custody()), agent_id))
}

// Gives the newest first.
pub fn events(client: TestClient, id: Str) -> List<Text> {
  client.send(Server.history.of(id)).entries.map(entry => "{entry.author} {entry.event}")
}
