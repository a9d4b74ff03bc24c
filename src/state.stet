// What the server saves. Rows are held in memory, and each change is synced to a log on disk before
// the reply is sent. rules.stet has what every change must keep to.
part rules

import json { Json }
import sha256
import server/members
import server/private_rows { Private }
import server/saved_state
import server/store
import ../share/inputs { Dollars, Line, Name, Note, Percent }
import ../share/rights { Right }
import ../share/stages { Stage }
import ./spelling
import ./negotiation { Entry, Negotiation, Signature, Terms }
import ./roles { Role }

pub type UserName = Text
  where not it.is_blank() and it.char_count() <= 100, "Enter a name of up to 100 characters."

pub data Novel {
  title: Name,
  korean_title: Line = "",
  author: Name,
  genre: Line = "",
  pitch: Note = "",
}

// Everyone may see all of a novel, and a director may set all of it.
pub Novel is Json

// A novel is known by its author and either of its titles, since a Korean one can be translated in
// many ways. Each identity comes with the name of its title's field.
pub fn Novel.identities(self) -> List<(Text, [u8; 32])> {
  (title, korean_title) = (spelling.key(@title), spelling.key(@korean_title))
  var found: List<(Text, [u8; 32])> = [("title", identity(title, @author))]
  if not korean_title.is_empty() and korean_title != title {
    found.push(("korean_title", identity(korean_title, @author)))
  }

  found
}

// This is hashed because a long title in Hangul would be too large for an index.
fn identity(title_key: Str, author: Str) -> [u8; 32] {
  sha256.sha256("{title_key}\n{spelling.key(author)}")
}

pub data NovelIndexes { identity: store.Index<[u8; 32]> }

pub NovelIndexes is store.Indexes<Text, Novel> {
  fn add_keys(edit self, _id: Text, novel: Novel) {
    for (_, known_as) in novel.identities() { @identity.add_unique(known_as) }
  }
}

pub data NegotiationIndexes { novel: store.Index<Text> }

pub NegotiationIndexes is store.Indexes<Text, Negotiation> {
  fn add_keys(edit self, _id: Text, negotiation: Negotiation) { @novel.add(negotiation.novel_id) }
}

pub type State {
  // By user id. Show these to others, and not email addresses.
  pub names: store.Table<Text, UserName> = store.Table(),
  pub novels: store.Table<Text, Novel, store.InMemory, NovelIndexes> = store.Table(),
  pub negotiations: store.Table<Text, Negotiation, store.InMemory, NegotiationIndexes> =
    store.Table(),

  // These are under their negotiation's id. It's their owner too, so they follow a handover.
  pub terms: store.Table<Text, Private<Terms>> = store.Table(),
  pub history: store.Table<(Text, Text), Private<Entry>> = store.Table(),
}

pub State is store.Tables

// The rights to a novel that signed deals hold. The deals are the only record of that.
pub fn State.sold(self, novel_id: Str) -> List<Right> {
  claim every right: Right { result.has(right) == @is_sold(novel_id, right) }

  ids = @negotiations.all_with_key(it => it.novel, novel_id).keys()
  var sold = List<Right>()
  for done, id in ids {
    invariant every right: Right {
      sold.has(right) == any i in 0..done { @has_bought(ids[i], novel_id, right) }
    }

    deal = @negotiations.get(id) else panic("it's in the index")
    sold.append(deal.bought())
  }

  sold
}

pub spec fn State.is_sold(self, novel_id: Str, right: Right) -> Bool {
  any id: Text { @has_bought(id, novel_id, right) }
}

spec fn State.has_bought(self, id: Str, novel_id: Str, right: Right) -> Bool {
  @negotiations.row(id) is some(deal) and deal.novel_id == novel_id and deal.bought().has(right)
}

pub const database = saved_state.Database<State>.new()

// Users sign in with an email address that they've shown is theirs. Their session is in a cookie.
pub const store_options: saved_state.Options = saved_state.Options {
  members: members.Options {
    token_transport: :cookie,
    names: :confirmed_emails,
    // So that a director who leaves can be removed by another.
    top_role: Role.director.rank(),
  },
}
