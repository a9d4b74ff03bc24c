// What the server saves. Rows are held in memory, and each change is synced to a log on disk before
// the reply is sent. rules.stet has what every change must keep to.
part rules
part rules/deals, rules/directors, rules/history, rules/renewals
part rules/requests, rules/rows, rules/signing, rules/titles

import json { Json }
import sha256
import time { Date }
import server/members
import server/private_rows { Private }
import server/saved_state { Checks, Tx }
import server/store
import ../share/inputs { Dollars, Line, Months, Name, Note, Percent }
import ../share/naming { Naming }
import ../share/rights { Right }
import ../share/seoul
import ../share/spans { Span }
import ../share/stages { Stage }
import ./spelling
import ./negotiation { Entry, Negotiation, Signature, Terms }
import ./roles { Role }

pub type UserName = Text
  where not it.is_blank() and it.char_count() <= 100, "Enter a name of up to 100 characters."

pub data Novel {
  title: Name,
  korean_title: Line = "",
  author: Name,
  genre: Line = "",
  pitch: Note = "",
}

// Everyone may see all of a novel, and a director may set all of it.
pub Novel is Json

pub fn Novel.naming(self) -> Naming {
  Naming { title: @title, korean_title: @korean_title, author: @author }
}

pub type Identity = [u8; 32]

// A novel is known by its author and either of its titles, since a Korean one can be translated in
// many ways. If it has no Korean title, its second identity is the same as its first.
pub fn identities(naming: Naming) -> (Identity, Identity) {
  (title, korean_title) = (spelling.key(naming.title), spelling.key(naming.korean_title))
  by_title = identity(title, naming.author)
  (by_title, if korean_title.is_empty() { by_title } else { identity(korean_title, naming.author) })
}

pub spec fn has_identity(naming: Naming, known_as: Identity) -> Bool {
  identities(naming).0 == known_as or identities(naming).1 == known_as
}

pub spec fn is_same_novel(naming: Naming, other: Naming) -> Bool {
  has_identity(naming, identities(other).0) or has_identity(naming, identities(other).1)
}

pub fn shares_identity(naming: Naming, other: Naming) -> Bool {
  claim result == is_same_novel(naming, other)

  (own, theirs) = (identities(naming), identities(other))
  own.0 == theirs.0 or own.0 == theirs.1 or own.1 == theirs.0 or own.1 == theirs.1
}

// This is hashed because a long title in Hangul would be too large for an index.
fn identity(title_key: Str, author: Str) -> Identity {
  sha256.sha256("{title_key}\n{spelling.key(author)}")
}

pub data NovelIndexes { identity: store.Index<Identity> }

pub NovelIndexes is store.Indexes<Text, Novel> {
  fn add_keys(edit self, _id: Text, novel: Novel) {
    (by_title, by_korean_title) = identities(novel.naming())
    @identity.add_unique(by_title)
    if by_korean_title != by_title { @identity.add_unique(by_korean_title) }
  }
}

pub data FormerNamingIndexes { identity: store.Index<Identity> }

pub FormerNamingIndexes is store.Indexes<Text, Naming> {
  fn add_keys(edit self, _id: Text, naming: Naming) {
    (by_title, by_korean_title) = identities(naming)
    @identity.add(by_title)
    if by_korean_title != by_title { @identity.add(by_korean_title) }
  }
}

// Both are by novel, and `signed` has just its deals that haven't been reverted.
pub data NegotiationIndexes { novel: store.Index<Text>, signed: store.Index<Text> }

pub NegotiationIndexes is store.Indexes<Text, Negotiation> {
  fn add_keys(edit self, _id: Text, negotiation: Negotiation) {
    @novel.add(negotiation.novel_id)
    if negotiation.stage is :signed { @signed.add(negotiation.novel_id) }
  }
}

pub type State {
  // By user id. Show these to others, and not email addresses.
  pub names: store.Table<Text, UserName> = store.Table(),

  // By user id, the director who last invited them. Those from before this was kept aren't here.
  pub inviters: store.Table<Text, Text> = store.Table(),

  pub novels: store.Table<Text, Novel, store.InMemory, NovelIndexes> = store.Table(),
  pub negotiations: store.Table<Text, Negotiation, store.InMemory, NegotiationIndexes> =
    store.Table(),

  // By a deal's id, what its novel went by at the signing. It's saved when the novel's titles or
  // author next change, so a deal that isn't here was signed under those in the catalog.
  pub former_namings: store.Table<Text, Naming, store.InMemory, FormerNamingIndexes> =
    store.Table(),

  // These are under their negotiation's id. It's their owner too, so they follow a handover.
  pub terms: store.Table<Text, Private<Terms>> = store.Table(),
  pub history: store.Table<(Text, Text), Private<Entry>> = store.Table(),
}

pub State is store.Tables

// The rights to a novel that deals hold or have reserved, leaving out the deal `except`. The deals
// are the only record of that.
pub fn State.sold(self, novel_id: Str, today: Date, except: Text? = none) -> List<Right> {
  claim every right: Right {
    result.has(right) == @is_sold(novel_id, right, today, except)
  }

  ids = @negotiations.all_with_key(it => it.signed, novel_id).keys()
  var sold = List<Right>()
  for done, id in ids {
    invariant every right: Right {
      sold.has(right) == any i in 0..done {
        ids[i] != except and @has_bought(ids[i], novel_id, right, today)
      }
    }

    deal = @negotiations.get(id) else panic("it's in the index")
    if id != except and deal.is_binding(today) { sold.append(deal.bought()) }
  }

  sold
}

// The rights that this negotiation can't have. Those of the deal that it renews aren't among them.
pub fn State.sold_for(self, saved: Negotiation, today: Date) -> List<Right> {
  @sold(saved.novel_id, today, except: saved.renews)
}

pub spec fn State.is_sold(self, novel_id: Str, right: Right, today: Date, except: Text?) -> Bool {
  any id: Text { id != except and @has_bought(id, novel_id, right, today) }
}

spec fn State.has_bought(self, id: Str, novel_id: Str, right: Right, today: Date) -> Bool {
  @negotiations.row(id) is some(deal)
    and deal.novel_id == novel_id
    and deal.is_binding(today)
    and deal.bought().has(right)
}

// Returns none once that deal has expired or been reverted, which makes an unsigned renewal an
// ordinary negotiation.
pub fn State.deal_to_follow(self, saved: Negotiation, today: Date) -> Negotiation? {
  claim (result is not none)
    == (saved.renews is some(id) and @negotiations.row(id) is some(deal) and deal.is_binding(today))
  claim if result is some(deal) {
    saved.renews is some(id) and identical(@negotiations.row(id), some(deal))
  }

  deal = try @negotiations.get(try saved.renews)
  if deal.is_binding(today) { deal } else { none }
}

// Whether the deal has a renewal that's open or signed, other than `except`.
pub fn State.has_renewal(self, deal_id: Str, novel_id: Str, except: Str) -> Bool {
  claim result == any id: Text { id != except and @is_live_renewal(id, deal_id, novel_id) }

  ids = @negotiations.all_with_key(it => it.novel, novel_id).keys()
  ids.any(id => id != except and @is_renewal_of(id, deal_id))
}

pub spec fn State.is_live_renewal(self, id: Str, deal_id: Str, novel_id: Str) -> Bool {
  @negotiations.row(id) is some(other)
    and other.novel_id == novel_id
    and other.renews == deal_id
    and other.stage is :inquiry | :negotiating | :ready | :signed
}

// Whether the deal has a signed renewal that has all of `kept`.
pub fn State.is_renewed(self, deal_id: Str, novel_id: Str, kept: [Right] = []) -> Bool {
  claim result == any id: Text {
    @negotiations.row(id) is some(renewal)
      and renewal.stage is :signed
      and renewal.novel_id == novel_id
      and renewal.renews == deal_id
      and every right in kept { renewal.bought().has(right) }
  }

  ids = @negotiations.all_with_key(it => it.signed, novel_id).keys()
  ids.any(id => @keeps_going(id, deal_id, kept))
}

fn State.keeps_going(self, id: Str, deal_id: Str, kept: [Right]) -> Bool {
  @negotiations.get(id) is some(renewal)
    and renewal.renews == deal_id
    and kept.all(right => renewal.bought().has(right))
}

fn State.is_renewal_of(self, id: Str, deal_id: Str) -> Bool {
  @negotiations.get(id) is some(other)
    and other.renews == deal_id
    and other.stage is not :closed | :reverted
}

pub fn State.was_signed(self, id: Str) -> Bool {
  @negotiations.get(id) is some(negotiation) and negotiation.stage.was_signed()
}

// Returns none for a negotiation that hasn't been signed.
pub fn State.signed_as(self, id: Str) -> Naming? {
  deal = try @negotiations.get(id)
  if not deal.stage.was_signed() { return none }
  @former_namings.get(id) else (try @novels.get(deal.novel_id)).naming()
}

// Finds a novel, other than this one, that has this author and either of these titles now.
pub fn State.other_novel_listed_as(self, naming: Naming, novel_id: Str) -> Novel? {
  claim (result is none) == every id: Text {
    if @novels.row(id) is some(other) and is_same_novel(other.naming(), naming) { id == novel_id }
  }

  (by_title, by_korean_title) = identities(naming)
  @other_novel_known_as(by_title, novel_id)
    else try @other_novel_known_as(by_korean_title, novel_id)
}

fn State.other_novel_known_as(self, known_as: Identity, novel_id: Str) -> Novel? {
  claim (result is none) == every id: Text {
    if @novels.row(id) is some(other) and has_identity(other.naming(), known_as) { id == novel_id }
  }

  (id, novel) = try @novels.find(it => it.identity, known_as)
  if id == novel_id { none } else { novel }
}

// Finds a novel, other than this one, that was retitled after a binding deal was signed under this
// identity.
pub fn State.other_novel_sold_as(self, known_as: Identity, novel_id: Str, today: Date) -> Text? {
  claim (result is none) == every id: Text { not @holds_against(id, known_as, novel_id, today) }

  ids = @former_namings.all_with_key(it => it.identity, known_as).keys()
  for done, id in ids {
    invariant every i in 0..done { not @holds_against(ids[i], known_as, novel_id, today) }

    if @negotiations.get(id) is some(deal)
        and deal.is_binding(today)
        and deal.novel_id != novel_id {
      return deal.novel_id
    }
  }

  none
}

// Whether the deal `id` is one that `other_novel_sold_as` looks for.
pub spec fn State.holds_against(
  self,
  id: Str,
  known_as: Identity,
  novel_id: Str,
  today: Date,
) -> Bool {
  @negotiations.row(id) is some(deal)
    and deal.is_binding(today)
    and deal.novel_id != novel_id
    and @former_namings.row(id) is some(naming)
    and has_identity(naming, known_as)
}

pub const database = saved_state.Database<State>.new()

// Users sign in with an email address that they've shown is theirs. Their session is in a cookie.
pub const store_options: saved_state.Options = saved_state.Options {
  members: members.Options {
    token_transport: :cookie,
    names: :confirmed_emails,
    // So that a director who leaves can be removed by another.
    top_role: Role.director.rank(),
  },
}
