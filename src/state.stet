// What the server saves. Rows are held in memory, and each change is synced to a log on disk before
// the reply is sent. rules.stet has what every change must keep to, and titles.stet finds the
// entries that share a title.
part titles, rules
part rules/deals, rules/directors, rules/history, rules/renewals
part rules/requests, rules/rows, rules/signing, rules/titles

import json { Json }
import sha256
import time { Date }
import server/members
import server/private_rows { Private }
import server/saved_state { Checks, Tx }
import server/store
import ../share/inputs { Dollars, Line, Months, Name, Note, Percent }
import ../share/naming { Naming }
import ../share/rights { Right }
import ../share/seoul
import ../share/spans { Span }
import ../share/stages { Stage }
import ./spelling
import ./negotiation { Entry, Negotiation, Signature, Terms }
import ./roles { Role }

pub type UserName = Text
  where not it.is_blank() and it.char_count() <= 100, "Enter a name of up to 100 characters."

pub data Novel {
  title: Name,
  korean_title: Line = "",
  author: Name,
  genre: Line = "",
  pitch: Note = "",
}

// Everyone may see all of a novel, and a director may set all of it.
pub Novel is Json

pub fn Novel.naming(self) -> Naming {
  Naming { title: @title, korean_title: @korean_title, author: @author }
}

// Both are by novel, and `signed` has just its deals that haven't been reverted.
pub data NegotiationIndexes { novel: store.Index<Text>, signed: store.Index<Text> }

pub NegotiationIndexes is store.Indexes<Text, Negotiation> {
  fn add_keys(edit self, _id: Text, negotiation: Negotiation) {
    @novel.add(negotiation.novel_id)
    if negotiation.stage is :signed { @signed.add(negotiation.novel_id) }
  }
}

pub type State {
  // By user id. Show these to others, and not email addresses.
  pub names: store.Table<Text, UserName> = store.Table(),

  // By user id, the director who last invited them. Those from before this was kept aren't here.
  pub inviters: store.Table<Text, Text> = store.Table(),

  pub novels: store.Table<Text, Novel, store.InMemory, NovelIndexes> = store.Table(),
  pub negotiations: store.Table<Text, Negotiation, store.InMemory, NegotiationIndexes> =
    store.Table(),

  // By a deal's id, what its novel went by at the signing. It's saved when the novel's titles or
  // author next change, so a deal that isn't here was signed under those in the catalog.
  pub former_namings: store.Table<Text, Naming, store.InMemory, FormerNamingIndexes> =
    store.Table(),

  // These are under their negotiation's id. It's their owner too, so they follow a handover.
  pub terms: store.Table<Text, Private<Terms>> = store.Table(),
  pub history: store.Table<(Text, Text), Private<Entry>> = store.Table(),
}

pub State is store.Tables

pub const database = saved_state.Database<State>.new()

// Users sign in with an email address that they've shown is theirs. Their session is in a cookie.
pub const store_options: saved_state.Options = saved_state.Options {
  members: members.Options {
    token_transport: :cookie,
    names: :confirmed_emails,
    // So that a director who leaves can be removed by another.
    top_role: Role.director.rank(),
  },
}

// ## What's sold

// The rights to a novel that deals hold or have reserved, leaving out the deal `except`. The deals
// are the only record of that.
pub fn State.sold(self, novel_id: Str, today: Date, except: Text? = none) -> List<Right> {
  claim every right: Right {
    result.has(right) == @is_sold(novel_id, right, today, except)
  }

  ids = @negotiations.all_with_key(it => it.signed, novel_id).keys()
  var sold = List<Right>()
  for done, id in ids {
    invariant every right: Right {
      sold.has(right) == any i in 0..done {
        ids[i] != except and @has_bought(ids[i], novel_id, right, today)
      }
    }

    deal = @negotiations.get(id) else panic("it's in the index")
    if id != except and deal.is_binding(today) { sold.append(deal.bought()) }
  }

  sold
}

// The rights that this negotiation can't have. Those of the deal that it renews aren't among them.
pub fn State.sold_for(self, saved: Negotiation, today: Date) -> List<Right> {
  @sold(saved.novel_id, today, except: saved.renews)
}

pub spec fn State.is_sold(self, novel_id: Str, right: Right, today: Date, except: Text?) -> Bool {
  any id: Text { id != except and @has_bought(id, novel_id, right, today) }
}

spec fn State.has_bought(self, id: Str, novel_id: Str, right: Right, today: Date) -> Bool {
  @negotiations.row(id) is some(deal)
    and deal.novel_id == novel_id
    and deal.is_binding(today)
    and deal.bought().has(right)
}

pub fn State.was_signed(self, id: Str) -> Bool {
  @negotiations.get(id) is some(negotiation) and negotiation.stage.was_signed()
}

// ## Renewals
// A renewal is *linked* to its deal by `renews`. In these names, "signed" is the stage `:signed`,
// so it covers a renewal that's upcoming or expired, but not one that was reverted.

// Returns none once that deal has expired or been reverted. An unsigned renewal has then *lapsed*.
pub fn State.deal_to_follow(self, saved: Negotiation, today: Date) -> Negotiation? {
  claim (result is not none)
    == (saved.renews is some(id) and @negotiations.row(id) is some(deal) and deal.is_binding(today))
  claim if result is some(deal) {
    saved.renews is some(id) and identical(@negotiations.row(id), some(deal))
  }

  deal = try @negotiations.get(try saved.renews)
  if deal.is_binding(today) { deal } else { none }
}

// Leaves out the renewal `except`.
pub fn State.has_open_or_signed_renewal(self, deal_id: Str, novel_id: Str, except: Str) -> Bool {
  claim result == any id: Text {
    id != except and @is_open_or_signed_renewal(id, deal_id, novel_id)
  }

  ids = @negotiations.all_with_key(it => it.novel, novel_id).keys()
  ids.any(
    id => id != except
      and @negotiations.get(id) is some(other)
      and other.renews == deal_id
      and other.stage is not :closed | :reverted
  )
}

pub spec fn State.is_open_or_signed_renewal(self, id: Str, deal_id: Str, novel_id: Str) -> Bool {
  @negotiations.row(id) is some(other)
    and other.novel_id == novel_id
    and other.renews == deal_id
    and other.stage is :inquiry | :negotiating | :ready | :signed
}

// Counts only one that has all of `kept`.
pub fn State.has_signed_renewal(self, deal_id: Str, novel_id: Str, kept: [Right] = []) -> Bool {
  claim result == any id: Text {
    @negotiations.row(id) is some(renewal)
      and renewal.stage is :signed
      and renewal.novel_id == novel_id
      and renewal.renews == deal_id
      and every right in kept { renewal.bought().has(right) }
  }

  ids = @negotiations.all_with_key(it => it.signed, novel_id).keys()
  ids.any(
    id => @negotiations.get(id) is some(renewal)
      and renewal.renews == deal_id
      and kept.all(right => renewal.bought().has(right))
  )
}
