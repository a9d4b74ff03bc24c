// What the server saves, and the rules that it follows. Rows are held in memory, and each change is
// synced to a log on disk before the reply is sent.
import json { Json }
import sha256
import unicode
import server/members
import server/saved_state
import server/store
import ./roles { Role }

// A form shows the message that follows each `where`.
pub type UserName = Text
  where not it.is_blank() and it.char_count() <= 100, "Enter a name of up to 100 characters."

pub type Name = Text
  where not it.is_blank() and it.char_count() <= 120, "Enter a name of up to 120 characters."

pub type Line = Text where it.char_count() <= 200, "Keep this to 200 characters."
pub type Note = Text where it.char_count() <= 2_000, "Keep this to 2,000 characters."

pub data Novel {
  title: Name,
  korean_title: Line = "",
  author: Name,
  genre: Line = "",
  pitch: Note = "",
}

// Everyone may see all of a novel, and a director may set all of it.
pub Novel is Json

// Two names are the same one if this is, whatever their capitals and spacing.
pub fn name_key(name: Str) -> Text { unicode.name_key(name).replace(" ", "") }

// This is hashed because a long title in Hangul would be too large for an index.
pub fn Novel.identity(self) -> [u8; 32] { sha256.sha256("{name_key(@title)}\n{name_key(@author)}") }

pub data NovelIndexes { identity: store.Index<[u8; 32]> }

pub NovelIndexes is store.Indexes<Text, Novel> {
  fn add_keys(edit self, _id: Text, novel: Novel) { @identity.add_unique(novel.identity()) }
}

pub type State {
  // By user id. Show these to others, and not email addresses.
  pub names: store.Table<Text, UserName> = store.Table(),
  pub novels: store.Table<Text, Novel, store.InMemory, NovelIndexes> = store.Table(),
}

pub State is store.Tables

pub const database = saved_state.Database<State>.new()

// Users sign in with an email address that they've shown is theirs. Their session is in a cookie.
pub const store_options: saved_state.Options = saved_state.Options {
  members: members.Options {
    token_transport: :cookie,
    names: :confirmed_emails,
    // So that a director who leaves can be removed by another.
    top_role: Role.director.rank(),
  },
}

pub State is saved_state.Stored {
  keeps_members = true
  keeps_jobs = true
  staff_role = Role.director.rank()  // The lowest rank for an export that takes `Staff`.

  // This runs after every change, whichever mutation, job or sign-up made it. If a rule is broken,
  // nothing is saved. To add a rule, copy one of these, and test it in state.tests.
  fn rules(before: State, after: State, edit tx: saved_state.Tx) {
    // A new table won't compile until it's listed here. Give it a rule, or write `name: _`.
    State { names, novels } = after

    only_own_name = names.all_changes(before.names, (member_id, _, _) => member_id == tx.user_id)
    tx.guard_rule(
      "only a director can set someone else's name",
      only_own_name or roles.is_director(tx.role),
    )

    is_catalog_unchanged = novels.all_changes(before.novels, (_, _, _) => false)
    tx.guard_rule(
      "only a director changes the catalog",
      is_catalog_unchanged or roles.is_director(tx.role),
    )
  }
}
