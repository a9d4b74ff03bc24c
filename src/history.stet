// What has happened to each negotiation, and people's notes on it.
import server/backend { Tx, User }
import server/private_rows { Private }
import ../share/inputs { Note, Remark }
import ./access
import ./account
import ./negotiation { Entry }
import ./state { State }

// A signing looks for this in saved lines, so it can't be reworded.
pub const sent_for_signing = "sent it for signing"

pub data ShownEntry { key id: Text, at: Moment, author: Text, event: Text, note: Text }

// Lines that follow one another, newest first.
pub data Excerpt { entries: List<ShownEntry>, has_earlier: Bool }

const lines_at_a_time = 100

// Gives the newest lines, or the newest that are earlier than the line `before`. There are none for
// someone who may not see them.
export query of(user: User, db: State, id: Text, before: Text? = none) -> Excerpt {
  claim succeeds and result.entries.size <= 100

  lines = access.history(db, user, id, before, lines_at_a_time + 1)
  entries = lines[..min(lines.size, lines_at_a_time)].map(((entry_id, entry)) => ShownEntry {
    id: entry_id,
    at: entry.at,
    author: account.name_of(db, entry.author_id),
    event: entry.event,
    note: entry.note,
  })

  Excerpt { entries, has_earlier: lines.size > lines_at_a_time }
}

export mutation add_note(user: User, edit db: State, edit tx: Tx, id: Text, note: Remark) {
  claim if succeeds {
    adds_note(old db, db, id, note) and not inputs.looks_blank(note)
  }

  access.check_may_add_note(db, user, id)
  record(edit db, edit tx, id, "added a note", note: note)
}

// The claims spare the rules' proofs from reading this for each mutation.
pub fn record(edit db: State, edit tx: Tx, id: Str, event: Str, note: Note = "") {
  claim tx.now == (old tx).now and tx.user_id == (old tx).user_id and tx.role == (old tx).role
  claim identical(db, State { ..old db, history: db.history })
  claim adds_note(old db, db, id, note)
  claim only_adds_lines(old db, db, (old tx).user_id, (old tx).now)
  claim every key: (Text, Text) {
    key.0 == id or identical(db.history.row(key), (old db).history.row(key))
  }

  entry = Entry { at: tx.now, author_id: tx.user_id, event, note }
  db.history.insert((id, tx.new_id()), Private(id, entry))
}

// Tells other negotiations what a decision on `id` has done to them. Each notice is an id and an
// event.
pub fn notify(edit db: State, edit tx: Tx, id: Str, notices: [(Text, Text)]) {
  for (other_id, event) in notices {
    invariant db.history.count_in(:under(id)) == (old db).history.count_in(:under(id))
    invariant only_adds_lines(old db, db, (old tx).user_id, (old tx).now)
    invariant every key: (Text, Text) {
      key.0 != id or identical(db.history.row(key), (old db).history.row(key))
    }

    if other_id != id { record(edit db, edit tx, other_id, event) }
  }
}

// What the rules need to know of a change to the history.
pub spec fn only_adds_lines(before: State, after: State, author_id: Str, now: Moment) -> Bool {
  every key: (Text, Text) {
    identical(after.history.row(key), before.history.row(key))
      or (before.history.row(key) is none
        and after.history.row(key) is some(line)
        and line.owner == key.0
        and line.read(private_rows.read_as(line.owner))?.author_id == author_id
        and line.read(private_rows.read_as(line.owner))?.at == now)
  }
}

// Whether the history of `id` has a new line, and each of its new lines has this note.
pub spec fn adds_note(before: State, after: State, id: Str, note: Str) -> Bool {
  after.history.count_in(:under(id)) > before.history.count_in(:under(id))
    and every key: (Text, Text) {
      key.0 != id
        or identical(after.history.row(key), before.history.row(key))
        or (after.history.row(key) is some(line)
          and line.read(private_rows.read_as(line.owner))?.note == note)
    }
}
