// An agent follows a negotiation from inquiry to the director's desk, or closes it.
import calls { Edit, Seen }
import time
import server/backend { Tx, User }
import server/private_rows { Private }
import ../share/inputs { Note }
import ../share/rights { Right }
import ../share/seoul
import ../share/stages { Stage }
import ../share/summaries { Standing }
import ./access
import ./history
import ./negotiation { Negotiation, Terms }
import ./negotiations
import ./state { State }
import ./summarize

export mutation move(
  user: User,
  edit db: State,
  edit tx: Tx,
  seen: Seen<Standing>,
  stage: Stage,
  note: Note = "",
) {
  id = seen.value.id
  saved = access.editable_negotiation(db, tx.user_id, id)
  if stage.was_signed() {
    fail calls.forbidden("Only a rights director can sign or revert a deal.")
  }

  today = seoul.date(tx.now)
  summarize.check_seen(db, user, today, seen)
  if stage == saved.stage { return }

  moved = Negotiation { ..saved, stage }
  if saved.stage is :closed { negotiations.check_is_worth_opening(db, id, moved, today) }
  if stage is :ready {
    check_can_be_signed(saved, db.sold_for(saved, today), access.own_terms(db, user, id))
  }

  db.negotiations.put(id, moved)
  history.record(edit db, edit tx, id, describe_move(saved.stage, stage), note: note)
}

fn check_can_be_signed(saved: Negotiation, sold: [Right], terms: Terms) {
  if not saved.is_up_to_date(sold) or saved.proposal().is_empty() {
    fail calls.invalid("What's on the table has changed, so call {saved.buyer} back first.")
  }

  if terms.advance is none {
    fail calls.invalid("Enter the agreed advance first, even if it's 0.")
  }
}

table describe_move(from: Stage, to: Stage) -> Str {
  _       | :closed  => "closed it"
  _       | :ready   => history.sent_for_signing
  :closed | _        => "reopened it"
  :ready  | _        => "took it off the signing desk"
  _       | :inquiry => "moved it back to an inquiry"
  _       | _        => "began negotiating"
}

export mutation set_follow_up(
  user: User,
  edit db: State,
  edit tx: Tx,
  id: Text,
  change: Edit<time.Date?>,
) -> time.Date? {
  _ = access.editable_negotiation(db, tx.user_id, id)
  terms = access.own_terms(db, user, id)
  follow_up = change.over(terms.follow_up)
  if follow_up == terms.follow_up { return follow_up }
  if follow_up is some(day) and day < seoul.date(tx.now) {
    fail calls.invalid("That day has already passed in Seoul.")
  }

  db.terms.put(id, Private(id, Terms { ..terms, follow_up }))
  event = if follow_up is some(day) { "set a follow-up for {day}" } else { "cleared the follow-up" }
  history.record(edit db, edit tx, id, event)
  follow_up
}
