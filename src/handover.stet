// A director gives a negotiation to someone else, as when its agent leaves. Nobody else could close
// it, so its rights would stay contested for good.
import calls { Seen }
import server/backend { Tx }
import ../share/summaries { Custody }
import ./access
import ./account
import ./history
import ./negotiation { Negotiation }
import ./state { State }

export mutation give(edit db: State, edit tx: Tx, seen: Seen<Custody>, agent_id: Text) {
  id = seen.value.id
  saved = access.negotiation_to_decide(db, tx, id)
  if saved.stage.was_signed() {
    fail calls.invalid("A signed deal stays with the agent who made it.")
  }

  (from, to) = (account.name_of(db, saved.agent_id), account.name_of(db, agent_id))
  is_ready = saved.stage is :ready
  seen.check_unchanged(Custody { id, agent: from, is_ready })
  can_sign_in =
    tx.members.get(agent_id) is some(member) and not member.disabled and not member.invited
  if not can_sign_in {
    fail calls.invalid("Choose someone who can sign in.", field: "agent_id")
  }

  if agent_id == saved.agent_id {
    fail calls.invalid("It's theirs already.", field: "agent_id")
  }

  // The deal will be credited to its new agent, so it's for them to send it for signing.
  stage = if is_ready { :negotiating } else { saved.stage }
  db.negotiations.put(id, Negotiation { ..saved, agent_id, stage })
  effect = if is_ready { ", which put it back to Negotiating" } else { "" }
  history.record(edit db, edit tx, id, "handed it from {from} to {to}{effect}")
}
