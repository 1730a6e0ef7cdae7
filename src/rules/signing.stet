// The rules about giving signatures, stopping a request, and clearing its signatures.
part of state

fn guard_signing(before: State, after: State, edit tx: saved_state.Tx, actor: Actor) {
  kept_independence = tx.keeps_rule(
    "nobody signs their own request, or signs twice",
    after.all_changed_moves(before, (_, was, now) => is_signer_independent(was, now)),
  )
  proved require kept_independence

  kept_turns = tx.keeps_rule(
    "nobody signs out of turn",
    after.all_changed_moves(before, (_, was, now) => is_signed_in_turn(before, actor, was, now)),
  )
  proved require kept_turns

  kept_room = tx.keeps_rule(
    "nobody confirms or approves a stretch that the frame has no room for",
    after.all_changed_moves(before, (_, was, now) => is_signed_with_room(before, was, now)),
  )
  proved require kept_room

  kept_stops = tx.keeps_rule(
    "only the right person sends back or withdraws a request",
    after.all_changed_moves(before, (_, was, now) => is_stopped_rightly(before, actor, was, now)),
  )
  proved require kept_stops

  kept_cleared_by_change = tx.keeps_rule(
    "changing the addresses or the date clears all signatures",
    after.all_changed_moves(before, (_, was, now) => is_unsigned_if_changed(was, now)),
  )
  proved require kept_cleared_by_change

  kept_cleared_rightly = tx.keeps_rule(
    "signatures are cleared by sending back, and otherwise only by new addresses or a new date",
    after.all_changed_moves(before, (_, was, now) => is_cleared_rightly(was, now)),
  )
  proved require kept_cleared_rightly
}

fn is_signer_independent(was: Move?, now: Move) -> Bool {
  earlier = was else return now.signatures.is_empty()
  added = now.signatures.get(earlier.signatures.size) else return true
  added.user_id != now.author_id and earlier.signatures.all(it => it.user_id != added.user_id)
}

// The signatures are cleared, or stay as they are, or gain the actor's own in its turn.
fn is_signed_in_turn(db: State, actor: Actor, was: Move?, now: Move) -> Bool {
  if now.signatures.is_empty() { return true }
  earlier = was else return false
  count = earlier.signatures.size
  if count > 0 and now.placement != earlier.placement { return false }

  now.signatures == earlier.signatures
    or (now.signatures.size == count + 1
      and now.signatures[..count] == earlier.signatures
      and now.signatures[count] == Signature { user_id: actor.id, at: actor.at }
      and is_actors_turn(db, actor, earlier))
}

fn is_actors_turn(db: State, actor: Actor, request: Move) -> Bool {
  request.status is :signing and match request.signatures.size {
    0 => db.carrier_id(request.to) == actor.id
    1 => roles.with_rank(actor.rank) is :sorting_lead
    else => roles.with_rank(actor.rank) is :supervisor
  }
}

// A sorting lead or a supervisor only signs while the receiver's frame has room.
fn is_signed_with_room(db: State, was: Move?, now: Move) -> Bool {
  if now.signatures.size <= max(1, was?.signatures.size else 0) { return true }
  Stretch { first, last, .. } = now.proposal.stretch
  db.final_walk(now.to).size + last - first + 1 <= frame.capacity(db.current_shelves(now.to))
}

fn is_stopped_rightly(db: State, actor: Actor, was: Move?, now: Move) -> Bool {
  earlier = was else return now.status is :signing
  if now.status == earlier.status { return true }
  match now.status {
    :sent_back => is_actors_turn(db, actor, earlier)
      and now.history.last()?.deed is some(:sent_back(reason))
      and writing.is_readable(reason)
    :withdrawn => is_giver(db, actor, now) or roles.with_rank(actor.rank) is :supervisor
    :signing | :approved => true
  }
}

fn is_unsigned_if_changed(was: Move?, now: Move) -> Bool {
  now.signatures.is_empty() or (was is some(earlier) and has_same_terms(earlier, now))
}

fn is_cleared_rightly(was: Move?, now: Move) -> Bool {
  earlier = was else return true
  if now.status is :sent_back and earlier.status is not :sent_back {
    return now.signatures.is_empty()
  }

  now.signatures.size >= earlier.signatures.size or not has_same_terms(earlier, now)
}
