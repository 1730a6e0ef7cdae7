// The tests behind `State.rules`. Each compares a request as it `was`, which is none for a new one,
// with how it is `now`. They don't call access.stet, so that a slip there isn't repeated here.
part of state

// Whoever is making the change.
data Actor { id: Text, rank: Int }

// A request is never removed, so removing one fails every test.
fn State.all_changed_moves(self, before: State, is_allowed: fn(Text, Move?, Move) -> Bool) -> Bool {
  @moves.all_changes(before.moves, (id, old_row, new_row) => {
    new_row is some(row) and is_allowed(id, old_row.map(it => opened(it)), opened(row))
  })
}

fn is_authors_work(db: State, actor: Actor, was: Move?, now: Move) -> Bool {
  is_author = now.author_id == actor.id and db.carrier_id(now.from) == actor.id
  earlier = was else return is_author
  is_sent_again = earlier.status is :sent_back and now.status is :signing
  (earlier.author_id, earlier.from, earlier.to) == (now.author_id, now.from, now.to)
    and (is_author or (earlier.proposal == now.proposal and not is_sent_again))
}

fn is_unsigned_if_changed(was: Move?, now: Move) -> Bool {
  now.signatures.is_empty()
    or (was is some(earlier)
      and earlier.proposal.stretch == now.proposal.stretch
      and earlier.proposal.starts_on == now.proposal.starts_on)
}

fn is_signer_independent(was: Move?, now: Move) -> Bool {
  earlier = was else return now.signatures.is_empty()
  added = now.signatures.get(earlier.signatures.size) else return true
  added.user_id != now.author_id and earlier.signatures.all(it => it.user_id != added.user_id)
}

// The signatures are cleared, or stay as they are, or gain the actor's own in its turn.
fn is_signed_in_turn(db: State, actor: Actor, was: Move?, now: Move) -> Bool {
  if now.signatures.is_empty() { return true }
  earlier = was else return false
  count = earlier.signatures.size
  if count > 0 and now.placement != earlier.placement { return false }

  now.signatures == earlier.signatures
    or (now.signatures.size == count + 1
      and now.signatures[..count] == earlier.signatures
      and now.signatures[count].user_id == actor.id
      and is_actors_turn(db, actor, earlier))
}

fn is_actors_turn(db: State, actor: Actor, request: Move) -> Bool {
  request.status is :signing and match request.signatures.size {
    0 => db.carrier_id(request.to) == actor.id
    1 => roles.with_rank(actor.rank) is :sorting_lead
    else => roles.with_rank(actor.rank) is :supervisor
  }
}

fn is_stopped_rightly(db: State, actor: Actor, was: Move?, now: Move) -> Bool {
  earlier = was else return now.status is :signing
  if now.status == earlier.status { return true }
  match now.status {
    :sent_back =>
      is_actors_turn(db, actor, earlier) and now.history.last()?.deed is some(:sent_back(_))
    :withdrawn => db.carrier_id(now.from) == actor.id or roles.with_rank(actor.rank) is :supervisor
    :signing | :approved => true
  }
}

fn is_record_kept(was: Move?, now: Move) -> Bool {
  earlier = was else return true
  count = earlier.history.size
  is_decided = earlier.status is :approved | :withdrawn
  now.history.size >= count
    and now.history[..count] == earlier.history
    and (not is_decided or Move { ..now, history: earlier.history } == earlier)
}

fn is_carried_out(before: State, after: State, id: Str, approved: Move) -> Bool {
  Move { from, to, proposal, .. } = approved
  placement = approved.placement else return false
  walks = handover.hand_over(before.final_walks(from, to), proposal.stretch, placement)
  starts_on = proposal.starts_on
  after.editions_of(from).last() == Edition { move_id: id, starts_on, walk: walks.giver }
    and after.editions_of(to).last() == Edition { move_id: id, starts_on, walk: walks.receiver }
}

// A round gains one edition, from a move of its own that this change approves.
fn is_approved_edition(
  before: State,
  after: State,
  round_number: Int,
  was: [Edition],
  now: [Edition],
  today: Date,
) -> Bool {
  if now.size != was.size + 1 or now[..was.size] != was { return false }
  Edition { move_id, starts_on, .. } = now[was.size]
  pending = opened(before.moves.get(move_id) else return false)
  approved = opened(after.moves.get(move_id) else return false)
  pending.status is :signing
    and approved.status is :approved
    and (approved.from.number == round_number or approved.to.number == round_number)
    and starts_on > today
    and starts_on >= (was.last()?.starts_on else starts_on)
}
