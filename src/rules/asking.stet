// The rules about who makes or changes a request, and which addresses it may have.
part of state

fn guard_asking(before: State, after: State, edit tx: saved_state.Tx, actor: Actor, today: Date) {
  kept_authors = tx.keeps_rule(
    "only a round's carrier makes or changes a request for it, and only an admin one for new houses",
    after.all_changed_moves(before, (_, was, now) => is_authors_work(before, actor, was, now)),
  )
  proved require kept_authors

  kept_own = tx.keeps_rule(
    "a request only asks for addresses that are its round's",
    after.all_changed_moves(before, (_, was, now) => is_own_stretch(before, was, now)),
  )
  proved require kept_own

  kept_new = tx.keeps_rule(
    "an address is added only once",
    after.all_changed_moves(before, (_, was, now) => is_added_once(before, was, now)),
  )
  proved require kept_new

  kept_apart = tx.keeps_rule(
    "a request doesn't overlap another unfinished move",
    after.all_changed_moves(before, (id, was, now) => {
      stretch = now.proposal.stretch
      was?.proposal.stretch == stretch or after.is_free(id, stretch, today)
    }),
  )
  proved require kept_apart
}

fn is_authors_work(db: State, actor: Actor, was: Move?, now: Move) -> Bool {
  is_author = now.author_id == actor.id and is_giver(db, actor, now)
  earlier = was else return is_author
  is_sent_again = earlier.status is :sent_back and now.status is :signing
  (earlier.author_id, earlier.from, earlier.to) == (now.author_id, now.from, now.to)
    and (is_author or (earlier.proposal == now.proposal and not is_sent_again))
}

// Otherwise a carrier could tie up a colleague's street, in a request that the colleague can't see.
fn is_own_stretch(db: State, was: Move?, now: Move) -> Bool {
  from = now.from else return true
  (stretch, own) = (now.proposal.stretch, db.final_walk(from))
  was?.proposal.stretch == stretch or stretch.addresses().all(door => own.has(door))
}

// This is tested when the numbers are asked for, and again when they're approved.
fn is_added_once(db: State, was: Move?, now: Move) -> Bool {
  stretch = now.proposal.stretch
  is_approval = now.status is :approved and was?.status != :approved
  now.from is not none
    or (was?.proposal.stretch == stretch and not is_approval)
    or db.first_taken(stretch) is none
}
