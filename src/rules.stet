// What the groups of rules in rules/ share. A rule about requests compares one as it `was`, which
// is none for a new one, with how it is `now`. The rest compare rows of names, carriers, editions
// or shelves in the same way.
//
// The rules' checks look like copies of the code that makes each change, and are meant to. They
// have their own numbers, and don't call access.stet or handover.stet, so a slip there isn't
// repeated.
part of state

// Whoever is making the change, and when.
data Actor { id: Text, rank: Int, at: Moment }

// A request is never removed, so removing one fails every test.
fn State.all_changed_moves(self, before: State, is_allowed: fn(Text, Move?, Move) -> Bool) -> Bool {
  @moves.all_changes(before.moves, (id, old_row, new_row) => {
    new_row is some(row) and is_allowed(id, old_row.map(it => opened(it)), opened(row))
  })
}

// A stretch is given by its round's carrier, and new houses by an admin.
fn is_giver(db: State, actor: Actor, request: Move) -> Bool {
  from = request.from else return roles.with_rank(actor.rank) is :admin
  db.carrier_id(from) == actor.id
}

// The terms are what people sign for, which is all of a proposal but its note.
fn has_same_terms(was: Move, now: Move) -> Bool {
  was.proposal.stretch == now.proposal.stretch and was.proposal.starts_on == now.proposal.starts_on
}
