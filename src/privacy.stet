// Proves what a carrier can't learn of a request that touches only other rounds, whatever its
// stage. That leaves out what an approval does to the rounds, which everyone may see. Nothing
// calls this code, and access.tests tries the other routes.
import server/backend { Now, User }
import ../share/roles { Role }
import ./access { Action }
import ./labelling
import ./move { Move }
import ./requests
import ./state { State }

type Outcome<T, E> = replied(T) | refused(E)

fn outcome<T, E>(call: fn() -> T fails E) -> Outcome<T, E> {
  :replied(call() catch refusal { return :refused(refusal) })
}

// This doesn't call access.stet, or a slip there would change the rule along with the code.
fn is_hidden(db: State, user: User, request: Move) -> Bool {
  user.role == Role.carrier.rank()
    and (request.from is not some(from) or db.carriers.get(from.number) != user.id)
    and db.carriers.get(request.to.number) != user.id
}

// Asking for any request's sheet gets the same reply or refusal, with the secret and without it.
pub fn sheet_keeps_secret(
  edit db: State,
  user: User,
  now: Now,
  asked_id: Text,
  id: Text,
  secret: Move,
) -> ProofOnly<Bool> fails nothing {
  claim result

  if db.moves.has(id) or not is_hidden(db, user, secret) { return proof_only(true) }
  without = outcome(() => requests.sheet(user, db, now, asked_id))
  db.save_move(id, secret)

  // A sheet only looks at earlier moves by way of `find_move`.
  prove every other_id: Text {
    identical(access.find_move(db, user, other_id), access.find_move(old db, user, other_id))
  }

  prove every shown: Move {
    identical(
      labelling.earlier_moves(db, user, asked_id, shown),
      labelling.earlier_moves(old db, user, asked_id, shown),
    )
  }

  with_it = outcome(() => requests.sheet(user, db, now, asked_id))
  proof_only(identical(without, with_it))
}

// So does `move_for`, with which every action on a saved request begins.
pub fn refusal_keeps_secret(
  edit db: State,
  user: User,
  action: Action,
  asked_id: Text,
  id: Text,
  secret: Move,
) -> ProofOnly<Bool> fails nothing {
  claim result

  if db.moves.has(id) or not is_hidden(db, user, secret) { return proof_only(true) }
  without = outcome(() => access.move_for(db, user, asked_id, action))
  db.save_move(id, secret)
  with_it = outcome(() => access.move_for(db, user, asked_id, action))
  proof_only(identical(without, with_it))
}

pub fn list_leaves_secret_out(edit db: State, user: User, now: Now, id: Text, secret: Move) -> Bool
    fails nothing {
  claim result

  if not is_hidden(db, user, secret) { return true }
  db.save_move(id, secret)
  listed = requests.list(user, db, now) catch _ { return true }
  listed.all(summary => summary.id != id)
}
