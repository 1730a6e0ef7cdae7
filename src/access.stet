// Who may see and do what. Queries and mutations get their requests from these functions, and
// don't test the user themselves.
import calls
import server/backend { User }
import server/private_rows { Private }
import ../share/roles { Role }
import ../share/round { Round }
import ../share/signing { Step }
import ./move { Move }
import ./state { State }

fn role_of(user: User) -> Role { roles.with_rank(user.role) }

pub fn walks(db: State, user: User, round: Round) -> Bool { db.carrier_id(round) == user.id }

// Whether they're the one to ask for a stretch from that round, or with no round, for new houses.
fn asks_for(db: State, user: User, from: Round?) -> Bool {
  if from is some(round) { walks(db, user, round) } else { role_of(user) is :admin }
}

pub fn check_may_ask(db: State, user: User, from: Round?) {
  if asks_for(db, user, from) { return }
  round = from else fail calls.forbidden("Only an admin can ask for new houses.")
  fail calls.forbidden("Only {round.title()}'s carrier can hand over its addresses.")
}

pub fn may_record_shelves(user: User) -> Bool { role_of(user) is :sorting_lead }

pub fn check_may_record_shelves(user: User) {
  if not may_record_shelves(user) {
    fail calls.forbidden("Only a sorting lead can record that a shelf was fitted or taken off.")
  }
}

// ## Seeing

fn readable(db: State, user: User, stored: Private<Move>) -> Move? {
  // A carrier is only given a request that touches one of their rounds.
  claim if result is some(shown) and user.role == Role.carrier.rank() {
    (shown.from is some(from) and db.carriers.row(from.number) == user.id)
      or db.carriers.row(shown.to.number) == user.id
  }

  saved = try stored.read(private_rows.read_as(stored.owner))
  is_involved = (saved.from is some(from) and walks(db, user, from)) or walks(db, user, saved.to)
  if is_involved or role_of(user) is not :carrier { saved } else { none }
}

// A request that's hidden gets the same answer as one that doesn't exist.
pub fn find_move(db: State, user: User, id: Str) -> Move? {
  readable(db, user, try db.moves.get(id))
}

pub fn visible_move(db: State, user: User, id: Str) -> Move {
  find_move(db, user, id)
    else fail calls.not_found("There's no such request, or it doesn't touch your round.")
}

// They're keyed by id.
pub fn visible_moves(db: State, user: User) -> Map<Text, Move> {
  claim every id: Text {
    result.get(id)
      == if db.moves.row(id) is some(stored) { readable(db, user, stored) } else { none }
  }

  var moves = Map<Text, Move>()
  for row in db.moves.all() {
    if readable(db, user, row.value()) is some(found) { moves[row.key()] = found }
  }

  moves
}

// ## Doing

pub type Action = revise | withdraw | sign(Step) | send_back | record_labels

// Returns the request if `user` may take `action` on it now.
pub fn move_for(db: State, user: User, id: Str, action: Action) -> Move {
  claim if succeeds { db.has_move(id, result) and may(db, user, result, action) }

  // Nobody is turned away from what they may do.
  claim every request: Move {
    if db.has_move(id, request) and may(db, user, request, action) { succeeds }
  }

  saved = visible_move(db, user, id)
  if refusal(db, user, saved, action) is some(reason) { fail calls.forbidden(reason) }
  saved
}

// The page's buttons come from this, so it offers only what the server would allow.
pub fn may(db: State, user: User, saved: Move, action: Action) -> Bool {
  // A request isn't stuck: whoever is next can sign it or send it back, and a supervisor can always
  // withdraw it. `State.rules` has who may not.
  claim every step: Step {
    if is_next_signer(db, user, saved, step) and (action == :sign(step) or action is :send_back) {
      result
    }
  }

  claim if saved.status is :signing | :sent_back
      and action is :withdraw
      and user.role == Role.supervisor.rank() {
    result
  }

  // Any admin can withdraw a request for new houses.
  claim if saved.status is :signing | :sent_back
      and action is :withdraw
      and saved.from is none
      and user.role == Role.admin.rank() {
    result
  }

  refusal(db, user, saved, action) is none
}

spec fn is_next_signer(db: State, user: User, saved: Move, step: Step) -> Bool {
  saved.status is :signing
    and saved.signatures.size == Int(step)
    and saved.author_id != user.id
    and saved.signatures.all(it => it.user_id != user.id)
    and match step {
      :agree => db.carriers.row(saved.to.number) == user.id
      :confirm => user.role == Role.sorting_lead.rank()
      :approve => user.role == Role.supervisor.rank()
    }
}

fn refusal(db: State, user: User, saved: Move, action: Action) -> Text? {
  if saved.status is :withdrawn { return "This request has been withdrawn." }
  if saved.status is :approved and action is not :record_labels {
    return "This request has already been approved."
  }

  is_giver = asks_for(db, user, saved.from)
  match action {
    :revise if is_giver and saved.author_id == user.id => none
    :revise => "Only the {authors_job(saved)} who made this request can change it."
    :withdraw if is_giver or role_of(user) is :supervisor => none
    :withdraw if saved.from is some(from) =>
      "Only {from.title()}'s carrier or a supervisor can withdraw this request."
    :withdraw => "Only an admin or a supervisor can withdraw this request."
    :sign(step) => signing_refusal(db, user, saved, step)
    :send_back => signing_refusal(db, user, saved, saved.turn())
    :record_labels => labels_refusal(user, saved)
  }
}

fn authors_job(saved: Move) -> Text {
  if saved.from is none { "admin" } else { "carrier" }
}

fn signing_refusal(db: State, user: User, saved: Move, step: Step?) -> Text? {
  if saved.author_id == user.id { return "You can't sign or send back your own request." }
  turn = saved.turn()
    else return "This request has been sent back to the {authors_job(saved)} who made it."
  if saved.is_signed_by(user.id) { return "You've already signed this request." }

  has_the_job = match turn {
    :agree => walks(db, user, saved.to)
    :confirm => role_of(user) is :sorting_lead
    :approve => role_of(user) is :supervisor
  }

  if has_the_job and step == turn { return none }
  "That's out of turn. This request is waiting for the {turn.signer.lower_ascii()}."
}

fn labels_refusal(user: User, saved: Move) -> Text? {
  if role_of(user) is not :sorting_lead {
    "Only a sorting lead can record that the labels were moved."
  } else if saved.status is not :approved {
    "The labels can't be moved until the request is approved."
  } else if saved.are_labels_moved() {
    "The labels have already been moved."
  } else {
    none
  }
}
