// When an approved move's labels are due. Its instructions start from the frames that every earlier
// move leaves, so following them out of order, or long before the day, would missort the mail.
import time { Date }
import server/backend { User }
import ../share/roles
import ./access
import ./calendar
import ./move { Move }
import ./state { State }

const most_days_early = 3

// `user` is a sorting lead, who sees every earlier move.
pub fn is_due(db: State, user: User, id: Str, saved: Move, today: Date) -> Bool {
  is_near(saved, today) and approved_before(db, id, saved).all(it => undone(db, user, it) is none)
}

// Why they aren't due, if they aren't.
pub fn obstacle(db: State, user: User, id: Str, saved: Move, today: Date) -> Text? {
  claim if roles.with_rank(user.role) is :sorting_lead {
    (result is none) == db.are_labels_due(id, saved, today)
  }

  if is_due(db, user, id, saved, today) { return none }

  var reasons = List<Text>()
  if not is_near(saved, today) {
    first_day = calendar.days_after(saved.proposal.starts_on, -most_days_early)
    reasons.push("These labels can't be recorded until {calendar.in_words(first_day)}.")
  }

  earlier = earlier_moves(db, user, id, saved)
  if not earlier.is_empty() {
    reasons.push("The labels for {earlier.join(", ")} have to be moved and recorded first.")
  }

  reasons.join(" ")
}

// The ids of those that are still to be done and that `user` may see, in the order to do them.
pub fn earlier_moves(db: State, user: User, id: Str, saved: Move) -> List<Text> {
  if saved.status is not :approved { return [] }
  ids = approved_before(db, id, saved)
  oldest_first(ids.map(it => (it, undone(db, user, it)?.signatures.last()?.at)))
}

// Gives each id once, and leaves out those with no time.
fn oldest_first(approvals: [(Text, Moment?)]) -> List<Text> {
  var times = Map<Text, Moment>()
  for (id, approved_at) in approvals {
    if approved_at is some(at) { times[id] = at }
  }

  times.keys().sorted_by(id => times[id])
}

fn is_near(saved: Move, today: Date) -> Bool {
  time.days_between(today, saved.proposal.starts_on) <= most_days_early
}

// A move between the same two rounds comes twice.
fn approved_before(db: State, id: Str, saved: Move) -> List<Text> {
  (saved.from.map(from => db.moves_before(from, id)) else []) + db.moves_before(saved.to, id)
}

// To a carrier, a move that they may not see is like one that's done.
pub fn undone(db: State, user: User, id: Str) -> Move? {
  found = try access.find_move(db, user, id)
  if found.are_labels_moved() { none } else { found }
}
