// When an approved move's labels are due. Its instructions start from the frames that every earlier
// move leaves, so following them out of order, or long before the day, would missort the mail.
import time { Date }
import server/backend { User }
import ./access
import ./calendar
import ./move { Move }
import ./state { State }

const most_days_early = 3

// `user` is a sorting lead, who sees every earlier move.
pub fn is_due(db: State, user: User, id: Str, saved: Move, today: Date) -> Bool {
  is_near(saved, today) and approved_before(db, id, saved).all(it => undone(db, user, it) is none)
}

// Why they aren't due, if they aren't.
pub fn obstacle(db: State, user: User, id: Str, saved: Move, today: Date) -> Text? {
  if is_due(db, user, id, saved, today) { return none }

  var reasons = List<Text>()
  if not is_near(saved, today) {
    first_day = calendar.days_after(saved.proposal.starts_on, -most_days_early)
    reasons.push("These labels can't be recorded until {calendar.in_words(first_day)}.")
  }

  earlier = earlier_moves(db, user, id, saved)
  if not earlier.is_empty() {
    reasons.push("The labels for {earlier.join(", ")} have to be moved and recorded first.")
  }

  reasons.join(" ")
}

// The ids of those that are still to be done and that `user` may see, in the order to do them.
pub fn earlier_moves(db: State, user: User, id: Str, saved: Move) -> List<Text> {
  if saved.status is not :approved { return [] }

  var approved_at = Map<Text, Moment>()
  for other_id in approved_before(db, id, saved) {
    if undone(db, user, other_id)?.signatures.last() is some(approval) {
      approved_at[other_id] = approval.at
    }
  }

  approved_at.keys().sorted_by(it => approved_at[it])
}

fn is_near(saved: Move, today: Date) -> Bool {
  time.days_between(today, saved.proposal.starts_on) <= most_days_early
}

// A move between the same two rounds comes twice.
fn approved_before(db: State, id: Str, saved: Move) -> List<Text> {
  db.moves_before(saved.from, id) + db.moves_before(saved.to, id)
}

// To a carrier, a move that they may not see is like one that's done.
fn undone(db: State, user: User, id: Str) -> Move? {
  found = try access.find_move(db, user, id)
  if found.are_labels_moved() { none } else { found }
}
