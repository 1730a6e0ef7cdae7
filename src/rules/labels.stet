// The rules about recording that a move's labels were moved.
part of state

fn guard_labels(before: State, after: State, edit tx: saved_state.Tx, actor: Actor, today: Date) {
  kept_labels = tx.keeps_rule(
    "only a sorting lead records that an approved move's labels were moved, and only once",
    after.all_changed_moves(before, (_, was, now) => are_labels_recorded_rightly(actor, was, now)),
  )
  proved require kept_labels

  kept_label_order = tx.keeps_rule(
    "labels are recorded near the day, and after every earlier move's on either frame",
    after.all_changed_moves(
      before,
      (id, was, now) => are_labels_in_time(before, id, was, now, today),
    ),
  )
  proved require kept_label_order
}

fn are_labels_recorded_rightly(actor: Actor, was: Move?, now: Move) -> Bool {
  earlier = was else return true
  if now.history.get(earlier.history.size)?.deed is not some(:moved_labels) { return true }
  roles.with_rank(actor.rank) is :sorting_lead
    and earlier.status is :approved
    and earlier.history.all(line => line.deed is not :moved_labels)
}

fn are_labels_in_time(db: State, id: Str, was: Move?, now: Move, today: Date) -> Bool {
  earlier = was else return true
  if now.history.get(earlier.history.size)?.deed is not some(:moved_labels) { return true }
  db.are_labels_due(id, now, today)
}

// They're at most three days early, and neither frame is still waiting for an earlier move's. This
// is public for claims. It reads hidden requests, so it mustn't decide what a carrier is shown.
pub fn State.are_labels_due(self, id: Str, request: Move, today: Date) -> Bool {
  time.days_between(today, request.proposal.starts_on) <= 3
    and (request.from is not some(from) or is_frame_ready(self, from, id))
    and is_frame_ready(self, request.to, id)
}

// A round's editions are in the order of their approvals.
fn is_frame_ready(db: State, round: Round, id: Str) -> Bool {
  editions = db.editions_of(round)
  count = editions.find_where(it => it.move_id == id) else editions.size
  editions[..count].all(it => has_labels(db, it))
}

// Whether the labels have been recorded for the move that made this edition.
fn has_labels(db: State, made: Edition) -> Bool {
  db.moves.get(made.move_id) is not some(stored)
    or opened(stored).history.any(line => line.deed is :moved_labels)
}
