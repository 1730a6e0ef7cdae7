// Signing a request, sending it back and withdrawing it. Each takes the version that the person
// was looking at, so nobody decides on something that they haven't seen.
import calls { Seen }
import server/backend { Now, User }
import ../share/handover { Placement }
import ../share/signing { Step }
import ./access { Action }
import ./calendar
import ./feasibility
import ./move { Move }
import ./requests { Version }
import ./state { State }

pub type Reason = move.Reason

export mutation agree(
  user: User,
  edit db: State,
  now: Now,
  seen: Seen<Version>,
  placement: Placement,
) {
  saved = move_to_sign(db, user, now, seen, :agree)
  if feasibility.place_problem(db, saved.to, placement) is some(reason) {
    fail calls.invalid(reason)
  }

  db.save_move(seen.value.id, saved.agreed(user.id, now, placement))
}

export mutation confirm(user: User, edit db: State, now: Now, seen: Seen<Version>) {
  saved = move_to_sign(db, user, now, seen, :confirm)
  db.save_move(seen.value.id, saved.confirmed(user.id, now))
}

export mutation approve(user: User, edit db: State, now: Now, seen: Seen<Version>) {
  approved = move_to_sign(db, user, now, seen, :approve).approved(user.id, now)
  db.save_move(seen.value.id, approved)
  db.carry_out(seen.value.id, approved)
}

export mutation send_back(
  user: User,
  edit db: State,
  now: Now,
  seen: Seen<Version>,
  reason: Reason,
) {
  saved = seen_move(db, user, seen, :send_back)
  db.save_move(seen.value.id, saved.sent_back(user.id, now, reason))
}

export mutation withdraw(user: User, edit db: State, now: Now, seen: Seen<Version>) {
  saved = seen_move(db, user, seen, :withdraw)
  db.save_move(seen.value.id, saved.withdrawn(user.id, now))
}

// An approved move's instructions never change, so this needs no version.
export mutation record_labels(user: User, edit db: State, now: Now, id: Text) {
  saved = access.move_for(db, user, id, :record_labels)
  db.save_move(id, saved.with_labels_moved(user.id, now))
}

fn seen_move(db: State, user: User, seen: Seen<Version>, action: Action) -> Move {
  id = seen.value.id
  saved = access.move_for(db, user, id, action)
  seen.check_unchanged(
    requests.version_of(db, id, saved),
    message: "This request or its figures have changed since you saw them. Look again before you decide.",
  )
  saved
}

fn move_to_sign(db: State, user: User, now: Moment, seen: Seen<Version>, step: Step) -> Move {
  saved = seen_move(db, user, seen, :sign(step))
  if feasibility.obstacle(db, saved, calendar.today(now)) is some(reason) {
    fail calls.invalid(reason)
  }

  saved
}
