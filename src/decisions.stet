// Signing a request, sending it back and withdrawing it. Each takes the version that the person
// was looking at, so nobody decides on something that they haven't seen.
import calls { Seen }
import server/backend { Now, User }
import ../share/handover { Placement }
import ../share/roles
import ../share/signing { Step }
import ../share/writing
import ./access { Action }
import ./calendar
import ./feasibility
import ./labelling
import ./move { Move }
import ./requests { Version }
import ./state { State }

// This is stricter than the saved type, which has to go on reading old rows.
pub type Reason = move.Reason
  where writing.is_readable(it), "Give a reason, in up to 500 characters."

export mutation agree(
  user: User,
  edit db: State,
  now: Now,
  seen: Seen<Version>,
  placement: Placement,
) {
  saved = seen_move(db, user, seen, :sign(:agree))
  check_can_be_made(db, saved, now)
  if feasibility.place_problem(db, saved.to, placement) is some(reason) {
    fail calls.invalid(reason)
  }

  db.save_move(seen.value.id, saved.agreed(user.id, now, placement))
}

export mutation confirm(user: User, edit db: State, now: Now, seen: Seen<Version>) {
  saved = seen_move(db, user, seen, :sign(:confirm))
  check_can_be_made(db, saved, now)
  db.save_move(seen.value.id, saved.confirmed(user.id, now))
}

export mutation approve(user: User, edit db: State, now: Now, seen: Seen<Version>) {
  saved = seen_move(db, user, seen, :sign(:approve))
  check_can_be_made(db, saved, now)
  approved = saved.approved(user.id, now)
  prove saved.signatures.size == 2 and approved.signatures[..2] == saved.signatures
  prove approved.signatures[2] == move.Signature { user_id: user.id, at: now }
  prove roles.with_rank(user.role) is :supervisor
  db.save_move(seen.value.id, approved)
  db.carry_out(seen.value.id, approved)
}

export mutation send_back(
  user: User,
  edit db: State,
  now: Now,
  seen: Seen<Version>,
  reason: Reason,
) {
  saved = seen_move(db, user, seen, :send_back)
  db.save_move(seen.value.id, saved.sent_back(user.id, now, reason))
}

export mutation withdraw(user: User, edit db: State, now: Now, seen: Seen<Version>) {
  saved = seen_move(db, user, seen, :withdraw)
  db.save_move(seen.value.id, saved.withdrawn(user.id, now))
}

// An approved move's instructions never change, so this needs no version.
export mutation record_labels(user: User, edit db: State, now: Now, id: Text) {
  saved = access.move_for(db, user, id, :record_labels)
  if labelling.obstacle(db, user, id, saved, calendar.today(now)) is some(reason) {
    fail calls.invalid(reason)
  }

  db.save_move(id, saved.with_labels_moved(user.id, now))
}

fn seen_move(db: State, user: User, seen: Seen<Version>, action: Action) -> Move {
  claim if succeeds {
    db.has_move(seen.value.id, result) and access.may(db, user, result, action)
  }

  // Each change to a request adds a line to its history, so this is the request that they saw.
  claim if succeeds { seen.value.events == result.history.size }

  id = seen.value.id
  saved = access.move_for(db, user, id, action)
  seen.check_unchanged(
    requests.version_of(db, id, saved),
    message: "This request or its figures have changed since you saw them. Look again before you decide.",
  )
  saved
}

fn check_can_be_made(db: State, saved: Move, now: Moment) {
  claim if saved.status is :signing {
    succeeds == feasibility.can_be_made(db, saved, calendar.today(now))
  }

  if feasibility.obstacle(db, saved, calendar.today(now)) is some(reason) {
    fail calls.invalid(reason)
  }
}
