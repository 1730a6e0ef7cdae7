// How much one person can make the server save. Signing, sending back and withdrawing aren't
// limited, so a request can always be finished.
import calls
import ./move { Move }
import ./state { State }

// Each change saves the request's whole history again.
pub const most_lines_in_a_request = 100

// This lets the longest round offer each door by itself, and then change and withdraw each offer.
pub const most_lines_in_a_day = 300

const too_much_today = "You've made too many changes in the last 24 hours. Try again tomorrow."

// `asked` is the new or changed request, with its new line.
pub fn check_allows(db: State, user_id: Str, now: Moment, asked: Move) {
  if asked.history.size > most_lines_in_a_request {
    fail calls.invalid("This request has been changed too many times. Withdraw it, and ask again.")
  }

  if db.recent_lines(user_id, now) >= most_lines_in_a_day { fail calls.invalid(too_much_today) }
}

// Fittings need no check, since without removals they stop at ten shelves.
pub fn check_allows_removal(db: State, user_id: Str, now: Moment) {
  if db.recent_shelf_records(user_id, now) >= most_lines_in_a_day {
    fail calls.invalid(too_much_today)
  }
}
