// Whether a move can be made, whoever is asking. Time passes and other moves are approved, so this
// is asked when a move is proposed, and again at each signature.
import time { Date }
import ../share/round { Round }
import ../share/town { Address, Stretch }
import ./calendar
import ./state { State }

pub const most_days_ahead = 90

// A round's moves start in the order that they're approved, so that the slot numbers in
// instructions that have been issued stay right.
pub fn earliest_start(db: State, from: Round, to: Round, today: Date) -> Date {
  tomorrow = calendar.days_after(today, 1)
  max(tomorrow, max(last_start(db, from) else tomorrow, last_start(db, to) else tomorrow))
}

fn last_start(db: State, round: Round) -> Date? { db.editions_of(round).last()?.starts_on }

pub fn date_problem(db: State, from: Round, to: Round, starts_on: Date, today: Date) -> Text? {
  earliest = earliest_start(db, from, to, today)
  if starts_on <= today {
    "The start date has to be after today."
  } else if starts_on < earliest {
    "An approved move changes one of these rounds on {calendar.in_words(earliest)}, so this one can't start before then."
  } else if time.days_between(today, starts_on) > most_days_ahead {
    "The start date has to be within {most_days_ahead} days."
  } else {
    none
  }
}

pub fn stretch_problem(db: State, from: Round, stretch: Stretch) -> Text? {
  giver = db.final_walk(from)
  if giver.all(address => stretch.has(address)) {
    return "That would leave {from.title()} with no addresses."
  }

  stray_address(giver, from, stretch)
}

pub fn stray_address(own: [Address], round: Round, stretch: Stretch) -> Text? {
  stray = try stretch.addresses().first_where(address => not own.has(address))
  "{stray.title()} isn't on {round.title()}."
}
