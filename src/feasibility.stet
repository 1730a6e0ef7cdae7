// Whether a move can be made, whoever is asking. Time passes and other moves are approved, so this
// is asked when a move is proposed, and again at each signature.
import time { Date }
import ../share/frame
import ../share/handover { Placement }
import ../share/proposal { Proposal }
import ../share/round { Round }
import ../share/town { Address, Stretch }
import ./calendar
import ./move { Move }
import ./state { State }

pub const most_days_ahead = 90

// Why the request can't be given its next signature as things stand.
pub fn obstacle(db: State, saved: Move, today: Date) -> Text? {
  claim if saved.status is :signing { (result is none) == can_be_made(db, saved, today) }

  Move { from, to, proposal, .. } = saved
  if saved.status is not :signing { return none }
  if date_problem(db, from, to, proposal.starts_on, today) is some(reason) { return reason }
  if stretch_problem(db, from, proposal.stretch) is some(reason) { return reason }

  // The receiving carrier may agree while the frame is too full, since another move may make room.
  placement = try saved.placement
  if place_problem(db, to, placement) is some(reason) { return reason }
  room_problem(db, to, proposal.stretch)
}

pub spec fn can_be_made(db: State, saved: Move, today: Date) -> Bool {
  Proposal { stretch, starts_on, .. } = saved.proposal
  today < starts_on
    and time.days_between(today, starts_on) <= 90
    and (saved.from is not some(from) or db.starts_last(from, saved))
    and db.starts_last(saved.to, saved)
    and db.can_supply(saved.from, stretch)
    and if saved.placement is some(placement) {
      placement.position_in(db.final_walk(saved.to)) is not none and db.has_room(saved.to, stretch)
    }
}

// A round's moves start in the order that they're approved, so that the slot numbers in
// instructions that have been issued stay right.
pub fn earliest_start(db: State, from: Round?, to: Round, today: Date) -> Date {
  tomorrow = calendar.days_after(today, 1)
  max(tomorrow, max(last_start(db, from) else tomorrow, last_start(db, to) else tomorrow))
}

fn last_start(db: State, round: Round?) -> Date? { db.editions_of(try round).last()?.starts_on }

// Whether `other` is being signed, and would need a new date only because `saved` was approved.
pub fn would_block(db: State, saved: Move, other: Move, today: Date) -> Bool {
  other.status is :signing
    and Round.all.any(round => saved.touches(round) and other.touches(round))
    and earliest_start(db, other.from, other.to, today)
      <= other.proposal.starts_on
      < saved.proposal.starts_on
}

pub fn date_problem(db: State, from: Round?, to: Round, starts_on: Date, today: Date) -> Text? {
  earliest = earliest_start(db, from, to, today)
  if starts_on <= today {
    "The start date has to be after today."
  } else if starts_on < earliest {
    changed = if from is none { to.title() } else { "one of these rounds" }
    "An approved move changes {changed} on {calendar.in_words(earliest)}, so this one can't start before then."
  } else if time.days_between(today, starts_on) > most_days_ahead {
    "The start date has to be within {most_days_ahead} days."
  } else {
    none
  }
}

pub fn stretch_problem(db: State, from: Round?, stretch: Stretch) -> Text? {
  round = from else return already_an_address(try db.first_taken(stretch))
  giver = db.final_walk(round)
  if giver.all(address => stretch.has(address)) {
    return "That would leave {round.title()} with no addresses."
  }

  stray_address(giver, round, stretch)
}

// Finds a number that isn't the giver's, today or after its approved moves, or a new house that's
// already built. Anyone could tell that from the rounds, so it gives no request away.
pub fn stray_or_built_problem(db: State, from: Round?, stretch: Stretch, today: Date) -> Text? {
  claim if db.can_supply(from, stretch) { result is none }

  if from is some(round) {
    return stray_address(db.walk_on(round, today) + db.final_walk(round), round, stretch)
  }

  already_an_address(try db.first_taken(stretch, by: today))
}

fn already_an_address(door: Address) -> Text { "{door.title()} is already an address." }

fn stray_address(own: [Address], round: Round, stretch: Stretch) -> Text? {
  stray = try stretch.addresses().first_where(address => not own.has(address))
  "{stray.title()} isn't on {round.title()}."
}

pub fn place_problem(db: State, to: Round, placement: Placement) -> Text? {
  previous = try placement.after
  if db.final_walk(to).has(previous) { return none }
  "The stretch can't follow {previous.title()}, which won't be on {to.title()} by then."
}

fn room_problem(db: State, to: Round, stretch: Stretch) -> Text? {
  spare = frame.capacity(db.current_shelves(to)) - db.final_walk(to).size
  if stretch.size() <= spare { return none }
  "{to.title()}'s frame has {spare.with_noun("spare slot", "spare slots")}, and this stretch needs {stretch.size()}."
}
