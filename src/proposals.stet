// Making a request, and changing one.
import calls { Edit }
import time { Date }
import server/backend { Now, User }
import ../share/handover { RoundState }
import ../share/proposal { Proposal, Revision }
import ../share/round { Round }
import ../share/town { Address, Stretch }
import ./access
import ./calendar
import ./feasibility
import ./move { Move }
import ./quota
import ./rounds
import ./state { State }

// Addresses that an unfinished move has.
pub data Hold { key id: Text, stretch: Stretch }

pub data Receiver { before: RoundState, carrier: Text?, earliest_start: Date, can_receive: Bool }

// What a request's author has to choose from. The walks include every approved move.
pub data Choices {
  giver: RoundState?,
  new_houses: List<Address>,  // every round's
  holds: List<Hold>,
  receivers: List<Receiver>,
  latest_start: Date,
}

export query choices(user: User, db: State, now: Now, from: Round) -> Choices {
  access.check_may_ask(db, user, from)
  choices_for(db, user, from, calendar.today(now))
}

export query choices_for_houses(user: User, db: State, now: Now) -> Choices {
  access.check_may_ask(db, user, none)
  choices_for(db, user, none, calendar.today(now))
}

export query choices_to_revise(user: User, db: State, now: Now, id: Text) -> Choices {
  from = access.move_for(db, user, id, :revise).from
  var found = choices_for(db, user, from, calendar.today(now))
  found.holds.retain(hold => hold.id != id)
  found
}

fn choices_for(db: State, user: User, from: Round?, today: Date) -> Choices {
  holds = visible_holds(db, user, today)
  receivers = Round.all.map(to => Receiver {
    before: final_round(db, to),
    carrier: rounds.carrier_of(db, to)?.name,
    earliest_start: feasibility.earliest_start(db, from, to, today),
    can_receive: receiver_problem(db, user, to) is none,
  })

  Choices {
    giver: from.map(round => final_round(db, round)),
    new_houses: db.new_houses(none),
    holds,
    receivers,
    latest_start: calendar.days_after(today, feasibility.most_days_ahead),
  }
}

fn final_round(db: State, round: Round) -> RoundState {
  RoundState { round, walk: db.final_walk(round), shelves: db.current_shelves(round) }
}

fn visible_holds(db: State, user: User, today: Date) -> List<Hold> {
  var holds = List<Hold>()
  for id, other in access.visible_moves(db, user) {
    if other.is_unfinished(today) { holds.push(Hold { id, stretch: other.proposal.stretch }) }
  }

  holds
}

fn receiver_problem(db: State, user: User, to: Round) -> Text? {
  if access.walks(db, user, to) { return "Choose a round that someone else walks." }
  if db.carrier_id(to) is none { return "{to.title()} has no carrier to agree to this." }
  none
}

// Returns the new request's id.
export mutation propose(
  user: User,
  edit db: State,
  now: Now,
  from: Round,
  to: Round,
  proposal: Proposal,
) -> Text {
  add_request(edit db, user, now, from, to, proposal)
}

export mutation propose_houses(
  user: User,
  edit db: State,
  now: Now,
  to: Round,
  proposal: Proposal,
) -> Text {
  add_request(edit db, user, now, none, to, proposal)
}

fn add_request(
  edit db: State,
  user: User,
  now: Moment,
  from: Round?,
  to: Round,
  proposal: Proposal,
) -> Text {
  access.check_may_ask(db, user, from)
  if receiver_problem(db, user, to) is some(reason) { fail calls.invalid(reason) }

  id = next_id(db, from, to)
  proposed = Move(user.id, now, from, to, proposal)
  check_can_be_asked(db, user, id, proposed, calendar.today(now))
  quota.check_allows(db, user.id, now, proposed)
  db.save_move(id, proposed)
  id
}

// This also sends a request that was sent back on its way again.
export mutation revise(
  user: User,
  edit db: State,
  now: Now,
  id: Text,
  change: Edit<Revision>,
) -> Revision {
  saved = access.move_for(db, user, id, :revise)
  revised = saved.revised(now, change.over(Revision(saved.proposal)).proposal())
  check_can_be_asked(db, user, id, revised, calendar.today(now))
  if revised != saved {
    quota.check_allows(db, user.id, now, revised)
    db.save_move(id, revised)
  }

  Revision(revised.proposal)
}

// The third request from Round 2 to Round 4 is "2-4-03", and for new houses on Round 4, "N-4-03".
// One counter for the whole office would tell a carrier how many requests the others had made.
fn next_id(db: State, from: Round?, to: Round) -> Text {
  claim not db.moves.has(result)

  source = if from is some(round) { "{round.number}" } else { "N" }
  var count = 1
  loop {
    id = "{source}-{to.number}-{count.zero_pad(2)}"
    if not db.moves.has(id) { return id }
    count += 1
  }
}

fn check_can_be_asked(db: State, user: User, id: Str, asked: Move, today: Date) {
  claim if succeeds { db.is_free(id, asked.proposal.stretch, today) }
  claim if succeeds { db.can_supply(asked.from, asked.proposal.stretch) }

  // A move that can be made, and overlaps no other, isn't refused.
  claim if feasibility.can_be_made(db, asked, today)
      and db.is_free(id, asked.proposal.stretch, today) {
    succeeds
  }

  Proposal { stretch, starts_on, .. } = asked.proposal

  // This comes first, so that asking for someone else's addresses doesn't reveal their requests.
  if feasibility.stray_or_built_problem(db, asked.from, stretch, today) is some(reason) {
    fail calls.invalid(reason)
  }

  if not db.is_free(id, stretch, today) {
    other = visible_holds(db, user, today)
        .first_where(it => it.id != id and it.stretch.overlaps(stretch))
      else panic(
        "a round's addresses are only held while a move of its own is unfinished, and an admin sees every move"
      )
    fail calls.invalid(
      "Some of those addresses are in request {other.id}, which isn't finished. Nothing has been changed."
    )
  }

  if feasibility.stretch_problem(db, asked.from, stretch) is some(reason) {
    fail calls.invalid(reason)
  }

  if feasibility.date_problem(db, asked.from, asked.to, starts_on, today) is some(reason) {
    fail calls.invalid(reason)
  }
}
