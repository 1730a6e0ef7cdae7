// Looking up how a round is walked, on a day or before a move, and which new houses there are.
part of state

pub fn State.editions_of(self, round: Round) -> List<Edition> {
  @editions.get(round.number) else []
}

pub fn State.walk_on(self, round: Round, day: Date) -> Walk {
  edition.walk_on(round, @editions_of(round), day)
}

// The round's walk once every approved move has started, which is what a new move builds on.
pub fn State.final_walk(self, round: Round) -> Walk {
  edition.final_walk(round, @editions_of(round))
}

pub fn State.final_walks(self, from: Round, to: Round) -> Walks {
  Walks { giver: @final_walk(from), receiver: @final_walk(to) }
}

// The round's walk just before a move. For one that isn't approved, that's its final walk.
pub fn State.walk_before(self, round: Round, move_id: Str) -> Walk {
  edition.final_walk(round, edition.before_move(@editions_of(round), move_id))
}

// The ids of the round's moves that were approved before this one. Some may be hidden from a user.
pub fn State.moves_before(self, round: Round, move_id: Str) -> List<Text> {
  edition.before_move(@editions_of(round), move_id).map(it => it.move_id)
}

// The new houses that are on a round that day, or with no day, once every approved one has started.
pub fn State.new_houses(self, day: Date?) -> List<Address> {
  // `read` doesn't copy the editions, as `editions_of` would. A round with none has no new houses.
  Round.all.flat_map(round => @editions.read(round.number, it => added_to(round, it, day)) else [])
}

fn added_to(round: Round, editions: [Edition], day: Date?) -> List<Address> {
  walked =
    day.map(it => edition.walk_on(round, editions, it)) else edition.final_walk(round, editions)
  walked.filter(address => address.is_new())
}

// The stretch's first number that's an address `by` that day, or with no day, ever will be.
pub fn State.first_taken(self, stretch: Stretch, by: Date? = none) -> Address? {
  claim if @is_unbuilt(stretch) { result is none }
  claim if by is none and result is none { @is_unbuilt(stretch) }

  added = Round.all.flat_map(round => @editions_of(round).filter_map(it => {
    if by is some(day) and day < it.starts_on { none } else { it.new_houses }
  }))

  stretch.addresses().first_where(door => not door.is_new() or added.any(it => it.has(door)))
}
