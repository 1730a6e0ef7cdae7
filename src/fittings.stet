// The shelves that have been added to each round's frame.
part of state

// A sorting lead's record that one more shelf was fitted.
pub data Fitting { user_id: Text, at: Moment }

pub fn State.fittings_of(self, round: Round) -> List<Fitting> {
  @fittings.get(round.number) else []
}

// How high the frame is now, which is what a new move has to fit.
pub fn State.shelves_of(self, round: Round) -> Int { round.shelves + @fittings_of(round).size }

// The frame that a move's figures draw. An approved move keeps the one that it was approved with.
pub fn State.shelves_for(self, round: Round, move_id: Str) -> Int {
  editions = @editions_of(round)
  approved = editions.first_where(it => it.move_id == move_id) else return @shelves_of(round)
  round.shelves + approved.added_shelves
}

// A shelf counts from the day that it was recorded. If the clock was fast that day, a move that
// needs the shelf may start sooner, and then it counts from that start.
pub fn State.shelves_on(self, round: Round, day: Date) -> Int {
  claim if @is_valid() { @walk_on(round, day).size <= frame.capacity(result) }

  recorded = @fittings_of(round).count(it => calendar.today(it.at) <= day)
  round.shelves + max(recorded, edition.added_shelves_on(@editions_of(round), day))
}

pub fn State.fit_shelf(edit self, round: Round, fitting: Fitting) {
  claim if old @is_valid() { @is_valid() }

  @fittings.put(round.number, @fittings_of(round) + [fitting])
}
