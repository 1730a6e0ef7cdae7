// The shelves that have been fitted to each round's frame, and taken off it. A round's records are
// only ever added to, so its frame at any time is the one that its first few records leave.
part of state

pub table ShelfChange | shelves: Int {
  fitted              | 1
  taken_off           | -1
}

// A sorting lead's record of a change to the bottom of a frame. The oldest are all of fittings.
pub data ShelfRecord { user_id: Text, at: Moment, change: ShelfChange = :fitted }

fn ShelfRecord.is_made_by(self, day: Date) -> Bool { calendar.today(@at) <= day }

fn shelves_after(round: Round, records: [ShelfRecord]) -> Int {
  round.shelves + records.sum(it => it.change.shelves)
}

// How many shelves the frame began with, and then how many it had after each record.
pub fn frame_heights(round: Round, records: [ShelfRecord]) -> List<Int> {
  var heights: List<Int> = [round.shelves]
  for i, record in records { heights.push(heights[i] + record.change.shelves) }
  heights
}

pub fn State.shelf_records_of(self, round: Round) -> List<ShelfRecord> {
  @shelf_records.get(round.number) else []
}

// How high the frame is now, which is what a new move has to fit.
pub fn State.shelves_of(self, round: Round) -> Int {
  shelves_after(round, @shelf_records_of(round))
}

// The frame that a move's figures draw. An approved move keeps the one that it was approved with.
pub fn State.shelves_for(self, round: Round, move_id: Str) -> Int {
  editions = @editions_of(round)
  approved = editions.first_where(it => it.move_id == move_id) else return @shelves_of(round)
  shelves_after(round, @shelf_records_of(round)[..approved.shelf_records])
}

pub fn State.shelves_on(self, round: Round, day: Date) -> Int {
  claim if @is_valid() { @walk_on(round, day).size <= frame.capacity(result) }

  shelves_after(round, @shelf_records_on(round, day))
}

// A record counts from the day that it was made. If the clock was fast that day, a move that was
// approved after it may start sooner, and then it counts from that start.
pub fn State.shelf_records_on(self, round: Round, day: Date) -> List<ShelfRecord> {
  records = @shelf_records_of(round)
  records[..max(count_made_by(records, day), edition.shelf_records_on(@editions_of(round), day))]
}

// This is just the number that are dated that day or earlier, unless the clock has been set back.
// Even then it never brings a removal forward for a fitting's sake, since the shelf may be in use.
fn count_made_by(records: [ShelfRecord], day: Date) -> Int {
  removal = records.find_last_where(it => it.change is :taken_off and it.is_made_by(day))
  start = removal.map(it => it + 1) else 0
  later = records[start..]
  fittings = later[..later.find_where(it => it.change is :taken_off) else later.size]
  start + fittings.count(it => it.is_made_by(day))
}

// How many this person has made, on any frame, in the 24 hours before `now`.
pub fn State.recent_shelf_records(self, user_id: Str, now: Moment) -> Int {
  Round.all.sum(
    round => @shelf_records_of(round).count(it => it.user_id == user_id and now - it.at < 24h)
  )
}

pub fn State.add_shelf_record(edit self, round: Round, record: ShelfRecord) {
  @shelf_records.put(round.number, @shelf_records_of(round) + [record])
}
