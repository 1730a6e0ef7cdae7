// The shelves that have been fitted to each round's frame, and taken off it. A round's records are
// only ever added to, so its frame at any time is the one that its first few records leave.
part of state

// A removal has the office's date, so whether the saved rounds fit doesn't rest on a time zone.
pub type ShelfChange = fitted | taken_off(on: Date)

fn ShelfChange.shelves(self) -> Int {
  if self is :fitted { 1 } else { -1 }
}

// A sorting lead's record of a change to the bottom of a frame. The oldest are all of fittings.
pub data ShelfRecord { user_id: Text, at: Moment, change: ShelfChange = :fitted }

fn ShelfRecord.is_removal_by(self, day: Date) -> Bool { @change is :taken_off(on) and on <= day }

fn shelves_after(round: Round, records: [ShelfRecord]) -> Int {
  round.shelves + records.sum(it => it.change.shelves())
}

// How many shelves the frame began with, and then how many it had after each record.
pub fn frame_heights(round: Round, records: [ShelfRecord]) -> List<Int> {
  claim result.size == records.size + 1
  claim every count in 0..=records.size { result[count] == height(round, records, count) }

  var heights: List<Int> = [round.shelves]
  for i, record in records { heights.push(heights[i] + record.change.shelves()) }
  heights
}

pub fn State.shelf_records_of(self, round: Round) -> List<ShelfRecord> {
  @shelf_records.get(round.number) else []
}

// How high the frame is now, which is what a new move has to fit.
pub fn State.shelves_of(self, round: Round) -> Int {
  shelves_after(round, @shelf_records_of(round))
}

// The frame that a move's figures draw. An approved move keeps the one that it was approved with.
pub fn State.shelves_for(self, round: Round, move_id: Str) -> Int {
  editions = @editions_of(round)
  approved = editions.first_where(it => it.move_id == move_id) else return @shelves_of(round)
  shelves_after(round, @shelf_records_of(round)[..approved.shelf_records])
}

pub fn State.shelves_on(self, round: Round, day: Date) -> Int {
  claim if @is_valid() { @walk_on(round, day).size <= frame.capacity(result) }
  claim if @is_valid() { result >= round.shelves }
  claim result == @height_on(round, day)

  shelves_after(round, @shelf_records_on(round, day))
}

pub fn State.shelf_records_on(self, round: Round, day: Date) -> List<ShelfRecord> {
  records = @shelf_records_of(round)
  records[..count_on(round, @editions_of(round), records, day)]
}

// A record counts from the day that it was made. If the clock was fast that day, a move that was
// approved after it may start sooner, and then it counts from that start.
fn count_on(round: Round, editions: [Edition], records: [ShelfRecord], day: Date) -> Int {
  claim result == max(made_by(records, day), edition.shelf_records_on(editions, day))
  claim if always_fits(round, editions, records) {
    0 <= result <= records.size
      and height(round, records, result) >= round.shelves
      and edition.walk_on(round, editions, day).size <= height(round, records, result) * 12
  }

  (made, approved_with) = (count_made_by(records, day), edition.shelf_records_on(editions, day))
  spec settled = max(approved_with, count_to_last_removal(records, day))
  proof if settled < made { fittings_only_add(round, records, settled, made) }
  max(made, approved_with)
}

// This is just the number that are dated that day or earlier, unless the clock has been set back.
// Even then it never brings a removal forward for a fitting's sake, since the shelf may be in use.
fn count_made_by(records: [ShelfRecord], day: Date) -> Int {
  claim result == made_by(records, day)
  claim count_to_last_removal(records, day) <= result <= records.size
  claim every i in count_to_last_removal(records, day)..result { records[i].change is :fitted }

  start = count_to_last_removal(records, day)
  start + records[start..next_removal(records, start)].count(it => calendar.today(it.at) <= day)
}

// The position of the first removal from `start` on, or else the end.
fn next_removal(records: [ShelfRecord], start: Int) -> Int {
  require 0 <= start <= records.size
  claim start <= result <= records.size and records.get(result)?.change != :fitted
  claim every i in start..result { records[i].change is :fitted }

  records[start..].find_where(it => it.change is :taken_off(_)).map(it => start + it)
    else records.size
}

fn count_to_last_removal(records: [ShelfRecord], day: Date) -> Int {
  claim 0 <= result <= records.size and (result == 0 or records[result - 1].is_removal_by(day))
  claim every i in result..records.size { not records[i].is_removal_by(day) }

  records.find_last_where(it => it.is_removal_by(day)).map(it => it + 1) else 0
}

// How many this person has made, on any frame, in the 24 hours before `now`.
pub fn State.recent_shelf_records(self, user_id: Str, now: Moment) -> Int {
  Round.all.sum(
    round => @shelf_records_of(round).count(it => it.user_id == user_id and now - it.at < 24h)
  )
}

pub fn State.add_shelf_record(edit self, round: Round, record: ShelfRecord) {
  proved require if record.change is :taken_off(on) {
    calendar.day_of(record.at) == on
      and @shelves_of(round) > round.shelves
      and @is_bottom_shelf_empty(round, on)
  }

  claim if old @is_valid() { @is_valid() }

  // Earlier days keep their shelves, and so do the moves that have been approved.
  claim if old @is_valid() {
    every other: Round {
      every day: Date {
        if not is_dated_by(record, day) { @height_on(other, day) == old @height_on(other, day) }
      }
    }
  }

  claim if old @is_valid() {
    every other: Round {
      every it in @editions_of(other) {
        @shelves_for(other, it.move_id) == old @shelves_for(other, it.move_id)
      }
    }
  }

  // From a removal's day on, the frame is one shelf lower than it was.
  claim if old @is_valid() and record.change is :taken_off(on) {
    every day: Date {
      if on <= day { @height_on(round, day) == old @shelves_of(round) - 1 }
    }
  }

  proof if @is_valid() {
    record_keeps_fit(round, @editions_of(round), @shelf_records_of(round), record)
  }

  @shelf_records.put(round.number, @shelf_records_of(round) + [record])
  spec was = old @shelf_records_of(round)
  spec now = @shelf_records_of(round)
  prove every day: Date {
    if not is_dated_by(record, day) and not record.is_removal_by(day) {
      made_by(now, day) == made_by(was, day)
    }
  } by {
    later_record_isnt_counted(was, now, day)
  }

  prove every count in 0..=was.size { identical(now[..count], was[..count]) }
}
