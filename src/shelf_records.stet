// The shelves that have been fitted to each round's frame, and taken off it. A round's records are
// only ever added to, so its frame at any time is the one that its first few records leave.
// shelves.stet makes the records, and shelf_days.stet says how many of them count on a day.
part of state

// A removal has the office's date, so whether the saved rounds fit doesn't rest on a time zone.
pub type ShelfChange = fitted | taken_off(on: Date)

fn ShelfChange.shelves(self) -> Int {
  if self is :fitted { 1 } else { -1 }
}

// A sorting lead's record of a change to the bottom of a frame. The oldest are all of fittings.
pub data ShelfRecord { user_id: Text, at: Moment, change: ShelfChange = :fitted }

fn ShelfRecord.is_removal_by(self, day: Date) -> Bool { @change is :taken_off(on) and on <= day }

// How many shelves these records leave the frame with.
fn count_shelves(round: Round, records: [ShelfRecord]) -> Int {
  round.first_shelves + records.sum(it => it.change.shelves())
}

// How many shelves the frame began with, and then how many it had after each record.
pub fn shelf_counts(round: Round, records: [ShelfRecord]) -> List<Int> {
  claim result.size == records.size + 1
  claim every count in 0..=records.size { result[count] == spec_shelves(round, records, count) }

  var counts: List<Int> = [round.first_shelves]
  for i, record in records { counts.push(counts[i] + record.change.shelves()) }
  counts
}

pub fn State.shelf_records_of(self, round: Round) -> List<ShelfRecord> {
  @shelf_records.get(round.number) else []
}

// How many shelves the frame has now, which is what a new move has to fit.
pub fn State.current_shelves(self, round: Round) -> Int {
  count_shelves(round, @shelf_records_of(round))
}

// The frame that a move's figures draw. An approved move keeps the one that it was approved with.
pub fn State.shelves_in_figures(self, round: Round, move_id: Str) -> Int {
  editions = @editions_of(round)
  approved = editions.first_where(it => it.move_id == move_id) else return @current_shelves(round)
  count_shelves(round, @shelf_records_of(round)[..approved.shelf_record_count])
}

// The frame that a round's screen draws for that day.
pub fn State.shelves_on_day(self, round: Round, day: Date) -> Int {
  claim if @is_valid() { @walk_on(round, day).size <= frame.capacity(result) }
  claim if @is_valid() { result >= round.first_shelves }
  claim result == @spec_shelves_on_day(round, day)

  count_shelves(round, @shelf_records_on(round, day))
}

// How many this person has made, on any frame, in the 24 hours before `now`.
pub fn State.recent_shelf_records(self, user_id: Str, now: Moment) -> Int {
  Round.all.sum(
    round => @shelf_records_of(round).count(it => it.user_id == user_id and now - it.at < 24h)
  )
}

pub fn State.add_shelf_record(edit self, round: Round, record: ShelfRecord) {
  proved require if record.change is :taken_off(on) {
    calendar.day_of(record.at) == on
      and @current_shelves(round) > round.first_shelves
      and @is_bottom_shelf_empty(round, on)
  }

  claim if old @is_valid() { @is_valid() }

  // Earlier days keep their shelves, and so do the moves that have been approved.
  claim if old @is_valid() {
    every other: Round {
      every day: Date {
        if not is_dated_by(record, day) {
          @spec_shelves_on_day(other, day) == old @spec_shelves_on_day(other, day)
        }
      }
    }
  }

  claim if old @is_valid() {
    every other: Round {
      every it in @editions_of(other) {
        @shelves_in_figures(other, it.move_id) == old @shelves_in_figures(other, it.move_id)
      }
    }
  }

  // From a removal's day on, the frame is one shelf lower than it was.
  claim if old @is_valid() and record.change is :taken_off(on) {
    every day: Date {
      if on <= day {
        @spec_shelves_on_day(round, day) == old @current_shelves(round) - 1
      }
    }
  }

  proof if @is_valid() {
    record_keeps_fit(round, @editions_of(round), @shelf_records_of(round), record)
  }

  @shelf_records.put(round.number, @shelf_records_of(round) + [record])
  spec was = old @shelf_records_of(round)
  spec now = @shelf_records_of(round)
  prove every day: Date {
    if not is_dated_by(record, day) and not record.is_removal_by(day) {
      spec_records_by_date(now, day) == spec_records_by_date(was, day)
    }
  } by {
    later_record_isnt_counted(was, now, day)
  }

  prove every count in 0..=was.size { identical(now[..count], was[..count]) }
}
