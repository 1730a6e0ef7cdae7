// The checks of the saved rounds that `State.invariants` makes. Each claims that it's enough for
// its half of `State.is_valid`.
part of state

// The rounds only change on a day when an edition starts, so those are the days to check.
fn State.do_editions_cover_town(self) -> Bool {
  claim if result { is_town_always_covered(@editions) }

  by_round = Round.all.map(round => @editions_of(round))
  is_covered =
    by_round.all(editions => editions.all(it => edition.is_town_covered_on(by_round, it.starts_on)))
  prove if is_covered { is_town_always_covered(@editions) } by {
    start_dates_are_enough(@editions, by_round)
  }

  is_covered
}

fn State.do_editions_fit(self) -> Bool {
  claim if result { do_rounds_always_fit(@editions, @shelf_records) }

  Round.all.all(round => does_frame_fit(round, @editions_of(round), @shelf_records_of(round)))
}

fn does_frame_fit(round: Round, editions: [Edition], records: [ShelfRecord]) -> Bool {
  claim if result { always_fits(round, editions, records) }

  counts = shelf_counts(round, records)
  if counts.any(it => it < round.first_shelves) { return false }

  // A removal leaves room for every walk that had been approved, from its day on.
  for i, record in records {
    invariant every earlier in 0..i {
      every day: Date {
        if records[earlier].is_removal_by(day)
            and edition.shelf_record_count_on(editions, day) <= earlier {
          editions.last_where(it => it.starts_on <= day) is not some(walked)
            or walked.walk.size <= counts[earlier + 1] * 12
        }
      }
    }

    if record.change is :taken_off(on) {
      walked = edition.from_day(editions, on)
      slots = frame.capacity(counts[i + 1])
      if walked.any(it => it.shelf_record_count <= i and it.walk.size > slots) { return false }
    }
  }

  edition.final_walk(round, editions).size <= frame.capacity(counts[records.size])
    and editions.all(it => {
      it.shelf_record_count <= records.size
        and 1 <= it.walk.size <= frame.capacity(counts[it.shelf_record_count])
    })
}
