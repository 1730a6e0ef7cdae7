// What it means for every round to fit its frame on every day, which is half of `State.is_valid`.
// The `spec_` functions restate the counts of shelves for claims, and are kept apart from that
// code.
part of state

type ShelfRecords = store.Table<Int, List<ShelfRecord>>

spec fn do_rounds_always_fit(editions: Editions, shelf_records: ShelfRecords) -> Bool {
  opaque
  every round: Round {
    always_fits(round, editions.row(round.number) else [], shelf_records.row(round.number) else [])
  }
}

// The frame has never had fewer shelves than it began with. Each day's walk fits the frame that it
// was approved with, and the one that each later removal has left by that day.
spec fn always_fits(round: Round, editions: [Edition], records: [ShelfRecord]) -> Bool {
  opaque
  (every count in 0..=records.size { spec_shelves(round, records, count) >= round.first_shelves })
    and edition.final_walk(round, editions).size <= spec_shelves(round, records, records.size) * 12
    and (every it in editions { it.shelf_record_count <= records.size })
    and every day: Date {
      size = edition.walk_on(round, editions, day).size
      count = edition.shelf_record_count_on(editions, day)
      1 <= size <= spec_shelves(round, records, count) * 12 and every i in count..records.size {
        if records[i].is_removal_by(day) { size <= spec_shelves(round, records, i + 1) * 12 }
      }
    }
}

// The frame's shelves after its first few records.
spec fn spec_shelves(round: Round, records: [ShelfRecord], count: Int) -> Int {
  round.first_shelves + records[..count].sum(it => it.change.shelves())
}

// These three are `shelves_on_day` and its parts, for claims that compare two days or two states.
spec fn State.spec_shelves_on_day(self, round: Round, day: Date) -> Int {
  records = @shelf_records_of(round)
  spec_shelves(
    round,
    records,
    max(
      spec_records_by_date(records, day),
      edition.shelf_record_count_on(@editions_of(round), day),
    ),
  )
}

spec fn spec_records_by_date(records: [ShelfRecord], day: Date) -> Int {
  start = end_of_last_removal(records, day)
  start + records[start..next_removal(records, start)].count(it => is_dated_by(it, day))
}

spec fn is_dated_by(record: ShelfRecord, day: Date) -> Bool {
  calendar.day_of(record.at) is some(made_on) and made_on <= day
}

// ## Lemmas

proof fn edition_keeps_fit(round: Round, was: [Edition], now: [Edition], records: [ShelfRecord]) {
  require always_fits(round, was, records), now.size == was.size + 1, now[..was.size] == was
  require now[was.size].shelf_record_count == records.size
  require 1 <= now[was.size].walk.size <= spec_shelves(round, records, records.size) * 12
  claim always_fits(round, now, records)

  prove every day: Date {
    if day < now[was.size].starts_on {
      edition.walk_on(round, now, day).size == edition.walk_on(round, was, day).size
        and edition.shelf_record_count_on(now, day) == edition.shelf_record_count_on(was, day)
    }
  }
}

proof fn record_keeps_fit(
  round: Round,
  editions: [Edition],
  records: [ShelfRecord],
  added: ShelfRecord,
) {
  require always_fits(round, editions, records)
  require if added.change is :taken_off(_) {
    left = spec_shelves(round, records, records.size) - 1
    left >= round.first_shelves
      and edition.final_walk(round, editions).size <= left * 12
      and every day: Date {
        if added.is_removal_by(day) { edition.walk_on(round, editions, day).size <= left * 12 }
      }
  }

  claim always_fits(round, editions, records + [added])

  prove every count in 0..=records.size {
    spec_shelves(round, records + [added], count) == spec_shelves(round, records, count)
  }
}

proof fn later_record_isnt_counted(was: [ShelfRecord], now: [ShelfRecord], day: Date) {
  require now.size == was.size + 1, identical(now[..was.size], was)
  claim if not is_dated_by(now[was.size], day) and not now[was.size].is_removal_by(day) {
    spec_records_by_date(now, day) == spec_records_by_date(was, day)
  }

  if now[was.size].is_removal_by(day) { return }

  // The day's last removal stays where it was, and so do the fittings that follow it. The new
  // record can only join the end of those.
  start = end_of_last_removal(was, day)
  prove end_of_last_removal(now, day) == start
  end = next_removal(was, start)
  prove identical(now[start..end], was[start..end])
  prove next_removal(now, start) == end
    or (end == was.size and next_removal(now, start) == now.size)
  prove if end == was.size { identical(now[start..], was[start..] + [now[end]]) }
}

proof fn fittings_only_add(round: Round, records: [ShelfRecord], first: Int, end: Int) {
  require 0 <= first <= end <= records.size
  require every i in first..end { records[i].change is :fitted }
  claim spec_shelves(round, records, first) <= spec_shelves(round, records, end)

  if first < end { fittings_only_add(round, records, first, end - 1) }
}
