// What's true of the whole town on every day. These take just the tables that they need, so that a
// change to any other plainly keeps them true.
part of state

type Editions = store.Table<Int, List<Edition>>
type ShelfRecords = store.Table<Int, List<ShelfRecord>>

// A new office starts out like this, and `State.rules` has the prover show that it stays so.
spec fn State.is_valid(self) -> Bool {
  is_town_always_covered(@editions) and do_rounds_always_fit(@editions, @shelf_records)
}

// An address is on exactly one round, and a number that isn't an address that day is on none.
spec fn is_town_always_covered(editions: Editions) -> Bool {
  opaque
  every day: Date {
    every address: Address {
      deliveries(editions, address, day) == Int(is_address(editions, address, day))
    }
  }
}

// It's an original address, or a new house whose start date has come.
spec fn is_address(editions: Editions, address: Address, day: Date) -> Bool {
  opaque
  not address.is_new() or any round: Round {
    any it in editions.row(round.number) else [] { it.starts_on <= day and it.adds(address) }
  }
}

// How many times the address comes up in all of that day's walks.
spec fn deliveries(editions: Editions, address: Address, day: Date) -> Int {
  Round.all.sum(round => walk_in(editions, round, day).count_of(address))
}

spec fn do_rounds_always_fit(editions: Editions, shelf_records: ShelfRecords) -> Bool {
  opaque
  every round: Round {
    always_fits(round, editions.row(round.number) else [], shelf_records.row(round.number) else [])
  }
}

// The frame has never had fewer shelves than it began with. Each day's walk fits the frame that it
// was approved with, and the one that each later removal has left by that day.
spec fn always_fits(round: Round, editions: [Edition], records: [ShelfRecord]) -> Bool {
  opaque
  (every count in 0..=records.size { height(round, records, count) >= round.shelves })
    and edition.final_walk(round, editions).size <= height(round, records, records.size) * 12
    and (every it in editions { it.shelf_records <= records.size })
    and every day: Date {
      size = edition.walk_on(round, editions, day).size
      count = edition.shelf_records_on(editions, day)
      1 <= size <= height(round, records, count) * 12 and every i in count..records.size {
        if records[i].is_removal_by(day) { size <= height(round, records, i + 1) * 12 }
      }
    }
}

// The frame's shelves after its first few records.
spec fn height(round: Round, records: [ShelfRecord], count: Int) -> Int {
  round.shelves + records[..count].sum(it => it.change.shelves())
}

// These three are `shelves_on` and its parts, for claims that compare two days or two states.
spec fn State.height_on(self, round: Round, day: Date) -> Int {
  records = @shelf_records_of(round)
  height(
    round,
    records,
    max(made_by(records, day), edition.shelf_records_on(@editions_of(round), day)),
  )
}

spec fn made_by(records: [ShelfRecord], day: Date) -> Int {
  start = count_to_last_removal(records, day)
  start + records[start..next_removal(records, start)].count(it => is_dated_by(it, day))
}

spec fn is_dated_by(record: ShelfRecord, day: Date) -> Bool {
  calendar.day_of(record.at) is some(made_on) and made_on <= day
}

spec fn walk_in(editions: Editions, round: Round, day: Date) -> [Address] {
  edition.walk_on(round, editions.row(round.number) else [], day)
}

pub proof fn new_office_is_valid() { claim State {}.is_valid() }

// ## Lemmas

proof fn edition_keeps_fit(round: Round, was: [Edition], now: [Edition], records: [ShelfRecord]) {
  require always_fits(round, was, records), now.size == was.size + 1, now[..was.size] == was
  require now[was.size].shelf_records == records.size
  require 1 <= now[was.size].walk.size <= height(round, records, records.size) * 12
  claim always_fits(round, now, records)

  prove every day: Date {
    if day < now[was.size].starts_on {
      edition.walk_on(round, now, day).size == edition.walk_on(round, was, day).size
        and edition.shelf_records_on(now, day) == edition.shelf_records_on(was, day)
    }
  }
}

proof fn record_keeps_fit(
  round: Round,
  editions: [Edition],
  records: [ShelfRecord],
  added: ShelfRecord,
) {
  require always_fits(round, editions, records)
  require if added.change is :taken_off(_) {
    left = height(round, records, records.size) - 1
    left >= round.shelves
      and edition.final_walk(round, editions).size <= left * 12
      and every day: Date {
        if added.is_removal_by(day) { edition.walk_on(round, editions, day).size <= left * 12 }
      }
  }

  claim always_fits(round, editions, records + [added])

  prove every count in 0..=records.size {
    height(round, records + [added], count) == height(round, records, count)
  }

  prove height(round, records + [added], records.size + 1)
    == height(round, records, records.size) + added.change.shelves()
}

proof fn later_record_isnt_counted(was: [ShelfRecord], now: [ShelfRecord], day: Date) {
  require now.size == was.size + 1, identical(now[..was.size], was)
  claim if not is_dated_by(now[was.size], day) and not now[was.size].is_removal_by(day) {
    made_by(now, day) == made_by(was, day)
  }

  if now[was.size].is_removal_by(day) { return }
  start = count_to_last_removal(was, day)
  prove count_to_last_removal(now, day) == start
  end = next_removal(was, start)
  prove identical(now[start..end], was[start..end])
  prove next_removal(now, start) == end
    or (end == was.size and next_removal(now, start) == now.size)
  prove if end == was.size { identical(now[start..], was[start..] + [now[end]]) }
}

proof fn fittings_only_add(round: Round, records: [ShelfRecord], first: Int, end: Int) {
  require 0 <= first <= end <= records.size
  require every i in first..end { records[i].change is :fitted }
  claim height(round, records, first) <= height(round, records, end)

  if first < end { fittings_only_add(round, records, first, end - 1) }
}

proof fn giver_has_each_once(db: State, request: Move, from: Round) {
  require db.is_valid(), db.starts_last(from, request)
  require db.can_spare(from, request.proposal.stretch)
  claim handover.has_each_once(db.final_walk(from), request.proposal.stretch)

  day = request.proposal.starts_on
  prove every address: Address { walk_in(db.editions, from, day).count_of(address) <= 1 } by {
    prove deliveries(db.editions, address, day) <= 1
  }
}

proof fn swap_keeps_deliveries(
  before: State,
  after: State,
  from: Round,
  to: Round,
  address: Address,
  day: Date,
) {
  require from != to
  require is_permutation(
    after.walk_on(from, day) + after.walk_on(to, day),
    before.walk_on(from, day) + before.walk_on(to, day),
  )
  require every round: Round {
    round == from
      or round == to
      or identical(walk_in(after.editions, round, day), walk_in(before.editions, round, day))
  }

  claim deliveries(after.editions, address, day) == deliveries(before.editions, address, day)

  permutation_count_of(
    after.walk_on(from, day) + after.walk_on(to, day),
    before.walk_on(from, day) + before.walk_on(to, day),
    address,
  )
}

proof fn gain_adds_deliveries(
  before: State,
  after: State,
  to: Round,
  gained: Int,
  address: Address,
  day: Date,
) {
  require walk_in(after.editions, to, day).count_of(address)
    == walk_in(before.editions, to, day).count_of(address) + gained
  require every round: Round {
    round == to
      or identical(walk_in(after.editions, round, day), walk_in(before.editions, round, day))
  }

  claim deliveries(after.editions, address, day)
    == deliveries(before.editions, address, day) + gained
}

spec fn has_same_rows(before: State, after: State) -> Bool {
  every round: Round {
    after.editions.row(round.number) == before.editions.row(round.number)
      and after.shelf_records.row(round.number) == before.shelf_records.row(round.number)
  }
}

proof fn same_rows_stay_valid(before: State, after: State) {
  claim if before.is_valid() and has_same_rows(before, after) { after.is_valid() }
}

// Any other day is like the latest start date before it, or else like the office's first day.
proof fn start_dates_are_enough(editions: Editions, by_round: [List<Edition>]) {
  require by_round.size == Round.all.size
  require every round: Round {
    identical(by_round[Int(round)], editions.row(round.number) else [])
  }

  require every own in by_round {
    every it in own { edition.is_each_delivered_once(by_round, it.starts_on) }
  }

  claim is_town_always_covered(editions)

  all = by_round.flat_map(own => own)
  prove every round: Round {
    every it in editions.row(round.number) else [] { all.has(it) }
  } by {
    prove by_round[Int(round)].has(it)
  }

  prove every day: Date {
    every address: Address {
      deliveries(editions, address, day) == Int(is_address(editions, address, day))
    }
  } by {
    if latest_start(all, day) is some(start) {
      prove every round: Round {
        identical(walk_in(editions, round, day), walk_in(editions, round, start))
      } by {
        prove every it in by_round[Int(round)] { all.has(it) }
      }

      prove edition.is_each_delivered_once(by_round, start)
      prove Round.all.sum(
        round => edition.walk_on(round, by_round[Int(round)], start).count_of(address)
      ) == Int(edition.is_address_on(by_round, address, start))
      prove edition.is_address_on(by_round, address, start) == is_address(editions, address, start)
      prove deliveries(editions, address, start) == Int(is_address(editions, address, start))
      prove is_address(editions, address, day) == is_address(editions, address, start)
    } else {
      prove every round: Round {
        identical(walk_in(editions, round, day), walk.opening_walk(round))
      } by {
        prove every it in by_round[Int(round)] { all.has(it) }
      }

      prove is_address(editions, address, day) == not address.is_new()
      walk.opening_walks_share_the_town(address)
    }
  }
}

spec fn latest_start(all: [Edition], day: Date) -> Date? {
  claim if result is some(start) {
    start <= day and any it in all { it.starts_on == start }
  }

  claim every it in all {
    if it.starts_on <= day { result is some(start) and it.starts_on <= start }
  }

  last = (try all.last()).starts_on
  earlier = latest_start(all[..all.size - 1], day)
  if last > day or (earlier is some(start) and start > last) { earlier } else { last }
}
