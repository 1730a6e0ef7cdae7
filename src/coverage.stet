// What's true of the whole town on every day. These take just the tables that they need, so that a
// change to any other plainly keeps them true. shelf_proofs.stet has the part about frames.
part of state

type Editions = store.Table<Int, List<Edition>>

// A new office starts out like this, and `State.rules` has the prover show that it stays so.
spec fn State.is_valid(self) -> Bool {
  is_town_always_covered(@editions) and do_rounds_always_fit(@editions, @shelf_records)
}

// An address is on exactly one round, and a number that isn't an address that day is on none.
spec fn is_town_always_covered(editions: Editions) -> Bool {
  opaque
  every day: Date {
    every address: Address {
      deliveries(editions, address, day) == Int(is_address(editions, address, day))
    }
  }
}

// It's an original address, or a new house whose start date has come.
spec fn is_address(editions: Editions, address: Address, day: Date) -> Bool {
  opaque
  not address.is_new() or any round: Round {
    any it in editions.row(round.number) else [] { it.starts_on <= day and it.adds(address) }
  }
}

// How many times the address comes up in all of that day's walks.
spec fn deliveries(editions: Editions, address: Address, day: Date) -> Int {
  Round.all.sum(round => walk_in(editions, round, day).count_of(address))
}

spec fn walk_in(editions: Editions, round: Round, day: Date) -> [Address] {
  edition.walk_on(round, editions.row(round.number) else [], day)
}

pub proof fn new_office_is_valid() { claim State {}.is_valid() }

// ## Lemmas

proof fn giver_has_each_once(db: State, request: Move, from: Round) {
  require db.is_valid(), db.starts_last(from, request)
  require db.can_spare(from, request.proposal.stretch)
  claim handover.has_each_once(db.final_walk(from), request.proposal.stretch)

  day = request.proposal.starts_on
  prove every address: Address { walk_in(db.editions, from, day).count_of(address) <= 1 } by {
    prove deliveries(db.editions, address, day) <= 1
  }
}

proof fn swap_keeps_deliveries(
  before: State,
  after: State,
  from: Round,
  to: Round,
  address: Address,
  day: Date,
) {
  require from != to
  require is_permutation(
    after.walk_on(from, day) + after.walk_on(to, day),
    before.walk_on(from, day) + before.walk_on(to, day),
  )
  require every round: Round {
    round == from
      or round == to
      or identical(walk_in(after.editions, round, day), walk_in(before.editions, round, day))
  }

  claim deliveries(after.editions, address, day) == deliveries(before.editions, address, day)

  permutation_count_of(
    after.walk_on(from, day) + after.walk_on(to, day),
    before.walk_on(from, day) + before.walk_on(to, day),
    address,
  )
}

proof fn gain_adds_deliveries(
  before: State,
  after: State,
  to: Round,
  gained: Int,
  address: Address,
  day: Date,
) {
  require walk_in(after.editions, to, day).count_of(address)
    == walk_in(before.editions, to, day).count_of(address) + gained
  require every round: Round {
    round == to
      or identical(walk_in(after.editions, round, day), walk_in(before.editions, round, day))
  }

  claim deliveries(after.editions, address, day)
    == deliveries(before.editions, address, day) + gained
}

spec fn has_same_rows(before: State, after: State) -> Bool {
  every round: Round {
    after.editions.row(round.number) == before.editions.row(round.number)
      and after.shelf_records.row(round.number) == before.shelf_records.row(round.number)
  }
}

proof fn same_rows_stay_valid(before: State, after: State) {
  claim if before.is_valid() and has_same_rows(before, after) { after.is_valid() }
}

// Any other day is like the latest start date before it, or else like the office's first day.
proof fn start_dates_are_enough(editions: Editions, by_round: [List<Edition>]) {
  require by_round.size == Round.all.size
  require every round: Round {
    identical(by_round[Int(round)], editions.row(round.number) else [])
  }

  require every own in by_round {
    every it in own { edition.is_each_delivered_once(by_round, it.starts_on) }
  }

  claim is_town_always_covered(editions)

  all = by_round.flat_map(own => own)
  prove every round: Round {
    every it in editions.row(round.number) else [] { all.has(it) }
  }

  prove every day: Date {
    every address: Address {
      deliveries(editions, address, day) == Int(is_address(editions, address, day))
    }
  } by {
    if latest_start(all, day) is some(start) {
      prove every round: Round {
        identical(walk_in(editions, round, day), walk_in(editions, round, start))
      } by {
        prove every it in by_round[Int(round)] { all.has(it) }
      }

      prove edition.is_each_delivered_once(by_round, start)
      prove Round.all.sum(
        round => edition.walk_on(round, by_round[Int(round)], start).count_of(address)
      ) == Int(edition.is_address_on(by_round, address, start))
      prove edition.is_address_on(by_round, address, start) == is_address(editions, address, start)
      prove deliveries(editions, address, start) == Int(is_address(editions, address, start))
      prove is_address(editions, address, day) == is_address(editions, address, start)
    } else {
      prove every round: Round {
        identical(walk_in(editions, round, day), walk.opening_walk(round))
      }

      prove is_address(editions, address, day) == not address.is_new()
      walk.opening_walks_share_the_town(address)
    }
  }
}

spec fn latest_start(all: [Edition], day: Date) -> Date? {
  claim if result is some(start) {
    start <= day and any it in all { it.starts_on == start }
  }

  claim every it in all {
    if it.starts_on <= day { result is some(start) and it.starts_on <= start }
  }

  last = (try all.last()).starts_on
  earlier = latest_start(all[..all.size - 1], day)
  if last > day or (earlier is some(start) and start > last) { earlier } else { last }
}
