// A round's walk is never edited. Each approved move adds an edition to both of its rounds, which
// applies from the move's start date, so nothing has to happen on that day.
import time { Date }
import server/store
import ../share/round { Round }
import ../share/town { Address, Street, Stretch }
import ../share/walk { Walk }

pub data Edition {
  move_id: Text,
  starts_on: Date,
  walk: Walk,
  shelf_record_count: Size = 0,  // how many the round's frame had when it was approved
  new_houses: Stretch? = none,   // those that it adds to the town
}

// Until shelves could be taken off, each record added one.
pub Edition is store.Row { shelf_record_count as "added_shelves" }

// Of two editions that start on the same day, the one that was approved later includes the other.
pub fn walk_on(round: Round, editions: [Edition], day: Date) -> Walk {
  editions.last_where(edition => edition.starts_on <= day)?.walk else walk.opening_walk(round)
}

// How many of the frame's records the day's walk was approved with.
pub fn shelf_record_count_on(editions: [Edition], day: Date) -> Size {
  editions.last_where(edition => edition.starts_on <= day)?.shelf_record_count else 0
}

// The edition that's walked that day, if there's one, and all that were approved after it.
pub fn from_day(editions: [Edition], day: Date) -> [Edition] {
  claim result.size <= editions.size and identical(result, editions[editions.size - result.size..])
  claim every i in 0..editions.size {
    (i < editions.size - result.size)
      == any later in i + 1..editions.size { editions[later].starts_on <= day }
  }

  editions[editions.find_last_where(edition => edition.starts_on <= day) else 0..]
}

// Those that were approved before this move, which is all of them if it hasn't been approved.
pub fn before_move(editions: [Edition], move_id: Str) -> [Edition] {
  editions[..editions.find_where(it => it.move_id == move_id) else editions.size]
}

// How the round will be walked once all these editions have started.
pub fn final_walk(round: Round, editions: [Edition]) -> Walk {
  editions.last()?.walk else walk.opening_walk(round)
}

// Whether the address is an original one, or a new house that has started by that day. `by_round`
// has each round's editions, in the order of Round.
pub spec fn is_address_on(by_round: [List<Edition>], address: Address, day: Date) -> Bool {
  not address.is_new() or any editions in by_round {
    any it in editions { it.starts_on <= day and it.adds(address) }
  }
}

pub fn Edition.adds(self, address: Address) -> Bool {
  @new_houses is some(stretch) and stretch.has(address)
}

pub fn is_town_covered_on(by_round: [List<Edition>], day: Date) -> Bool {
  require by_round.size == Round.all.size
  claim if result { is_each_delivered_once(by_round, day) }

  delivered = Round.all.flat_map(round => walk_on(round, by_round[Int(round)], day))
  has_each_address_once(delivered, new_houses_on(by_round, day))
}

pub spec fn is_each_delivered_once(by_round: [List<Edition>], day: Date) -> Bool {
  by_round.size == Round.all.size and every address: Address {
    Round.all.sum(round => walk_on(round, by_round[Int(round)], day).count_of(address))
      == Int(is_address_on(by_round, address, day))
  }
}

fn new_houses_on(by_round: [List<Edition>], day: Date) -> List<Address> {
  claim every address: Address {
    (not address.is_new() or result.has(address)) == is_address_on(by_round, address, day)
  }

  by_round.flat_map(editions => editions.flat_map(it => {
    if it.starts_on <= day and it.new_houses is some(stretch) { stretch.addresses() } else { [] }
  }))
}

fn has_each_address_once(delivered: [Address], new_houses: [Address]) -> Bool {
  claim if result {
    every address: Address {
      delivered.count_of(address) == Int(not address.is_new() or new_houses.has(address))
    }
  }

  (distinct, built) = (Set.of(delivered), Set.of(new_houses))
  if distinct.size != delivered.size { return false }
  prove every address: Address { delivered.count_of(address) == Int(delivered.has(address)) }

  town.addresses_on(Street.all).all(address => distinct.has(address))
    and new_houses.all(address => distinct.has(address))
    and delivered.all(address => not address.is_new() or built.has(address))
}
