// A round's walk is never edited. Each approved move adds an edition to both of its rounds, which
// applies from the move's start date, so nothing has to happen on that day.
import time { Date }
import ../share/round { Round }
import ../share/town
import ../share/walk { Walk }

pub data Edition { move_id: Text, starts_on: Date, walk: Walk }

// Of two editions that start on the same day, the one that was approved later includes the other.
pub fn walk_on(round: Round, editions: [Edition], day: Date) -> Walk {
  editions.last_where(edition => edition.starts_on <= day)?.walk else walk.opening_walk(round)
}

// How the round will be walked once all these editions have started.
pub fn final_walk(round: Round, editions: [Edition]) -> Walk {
  editions.last()?.walk else walk.opening_walk(round)
}

pub fn has_each_address_once(walks: [Walk]) -> Bool {
  delivered = walks.flat_map(addresses => addresses)
  distinct = Set.of(delivered)
  distinct.size == delivered.size and town.all_addresses.all(address => distinct.has(address))
}
