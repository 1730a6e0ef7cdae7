// The shortest way between two places in town, along its streets.
import ./town { Address, Junction, Street }

// A point that's `meters` from the start of its street.
pub data Spot { street: Street, meters: Int }

pub const office = Spot { street: :market, meters: 0 }

const new_pairs_apart = 50  // meters

// Facing pairs of original doors are evenly spaced along their street.
pub fn spot_of(address: Address) -> Spot {
  if address.is_new() { return new_spot(address) }
  street = address.street
  pairs = street.doors.ceil_div(2)
  Spot { street, meters: street.meters * address.number.ceil_div(2) / (pairs + 1) }
}

// New houses are in six facing pairs around the street's middle, clear of the corners. They're
// numbered back from its end, where the original numbers stop, or from its start if it has none.
fn new_spot(address: Address) -> Spot {
  street = address.street
  pair = (address.number - street.doors).ceil_div(2)
  past_middle = (2 * pair - 7) * new_pairs_apart / 2
  Spot {
    street,
    meters: street.meters / 2 + if street.doors == 0 { past_middle } else { -past_middle },
  }
}

// `junctions` are those that it passes, in order.
pub data Way { meters: Int, junctions: List<Junction> }

pub fn shortest_way(from: Spot, to: Spot) -> Way {
  if from.street == to.street {
    return Way { meters: (to.meters - from.meters).abs(), junctions: [] }
  }

  var best = no_way()
  for (exit, to_exit) in ends_of(from) {
    for (entry, from_entry) in ends_of(to) {
      between = ways[Int(exit)][Int(entry)]
      meters = to_exit + between.meters + from_entry
      if meters < best.meters { best = Way { meters, junctions: between.junctions } }
    }
  }

  best
}

// Both ends of the spot's street, and how far away each is.
fn ends_of(spot: Spot) -> [(Junction, Int); 2] {
  [(spot.street.start, spot.meters), (spot.street.end, spot.street.meters - spot.meters)]
}

// This is longer than any real way.
fn no_way() -> Way { Way { meters: 1_000_000, junctions: [] } }

const ways: List<List<Way>> = ways_between_junctions()

// This is Floyd and Warshall's algorithm, and runs when the program is built.
fn ways_between_junctions() -> List<List<Way>> {
  var best = Junction.all.map(from => Junction.all.map(to => direct_way(from, to)))
  for via in 0..best.size {
    for from in 0..best.size {
      for to in 0..best.size {
        (first, second) = (best[from][via], best[via][to])
        meters = first.meters + second.meters
        if meters < best[from][to].meters {
          best[from][to] = Way { meters, junctions: first.junctions + second.junctions[1..] }
        }
      }
    }
  }

  best
}

fn direct_way(from: Junction, to: Junction) -> Way {
  if from == to { return Way { meters: 0, junctions: [from] } }

  street = Street.all.first_where(
    it => (it.start, it.end) == (from, to) or (it.end, it.start) == (from, to)
  ) else return no_way()
  Way { meters: street.meters, junctions: [from, to] }
}
