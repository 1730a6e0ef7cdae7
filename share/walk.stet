// A walk is a round's addresses in the order that they're delivered. It begins and ends at the
// office.
import ./frame
import ./paths
import ./round { Round }
import ./town { Address, Street }

pub type Walk = List<Address>

pub const target_minutes = 180
pub const meters_a_minute = 80

// How each round was walked before any move.
pub fn opening_walk(round: Round) -> Walk {
  claim 1 <= result.size <= frame.capacity(round.first_shelves)

  streets: List<Street> = match round {
    :minster => [:market, :castle, :abbey, :glebe, :church, :vicarage]
    :orchards => [:station, :kiln, :pippin, :orchard, :bramley, :russet, :mill]
    :riverside => [:bridge, :tannery, :weir, :ferry, :quay]
    :commons => [:high, :school, :sheep, :pound, :common, :forge]
  }

  town.addresses_on(streets)
}

pub proof fn opening_walks_share_the_town(address: Address) {
  claim Round.all.sum(round => opening_walk(round).count_of(address)) == Int(not address.is_new())
}

pub fn meters(walk: [Address]) -> Int {
  var total = 0, here = paths.office
  for address in walk {
    next = paths.spot_of(address)
    total += paths.shortest_way(here, next).meters
    here = next
  }

  total + paths.shortest_way(here, paths.office).meters
}

// The meters that `doors` would add at that position, apart from those between their first and
// last.
pub fn detour(walk: [Address], at: Int, doors: [Address]) -> Int {
  if doors.is_empty() { return 0 }
  [from, to] =
    [at - 1, at].map(i => walk.get(i).map(it => paths.spot_of(it)) else paths.office) else never
  (first, last) = (paths.spot_of(doors[0]), paths.spot_of(doors[doors.size - 1]))
  paths.shortest_way(from, first).meters
    + paths.shortest_way(last, to).meters
    - paths.shortest_way(from, to).meters
}

// Each part is in minutes, and is rounded up by itself, so that the figures on a screen add up.
pub data Timing { on_foot: Int, at_doors: Int }

pub fn Timing.total(self) -> Int { @on_foot + @at_doors }

pub fn timing(walk: [Address]) -> Timing {
  Timing {
    on_foot: meters(walk).ceil_div(meters_a_minute),
    at_doors: walk.sum(address => address.premises().door_seconds).ceil_div(60),
  }
}

// A part of a walk that goes from door to door along one street, in either direction. `at` is its
// position in the walk.
pub data Leg { key at: Int, first: Address, last: Address }

pub fn Leg.size(self) -> Int { (@last.number - @first.number).abs() + 1 }

pub fn Leg.numbers(self) -> Text { town.number_range(@first.number, @last.number) }

pub fn Leg.title(self) -> Text { "{@numbers()} {@first.street.title}" }

pub fn legs(walk: [Address]) -> List<Leg> {
  var found = List<Leg>()
  for at, address in walk {
    if at > 0 and are_neighbors(walk[at - 1], address) {
      found[found.size - 1].last = address
    } else {
      found.push(Leg { at, first: address, last: address })
    }
  }

  found
}

pub fn are_neighbors(a: Address, b: Address) -> Bool {
  a.street == b.street and (a.number - b.number).abs() == 1
}
