// What moving a stretch does to the walks of its rounds.
import ./round { Round }
import ./town { Address, Stretch }
import ./walk { Walk }

// A round as a move finds it.
pub data RoundState { round: Round, walk: Walk, shelves: Int }

// New houses come from no round, so they have no `giver`.
pub data MoveRounds { giver: RoundState?, receiver: RoundState }

// The walks of two rounds, one of which hands a stretch to the other.
pub data Walks { giver: Walk, receiver: Walk }

// Where a stretch goes in the receiver's walk. With no `after` it comes first, and if it
// `is_reversed` it's walked from its highest number down.
pub data Placement { after: Address?, is_reversed: Bool }

// This is none if the address that the stretch should follow isn't on that walk.
pub fn Placement.position_in(self, receiver: [Address]) -> Size? {
  claim (result is none) == (@after is some(address) and not receiver.has(address))
  claim if result is some(place) {
    if @after is none { place == 0 } else { receiver.get(place - 1) == @after }
  }

  previous = @after else return 0
  (try receiver.find(previous)) + 1
}

pub spec fn has_each_once(addresses: [Address], stretch: Stretch) -> Bool {
  every address: Address {
    if stretch.has(address) { addresses.count_of(address) == 1 }
  }
}

// The walk with these doors at that place. They're given in rising order, and are walked from the
// highest down if the placement `is_reversed`.
pub fn with_doors(receiver: [Address], doors: [Address], placement: Placement) -> Walk {
  at = placement.position_in(receiver) else panic("that place isn't on the receiver's walk")
  walked: Walk = if placement.is_reversed { doors.reversed() } else { doors }
  receiver[..at] + walked + receiver[at..]
}

pub fn hand_over(before: Walks, stretch: Stretch, placement: Placement) -> Walks {
  // No address is lost, and none is delivered twice.
  claim is_permutation(result.giver + result.receiver, before.giver + before.receiver)

  // The giver loses just the stretch, and walks the rest in the same order.
  claim result.giver == before.giver.filter(address => not stretch.has(address))

  // The receiver's own addresses stay in order, before and after the chosen place.
  claim placement.position_in(before.receiver) is some(place)
    and result.receiver[..place] == before.receiver[..place]
    and result.receiver[place + result.receiver.size - before.receiver.size..]
      == before.receiver[place..]

  // If the giver has the whole stretch, all of it goes in at that place, from door to door in the
  // chosen direction.
  claim if has_each_once(before.giver, stretch) {
    placement.position_in(before.receiver) is some(place)
      and result.receiver
        == before.receiver[..place]
          + stretch.walked(placement.is_reversed)
          + before.receiver[place..]
  }

  Walks {
    giver: before.giver.filter(address => not stretch.has(address)),
    receiver: with_doors(before.receiver, gathered(before.giver, stretch), placement),
  }
}

// The giver's doors of the stretch, in rising order. Earlier moves may have left them scattered.
pub fn gathered(giver: [Address], stretch: Stretch) -> List<Address> {
  claim is_permutation(result, giver.filter(address => stretch.has(address)))
  claim if has_each_once(giver, stretch) { result == stretch.addresses() }

  var moved = giver.filter(address => stretch.has(address))
  moved.sort_by(address => address.number)
  spec whole = stretch.addresses()
  prove if has_each_once(giver, stretch) { moved == whole } by {
    // Both lists have each door of the stretch once, and both are sorted.
    prove every address: Address { whole.count_of(address) == Int(stretch.has(address)) }
    prove every address: Address { moved.count_of(address) == Int(stretch.has(address)) }
    permutation_sorted(moved, whole, (a, b) => a.number < b.number)
  }

  moved
}

// ## The quickest place
// These take the receiver's own walk, and the doors that would join it, in rising order.

// The shortest walk of all that the receiver could choose. A tie goes to a place that splits no
// street, then to one that splits no leg, and then to the earliest place and the rising numbers.
pub fn quickest_placement(own: [Address], doors: [Address]) -> Placement {
  falling = doors.reversed()
  var choices = List<(Int, Bool)>()
  for at in 0..=own.size { choices.extend([(at, false), (at, true)]) }

  // The stretch itself is as long either way, so only the detour to it differs.
  (position, is_reversed) = choices.min_by(((at, is_falling)) => {
    splits_street = 0 < at < own.size and own[at - 1].street == own[at].street
    splits_leg = splits_street and walk.are_neighbors(own[at - 1], own[at])
    (walk.detour(own, at, if is_falling { falling } else { doors }), splits_street, splits_leg)
  }) else panic("every walk has a start")

  Placement { after: own.get(position - 1), is_reversed }
}

// A tie goes to the rising numbers.
pub fn quickest_after(own: [Address], doors: [Address], after: Address?) -> Placement {
  rising = Placement { after, is_reversed: false }
  falling = Placement { after, is_reversed: true }
  if meters_with(own, doors, falling) < meters_with(own, doors, rising) { falling } else { rising }
}

pub fn meters_with(own: [Address], doors: [Address], placement: Placement) -> Int {
  walk.meters(with_doors(own, doors, placement))
}
