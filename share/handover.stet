// What moving a stretch does to the two walks.
import ./town { Address, Stretch }
import ./walk { Walk }

// New houses come from no round, so their `giver` is a walk of just those houses.
pub data Walks { giver: Walk, receiver: Walk }

// How high the two frames are. For new houses, `giver` is 0.
pub data Shelves { giver: Int, receiver: Int }

// Where a stretch goes in the receiver's walk. With no `after` it comes first, and if it
// `is_reversed` it's walked from its highest number down.
pub data Placement { after: Address?, is_reversed: Bool }

// This is none if the address that the stretch should follow isn't on that walk.
pub fn Placement.position_in(self, receiver: [Address]) -> Size? {
  claim (result is none) == (@after is some(address) and not receiver.has(address))
  claim if result is some(place) {
    if @after is none { place == 0 } else { receiver.get(place - 1) == @after }
  }

  previous = @after else return 0
  (try receiver.find(previous)) + 1
}

pub spec fn has_each_once(addresses: [Address], stretch: Stretch) -> Bool {
  every address: Address {
    if stretch.has(address) { addresses.count_of(address) == 1 }
  }
}

pub fn hand_over(before: Walks, stretch: Stretch, placement: Placement) -> Walks {
  // No address is lost, and none is delivered twice.
  claim is_permutation(result.giver + result.receiver, before.giver + before.receiver)

  // The giver loses just the stretch, and walks the rest in the same order.
  claim result.giver == before.giver.filter(address => not stretch.has(address))

  // The receiver's own addresses stay in order, before and after the chosen place.
  claim placement.position_in(before.receiver) is some(place)
    and result.receiver[..place] == before.receiver[..place]
    and result.receiver[place + result.receiver.size - before.receiver.size..]
      == before.receiver[place..]

  // If the giver has the whole stretch, all of it goes in at that place, from door to door in the
  // chosen direction.
  claim if has_each_once(before.giver, stretch) {
    placement.position_in(before.receiver) is some(place)
      and result.receiver
        == before.receiver[..place]
          + stretch.walked(placement.is_reversed)
          + before.receiver[place..]
  }

  at = placement.position_in(before.receiver) else panic("that place isn't on the receiver's walk")
  moved = gathered(before.giver, stretch, placement.is_reversed)
  Walks {
    giver: before.giver.filter(address => not stretch.has(address)),
    receiver: before.receiver[..at] + moved + before.receiver[at..],
  }
}

// Earlier moves may have left the stretch scattered through the giver's walk.
fn gathered(giver: [Address], stretch: Stretch, is_reversed: Bool) -> List<Address> {
  claim is_permutation(result, giver.filter(address => stretch.has(address)))
  claim if has_each_once(giver, stretch) { result == stretch.walked(is_reversed) }

  var moved = giver.filter(address => stretch.has(address))
  moved.sort_by(address => if is_reversed { -address.number } else { address.number })
  spec whole = stretch.walked(is_reversed)
  prove if has_each_once(giver, stretch) { moved == whole } by {
    prove every address: Address { whole.count_of(address) == Int(stretch.has(address)) } by {
      town.once_if_distinct(whole, address)
    }

    prove every address: Address { moved.count_of(address) == Int(stretch.has(address)) }
    permutation_sorted(moved, whole, (a, b) => if is_reversed {
      a.number > b.number
    } else {
      a.number < b.number
    })
  }

  moved
}

// The shortest walk of all that the receiver could choose. A tie goes to a place that splits no
// street, then to one that splits no leg, and then to the earliest place and the rising numbers.
pub fn quickest_placement(before: Walks, stretch: Stretch) -> Placement {
  own = before.receiver
  (rising, falling) =
    (gathered(before.giver, stretch, false), gathered(before.giver, stretch, true))
  var choices = List<(Int, Bool)>()
  for at in 0..=own.size { choices.extend([(at, false), (at, true)]) }

  // The stretch itself is as long either way, so only the detour to it differs.
  (position, is_reversed) = choices.min_by(((at, is_falling)) => {
    splits_street = 0 < at < own.size and own[at - 1].street == own[at].street
    splits_leg = splits_street and walk.are_neighbors(own[at - 1], own[at])
    (walk.detour(own, at, if is_falling { falling } else { rising }), splits_street, splits_leg)
  }) else panic("every walk has a start")

  Placement { after: own.get(position - 1), is_reversed }
}

// A tie goes to the rising numbers.
pub fn quickest_after(before: Walks, stretch: Stretch, after: Address?) -> Placement {
  rising = Placement { after, is_reversed: false }
  falling = Placement { after, is_reversed: true }
  if meters_with(before, stretch, falling) < meters_with(before, stretch, rising) {
    falling
  } else {
    rising
  }
}

pub fn meters_with(before: Walks, stretch: Stretch, placement: Placement) -> Int {
  walk.meters(hand_over(before, stretch, placement).receiver)
}
