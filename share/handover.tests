import ./helpers { door, doors, orchards_and_riverside }
import ./round { Round }
import ./town { Street }

fn leg_titles(addresses: [Address]) -> List<Text> { walk.legs(addresses).map(leg => leg.title()) }

test "a stretch goes after the chosen address, in the chosen direction" {
  placement = Placement { after: door(:bridge, 6), is_reversed: true }
  after = hand_over(orchards_and_riverside(), doors(:mill, 4, 9), placement)
  expect leg_titles(after.giver)[6..] == ["1–3 Mill Lane", "10–12 Mill Lane"]
  expect leg_titles(after.receiver)[..3]
    == ["1–6 Bridge Street", "9–4 Mill Lane", "7–14 Bridge Street"]
}

test "a stretch can come first or last" {
  (before, stretch) = (orchards_and_riverside(), doors(:mill, 1, 2))
  first = hand_over(before, stretch, Placement { after: none, is_reversed: false })
  expect leg_titles(first.receiver)[..2] == ["1–2 Mill Lane", "1–14 Bridge Street"]
  last = hand_over(before, stretch, Placement { after: door(:quay, 12), is_reversed: false })
  expect leg_titles(last.receiver)[4..] == ["1–12 Quay Street", "1–2 Mill Lane"]
}

test "the quickest place for Mill Lane is where it meets Bridge Street" {
  (own, mill_lane) = (walk.opening_walk(:riverside), doors(:mill, 1, 12).addresses())
  placement = quickest_placement(own, mill_lane)
  expect placement.after == door(:bridge, 14)
  expect meters_with(own, mill_lane, placement) == walk.meters(own) + 2 * 420
}

test "the quickest place for new houses can be partway along their street" {
  expect quickest_placement(walk.opening_walk(:riverside), doors(:quay, 13, 24).addresses())
    == Placement { after: door(:quay, 6), is_reversed: true }
}

test "a stretch is walked backward where that's quicker" {
  (own, mill_lane) = ([door(:bridge, 14), door(:kiln, 1)], doors(:mill, 1, 12).addresses())
  expect quickest_after(own, mill_lane, door(:bridge, 14)).is_reversed
  expect not quickest_after(own, mill_lane, door(:kiln, 1)).is_reversed
}

expect Placement { after: door(:mill, 1), is_reversed: false }.position_in([door(:mill, 2)]) is none

// ## Every place that could be chosen

// This walks the whole round for each of them. Ties go as NOTES.md says.
fn quickest_by_trying(own: [Address], added: [Address]) -> Placement {
  var tried = List<((Int, Bool, Bool), Placement)>()
  for at in 0..=own.size {
    splits_street = 0 < at < own.size and own[at - 1].street == own[at].street
    splits_run = splits_street and (own[at - 1].number - own[at].number).abs() == 1
    for is_reversed in [false, true] {
      placement = Placement { after: own.get(at - 1), is_reversed }
      walked: List<Address> = if is_reversed { added.reversed() } else { added }
      meters = walk.meters(own[..at] + walked + own[at..])
      tried.push(((meters, splits_street, splits_run), placement))
    }
  }

  tried.min_by(it => it.0)?.1 else never
}

test "no place is quicker for any street's houses, on any round as it began" {
  (street, receiver) = (each(Street.all), walk.opening_walk(each(Round.all)))
  for stretch in [street.new_numbers(), doors(street, 1, max(1, street.doors))] {
    joining = stretch.addresses().filter(it => not receiver.has(it))
    expect quickest_placement(receiver, joining) == quickest_by_trying(receiver, joining)
  }
}

// These streets meet, so that places often tie.
type Corner = quay | water | ferry | bridge
data Part { corner: Corner, one_end: u8, other_end: u8, at: u8, is_reversed: Bool }
type Parts = List<Part> where it.size <= 6

fn Part.stretch(self) -> Stretch {
  street = Street.from_name(@corner.name) else never
  [a, b] = [@one_end, @other_end].map(it => Int(it) % (street.doors + 12) + 1) else never
  doors(street, min(a, b), max(a, b))
}

test "no place is quicker, however earlier moves have cut the walk up" (
  earlier: Parts,
  last: Part,
) {
  var receiver = List<Address>()
  for part in earlier {
    at = Int(part.at) % (receiver.size + 1)
    added = part.stretch().walked(part.is_reversed).filter(it => not receiver.has(it))
    receiver = receiver[..at] + added + receiver[at..]
  }

  joining = last.stretch().addresses().filter(it => not receiver.has(it))
  expect quickest_placement(receiver, joining) == quickest_by_trying(receiver, joining)
}
