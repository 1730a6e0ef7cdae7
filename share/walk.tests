import ./helpers { door, doors }
import ./town

test "the opening walks have each address once" {
  everything = Round.all.flat_map(round => opening_walk(round))
  expect town.original_addresses.all(address => everything.count(it => it == address) == 1)
}

test "Riverside is one loop of 58 houses" {
  riverside = opening_walk(:riverside)
  expect meters(riverside) == 640 + 630 + 400 + 560 + 700 + 490
  expect timing(riverside) == Timing { on_foot: 43, at_doors: 73 }
}

test "a close is walked in as far as its last door, and out again" {
  expect meters(opening_walk(:orchards)) == 480 + 680 + 510 + 2 * 400 + 630 + 560 + 630 + 490 + 640
}

test "only the round with the new housing starts over the target" {
  round = each(Round.all)
  expect (timing(opening_walk(round)).total() > target_minutes) == (round is :orchards)
}

test "a new house takes 80 seconds, even among shops" {
  stretch = each(doors(:high, 17, 22), doors(:water, 1, 6), doors(:russet, 17, 22))
  expect timing(stretch.addresses()).at_doors == 8
  expect timing(doors(:high, 11, 16).addresses()).at_doors == 12
}

expect timing([]).total() == 0 and legs([]).is_empty()

test "a leg ends at a gap in the numbers, or at another street" {
  walk =
    doors(:mill, 1, 3).addresses() + doors(:mill, 7, 9).addresses().reversed() + [door(:quay, 6)]
  expect legs(walk).map(leg => "{leg.at}: {leg.title()} ({leg.size()})")
    == ["0: 1–3 Mill Lane (3)", "3: 9–7 Mill Lane (3)", "6: 6 Quay Street (1)"]
}
