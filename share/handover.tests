import ./town { door, doors }

pub fn orchards_and_riverside() -> Walks {
  Walks { giver: walk.opening_walk(:orchards), receiver: walk.opening_walk(:riverside) }
}

fn leg_titles(addresses: [Address]) -> List<Text> { walk.legs(addresses).map(leg => leg.title()) }

test "a stretch goes after the chosen address, in the chosen direction" {
  placement = Placement { after: door(:bridge, 6), is_reversed: true }
  after = hand_over(orchards_and_riverside(), doors(:mill, 4, 9), placement)
  expect leg_titles(after.giver)[6..] == ["1–3 Mill Lane", "10–12 Mill Lane"]
  expect leg_titles(after.receiver)[..3]
    == ["1–6 Bridge Street", "9–4 Mill Lane", "7–14 Bridge Street"]
}

test "a stretch can come first or last" {
  (before, stretch) = (orchards_and_riverside(), doors(:mill, 1, 2))
  first = hand_over(before, stretch, Placement { after: none, is_reversed: false })
  expect leg_titles(first.receiver)[..2] == ["1–2 Mill Lane", "1–14 Bridge Street"]
  last = hand_over(before, stretch, Placement { after: door(:quay, 12), is_reversed: false })
  expect leg_titles(last.receiver)[4..] == ["1–12 Quay Street", "1–2 Mill Lane"]
}

test "the quickest place for Mill Lane is where it meets Bridge Street" {
  (before, stretch) = (orchards_and_riverside(), doors(:mill, 1, 12))
  placement = quickest_placement(before, stretch)
  expect placement.after == door(:bridge, 14)
  expect meters_with(before, stretch, placement) == walk.meters(before.receiver) + 2 * 420
}

test "the quickest place for new houses can be partway along their street" {
  stretch = doors(:quay, 13, 24)
  before = Walks { giver: stretch.addresses(), receiver: walk.opening_walk(:riverside) }
  expect quickest_placement(before, stretch)
    == Placement { after: door(:quay, 6), is_reversed: true }
}

test "a stretch is walked backward where that's quicker" {
  before = Walks {
    giver: doors(:mill, 1, 12).addresses(),
    receiver: [door(:bridge, 14), door(:kiln, 1)],
  }

  expect quickest_after(before, doors(:mill, 1, 12), door(:bridge, 14)).is_reversed
  expect not quickest_after(before, doors(:mill, 1, 12), door(:kiln, 1)).is_reversed
}

expect Placement { after: door(:mill, 1), is_reversed: false }.position_in([door(:mill, 2)]) is none
