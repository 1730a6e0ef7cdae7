import ./helpers { door, every_number }

fn way(from: Address, to: Address) -> Way { shortest_way(spot_of(from), spot_of(to)) }

test "doors that face each other are at the same spot, and pairs are evenly spaced" {
  expect way(door(:mill, 1), door(:mill, 2)).meters == 0
  expect way(door(:mill, 12), door(:mill, 1)).meters == 5 * 70
}

test "new houses are numbered back from the far end, or from the start of an empty street" {
  expect [16, 17, 18, 19, 28].map(number => spot_of(door(:russet, number)).meters)
    == [560, 440, 440, 390, 190]
  expect [1, 2, 3, 12].map(number => spot_of(door(:water, number)).meters) == [120, 120, 170, 370]
  expect every_number().all(it => 0 < spot_of(it).meters < it.street.meters)
}

test "a way between two streets leaves and enters by their nearer ends" {
  expect way(door(:bridge, 14), door(:mill, 12)) == Way { meters: 80 + 70, junctions: [:c4] }
  expect way(door(:mill, 11), door(:high, 1))
    == Way { meters: 70 + 640 + 80, junctions: [:c4, :c3] }
}

test "every door can be reached, and no detour is a short cut" (i: u16, j: u16) {
  all = every_number()
  (from, to) = (spot_of(all[Int(i) % all.size]), spot_of(all[Int(j) % all.size]))
  meters = shortest_way(from, to).meters
  expect meters < 5_000 and meters == shortest_way(to, from).meters
  expect meters <= shortest_way(from, office).meters + shortest_way(office, to).meters
}
