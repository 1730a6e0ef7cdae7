import ./helpers { door, doors }

expect Street.russet.new_numbers().title() == "17–28 Russet Row"
expect Street.corn.new_numbers().title() == "1–12 Corn Alley"
expect doors(:mill, 3, 5).addresses() == [door(:mill, 3), door(:mill, 4), door(:mill, 5)]
expect doors(:mill, 3, 5).walked(true) == [door(:mill, 5), door(:mill, 4), door(:mill, 3)]
expect doors(:mill, 3, 5).title() == "3–5 Mill Lane"
expect doors(:mill, 3, 3).title() == "3 Mill Lane"

test "two stretches overlap just when they share a door" {
  (first, size) = (each(1..=8), each(1..=5))
  (fixed, other) = (doors(:mill, 4, 6), doors(each(:mill, :quay), first, first + size - 1))
  expect fixed.overlaps(other) == other.addresses().any(address => fixed.addresses().has(address))
}

test "no two streets have the same code on their labels" {
  expect Set.of(Street.all.map(street => Text(street.code))).size == Street.all.size
}
