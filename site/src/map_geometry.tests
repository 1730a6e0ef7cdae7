import ../../share/helpers { every_number }

// The corners of a house, which the map draws 12 deep, and turns with its street.
fn corners(address: Address) -> List<Point> {
  (angle, half) = (slope(address.street).to_radians(), door_width(address) / 2.0)
  [(-half, -6.0), (half, -6.0), (half, 6.0), (-half, 6.0)].map(((along, across)) => {
    door_point(address)
      .moved(along * angle.cos() - across * angle.sin(), along * angle.sin() + across * angle.cos())
  })
}

// Whether all of `other` is outside one of this house's walls.
fn is_beyond_a_wall(house: [Point], other: [Point]) -> Bool {
  [0, 1, 2, 3].any(i => {
    (from, to) = (house[i], house[(i + 1) % 4])
    other.all(it => (to.x - from.x) * (it.y - from.y) < (to.y - from.y) * (it.x - from.x))
  })
}

test "no house hides another, even once every street has all its new houses" {
  addresses = every_number()
  houses = addresses.map(it => corners(it))
  var hidden = List<Text>()
  for i, house in houses {
    for j, other in houses[..i] {
      if not is_beyond_a_wall(house, other) and not is_beyond_a_wall(other, house) {
        hidden.push("{addresses[i].title()} and {addresses[j].title()}")
      }
    }
  }

  expect houses.size == 286 + 26 * 12 and hidden.join(", ") == ""
}
