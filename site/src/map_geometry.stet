// Where things are on the town's map.
import ../../share/paths { Spot }
import ../../share/town { Address, Junction, Street }
import ./figure { Point, point }

// How far a house stands from the middle of its street.
const setback = 17.0
const second_row_setback = 32.0

pub fn junction_point(junction: Junction) -> Point { point(junction.x, junction.y) }

// From the street's start to its end.
fn span(street: Street) -> Point {
  point(street.end.x - street.start.x, street.end.y - street.start.y)
}

pub fn spot_point(spot: Spot) -> Point {
  Point { x, y } = span(spot.street)
  true_share = F64(spot.meters) / F64(spot.street.meters)

  // Houses are drawn a little toward the middle of their street, so that none collide at a corner.
  share = if spot.meters == 0 { 0.0 } else { 0.08 + 0.84 * true_share }
  junction_point(spot.street.start).moved(x * share, y * share)
}

// New houses stand behind the original ones, if the street has any.
fn setback_of(address: Address) -> F64 {
  if address.is_new() and address.street.doors > 0 { second_row_setback } else { setback }
}

// New houses are closer together, so they're drawn narrower.
pub fn door_width(address: Address) -> F64 {
  if address.is_new() { 10.0 } else { 13.0 }
}

pub fn door_point(address: Address) -> Point { beside_street(address, setback_of(address)) }

// Odd numbers are on the left, going up the street.
fn beside_street(address: Address, distance: F64) -> Point {
  Point { x, y } = span(address.street)
  scale = (if address.number % 2 == 1 { distance } else { -distance }) / (x * x + y * y).sqrt()
  spot_point(paths.spot_of(address)).moved(y * scale, -x * scale)
}

// The street's slope in degrees, turned so that its name is never upside down.
pub fn slope(street: Street) -> F64 {
  Point { x, y } = span(street)
  (y / x).atan().to_degrees()
}

// The line that a carrier follows, from the office to these addresses and back.
pub fn trail(addresses: [Address]) -> List<Point> {
  spots = [paths.office] + addresses.map(it => paths.spot_of(it)) + [paths.office]
  var points = List<Point>()
  for i, spot in spots {
    if i > 0 {
      points += paths.shortest_way(spots[i - 1], spot).junctions.map(it => junction_point(it))
    }

    points.push(spot_point(spot))
  }

  points
}

// A callout's leader, from a door away from its street. With no door, it's from the office.
pub fn leader_from(address: Address?) -> List<Point> {
  office = spot_point(paths.office)
  house = address else return [office, office.moved(-38.0, 44.0)]
  [door_point(house), beside_street(house, setback_of(house) + 1.7 * setback)]
}
