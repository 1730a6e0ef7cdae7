// A sorting frame, seen from the front.
import ../../share/frame { slots_per_shelf }
import ../../share/round { Round }
import ../../share/town { Address }
import ./figure { Callout, Point, point }

const slot_width = 36
const slot_height = 36
const board = 9  // The thickness of a shelf, along which the callouts' leaders run.
const left = 26
const top = 22
const right = left + slots_per_shelf * slot_width

// What a move does to a label.
pub type Mark = stays | moving | shifted

pub data Label { address: Address, mark: Mark = :stays }

// `callouts` are the slots to point at, in rising order. Labels that don't fit are drawn below the
// frame.
pub view FrameDrawing(
  round: Round,
  shelves: Int,
  labels: [Label],
  callouts: [Int],
  description: Str,
) {
  capacity = frame.capacity(shelves)
  count = max(capacity, labels.size)
  leaders = leaders_to(callouts)
  height = max(
    F64(shelf_top(count.ceil_div(slots_per_shelf)) + 10),
    (leaders.last()?.last()?.y else 0.0) + 14.0,
  )

  <svg
    class="round-{round.number}"
    viewBox="0 0 {right + 46} {height}"
    role="img"
    aria-label={description}
  >
    <Cabinet shelves={shelves}/>
    for slot in 0..count {
      <Slot slot={slot} label={labels.get(slot)} is_outside={slot >= capacity}/>
    }
    for i, leader in leaders key i { <Callout number={i + 1} leader={leader}/> }
  </svg>
}

view Cabinet(shelves: Int) {
  bottom = shelf_top(shelves)

  <g class="cabinet">
    for x in [left + 14, right - 34] { <rect x={x} y={bottom - 4} width="20" height="11"/> }
    <rect x={left - 6} y={top - 6} width={right - left + 12} height={bottom - top + 5}/>
  </g>
  for column in 0..slots_per_shelf {
    <text class="index" x={left + column * slot_width + slot_width / 2} y="11">"{column + 1}"</text>
  }
  for shelf in 0..shelves {
    <text class="index" x="8" y={shelf_top(shelf) + 23}>{frame.shelf_name(shelf)}</text>
  }
}

view Slot(slot: Int, label: Label?, is_outside: Bool) {
  corner = corner_of(slot)

  <g
    class="slot mark-{label?.mark.name else "none"}"
    class.outside={is_outside}
    data-slot={frame.slot_name(slot)}
    transform="translate({corner.x} {corner.y})"
  >
    <rect width={slot_width} height={slot_height}/>
    if label is some(Label { address, .. }) {
      <text class="door-number" x={slot_width / 2} y="17">"{address.number}"</text>
      <text class="code" x={slot_width / 2} y="30">{address.street.code}</text>
    } else {
      <path d="M0 0l7 7h22l7-7M0 36l7-7h22l7 7M7 7v22M29 7v22"/>
    }
  </g>
}

fn shelf_top(shelf: Int) -> Int { top + shelf * (slot_height + board) }

fn corner_of(slot: Int) -> Point {
  point(left + slot % slots_per_shelf * slot_width, shelf_top(slot / slots_per_shelf))
}

// Each runs along the shelf under its slot, to a balloon that keeps clear of the one before. If
// the next needs the same shelf, it runs along the one above.
fn leaders_to(slots: [Int]) -> List<List<Point>> {
  var leaders = List<List<Point>>(), free_from = 14.0
  for i, slot in slots {
    is_above = slots.get(i + 1) is some(next) and next / slots_per_shelf == slot / slots_per_shelf
    part = corner_of(slot).moved(F64(slot_width / 2), if is_above { 0.0 } else { F64(slot_height) })
    bend = part.moved(0.0, if is_above { -3.0 } else { 3.5 })
    balloon = Point { x: F64(right + 32), y: max(bend.y - 8.0, free_from) }
    leaders.push([part, bend, Point { x: F64(right + 10), y: bend.y }, balloon])
    free_from = balloon.y + 27.0
  }

  leaders
}
