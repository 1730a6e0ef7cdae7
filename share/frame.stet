// A sorting frame has one slot for each address. They're in walking order from the top left, with
// no gaps, so an address's slot is its position in the walk.

pub const slots_per_shelf = 12
pub const most_shelves = 10

pub fn capacity(shelves: Int) -> Int { shelves * slots_per_shelf }

pub fn shelf_name(shelf: Int) -> Text { "{Char(u8('A' + shelf))}" }

pub fn slot_name(slot: Int) -> Text {
  "{shelf_name(slot / slots_per_shelf)}{slot % slots_per_shelf + 1}"
}

// Names `count` slots in a row, as in "B3–C2".
pub fn span_name(first: Int, count: Int) -> Text {
  if count == 1 { slot_name(first) } else { "{slot_name(first)}–{slot_name(first + count - 1)}" }
}

// Names any slots, which are in rising order, as in "A1–A3, B5".
pub fn slots_name(slots: [Int]) -> Text {
  var spans = List<Text>(), count = 0
  for i, slot in slots {
    count += 1
    if slots.get(i + 1) != slot + 1 {
      spans.push(span_name(slot - count + 1, count))
      count = 0
    }
  }

  spans.join(", ")
}

expect slots_name([0, 1, 2, 16]) == "A1–A3, B5"
expect [0, 11, 12, 95].map(slot => slot_name(slot)) == ["A1", "A12", "B1", "H12"]
expect span_name(14, 12) == "B3–C2" and span_name(14, 1) == "B3"
