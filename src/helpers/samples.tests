// Dates, proposals and requests to test with. None of these needs a server.
import time { Date }
import ../../share/handover { Placement }
import ../../share/helpers { door, doors }
import ../../share/proposal { Proposal }
import ../../share/town { Street }
import ../move { Move }

// Scenes start on March 1.
pub fn march(day: Int) -> Date { Date.of(2027, 3, day) else panic("March has no such day") }

// It starts on that `day` of March.
pub fn proposal_for(
  street: Street,
  first: Int,
  last: Int,
  day: Int = 15,
  note: Str = "",
) -> Proposal {
  Proposal { stretch: doors(street, first, last), starts_on: march(day), note }
}

// The usual stretch to hand over. It's Priya's, and fits Tom's frame.
pub fn mill_lane(first: Int = 1, last: Int = 12, day: Int = 15, note: Str = "") -> Proposal {
  proposal_for(:mill, first, last, day: day, note: note)
}

// The usual new houses. They start a week before Mill Lane.
pub fn water_lane(day: Int = 8, note: Str = "") -> Proposal {
  proposal_for(:water, 1, 8, day: day, note: note)
}

pub const at_the_start = Placement { after: none, is_reversed: false }

pub fn after_bridge_street() -> Placement {
  Placement { after: door(:bridge, 14), is_reversed: true }
}

// Priya's request to hand Mill Lane to Tom, with its first few signatures.
pub fn signed_move(signatures: Int) -> Move {
  at = march(1).start_of_day()
  var move = Move("priya", at, :orchards, :riverside, mill_lane())
  if signatures >= 1 { move = move.agreed("tom", at, after_bridge_street()) }
  if signatures >= 2 { move = move.confirmed("lena", at) }
  if signatures >= 3 { move = move.approved("sam", at) }
  move
}

// Each of these shows as nothing, and isn't white space.
pub const invisible_texts: List<Text> = [
  "\u{ad}",
  "\u{7f}",
  "\u{2060} \u{200e}",
  "\u{3164}",
  "\u{2800}",
  "\u{fe0f}",
]
