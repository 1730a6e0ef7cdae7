import ../share/town { door, doors }

// Scenes start on March 1.
pub fn march(day: Int) -> Date { Date.of(2027, 3, day) else panic("March has no such day") }

pub fn mill_lane(first: Int = 1, last: Int = 12, day: Int = 15) -> Proposal {
  Proposal { stretch: doors(:mill, first, last), starts_on: march(day), note: "" }
}

pub fn after_bridge_street() -> Placement {
  Placement { after: door(:bridge, 14), is_reversed: true }
}

// Priya's request to hand Mill Lane to Tom, with its first few signatures.
pub fn signed_move(signatures: Int) -> Move {
  at = march(1).start_of_day()
  var move = Move("priya", at, :orchards, :riverside, mill_lane())
  if signatures >= 1 { move = move.agreed("tom", at, after_bridge_street()) }
  if signatures >= 2 { move = move.confirmed("lena", at) }
  if signatures >= 3 { move = move.approved("sam", at) }
  move
}

test "the turn passes from the receiving carrier to the sorting lead to the supervisor" {
  turns: List<Step?> = [:agree, :confirm, :approve, none]
  expect [0, 1, 2, 3].map(count => signed_move(count).turn()) == turns
}

test "changing the addresses or the date clears the signatures and the chosen place" {
  changed = each(mill_lane(first: 2), mill_lane(last: 11), mill_lane(day: 16))
  revised = signed_move(2).revised(Moment.epoch(), changed)
  expect revised.signatures.is_empty() and revised.placement is none and revised.turn() == :agree
}

test "changing only the note keeps the signatures, and changing nothing records nothing" {
  signed = signed_move(2)
  expect signed.revised(Moment.epoch(), Proposal { ..mill_lane(), note: "Dog at 4" }).signatures
    == signed.signatures
  expect signed.revised(Moment.epoch(), mill_lane()) == signed
}

test "a request that was sent back starts over, even if it's sent again unchanged" {
  returned = signed_move(2).sent_back("sam", Moment.epoch(), "Not yet")
  expect returned.turn() is none
  expect returned.revised(Moment.epoch(), mill_lane()).turn() == :agree
}

test "a move is unfinished until it's withdrawn, or it's approved and has started" {
  expect signed_move(3).is_unfinished(march(14)) and not signed_move(3).is_unfinished(march(15))
  expect signed_move(2).is_unfinished(march(31))
  expect signed_move(1).sent_back("lena", Moment.epoch(), "No").is_unfinished(march(31))
  expect not signed_move(2).withdrawn("priya", Moment.epoch()).is_unfinished(march(1))
}
