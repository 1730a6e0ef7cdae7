import ./helpers/samples { march, mill_lane, signed_move }

test "the turn passes from the receiving carrier to the sorting lead to the supervisor" {
  turns: List<Step?> = [:agree, :confirm, :approve, none]
  expect [0, 1, 2, 3].map(count => signed_move(count).turn()) == turns
}

test "changing the addresses or the date clears the signatures and the chosen place" {
  changed = each(mill_lane(first: 2), mill_lane(last: 11), mill_lane(day: 16))
  revised = signed_move(2).revised(Moment.epoch(), changed)
  expect revised.signatures.is_empty() and revised.placement is none and revised.turn() == :agree
}

test "changing only the note keeps the signatures, and changing nothing records nothing" {
  signed = signed_move(2)
  expect signed.revised(Moment.epoch(), mill_lane(note: "Dog at 4")).signatures == signed.signatures
  expect signed.revised(Moment.epoch(), mill_lane()) == signed
}

test "a request that was sent back starts over, even if it's sent again unchanged" {
  returned = signed_move(2).sent_back("sam", Moment.epoch(), "Not yet")
  expect returned.turn() is none
  expect returned.revised(Moment.epoch(), mill_lane()).turn() == :agree
}

test "a move is unfinished until it's withdrawn, or it's approved and has started" {
  expect signed_move(3).is_unfinished(march(14)) and not signed_move(3).is_unfinished(march(15))
  expect signed_move(2).is_unfinished(march(31))
  expect signed_move(1).sent_back("lena", Moment.epoch(), "No").is_unfinished(march(31))
  expect not signed_move(2).withdrawn("priya", Moment.epoch()).is_unfinished(march(1))
}
