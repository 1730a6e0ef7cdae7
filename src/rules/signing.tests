import ../helpers/breaking { at, everyone, saving, signed_houses, signed_next }
import ../helpers/samples { mill_lane, proposal_for, signed_move }

test "nobody signs their own request or signs twice, even after a promotion" {
  (was, name) = (signed_move(2), each("priya", "tom", "lena"))
  expect saving(name, was, was.approved(name, at), role: :supervisor).contains("their own request")
}

test "only the person whose turn it is signs or sends back, and in their own name" {
  (count, name) = (each(0..3), each(everyone))
  (was, is_due) = (signed_move(count), name == ["tom", "lena", "sam"][count])
  expect (saving(name, was, signed_next(was, name)) == "") == is_due
  expect (saving(name, was, was.sent_back(name, at, "No")) == "") == is_due
  expect saving(name, was, signed_next(was, "someone else")).contains("out of turn")
}

test "a signature can't be skipped, and the chosen place can't be changed under one" {
  expect saving("sam", signed_move(1), signed_move(3)).contains("out of turn")
  expect saving("priya", none, signed_move(1)) != ""
  elsewhere = Move {
    ..signed_move(2),
    placement: handover.Placement { after: none, is_reversed: false },
  }

  expect saving("lena", signed_move(1), elsewhere).contains("out of turn")
}

test "only the receiving carrier may sign while the frame has no room" {
  (count, size) = (each(0..3), each(14, 15))
  proposal = proposal_for(:russet, 1, size)
  (was, name) = (Move { ..signed_move(count), proposal }, ["tom", "lena", "sam"][count])
  broken = saving(name, was, signed_next(was, name))
  expect if count == 0 or size == 14 { broken == "" } else { broken.contains("no room") }
}

test "a request isn't sent back without a reason" {
  expect saving("tom", signed_move(0), Move { ..signed_move(0), status: :sent_back })
    .contains("sends back")
  expect saving("tom", signed_move(0), signed_move(0).sent_back("tom", at, "\u{ad}"))
    .contains("sends back")
}

test "only the giving carrier or a supervisor withdraws a request" {
  (was, name) = (signed_move(1), each(everyone))
  expect (saving(name, was, was.withdrawn(name, at)) == "") == (name == "priya" or name == "sam")
}

test "only an admin or a supervisor withdraws a request for new houses" {
  (was, name) = (signed_houses(1), each(everyone))
  expect (saving(name, was, was.withdrawn(name, at)) == "") == (name == "admin" or name == "sam")
}

test "changing the addresses or the date clears all signatures" {
  changed = Move { ..signed_move(2), proposal: each(mill_lane(first: 2), mill_lane(day: 16)) }
  expect saving("priya", signed_move(2), changed).contains("clears all signatures")
}

test "nobody clears the signatures for no reason, or keeps them on a request that's sent back" {
  (was, name) = (signed_move(2), each(everyone))
  expect saving(name, was, Move { ..was, signatures: [], placement: none }).contains("are cleared")

  for kept in [was.withdrawn("priya", at), was.revised(at, mill_lane(note: "Dog at 4"))] {
    expect saving("priya", was, Move { ..kept, signatures: [], placement: none })
      .contains("are cleared")
  }

  returned = was.sent_back("sam", at, "No")
  expect saving("sam", was, Move {
    ..returned,
    signatures: was.signatures,
    placement: was.placement,
  }).contains("are cleared")
}
