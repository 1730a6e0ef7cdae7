import ./handover { Placement, hand_over }
import ./helpers { door, doors, orchards_and_riverside }

// A real frame, in which a slot has one label or none.
fn frame_with(addresses: [Address]) -> List<Address?> {
  List.filled_by(200, slot => if slot < addresses.size { some(addresses[slot]) } else { none })
}

// Does as the instructions say, one label at a time.
fn expect_instructions_work(before: Walks, after: Walks) {
  var frames = [frame_with(before.giver), frame_with(before.receiver)]
  for instruction in instructions(before, after) {
    (source, target) = match instruction.operation {
      :open_gap => (1, 1)
      :carry_over => (0, 1)
      :close_gap => (0, 0)
    }

    for label in instruction.labels {
      expect frames[source][label.from] == label.address and frames[target][label.to] is none
      frames[source][label.from] = none
      frames[target][label.to] = label.address
    }
  }

  expect frames == [frame_with(after.giver), frame_with(after.receiver)]
}

data Pick { door: u8, size: u8, place: u8, is_reversed: Bool, is_handed_back: Bool }

// Earlier moves split streets up, so that a later stretch may be scattered through a frame.
test "following the instructions leaves both frames in the new walking order" (picks: [Pick; 6]) {
  var walks = orchards_and_riverside()
  for pick in picks {
    if pick.is_handed_back {
      walks = Walks { giver: walks.receiver, receiver: walks.giver }
    }

    if walks.giver.is_empty() { continue }
    Address { street, number } = copy walks.giver[Int(pick.door) % walks.giver.size]
    stretch = doors(street, number, min(number + Int(pick.size), street.doors))
    placement = Placement {
      after: walks.receiver.get(Int(pick.place)),
      is_reversed: pick.is_reversed,
    }

    after = hand_over(walks, stretch, placement)
    expect_instructions_work(walks, after)
    walks = after
  }
}

test "a stretch that's in two parts of the frame is gathered into one" {
  before = Walks {
    giver: [door(:mill, 2), door(:kiln, 1), door(:mill, 1), door(:kiln, 2)],
    receiver: [door(:quay, 1)],
  }

  expect_instructions_work(before, hand_over(before, doors(:mill, 1, 2), Placement {
    after: none,
    is_reversed: false,
  }))
}

test "nothing shifts if the stretch goes from one frame's end to the other's" {
  before = orchards_and_riverside()
  after = hand_over(before, doors(:mill, 12, 12), Placement {
    after: door(:quay, 12),
    is_reversed: false,
  })

  label = LabelMove { address: door(:mill, 12), from: 91, to: 58 }
  expect instructions(before, after) == [Instruction { operation: :carry_over, labels: [label] }]
}

test "new houses' labels are written into the gap that's opened for them" {
  (before, houses) = (walk.opening_walk(:riverside), doors(:water, 3, each(3, 12)))
  placement = Placement { after: before.get(each(-1, 20, 57)), is_reversed: each(true, false) }
  after = handover.with_doors(before, houses.addresses(), placement)
  HouseInstructions { opening, written } = instructions_for_houses(houses, before, after)
  var slots = frame_with(before)
  for label in opening {
    expect slots[label.from] == label.address and slots[label.to] is none
    slots.swap(label.from, label.to)
  }

  for label in written {
    expect slots[label.slot] is none
    slots[label.slot] = label.address
  }

  expect slots == frame_with(after)
}
