// Proves that the instructions work, by following them on two frames, one label at a time.
part of labels

spec data Slot { is_receivers: Bool, index: Int }
spec data Step { address: Address, from: Slot, to: Slot }

// The label that a slot has when both frames are in the order of these walks.
spec fn label_in(walks: Walks, slot: Slot) -> Address? {
  if slot.is_receivers { walks.receiver.get(slot.index) } else { walks.giver.get(slot.index) }
}

spec fn steps_of(operation: Operation, labels: [LabelMove]) -> [Step] {
  labels.map(label => Step {
    address: label.address,
    from: Slot { is_receivers: operation is :open_gap, index: label.from },
    to: Slot { is_receivers: operation is not :close_gap, index: label.to },
  })
}

// The label that a slot has once these steps have been taken.
spec fn label_after(before: Walks, steps: [Step], slot: Slot) -> Address? {
  last = steps.last() else return label_in(before, slot)
  if slot == last.to { return last.address }
  if slot == last.from { return none }
  label_after(before, steps[..steps.size - 1], slot)
}

// Each step finds its label where it says, and puts it in an empty slot. At the end, both frames
// are in the new walking order, with no label left over.
spec fn do_steps_work(before: Walks, after: Walks, steps: [Step]) -> Bool {
  (every done, step in steps {
    label_after(before, steps[..done], step.from) == step.address
      and label_after(before, steps[..done], step.to) is none
  }) and every slot: Slot { label_after(before, steps, slot) == label_in(after, slot) }
}

// The receiver's labels only move up its frame, the giver's only down, and the rest change frames.
spec fn is_handover(before: Walks, after: Walks) -> Bool {
  has_no_repeats(before)
    and has_no_repeats(after)
    and (every from, address in before.receiver {
      any to in from..after.receiver.size { after.receiver[to] == address }
    })
    and (every to, address in after.giver {
      any from in to..before.giver.size { before.giver[from] == address }
    })
    and (every address in before.giver { after.giver.has(address) or after.receiver.has(address) })
    and (every address in after.receiver {
      before.giver.has(address) or before.receiver.has(address)
    })
}

spec fn has_no_repeats(walks: Walks) -> Bool {
  walks.giver.all_distinct(it => it)
    and walks.receiver.all_distinct(it => it)
    and every address in walks.giver { not walks.receiver.has(address) }
}

// So the claim of `instructions` covers any move between two walks that repeat no address.
pub proof fn every_move_is_a_handover(
  before: Walks,
  stretch: Stretch,
  placement: Placement,
  after: Walks,
) {
  require (before.giver + before.receiver).all_distinct(it => it)
  require handover.hand_over(before, stretch, placement) == after
  claim is_handover(before, after)

  filter_moves_down(before.giver, stretch)
  permutation_distinct(after.giver + after.receiver, before.giver + before.receiver, it => it)
}

// ## New houses
// To reuse all of the above, the proof has the new labels start in a pile, in rising order, which
// takes the place of a giver's frame.

spec fn with_pile(houses: Stretch, receiver: Walk) -> Walks {
  Walks { giver: houses.addresses(), receiver }
}

spec fn pile_used(receiver: Walk) -> Walks { Walks { giver: [], receiver } }

spec fn steps_from_pile(houses: Stretch, written: [NewLabel]) -> [Step] {
  written.map(label => Step {
    address: label.address,
    from: Slot { is_receivers: false, index: label.address.number - houses.first },
    to: Slot { is_receivers: true, index: label.slot },
  })
}

// So the claim of `instructions_for_houses` covers any houses that aren't on the walk already.
pub proof fn every_addition_is_a_handover(
  houses: Stretch,
  before: Walk,
  placement: Placement,
  after: Walk,
) {
  require (houses.addresses() + before).all_distinct(it => it)
  require handover.with_doors(before, houses.addresses(), placement) == after
  claim is_handover(with_pile(houses, before), pile_used(after))
}

// ## Lemmas

proof fn filter_moves_down(giver: [Address], stretch: Stretch) {
  claim every to, kept in giver.filter(address => not stretch.has(address)) {
    any from in to..giver.size { giver[from] == kept }
  }

  if giver.size > 0 { filter_moves_down(giver[..giver.size - 1], stretch) }
}

proof fn issued_steps_work(
  before: Walks,
  after: Walks,
  opening: [LabelMove],
  carried: [LabelMove],
  closing: [LabelMove],
) {
  require is_handover(before, after)
  require opening == shifted(before.receiver, after.receiver).reversed()
  require carried == common_labels(before.giver, after.receiver)
  require closing == shifted(before.giver, after.giver)

  spec steps =
    steps_of(:open_gap, opening) + steps_of(:carry_over, carried) + steps_of(:close_gap, closing)
  claim do_steps_work(before, after, steps)

  prove every label in opening { label.from < label.to }
  prove every label in closing { label.from > label.to }
  prove are_right(before, after, steps)
  prove are_in_order(steps)
  prove are_complete(before, after, steps)
  steps_work(before, after, steps)
}

// Each step takes a label that has to move from its old slot to its new one.
spec fn are_right(before: Walks, after: Walks, steps: [Step]) -> Bool {
  every step in steps {
    label_in(before, step.from) == step.address
      and label_in(after, step.to) == step.address
      and label_in(after, step.from) != step.address
      and label_in(before, step.to) != step.address
  }
}

// No slot is emptied twice or filled twice, and none is filled until it has been emptied.
spec fn are_in_order(steps: [Step]) -> Bool {
  every i, a in steps {
    every j, b in steps {
      (if a.from == b.from or a.to == b.to { i == j }) and (if a.from == b.to { i < j })
    }
  }
}

// Each slot that has to change is emptied if it had a label, and filled if it needs one.
spec fn are_complete(before: Walks, after: Walks, steps: [Step]) -> Bool {
  every slot: Slot {
    if label_in(before, slot) != label_in(after, slot) {
      (label_in(before, slot) is none or any step in steps { step.from == slot })
        and (label_in(after, slot) is none or any step in steps { step.to == slot })
    }
  }
}

proof fn steps_work(before: Walks, after: Walks, steps: [Step]) {
  require are_right(before, after, steps), are_in_order(steps), are_complete(before, after, steps)
  claim do_steps_work(before, after, steps)

  prove every done, step in steps {
    label_after(before, steps[..done], step.from) == step.address
      and label_after(before, steps[..done], step.to) is none
  } by {
    part_way(before, after, steps, done, step.from)  // No earlier step has touched this slot.
    part_way(before, after, steps, done, step.to)    // If this one had a label, that has gone.
  }

  // By the end, every slot that had to change has been filled or emptied.
  prove every slot: Slot { label_after(before, steps, slot) == label_in(after, slot) } by {
    part_way(before, after, steps, steps.size, slot)
  }
}

proof fn part_way(before: Walks, after: Walks, steps: [Step], done: Int, slot: Slot) {
  require are_right(before, after, steps), are_in_order(steps), 0 <= done <= steps.size
  claim label_after(before, steps[..done], slot)
    == if any i in 0..done { steps[i].to == slot } {
      label_in(after, slot)
    } else if any i in 0..done { steps[i].from == slot } {
      none
    } else {
      label_in(before, slot)
    }

  if done > 0 { part_way(before, after, steps, done - 1, slot) }
}
