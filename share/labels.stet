// The instructions for moving the slot labels. They're in an order that never puts a label into a
// slot that still has one.
part following_labels

import ./handover { Placement, Walks }
import ./town { Address, Stretch }
import ./walk { Walk }

// In the order that they're done: the receiver's labels shift along to open a gap, the stretch's
// labels are carried over, and the giver's shift back to close the gap that's left.
pub type Operation = open_gap | carry_over | close_gap

// `from` and `to` are slots.
pub data LabelMove { address: Address, from: Int, to: Int }

pub data Instruction { key operation: Operation, labels: List<LabelMove> }

// An operation that has no labels to move is left out.
pub fn instructions(before: Walks, after: Walks) -> List<Instruction> {
  // Following them one label at a time leaves both frames right.
  claim if is_handover(before, after) {
    do_steps_work(before, after, result.flat_map(it => steps_of(it.operation, it.labels)))
  }

  all = [
    Instruction {
      operation: :open_gap,
      labels: shifted(before.receiver, after.receiver).reversed(),
    },
    Instruction { operation: :carry_over, labels: common_labels(before.giver, after.receiver) },
    Instruction { operation: :close_gap, labels: shifted(before.giver, after.giver) },
  ]

  prove if is_handover(before, after) {
    do_steps_work(before, after, all.flat_map(it => steps_of(it.operation, it.labels)))
  } by {
    issued_steps_work(before, after, all[0].labels, all[1].labels, all[2].labels)
  }

  proof filter_flat_map(
    all,
    instruction => not instruction.labels.is_empty(),
    it => steps_of(it.operation, it.labels),
  )
  all.filter(instruction => not instruction.labels.is_empty())
}

pub data NewLabel { address: Address, slot: Int }

// First the frame's own labels shift along to open a gap, and then the new ones are written.
pub data HouseInstructions { opening: List<LabelMove>, written: List<NewLabel> }

// `before` and `after` are the walks of the round that gains the houses.
pub fn instructions_for_houses(houses: Stretch, before: Walk, after: Walk) -> HouseInstructions {
  // Following them one label at a time leaves the frame right, with no new label left over.
  claim if is_handover(with_pile(houses, before), pile_used(after)) {
    do_steps_work(
      with_pile(houses, before),
      pile_used(after),
      steps_of(:open_gap, result.opening) + steps_from_pile(houses, result.written),
    )
  }

  opening = shifted(before, after).reversed()
  placed = common_labels(houses.addresses(), after)
  written = placed.map(it => NewLabel { address: it.address, slot: it.to })
  prove steps_from_pile(houses, written) == steps_of(:carry_over, placed)
  proof if is_handover(with_pile(houses, before), pile_used(after)) {
    issued_steps_work(with_pile(houses, before), pile_used(after), opening, placed, [])
  }

  HouseInstructions { opening, written }
}

fn shifted(before: [Address], after: [Address]) -> List<LabelMove> {
  common_labels(before, after).filter(label => label.from != label.to)
}

// The labels that both frames have, in the order of `target`.
fn common_labels(source: [Address], target: [Address]) -> List<LabelMove> {
  // Each label is taken from the slot that it's in, and put in the one where it belongs.
  claim every label in result {
    source.get(label.from) == label.address and target.get(label.to) == label.address
  }

  // None is left out, and none comes twice.
  claim every to, address in target {
    if source.has(address) {
      any label in result { label.to == to }
    }
  }

  claim result.strictly_sorted((a, b) => a.to < b.to)

  var labels = List<LabelMove>()
  for to, address in target {
    if source.find(address) is some(from) { labels.push(LabelMove { address, from, to }) }
  }

  labels
}
