// What a move would do to its rounds, which is all that its figures draw.
import ../../share/handover { Placement, Shelves, Walks }
import ../../share/round { Round }
import ../../share/town { Address, Stretch }
import ../../share/walk
import ../../src/requests { Sheet }

// If no place `is_chosen` yet, `placement` is the quickest one.
pub data Effect {
  from: Round?,  // This is none for new houses.
  to: Round,
  stretch: Stretch,
  doors: List<Address>,  // those that the receiver gains, in rising order
  placement: Placement,
  is_chosen: Bool,
  before: Walks,
  after: Walks,
  shelves: Shelves,
}

pub fn Effect.new(
  from: Round?,
  to: Round,
  stretch: Stretch,
  before: Walks,
  shelves: Shelves,
  chosen: Placement?,
) -> Effect {
  doors = handover.gathered(before.giver, stretch)
  placement = chosen else handover.quickest_placement(before.receiver, doors)
  after = handover.hand_over(before, stretch, placement)
  Effect {
    from,
    to,
    stretch,
    doors,
    placement,
    is_chosen: chosen is not none,
    before,
    after,
    shelves,
  }
}

// The number of the figure that has the receiver's frame before the move. The next has it after.
pub fn Effect.receivers_figure(self) -> Int {
  if @from is none { 3 } else { 6 }
}

// `trial` is a place that the receiving carrier is looking at, and hasn't agreed to.
pub fn effect_of(sheet: Sheet, trial: Placement? = none) -> Effect? {
  (summary, before) = (sheet.summary, try sheet.before)

  // Another move may have taken that place away while they looked.
  is_trying = summary.task == :sign(:agree) and trial?.position_in(before.receiver) is not none
  chosen = if is_trying { trial } else { sheet.placement }
  (from, to) = (summary.giver?.round, summary.receiver.round)
  Effect(from, to, summary.proposal.stretch, before, sheet.shelves, chosen)
}

pub fn added_minutes(before: [Address], after: [Address]) -> Int {
  walk.timing(after).total() - walk.timing(before).total()
}
