// What a move would do to its rounds, which is all that its figures draw.
import ../../share/handover { MoveRounds, Placement, RoundState, Walks }
import ../../share/round { Round }
import ../../share/town { Address, Stretch }
import ../../share/walk { Walk }
import ../../src/proposals { Choices, Receiver }
import ../../src/requests { Sheet }

// Until the receiving carrier has chosen a place, `placement` is the quickest one.
pub data Effect {
  giver: RoundChange?,  // New houses have none.
  receiver: RoundChange,
  stretch: Stretch,
  doors: List<Address>,  // those that the receiver gains, in rising order
  placement: Placement,
  is_place_chosen: Bool,
}

pub data RoundChange { round: Round, shelves: Int, before: Walk, after: Walk }

fn RoundChange.new(found: RoundState, after: Walk) -> RoundChange {
  RoundChange { round: found.round, shelves: found.shelves, before: found.walk, after }
}

// The rounds that it changes, in the order that they're drawn.
pub fn Effect.rounds(self) -> List<RoundChange> {
  if @giver is some(giver) { [giver, @receiver] } else { [@receiver] }
}

pub data FigureNumbers { time: Int, frame_before: Int, frame_after: Int }

// The map is Fig. 1. Then comes each round's walking time, and then each round's frame, before and
// after. So a handover has seven figures, and new houses have four.
pub fn Effect.figures_of(self, change: RoundChange) -> FigureNumbers {
  givers = Int(@giver is not none)
  position = if change.round == @receiver.round { givers } else { 0 }
  frame_before = 3 + givers + 2 * position
  FigureNumbers { time: 2 + position, frame_before, frame_after: frame_before + 1 }
}

fn Effect.new(before: MoveRounds, stretch: Stretch, chosen: Placement?) -> Effect {
  own = before.receiver.walk
  doors = before.giver.map(it => handover.gathered(it.walk, stretch)) else stretch.addresses()
  placement = chosen else handover.quickest_placement(own, doors)
  (giver, longer): (RoundChange?, Walk) = if before.giver is some(found) {
    after = handover.hand_over(Walks { giver: found.walk, receiver: own }, stretch, placement)
    (RoundChange(found, after.giver), after.receiver)
  } else {
    (none, handover.with_doors(own, doors, placement))
  }

  receiver = RoundChange(before.receiver, longer)
  Effect { giver, receiver, stretch, doors, placement, is_place_chosen: chosen is not none }
}

// A saved request's. `trial` is a place that the receiving carrier is looking at, and hasn't agreed
// to.
pub fn effect_of(sheet: Sheet, trial: Placement? = none) -> Effect? {
  (summary, before) = (sheet.summary, try sheet.before)

  // Another move may have taken that place away while they looked.
  is_trying = summary.task == :sign(:agree) and trial?.position_in(before.receiver.walk) is not none
  Effect(before, summary.proposal.stretch, if is_trying { trial } else { sheet.placement })
}

// What a form draws for a request that isn't saved. It has no chosen place yet.
pub fn effect_if_asked(choices: Choices, stretch: Stretch, receiver: Receiver) -> Effect {
  Effect(MoveRounds { giver: choices.giver, receiver: receiver.before }, stretch, none)
}

pub fn added_minutes(before: [Address], after: [Address]) -> Int {
  walk.timing(after).total() - walk.timing(before).total()
}
