// Choosing who takes a stretch, by what it would cost each of them.
import ../../share/frame
import ../../share/handover { Walks }
import ../../share/round { Round }
import ../../share/town { Stretch }
import ../../src/proposals { Choices, Receiver }
import ./effect { Effect, added_minutes }
import ./title_block { SideName }
import ./words

pub fn preview(choices: Choices, stretch: Stretch, receiver: Receiver) -> Effect {
  before = Walks { giver: choices.walk, receiver: receiver.walk }
  Effect(choices.from, receiver.side.round, stretch, before, none)
}

// `spare_slots` is negative if the frame would be too full.
data Cost { minutes: Int, spare_slots: Int }

fn cost(choices: Choices, stretch: Stretch, receiver: Receiver) -> Cost {
  after = preview(choices, stretch, receiver).after.receiver
  Cost {
    minutes: added_minutes(receiver.walk, after),
    spare_slots: frame.capacity(receiver.side.round) - after.size,
  }
}

// The suggestion is the round with room that the stretch would slow down least.
pub fn chosen_or_suggested(choices: Choices, stretch: Stretch?, chosen: Round?) -> Receiver? {
  moving = try stretch
  choices.receivers.filter(it => it.can_receive).min_by(it => {
    Cost { minutes, spare_slots } = cost(choices, moving, it)
    (it.side.round != chosen, spare_slots < 0, minutes)
  })
}

pub view ReceiverPicker(choices: Choices, stretch: Stretch, chosen: Round?, on.choose: Round) {
  <fieldset>
    <legend class="sr-only">"Who takes them"</legend>
    for receiver in choices.receivers key receiver.side.round {
      if not receiver.can_receive { continue }
      round = receiver.side.round
      Cost { minutes, spare_slots } = cost(choices, stretch, receiver)
      <label class="receiver">
        <input
          type="radio"
          name="to"
          value={round.name}
          checked={chosen == round}
          on.change={on.choose(round)}
        />
        <span class="who">
          <SideName side={receiver.side}/>
          <small class.danger={spare_slots < 0}>
            "{spare_slots.abs().with_noun("slot", "slots")} {if spare_slots < 0 { "short" } else { "to spare" }}"
          </small>
        </span>
        <b>{words.change(minutes)}</b>
      </label>
    }
    if chosen is none {
      <p class="alert warning">"No other round has a carrier yet. Ask your supervisor."</p>
    }
  </fieldset>
}
