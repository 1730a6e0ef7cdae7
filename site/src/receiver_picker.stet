// Choosing who takes a stretch, by what it would cost each of them.
import ../../share/frame
import ../../share/round { Round }
import ../../share/town { Stretch }
import ../../src/proposals { Choices, Receiver }
import ./effect { RoundChange, added_minutes, effect_if_asked }
import ./request_kind { wording_for }
import ./title_block { SideName }
import ./words

// `spare_slots` is negative if the frame would be too full.
data Cost { minutes: Int, spare_slots: Int }

fn cost(choices: Choices, stretch: Stretch, receiver: Receiver) -> Cost {
  RoundChange { shelves, before, after, .. } = effect_if_asked(choices, stretch, receiver).receiver
  Cost { minutes: added_minutes(before, after), spare_slots: frame.capacity(shelves) - after.size }
}

// The suggestion is the round with room that the stretch would slow down least.
pub fn suggestion(choices: Choices, stretch: Stretch) -> Round? {
  open_rounds = choices.receivers.filter(it => it.can_receive).map(it => it.before.round)
  open_rounds.min_by(round => {
    Cost { minutes, spare_slots } = cost(choices, stretch, choices.receivers[Int(round)])
    (spare_slots < 0, minutes)
  })
}

// If `shown` can no longer receive, no round is picked, and this says why.
pub view ReceiverPicker(choices: Choices, stretch: Stretch, shown: Receiver?, on.choose: Round) {
  <fieldset>
    <legend class="sr-only">"Who takes them"</legend>
    for receiver in choices.receivers key receiver.before.round {
      round = receiver.before.round
      if round == choices.giver?.round { continue }
      Cost { minutes, spare_slots } = cost(choices, stretch, receiver)
      is_ticked = shown?.before.round == round and receiver.can_receive

      // It's hidden, and not left out, since a choice from before a reload goes back in whenever
      // its field appears, and would then replace the round that's shown.
      <label class="receiver" hidden={not receiver.can_receive}>
        <input
          type="radio"
          name="to"
          value={round.name}
          checked={is_ticked}
          on.change={on.choose(round)}
          // Pressing the ticked one sends no change. The others leave it to `on.change`, since a
          // choice that's made by a click isn't put back after a reload.
          on.click={if is_ticked { on.choose(round) }}
          on.keydown.space={if is_ticked { on.choose(round) }}
        />
        <span class="who">
          <SideName round={round} carrier={receiver.carrier}/>
          <small class.danger={spare_slots < 0}>
            "{spare_slots.abs().with_noun("slot", "slots")} {if spare_slots < 0 { "short" } else { "to spare" }}"
          </small>
        </span>
        <b>{words.change(minutes)}</b>
      </label>
    }
    has_others = choices.receivers.any(it => it.can_receive)
    nobody_else = wording_for(choices.giver).no_receiver

    if shown is some(lost) and not lost.can_receive {
      <p class="alert warning" role="alert">
        "{why_lost(lost)} "
        if has_others { "Choose another round." } else { {nobody_else} }
      </p>
    } else if not has_others {
      <p class="alert warning">{nobody_else}</p>
    }
  </fieldset>
}

fn why_lost(lost: Receiver) -> Text {
  round = lost.before.round.title()
  if lost.carrier is none {
    "{round} no longer has a carrier."
  } else {
    "You now walk {round} yourself."
  }
}
