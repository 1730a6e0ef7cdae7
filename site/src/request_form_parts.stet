// What the form for a new request shares with the one for changing it.
import editing { Draft }
import time { Date }
import ../../share/proposal { Note }
import ../../share/town { Address, Stretch }
import ../../src/proposals { Choices, Receiver }
import ./effect { Effect }
import ./figure { Figure }
import ./layout { Field }
import ./move_figures { MoveFigures }
import ./stretch_picker { free_stretch_around }
import ./town_map { Doors, OtherDoors, TownMap }

pub view DateAndNote(
  edit starts_on: Draft<Date>,
  edit note: Draft<Note>,
  choices: Choices,
  receiver: Receiver,
) {
  <Field
    label="Start date"
    type="date"
    value={edit @starts_on}
    min="{receiver.earliest_start}"
    max="{choices.latest_start}"
    required
  />
  <div>
    <label>"Note (optional)" <textarea rows="2" value={edit @note}></textarea></label>
  </div>
}

// Until there's a move to draw, this is a map of the round to choose from.
pub view FormFigures(choices: Choices, effect: Effect?, on.choose: Stretch) {
  fn pick(door: Address) { on.choose(free_stretch_around(choices, door) else return) }

  if effect is some(shown) {
    <MoveFigures effect={shown} new_houses={choices.new_houses} on.pick={pick(value)}/>
  } else if choices.giver is some(giver) {
    <Figure number={1} caption="Your round. Choose a street, or press one of its houses here.">
      <TownMap label="Map of your round" route={giver.walk} class="round-{giver.round.number}">
        <OtherDoors new_houses={choices.new_houses} besides={giver.walk}/>
        <Doors addresses={giver.walk} style.cursor="pointer" on.pick={pick(value)}/>
      </TownMap>
    </Figure>
  } else {
    <Figure number={1} caption="Every round. Choose a street to see its new houses here.">
      <TownMap label="Map of every round">
        for other in choices.receivers key other.before.round {
          <Doors class="round-{other.before.round.number}" addresses={other.before.walk}/>
        }
      </TownMap>
    </Figure>
  }
}
