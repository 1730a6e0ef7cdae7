// Choosing a stretch: first its street, and then its first and last doors.
import ../../share/town { Address, Street, Stretch }
import ../../share/walk
import ../../src/proposals { Choices }
import ./words

fn is_free(choices: Choices, address: Address) -> Bool {
  choices.walk.has(address) and not choices.holds.any(hold => hold.stretch.has(address))
}

// The longest stretch around a door that could be handed over, if the door itself could.
pub fn free_stretch_around(choices: Choices, address: Address) -> Stretch? {
  if not is_free(choices, address) { return none }
  street = address.street
  taken = town.addresses_on([street]).filter(it => not is_free(choices, it)).map(it => it.number)
  Stretch {
    street,
    first: (taken.last_where(number => number < address.number) else 0) + 1,
    last: (taken.first_where(number => number > address.number) else (street.doors + 1)) - 1,
  }
}

pub view StretchPicker(choices: Choices, chosen: Stretch?, on.choose: Stretch) {
  live free = choices.walk.filter(address => is_free(choices, address))

  fn choose_street(name: Str) {
    door = @free.first_where(address => address.street.name == name) else return
    on.choose(free_stretch_around(choices, door) else return)
  }

  <label>
    "Street"
    <select value={Text(chosen?.street.name else "")} on.change={choose_street(value)}>
      <option value="" disabled>"Choose a street"</option>
      for street in Street.all if choices.walk.any(address => address.street == street) {
        is_held = not @free.any(address => address.street == street)
        <option value={street.name} disabled={is_held}>
          "{street.title}{if is_held { " (in another request)" } else { "" }}"
        </option>
      }
    </select>
  </label>
  if chosen is some(stretch) {
    <DoorPicker
      key={stretch.street}
      choices={choices}
      stretch={stretch}
      on.choose={on.choose(value)}
    />
  }
}

view DoorPicker(choices: Choices, stretch: Stretch, on.choose: Stretch) {
  // The door that was pressed first, while the other end is still to be chosen.
  var start: Address? = none

  fn press(door: Address) {
    reach = free_stretch_around(choices, door) else return
    if @start is some(start) and reach.has(start) {
      on.choose(Stretch {
        street: door.street,
        first: min(start.number, door.number),
        last: max(start.number, door.number),
      })

      @start = none
    } else {
      on.choose(Stretch { street: door.street, first: door.number, last: door.number })
      @start = door
    }
  }

  <div class="street" role="group" aria-label="Doors">
    for door in town.addresses_on([stretch.street]) key door.number {
      <button
        type="button"
        class="plain"
        aria-label={door.title()}
        aria-pressed={stretch.has(door)}
        disabled={not is_free(choices, door)}
        on.click={press(door)}
      >
        "{door.number}"
      </button>
    }
  </div>
  <small class="muted">
    if @start is none {
      "To change them, press the first door and then the last."
    } else {
      "Now press the last door."
    }
  </small>
  for hold in choices.holds if hold.stretch.street == stretch.street {
    <small class="muted">
      "{hold.stretch.title()} is in "<a href="/requests/{hold.id}">"request {hold.id}"</a>"."
    </small>
  }

  minutes = walk.timing(choices.walk.filter(address => not stretch.has(address))).total()
  these = if stretch.size() == 1 {
    Text("this address")
  } else {
    "these {stretch.size()} addresses"
  }

  <b role="status">"Your round takes {words.duration(minutes)} without {these}."</b>
}
