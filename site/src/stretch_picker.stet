// Choosing a stretch: first its street, and then its first and last doors.
import ../../share/town { Address, Street, Stretch }
import ../../share/walk
import ../../src/proposals { Choices }
import ./words

fn is_free(choices: Choices, address: Address) -> Bool {
  is_on_offer = if choices.from is none {
    address.is_new() and not choices.new_houses.has(address)
  } else {
    choices.walk.has(address)
  }

  is_on_offer and not is_held(choices, address)
}

fn is_held(choices: Choices, address: Address) -> Bool {
  choices.holds.any(hold => hold.stretch.has(address))
}

// The numbers to choose among: a street's new ones, or else all of them up to the round's highest.
fn numbers_on(choices: Choices, street: Street) -> Stretch {
  if choices.from is none { return street.new_numbers() }
  highest = choices.walk.filter(it => it.street == street).map(it => it.number).max() else 1
  Stretch { street, first: 1, last: max(street.doors, highest) }
}

// The longest stretch around a door that could be asked for, if the door itself could.
pub fn free_stretch_around(choices: Choices, address: Address) -> Stretch? {
  if not is_free(choices, address) { return none }
  street = address.street
  numbers = numbers_on(choices, street)
  taken = numbers.addresses().filter(it => not is_free(choices, it)).map(it => it.number)
  Stretch {
    street,
    first: (taken.last_where(number => number < address.number) else (numbers.first - 1)) + 1,
    last: (taken.first_where(number => number > address.number) else (numbers.last + 1)) - 1,
  }
}

pub view StretchPicker(choices: Choices, chosen: Stretch?, on.choose: Stretch) {
  live doors = if choices.from is none {
    Street.all.flat_map(street => street.new_numbers().addresses())
  } else {
    copy choices.walk
  }

  live free = @doors.filter(address => is_free(choices, address))

  fn choose_street(name: Str) {
    door = @free.first_where(address => address.street.name == name) else return
    on.choose(free_stretch_around(choices, door) else return)
  }

  <label>
    "Street"
    <select value={Text(chosen?.street.name else "")} on.change={choose_street(value)}>
      <option value="" disabled>"Choose a street"</option>
      for street in Street.all if @doors.any(address => address.street == street) {
        why = if choices.from is none { "no numbers left" } else { "in another request" }
        is_taken = not @free.any(address => address.street == street)
        <option value={street.name} disabled={is_taken}>
          "{street.title}{if is_taken { " ({why})" } else { "" }}"
        </option>
      }
    </select>
  </label>
  if chosen is some(stretch) {
    <DoorPicker
      key={stretch.street}
      choices={choices}
      stretch={stretch}
      on.choose={on.choose(value)}
    />
  }
}

view DoorPicker(choices: Choices, stretch: Stretch, on.choose: Stretch) {
  // The door that was pressed first, while the other end is still to be chosen.
  var start: Address? = none

  fn press(door: Address) {
    reach = free_stretch_around(choices, door) else return
    if @start is some(start) and reach.has(start) {
      on.choose(Stretch {
        street: door.street,
        first: min(start.number, door.number),
        last: max(start.number, door.number),
      })

      @start = none
    } else {
      on.choose(Stretch { street: door.street, first: door.number, last: door.number })
      @start = door
    }
  }

  numbers = numbers_on(choices, stretch.street)

  <div class="street" role="group" aria-label="Doors">
    for door in numbers.addresses() key door.number {
      <button
        type="button"
        class="plain"
        aria-label={door.title()}
        aria-pressed={stretch.has(door)}
        disabled={not is_free(choices, door)}
        on.click={press(door)}
      >
        "{door.number}"
      </button>
    }
  </div>
  <small class="muted">
    if @start is none {
      "To change them, press the first door and then the last."
    } else {
      "Now press the last door."
    }
  </small>
  for hold in choices.holds if hold.stretch.overlaps(numbers) {
    <small class="muted">
      "{hold.stretch.title()} is in "<a href="/requests/{hold.id}">"request {hold.id}"</a>"."
    </small>
  }

  if choices.from is none {
    <RoomOnStreet choices={choices} numbers={numbers}/>
  } else {
    <TimeWithout choices={choices} stretch={stretch}/>
  }
}

view RoomOnStreet(choices: Choices, numbers: Stretch) {
  built = numbers.addresses().filter(it => choices.new_houses.has(it) and not is_held(choices, it))

  for leg in walk.legs(built) {
    <small class="muted">"{leg.title()} is already built."</small>
  }
  <b>"New houses on {numbers.street.title} can have numbers {numbers.first} to {numbers.last}."</b>
}

view TimeWithout(choices: Choices, stretch: Stretch) {
  minutes = walk.timing(choices.walk.filter(address => not stretch.has(address))).total()
  these = if stretch.size() == 1 {
    Text("this address")
  } else {
    "these {stretch.size()} addresses"
  }

  <b role="status">"Your round takes {words.duration(minutes)} without {these}."</b>
}
