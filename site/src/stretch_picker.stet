// Choosing a stretch: first its street, and then its first and last doors.
import ../../share/town { Address, Street, Stretch }
import ../../share/walk
import ../../src/proposals { Choices }
import ./words

// What the form offers on one street. It draws a door for each of `numbers`.
data Offer {
  key street: Street,
  is_listed: Bool,
  numbers: Stretch,
  free: List<Address>,  // those that can be asked for
  why_full: Text,       // for when none can
}

// That's the giver's own doors, or else the street's room for new houses.
fn offer_on(choices: Choices, street: Street) -> Offer {
  giver = choices.giver else {
    numbers = street.new_numbers()
    free =
      numbers.addresses().filter(it => not choices.new_houses.has(it) and not is_held(choices, it))
    return Offer { street, is_listed: true, numbers, free, why_full: "no numbers left" }
  }

  own = giver.walk.filter(it => it.street == street)
  Offer {
    street,
    is_listed: not own.is_empty(),
    numbers: Stretch {
      street,
      first: 1,
      last: max(street.doors, own.map(it => it.number).max() else 1),
    },
    free: own.filter(it => not is_held(choices, it)),
    why_full: "in another request",
  }
}

fn is_held(choices: Choices, address: Address) -> Bool {
  choices.holds.any(hold => hold.stretch.has(address))
}

// The longest stretch around a door that could be asked for, if the door itself could.
pub fn free_stretch_around(choices: Choices, address: Address) -> Stretch? {
  Offer { street, numbers, free, .. } = offer_on(choices, address.street)
  if not free.has(address) { return none }
  taken = numbers.addresses().filter(it => not free.has(it)).map(it => it.number)
  Stretch {
    street,
    first: (taken.last_where(number => number < address.number) else (numbers.first - 1)) + 1,
    last: (taken.first_where(number => number > address.number) else (numbers.last + 1)) - 1,
  }
}

pub view StretchPicker(choices: Choices, chosen: Stretch?, on.choose: Stretch) {
  live offers = Street.all.map(street => offer_on(choices, street))

  fn choose_street(name: Str) {
    door = @offers.first_where(offer => offer.street.name == name)?.free.first() else return
    on.choose(free_stretch_around(choices, door) else return)
  }

  <label>
    "Street"
    <select value={Text(chosen?.street.name else "")} on.change={choose_street(value)}>
      <option value="" disabled>"Choose a street"</option>
      for offer in @offers if offer.is_listed {
        is_full = offer.free.is_empty()
        <option value={offer.street.name} disabled={is_full}>
          "{offer.street.title}{if is_full { " ({offer.why_full})" } else { "" }}"
        </option>
      }
    </select>
  </label>
  if chosen is some(stretch) {
    <DoorPicker
      key={stretch.street}
      choices={choices}
      stretch={stretch}
      on.choose={on.choose(value)}
    />
  }
}

view DoorPicker(choices: Choices, stretch: Stretch, on.choose: Stretch) {
  // The door that was pressed first, while the other end is still to be chosen.
  var start: Address? = none

  fn press(door: Address) {
    reach = free_stretch_around(choices, door) else return
    if @start is some(start) and reach.has(start) {
      on.choose(Stretch {
        street: door.street,
        first: min(start.number, door.number),
        last: max(start.number, door.number),
      })

      @start = none
    } else {
      on.choose(Stretch { street: door.street, first: door.number, last: door.number })
      @start = door
    }
  }

  Offer { numbers, free, .. } = offer_on(choices, stretch.street)

  <div class="street" role="group" aria-label="Doors">
    for door in numbers.addresses() key door.number {
      <button
        type="button"
        class="plain"
        aria-label={door.title()}
        aria-pressed={stretch.has(door)}
        disabled={not free.has(door)}
        on.click={press(door)}
      >
        "{door.number}"
      </button>
    }
  </div>
  <small class="muted">
    if @start is none {
      "To change them, press the first door and then the last."
    } else {
      "Now press the last door."
    }
  </small>
  for hold in choices.holds if hold.stretch.overlaps(numbers) {
    <small class="muted">
      "{hold.stretch.title()} is in "<a href="/requests/{hold.id}">"request {hold.id}"</a>"."
    </small>
  }

  if choices.giver is some(giver) {
    <TimeWithout own={giver.walk} stretch={stretch}/>
  } else {
    <RoomOnStreet choices={choices} numbers={numbers}/>
  }
}

view RoomOnStreet(choices: Choices, numbers: Stretch) {
  built = numbers.addresses().filter(it => choices.new_houses.has(it) and not is_held(choices, it))

  for leg in walk.legs(built) {
    <small class="muted">"{leg.title()} is already built."</small>
  }
  <b>"New houses on {numbers.street.title} can have numbers {numbers.first} to {numbers.last}."</b>
}

view TimeWithout(own: [Address], stretch: Stretch) {
  minutes = walk.timing(own.filter(address => not stretch.has(address))).total()
  these = if stretch.size() == 1 {
    Text("this address")
  } else {
    "these {stretch.size()} addresses"
  }

  <b role="status">"Your round takes {words.duration(minutes)} without {these}."</b>
}
