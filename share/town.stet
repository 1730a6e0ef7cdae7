// Alderwick, the made-up town that this office serves.

// Where streets meet, named by grid square. One unit on the map is about three meters.
pub table Junction | x: Int | y: Int {
  a1               | 70     | 80
  a2               | 280    | 60
  a3               | 480    | 70
  a4               | 715    | 55
  a5               | 930    | 75
  b1               | 60     | 245
  b2               | 285    | 235
  b3               | 495    | 245
  b4               | 720    | 225
  b5               | 935    | 255
  c1               | 80     | 410
  c2               | 275    | 405
  c3               | 505    | 410
  c4               | 710    | 395
  c5               | 920    | 415
  d1               | 65     | 565
  d2               | 290    | 570
  d3               | 495    | 575
  d4               | 725    | 560
  d5               | 910    | 545
  close_end        | 545    | 75
}

// `door_seconds` covers the path, the letterbox and a fair share of the parcels.
pub table Premises | door_seconds: Int {
  houses           | 75
  new_houses       | 80
  shops            | 120
}

// A street's original numbers, of which it has `doors`, rise from `start` to `end`, with odd and
// even facing each other. `code` is what its slot labels say.
pub table Street | title: Str | code: Str | start: Junction | end: Junction | meters: Int
    | doors: Int | premises: Premises {
  abbey    | "Abbey Road"    | "ABB" | :a3 | :a2        | 600 | 14 | :houses
  bramley  | "Bramley Drive" | "BRA" | :a5 | :b5        | 560 | 14 | :new_houses
  bridge   | "Bridge Street" | "BRI" | :c3 | :c4        | 640 | 14 | :houses
  castle   | "Castle Hill"   | "CAS" | :b3 | :a3        | 540 | 10 | :houses
  church   | "Church Walk"   | "CHU" | :a1 | :b1        | 480 | 10 | :houses
  common   | "Common Road"   | "COM" | :d1 | :d2        | 700 | 12 | :houses
  corn     | "Corn Alley"    | "COR" | :b2 | :b3        | 630 | 0  | :houses
  ferry    | "Ferry Road"    | "FER" | :d5 | :d4        | 560 | 12 | :houses
  forge    | "Forge Lane"    | "FOR" | :d2 | :c2        | 480 | 10 | :houses
  glebe    | "Glebe Lane"    | "GLE" | :a2 | :a1        | 630 | 12 | :houses
  high     | "High Street"   | "HIG" | :c3 | :c2        | 720 | 16 | :shops
  kiln     | "Kiln Lane"     | "KIL" | :b4 | :a4        | 510 | 10 | :houses
  market   | "Market Street" | "MAR" | :c3 | :b3        | 480 | 10 | :shops
  mill     | "Mill Lane"     | "MIL" | :b4 | :c4        | 490 | 12 | :houses
  orchard  | "Orchard Way"   | "ORC" | :a4 | :a5        | 630 | 16 | :new_houses
  pippin   | "Pippin Close"  | "PIP" | :a4 | :close_end | 480 | 10 | :new_houses
  pound    | "Pound Lane"    | "POU" | :c1 | :d1        | 450 | 8  | :houses
  quay     | "Quay Street"   | "QUA" | :d4 | :d3        | 700 | 12 | :houses
  russet   | "Russet Row"    | "RUS" | :b5 | :b4        | 630 | 16 | :new_houses
  school   | "School Lane"   | "SCH" | :c2 | :b2        | 510 | 10 | :houses
  sheep    | "Sheep Street"  | "SHE" | :c2 | :c1        | 560 | 12 | :houses
  station  | "Station Road"  | "STA" | :b3 | :b4        | 680 | 14 | :houses
  tannery  | "Tannery Road"  | "TAN" | :c4 | :c5        | 630 | 12 | :houses
  vicarage | "Vicarage Road" | "VIC" | :b1 | :b2        | 700 | 12 | :houses
  water    | "Water Lane"    | "WAT" | :d3 | :c3        | 490 | 0  | :houses
  weir     | "Weir Lane"     | "WEI" | :c5 | :d5        | 400 | 8  | :houses
}

// Each street has room for this many new houses, which take the numbers after its original ones.
pub const room_for_new = 12

// If it's a new house, it may not have been built. It's only an address while it's on a round.
pub data Address { street: Street, number: Int }
  where 1 <= number <= street.doors + room_for_new, "There's no such address."

pub fn Address.title(self) -> Text { "{@number} {@street.title}" }

pub fn Address.is_new(self) -> Bool { @number > @street.doors }

pub fn Address.premises(self) -> Premises {
  if @is_new() { :new_houses } else { @street.premises }
}

// The doors from `first` to `last`, on both sides of one street.
pub data Stretch { street: Street, first: Int, last: Int }
  where 1 <= first <= last <= street.doors + room_for_new,
    "That street can't have those numbers. It only has room for 12 after its last original one."

pub fn Stretch.size(self) -> Int { @last - @first + 1 }

pub fn Stretch.has(self, address: Address) -> Bool {
  address.street == @street and @first <= address.number <= @last
}

// They're in rising order.
pub fn Stretch.addresses(self) -> List<Address> {
  claim result.size == @last - @first + 1
  claim every i, address in result { address.street == @street and address.number == @first + i }
  claim every address: Address { result.has(address) == @has(address) }

  List.filled_by(@size(), i => Address { street: @street, number: @first + i })
}

// From door to door, which is from the highest number down if it `is_reversed`.
pub fn Stretch.walked(self, is_reversed: Bool) -> List<Address> {
  claim result.size == @last - @first + 1
  claim every i, address in result {
    address.street == @street and address.number == if is_reversed { @last - i } else { @first + i }
  }

  claim every address: Address { result.has(address) == @has(address) }

  if is_reversed { @addresses().reversed() } else { @addresses() }
}

pub fn Stretch.overlaps(self, other: Stretch) -> Bool {
  claim every address: Address {
    if @has(address) and other.has(address) { result }
  }

  @street == other.street and @first <= other.last and other.first <= @last
}

pub fn Stretch.title(self) -> Text { "{number_range(@first, @last)} {@street.title}" }

pub fn number_range(from: Int, to: Int) -> Text {
  if from == to { "{from}" } else { "{from}–{to}" }
}

// The numbers that the street's new houses can have.
pub fn Street.new_numbers(self) -> Stretch {
  Stretch { street: self, first: @doors + 1, last: @doors + room_for_new }
}

// Their original addresses.
pub fn addresses_on(streets: [Street]) -> List<Address> {
  claim every address: Address {
    result.count_of(address) == if address.is_new() { 0 } else { streets.count_of(address.street) }
  }

  claim result.size == streets.sum(street => street.doors)

  var found = List<Address>()
  for street in streets {
    doors = List.filled_by(street.doors, i => Address { street, number: i + 1 })
    prove every address: Address {
      doors.count_of(address) == Int(address.street == street and not address.is_new())
    } by {
      prove if address.street == street and not address.is_new() {
        doors[address.number - 1] == address
      }
    }

    found.append(doors)
  }

  found
}

pub const original_addresses: List<Address> = addresses_on(Street.all)

pub proof fn once_if_distinct(addresses: [Address], address: Address) {
  require addresses.all_distinct(it => it)
  claim addresses.count_of(address) == Int(addresses.has(address))

  if addresses.size > 0 { once_if_distinct(addresses[..addresses.size - 1], address) }
}
