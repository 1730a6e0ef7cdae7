// Addresses and walks, for any test. The helpers that need the server are in src/helpers/.
import ./handover { Walks }
import ./town { Address, Street, Stretch, original_addresses }
import ./walk

pub fn door(street: Street, number: Int) -> Address { Address { street, number } }

pub fn doors(street: Street, first: Int, last: Int) -> Stretch { Stretch { street, first, last } }

// The town once every street has all its new houses.
pub fn every_number() -> List<Address> {
  original_addresses + Street.all.flat_map(street => street.new_numbers().addresses())
}

pub fn orchards_and_riverside() -> Walks {
  Walks { giver: walk.opening_walk(:orchards), receiver: walk.opening_walk(:riverside) }
}
