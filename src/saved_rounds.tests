import ../share/helpers { doors }
import ../share/walk { opening_walk }
import ./helpers/breaking { at, broken_rule, office_with }
import ./helpers/samples { march, signed_move }

// Takes the end of Orchards' walk away from `lost_on`, and adds it to Riverside's from `gained_on`.
fn shift_doors(edit db: State, lost: Int, gained: Int, lost_on: Int = 15, gained_on: Int = 15) {
  (giver, receiver) = (opening_walk(:orchards), opening_walk(:riverside))
  shorter = Edition { move_id: "m", starts_on: march(lost_on), walk: giver[..giver.size - lost] }
  longer = Edition {
    move_id: "m",
    starts_on: march(gained_on),
    walk: receiver + giver[giver.size - gained..],
  }

  db.editions.put(2, [shorter])
  db.editions.put(3, [longer])
}

test "an address on two rounds or on none is noticed, even for one day" {
  var db = State {}
  (gained, gained_on) = (each(1, 2, 3), each(14, 15, 16))
  shift_doors(edit db, 2, gained, gained_on: gained_on)
  expect db.do_editions_cover_town() == (gained == 2 and gained_on == 15)
}

test "a new house is on a round from its start date, and on no other round or day" {
  (houses, riverside) = (doors(:water, 1, 2), opening_walk(:riverside))
  (count, is_added, twice_on) = (each(1, 2, 3), each(true, false), each(none, some(14), some(16)))
  var db = State {}
  db.add_edition(:riverside, Edition {
    move_id: "m",
    starts_on: march(15),
    walk: riverside + doors(:water, 1, count).addresses(),
    new_houses: if is_added { houses } else { none },
  })

  if twice_on is some(day) {
    walk = opening_walk(:minster) + houses.addresses()
    db.add_edition(:minster, Edition {
      move_id: "n",
      starts_on: march(day),
      walk,
      new_houses: houses,
    })
  }

  expect db.do_editions_cover_town() == (count == 2 and is_added and twice_on is none)
}

test "a round with no addresses is noticed" {
  var db = State {}
  left = each(0, 1)
  shift_doors(edit db, opening_walk(:orchards).size - left, 0)
  expect db.do_editions_fit() == (left == 1)
}

test "a frame may be full, but no fuller" {
  var db = State {}
  count = each(14, 15)
  shift_doors(edit db, count, count)
  expect db.do_editions_fit() == (count == 14)
}

test "a walk only counts on shelves that it was approved with, and that have been fitted" {
  var db = State {}
  (fitted, shelf_record_count) = (each(0, 1), each(0, 1))
  walk = opening_walk(:riverside) + opening_walk(:orchards)[..15]
  db.editions.put(3, [Edition { move_id: "m", starts_on: march(15), walk, shelf_record_count }])
  db.shelf_records.put(3, List.filled(fitted, ShelfRecord { user_id: "lena", at }))
  expect db.do_editions_fit() == (fitted == 1 and shelf_record_count == 1)
}

test "an approval isn't saved on top of rows that have lost an address, or overfill a frame" {
  (minster, commons) = (opening_walk(:minster), opening_walk(:commons))
  (gained, rule) = each((0, "exactly one round"), (5, "fits its frame"))
  var before = office_with(signed_move(2))
  before.add_edition(:minster, Edition { move_id: "old", starts_on: march(1), walk: minster[5..] })
  before.add_edition(:commons, Edition {
    move_id: "old",
    starts_on: march(1),
    walk: commons + minster[..gained],
  })

  broken = broken_rule(before, "sam", :supervisor, db => {
    db.save_move("m", signed_move(3))
    db.carry_out("m", signed_move(3))
  })

  expect broken.contains(rule)
}
