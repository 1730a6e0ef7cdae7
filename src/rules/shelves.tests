import ../../share/walk { opening_walk }
import ../helpers/breaking { at, broken_rule, everyone, role_of }
import ../helpers/samples { march, signed_move }

const lenas_fitting = ShelfRecord { user_id: "lena", at, change: :fitted }
const lenas_removal = ShelfRecord { user_id: "lena", at, change: :taken_off(march(1)) }

fn removal_on(day: Date) -> ShelfRecord {
  ShelfRecord { user_id: "lena", at: day.start_of_day(), change: :taken_off(day) }
}

// The rule that someone breaks by saving these for Riverside, which has six shelves and `had` more.
fn fitting(name: Str, had: Int, now: [ShelfRecord]) -> Text {
  var before = State {}
  before.shelf_records.put(3, List.filled(had, ShelfRecord { user_id: "lena", at }))
  broken_rule(before, name, role_of(name), db => db.shelf_records.put(3, now))
}

test "only a sorting lead adds a shelf, in their own name, up to ten, and no record is changed" {
  (name, lenas) = (each(everyone), ShelfRecord { user_id: "lena", at })
  expect (fitting(name, 0, [ShelfRecord { user_id: name, at }]) == "") == (name == "lena")
  expect fitting("lena", 3, List.filled(4, lenas)) == ""
  for broken in [
    fitting("lena", 4, List.filled(5, lenas)),
    fitting("lena", 0, [lenas, lenas]),
    fitting("lena", 0, [ShelfRecord { ..lenas, user_id: "uma" }]),
    fitting("lena", 1, [ShelfRecord { ..lenas, at: at - 24h }, lenas]),
    fitting("lena", 2, [lenas]),
  ] {
    expect broken.contains("records a shelf")
  }
}

test "only a sorting lead takes a shelf off, in their own name, and only one that was added" {
  name = each(everyone)
  expect (fitting(name, 1, [lenas_fitting, ShelfRecord { ..lenas_removal, user_id: name }]) == "")
    == (name == "lena")
  for broken in [
    fitting("lena", 0, [lenas_removal]),
    fitting("lena", 1, [lenas_fitting, ShelfRecord { ..lenas_removal, user_id: "uma" }]),
    fitting("lena", 1, [lenas_fitting, ShelfRecord { ..lenas_removal, at: at - 24h }]),
    fitting("lena", 1, [lenas_fitting, ShelfRecord { ..removal_on(march(2)), at }]),
    fitting("lena", 2, [lenas_fitting, lenas_fitting, lenas_removal, lenas_removal]),
    fitting("lena", 1, []),
  ] {
    expect broken.contains("records a shelf")
  }
}

// Riverside has shelf G, and borrows `count` of Orchards' doors from March 3 until March 6. The
// labels have been recorded for the first `labelled` of those two moves.
fn office_with_loan(count: Int, labelled: Int) -> State {
  var db = State {}
  db.add_shelf_record(:riverside, lenas_fitting)
  (giver, receiver) = (opening_walk(:orchards), opening_walk(:riverside))
  for i, (id, day, lent) in [("out", 3, count), ("back", 6, 0)] {
    db.save_move(
      id,
      if i < labelled { signed_move(3).with_labels_moved("lena", at) } else { signed_move(3) },
    )
    made = Edition { move_id: id, starts_on: march(day), walk: giver[lent..] }
    db.add_edition(:orchards, made)
    db.add_edition(:riverside, Edition {
      ..made,
      walk: receiver + giver[..lent],
      shelf_record_count: 1,
    })
  }

  db
}

test "a shelf isn't taken off while a walk will need it, or labels may be on it" {
  (count, labelled, day) = (each(14, 15), each(0..=2), each(2, 5, 6))
  broken = broken_rule(office_with_loan(count, labelled), "lena", :sorting_lead, day: day, db => {
    db.add_shelf_record(:riverside, removal_on(march(day)))
  })

  is_empty = count == 14 or (labelled == 2 and day == 6)
  expect if is_empty { broken == "" } else { broken.contains("only an empty shelf") }
}

test "nobody takes a shelf off after making 300 records in 24 hours, on any frames" {
  (count, age, name) = (each(299, 300), each(24h - 1s, 24h), each("lena", "uma"))
  var before = State {}
  for i in 0..count {
    change = if i % 2 == 0 { ShelfChange.fitted } else { lenas_removal.change }
    before.add_shelf_record(:commons, ShelfRecord { user_id: name, at: at - age, change })
  }

  before.add_shelf_record(:riverside, ShelfRecord { ..lenas_fitting, user_id: "uma" })
  broken =
    broken_rule(before, "lena", :sorting_lead, db => db.add_shelf_record(:riverside, lenas_removal))
  is_over = count == 300 and age < 24h and name == "lena"
  expect if is_over { broken.contains("without limit") } else { broken == "" }
}

test "a frame that a removal leaves too small is noticed, even for one day" {
  (count, day) = (each(14, 15), each(2, 5, 6))
  var db = office_with_loan(count, 2)
  db.add_shelf_record(:riverside, removal_on(march(day)))
  expect db.do_editions_fit() == (count == 14 or day == 6)
}

test "a frame that has ever had fewer shelves than it began with is noticed" {
  var db = State {}
  db.shelf_records.put(3, [lenas_removal, lenas_fitting])
  expect not db.do_editions_fit()
}
