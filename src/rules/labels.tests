import ../../share/walk { opening_walk }
import ../helpers/breaking { at, broken_rule, everyone, saving, starting_soon }
import ../helpers/samples { march }

test "only a sorting lead records the labels, after the approval and only once" {
  (was, name) = (starting_soon(each(0..=3)), each(everyone))
  recorded = was.with_labels_moved(name, at)
  broken = saving(name, was, recorded)
  expect if name == "lena" and was.status is :approved {
    broken == ""
  } else {
    broken.contains("labels")
  }

  expect saving(name, recorded, recorded.with_labels_moved(name, at)).contains("labels")
}

test "labels aren't recorded more than three days early" {
  day = each(1, 4, 5)
  was = starting_soon(3, day)
  broken = saving("lena", was, was.with_labels_moved("lena", at))
  expect if day == 5 { broken.contains("near the day") } else { broken == "" }
}

// Three moves for one day, approved in this order. The last is from Orchards to Riverside, and so
// is the second, whose labels were recorded out of order by an older release.
fn office_with_old_record(first_from: Round, first_to: Round) -> State {
  var db = State {}
  for (id, from, to) in [
    ("first", first_from, first_to),
    ("second", Round.orchards, Round.riverside),
    ("last", Round.orchards, Round.riverside),
  ] {
    approved = Move { ..starting_soon(3), from, to }
    db.save_move(id, if id == "second" { approved.with_labels_moved("lena", at) } else { approved })
    for round in [from, to] {
      db.add_edition(round, Edition { move_id: id, starts_on: march(4), walk: opening_walk(round) })
    }
  }

  db
}

test "labels aren't recorded ahead of an earlier move's, though a record that already was stands" {
  (from, to) = (each(Round.all), each(Round.all))
  if from == to { return }
  before = office_with_old_record(from, to)
  for (id, was) in [("first", Move { ..starting_soon(3), from, to }), ("last", starting_soon(3))] {
    broken = broken_rule(
      before,
      "lena",
      :sorting_lead,
      db => db.save_move(id, was.with_labels_moved("lena", at)),
    )

    is_ahead = id == "last" and [from, to].any(it => it is :orchards | :riverside)
    expect if is_ahead { broken.contains("every earlier move's") } else { broken == "" }
  }
}
