// These tests break each rule in `State.rules` on purpose. The mutations never do, so nothing else
// would notice if a rule were weakened or removed.
import ../share/walk { opening_walk }
import ./move { march }

fn is_allowed(before: State, user_id: Str, role: Role, make_edit: fn(edit State)) -> Bool {
  var after = copy before, tx = saved_state.fake_tx(user_id, Moment.epoch(), role.rank())
  make_edit(edit after)
  saved_state.run_rules(before, after, edit tx)
  tx.broken_rule is none
}

test "only staff can set someone else's name" {
  expect is_allowed(State {}, "ann", :carrier, db => db.names.put("ann", "Ann"))
  expect not is_allowed(State {}, "bo", :sorting_lead, db => db.names.put("ann", "Ann"))
  expect is_allowed(State {}, "bo", :supervisor, db => db.names.put("ann", "Ann"))
}

test "only staff say who walks a round" {
  role = each(Role.all)
  expect is_allowed(State {}, "ann", role, db => db.carriers.put(1, "ann"))
    == (role is :supervisor | :admin)
}

// Takes the end of Orchards' walk away from `lost_on`, and adds it to Riverside's from `gained_on`.
fn shift_doors(edit db: State, lost: Int, gained: Int, lost_on: Int = 15, gained_on: Int = 15) {
  (giver, receiver) = (opening_walk(:orchards), opening_walk(:riverside))
  shorter = Edition { move_id: "m", starts_on: march(lost_on), walk: giver[..giver.size - lost] }
  longer = Edition {
    move_id: "m",
    starts_on: march(gained_on),
    walk: receiver + giver[giver.size - gained..],
  }

  db.editions.put(2, [shorter])
  db.editions.put(3, [longer])
}

test "an address on two rounds or on none is noticed, even for one day" {
  var db = State {}
  (gained, gained_on) = (each(1, 2, 3), each(14, 15, 16))
  shift_doors(edit db, 2, gained, gained_on: gained_on)
  expect db.is_town_always_covered() == (gained == 2 and gained_on == 15)
}

test "a frame may be full, but no fuller" {
  var db = State {}
  count = each(14, 15)
  shift_doors(edit db, count, count)
  expect db.do_rounds_always_fit() == (count == 14)
}
