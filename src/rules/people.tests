import ../helpers/breaking { is_allowed }

test "only staff can set someone else's name" {
  expect is_allowed(State {}, "ann", :carrier, db => db.names.put("ann", "Ann"))
  expect not is_allowed(State {}, "bo", :sorting_lead, db => db.names.put("ann", "Ann"))
  expect is_allowed(State {}, "bo", :supervisor, db => db.names.put("ann", "Ann"))
}

test "a new name has something to read" {
  expect not is_allowed(State {}, "bo", :supervisor, db => db.names.put("ann", "\u{ad}"))
}

test "only staff say who walks a round" {
  role = each(Role.all)
  expect is_allowed(State {}, "ann", role, db => db.carriers.put(1, "ann"))
    == (role is :supervisor | :admin)
}
