// These tests break each rule in `State.rules` on purpose. The mutations never do, so nothing else
// would notice if a rule were weakened or removed.

fn is_allowed(before: State, user_id: Str, role: Role, make_edit: fn(edit State)) -> Bool {
  var after = copy before, tx = saved_state.fake_tx(user_id, Moment.epoch(), role.rank())
  make_edit(edit after)
  saved_state.run_rules(before, after, edit tx)
  tx.broken_rule is none
}

test "only staff can set someone else's name" {
  expect is_allowed(State {}, "ann", :carrier, db => db.names.put("ann", "Ann"))
  expect not is_allowed(State {}, "bo", :sorting_lead, db => db.names.put("ann", "Ann"))
  expect is_allowed(State {}, "bo", :supervisor, db => db.names.put("ann", "Ann"))
}

test "only staff say who walks a round" {
  role = each(Role.all)
  expect is_allowed(State {}, "ann", role, db => db.carriers.put(1, "ann"))
    == (role is :supervisor | :admin)
}
