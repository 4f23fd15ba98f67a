// These tests break each rule in `State.rules` on purpose. The mutations never do, so nothing else
// would notice if a rule were weakened or removed.

// Returns whether the rules let `user_id` make this edit, starting from a State that has one
// yard.
fn is_allowed(user_id: Str, role: Int = 0, make_edit: fn(edit State)) -> Bool {
  var before = State {}
  before.yards.insert("mill", yard_named("Mill Lane"))
  var after = copy before, tx = saved_state.fake_tx(user_id, Moment.epoch(), role)
  make_edit(edit after)
  saved_state.run_rules(before, after, edit tx)
  tx.broken_rule is none
}

fn yard_named(name: YardName) -> Yard { Yard { name, address: "", notes: "" } }

test "only staff can set someone else's name" {
  expect is_allowed("ann", current => current.names.put("ann", "Ann"))
  expect not is_allowed("bo", current => current.names.put("ann", "Ann"))
  expect is_allowed("bo", Role.dispatcher.rank(), current => current.names.put("ann", "Ann"))
}

test "only staff can edit or remove a yard" {
  expect is_allowed("ann", current => current.yards.put("quay", yard_named("Quay")))
  expect not is_allowed("ann", current => current.yards.put("mill", yard_named("Quay")))
  expect not is_allowed("ann", current => current.yards.remove("mill"))
  expect is_allowed("ann", Role.dispatcher.rank(), current => current.yards.remove("mill"))
}
