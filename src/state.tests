// These tests break each rule in `State.rules` on purpose. The routes never do, so nothing else
// would notice if a rule were weakened or removed.

// Returns whether the rules let someone with this role make the edit.
fn is_allowed(role: Int, make_edit: fn(edit State)) -> Bool {
  before = State {}
  var after = copy before, tx = saved_state.fake_tx("someone", Moment.epoch(), role)
  make_edit(edit after)
  saved_state.run_rules(before, after, edit tx)
  tx.broken_rule is none
}

test "only the lab adds a customer" {
  role = each(0, technician_role, manager_role)
  row = Private("bo", Customer { name: "Bo's Boilers" })
  expect is_allowed(role, state => state.customers.insert("bo", row)) == (role != 0)
}
