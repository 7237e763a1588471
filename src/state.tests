// These tests break each rule in `State.rules` on purpose. The routes never do, so nothing else
// would notice if a rule were weakened or removed.

// Returns whether the rules let someone with this role make the edit, starting from a State in
// which Ann has a gauge.
fn is_allowed(role: Int, make_edit: fn(edit State)) -> Bool {
  var before = State {}
  before.instruments.insert("gauge", gauge_of("ann"))
  var after = copy before, tx = saved_state.fake_tx("someone", Moment.epoch(), role)
  make_edit(edit after)
  saved_state.run_rules(before, after, edit tx)
  tx.broken_rule is none
}

fn gauge_of(owner: Str) -> Private<Instrument> {
  Private(owner, Instrument { name: "Gauge", serial: "1", unit: "bar", interval_months: 12 })
}

test "only the lab adds a customer or an instrument" {
  role = each(0, technician_role, manager_role)
  row = Private("bo", Customer { name: "Bo's Boilers" })
  expect is_allowed(role, state => state.customers.insert("bo", row)) == (role != 0)
  expect is_allowed(role, state => state.instruments.insert("new", gauge_of("ann"))) == (role != 0)
}

test "an instrument stays with its customer" {
  expect not is_allowed(manager_role, state => state.instruments.put("gauge", gauge_of("bo")))
  expect not is_allowed(manager_role, state => state.instruments.remove("gauge"))
}
