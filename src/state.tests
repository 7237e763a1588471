// These tests break each rule in `State.rules` on purpose. The routes never do, so nothing else
// would notice if a rule were weakened or removed.
import ./samples { accuracy_of, certificate_for }

// Two weeks before the sample certificate is due.
const remind_at = time.Date { year: 2028, month: 2, day: 16 }.start_of_day() + 9h

// Returns whether the rules let someone with this role make the edit, starting from a State in
// which Ann has a gauge, with certificate 1, and Cy has nothing.
fn is_allowed(role: Int, make_edit: fn(edit State)) -> Bool {
  var before = State {}
  before.customers.insert("ann", Private("ann", Customer { name: "Ann & <Co>" }))
  before.customers.insert("cy", Private("cy", Customer { name: "Cy Ltd" }))
  before.instruments.insert("gauge", gauge_of("ann"))
  _ = before.issue(issued_for("job-1"), remind_at)
  var after = copy before, tx = saved_state.fake_tx("someone", Moment.epoch(), role)
  make_edit(edit after)
  saved_state.run_rules(before, after, edit tx)
  tx.broken_rule is none
}

fn sample() -> Certificate { certificate_for("0,0 1,1 2,2 3,3 4,4") }

fn gauge_of(owner: Str) -> Private<Instrument> { Private(owner, sample().instrument) }

fn issued_for(run: Str) -> Private<Issued> {
  row_of("ann", "gauge", Certificate { ..sample(), run })
}

fn row_of(owner: Str, instrument_id: Str, certificate: Certificate) -> Private<Issued> {
  (run_file, document) = (attachments.fake_file(), attachments.fake_file())
  Private(owner, Issued { instrument_id, certificate, run_file, document })
}

// Whether the manager may issue the sample as a second certificate, after this edit to it.
fn may_issue(owner: Str, instrument_id: Str, make_edit: fn(edit Certificate)) -> Bool {
  var certificate = Certificate { ..sample(), run: "job-2" }
  make_edit(edit certificate)
  row = row_of(owner, instrument_id, certificate)
  is_allowed(manager_role, state => { _ = state.issue(row, remind_at) })
}

test "only the lab adds a customer, an instrument or a certificate" {
  role = each(0, technician_role, manager_role)
  row = Private("bo", Customer { name: "Bo's Boilers" })
  expect is_allowed(role, state => state.customers.insert("bo", row)) == (role != 0)
  expect is_allowed(role, state => state.instruments.insert("new", gauge_of("ann"))) == (role != 0)
  expect is_allowed(role, state => { _ = state.issue(issued_for("job-2"), remind_at) })
    == (role != 0)
}

test "a new name, serial number or unit is one line" {
  label = each("a b", "a\u{85}b", "a\u{2028}b", "a\u{2029}b")
  (is_one_line, gauge) = (label == "a b", sample().instrument)
  expect is_allowed(manager_role, state => state.add_customer("bo", label)) == is_one_line
  expect is_allowed(manager_role, state => state.rename_customer("cy", label)) == is_one_line
  expect may_issue("ann", "gauge", it => { it.run = label }) == is_one_line
  expect may_issue("ann", "gauge", it => { it.lab = label }) == is_one_line
  for new in [
    Instrument { ..gauge, name: label },
    Instrument { ..gauge, serial: label },
    Instrument { ..gauge, unit: label },
    Instrument { ..gauge, accuracy: Accuracy { ..accuracy_of("0.1"), standard: label } },
  ] {
    expect is_allowed(manager_role, state => state.add_instrument("new", "ann", new)) == is_one_line
    expect is_allowed(manager_role, state => state.change_instrument("gauge", new)) == is_one_line
  }
}

test "an instrument is never removed, and goes only to a customer" {
  expect not is_allowed(manager_role, state => state.instruments.put("gauge", gauge_of("bo")))
  expect not is_allowed(manager_role, state => state.instruments.insert("new", gauge_of("bo")))
  expect not is_allowed(manager_role, state => state.instruments.remove("gauge"))
}

test "only the lab moves an instrument, and it keeps its details" {
  (role, serial) = (each(0, technician_role, manager_role), each("7", "8"))
  instrument = Instrument { ..sample().instrument, serial }
  expect is_allowed(role, state => state.move_instrument("gauge", "cy", instrument))
    == (role != 0 and serial == "7")
}

test "a certificate is never changed or removed" {
  expect not is_allowed(manager_role, state => state.certificates.put(1, issued_for("job-2")))
  expect not is_allowed(manager_role, state => state.certificates.remove(1))
}

test "a number is never below an earlier one, or ahead of the counter" {
  number = each(0, 2)
  expect not is_allowed(manager_role, state => {
    state.certificates.insert(number, issued_for("job-2"))
    state.reminders.insert(number, remind_at)
  })

  expect not is_allowed(manager_role, state => { state.last_number = 0 })
}

test "no number is skipped" {
  expect not is_allowed(manager_role, state => { state.last_number += 1 })
  expect not is_allowed(manager_role, state => {
    state.last_number += 1
    _ = state.issue(issued_for("job-2"), remind_at)
  })
}

test "a certificate has its instrument's customer and current details" {
  expect may_issue("ann", "gauge", _ => {})
  expect not may_issue("bo", "gauge", _ => {})
  expect not may_issue("ann", "nothing", _ => {})
  expect not may_issue("ann", "gauge", it => { it.instrument.serial = "8" })
  expect not may_issue("ann", "gauge", it => { it.instrument.accuracy = accuracy_of("0.1") })
}

test "a certificate has its customer's current name" {
  expect not may_issue("ann", "gauge", it => { it.customer = "Bo's Boilers" })
}

test "a due date follows from the day of issue and the interval" {
  expect not may_issue("ann", "gauge", it => { it.due.day = 2 })
  expect not may_issue("ann", "gauge", it => { it.issued.day = 2 })

  // 2028-03-04 is a Saturday.
  due_day = each(3, 4, 6)
  expect may_issue("ann", "gauge", it => { (it.issued.day, it.due.day) = (4, due_day) })
    == (due_day == 6)
}

test "a certificate is marked as confirmed just if its scatter is wide" {
  (is_wide, is_marked) = (each(false, true), each(false, true))
  results = certificate_for(if is_wide { "0,0 1,1 2,20 3,3 4,4" } else { "0,0 1,1 2,2.1 3,3 4,4" })
  expect may_issue("ann", "gauge", it => {
    it.analysis = results.analysis
    it.scatter_confirmed = is_marked
  }) == (is_wide == is_marked)
}

test "a certificate has a reminder, which stays until its time" {
  expect not is_allowed(manager_role, state => state.reminders.remove(1))
  expect not is_allowed(manager_role, state => {
    number = state.issue(issued_for("job-2"), remind_at)
    state.reminders.remove(number)
  })
}

test "a reminder is set for shortly before its certificate's due date" {
  days_later = each(-400, -8, -7, 0, 7, 8, 15)
  (at, is_in_time) = (remind_at + 24h * days_later, days_later.abs() <= 7)
  expect is_allowed(manager_role, state => { _ = state.issue(issued_for("job-2"), at) })
    == is_in_time
  expect not is_allowed(manager_role, state => state.reminders.insert(2, at))
}

// Returns whether the rules let certificate 1's reminder leave the schedule at this time, in a
// change that queues a mail for `recipient`. It's Ann's certificate, and `holder` has the gauge.
fn may_unschedule(now: Moment, recipient: Str?, holder: Str = "ann") -> Bool {
  var before = State {}
  before.instruments.insert("gauge", gauge_of(holder))
  _ = before.issue(issued_for("job-1"), remind_at)
  var after = copy before, tx = saved_state.fake_tx("", now)
  after.unschedule(1)
  if recipient is some(id) { reminding.add_mail(edit tx, id, 1) }
  saved_state.run_rules(before, after, edit tx)
  tx.broken_rule is none
}

test "a reminder leaves the schedule only at its time, with a mail queued for its customer" {
  expect may_unschedule(remind_at, "ann")
  expect not may_unschedule(remind_at - 1s, "ann")
  expect not may_unschedule(remind_at, "bo")
  expect not may_unschedule(remind_at, none)
  expect may_unschedule(remind_at, "bo", holder: "bo")
  expect not may_unschedule(remind_at, "ann", holder: "bo")
}

// Returns whether the rules let the manager make the edit, starting from a State in which the
// reminder for Ann's gauge is undelivered, and Bo is a customer.
fn may_edit_undelivered(make_edit: fn(edit State, edit Tx)) -> Bool {
  var before = State {}
  before.customers.insert("bo", Private("bo", Customer { name: "Bo's Boilers" }))
  before.instruments.insert("gauge", gauge_of("ann"))
  _ = before.issue(issued_for("job-1"), remind_at)
  before.undelivered.insert(1, Private("ann", Text("550")))
  var after = copy before, tx = saved_state.fake_tx("someone", Moment.epoch(), manager_role)
  make_edit(edit after, edit tx)
  saved_state.run_rules(before, after, edit tx)
  tx.broken_rule is none
}

test "an undelivered reminder leaves the list only with a mail queued for its customer" {
  holder: Str = each("ann", "bo")
  recipient: Str? = each("ann", "bo", none)
  expect may_edit_undelivered((state, tx) => {
    state.instruments.put("gauge", gauge_of(holder))
    state.undelivered.remove(1)
    if recipient is some(id) { reminding.add_mail(edit tx, id, 1) }
  }) == (recipient == some(holder))
}

test "an undelivered reminder is listed under its instrument's customer" {
  owner: Str = each("ann", "bo")
  expect may_edit_undelivered((state, _) => state.undelivered.put(1, Private(owner, Text("552"))))
    == (owner == "ann")
}

test "a move leaves none of its instrument's reminders undelivered" {
  expect not may_edit_undelivered((state, _) => state.instruments.put("gauge", gauge_of("bo")))
}
