// The stored data, and the rules that every change to it has to follow.
part state_rules

import json { Json }
import time
import server/attachments
import server/private_rows { Private }
import server/saved_state { Tx }
import server/store
import ./accuracy { Accuracy }
import ./analysis { Analysis }
import ./due { Months }
import ./grubbs { MinPoints }
import ./labels { Label }
import ./levels { Level, Verdict }
import ./reminders as reminding

// A member's role. Each includes the ones below it, and a customer's is 0.
pub const technician_role = 1
pub const manager_role = 2

// A customer's mail address is the name of their account.
pub data Customer { name: Label }

// `unit` is that of both the references and the readings.
pub data Instrument {
  name: Label,
  serial: Label,
  unit: Label,
  interval_months: Months,
  min_points: MinPoints = 5,
  accuracy: Accuracy? = none,
}

pub Instrument is Json

// The first field whose label may not be saved. `saved` is the instrument as it was, if any.
pub fn Instrument.field_with_bad_label(self, saved: Instrument?) -> Literal? {
  // A new field won't compile until it's listed here.
  Instrument { name, serial, unit, accuracy, interval_months: _, min_points: _ } = self
  if not labels.may_save(name, saved?.name) { return "name" }
  if not labels.may_save(serial, saved?.serial) { return "serial" }
  if not labels.may_save(unit, saved?.unit) { return "unit" }
  standard = (try accuracy).standard
  if not labels.may_save(standard, saved?.accuracy?.standard) { return "accuracy.standard" }
  none
}

pub data InstrumentIndexes { customer: store.Index<Text> }

pub InstrumentIndexes is store.Indexes<Text, Private<Instrument>> {
  fn add_keys(edit self, _id: Text, row: Private<Instrument>) { @customer.add(row.owner) }
}

// All that a certificate says, as it was on the day of issue.
pub data Certificate {
  lab: Text,
  technician: Text,
  customer: Text,
  instrument: Instrument,
  run: Text,
  run_sha256: Text,
  issued: time.Date,
  due: time.Date,
  analysis: Analysis,
  // Whether the scatter was wide, and the technician confirmed the readings.
  scatter_confirmed: Bool = false,
  // It has neither of these unless its instrument had an accuracy.
  verdict: Verdict? = none,
  levels: List<Level> = [],
}

pub Certificate is Json { writes_null = true }

pub fn Certificate.has_right_due_date(self) -> Bool {
  due.due_date(@issued, @instrument.interval_months) == some(@due)
}

pub fn Certificate.has_right_scatter_mark(self) -> Bool {
  @scatter_confirmed == @analysis.is_scatter_wide()
}

pub data Issued {
  instrument_id: Text,
  certificate: Certificate,
  run_file: attachments.File,
  document: attachments.File,
}

// `holding` is a customer's id and an instrument's. `run` is an instrument's id and a run's name.
pub data CertificateIndexes {
  customer: store.Index<Text>,
  instrument: store.Index<Text>,
  holding: store.Index<(Text, Text)>,
  run: store.Index<(Text, Text)>,
}

pub CertificateIndexes is store.Indexes<Int, Private<Issued>> {
  fn add_keys(edit self, _number: Int, row: Private<Issued>) {
    issued = row.read_for_index(@run)
    @customer.add(row.owner)
    @instrument.add(issued.instrument_id)
    @holding.add((row.owner, issued.instrument_id))
    @run.add_unique((issued.instrument_id, issued.certificate.run))
  }
}

// Whether a reminder at this time is well ahead of the due date, and well after the day of issue.
// It's meant to be two weeks ahead, but the rules don't know the lab's zone, which TZ can put a
// week out.
pub fn gives_notice(at: Moment, due_on: time.Date) -> Bool {
  24h * 6 <= due_on.start_of_day() - at <= 24h * 21
}

pub data ReminderIndexes { send_at: store.Due }

pub ReminderIndexes is store.Indexes<Int, Moment> {
  fn add_keys(edit self, _number: Int, at: Moment) { @send_at.add(at) }
}

pub data UndeliveredIndexes { customer: store.Index<Text> }

pub UndeliveredIndexes is store.Indexes<Int, Private<Text>> {
  fn add_keys(edit self, _number: Int, row: Private<Text>) { @customer.add(row.owner) }
}

// Each `Private` row is owned by the customer that it's about.
pub type State {
  // By the member's id. Only `rename_customer` changes a row.
  pub readonly customers: store.Table<Text, Private<Customer>> = store.Table(),
  // Only `move_instrument` changes a row's owner.
  pub readonly instruments: store.Table<Text, Private<Instrument>, store.InMemory, InstrumentIndexes> =
    store.Table(),
  // By number. Only `issue` adds to it.
  pub readonly certificates: store.Table<Int, Private<Issued>, store.InMemory, CertificateIndexes> =
    store.Table(),
  // When to send each reminder that isn't queued yet, by its certificate's number.
  pub readonly reminders: store.Table<Int, Moment, store.InMemory, ReminderIndexes> = store.Table(),
  // Why each reminder was given up, by its certificate's number. A superseded one isn't shown.
  pub undelivered: store.Table<Int, Private<Text>, store.InMemory, UndeliveredIndexes> =
    store.Table(),
  last_number: Int = 0,
}

pub State is store.Tables

pub fn State.add_customer(edit self, id: Str, name: Label) {
  // Each customer who was there already is just as they were.
  claim every other: Text {
    if (old self).customers.row(other) is some(row) { @customers.row(other) == some(row) }
  }

  @customers.insert(id, Private(id, Customer { name }))
}

pub fn State.rename_customer(edit self, id: Str, name: Label) {
  @customers.put(id, Private(id, Customer { name }))
}

pub fn State.add_instrument(edit self, id: Str, customer_id: Str, instrument: Instrument) {
  claim @keeps_customers_of(old self)

  @instruments.insert(id, Private(customer_id, instrument))
}

pub fn State.change_instrument(edit self, id: Str, instrument: Instrument) {
  claim @keeps_customers_of(old self)

  stored = @instruments.get(id) else panic("the caller found it")
  @instruments.put(id, Private(stored.owner, instrument))
}

// Whether each instrument that was there earlier still has the same customer.
spec fn State.keeps_customers_of(self, earlier: State) -> Bool {
  every id: Text {
    if earlier.instruments.row(id) is some(row) { @instruments.row(id)?.owner == some(row.owner) }
  }
}

// `instrument` is the row's present contents, which this module can't read.
pub fn State.move_instrument(edit self, id: Str, buyer_id: Str, instrument: Instrument) {
  @instruments.put(id, Private(buyer_id, instrument))
}

pub fn State.next_number(self) -> Int { @last_number + 1 }

pub fn State.is_latest(self, instrument_id: Str, number: Int) -> Bool {
  @certificates.all_with_key(it => it.instrument, instrument_id).after(number).count() == 0
}

// The numbers of an instrument's reminders that were given up, even the superseded ones.
pub fn State.undelivered_for(self, instrument_id: Str) -> List<Int> {
  numbers = @certificates.all_with_key(it => it.instrument, instrument_id).keys()
  numbers.filter(number => @undelivered.has(number))
}

// Saves a certificate under the next number, and returns that.
pub fn State.issue(edit self, take row: Private<Issued>, remind_at: Moment) -> Int {
  @last_number += 1
  @certificates.insert(@last_number, row)
  @reminders.insert(@last_number, remind_at)
  @last_number
}

pub fn State.unschedule(edit self, number: Int) { @reminders.remove(number) }

pub const database = saved_state.Database<State>.new()

pub State is saved_state.Stored {
  keeps_members = true
  keeps_jobs = true
  keeps_files = true

  // Every rule is checked as a change is saved, and one with a `proved require` is also proved of
  // every route and job. Those lines have to stay in this function: in a helper, even an inline
  // one, the prover would ask them of any two states. The conditions are in state_rules.stet.
  fn rules(before: State, after: State, edit tx: Tx) {
    // A new table won't compile until it's listed here, so that its rules aren't forgotten.
    State {
      customers: _,
      instruments: _,
      certificates: _,
      reminders: _,
      undelivered: _,
      last_number: _,
    } = after

    // Who may make a change.
    kept_to_lab =
      tx.keeps_rule("only the lab changes its records", only_lab_edits(before, after, tx))
    proved require kept_to_lab

    // Labels. This isn't proved, since some routes check theirs before the change begins, where
    // its proof can't see.
    tx.guard_rule(
      "a new name, serial number or unit is one line",
      labels_are_one_line(before, after),
    )

    // Instruments.
    kept_owned = tx.keeps_rule(
      "an instrument is never removed, and goes only to a customer",
      instruments_are_owned(before, after),
    )
    proved require kept_owned

    kept_intact = tx.keeps_rule(
      "an instrument that changes hands keeps its details",
      moves_keep_details(before, after),
    )
    proved require kept_intact

    // The series of certificates.
    kept_fixed = tx.keeps_rule(
      "a certificate is never changed or removed",
      certificates_are_fixed(before, after),
    )
    proved require kept_fixed

    kept_rising = tx.keeps_rule(
      "a new certificate's number is above all earlier ones",
      numbers_rise(before, after),
    )
    proved require kept_rising

    kept_gapless = tx.keeps_rule("no number is skipped", numbers_have_no_gaps(before, after))
    proved require kept_gapless

    // This one is about every row, so it's proved but never run. The `if` leaves out state.tests.
    if not tx.skips_proof {
      proved require if before.is_numbered_from_one() { after.is_numbered_from_one() }
    }

    // What a new certificate says. These proofs rest on `Draft` in issuing.stet.
    kept_matching = tx.keeps_rule(
      "a new certificate has its instrument's customer and current details",
      certificates_match_instruments(before, after),
    )
    proved require kept_matching

    kept_named = tx.keeps_rule(
      "a new certificate has its customer's current name",
      certificates_match_customers(before, after),
    )
    proved require kept_named

    kept_dated = tx.keeps_rule(
      "a due date follows from the day of issue and the interval",
      due_dates_are_right(before, after),
    )
    proved require kept_dated

    kept_marked = tx.keeps_rule(
      "a new certificate is marked as confirmed just if its scatter is wide",
      scatter_marks_are_right(before, after),
    )
    proved require kept_marked

    // Setting a reminder.
    kept_scheduled =
      tx.keeps_rule("a new certificate has a reminder", certificates_have_reminders(before, after))
    proved require kept_scheduled

    kept_in_time = tx.keeps_rule(
      "a reminder is set for shortly before its due date",
      reminders_give_notice(before, after),
    )
    proved require kept_in_time

    // Delivering a reminder. These aren't proved, since they rest on what the prover isn't told:
    // when a job runs, what the mail queue holds, and that older rows agree with each other.
    tx.guard_rule(
      "a reminder stays until its time has come",
      reminders_wait_for_their_time(before, after, tx),
    )
    tx.guard_rule(
      "a reminder leaves the schedule only with a mail queued for its customer",
      unscheduled_are_queued(before, after, tx),
    )
    tx.guard_rule(
      "an undelivered reminder leaves the list only with a mail queued for its customer",
      unlisted_are_queued(before, after, tx),
    )
    tx.guard_rule(
      "an undelivered reminder is listed under its instrument's customer",
      undelivered_match_instruments(before, after),
    )
    tx.guard_rule(
      "a move leaves none of its instrument's reminders undelivered",
      moves_leave_none_undelivered(before, after),
    )
  }
}
