// The stored data, and the rules that every change to it has to follow.
import json { Json }
import time
import server/attachments
import server/private_rows { Private }
import server/saved_state { Tx }
import server/store
import ./accuracy { Accuracy }
import ./analysis { Analysis }
import ./due { Months }
import ./grubbs { MinPoints }
import ./labels
import ./levels { Level, Verdict }
import ./reminders as reminding

// A member's role. Each includes the ones below it, and a customer's is 0.
pub const technician_role = 1
pub const manager_role = 2

// A name, a serial number or the like, which goes on a certificate and in a mail's subject.
// A new one has to pass src/labels.stet too.
pub type Label = Text
  where not it.is_blank() and it.size <= 200 and it.bytes.all(byte => byte >= ' ' and byte != 127),
    "must be one line of 1 to 200 bytes"

// A customer's mail address is the name of their account.
pub data Customer { name: Label }

// `unit` is that of both the references and the readings.
pub data Instrument {
  name: Label,
  serial: Label,
  unit: Label,
  interval_months: Months,
  min_points: MinPoints = 5,
  accuracy: Accuracy? = none,
}

pub Instrument is Json

pub data InstrumentIndexes { customer: store.Index<Text> }

pub InstrumentIndexes is store.Indexes<Text, Private<Instrument>> {
  fn add_keys(edit self, _id: Text, row: Private<Instrument>) { @customer.add(row.owner) }
}

// All that a certificate says, as it was on the day of issue.
pub data Certificate {
  lab: Text,
  technician: Text,
  customer: Text,
  instrument: Instrument,
  run: Text,
  run_sha256: Text,
  issued: time.Date,
  due: time.Date,
  analysis: Analysis,
  // Whether the scatter was wide, and the technician confirmed the readings.
  scatter_confirmed: Bool = false,
  // It has neither of these unless its instrument had an accuracy.
  verdict: Verdict? = none,
  levels: List<Level> = [],
}

pub Certificate is Json { writes_null = true }

pub fn Certificate.has_right_due_date(self) -> Bool {
  due.due_date(@issued, @instrument.interval_months) == some(@due)
}

pub fn Certificate.has_right_scatter_mark(self) -> Bool {
  @scatter_confirmed == @analysis.is_scatter_wide()
}

pub data Issued {
  instrument_id: Text,
  certificate: Certificate,
  run_file: attachments.File,
  document: attachments.File,
}

// `holding` is a customer's id and an instrument's. `run` is an instrument's id and a run's name.
pub data CertificateIndexes {
  customer: store.Index<Text>,
  instrument: store.Index<Text>,
  holding: store.Index<(Text, Text)>,
  run: store.Index<(Text, Text)>,
}

pub CertificateIndexes is store.Indexes<Int, Private<Issued>> {
  fn add_keys(edit self, _number: Int, row: Private<Issued>) {
    issued = row.read_for_index(@run)
    @customer.add(row.owner)
    @instrument.add(issued.instrument_id)
    @holding.add((row.owner, issued.instrument_id))
    @run.add_unique((issued.instrument_id, issued.certificate.run))
  }
}

// Whether a reminder at this time is well ahead of the due date, and well after the day of issue.
// It's meant to be two weeks ahead, but the rules don't know the lab's zone, which TZ can put a
// week out.
pub fn gives_notice(at: Moment, due_on: time.Date) -> Bool {
  24h * 6 <= due_on.start_of_day() - at <= 24h * 21
}

pub data ReminderIndexes { send_at: store.Due }

pub ReminderIndexes is store.Indexes<Int, Moment> {
  fn add_keys(edit self, _number: Int, at: Moment) { @send_at.add(at) }
}

pub data UndeliveredIndexes { customer: store.Index<Text> }

pub UndeliveredIndexes is store.Indexes<Int, Private<Text>> {
  fn add_keys(edit self, _number: Int, row: Private<Text>) { @customer.add(row.owner) }
}

// Each `Private` row is owned by the customer that it's about.
pub type State {
  // By the member's id. Only `rename_customer` changes a row.
  pub readonly customers: store.Table<Text, Private<Customer>> = store.Table(),
  // Only `move_instrument` changes a row's owner.
  pub readonly instruments: store.Table<Text, Private<Instrument>, store.InMemory, InstrumentIndexes> =
    store.Table(),
  // By number. Only `issue` adds to it.
  pub readonly certificates: store.Table<Int, Private<Issued>, store.InMemory, CertificateIndexes> =
    store.Table(),
  // When to send each reminder that isn't queued yet, by its certificate's number.
  pub readonly reminders: store.Table<Int, Moment, store.InMemory, ReminderIndexes> = store.Table(),
  // Why each reminder was given up, by its certificate's number. A superseded one isn't shown.
  pub undelivered: store.Table<Int, Private<Text>, store.InMemory, UndeliveredIndexes> =
    store.Table(),
  last_number: Int = 0,
}

pub State is store.Tables

pub fn State.add_customer(edit self, id: Str, name: Label) {
  // Each customer who was there already is just as they were.
  claim every other: Text {
    if (old self).customers.row(other) is some(row) { @customers.row(other) == some(row) }
  }

  @customers.insert(id, Private(id, Customer { name }))
}

pub fn State.rename_customer(edit self, id: Str, name: Label) {
  @customers.put(id, Private(id, Customer { name }))
}

pub fn State.add_instrument(edit self, id: Str, customer_id: Str, instrument: Instrument) {
  claim @keeps_customers_of(old self)

  @instruments.insert(id, Private(customer_id, instrument))
}

pub fn State.change_instrument(edit self, id: Str, instrument: Instrument) {
  claim @keeps_customers_of(old self)

  stored = @instruments.get(id) else panic("the caller found it")
  @instruments.put(id, Private(stored.owner, instrument))
}

// Whether each instrument that was there earlier still has the same customer.
spec fn State.keeps_customers_of(self, earlier: State) -> Bool {
  every id: Text {
    if earlier.instruments.row(id) is some(row) { @instruments.row(id)?.owner == some(row.owner) }
  }
}

// `instrument` is the row's present contents, which this module can't read.
pub fn State.move_instrument(edit self, id: Str, buyer_id: Str, instrument: Instrument) {
  @instruments.put(id, Private(buyer_id, instrument))
}

pub fn State.next_number(self) -> Int { @last_number + 1 }

pub fn State.is_latest(self, instrument_id: Str, number: Int) -> Bool {
  @certificates.all_with_key(it => it.instrument, instrument_id).after(number).count() == 0
}

// The numbers of an instrument's reminders that were given up, even the superseded ones.
pub fn State.undelivered_for(self, instrument_id: Str) -> List<Int> {
  numbers = @certificates.all_with_key(it => it.instrument, instrument_id).keys()
  numbers.filter(number => @undelivered.has(number))
}

// Saves a certificate under the next number, and returns that.
pub fn State.issue(edit self, take row: Private<Issued>, remind_at: Moment) -> Int {
  @last_number += 1
  @certificates.insert(@last_number, row)
  @reminders.insert(@last_number, remind_at)
  @last_number
}

pub fn State.unschedule(edit self, number: Int) { @reminders.remove(number) }

// Whoever has this certificate's instrument now. Only the rules may use this, since it reads any
// row.
fn State.customer_to_remind(self, number: Int) -> Text? {
  try @certificates.read(number, row => {
    issued = try row.read(private_rows.read_as(row.owner))
    @instruments.get(issued.instrument_id)?.owner
  })
}

// Only the rules may use this, since it reads any row.
fn contents<T: Copy + Owned>(stored: Private<T>?) -> T? {
  row = try stored
  row.read(private_rows.read_as(row.owner))
}

// The certificates' numbers are just 1, 2, 3 and so on. `State.rules` proves that this stays true.
spec fn State.is_numbered_from_one(self) -> Bool {
  @last_number >= 0 and every number: Int {
    (@certificates.row(number) is not none) == (1 <= number <= @last_number)
  }
}

pub proof fn new_state_is_numbered_from_one() { claim State {}.is_numbered_from_one() }

pub const database = saved_state.Database<State>.new()

pub State is saved_state.Stored {
  keeps_members = true
  keeps_jobs = true
  keeps_files = true

  fn rules(before: State, after: State, edit tx: Tx) {
    // A new table won't compile until it's listed here.
    State { customers, instruments, certificates, reminders, undelivered, last_number } = after

    is_by_lab = tx.role >= technician_role
    only_lab_edits = customers.all_changes(before.customers, (_, _, _) => is_by_lab)
      and instruments.all_changes(before.instruments, (_, _, _) => is_by_lab)
      and certificates.all_changes(before.certificates, (_, _, _) => is_by_lab)
    tx.guard_rule("only the lab changes its records", only_lab_edits)

    are_one_line = customers.all_changes(before.customers, (_, was, now) => {
      labels.may_save(contents(now)?.name else return true, contents(was)?.name)
    })
      and instruments.all_changes(before.instruments, (_, was, now) => {
        labels.refused_field(contents(now) else return true, contents(was)) is none
      })
      and certificates.all_changes(before.certificates, (_, _, now) => {
        issued = contents(now) else return true
        labels.may_save(issued.certificate.run) and labels.may_save(issued.certificate.lab)
      })

    tx.guard_rule("a new name, serial number or unit is one line", are_one_line)

    are_owned = instruments.all_changes(before.instruments, (_, was, now) => {
      now is some(row) and (was?.owner == some(row.owner) or customers.has(row.owner))
    })

    kept_owned =
      tx.keeps_rule("an instrument is never removed, and goes only to a customer", are_owned)
    proved require kept_owned

    are_intact = instruments.all_changes(before.instruments, (_, was, now) => {
      (some(sold), some(bought)) = (was, now) else return true
      sold.owner == bought.owner
        or sold.read(private_rows.read_as(sold.owner))
          == bought.read(private_rows.read_as(bought.owner))
    })

    kept_intact = tx.keeps_rule("an instrument that changes hands keeps its details", are_intact)
    proved require kept_intact

    are_fixed = certificates.all_old_rows(before.certificates, _ => false)
    kept_fixed = tx.keeps_rule("a certificate is never changed or removed", are_fixed)
    proved require kept_fixed

    numbers_rise = last_number >= before.last_number
      and certificates.all_changes(before.certificates, (number, _, _) => {
        before.last_number < number <= last_number
      })

    kept_rising =
      tx.keeps_rule("a new certificate's number is above all earlier ones", numbers_rise)
    proved require kept_rising

    has_no_gaps = every taken in before.last_number..last_number { certificates.has(taken + 1) }
    kept_gapless = tx.keeps_rule("no number is skipped", has_no_gaps)
    proved require kept_gapless

    match_instruments = certificates.all_changes(before.certificates, (_, _, now) => {
      row = now else return true
      issued = row.read(private_rows.read_as(row.owner)) else return false
      instruments.get(issued.instrument_id)
        == some(Private(row.owner, issued.certificate.instrument))
    })

    kept_matching = tx.keeps_rule(
      "a new certificate has its instrument's customer and current details",
      match_instruments,
    )
    proved require kept_matching

    match_customers = certificates.all_changes(before.certificates, (_, _, now) => {
      row = now else return true
      issued = row.read(private_rows.read_as(row.owner)) else return false
      stored = customers.get(row.owner) else return false
      customer = stored.read(private_rows.read_as(row.owner)) else return false
      customer.name == issued.certificate.customer
    })

    kept_named = tx.keeps_rule("a new certificate has its customer's current name", match_customers)
    proved require kept_named

    are_dated = certificates.all_changes(before.certificates, (_, _, now) => {
      row = now else return true
      issued = row.read(private_rows.read_as(row.owner)) else return false
      issued.certificate.has_right_due_date()
    })

    kept_dated =
      tx.keeps_rule("a due date follows from the day of issue and the interval", are_dated)
    proved require kept_dated

    are_marked = certificates.all_changes(before.certificates, (_, _, now) => {
      row = now else return true
      issued = row.read(private_rows.read_as(row.owner)) else return false
      issued.certificate.has_right_scatter_mark()
    })

    kept_marked = tx.keeps_rule(
      "a new certificate is marked as confirmed just if its scatter is wide",
      are_marked,
    )
    proved require kept_marked

    are_scheduled =
      certificates.all_changes(before.certificates, (number, _, _) => reminders.has(number))
    kept_scheduled = tx.keeps_rule("a new certificate has a reminder", are_scheduled)
    proved require kept_scheduled

    are_in_time = reminders.all_changes(before.reminders, (number, _, now) => {
      at = now else return true
      row = certificates.get(number) else return false
      issued = row.read(private_rows.read_as(row.owner)) else return false
      gives_notice(at, issued.certificate.due)
    })

    kept_in_time = tx.keeps_rule("a reminder is set for shortly before its due date", are_in_time)
    proved require kept_in_time

    none_dropped = reminders.all_old_rows(before.reminders, at => at <= tx.now)
    tx.guard_rule("a reminder stays until its time has come", none_dropped)

    are_queued = reminders.all_changes(before.reminders, (number, _, now) => {
      now is not none
        or (after.customer_to_remind(number) is some(id) and reminding.has_mail_waiting(tx, id))
    })

    tx.guard_rule(
      "a reminder leaves the schedule only with a mail queued for its customer",
      are_queued,
    )

    are_retried = undelivered.all_changes(before.undelivered, (number, _, now) => {
      now is not none
        or (after.customer_to_remind(number) is some(id) and reminding.has_mail_waiting(tx, id))
    })

    tx.guard_rule(
      "an undelivered reminder leaves the list only with a mail queued for its customer",
      are_retried,
    )

    are_listed_rightly = undelivered.all_changes(before.undelivered, (number, _, now) => {
      now is none or now?.owner == after.customer_to_remind(number)
    })

    tx.guard_rule(
      "an undelivered reminder is listed under its instrument's customer",
      are_listed_rightly,
    )

    are_handed_over = instruments.all_changes(before.instruments, (id, was, now) => {
      was?.owner == now?.owner or after.undelivered_for(id).is_empty()
    })

    tx.guard_rule("a move leaves none of its instrument's reminders undelivered", are_handed_over)

    if not tx.skips_proof {
      proved require if before.is_numbered_from_one() { after.is_numbered_from_one() }
    }
  }
}
