// The condition of each rule in `State.rules`, in the same order. Each looks only at what changed.
part of state

fn only_lab_edits(before: State, after: State, tx: Tx) -> Bool {
  is_by_lab = tx.role >= technician_role
  after.customers.all_changes(before.customers, (_, _, _) => is_by_lab)
    and after.instruments.all_changes(before.instruments, (_, _, _) => is_by_lab)
    and after.certificates.all_changes(before.certificates, (_, _, _) => is_by_lab)
}

fn labels_are_one_line(before: State, after: State) -> Bool {
  in_customers = after.customers.all_changes(before.customers, (_, was, now) => {
    row = now else return true
    labels.may_save(contents(row).name, was.map(saved => contents(saved).name))
  })

  in_instruments = after.instruments.all_changes(before.instruments, (_, was, now) => {
    row = now else return true
    contents(row).field_with_bad_label(was.map(saved => contents(saved))) is none
  })

  in_certificates = all_new_certificates(before, after, (_, issued) => {
    labels.may_save(issued.certificate.run) and labels.may_save(issued.certificate.lab)
  })

  in_customers and in_instruments and in_certificates
}

fn instruments_are_owned(before: State, after: State) -> Bool {
  after.instruments.all_changes(before.instruments, (_, was, now) => {
    now is some(row) and (was?.owner == some(row.owner) or after.customers.has(row.owner))
  })
}

fn moves_keep_details(before: State, after: State) -> Bool {
  after.instruments.all_changes(before.instruments, (_, was, now) => {
    (some(sold), some(bought)) = (was, now) else return true
    sold.owner == bought.owner or contents(sold) == contents(bought)
  })
}

fn certificates_are_fixed(before: State, after: State) -> Bool {
  after.certificates.all_old_rows(before.certificates, _ => false)
}

fn numbers_rise(before: State, after: State) -> Bool {
  after.last_number >= before.last_number
    and after.certificates.all_changes(before.certificates, (number, _, _) => {
      before.last_number < number <= after.last_number
    })
}

fn numbers_have_no_gaps(before: State, after: State) -> Bool {
  every taken in before.last_number..after.last_number { after.certificates.has(taken + 1) }
}

// The certificates' numbers are just 1, 2, 3 and so on.
spec fn State.is_numbered_from_one(self) -> Bool {
  @last_number >= 0 and every number: Int {
    (@certificates.row(number) is not none) == (1 <= number <= @last_number)
  }
}

pub proof fn new_state_is_numbered_from_one() { claim State {}.is_numbered_from_one() }

fn certificates_match_instruments(before: State, after: State) -> Bool {
  all_new_certificates(before, after, (owner, issued) => {
    after.instruments.get(issued.instrument_id)
      == some(Private(owner, issued.certificate.instrument))
  })
}

fn certificates_match_customers(before: State, after: State) -> Bool {
  all_new_certificates(before, after, (owner, issued) => {
    after.customers.get(owner) is some(row) and contents(row).name == issued.certificate.customer
  })
}

fn due_dates_are_right(before: State, after: State) -> Bool {
  all_new_certificates(before, after, (_, issued) => issued.certificate.has_right_due_date())
}

fn scatter_marks_are_right(before: State, after: State) -> Bool {
  all_new_certificates(before, after, (_, issued) => issued.certificate.has_right_scatter_mark())
}

fn certificates_have_reminders(before: State, after: State) -> Bool {
  after.certificates.all_changes(before.certificates, (number, _, _) => after.reminders.has(number))
}

fn reminders_give_notice(before: State, after: State) -> Bool {
  after.reminders.all_changes(before.reminders, (number, _, now) => {
    at = now else return true
    after.certificates.get(number) is some(row) and gives_notice(at, contents(row).certificate.due)
  })
}

fn reminders_wait_for_their_time(before: State, after: State, tx: Tx) -> Bool {
  after.reminders.all_old_rows(before.reminders, at => at <= tx.now)
}

fn unscheduled_are_queued(before: State, after: State, tx: Tx) -> Bool {
  after.reminders.all_changes(
    before.reminders,
    (number, _, now) => stays_or_is_queued(after, tx, number, now),
  )
}

fn unlisted_are_queued(before: State, after: State, tx: Tx) -> Bool {
  after.undelivered.all_changes(
    before.undelivered,
    (number, _, now) => stays_or_is_queued(after, tx, number, now),
  )
}

// Whether a reminder still has its row, or else some mail is waiting for its customer.
fn stays_or_is_queued<T>(state: State, tx: Tx, number: Int, row: T?) -> Bool {
  row is not none
    or (state.customer_to_remind(number) is some(id) and reminding.has_mail_waiting(tx, id))
}

fn undelivered_match_instruments(before: State, after: State) -> Bool {
  after.undelivered.all_changes(before.undelivered, (number, _, now) => {
    now is none or now?.owner == after.customer_to_remind(number)
  })
}

fn moves_leave_none_undelivered(before: State, after: State) -> Bool {
  after.instruments.all_changes(before.instruments, (id, was, now) => {
    was?.owner == now?.owner or after.undelivered_for(id).is_empty()
  })
}

// Whoever has this certificate's instrument now. It checks the reminders' own `customer_of`, so the
// two stay separate.
fn State.customer_to_remind(self, number: Int) -> Text? {
  try @certificates.read(number, row => @instruments.get(contents(row).instrument_id)?.owner)
}

// Whether `rule` holds of each certificate that the change saves, given its owner's id.
inline fn all_new_certificates(before: State, after: State, rule: fn(Str, Issued) -> Bool) -> Bool {
  after.certificates.all_changes(before.certificates, (_, _, now) => {
    row = now else return true
    rule(row.owner, contents(row))
  })
}

// This opens anyone's row, so a claim in main.stet keeps it to the rules.
fn contents<T: Copy + Owned>(row: Private<T>) -> read T {
  row.read(private_rows.read_as(row.owner)) else panic("its owner may read it")
}
