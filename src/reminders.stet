// Mails a customer before an instrument falls due.
import error
import json { Json }
import settings
import smtp
import system
import time
import zone
import server/http { Request, Response, Staff }
import server/jobs
import server/mail
import server/members
import server/private_rows { Private }
import server/rules
import server/saved_state { Tx }
import server/store
import server/verbs { Verbs }
import ./access
import ./document
import ./lab { Lab }
import ./state { Certificate, Instrument, Issued, State, database, gives_notice }

// Two whole weeks, so that a reminder arrives on a weekday too.
const notice_days = 14

// The morning on which to send the reminder for this due date.
pub fn time_for(due: time.Date, lab_zone: zone.Zone) -> Moment {
  require 1 < due.year < 9999

  // It's nine hours after the lab's calendar first reaches the 14th day before.
  claim local_day(result - 9h, lab_zone) >= time.epoch_day(due) - 14
  claim every earlier: Moment {
    if earlier < result - 9h { local_day(earlier, lab_zone) < time.epoch_day(due) - 14 }
  }

  claim gives_notice(result, due)

  day = due.plus_days(-notice_days) else panic("it isn't near the year 0")
  start = lab_zone.start_of_day(day)
  prove lab_zone.to_local(start - 1us).date.is_before(day)
  start + 9h
}

spec fn local_day(at: Moment, lab_zone: zone.Zone) -> Int {
  time.epoch_day(lab_zone.to_local(at).date)
}

data Reminder { number: Int }
Reminder is Json { is_saved = true }

data Mails {}

Mails is jobs.Queue {
  name = "reminders"
  Value = Reminder
}

pub fn add_routes(edit router: http.Router<Text>) {
  router.read("GET /api/reminders/undelivered", list_undelivered)
  router.write("POST /api/customers/:id/reminders", retry)
}

pub fn add_jobs(edit router: http.Router<Text>) {
  router.background(() => jobs.when_due(database, s => s.reminders.times(it => it.send_at), queue))

  // Only `send` gives up, since the queue would do so without listing the reminder.
  router.background(() => {
    Mails {}.run(database, :one_peer, send, record, jobs.Options { give_up: :not_ever })
  })
}

fn queue(edit state: State, edit tx: Tx, number: Int) {
  // It takes only this reminder off the schedule, and queues the mail for that same certificate.
  claim before State.unschedule(_, dropped) { dropped == number }
  claim add_mail(number: number) called

  state.unschedule(number)
  add_mail(edit tx, customer_of(state, number), number)
}

pub fn add_mail(edit tx: Tx, customer_id: Str, number: Int) {
  claim jobs.Queue.add called

  Mails {}.add(edit tx, customer_id, Reminder { number })
}

pub fn has_mail_waiting(tx: Tx, customer_id: Str) -> Bool {
  Mails {}.count_for(tx, customer_id) > 0
}

type Outcome = delivered | superseded | given_up(address: Text, reason: Text)

// Fails if the reminder is worth another try.
fn send(job: jobs.Job<Reminder>) -> Outcome {
  claim if succeeds and result is :delivered { mail.try_send(_, _) returned :done(_) }
  claim if succeeds and result is :superseded {
    State.is_latest(_, _, job.value.number) returned false
  }

  // The mail is the one for this try's notice, and goes only to the address of that notice's
  // customer.
  claim before mail.try_send(_, message) {
    any notice_for(_, wanted) returned notice {
      wanted == job.value.number and any members.Members.get(_, id) returned some(account) {
        id == notice.customer_id
          and smtp.Address.parse_international(account.name) is some(address)
          and mail_for(wanted, notice, address) returned message
      }
    }
  }

  (state, number) = (database.state(), job.value.number)
  if not state.is_latest(issued_as(state, number).instrument_id, number) { return :superseded }

  // Each try finds its recipient afresh, since the instrument may have been moved.
  notice = notice_for(state, number)
  account = database.members().get(notice.customer_id) else panic("each customer has an account")
  address = smtp.Address.parse_international(account.name)
    else return :given_up(account.name, "the address can't be mailed")

  // Many mailboxes hide a mail whose key they've seen, and a buyer's isn't the seller's mail.
  suffix = if notice.certificate is none { "-{notice.customer_id}" } else { "" }
  verdict = mail.try_send("{job.idempotency_key}{suffix}", mail_for(number, notice, address))
  if verdict is :give_up(e, _) { return :given_up(account.name, "{e}") }

  // A reminder is worth trying until the due date.
  if verdict is :retry(e) | :busy(e) | :outcome_unknown(e)
      and Clock.now() - job.added_at >= 24h * notice_days {
    return :given_up(account.name, "{e}")
  }

  jobs.require_sent(verdict)
  :delivered
}

// Whom a reminder is for, and all that it may tell them.
data Notice {
  customer_id: Text,
  customer: Text,
  instrument: Instrument,
  due: time.Date,
  certificate: Certificate?,  // none if it's an earlier customer's
}

fn notice_for(state: State, number: Int) -> Notice {
  // It's for whoever has the certificate's instrument now, and gives that certificate's due date.
  claim if succeeds {
    state.certificates.row(number) is some(row)
      and row.read(private_rows.read_as(row.owner)) is some(issued)
      and state.instruments.row(issued.instrument_id)?.owner == some(result.customer_id)
      and result.due == issued.certificate.due
  }

  // Of someone else's certificate, it has nothing more. The rest is from the recipient's own rows.
  claim if succeeds and state.certificates.row(number)?.owner != some(result.customer_id) {
    result.certificate is none
      and state.customers.row(result.customer_id) is some(stored)
      and stored.read(private_rows.read_as(result.customer_id)) is some(customer)
      and result.customer == customer.name
      and any id: Text {
        state.instruments.row(id) == some(Private(result.customer_id, result.instrument))
      }
  }

  Issued { instrument_id, certificate, .. } = issued_as(state, number)
  customer_id = customer_of(state, number)
  if state.certificates.get(number)?.owner == some(customer_id) {
    Certificate { customer, instrument, due, .. } = certificate
    return Notice { customer_id, customer, instrument, due, certificate }
  }

  buyer = access.recipient_viewer(customer_id)
  Notice {
    customer_id,
    customer: buyer.found(state.customers.get(customer_id)).name,
    instrument: buyer.found(state.instruments.get(instrument_id)),
    due: certificate.due,
    certificate: none,
  }
}

fn mail_for(number: Int, notice: Notice, address: smtp.Address) -> smtp.Mail {
  claim result.to.size == 1 and result.to[0].address == address
  claim result.cc.is_empty() and result.bcc.is_empty()

  (lab, instrument) = (settings.Given<Lab>.get(), notice.instrument)
  var details = ""
  if notice.certificate is some(certificate) {
    if certificate.verdict is some(given) {
      details.add("Verdict on {certificate.issued}: {given.name}. {document.meaning(given)}\n\n")
    }

    details.add("Its certificate is at {lab.site}/certificates/{number}\n\n")
  }

  smtp.Mail {
    sender: smtp.Mailbox { name: lab.name, address: lab.address },
    to: [smtp.Mailbox { name: "", address }],
    subject: "Calibration due on {notice.due}: {instrument.name}",
    text: """
      Dear {notice.customer},

      Your {instrument.name}, serial number {instrument.serial}, is due for calibration on {notice.due}.

      {details}{lab.name}
      """,
  }
}

// This runs in the change that ends the reminder's job.
fn record(edit state: State, edit tx: Tx, reminder: Reminder, outcome: Outcome) {
  claim if outcome is :given_up(_, _) {
    state.undelivered.row(reminder.number) is not none or add_mail(number: reminder.number) called
  }

  :given_up(address, reason) = outcome else return
  customer_id = customer_of(state, reminder.number)

  // If the customer or their address has changed since that try began, the new one hasn't had its
  // chance.
  if tx.members.get(customer_id)?.name == some(address) {
    state.undelivered.put(reminder.number, Private(customer_id, reason))
  } else {
    add_mail(edit tx, customer_id, reminder.number)
  }
}

// This may be a seller's, so a mail takes from it only what `notice_for` does.
fn issued_as(state: State, number: Int) -> Issued {
  row = state.certificates.get(number) else panic("a reminder is for a certificate")
  access.recipient_viewer(row.owner).found(row)
}

// Whoever has this certificate's instrument now.
fn customer_of(state: State, number: Int) -> Text {
  state.instruments.get(issued_as(state, number).instrument_id)?.owner
    else panic("an instrument is never removed")
}

// Earlier versions let the queue give up, and it forgets such a job after 30 days.
pub fn list_given_up_jobs() {
  stuck = store.read_state(database.jobs(), all => all.stuck(Mails {}, most: system.no_limit))
  given_up = stuck.filter(job => job.is_given_up)
  if given_up.is_empty() { return }

  database.change(rules.no_caller(), (state, tx) => {
    for job in given_up {
      Mails {}.cancel(edit tx, job)
      number = job.value.number
      state.undelivered.put(number, Private(customer_of(state, number), job.last_error))
    }
  })
}

data Undelivered is Json { number: Int, customer_id: Text, due: time.Date, reason: Text }
data UndeliveredList is Json { items: List<Undelivered> }

fn list_undelivered(caller: Staff<Text>, request: Request) -> UndeliveredList {
  database.read(request, state => {
    viewer = access.staff_viewer(caller)
    items = state.undelivered.all().to_list().filter_map(((number, row)) => {
      issued = viewer.found(state.certificates.get(number))
      if not state.is_latest(issued.instrument_id, number) { return none }
      Undelivered {
        number,
        customer_id: row.owner,
        due: issued.certificate.due,
        reason: viewer.found(row),
      }
    })

    UndeliveredList { items }
  })
}

fn retry(caller: Staff<Text>, request: Request, id: Str) -> Response {
  database.write(request, caller, (state, tx) => {
    if not state.customers.has(id) { fail error.not_found() }
    try_again(edit state, edit tx, id)
    http.empty(202)
  })
}

// Takes a customer's reminders off the list of undelivered ones, and queues their mail again.
pub fn try_again(edit state: State, edit tx: Tx, customer_id: Str) {
  for number in state.undelivered.all_with_key(it => it.customer, customer_id).keys() {
    state.undelivered.remove(number)
    add_mail(edit tx, customer_id, number)
  }
}

// Queues an instrument's undelivered reminders again, for the customer that it's been moved to.
pub fn hand_over(edit state: State, edit tx: Tx, instrument_id: Str, buyer_id: Str) {
  for number in state.undelivered_for(instrument_id) {
    state.undelivered.remove(number)
    add_mail(edit tx, buyer_id, number)
  }
}
