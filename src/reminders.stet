// Mails a customer before an instrument falls due.
import error
import json { Json }
import settings
import smtp
import system
import time
import zone
import server/http { Request, Response, Staff }
import server/jobs
import server/mail
import server/private_rows { Private }
import server/rules
import server/saved_state { Tx }
import server/store
import server/verbs { Verbs }
import ./access
import ./document
import ./lab { Lab }
import ./state { Certificate, State, database, gives_notice }

// Two whole weeks, so that a reminder arrives on a weekday too.
const notice_days = 14

// The morning on which to send the reminder for this due date.
pub fn time_for(due: time.Date, lab_zone: zone.Zone) -> Moment {
  require 1 < due.year < 9999

  // It's nine hours after the lab's calendar first reaches the 14th day before.
  claim local_day(result - 9h, lab_zone) >= time.epoch_day(due) - 14
  claim every earlier: Moment {
    if earlier < result - 9h { local_day(earlier, lab_zone) < time.epoch_day(due) - 14 }
  }

  claim gives_notice(result, due)

  day = due.plus_days(-notice_days) else panic("it isn't near the year 0")
  start = lab_zone.start_of_day(day)
  prove lab_zone.to_local(start - 1us).date.is_before(day)
  start + 9h
}

spec fn local_day(at: Moment, lab_zone: zone.Zone) -> Int {
  time.epoch_day(lab_zone.to_local(at).date)
}

data Reminder { number: Int }
Reminder is Json { is_saved = true }

data Mails {}

Mails is jobs.Queue {
  name = "reminders"
  Value = Reminder
}

pub fn add_routes(edit router: http.Router<Text>) {
  router.read("GET /api/reminders/undelivered", list_undelivered)
  router.write("POST /api/customers/:id/reminders", retry)
}

pub fn add_jobs(edit router: http.Router<Text>) {
  router.background(() => jobs.when_due(database, s => s.reminders.times(it => it.send_at), queue))

  // Only `send` gives up, since the queue would do so without listing the reminder.
  router.background(() => {
    Mails {}.run(database, :one_peer, send, record, jobs.Options { give_up: :not_ever })
  })
}

fn queue(edit state: State, edit tx: Tx, number: Int) {
  // It takes only this reminder off the schedule, and queues the mail for that same certificate.
  claim before State.unschedule(_, dropped) { dropped == number }
  claim add_mail(number: number) called

  row = state.certificates.get(number) else panic("a reminder is for a certificate")
  state.unschedule(number)
  add_mail(edit tx, row.owner, number)
}

pub fn add_mail(edit tx: Tx, customer_id: Str, number: Int) {
  claim jobs.Queue.add called

  Mails {}.add(edit tx, customer_id, Reminder { number })
}

pub fn has_mail_waiting(tx: Tx, customer_id: Str) -> Bool {
  Mails {}.count_for(tx, customer_id) > 0
}

type Outcome = delivered | superseded | given_up(address: Text, reason: Text)

// Fails if the reminder is worth another try.
fn send(job: jobs.Job<Reminder>) -> Outcome {
  claim if succeeds and result is :delivered { mail.try_send(_, _) returned :done(_) }
  claim if succeeds and result is :superseded {
    State.is_latest(_, _, job.value.number) returned false
  }

  (state, number) = (database.state(), job.value.number)
  row = state.certificates.get(number) else panic("a reminder is for a certificate")
  issued = access.recipient_viewer(row.owner).found(row)
  if not state.is_latest(issued.instrument_id, number) { return :superseded }

  account = database.members().get(row.owner) else panic("each customer has an account")
  address = smtp.Address.parse_international(account.name)
    else return :given_up(account.name, "the address can't be mailed")
  verdict = mail.try_send(job.idempotency_key, mail_for(number, issued.certificate, address))
  if verdict is :give_up(e, _) { return :given_up(account.name, "{e}") }

  // A reminder is worth trying until the due date.
  if verdict is :retry(e) | :busy(e) | :outcome_unknown(e)
      and Clock.now() - job.added_at >= 24h * notice_days {
    return :given_up(account.name, "{e}")
  }

  jobs.require_sent(verdict)
  :delivered
}

fn mail_for(number: Int, certificate: Certificate, address: smtp.Address) -> smtp.Mail {
  (lab, instrument) = (settings.Given<Lab>.get(), certificate.instrument)
  verdict = match certificate.verdict {
    some(given) => "Verdict on {certificate.issued}: {given.name}. {document.meaning(given)}\n\n"
    none => ""
  }

  smtp.Mail {
    sender: smtp.Mailbox { name: lab.name, address: lab.address },
    to: [smtp.Mailbox { name: "", address }],
    subject: "Calibration due on {certificate.due}: {instrument.name}",
    text: """
      Dear {certificate.customer},

      Your {instrument.name}, serial number {instrument.serial}, is due for calibration on {certificate.due}.

      {verdict}Its certificate is at {lab.site}/certificates/{number}

      {lab.name}
      """,
  }
}

// This runs in the change that ends the reminder's job.
fn record(edit state: State, edit tx: Tx, reminder: Reminder, outcome: Outcome) {
  claim if outcome is :given_up(_, _) {
    state.undelivered.row(reminder.number) is not none or add_mail(number: reminder.number) called
  }

  :given_up(address, reason) = outcome else return
  customer_id = customer_of(state, reminder.number)

  // If the address has changed since that try began, the new one hasn't had its chance.
  if tx.members.get(customer_id)?.name == some(address) {
    state.undelivered.put(reminder.number, Private(customer_id, reason))
  } else {
    add_mail(edit tx, customer_id, reminder.number)
  }
}

fn customer_of(state: State, number: Int) -> Text {
  state.certificates.get(number)?.owner else panic("a reminder is for a certificate")
}

// Earlier versions let the queue give up, and it forgets such a job after 30 days.
pub fn list_given_up_jobs() {
  stuck = store.read_state(database.jobs(), all => all.stuck(Mails {}, most: system.no_limit))
  given_up = stuck.filter(job => job.is_given_up)
  if given_up.is_empty() { return }

  database.change(rules.no_caller(), (state, tx) => {
    for job in given_up {
      Mails {}.cancel(edit tx, job)
      number = job.value.number
      state.undelivered.put(number, Private(customer_of(state, number), job.last_error))
    }
  })
}

data Undelivered is Json { number: Int, customer_id: Text, due: time.Date, reason: Text }
data UndeliveredList is Json { items: List<Undelivered> }

fn list_undelivered(caller: Staff<Text>, request: Request) -> UndeliveredList {
  database.read(request, state => {
    viewer = access.staff_viewer(caller)
    items = state.undelivered.all().to_list().filter_map(((number, row)) => {
      issued = viewer.found(state.certificates.get(number))
      if not state.is_latest(issued.instrument_id, number) { return none }
      Undelivered {
        number,
        customer_id: row.owner,
        due: issued.certificate.due,
        reason: viewer.found(row),
      }
    })

    UndeliveredList { items }
  })
}

fn retry(caller: Staff<Text>, request: Request, id: Str) -> Response {
  database.write(request, caller, (state, tx) => {
    if not state.customers.has(id) { fail error.not_found() }
    try_again(edit state, edit tx, id)
    http.empty(202)
  })
}

// Takes a customer's reminders off the list of undelivered ones, and queues their mail again.
pub fn try_again(edit state: State, edit tx: Tx, customer_id: Str) {
  for number in state.undelivered.all_with_key(it => it.customer, customer_id).keys() {
    state.undelivered.remove(number)
    add_mail(edit tx, customer_id, number)
  }
}
