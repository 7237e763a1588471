// Mails a customer before an instrument falls due.
import error
import json { Json }
import settings
import smtp
import system
import time
import zone
import server/http { Request, Response, Staff }
import server/jobs
import server/mail
import server/saved_state { Tx }
import server/verbs { Verbs }
import ./access
import ./lab { Lab }
import ./state { State, database, gives_notice }

// Two whole weeks, so that a reminder arrives on a weekday too.
const notice_days = 14

// The morning on which to send the reminder for this due date.
pub fn time_for(due: time.Date, lab_zone: zone.Zone) -> Moment {
  require 1 < due.year < 9999

  // It's nine hours after the lab's calendar first reaches the 14th day before.
  claim local_day(result - 9h, lab_zone) >= time.epoch_day(due) - 14
  claim every earlier: Moment {
    if earlier < result - 9h { local_day(earlier, lab_zone) < time.epoch_day(due) - 14 }
  }

  claim gives_notice(result, due)

  day = due.plus_days(-notice_days) else panic("it isn't near the year 0")
  start = lab_zone.start_of_day(day)
  prove lab_zone.to_local(start - 1us).date.is_before(day)
  start + 9h
}

spec fn local_day(at: Moment, lab_zone: zone.Zone) -> Int {
  time.epoch_day(lab_zone.to_local(at).date)
}

data Reminder { number: Int }
Reminder is Json { is_saved = true }

data Mails {}

Mails is jobs.Queue {
  name = "reminders"
  Value = Reminder
}

pub fn add_routes(edit router: http.Router<Text>) {
  router.read("GET /api/reminders/undelivered", list_undelivered)
  router.write("POST /api/customers/:id/reminders", retry)
}

pub fn add_jobs(edit router: http.Router<Text>) {
  router.background(() => jobs.when_due(database, s => s.reminders.times(it => it.send_at), queue))

  // A reminder is worth trying until the due date. The queue's given-up jobs are the list of
  // undelivered reminders, so they mustn't expire.
  router.background(() => {
    Mails {}.run_calls(database, :one_peer, send, jobs.Options {
      give_up: :after(24h * notice_days),
      keep_given_up_for: forever,
    })
  })
}

fn queue(edit state: State, edit tx: Tx, number: Int) {
  // It takes only this reminder off the schedule, and queues the mail for that same certificate.
  claim before State.unschedule(_, dropped) { dropped == number }
  claim add_mail(number: number) called

  row = state.certificates.get(number) else panic("a reminder is for a certificate")
  state.unschedule(number)
  add_mail(edit tx, row.owner, number)
}

pub fn add_mail(edit tx: Tx, customer_id: Str, number: Int) {
  claim jobs.Queue.add called

  Mails {}.add(edit tx, customer_id, Reminder { number })
}

pub fn has_mail_waiting(tx: Tx, customer_id: Str) -> Bool {
  Mails {}.count_for(tx, customer_id) > 0
}

fn send(job: jobs.Job<Reminder>) {
  // The job ends only if the relay has taken the mail, or there's none to send.
  claim if succeeds {
    mail_for(_) returned none or mail.try_send(_, _) returned :done(_)
  }

  if mail_for(job.value.number) is some(message) {
    jobs.require_sent(mail.try_send(job.idempotency_key, message))
  }
}

// Returns none if the instrument has been calibrated again since.
fn mail_for(number: Int) -> smtp.Mail? {
  (state, lab) = (database.state(), settings.Given<Lab>.get())
  row = state.certificates.get(number) else panic("a reminder is for a certificate")
  issued = access.recipient_viewer(row.owner).found(row)
  if not state.is_latest(issued.instrument_id, number) { return none }

  account = database.members().get(row.owner) else panic("each customer has an account")
  address = smtp.Address.parse_international(account.name)
    else fail jobs.give_up(error.other("the address for certificate {number} can't be mailed"))
  (certificate, instrument) = (issued.certificate, issued.certificate.instrument)
  smtp.Mail {
    sender: smtp.Mailbox { name: lab.name, address: lab.address },
    to: [smtp.Mailbox { name: "", address }],
    subject: "Calibration due on {certificate.due}: {instrument.name}",
    text: """
      Dear {certificate.customer},

      Your {instrument.name}, serial number {instrument.serial}, is due for calibration on {certificate.due}.

      Its certificate is at {lab.site}/certificates/{number}

      {lab.name}
      """,
  }
}

data Undelivered is Json { number: Int, customer_id: Text, due: time.Date, reason: Text }
data UndeliveredList is Json { items: List<Undelivered> }

fn list_undelivered(caller: Staff<Text>, request: Request) -> UndeliveredList {
  // A certificate is never removed, so reading the jobs first finds each one's.
  (all_jobs, viewer) = (database.jobs(), access.staff_viewer(caller))
  database.read(request, state => {
    var items = List<Undelivered>()
    for job in all_jobs.stuck(Mails {}, most: system.no_limit) {
      number = job.value.number
      row = state.certificates.get(number) else panic("a reminder is for a certificate")
      issued = viewer.found(row)
      if job.is_given_up and state.is_latest(issued.instrument_id, number) {
        due = issued.certificate.due
        items.push(Undelivered { number, customer_id: row.owner, due, reason: job.last_error })
      }
    }

    UndeliveredList { items: items.sorted_by(item => item.number) }
  })
}

fn retry(caller: Staff<Text>, request: Request, id: Str) -> Response {
  database.write(request, caller, (state, tx) => {
    if not state.customers.has(id) { fail error.not_found() }
    try_again(edit tx, id)
    http.empty(202)
  })
}

// A delivered reminder has no job any more, so this can't repeat one.
pub fn try_again(edit tx: Tx, customer_id: Str) { Mails {}.retry_now_for(edit tx, customer_id) }
