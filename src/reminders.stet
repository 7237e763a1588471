// Mails a customer before an instrument falls due. A reminder waits on the schedule until its time,
// and then in this file's queue until it's delivered, superseded or listed as undelivered.
part reminders/schedule
part reminders/sending
part reminders/notice
part reminders/undelivered
part reminders/upgrade

import error
import json { Json }
import settings
import smtp
import system
import time
import zone
import server/http { Request, Response, Staff }
import server/jobs
import server/mail
import server/members
import server/private_rows { Private }
import server/rules
import server/saved_state { Tx }
import server/store
import server/verbs { Verbs }
import ./access
import ./document
import ./lab { Lab }
import ./state { Certificate, Instrument, Issued, State, database, gives_notice }

data Reminder { number: Int }
Reminder is Json { is_saved = true }

data Mails {}

Mails is jobs.Queue {
  name = "reminders"
  Value = Reminder
}

pub fn add_jobs(edit router: http.Router<Text>) {
  router.background(() => jobs.when_due(database, s => s.reminders.times(it => it.send_at), queue))

  // Only `send` gives up, since the queue would do so without listing the reminder.
  router.background(() => {
    Mails {}.run(database, :one_peer, send, record, jobs.Options { give_up: :not_ever })
  })
}

pub fn add_mail(edit tx: Tx, customer_id: Str, number: Int) {
  claim jobs.Queue.add called

  Mails {}.add(edit tx, customer_id, Reminder { number })
}

pub fn has_mail_waiting(tx: Tx, customer_id: Str) -> Bool {
  Mails {}.count_for(tx, customer_id) > 0
}
