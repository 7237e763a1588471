// One try at mailing a reminder, and what's saved of how it ended.
part of reminders

// How long a mail is tried, each time that it's queued. The first time, that's until the due date.
const give_up_after = 24h * 14

type Outcome = delivered | superseded | given_up(address: Text, reason: Text)

// Fails if the reminder is worth another try.
fn send(job: jobs.Job<Reminder>) -> Outcome {
  claim if succeeds and result is :delivered { mail.try_send(_, _) returned :done(_) }
  claim if succeeds and result is :superseded {
    State.is_latest(_, _, job.value.number) returned false
  }

  // The mail is the one for this try's notice, and goes only to the address of that notice's
  // customer.
  claim before mail.try_send(_, message) {
    any notice_for(_, wanted) returned notice {
      wanted == job.value.number and any members.Members.get(_, id) returned some(account) {
        id == notice.customer_id
          and smtp.Address.parse_international(account.name) is some(address)
          and mail_for(wanted, notice, address) returned message
      }
    }
  }

  (state, number) = (database.state(), job.value.number)
  if not state.is_latest(issued_as(state, number).instrument_id, number) { return :superseded }

  // Each try finds its recipient afresh, since the instrument may have been moved.
  notice = notice_for(state, number)
  account = database.members().get(notice.customer_id) else panic("each customer has an account")
  address = smtp.Address.parse_international(account.name)
    else return :given_up(account.name, "the address can't be mailed")

  // Many mailboxes hide a mail whose key they've seen, and a buyer's isn't the seller's mail.
  suffix = if notice.certificate is none { "-{notice.customer_id}" } else { "" }
  attempt = mail.try_send("{job.idempotency_key}{suffix}", mail_for(number, notice, address))
  if attempt is :give_up(e, _) { return :given_up(account.name, "{e}") }

  if attempt is :retry(e) | :busy(e) | :outcome_unknown(e)
      and Clock.now() - job.added_at >= give_up_after {
    return :given_up(account.name, "{e}")
  }

  jobs.require_sent(attempt)
  :delivered
}

// This runs in the change that ends the reminder's job.
fn record(edit state: State, edit tx: Tx, reminder: Reminder, outcome: Outcome) {
  claim if outcome is :given_up(_, _) {
    state.undelivered.row(reminder.number) is not none or add_mail(number: reminder.number) called
  }

  :given_up(address, reason) = outcome else return
  customer_id = customer_of(state, reminder.number)

  // If the customer or their address has changed since that try began, the new one hasn't had its
  // chance.
  if tx.members.get(customer_id)?.name == some(address) {
    state.undelivered.put(reminder.number, Private(customer_id, reason))
  } else {
    add_mail(edit tx, customer_id, reminder.number)
  }
}
