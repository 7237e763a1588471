// When a reminder is to be sent, and what happens when that time comes.
part of reminders

// Two whole weeks, so that a reminder arrives on a weekday too.
const notice_days = 14

// The morning on which to send the reminder for this due date.
pub fn time_for(due: time.Date, lab_zone: zone.Zone) -> Moment {
  require 1 < due.year < 9999

  // It's nine hours after the lab's calendar first reaches the 14th day before.
  claim local_day(result - 9h, lab_zone) >= time.epoch_day(due) - 14
  claim every earlier: Moment {
    if earlier < result - 9h { local_day(earlier, lab_zone) < time.epoch_day(due) - 14 }
  }

  claim gives_notice(result, due)

  day = due.plus_days(-notice_days) else panic("it isn't near the year 0")
  start = lab_zone.start_of_day(day)
  prove lab_zone.to_local(start - 1us).date.is_before(day)
  start + 9h
}

spec fn local_day(at: Moment, lab_zone: zone.Zone) -> Int {
  time.epoch_day(lab_zone.to_local(at).date)
}

fn queue(edit state: State, edit tx: Tx, number: Int) {
  // It takes only this reminder off the schedule, and queues the mail for that same certificate.
  claim before State.unschedule(_, dropped) { dropped == number }
  claim add_mail(number: number) called

  state.unschedule(number)
  add_mail(edit tx, customer_of(state, number), number)
}
