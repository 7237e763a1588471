import server/scenarios {
  becomes_true, checkpoint, consistently, day, last_as_reply, move_clock, power_loss, start,
}
import ../due
import ./helpers { certify_gauge, expect_reminder_on_time, mails }
import ../samples { good_run }
import ../scenes { Bench, send_run, until_reminder, with_server }

test "the customer is reminded once, two weeks before the due date" with scenarios {
  with_server(() => {
    _ = certify_gauge()
    since = checkpoint()
    expect_reminder_on_time(since)
    sent = last_as_reply(since.outgoing_calls("MAIL ann@example.com"))
    expect sent.header("subject") == "Calibration due on 2028-03-01: gauge"
    expect sent.contains("S-gauge") and sent.contains("https://lab.example.com/certificates/1")
    expect not sent.contains("Verdict") and not sent.contains("pass")

    power_loss()
    start([])
    move_clock(day * 30)
    expect consistently(20s, () => mails(since) == 1)
  })
}

test "only an instrument's latest certificate has a reminder" with scenarios {
  with_server(() => {
    Bench { lab, gauge, .. } = certify_gauge()
    move_clock(day * 21)
    expect send_run(lab, gauge, "job-2", good_run).text_at("due") == "2028-03-22"
    since = checkpoint()
    move_clock(until_reminder - day)
    expect consistently(20s, () => mails(since) == 0)
    move_clock(day)
    expect becomes_true(20s, () => mails(since) == 1)
    expect last_as_reply(since.outgoing_calls("MAIL")).contains("/certificates/2")
  })
}

type Day = Int where 0 <= it <= 100_000

test "in any zone, a reminder comes after the day of issue and before the due date" (
  days: Day,
  months: due.Months,
) {
  lab_zone = zone.parse_posix(each("UTC0", "LINT-14", "AOE12", "CET-1CEST,M3.5.0,M10.5.0/3"))
    else panic("that's a zone")
  issued = time.Date { year: 2027, month: 1, day: 1 }.plus_days(days) else panic("that's a date")
  due_on = due.due_date(issued, months) else panic("it's before 9999")
  sent = lab_zone.to_local(time_for(due_on, lab_zone)).date
  expect issued < sent < due_on and sent.weekday() <= 5
}
