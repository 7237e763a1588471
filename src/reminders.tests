import server/scenarios {
  Checkpoint, becomes_true, checkpoint, consistently, day, last_as_reply, move_clock, power_loss,
  set_peer, start, wait,
}
import ./due
import ./scenes { add_instrument, good_run, joined, send_run, signed_in, with_server }

// Issues a certificate to Ann that's due on 2028-03-01, in 366 days.
fn certify_gauge() -> (scenarios.TestClient, Text) {
  lab = signed_in("manager")
  gauge = add_instrument(lab, joined(lab, "ann").1, "gauge")
  expect send_run(lab, gauge, "job-1", good_run).text_at("due") == "2028-03-01"
  (lab, gauge)
}

fn mails(since: Checkpoint) -> Int { since.outgoing_calls("MAIL").size }

test "the customer is reminded once, two weeks before the due date" with scenarios {
  with_server(() => {
    _ = certify_gauge()
    since = checkpoint()
    move_clock(day * 352 - 1h)
    expect consistently(20s, () => mails(since) == 0)
    move_clock(1h)
    expect becomes_true(20s, () => mails(since) == 1)
    sent = last_as_reply(since.outgoing_calls("MAIL ann@example.com"))
    expect sent.header("subject") == "Calibration due on 2028-03-01: gauge"
    expect sent.contains("S-gauge") and sent.contains("https://lab.example.com/certificates/1")

    power_loss()
    start([])
    move_clock(day * 30)
    expect consistently(20s, () => mails(since) == 1)
  })
}

test "only an instrument's latest certificate has a reminder" with scenarios {
  with_server(() => {
    (lab, gauge) = certify_gauge()
    move_clock(day * 21)
    expect send_run(lab, gauge, "job-2", good_run).text_at("due") == "2028-03-22"
    since = checkpoint()
    move_clock(day * 351)
    expect consistently(20s, () => mails(since) == 0)
    move_clock(day)
    expect becomes_true(20s, () => mails(since) == 1)
    expect last_as_reply(since.outgoing_calls("MAIL")).contains("/certificates/2")
  })
}

test "a reminder outlasts a power failure, and a week without the mail relay" with scenarios {
  with_server(() => {
    _ = certify_gauge()
    set_peer("smtp", :down)
    move_clock(day * 352)
    wait(1m)
    power_loss()
    start([])
    wait(day * 7, jumps: 10)
    since = checkpoint()
    set_peer("smtp", :ok)
    expect becomes_true(15m, () => mails(since) == 1)
  })
}

test "whatever fails as it's sent, the reminder arrives" with scenarios {
  with_server(() => {
    _ = certify_gauge()
    since = checkpoint()
    simulate(() => {
      move_clock(day * 352)
      wait(5s)
    })

    expect becomes_true(30m, () => mails(since) >= 1)
  })
}

table Tool | owner: Str | months: Int {
  gauge    | "ann"      | 1
  meter    | "ann"      | 2
  scale    | "bo"       | 1
}

type Days = Int where 1 <= it <= 40
type Action = certify(Tool) | pass(Days) | lose_power
type Actions = List<Action> where it.size <= 10

// The reminder that an instrument's customer is still owed.
data Owed { number: Int, due_on: time.Date }

// Takes the actions, and then lets every due date pass. After each one, the mail has to be just
// what a plain list of what's owed says. Returns the numbers of the certificates that were mailed
// about.
fn compare_with_model(actions: [Action]) -> List<Int> {
  var lab = signed_in("manager")
  customers = Map.of(["ann", "bo"], name => (Text(name), joined(lab, name).1))
  ids = Tool.all.map(tool => add_instrument(lab, customers[tool.owner], tool.name))
  for tool in Tool.all {
    _ = lab.patch("/api/instruments/{ids[Int(tool)]}", `{"interval_months":` + "{tool.months}}")
  }

  var today = time.Date { year: 2027, month: 3, day: 1 }
  var owed = Map<Tool, Owed>(), mailed = List<Int>()
  for step, action in actions + [:pass(40), :pass(40)] {
    since = checkpoint()
    match action {
      :certify(tool) => {
        reply = send_run(lab, ids[Int(tool)], "job-{step}", good_run)
        due_on = time.Date.parse(reply.text_at("due")) else panic("that's a date")
        owed[tool] = Owed { number: reply.int_at("number"), due_on }
      }
      :pass(days) => {
        move_clock(day * days)
        today = today.plus_days(days) else panic("it's 2027 or 2028")
        lab = signed_in("manager")
      }
      :lose_power => {
        power_loss()
        start([])
      }
    }

    wait(10s)
    ready = Tool.all.filter(tool => {
      owed.get(tool) is some(it) and it.due_on.start_of_day() - today.start_of_day() <= day * 14
    })

    expect mails(since) == ready.size
    for tool in ready {
      Owed { number, due_on } = owed.swap_remove(tool) else panic("it's owed")
      expect since.outgoing_calls("MAIL {tool.owner}@example.com").any(call => {
        sent = last_as_reply([call])
        sent.header("subject") == "Calibration due on {due_on}: {tool.name}"
          and sent.body.words().has("https://lab.example.com/certificates/{number}")
      })

      mailed.push(number)
    }
  }

  expect owed.is_empty()
  mailed
}

test "each instrument has its own reminder, which only its own next certificate replaces"
    with scenarios {
  with_server(() => {
    together: List<Action> = [:certify(:gauge), :certify(:meter), :certify(:scale)]
    expect compare_with_model(
      together + [:pass(7), :certify(:gauge), :pass(10), :lose_power, :pass(7)]
    ) == [3, 4, 2]
  })
}

test "whatever is certified and when, each customer gets just their own reminders" (
  actions: Actions,
) with scenarios {
  set_time_limit(5m)
  with_server(() => { _ = compare_with_model(actions) })
}

type Day = Int where 0 <= it <= 100_000

test "in any zone, a reminder comes after the day of issue and before the due date" (
  days: Day,
  months: due.Months,
) {
  lab_zone = zone.parse_posix(each("UTC0", "LINT-14", "AOE12", "CET-1CEST,M3.5.0,M10.5.0/3"))
    else panic("that's a zone")
  issued = time.Date { year: 2027, month: 1, day: 1 }.plus_days(days) else panic("that's a date")
  due_on = due.due_date(issued, months) else panic("it's before 9999")
  sent = lab_zone.to_local(time_for(due_on, lab_zone)).date
  expect issued < sent < due_on and sent.weekday() <= 5
}
