import tasks
import server/auth
import server/scenarios {
  Checkpoint, becomes_true, checkpoint, consistently, day, last_as_reply, move_clock, power_loss,
  set_peer, start, wait,
}
import ./due
import ./main
import ./samples { file_of, good_run, run_g, sticking }
import ./scenes {
  Bench, Market, add_customer, add_instrument, hired, joined, open_market, send_accuracy,
  send_address, send_move, send_name, send_retry, send_run, set_up_gauge, signed_in, until_reminder,
  usual_accuracy, with_server,
}

// Issues a certificate to Ann that's due on 2028-03-01, in 366 days.
fn certify_gauge() -> Bench {
  bench = set_up_gauge()
  expect send_run(bench.lab, bench.gauge, "job-1", good_run).text_at("due") == "2028-03-01"
  bench
}

// The same in a market, where the certificate is a pass.
fn certify_for_sale() -> Market {
  market = open_market()
  expect send_run(market.lab, market.gauge, "job-1", file_of(run_g)).text_at("verdict") == "pass"
  market
}

fn mails(since: Checkpoint) -> Int { since.outgoing_calls("MAIL").size }

fn mails_to(since: Checkpoint, name: Str) -> List<scenarios.Reply> {
  since.outgoing_calls("MAIL {name}@example.com").map(call => last_as_reply([call]))
}

// Moves on to the reminder for today's certificate, which mustn't be even an hour early.
fn expect_reminder_on_time(since: Checkpoint) {
  move_clock(until_reminder - 1h)
  expect consistently(20s, () => mails(since) == 0)
  move_clock(1h)
  expect becomes_true(20s, () => mails(since) == 1)
}

test "the customer is reminded once, two weeks before the due date" with scenarios {
  with_server(() => {
    _ = certify_gauge()
    since = checkpoint()
    expect_reminder_on_time(since)
    sent = last_as_reply(since.outgoing_calls("MAIL ann@example.com"))
    expect sent.header("subject") == "Calibration due on 2028-03-01: gauge"
    expect sent.contains("S-gauge") and sent.contains("https://lab.example.com/certificates/1")
    expect not sent.contains("Verdict") and not sent.contains("pass")

    power_loss()
    start([])
    move_clock(day * 30)
    expect consistently(20s, () => mails(since) == 1)
  })
}

test "a reminder gives the verdict of its certificate" with scenarios {
  (tolerance, expected) = each(
    ("0.1", "fail. The instrument failed"),
    ("0.4", "inconclusive. The readings didn't settle"),
    ("0.5", "pass. The instrument passed"),
  )
  with_server(() => {
    Bench { lab, gauge, .. } = set_up_gauge(usual_accuracy.replace("0.1", tolerance))
    _ = send_run(lab, gauge, "job-1", file_of(sticking))
    _ = send_accuracy(lab, gauge, "null")
    since = checkpoint()
    move_clock(until_reminder)
    expect becomes_true(20s, () => mails(since) == 1)
    sent = last_as_reply(since.outgoing_calls("MAIL ann@example.com"))
    expect sent.contains("Verdict on 2027-03-01: {expected}")
    expect sent.contains("pass") == (tolerance == "0.5")
  })
}

test "only an instrument's latest certificate has a reminder" with scenarios {
  with_server(() => {
    Bench { lab, gauge, .. } = certify_gauge()
    move_clock(day * 21)
    expect send_run(lab, gauge, "job-2", good_run).text_at("due") == "2028-03-22"
    since = checkpoint()
    move_clock(until_reminder - day)
    expect consistently(20s, () => mails(since) == 0)
    move_clock(day)
    expect becomes_true(20s, () => mails(since) == 1)
    expect last_as_reply(since.outgoing_calls("MAIL")).contains("/certificates/2")
  })
}

test "a reminder keeps its certificate's names and due date, whatever has changed since"
    with scenarios {
  with_server(() => {
    Market { gauge, ann_id, .. } = open_market()
    manager = signed_in("manager")
    expect send_run(manager, gauge, "job-1", file_of(run_g)).text_at("issued") == "2027-03-01"
    expect send_name(manager, ann_id, "Anne Ltd").status() == 200
    changes = `{"serial":"PG-8","interval_months":3}`
    expect manager.patch("/api/instruments/{gauge}", changes).status() == 200
    since = checkpoint()
    expect_reminder_on_time(since)
    wait(day * 30, jumps: 10)
    sent = only_mail(since, "ann")
    expect sent.body.starts_with("Dear ann Ltd,")
    expect sent.contains("serial number S-gauge, is due for calibration on 2028-03-01.")
  })
}

test "a reminder outlasts a power failure, and a week without the mail relay" with scenarios {
  with_server(() => {
    _ = certify_gauge()
    set_peer("smtp", :down)
    move_clock(until_reminder)
    wait(1m)
    power_loss()
    start([])
    wait(day * 7, jumps: 10)
    since = checkpoint()
    set_peer("smtp", :ok)
    expect becomes_true(15m, () => mails(since) == 1)
  })
}

test "whatever fails as it's sent, the reminder arrives" with scenarios {
  with_server(() => {
    _ = certify_gauge()
    since = checkpoint()
    simulate(() => {
      move_clock(until_reminder)
      wait(5s)
    })

    expect becomes_true(30m, () => mails(since) >= 1)
  })
}

// The numbers of the reminders that are listed as undelivered.
fn listed(lab: scenarios.TestClient) -> List<Int> {
  reply = lab.get("/api/reminders/undelivered")
  List.filled_by(reply.int_at("items.size"), at => reply.int_at("items.{at}.number"))
}

fn reject_mail_to(name: Str) {
  rejection = scenarios.Behavior { response: :status(550), path: "{name}@example.com" }
  scenarios.set_peer_behavior("smtp", rejection, optional: true)
}

// Lets the reminders for today's certificates be rejected, and then has the relay take mail again.
// Returns the manager's new session, since the old one has expired by then.
fn reject_reminders() -> scenarios.TestClient {
  set_peer("smtp", :status(550))
  move_clock(until_reminder)
  wait(1m)
  set_peer("smtp", :ok)
  signed_in("manager")
}

test "a rejected reminder is listed until it's tried again, and a delivered one isn't repeated"
    with scenarios {
  with_server(() => {
    Bench { lab: manager, gauge, ann_id, .. } = set_up_gauge()
    _ = hired(manager, "tess")
    meter = add_instrument(manager, ann_id, "meter")
    _ = manager.patch("/api/instruments/{meter}", `{"interval_months":13}`)
    for id in [gauge, meter] { _ = send_run(manager, id, "job-1", good_run) }
    since = checkpoint()
    _ = reject_reminders()
    move_clock(day * 40)
    expect becomes_true(20s, () => mails(since) == 1)
    expect last_as_reply(since.outgoing_calls("MAIL")).contains("/certificates/2")

    power_loss()
    start([])
    (tess, ann) = (signed_in("tess"), signed_in("ann"))
    reply = tess.get("/api/reminders/undelivered")
    expect listed(tess) == [1] and reply.text_at("items.0.customer_id") == ann_id
    expect reply.text_at("items.0.due") == "2028-03-01"
      and reply.text_at("items.0.reason").contains("550")
    expect ann.get("/api/reminders/undelivered").status() == 403
    expect send_retry(ann, ann_id).status() == 403
    expect send_retry(tess, "nobody").status() == 404

    for _ in 0..2 {
      expect send_retry(tess, ann_id).status() == 202
      wait(1m)
      expect mails(since) == 2 and listed(tess).is_empty()
      expect last_as_reply(since.outgoing_calls("MAIL ann@example.com")).contains("/certificates/1")
    }
  })
}

test "a reminder is listed after 14 days without the relay, and each retry gets as long"
    with scenarios {
  fault: scenarios.PeerResponse = each(:down, :stall, :status(451))
  with_server(() => {
    ann_id = certify_gauge().ann_id
    set_peer("smtp", fault)
    move_clock(until_reminder)
    for _ in 0..2 {
      wait(day * 13, jumps: 10)
      lab = signed_in("manager")
      expect listed(lab).is_empty()
      wait(day * 2, jumps: 10)
      expect listed(lab) == [1]
      expect send_retry(lab, ann_id).status() == 202
    }
  })
}

// Certifies a gauge for Ann, whose reminder is then rejected. Returns the manager and Ann's id.
fn lose_reminder() -> (scenarios.TestClient, Text) {
  ann_id = certify_gauge().ann_id
  lab = reject_reminders()
  expect listed(lab) == [1]
  (lab, ann_id)
}

test "retries that overlap each other, or the mail itself, send it once" with scenarios {
  with_server(() => {
    (lab, ann_id) = lose_reminder()
    since = checkpoint()
    set_peer("smtp", :slow(2s))
    simulate(only: [], () => {
      _ = tasks.map_index(4, i => {
        wait(1s * (i / 2))
        expect send_retry(lab, ann_id).status() == 202
      })
    })

    wait(2m)
    expect mails(since) == 1 and listed(lab).is_empty()
  })
}

test "whatever fails during a retry, the reminder arrives or is still listed" with scenarios {
  set_time_limit(5m)
  with_server(() => {
    (lab, ann_id) = lose_reminder()
    since = checkpoint()
    reply = simulate(() => {
      sent = send_retry(lab, ann_id)
      wait(5s)
      sent
    })

    if listed(lab) == [1] {
      expect reply.end is not :status(202)
    } else {
      expect becomes_true(30m, () => mails(since) >= 1)
    }
  })
}

// Leaves each waiting reminder in the queue as given up, as earlier versions did.
fn old_build() -> u8 {
  with saved_state.Store = database.open() {
    http.serve(
      "127.0.0.1",
      8090,
      http.Config {},
      _ => auth.SignIn<Text>.unknown,
      http.coded_errors,
      add_old_jobs,
      store: database.upkeep(),
    )
  }

  0
}

fn add_old_jobs(edit router: http.Router<Text>) {
  router.background(() => Mails {}.run_calls(database, :exact, _ => {
    fail jobs.give_up(error.other("550 before"))
  }))
}

fn either_build() -> u8 {
  (if Env.get("BUILD") == "old" { old_build() } else { main.main() }) catch _ { 1 }
}

test "a reminder that an earlier version gave up is listed until it's tried again" with scenarios {
  scenarios.run(either_build, settings: scenes.lab_settings(), () => {
    _ = certify_gauge()
    set_peer("smtp", :down)
    move_clock(until_reminder)
    wait(1m)
    start(["BUILD=old"])
    wait(5m)
    set_peer("smtp", :ok)
    since = checkpoint()
    start(["BUILD=new"])
    wait(day * 60, jumps: 10)
    lab = signed_in("manager")
    reply = lab.get("/api/reminders/undelivered")
    expect listed(lab) == [1]
      and reply.text_at("items.0.reason") == "550 before"
      and mails(since) == 0
    _ = send_retry(lab, reply.text_at("items.0.customer_id"))
    wait(1m)
    start([])
    expect listed(lab).is_empty() and mails(since) == 1
  })
}

test "a new address gets the reminders that are still listed, and the later ones" with scenarios {
  with_server(() => {
    Bench { lab: first_session, gauge, ann_id, .. } = certify_gauge()
    _ = send_run(first_session, add_instrument(first_session, ann_id, "meter"), "job-1", good_run)
    _ = reject_reminders()
    since = checkpoint()
    wait(day * 60, jumps: 10)
    lab = signed_in("manager")
    expect listed(lab) == [1, 2]
    _ = send_run(lab, gauge, "job-2", good_run)
    expect send_address(lab, ann_id, "ann").status() == 200
    expect consistently(20s, () => mails(since) == 0) and listed(lab) == [2]

    expect send_address(lab, ann_id, "office").status() == 200
    wait(1m)
    expect listed(lab).is_empty()
    move_clock(day * 360)
    wait(1m)
    sent = mails_to(since, "office")
    expect mails(since) == 3
    for link in ["/password?code=", "/certificates/2", "/certificates/3"] {
      expect sent.count(message => message.contains(link)) == 1
    }
  })
}

test "a reminder that's being rejected as its address changes goes to the new one" with scenarios {
  with_server(() => {
    (lab, ann_id) = lose_reminder()
    since = checkpoint()
    reject_mail_to("ann")
    simulate(only: [], () => {
      expect send_retry(lab, ann_id).status() == 202
      expect send_address(lab, ann_id, "office").status() == 200
    })

    wait(1m)
    sent = mails_to(since, "office")
    expect listed(lab).is_empty()
      and sent.count(message => message.contains("/certificates/1")) == 1
  })
}

test "every undelivered reminder is listed, however many and however old" with scenarios {
  set_time_limit(5m)
  with_server(() => {
    lab = signed_in("manager")
    customers = ["ann", "bo", "cy"].map(name => joined(lab, name).1)
    for i in 0..120 {
      _ = send_run(lab, add_instrument(lab, customers[i % 3], "{i}"), "job", good_run)
    }

    _ = reject_reminders()
    wait(day * 4000, jumps: 10)
    expect listed(signed_in("manager")) == List.filled_by(120, i => i + 1)
  })
}

// The one mail that's been sent, which has to be to this person.
fn only_mail(since: Checkpoint, name: Str) -> scenarios.Reply {
  sent = since.outgoing_calls("MAIL {name}@example.com")
  expect sent.size == 1 and mails(since) == 1
  last_as_reply(sent)
}

test "a buyer is reminded of their own certificate as usual, and the seller isn't" with scenarios {
  with_server(() => {
    Market { lab, gauge, bob_id, .. } = open_market()
    _ = send_move(lab, gauge, bob_id)
    issued = send_run(lab, gauge, "job-1", file_of(run_g))
    expect issued.int_at("number") == 1 and issued.text_at("verdict") == "pass"
    expect issued.text_at("customer") == "bob Ltd" and issued.text_at("due") == "2028-03-01"
    since = checkpoint()
    expect_reminder_on_time(since)
    wait(day * 30, jumps: 10)
    expect only_mail(since, "bob").body.trim().lines() == [
      "Dear bob Ltd,",
      "",
      "Your gauge, serial number S-gauge, is due for calibration on 2028-03-01.",
      "",
      "Verdict on 2027-03-01: pass. The instrument passed: it was within its tolerance at every level.",
      "",
      "Its certificate is at https://lab.example.com/certificates/1",
      "",
      "True Measure",
    ]
  })
}

// The gauge's new name and interval show what's taken from the certificate, and what isn't.
test "a buyer, even an invited one, is told the due date and nothing else of the seller's certificate"
    with scenarios {
  with_server(() => {
    Market { lab, gauge, .. } = certify_for_sale()
    _ = send_move(lab, gauge, add_customer(lab, "di").text_at("id"))
    _ = lab.patch("/api/instruments/{gauge}", `{"name":"dial","serial":"8","interval_months":1}`)
    wait(1m)
    since = checkpoint()
    expect_reminder_on_time(since)
    wait(day * 30, jumps: 10)
    sent = only_mail(since, "di")
    expect sent.header("subject") == "Calibration due on 2028-03-01: dial"
    expect sent.body.trim().lines() == [
      "Dear di Ltd,",
      "",
      "Your dial, serial number 8, is due for calibration on 2028-03-01.",
      "",
      "True Measure",
    ]
  })
}

test "a reminder that's being retried goes to the buyer" with scenarios {
  fault: scenarios.PeerResponse = each(:down, :status(451))
  with_server(() => {
    Market { gauge, bob_id, .. } = certify_for_sale()
    set_peer("smtp", fault)
    move_clock(until_reminder)
    wait(day, jumps: 10)
    since = checkpoint()
    expect send_move(signed_in("tess"), gauge, bob_id).status() == 200
    set_peer("smtp", :ok)
    wait(1h, jumps: 10)
    expect only_mail(since, "bob").contains("Dear bob Ltd")
  })
}

test "a reminder that the relay took, or is taking, for the seller isn't sent again"
    with scenarios {
  delay = each(3s, 1m)
  with_server(() => {
    Market { gauge, bob_id, .. } = certify_for_sale()
    move_clock(until_reminder - 1h)
    (tess, since) = (signed_in("tess"), checkpoint())
    set_peer("smtp", :slow(5s))
    move_clock(1h)
    wait(delay)
    expect send_move(tess, gauge, bob_id).status() == 200
    wait(1h, jumps: 10)
    expect only_mail(since, "ann").contains("/certificates/1") and listed(tess).is_empty()
  })
}

test "a buyer's reminder can't be taken for a copy of one that the relay lost for the seller"
    with scenarios {
  with_server(() => {
    Market { gauge, bob_id, .. } = certify_for_sale()
    since = checkpoint()
    set_peer("smtp", :drop)
    move_clock(until_reminder)
    wait(1m)
    expect send_move(signed_in("tess"), gauge, bob_id).status() == 200
    wait(1h, jumps: 10)
    ids = ["ann", "bob"].map(name => {
      Set.of(mails_to(since, name).map(sent => sent.header("message-id")))
    })

    expect ids[0].size == 1 and ids[1].size == 1 and ids[0] != ids[1]
  })
}

// The customer's id on that item of the undelivered reminders.
fn listed_under(lab: scenarios.TestClient, at: Int) -> Text {
  lab.get("/api/reminders/undelivered").text_at("items.{at}.customer_id")
}

test "a move to the present customer leaves their reminder listed, and sends nothing"
    with scenarios {
  with_server(() => {
    Market { lab, gauge, bob_id, .. } = open_market()
    _ = send_move(lab, gauge, bob_id)
    _ = send_run(lab, gauge, "job-1", file_of(run_g))
    (manager, since) = (reject_reminders(), checkpoint())
    expect listed(manager) == [1] and listed_under(manager, 0) == bob_id
    expect send_move(manager, gauge, bob_id).status() == 200
    expect consistently(1m, () => mails(since) == 0)
    expect listed(manager) == [1] and listed_under(manager, 0) == bob_id
  })
}

test "a move tries that instrument's latest undelivered reminder at once, and no other"
    with scenarios {
  with_server(() => {
    Market { lab, gauge, ann_id, bob_id, .. } = open_market()
    for id in [gauge, add_instrument(lab, ann_id, "meter")] {
      _ = send_run(lab, id, "job-1", good_run)
    }

    _ = send_run(reject_reminders(), gauge, "job-2", good_run)
    (manager, since) = (reject_reminders(), checkpoint())
    expect listed(manager) == [2, 3]
    expect send_move(manager, gauge, bob_id).status() == 200
    wait(5s)
    expect only_mail(since, "bob").header("subject") == "Calibration due on 2029-02-16: gauge"
    expect listed(manager) == [2] and listed_under(manager, 0) == ann_id

    later = checkpoint()
    expect send_retry(manager, ann_id).status() == 202
    wait(1m)
    expect only_mail(later, "ann").contains("meter")
  })
}

test "a reminder that's given up again after a move is listed and retried under the buyer"
    with scenarios {
  with_server(() => {
    Market { gauge, ann_id, bob_id, .. } = certify_for_sale()
    manager = reject_reminders()
    set_peer("smtp", :status(550))
    expect send_move(manager, gauge, bob_id).status() == 200
    wait(1m)
    set_peer("smtp", :ok)
    since = checkpoint()
    expect send_retry(manager, ann_id).status() == 202
    expect consistently(1m, () => mails(since) == 0)
    expect listed(manager) == [1] and listed_under(manager, 0) == bob_id

    expect send_retry(manager, bob_id).status() == 202
    wait(1m)
    expect only_mail(since, "bob").contains("Dear bob Ltd") and listed(manager).is_empty()
  })
}

test "a reminder that's being rejected as its instrument is moved goes to the buyer"
    with scenarios {
  with_server(() => {
    Market { gauge, ann_id, bob_id, .. } = certify_for_sale()
    (manager, since) = (reject_reminders(), checkpoint())
    reject_mail_to("ann")
    simulate(only: [], () => {
      expect send_retry(manager, ann_id).status() == 202
      expect send_move(manager, gauge, bob_id).status() == 200
    })

    wait(1m)
    expect only_mail(since, "bob").contains("Dear bob Ltd") and listed(manager).is_empty()
  })
}

test "a reminder whose last try for the seller outlasts a move goes to the buyer" with scenarios {
  with_server(() => {
    Market { gauge, ann_id, bob_id, .. } = certify_for_sale()
    manager = reject_reminders()
    set_peer("smtp", :stall)
    expect send_retry(manager, ann_id).status() == 202
    wait(2s)
    move_clock(day * 14)
    since = checkpoint()
    expect send_move(manager, gauge, bob_id).status() == 200
    set_peer("smtp", :ok)
    wait(1h, jumps: 10)
    expect only_mail(since, "bob").contains("Dear bob Ltd") and listed(manager).is_empty()
  })
}

test "whatever fails during a move, the buyer is reminded or the seller's reminder is still listed"
    with scenarios {
  set_time_limit(5m)
  with_server(() => {
    Market { gauge, ann_id, bob_id, .. } = certify_for_sale()
    (manager, since) = (reject_reminders(), checkpoint())
    reply = simulate(() => {
      sent = send_move(manager, gauge, bob_id)
      wait(5s)
      sent
    })

    if manager.get("/api/customers/{bob_id}/instruments").int_at("items.size") == 1 {
      expect becomes_true(30m, () => not mails_to(since, "bob").is_empty())
    } else {
      expect reply.end is not :status(200)
      expect listed(manager) == [1] and listed_under(manager, 0) == ann_id
    }

    expect mails_to(since, "ann").is_empty()
  })
}

type Person = ann | bo

table Tool | first_owner: Person | months: Int {
  gauge    | :ann                | 1
  meter    | :ann                | 2
  scale    | :bo                 | 1
}

type Days = Int where 1 <= it <= 40

type Action =
  | certify(Tool)
  | pass(Days)
  | lose_power
  | reject_mail(Bool)
  | retry(Person)
  | move(Tool, Person)

type Actions = List<Action> where it.size <= 20

// The reminder that an instrument's customer is still owed.
data Owed { number: Int, issued_to: Person, due_on: time.Date, is_given_up: Bool = false }

// Takes the actions, and then lets every due date pass. After each one, the mail and the
// undelivered reminders have to be just what a plain list of what's owed says. Returns the numbers
// of the certificates that were mailed about.
fn compare_with_model(actions: [Action]) -> List<Int> {
  var lab = signed_in("manager")
  customers = Map.of(Person.all, person => (person, joined(lab, person.name).1))
  var owners = Map.of(Tool.all, tool => (tool, tool.first_owner))
  ids = Tool.all.map(tool => add_instrument(lab, customers[owners[tool]], tool.name))
  for tool in Tool.all {
    _ = lab.patch("/api/instruments/{ids[Int(tool)]}", `{"interval_months":` + "{tool.months}}")
  }

  var today = time.Date { year: 2027, month: 3, day: 1 }
  var owed = Map<Tool, Owed>(), mailed = List<Int>(), is_rejecting = false
  ending: List<Action> = [:pass(40), :pass(40), :reject_mail(false), :retry(:ann), :retry(:bo)]
  for step, action in actions + ending {
    since = checkpoint()
    match action {
      :certify(tool) => {
        reply = send_run(lab, ids[Int(tool)], "job-{step}", good_run)
        due_on = time.Date.parse(reply.text_at("due")) else panic("that's a date")
        owed[tool] = Owed { number: reply.int_at("number"), issued_to: owners[tool], due_on }
      }
      :pass(days) => {
        move_clock(day * days)
        today = today.plus_days(days) else panic("it's 2027 or 2028")
        lab = signed_in("manager")
      }
      :lose_power => {
        power_loss()
        start([])
      }
      :reject_mail(rejects) => {
        set_peer("smtp", if rejects { :status(550) } else { :ok })
        is_rejecting = rejects
      }
      :retry(person) => {
        expect send_retry(lab, customers[person]).status() == 202
        for tool, edit it in owed {
          if owners[tool] == person { it.is_given_up = false }
        }
      }
      :move(tool, buyer) => {
        expect send_move(lab, ids[Int(tool)], customers[buyer]).status() == 200
        if owners[tool] != buyer and owed.has(tool) { owed[tool].is_given_up = false }
        owners[tool] = buyer
      }
    }

    wait(10s)
    var ready = Tool.all.filter(tool => {
      owed.get(tool) is some(it)
        and not it.is_given_up
        and it.due_on.start_of_day() - today.start_of_day() <= day * 14
    })

    if is_rejecting {
      for tool in ready { owed[tool].is_given_up = true }
      ready.clear()
    }

    given_up = Tool.all
      .filter(tool => owed.get(tool)?.is_given_up == some(true))
      .sorted_by(tool => owed[tool].number)
    expect listed(lab) == given_up.map(tool => owed[tool].number)
    for at, tool in given_up { expect listed_under(lab, at) == customers[owners[tool]] }

    expect mails(since) == ready.size
    for tool in ready {
      Owed { number, issued_to, due_on, .. } = owed.swap_remove(tool) else panic("it's owed")
      owner = owners[tool]
      own_link: List<Text> = if issued_to == owner {
        ["https://lab.example.com/certificates/{number}"]
      } else {
        []
      }

      expect mails_to(since, owner.name).any(sent => {
        sent.header("subject") == "Calibration due on {due_on}: {tool.name}"
          and sent.body.starts_with("Dear {owner.name} Ltd,")
          and sent.body.words()
              .filter(word => word.contains("/certificates/"))
              .map(word => Text(word))
            == own_link
      })

      mailed.push(number)
    }
  }

  expect owed.is_empty()
  mailed
}

test "each instrument has its own reminder, which only its own next certificate replaces"
    with scenarios {
  with_server(() => {
    together: List<Action> = [:certify(:gauge), :certify(:meter), :certify(:scale)]
    expect compare_with_model(
      together + [:pass(7), :certify(:gauge), :pass(10), :lose_power, :pass(7)]
    ) == [3, 4, 2]
  })
}

test "a reminder follows its instrument there and back, whether it's waiting or undelivered"
    with scenarios {
  actions: List<Action> = [
    :certify(:gauge),
    :certify(:meter),
    :move(:gauge, :bo),
    :move(:meter, :bo),
    :reject_mail(true),
    :pass(20),
    :move(:gauge, :ann),
    :move(:gauge, :bo),
    :lose_power,
    :reject_mail(false),
    :retry(:ann),
    :move(:gauge, :ann),
    :move(:gauge, :bo),
  ]
  with_server(() => { expect compare_with_model(actions) == [1, 2] })
}

test "whatever is certified and when, each customer gets just their own reminders" (
  actions: Actions,
) with scenarios {
  set_time_limit(5m)
  with_server(() => { _ = compare_with_model(actions) })
}

test "whatever follows a rejection, each latest reminder is waiting, delivered or listed" (
  actions: Actions,
) with scenarios {
  set_time_limit(5m)
  rejected: List<Action> = [
    :certify(:gauge),
    :certify(:meter),
    :certify(:scale),
    :reject_mail(true),
    :pass(20),
  ]
  with_server(() => { _ = compare_with_model(rejected + actions) })
}

type Day = Int where 0 <= it <= 100_000

test "in any zone, a reminder comes after the day of issue and before the due date" (
  days: Day,
  months: due.Months,
) {
  lab_zone = zone.parse_posix(each("UTC0", "LINT-14", "AOE12", "CET-1CEST,M3.5.0,M10.5.0/3"))
    else panic("that's a zone")
  issued = time.Date { year: 2027, month: 1, day: 1 }.plus_days(days) else panic("that's a date")
  due_on = due.due_date(issued, months) else panic("it's before 9999")
  sent = lab_zone.to_local(time_for(due_on, lab_zone)).date
  expect issued < sent < due_on and sent.weekday() <= 5
}
