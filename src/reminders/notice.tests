import server/scenarios { becomes_true, checkpoint, day, last_as_reply, move_clock, wait }
import ./helpers { certify_for_sale, expect_reminder_on_time, mails, only_mail }
import ../samples { file_of, run_g, sticking }
import ../scenes {
  Bench, Market, add_customer, open_market, send_accuracy, send_move, send_name, send_run,
  set_up_gauge, signed_in, until_reminder, usual_accuracy, with_server,
}

with scenarios

test "a reminder gives the verdict of its certificate" {
  (tolerance, expected) = each(
    ("0.1", "fail. The instrument failed"),
    ("0.4", "inconclusive. The readings didn't settle"),
    ("0.5", "pass. The instrument passed"),
  )
  with_server(() => {
    Bench { lab, gauge, .. } = set_up_gauge(usual_accuracy.replace("0.1", tolerance))
    _ = send_run(lab, gauge, "job-1", file_of(sticking))
    _ = send_accuracy(lab, gauge, "null")
    since = checkpoint()
    move_clock(until_reminder)
    expect becomes_true(20s, () => mails(since) == 1)
    sent = last_as_reply(since.outgoing_calls("MAIL ann@example.com"))
    expect sent.contains("Verdict on 2027-03-01: {expected}")
    expect sent.contains("pass") == (tolerance == "0.5")
  })
}

test "a reminder keeps its certificate's names and due date, whatever has changed since" {
  with_server(() => {
    Market { gauge, ann_id, .. } = open_market()
    manager = signed_in("manager")
    expect send_run(manager, gauge, "job-1", file_of(run_g)).text_at("issued") == "2027-03-01"
    expect send_name(manager, ann_id, "Anne Ltd").status() == 200
    changes = `{"serial":"PG-8","interval_months":3}`
    expect manager.patch("/api/instruments/{gauge}", changes).status() == 200
    since = checkpoint()
    expect_reminder_on_time(since)
    wait(day * 30, jumps: 10)
    sent = only_mail(since, "ann")
    expect sent.body.starts_with("Dear ann Ltd,")
    expect sent.contains("serial number S-gauge, is due for calibration on 2028-03-01.")
  })
}

test "a buyer is reminded of their own certificate as usual, and the seller isn't" {
  with_server(() => {
    Market { lab, gauge, bob_id, .. } = open_market()
    _ = send_move(lab, gauge, bob_id)
    issued = send_run(lab, gauge, "job-1", file_of(run_g))
    expect issued.int_at("number") == 1 and issued.text_at("verdict") == "pass"
    expect issued.text_at("customer") == "bob Ltd" and issued.text_at("due") == "2028-03-01"
    since = checkpoint()
    expect_reminder_on_time(since)
    wait(day * 30, jumps: 10)
    expect only_mail(since, "bob").body.trim().lines() == [
      "Dear bob Ltd,",
      "",
      "Your gauge, serial number S-gauge, is due for calibration on 2028-03-01.",
      "",
      "Verdict on 2027-03-01: pass. The instrument passed: it was within its tolerance at every level.",
      "",
      "Its certificate is at https://lab.example.com/certificates/1",
      "",
      "True Measure",
    ]
  })
}

// The gauge's new name and interval show what's taken from the certificate, and what isn't.
test "a buyer, even an invited one, is told the due date and nothing else of the seller's certificate" {
  with_server(() => {
    Market { lab, gauge, .. } = certify_for_sale()
    _ = send_move(lab, gauge, add_customer(lab, "di").text_at("id"))
    _ = lab.patch("/api/instruments/{gauge}", `{"name":"dial","serial":"8","interval_months":1}`)
    wait(1m)
    since = checkpoint()
    expect_reminder_on_time(since)
    wait(day * 30, jumps: 10)
    sent = only_mail(since, "di")
    expect sent.header("subject") == "Calibration due on 2028-03-01: dial"
    expect sent.body.trim().lines() == [
      "Dear di Ltd,",
      "",
      "Your dial, serial number 8, is due for calibration on 2028-03-01.",
      "",
      "True Measure",
    ]
  })
}
