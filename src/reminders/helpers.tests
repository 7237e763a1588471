// Helpers for the reminders' scenes.
import server/scenarios {
  Checkpoint, Reply, TestClient, becomes_true, consistently, last_as_reply, move_clock, set_peer,
  wait,
}
import ../samples { file_of, good_run, run_g }
import ../scenes { Bench, Market, open_market, send_run, set_up_gauge, signed_in, until_reminder }

// Issues a certificate to Ann that's due on 2028-03-01, in 366 days.
pub fn certify_gauge() -> Bench {
  bench = set_up_gauge()
  expect send_run(bench.lab, bench.gauge, "job-1", good_run).text_at("due") == "2028-03-01"
  bench
}

// The same in a market, where the certificate is a pass.
pub fn certify_for_sale() -> Market {
  market = open_market()
  expect send_run(market.lab, market.gauge, "job-1", file_of(run_g)).text_at("verdict") == "pass"
  market
}

pub fn mails(since: Checkpoint) -> Int { since.outgoing_calls("MAIL").size }

pub fn mails_to(since: Checkpoint, name: Str) -> List<Reply> {
  since.outgoing_calls("MAIL {name}@example.com").map(call => last_as_reply([call]))
}

// The one mail that's been sent, which has to be to this person.
pub fn only_mail(since: Checkpoint, name: Str) -> Reply {
  sent = since.outgoing_calls("MAIL {name}@example.com")
  expect sent.size == 1 and mails(since) == 1
  last_as_reply(sent)
}

// Moves on to the reminder for today's certificate, which mustn't be even an hour early.
pub fn expect_reminder_on_time(since: Checkpoint) {
  move_clock(until_reminder - 1h)
  expect consistently(20s, () => mails(since) == 0)
  move_clock(1h)
  expect becomes_true(20s, () => mails(since) == 1)
}

// The numbers of the reminders that are listed as undelivered.
pub fn listed(lab: TestClient) -> List<Int> {
  reply = lab.get("/api/reminders/undelivered")
  List.filled_by(reply.int_at("items.size"), at => reply.int_at("items.{at}.number"))
}

// The customer's id on that item of the undelivered reminders.
pub fn listed_under(lab: TestClient, at: Int) -> Text {
  lab.get("/api/reminders/undelivered").text_at("items.{at}.customer_id")
}

pub fn reject_mail_to(name: Str) {
  rejection = scenarios.Behavior { response: :status(550), path: "{name}@example.com" }
  scenarios.set_peer_behavior("smtp", rejection, optional: true)
}

// Lets the reminders for today's certificates be rejected, and then has the relay take mail again.
// Returns the manager's new session, since the old one has expired by then.
pub fn reject_reminders() -> TestClient {
  set_peer("smtp", :status(550))
  move_clock(until_reminder)
  wait(1m)
  set_peer("smtp", :ok)
  signed_in("manager")
}

// Certifies a gauge for Ann, whose reminder is then rejected. Returns the manager and Ann's id.
pub fn lose_reminder() -> (TestClient, Text) {
  ann_id = certify_gauge().ann_id
  lab = reject_reminders()
  expect listed(lab) == [1]
  (lab, ann_id)
}
