// Helpers for the tests that run the real server on a simulated network, disk and clock.
import json
import tasks
import server/scenarios {
  Reply, TestClient, anonymous, as_user, becomes_true, last_as_reply, mail_relay_address,
}
import ./main
import ./samples { file_of, run_g }

// The scene begins on Monday 2027-03-01, just after 09:00 UTC.
pub fn with_server(scene: fn()) { scenarios.run(main.main, settings: lab_settings(), scene) }

pub fn lab_settings() -> List<Text> {
  [
    "MANAGER_EMAIL=manager@example.com",
    "MANAGER_PASSWORD=manager password",
    "LAB_NAME=True Measure",
    "MAIL_FROM=lab@example.com",
    "SITE_URL=https://lab.example.com",
    "SMTP={mail_relay_address("smtp")}",
  ]
}

pub fn log_in(name: Str, password: Str) -> Reply {
  anonymous().post("/login", "email={name}@example.com&password={password}", :form)
}

// Unless they've been given another, each person's password is their name and "password".
pub fn signed_in(name: Str, password: Str? = none) -> TestClient {
  usual = "{name}+password"
  as_user(name).with_login(log_in(name, password else usual))
}

pub fn choose_password(code: Str, password: Str) -> Reply {
  anonymous().post("/password", "code={code}&password={password}", :form)
}

pub fn ask_for_link(name: Str) {
  _ = anonymous().post("/forgot", "email={name}@example.com", :form)
}

// "ann" is at ann@example.com, and is "ann Ltd" unless `firm` says otherwise.
pub fn add_customer(lab: TestClient, name: Str, firm: Str? = none) -> Reply {
  usual = "{name} Ltd"
  body = json.object().put("name", firm else usual).put("email", "{name}@example.com").finish()
  lab.post("/api/customers", body)
}

pub fn send_address(manager: TestClient, customer_id: Str, name: Str) -> Reply {
  manager.patch(
    "/api/customers/{customer_id}",
    json.object().put("email", "{name}@example.com").finish(),
  )
}

pub fn send_name(manager: TestClient, customer_id: Str, name: Str) -> Reply {
  manager.patch("/api/customers/{customer_id}", json.object().put("name", name).finish())
}

// Waits for the mail that lets this person choose a password, and returns its link's code.
pub fn mailed_code(name: Str, since: scenarios.Checkpoint) -> Text {
  expect becomes_true(20s, () => not since.outgoing_calls("MAIL {name}@example.com").is_empty())
  mail = last_as_reply(since.outgoing_calls("MAIL {name}@example.com"))
  (_, code) = mail.body.cut_text("https://lab.example.com/password?code=")
  (code else panic("the mail has no link")).trim()
}

// Adds an instrument that's due every 12 months, and returns its id.
pub fn add_instrument(lab: TestClient, customer_id: Str, name: Str) -> Text {
  body = json.object()
    .put("name", name)
    .put("serial", "S-{name}")
    .put("unit", "bar")
    .put("interval_months", 12)
    .finish()
  lab.post("/api/customers/{customer_id}/instruments", body).text_at("id")
}

// If such an instrument is certified as the scene begins, it's due on 2028-03-01, and this is the
// time until its reminder, on 2028-02-16.
pub const until_reminder = 24h * 352

pub const usual_accuracy = `{"tolerance":"0.1","resolution":"0.01","standard":"Deadweight tester DW-2","standard_uncertainty":"0.005"}`

// `members` is a JSON object of those to change, or null.
pub fn send_accuracy(lab: TestClient, instrument_id: Str, members: Str) -> Reply {
  lab.patch("/api/instruments/{instrument_id}", "\{\"accuracy\":{members}}")
}

pub fn send_move(lab: TestClient, instrument_id: Str, customer_id: Str) -> Reply {
  body = json.object().put("customer_id", customer_id).finish()
  lab.post("/api/instruments/{instrument_id}/move", body)
}

// Asks for a customer's undelivered reminders to be tried again.
pub fn send_retry(lab: TestClient, customer_id: Str) -> Reply {
  lab.post("/api/customers/{customer_id}/reminders", "")
}

// Ann has joined, and has a gauge. `lab` is the member of staff who set that up.
pub data Bench { lab: TestClient, gauge: Text, ann: TestClient, ann_id: Text }

pub fn set_up_gauge(accuracy: Str? = none, staff: Str = "manager") -> Bench {
  lab = signed_in(staff)
  (ann, ann_id) = joined(lab, "ann")
  gauge = add_instrument(lab, ann_id, "gauge")
  if accuracy is some(members) { expect send_accuracy(lab, gauge, members).status() == 200 }
  Bench { lab, gauge, ann, ann_id }
}

// A bench with the usual accuracy, and with Bob and Cy as buyers. `lab` is Tess, a technician.
pub data Market {
  lab: TestClient,
  gauge: Text,
  ann: TestClient,
  ann_id: Text,
  bob: TestClient,
  bob_id: Text,
  cy: TestClient,
  cy_id: Text,
}

pub fn open_market() -> Market {
  _ = hired(signed_in("manager"), "tess")
  Bench { lab, gauge, ann, ann_id } = set_up_gauge(usual_accuracy, staff: "tess")
  ((bob, bob_id), (cy, cy_id)) = (joined(lab, "bob"), joined(lab, "cy"))
  Market { lab, gauge, ann, ann_id, bob, bob_id, cy, cy_id }
}

pub fn send_run(lab: TestClient, instrument_id: Str, run: Str, file: Str) -> Reply {
  lab.put("/api/instruments/{instrument_id}/runs/{run}", file, :text)
}

pub fn send_preview(lab: TestClient, instrument_id: Str, file: Str, query: Str = "") -> Reply {
  lab.post("/api/instruments/{instrument_id}/preview{query}", file, :text)
}

// Races a long upload of run G against `change` and a short upload that follows it. The long one is
// sent again if it's refused. Returns the later certificate, which ought to show the change.
pub fn overtake_upload(lab: TestClient, gauge: Str, change: concurrent fn() -> Reply) -> Reply {
  // Few orders are tried, so this uses the longest run, and lets either side start first.
  (slow_run, slow) = (file_of(List.filled(200, Text(run_g)).join(" ")), each(0, 1))
  replies = simulate(only: [], () => tasks.map_index(2, i => {
    if i == slow { return send_run(lab, gauge, "job-1", slow_run) }
    expect change().status() == 200
    send_run(lab, gauge, "job-2", file_of(run_g))
  }))

  expect replies[1 - slow].status() == 201
  if replies[slow].status() != 201 {
    expect replies[slow].status() == 503 and send_run(lab, gauge, "job-1", slow_run).status() == 201
  }

  lab.get("/api/certificates/2")
}

// Follows an invitation that was sent after `since`, and signs in.
pub fn accept_invitation(name: Str, since: scenarios.Checkpoint) -> TestClient {
  expect choose_password(mailed_code(name, since), "{name}+password").status() == 303
  signed_in(name)
}

// Adds a customer, and returns their signed-in client and their id.
pub fn joined(lab: TestClient, name: Str) -> (TestClient, Text) {
  since = scenarios.checkpoint()
  id = add_customer(lab, name).text_at("id")
  (accept_invitation(name, since), id)
}

pub fn add_technician(manager: TestClient, name: Str) -> Reply {
  manager.post("/api/technicians", json.object().put("email", "{name}@example.com").finish())
}

// Adds a technician, and returns their signed-in client and their id.
pub fn hired(manager: TestClient, name: Str) -> (TestClient, Text) {
  since = scenarios.checkpoint()
  id = add_technician(manager, name).text_at("id")
  (accept_invitation(name, since), id)
}
