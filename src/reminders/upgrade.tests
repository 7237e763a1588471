import server/auth
import server/scenarios { checkpoint, day, move_clock, set_peer, start, wait }
import ../main
import ./helpers { certify_gauge, listed, mails }
import ../scenes { lab_settings, send_retry, signed_in, until_reminder }

with scenarios

// Leaves each waiting reminder in the queue as given up, as earlier versions did.
fn old_build() -> u8 {
  with saved_state.Store = database.open() {
    http.serve(
      "127.0.0.1",
      8090,
      http.Config {},
      _ => auth.SignIn<Text>.unknown,
      http.coded_errors,
      add_old_jobs,
      store: database.upkeep(),
    )
  }

  0
}

fn add_old_jobs(edit router: http.Router<Text>) {
  router.background(() => Mails {}.run_calls(database, :exact, _ => {
    fail jobs.give_up(error.other("550 before"))
  }))
}

fn either_build() -> u8 {
  (if Env.get("BUILD") == "old" { old_build() } else { main.main() }) catch _ { 1 }
}

test "a reminder that an earlier version gave up is listed until it's tried again" {
  scenarios.run(either_build, settings: lab_settings(), () => {
    _ = certify_gauge()
    set_peer("smtp", :down)
    move_clock(until_reminder)
    wait(1m)
    start(["BUILD=old"])
    wait(5m)
    set_peer("smtp", :ok)
    since = checkpoint()
    start(["BUILD=new"])
    wait(day * 60, jumps: 10)
    lab = signed_in("manager")
    reply = lab.get("/api/reminders/undelivered")
    expect listed(lab) == [1]
      and reply.text_at("items.0.reason") == "550 before"
      and mails(since) == 0
    _ = send_retry(lab, reply.text_at("items.0.customer_id"))
    wait(1m)
    start([])
    expect listed(lab).is_empty() and mails(since) == 1
  })
}
