import server/scenarios { becomes_true, checkpoint, move_clock, start }
import ./samples { good_run }
import ./scenes { Bench, send_run, set_up_gauge, until_reminder, with_server }

test "a login needs a user, a password and a host" {
  expect is_login(each("u:p@h", "lab@example.com:p:w@rd@relay.example.com"))
  expect not is_login(each("p", "u:p", "u@h", ":p@h", "u:@h", "u:p@", "u@example.com:p"))
}

// This relay takes any login. test/relay.py has one that checks it.
test "invitations and reminders are sent with a login, which is never logged" with scenarios {
  with_server(() => {
    (host, _) = scenarios.mail_relay_address("smtp").cut(':')
    since = checkpoint()
    start(["SMTP_LOGIN=lab:relay secret@{host}"])
    Bench { lab, gauge, .. } = set_up_gauge()
    _ = send_run(lab, gauge, "job-1", good_run)
    move_clock(until_reminder)
    expect becomes_true(20s, () => since.outgoing_calls("MAIL ann@example.com").size == 2)
    expect not since.was_logged("relay secret")
  })
}
