import server/scenarios {
  becomes_true, checkpoint, day, move_clock, power_loss, set_peer, start, wait,
}
import ./helpers {
  certify_for_sale, certify_gauge, listed, lose_reminder, mails, mails_to, only_mail,
  reject_mail_to, reject_reminders,
}
import ../scenes {
  Market, send_address, send_move, send_retry, signed_in, until_reminder, with_server,
}

with scenarios

test "a reminder outlasts a power failure, and a week without the mail relay" {
  with_server(() => {
    _ = certify_gauge()
    set_peer("smtp", :down)
    move_clock(until_reminder)
    wait(1m)
    power_loss()
    start([])
    wait(day * 7, jumps: 10)
    since = checkpoint()
    set_peer("smtp", :ok)
    expect becomes_true(15m, () => mails(since) == 1)
  })
}

test "whatever fails as it's sent, the reminder arrives" {
  with_server(() => {
    _ = certify_gauge()
    since = checkpoint()
    simulate(() => {
      move_clock(until_reminder)
      wait(5s)
    })

    expect becomes_true(30m, () => mails(since) >= 1)
  })
}

test "a reminder is listed after 14 days without the relay, and each retry gets as long" {
  fault: scenarios.PeerResponse = each(:down, :stall, :status(451))
  with_server(() => {
    ann_id = certify_gauge().ann_id
    set_peer("smtp", fault)
    move_clock(until_reminder)
    for _ in 0..2 {
      wait(day * 13, jumps: 10)
      lab = signed_in("manager")
      expect listed(lab).is_empty()
      wait(day * 2, jumps: 10)
      expect listed(lab) == [1]
      expect send_retry(lab, ann_id).status() == 202
    }
  })
}

test "a reminder that's being rejected as its address changes goes to the new one" {
  with_server(() => {
    (lab, ann_id) = lose_reminder()
    since = checkpoint()
    reject_mail_to("ann")
    simulate(only: [], () => {
      expect send_retry(lab, ann_id).status() == 202
      expect send_address(lab, ann_id, "office").status() == 200
    })

    wait(1m)
    sent = mails_to(since, "office")
    expect listed(lab).is_empty()
      and sent.count(message => message.contains("/certificates/1")) == 1
  })
}

test "a reminder that's being retried goes to the buyer" {
  fault: scenarios.PeerResponse = each(:down, :status(451))
  with_server(() => {
    Market { gauge, bob_id, .. } = certify_for_sale()
    set_peer("smtp", fault)
    move_clock(until_reminder)
    wait(day, jumps: 10)
    since = checkpoint()
    expect send_move(signed_in("tess"), gauge, bob_id).status() == 200
    set_peer("smtp", :ok)
    wait(1h, jumps: 10)
    expect only_mail(since, "bob").contains("Dear bob Ltd")
  })
}

test "a reminder that the relay took, or is taking, for the seller isn't sent again" {
  delay = each(3s, 1m)
  with_server(() => {
    Market { gauge, bob_id, .. } = certify_for_sale()
    move_clock(until_reminder - 1h)
    (tess, since) = (signed_in("tess"), checkpoint())
    set_peer("smtp", :slow(5s))
    move_clock(1h)
    wait(delay)
    expect send_move(tess, gauge, bob_id).status() == 200
    wait(1h, jumps: 10)
    expect only_mail(since, "ann").contains("/certificates/1") and listed(tess).is_empty()
  })
}

test "a buyer's reminder can't be taken for a copy of one that the relay lost for the seller" {
  with_server(() => {
    Market { gauge, bob_id, .. } = certify_for_sale()
    since = checkpoint()
    set_peer("smtp", :drop)
    move_clock(until_reminder)
    wait(1m)
    expect send_move(signed_in("tess"), gauge, bob_id).status() == 200
    wait(1h, jumps: 10)
    ids = ["ann", "bob"].map(name => {
      Set.of(mails_to(since, name).map(sent => sent.header("message-id")))
    })

    expect ids[0].size == 1 and ids[1].size == 1 and ids[0] != ids[1]
  })
}

test "a reminder that's being rejected as its instrument is moved goes to the buyer" {
  with_server(() => {
    Market { gauge, ann_id, bob_id, .. } = certify_for_sale()
    (manager, since) = (reject_reminders(), checkpoint())
    reject_mail_to("ann")
    simulate(only: [], () => {
      expect send_retry(manager, ann_id).status() == 202
      expect send_move(manager, gauge, bob_id).status() == 200
    })

    wait(1m)
    expect only_mail(since, "bob").contains("Dear bob Ltd") and listed(manager).is_empty()
  })
}

test "a reminder whose last try for the seller outlasts a move goes to the buyer" {
  with_server(() => {
    Market { gauge, ann_id, bob_id, .. } = certify_for_sale()
    manager = reject_reminders()
    set_peer("smtp", :stall)
    expect send_retry(manager, ann_id).status() == 202
    wait(2s)
    move_clock(day * 14)
    since = checkpoint()
    expect send_move(manager, gauge, bob_id).status() == 200
    set_peer("smtp", :ok)
    wait(1h, jumps: 10)
    expect only_mail(since, "bob").contains("Dear bob Ltd") and listed(manager).is_empty()
  })
}
