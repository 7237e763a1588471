import tasks
import server/scenarios {
  becomes_true, checkpoint, consistently, day, last_as_reply, move_clock, power_loss, set_peer,
  start, wait,
}
import ./helpers {
  certify_for_sale, certify_gauge, listed, listed_under, lose_reminder, mails, mails_to, only_mail,
  reject_reminders,
}
import ../samples { file_of, good_run, run_g }
import ../scenes {
  Bench, Market, add_instrument, hired, joined, open_market, send_address, send_move, send_retry,
  send_run, set_up_gauge, signed_in, with_server,
}

with scenarios

test "a rejected reminder is listed until it's tried again, and a delivered one isn't repeated" {
  with_server(() => {
    Bench { lab: manager, gauge, ann_id, .. } = set_up_gauge()
    _ = hired(manager, "tess")
    meter = add_instrument(manager, ann_id, "meter")
    _ = manager.patch("/api/instruments/{meter}", `{"interval_months":13}`)
    for id in [gauge, meter] { _ = send_run(manager, id, "job-1", good_run) }
    since = checkpoint()
    _ = reject_reminders()
    move_clock(day * 40)
    expect becomes_true(20s, () => mails(since) == 1)
    expect last_as_reply(since.outgoing_calls("MAIL")).contains("/certificates/2")

    power_loss()
    start([])
    (tess, ann) = (signed_in("tess"), signed_in("ann"))
    reply = tess.get("/api/reminders/undelivered")
    expect listed(tess) == [1] and reply.text_at("items.0.customer_id") == ann_id
    expect reply.text_at("items.0.due") == "2028-03-01"
      and reply.text_at("items.0.reason").contains("550")
    expect ann.get("/api/reminders/undelivered").status() == 403
    expect send_retry(ann, ann_id).status() == 403
    expect send_retry(tess, "nobody").status() == 404

    for _ in 0..2 {
      expect send_retry(tess, ann_id).status() == 202
      wait(1m)
      expect mails(since) == 2 and listed(tess).is_empty()
      expect last_as_reply(since.outgoing_calls("MAIL ann@example.com")).contains("/certificates/1")
    }
  })
}

test "retries that overlap each other, or the mail itself, send it once" {
  with_server(() => {
    (lab, ann_id) = lose_reminder()
    since = checkpoint()
    set_peer("smtp", :slow(2s))
    simulate(only: [], () => {
      _ = tasks.map_index(4, i => {
        wait(1s * (i / 2))
        expect send_retry(lab, ann_id).status() == 202
      })
    })

    wait(2m)
    expect mails(since) == 1 and listed(lab).is_empty()
  })
}

test "whatever fails during a retry, the reminder arrives or is still listed" {
  set_time_limit(5m)
  with_server(() => {
    (lab, ann_id) = lose_reminder()
    since = checkpoint()
    reply = simulate(() => {
      sent = send_retry(lab, ann_id)
      wait(5s)
      sent
    })

    if listed(lab) == [1] {
      expect reply.end is not :status(202)
    } else {
      expect becomes_true(30m, () => mails(since) >= 1)
    }
  })
}

test "a new address gets the reminders that are still listed, and the later ones" {
  with_server(() => {
    Bench { lab: first_session, gauge, ann_id, .. } = certify_gauge()
    _ = send_run(first_session, add_instrument(first_session, ann_id, "meter"), "job-1", good_run)
    _ = reject_reminders()
    since = checkpoint()
    wait(day * 60, jumps: 10)
    lab = signed_in("manager")
    expect listed(lab) == [1, 2]
    _ = send_run(lab, gauge, "job-2", good_run)
    expect send_address(lab, ann_id, "ann").status() == 200
    expect consistently(20s, () => mails(since) == 0) and listed(lab) == [2]

    expect send_address(lab, ann_id, "office").status() == 200
    wait(1m)
    expect listed(lab).is_empty()
    move_clock(day * 360)
    wait(1m)
    sent = mails_to(since, "office")
    expect mails(since) == 3
    for link in ["/password?code=", "/certificates/2", "/certificates/3"] {
      expect sent.count(message => message.contains(link)) == 1
    }
  })
}

test "every undelivered reminder is listed, however many and however old" {
  set_time_limit(5m)
  with_server(() => {
    lab = signed_in("manager")
    customers = ["ann", "bo", "cy"].map(name => joined(lab, name).1)
    for i in 0..120 {
      _ = send_run(lab, add_instrument(lab, customers[i % 3], "{i}"), "job", good_run)
    }

    _ = reject_reminders()
    wait(day * 4000, jumps: 10)
    expect listed(signed_in("manager")) == List.filled_by(120, i => i + 1)
  })
}

test "a move to the present customer leaves their reminder listed, and sends nothing" {
  with_server(() => {
    Market { lab, gauge, bob_id, .. } = open_market()
    _ = send_move(lab, gauge, bob_id)
    _ = send_run(lab, gauge, "job-1", file_of(run_g))
    (manager, since) = (reject_reminders(), checkpoint())
    expect listed(manager) == [1] and listed_under(manager, 0) == bob_id
    expect send_move(manager, gauge, bob_id).status() == 200
    expect consistently(1m, () => mails(since) == 0)
    expect listed(manager) == [1] and listed_under(manager, 0) == bob_id
  })
}

test "a move tries that instrument's latest undelivered reminder at once, and no other" {
  with_server(() => {
    Market { lab, gauge, ann_id, bob_id, .. } = open_market()
    for id in [gauge, add_instrument(lab, ann_id, "meter")] {
      _ = send_run(lab, id, "job-1", good_run)
    }

    _ = send_run(reject_reminders(), gauge, "job-2", good_run)
    (manager, since) = (reject_reminders(), checkpoint())
    expect listed(manager) == [2, 3]
    expect send_move(manager, gauge, bob_id).status() == 200
    wait(5s)
    expect only_mail(since, "bob").header("subject") == "Calibration due on 2029-02-16: gauge"
    expect listed(manager) == [2] and listed_under(manager, 0) == ann_id

    later = checkpoint()
    expect send_retry(manager, ann_id).status() == 202
    wait(1m)
    expect only_mail(later, "ann").contains("meter")
  })
}

test "a reminder that's given up again after a move is listed and retried under the buyer" {
  with_server(() => {
    Market { gauge, ann_id, bob_id, .. } = certify_for_sale()
    manager = reject_reminders()
    set_peer("smtp", :status(550))
    expect send_move(manager, gauge, bob_id).status() == 200
    wait(1m)
    set_peer("smtp", :ok)
    since = checkpoint()
    expect send_retry(manager, ann_id).status() == 202
    expect consistently(1m, () => mails(since) == 0)
    expect listed(manager) == [1] and listed_under(manager, 0) == bob_id

    expect send_retry(manager, bob_id).status() == 202
    wait(1m)
    expect only_mail(since, "bob").contains("Dear bob Ltd") and listed(manager).is_empty()
  })
}

test "whatever fails during a move, the buyer is reminded or the seller's reminder is still listed" {
  set_time_limit(5m)
  with_server(() => {
    Market { gauge, ann_id, bob_id, .. } = certify_for_sale()
    (manager, since) = (reject_reminders(), checkpoint())
    reply = simulate(() => {
      sent = send_move(manager, gauge, bob_id)
      wait(5s)
      sent
    })

    if manager.get("/api/customers/{bob_id}/instruments").int_at("items.size") == 1 {
      expect becomes_true(30m, () => not mails_to(since, "bob").is_empty())
    } else {
      expect reply.end is not :status(200)
      expect listed(manager) == [1] and listed_under(manager, 0) == ann_id
    }

    expect mails_to(since, "ann").is_empty()
  })
}
