// Tests of the whole server: faults, and searches that find each route by themselves.
import tasks
import server/access_test { Customer }
import server/request_search
import server/scenarios { checkpoint, anonymous }
import server/two_worlds
import ./samples { good_run }
import ./scenes {
  Bench, Market, add_instrument, hired, joined, open_market, send_accuracy, send_address, send_move,
  send_preview, send_retry, send_run, set_up_gauge, signed_in, usual_accuracy, with_server,
}

with scenarios

// This runs many times, each with a different fault: a crash, a power loss, a full disk or a failed
// sync, at each write and sync in turn.
test "whatever fails, each run gets one number, and its certificate and files are kept" {
  set_time_limit(5m)
  with_server(() => {
    Bench { lab, gauge, .. } = set_up_gauge()
    files = [good_run, good_run + "4,4\n"]
    replies = simulate(() => tasks.map_index(2, i => send_run(lab, gauge, "job-{i}", files[i])))

    // A technician who got no reply can't tell if the run was saved, so they send it again.
    var numbers = List<Int>()
    for i, file in files {
      retry = send_run(lab, gauge, "job-{i}", file)
      if replies[i].end is :status(201) {
        expect retry.status() == 200 and retry.body == replies[i].body
      }

      number = retry.int_at("number")
      numbers.push(number)
      expect lab.get("/certificates/{number}/run").body == file
      document = lab.get("/certificates/{number}/document")
      expect document.contains("certificate {number}</h1>") and document.contains("job-{i}")
    }

    expect numbers.sorted() == [1, 2] and lab.get("/api/certificates").int_at("items.size") == 2
  })
}

fn set_up_customer(name: Str) -> Customer {
  manager = signed_in("manager")
  ((technician, _), (customer, id)) = (hired(manager, "{name}-tech"), joined(manager, name))
  gauge = add_instrument(technician, id, "{name} gauge")
  _ = send_accuracy(technician, gauge, usual_accuracy.replace("DW-2", name))
  _ = send_preview(technician, gauge, good_run, "?confirm_scatter=true")
  _ = send_run(technician, gauge, "{name}-job", good_run.replace("\n", ",{name} note\n"))
  _ = send_move(technician, gauge, id)
  spare = signed_in(name)
  Customer {
    people: [customer],
    staff: [manager, technician],
    staff_only: [
      "/api/technicians/*",
      "/api/customers/*",
      "/api/reminders/*",
      "PATCH /api/instruments/:id",
      "/api/instruments/:id/runs/*",
      "/api/instruments/:id/preview",
      "/api/instruments/:id/move",
    ],
    refused: [(technician, "/api/technicians/*"), (technician, "PATCH /api/customers/:id")],
    leavers: [(spare, spare.new_request("POST", "/logout", ""))],
  }
}

test "each route keeps customers apart" {
  set_time_limit(5m)
  access_test.run(with_server, set_up_customer)
}

// Bo has no later certificate here, since its number would show that others had been issued.
test "a customer can't tell that another has been issued a certificate" {
  set_time_limit(5m)
  two_worlds.run(with_server, worlds => {
    Bench { lab, gauge, ann, ann_id } = set_up_gauge()
    (bo, bo_id) = joined(lab, "bo")
    meter = add_instrument(lab, bo_id, "meter")
    for run in ["job-1", "job-2"] { _ = send_run(lab, meter, run, good_run) }
    _ = worlds.secretly(
      owner: ann,
      outsiders: [bo, anonymous()],
      () => send_run(lab, gauge, "job-1", good_run),
    )

    for outsider in [bo, anonymous()] {
      _ = outsider.delete("/api/technicians/{ann_id}")
      _ = send_retry(outsider, ann_id)
      _ = send_address(outsider, ann_id, "eve")
      _ = send_preview(outsider, gauge, good_run)
      _ = send_move(outsider, gauge, bo_id)
    }

    worlds.also_get([
      "/?limit=1",
      "/api/certificates?limit=1",
      "/api/certificates/3",
      "/certificates/3",
      "/certificates/3/run",
      "/certificates/3/document",
      "/api/instruments/{gauge}/certificates",
    ])
  })
}

test "a seller can't tell that the buyer has been issued a certificate" {
  set_time_limit(5m)
  two_worlds.run(with_server, worlds => {
    Market { lab, gauge, ann, ann_id, bob, bob_id, .. } = open_market()
    _ = send_run(lab, gauge, "job-1", good_run)
    _ = send_move(lab, gauge, bob_id)
    _ = worlds.secretly(owner: bob, outsiders: [ann], () => send_run(lab, gauge, "job-2", good_run))
    _ = ann.delete("/api/technicians/{bob_id}")
    _ = send_retry(ann, bob_id)
    _ = send_address(ann, bob_id, "eve")
    _ = send_preview(ann, gauge, good_run)
    _ = send_move(ann, gauge, ann_id)
    worlds.also_get(["/certificates/1", "/certificates/2", "/api/instruments/{gauge}/certificates"])
  })
}

// This fails if a generated request breaks a rule in state.stet, causes a panic or gets a 500.
test "no sequence of requests breaks a rule" (seed: request_search.Seed) {
  set_time_limit(5m)
  request_search.run(with_server, seed, set_up_customer)
}
