import server/scenarios { anonymous }
import ./samples { file_of, good_run, run_f, run_g }
import ./scenes {
  Bench, Market, add_instrument, joined, open_market, send_accuracy, send_move, send_run,
  set_up_gauge, usual_accuracy, with_server,
}

with scenarios

test "a customer views and downloads their certificates, and nobody else's" {
  with_server(() => {
    Bench { lab, gauge, ann, .. } = set_up_gauge()
    (bo, bo_id) = joined(lab, "bo")
    expect bo.get("/").contains("no certificates yet")
    _ = send_run(lab, gauge, "job-1", good_run)
    _ = send_run(lab, add_instrument(lab, bo_id, "meter"), "job-2", good_run)
    _ = send_run(lab, gauge, "job-3", good_run + "2,7\n")

    home = ann.get("/")
    expect home.contains("/certificates/3")
      and home.contains("superseded")
      and not home.contains("meter")
    expect ann.get("/certificates/1").contains("has a later certificate")
    page = ann.get("/certificates/3")
    expect page.contains("<th>Slope</th><td>1.0000</td><td>0.0037</td>")
    expect page.contains("2028-03-01") and not page.contains("has a later certificate")
    expect ann.get("/certificates/3/run").body == good_run + "2,7\n"
    expect ann.get("/certificates/3/document").contains("<h1>Calibration certificate 3</h1>")

    theirs = [
      "/certificates/3",
      "/certificates/3/run",
      "/certificates/3/document",
      "/api/certificates/3",
      "/api/instruments/{gauge}/certificates",
    ]
    for path in theirs {
      expect lab.get(path).status() == 200 and ann.get(path).status() == 200
      expect bo.get(path).status() == 404 and anonymous().get(path).status() == 401
    }

    expect send_run(ann, gauge, "job-4", good_run).status() == 403
  })
}

test "certificates are listed newest first, a page at a time" {
  with_server(() => {
    Bench { lab, gauge, ann, ann_id } = set_up_gauge()
    meter = add_instrument(lab, ann_id, "meter")
    for i, id in [gauge, meter, gauge] { _ = send_run(lab, id, "job-{i}", good_run) }
    for client in [lab, ann] {
      first = client.get("/api/certificates?limit=2")
      expect first.int_at("items.0.number") == 3 and first.json_at("items.1.is_latest") == "true"
      last = client.get("/api/certificates?from={first.text_at("next")}")
      expect last.int_at("items.size") == 1 and last.json_at("items.0.is_latest") == "false"
    }

    expect ann.get("/api/instruments/{gauge}/certificates").int_at("items.size") == 2
    expect ann.get("/?limit=2").contains("Older") and not ann.get("/").contains("Older")
  })
}

test "a page has 1 to 200 certificates" {
  with_server(() => {
    Market { lab, ann, .. } = open_market()
    for (limit, status) in [(0, 400), (1, 200), (200, 200), (201, 400)] {
      for client in [lab, ann] {
        expect client.get("/api/certificates?limit={limit}").status() == status
      }
    }
  })
}

test "a customer sees each verdict in their list, on its page and in its document" {
  with_server(() => {
    Bench { lab, gauge, ann, .. } = set_up_gauge()
    _ = send_run(lab, gauge, "job-1", file_of(run_g))
    expect ["/", "/certificates/1"].all(path => not ann.get(path).body.contains("pass"))

    for at, (tolerance, verdict) in [("0.1", "pass"), ("0.06", "inconclusive"), ("0.04", "fail")] {
      _ = send_accuracy(lab, gauge, usual_accuracy.replace("0.1", tolerance))
      _ = send_run(lab, gauge, "job-{at + 2}", file_of(run_g))
      for path in ["/certificates/{at + 2}", "/certificates/{at + 2}/document"] {
        shown = ann.get(path)
        expect shown.contains("Verdict: {verdict}")
          and shown.contains("<td>0.055</td><td>0.014</td>")
        expect shown.contains("Deadweight tester DW-2")
      }
    }

    rows = ann.get("/").body.split_text("<tr>").list()[2..]
    expected = [">fail</strong>", ">inconclusive<", ">pass<", ">not assessed<"]
    expect rows.size == 4
    for at, row in rows { expect row.contains(expected[at]) }
  })
}

// Each certificate in a list, as its number with a star if it's the latest. It reads a page for
// each.
fn listed_for(client: scenarios.TestClient, path: Str) -> Text {
  var found = List<Text>(), page = client.get("{path}?limit=1")
  loop {
    star = if page.json_at("items.0.is_latest") == "true" { "*" } else { "" }
    found.push("{page.int_at("items.0.number")}{star}")
    if page.json_at("next") == "null" { return found.join(" ") }
    page = client.get("{path}?limit=1&from={page.text_at("next")}")
  }
}

test "certificates from before a move stay the seller's, and later ones are the buyer's" {
  with_server(() => {
    Market { lab, gauge, ann, bob, bob_id, .. } = open_market()
    for run in ["job-1", "job-2"] { _ = send_run(lab, gauge, run, good_run) }
    _ = send_move(lab, gauge, bob_id)
    gauges = "/api/instruments/{gauge}/certificates"
    for path in [gauges, "/api/certificates"] {
      expect bob.get("{path}?limit=1").body == `{"items":[],"next":null}`
    }

    _ = send_run(lab, gauge, "job-3", good_run)
    for (number, owner, other) in [(2, ann, bob), (3, bob, ann)] {
      page = "/certificates/{number}"
      for path in [page, "{page}/run", "{page}/document", "/api{page}"] {
        expect owner.get(path).status() == 200 and other.get(path).status() == 404
      }
    }

    expect listed_for(lab, gauges) == "3* 2 1" and listed_for(bob, gauges) == "3*"
    expect ann.get(gauges).status() == 404
  })
}

test "a seller sees another's certificate supersede theirs only once they have the instrument back" {
  with_server(() => {
    Market { lab, gauge, ann, ann_id, bob, bob_id, .. } = open_market()
    for run in ["job-1", "job-2"] { _ = send_run(lab, gauge, run, good_run) }
    _ = send_move(lab, gauge, bob_id)
    _ = send_run(lab, gauge, "job-3", good_run)
    notice = "has a later certificate"
    expect listed_for(ann, "/api/certificates") == "2* 1"
    expect ann.get("/certificates/1").contains(notice)
    expect not ann.get("/certificates/2").contains(notice)
    expect lab.get("/certificates/2").contains(notice)

    _ = send_move(lab, gauge, ann_id)
    expect listed_for(ann, "/api/certificates") == "2 1"
    expect ann.get("/certificates/2").contains(notice)

    _ = send_run(lab, gauge, "job-4", good_run)
    expect listed_for(ann, "/api/instruments/{gauge}/certificates") == "4* 2 1"
    expect listed_for(bob, "/api/certificates") == "3*"
  })
}

test "a seller's certificate is corrected by moving the instrument back for the upload" {
  with_server(() => {
    Market { lab, gauge, ann, ann_id, bob, bob_id, .. } = open_market()
    _ = send_run(lab, gauge, "job-1", file_of(run_g))
    for id in [bob_id, ann_id] { expect send_move(lab, gauge, id).status() == 200 }
    _ = send_run(lab, gauge, "job-2", file_of(run_f))
    expect send_move(lab, gauge, bob_id).status() == 200

    expect listed_for(ann, "/api/certificates") == "2* 1"
    hers = ann.get("/api/certificates")
    expect hers.text_at("items.0.verdict") == "fail" and hers.text_at("items.1.verdict") == "pass"
    expect ann.get("/certificates/1").contains("has a later certificate")
    expect bob.get("/api/certificates").int_at("items.size") == 0
    for path in ["/certificates/2", "/api/certificates/2"] { expect bob.get(path).status() == 404 }
  })
}
