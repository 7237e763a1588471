import tasks
import server/scenarios { anonymous, kill, move_clock, set_disk_fault, start }
import ./samples { file_of, good_run, run_g, run_h, sticking }
import ./scenes {
  Bench, Market, hired, open_market, overtake_upload, send_accuracy, send_preview, send_run,
  set_up_gauge, signed_in, usual_accuracy, with_server,
}

with scenarios

test "a run gets a certificate with its fit, its removals and its due date" {
  with_server(() => {
    Bench { lab, gauge, .. } = set_up_gauge()
    reply = send_run(lab, gauge, "job-1", good_run + "2,7.0\n")
    expect reply.status() == 201 and reply.int_at("number") == 1
    expect reply.text_at("issued") == "2027-03-01" and reply.text_at("due") == "2028-03-01"
    expect reply.json_at("analysis.fit.slope.value") == "1"
    expect reply.int_at("analysis.kept.size") == 8 and reply.int_at("analysis.removed.size") == 1
    expect reply.text_at("analysis.removed.0.point.reading") == "7.0"

    // A change to the instrument shows only on later certificates.
    _ = lab.patch("/api/instruments/{gauge}", `{"interval_months":2,"min_points":9}`)
    kill()
    start([])
    expect lab.get("/api/certificates/1").body == reply.body
    later = send_run(lab, gauge, "job-2?confirm_scatter=true", good_run + "2,7.0\n")
    expect later.int_at("number") == 2 and later.text_at("due") == "2027-05-03"
    expect later.int_at("analysis.removed.size") == 0
  })
}

test "a repeat gets the same certificate, and a refusal uses up no number" {
  with_server(() => {
    Bench { lab, gauge, .. } = set_up_gauge()
    first = send_run(lab, gauge, "job-1", good_run)
    again = send_run(lab, gauge, "job-1", good_run)
    expect again.status() == 200 and again.body == first.body
    expect send_run(lab, gauge, "job-1", good_run + "4,4\n").status() == 409
    expect send_run(lab, "nothing", "job-2", good_run).status() == 404
    expect send_run(lab, gauge, "job-2", good_run + "4,OL\n").contains("reading on line 10")
    expect send_run(lab, gauge, "job-2", "reference,reading\n1,1\n").status() == 422
    expect send_run(lab, gauge, "job-2", good_run).int_at("number") == 2
  })
}

test "the date of issue is the lab's own" {
  with_server(() => {
    Bench { lab, gauge, .. } = set_up_gauge()
    kill()
    start(["TZ=HST10"])
    expect send_run(lab, gauge, "job-1", good_run).text_at("issued") == "2027-02-28"
  })
}

test "numbers go on rising when the clock is set back" {
  with_server(() => {
    Bench { lab, gauge, .. } = set_up_gauge()
    _ = send_run(lab, gauge, "job-1", good_run)
    move_clock(-48h)
    expect send_run(lab, gauge, "job-2", good_run).int_at("number") == 2
  })
}

test "runs that arrive together get one number each, and twins share theirs" {
  with_server(() => {
    Bench { lab, gauge, .. } = set_up_gauge()
    numbers = simulate(only: [], () => {
      tasks.map_index(4, i => send_run(lab, gauge, "job-{i % 3}", good_run).int_at("number"))
    })

    expect numbers[..3].sorted() == [1, 2, 3] and numbers[3] == numbers[0]
  })
}

// The latest certificate decides the reminder, so it mustn't bring back an interval that's gone.
test "an upload that's overtaken by a change to its instrument doesn't use the old interval" {
  with_server(() => {
    Bench { lab, gauge, .. } = set_up_gauge()
    latest = overtake_upload(
      lab,
      gauge,
      () => lab.patch("/api/instruments/{gauge}", `{"interval_months":2}`),
    )
    expect latest.text_at("due") == "2027-05-03"
  })
}

// Its last reading should be 10.01.
const mistyped_reading = "0,0.01 2,2.02 4,3.99 6,6.02 8,7.99 10,100.1"

fn is_refused_for_line(reply: scenarios.Reply, line: Int) -> Bool {
  reply.status() == 422 and reply.contains("wide_scatter") and reply.contains("line {line},")
}

fn slope_in(reply: scenarios.Reply) -> Text? {
  reply.json_at("analysis.fit.slope.value").to_float()?.to_fixed(6)
}

test "a typing slip is refused with its line, and uses up neither a number nor its name" {
  with_server(() => {
    Bench { lab, gauge, .. } = set_up_gauge()
    mistyped_reference =
      "0,0.02 0,0.01 2.5,2.53 2.5,2.52 5,5.03 5,5.04 7.5,7.55 75,7.54 10,10.05 10,10.06"
    at_minimum = "0,0.01 2.5,2.52 5,50.1 7.5,7.52 10,10.01"
    for (pairs, line) in [(mistyped_reading, 7), (mistyped_reference, 9), (at_minimum, 4)] {
      expect is_refused_for_line(send_run(lab, gauge, "job-1", file_of(pairs)), line)
    }

    mended = send_run(lab, gauge, "job-1", file_of(mistyped_reading.replace("100.1", "10.01")))
    expect mended.status() == 201 and mended.int_at("number") == 1
    expect slope_in(mended) == some("0.999143")
    expect mended.json_at("scatter_confirmed") == "false"
  })
}

test "a scatter of just a twentieth of the span is certified, and so is none at all" {
  with_server(() => {
    Bench { lab, gauge, .. } = set_up_gauge()
    at_limit = file_of("0,0 0,1 0,2 18,18 18,19 18,20")
    expect send_run(lab, gauge, "job-1", at_limit).status() == 201
    expect is_refused_for_line(send_run(lab, gauge, "job-2", at_limit.replace("19", "19.1")), 5)
    expect send_run(lab, gauge, "job-3", file_of("0,3 1,3 2,3 3,3 4,3")).status() == 201
  })
}

test "a slip that's removed as an outlier needs no confirming, and isn't marked as confirmed" {
  with_server(() => {
    Bench { lab, gauge, .. } = set_up_gauge()
    pairs = "0,0.02 0,0.01 2.5,2.53 2.5,2.52 5,5.03 5,50.41 7.5,7.55 7.5,7.54 10,10.05 10,10.06"
    for run in ["job-1", "job-2?confirm_scatter=true"] {
      reply = send_run(lab, gauge, run, file_of(pairs))
      expect reply.status() == 201 and reply.json_at("scatter_confirmed") == "false"
      expect reply.int_at("analysis.removed.0.point.line") == 7
      page = "/certificates/{reply.int_at("number")}"
      expect [page, "{page}/document"].all(path => not lab.get(path).contains("confirmed"))
    }
  })
}

test "a wide scatter is certified once it's confirmed, and the certificate says so" {
  with_server(() => {
    Bench { lab, gauge, .. } = set_up_gauge()
    file = file_of(mistyped_reading)
    expect is_refused_for_line(send_run(lab, gauge, "job-1?confirm_scatter=false", file), 7)
    expect send_run(lab, gauge, "job-1?confirm_scatter=maybe", file).status() == 400

    reply = send_run(lab, gauge, "job-1?confirm_scatter=true", file)
    expect reply.status() == 201 and slope_in(reply) == some("7.434143")
    expect reply.json_at("scatter_confirmed") == "true"
    for path in ["/certificates/1", "/certificates/1/document"] {
      shown = lab.get(path)
      expect shown.contains("scatter was wide")
        and shown.contains("technician confirmed the readings")
    }

    kill()
    start([])
    for run in ["job-1", "job-1?confirm_scatter=true"] {
      again = send_run(lab, gauge, run, file)
      expect again.status() == 200 and again.body == reply.body
    }
  })
}

test "only staff can confirm a wide scatter" {
  with_server(() => {
    Market { gauge, ann, .. } = open_market()
    (run, file) = ("job-1?confirm_scatter=true", file_of(mistyped_reading))
    expect send_run(ann, gauge, run, file).status() == 403
    expect send_run(anonymous(), gauge, run, file).status() == 401
    reply = send_run(signed_in("manager"), gauge, run, file)
    expect reply.status() == 201 and reply.int_at("number") == 1
    expect reply.json_at("scatter_confirmed") == "true"
  })
}

test "a certificate has its verdict and levels, and keeps the accuracy that it was issued under" {
  with_server(() => {
    Bench { lab, gauge, .. } = set_up_gauge(usual_accuracy)
    first = send_run(lab, gauge, "job-1", file_of(run_g))
    expect first.status() == 201 and first.text_at("verdict") == "pass"
    expect first.int_at("levels.size") == 5 and first.json_at("levels.4.error") == "0.055"
    document = lab.get("/certificates/1/document").body

    changes = [
      (`{"tolerance":"0.06"}`, "inconclusive"),
      (`{"tolerance":"0.04"}`, "fail"),
      (`{"tolerance_percent":"0.4"}`, "pass"),
    ]
    for at, (members, verdict) in changes {
      _ = send_accuracy(lab, gauge, members)
      expect send_run(lab, gauge, "job-{at + 2}", file_of(run_g)).text_at("verdict") == verdict
    }

    _ = send_accuracy(lab, gauge, "null")
    plain = send_run(lab, gauge, "job-5", file_of(run_g))
    expect plain.status() == 201 and plain.json_at("verdict") == "null"
    expect plain.json_at("levels") == "[]"

    kill()
    start([])
    again = send_run(lab, gauge, "job-1", file_of(run_g))
    expect again.status() == 200 and again.body == first.body
    expect lab.get("/api/certificates/1").body == first.body
    expect lab.get("/certificates/1/document").body == document
    for path in ["/api/certificates", "/api/instruments/{gauge}/certificates"] {
      listed = lab.get(path)
      expect List.filled_by(5, at => listed.json_at("items.{at}.verdict")).join(" ")
        == `null "pass" "fail" "inconclusive" "pass"`
    }
  })
}

test "an instrument that fails gets its certificate, with the usual due date" {
  with_server(() => {
    Bench { lab, gauge, .. } = set_up_gauge(usual_accuracy)
    reply = send_run(lab, gauge, "job-1", file_of(sticking))
    expect reply.status() == 201 and reply.text_at("verdict") == "fail"
    expect reply.text_at("due") == "2028-03-01"
    expect reply.json_at("levels.4")
      == `{"reference":"4","count":1,"from_removed":true,"error":-0.4,"uncertainty":0.011547005383792516,"tolerance":0.1,"lines_outside":[6],"verdict":"fail"}`
  })
}

test "an upload that's overtaken by a tighter tolerance doesn't pass under the old one" {
  with_server(() => {
    Bench { lab, gauge, .. } = set_up_gauge(usual_accuracy)
    latest = overtake_upload(lab, gauge, () => send_accuracy(lab, gauge, `{"tolerance":"0.04"}`))
    expect latest.text_at("verdict") == "fail"
  })
}

fn has_same_results(preview: scenarios.Reply, certificate: scenarios.Reply) -> Bool {
  ["analysis", "scatter_confirmed", "verdict", "levels"].all(
    name => preview.json_at(name) == certificate.json_at(name)
  )
}

test "a preview gives an upload's results, stores nothing and uses no number" {
  with_server(() => {
    Bench { lab, gauge, .. } = set_up_gauge()
    plain = send_preview(lab, gauge, file_of(run_g))
    expect plain.json_at("verdict") == "null" and plain.json_at("levels") == "[]"

    _ = send_accuracy(lab, gauge, usual_accuracy)
    set_disk_fault(:full, optional: true)  // Nothing should run into this.
    preview = send_preview(lab, gauge, file_of(run_g))
    set_disk_fault(:ok)
    expect preview.status() == 200 and preview.text_at("verdict") == "pass"
    expect lab.get("/api/certificates").int_at("items.size") == 0

    issued = send_run(lab, gauge, "job-1", file_of(run_g))
    expect issued.int_at("number") == 1 and has_same_results(preview, issued)

    // It goes by the instrument as it is now, and not by that file's certificate.
    _ = send_accuracy(lab, gauge, `{"tolerance":"0.04"}`)
    expect send_preview(lab, gauge, file_of(run_g)).text_at("verdict") == "fail"
  })
}

test "a preview of a wide scatter needs confirming too" {
  with_server(() => {
    Bench { lab, gauge, .. } = set_up_gauge(usual_accuracy)
    file = file_of(mistyped_reading)
    expect is_refused_for_line(send_preview(lab, gauge, file), 7)
    expect send_preview(lab, gauge, file, "?confirm_scatter=maybe").status() == 400

    preview = send_preview(lab, gauge, file, "?confirm_scatter=true")
    expect preview.status() == 200 and preview.json_at("scatter_confirmed") == "true"
    expect preview.text_at("verdict") == "fail" and preview.text_at("levels.5.verdict") == "fail"
    for at in 0..5 {
      expect preview.text_at("levels.{at}.verdict") == "inconclusive"
    }

    expect has_same_results(preview, send_run(lab, gauge, "job-1?confirm_scatter=true", file))
  })
}

test "a preview refuses the files that an upload does, in the same words" {
  with_server(() => {
    Bench { lab, gauge, .. } = set_up_gauge()
    _ = lab.patch("/api/instruments/{gauge}", `{"min_points":6}`)
    refused: List<(Text, Int)> = [
      ("", 422),
      ("x,y\n1,1\n", 422),
      (good_run + "4,OL\n", 422),
      (file_of("0,0 1,1 2,2 3,3 4,4"), 422),
      (file_of("1,1 1,1 1,1 1,1 1,1 1,1"), 422),
      (file_of(mistyped_reading), 422),
      (good_run + "1,1\n".repeat(2000), 422),
      (good_run + "\n".repeat(2_000_000), 413),
    ]
    for (file, status) in refused {
      (preview, sent) = (send_preview(lab, gauge, file), send_run(lab, gauge, "job-1", file))
      expect preview.status() == status and sent.status() == status and preview.body == sent.body
    }

    // That's over the limit on other routes' bodies.
    expect send_preview(lab, gauge, good_run + "\n".repeat(100_000)).status() == 200
  })
}

test "only staff get a preview, and only for an instrument that exists" {
  with_server(() => {
    Bench { lab: manager, gauge, ann, .. } = set_up_gauge()
    (tess, _) = hired(manager, "tess")
    expect send_preview(tess, gauge, good_run).status() == 200
    expect send_preview(tess, "nothing", good_run).status() == 404
    expect send_preview(ann, gauge, good_run).status() == 403
    expect send_preview(anonymous(), gauge, good_run).status() == 401
  })
}

test "previews that arrive among uploads take none of their numbers" {
  with_server(() => {
    Bench { lab, gauge, .. } = set_up_gauge(usual_accuracy)
    file = file_of(sticking)
    replies = simulate(only: [], () => tasks.map_index(4, i => {
      if i < 2 { send_preview(lab, gauge, file) } else { send_run(lab, gauge, "job-{i}", file) }
    }))

    expect replies[2..].map(reply => reply.int_at("number")).sorted() == [1, 2]
    expect has_same_results(replies[0], replies[2]) and has_same_results(replies[1], replies[3])
    expect lab.get("/api/certificates").int_at("items.size") == 2
  })
}

test "a run that may have decimal commas is refused, until it's written with a point" {
  with_server(() => {
    Bench { lab, gauge, .. } = set_up_gauge(usual_accuracy)
    commas = file_of("0,0,42 2,2,43 5,5,44 7,7,45 10,10,46\n", "reference,reading,note")
    whole = file_of("0,0,20 2,2,20 5,5,20 7,7,20 10,10,20\n", "reference,reading,temp")
    for file in [commas, whole] {
      for query in ["", "?confirm_scatter=true"] {
        for reply in [
          send_run(lab, gauge, "job-0{query}", file),
          send_preview(lab, gauge, file, query),
        ] {
          expect reply.status() == 422 and reply.text_at("error") == "bad_run"
          expect reply.contains("line 2 ") and reply.contains("with a point, as in 10.0")
        }
      }
    }

    accepted = [
      (whole.replace("10,10,", "10,10.0,"), "pass"),
      (whole.replace("20", "20.5"), "pass"),
      (file_of("20,0,0 20,2,2 20,5,5 20,7,7 20,10,10\n", "temp,reference,reading"), "pass"),
      (file_of("0,0.42, 2,2.43, 5,5.44, 7,7.45, 10,10.46,\n", "reference,reading,note"), "fail"),
    ]
    for at, (file, verdict) in accepted {
      reply = send_run(lab, gauge, "job-{at}", file)
      expect reply.status() == 201 and reply.int_at("number") == at + 1
      expect reply.text_at("verdict") == verdict
    }
  })
}

test "a run with a Content-Range is refused, and uses neither a number nor its name" {
  with_server(() => {
    Bench { lab, gauge, .. } = set_up_gauge(usual_accuracy)
    for size in [60, 97] {
      sender = lab.with_header("content-range", "bytes 0-{size - 1}/97")
      expect send_run(sender, gauge, "job-1", run_h[..size]).status() == 400
      expect send_preview(sender, gauge, run_h[..size]).status() == 400
    }

    whole = send_run(lab, gauge, "job-1", run_h)
    expect whole.status() == 201 and whole.int_at("number") == 1
    expect whole.text_at("verdict") == "fail"
  })
}

// The ways in which a request can show that it has only part of a file.
type PartMark = range | unknown_size | other_unit | empty_range | two_ranges | cut_off

fn PartMark.headers(self, part: Str) -> Text {
  range = "Content-Range: bytes 0-{part.size - 1}"
  length = "content-length: {part.size}"
  match self {
    :range => "{length}\r\n{range}/97"
    :unknown_size => "{length}\r\n{range}/*"
    :other_unit => "{length}\r\nContent-Range: lines 1-{part.lines().size}"
    :empty_range => "{length}\r\nContent-Range:"
    :two_ranges => "{length}\r\n{range}/97\r\n{range}/97"
    :cut_off => "content-length: 97"
  }
}

// Returns what arrives within a second, and hangs up. A TestClient would leave out an empty header.
fn send_part(lab: scenarios.TestClient, route: Str, part: Str, mark: PartMark) -> Text {
  login = lab.headers.map(((name, value)) => "{name}: {value}\r\n").join("")
  head = "{route} HTTP/1.1\r\nhost: 127.0.0.1\r\n{login}{mark.headers(part)}"
  scenarios.connect_to("upload", scenarios.port)
  reply = scenarios.write_bytes("upload", "{head}\r\n\r\n{part}", 1s)
  scenarios.close("upload")
  reply.body
}

test "however a part of a file is sent, only the whole file is certified" (missing: u8) {
  part = run_h[..run_h.size - 1 - Int(missing) % (run_h.size - 1)]
  with_server(() => {
    Bench { lab, gauge, .. } = set_up_gauge()
    path = "/api/instruments/{gauge}"
    for status in [201, 200] {
      for mark in PartMark.all {
        for route in ["PUT {path}/runs/job-1?confirm_scatter=true", "POST {path}/preview"] {
          reply = send_part(lab, route, part, mark)
          expect if mark is :cut_off { reply == "" } else { reply.starts_with("HTTP/1.1 400") }
        }
      }

      whole = send_run(lab, gauge, "job-1", run_h)
      expect whole.status() == status and whole.int_at("number") == 1
    }

    expect lab.get("/certificates/1/run").body == run_h
  })
}
