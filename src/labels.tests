import json
import server/scenarios
import ./samples { good_run }
import ./scenes { Market, open_market, send_run, signed_in, usual_accuracy, with_server }

with scenarios

test "each kind of line break is refused in each new label, just as a newline is" {
  line_break = each("\u{85}", "\u{2028}", "\u{2029}")
  with_server(() => {
    Market { gauge, ann_id, .. } = open_market()
    (lab, ann) = (signed_in("manager"), "/api/customers/{ann_id}")
    var requests: List<(Text, Text, Text)> = [
      ("POST", "/api/customers", `{"name":"#","email":"di@example.com"}`),
      ("POST", "/api/customers", `{"name":"#","email":"ann@example.com"}`),
      ("PATCH", ann, `{"name":"#"}`),
    ]
    details = `"name":"meter","serial":"M-7","unit":"bar","interval_months":12`
    for label in ["meter", "M-7", "bar", "DW-2"] {
      body = "\{{details},\"accuracy\":{usual_accuracy}}".replace(label, "#")
      requests.push(("POST", "{ann}/instruments", body))
    }

    for body in [
      `{"name":"#"}`,
      `{"serial":"#"}`,
      `{"unit":"#"}`,
      `{"accuracy":{"standard":"#"}}`,
    ] {
      requests.push(("PATCH", "/api/instruments/{gauge}", body))
    }

    for (method, path, body) in requests {
      reply = lab.call(method, path, body.replace("#", "a{line_break}b"))
      expect reply.status() == 400
      expect reply.body == lab.call(method, path, body.replace("#", `a\nb`)).body
    }

    for run in ["a{line_break}b", "a\nb"] {
      expect send_run(lab, gauge, run.percent_encode(), good_run).status() == 400
    }
  })
}

// In UTF-8, Å ends with the byte 85, and … begins as U+2028 does.
test "other characters are fine in a label" {
  with_server(() => {
    lab = signed_in("manager")
    added = lab.post("/api/customers", `{"name":"Åström…","email":"ann@example.com"}`)
    expect added.status() == 201
    details = `{"name":"Åström…","serial":"7","unit":"µΩ","interval_months":12}`
    expect lab.post("/api/customers/{added.text_at("id")}/instruments", details).status() == 201
  })
}

test "a label may have 200 bytes, however few characters that is" {
  with_server(() => {
    Market { lab, gauge, .. } = open_market()
    longest = "é".repeat(100)
    for (name, status) in [(longest, 200), (longest + "a", 400)] {
      body = json.object().put("name", name).finish()
      expect lab.patch("/api/instruments/{gauge}", body).status() == status
    }
  })
}
