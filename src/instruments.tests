import server/scenarios
import ./scenes {
  add_customer, add_instrument, send_accuracy, signed_in, usual_accuracy, with_server,
}

with scenarios

test "the lab adds, lists and changes a customer's instruments" {
  with_server(() => {
    lab = signed_in("manager")
    (ann, bo) = (add_customer(lab, "ann").text_at("id"), add_customer(lab, "bo").text_at("id"))
    id = add_instrument(lab, ann, "gauge")
    _ = add_instrument(lab, bo, "meter")
    expect lab.patch("/api/instruments/{id}", `{"interval_months":6}`).status() == 200

    listed = lab.get("/api/customers/{ann}/instruments")
    expect listed.int_at("items.size") == 1 and listed.text_at("items.0.name") == "gauge"
    expect listed.int_at("items.0.interval_months") == 6
      and listed.int_at("items.0.min_points") == 5
    expect lab.get("/api/customers/nobody/instruments").status() == 404
    expect lab.patch("/api/instruments/nothing", `{}`).status() == 404
  })
}

test "an interval or a minimum that's out of range is refused" {
  with_server(() => {
    lab = signed_in("manager")
    id = add_instrument(lab, add_customer(lab, "ann").text_at("id"), "gauge")
    for body in [`{"interval_months":0}`, `{"interval_months":1201}`, `{"min_points":2}`] {
      expect lab.patch("/api/instruments/{id}", body).status() == 400
    }
  })
}

test "an accuracy is given with an instrument, changed a member at a time, and removed" {
  with_server(() => {
    lab = signed_in("manager")
    path = "/api/customers/{add_customer(lab, "ann").text_at("id")}/instruments"
    details = `"name":"gauge","serial":"7","unit":"bar","interval_months":12`
    added = lab.post(path, "\{{details},\"accuracy\":{usual_accuracy}}")
    expect added.status() == 201 and added.text_at("accuracy.tolerance_percent") == "0"

    id = added.text_at("id")
    _ = send_accuracy(lab, id, `{"tolerance_percent":"0.40","standard_uncertainty":"0"}`)
    _ = send_accuracy(lab, id, `{"tolerance":"6e-2"}`)
    _ = lab.patch("/api/instruments/{id}", `{"serial":"8"}`)
    expect lab.get(path).json_at("items.0.accuracy")
      == `{"tolerance":"6e-2","tolerance_percent":"0.40","resolution":"0.01","standard":"Deadweight tester DW-2","standard_uncertainty":"0"}`

    for _ in 0..2 { expect send_accuracy(lab, id, "null").status() == 200 }
    expect not lab.get(path).contains("accuracy")

    // Nothing is left of the one that was removed.
    expect send_accuracy(lab, id, `{"tolerance":"0.1"}`).status() == 400
    expect send_accuracy(lab, id, usual_accuracy).json_at("accuracy") == added.json_at("accuracy")
  })
}

test "an accuracy with a missing or bad member is refused, and changes nothing" {
  with_server(() => {
    lab = signed_in("manager")
    ann = add_customer(lab, "ann").text_at("id")
    (gauge, meter) = (add_instrument(lab, ann, "gauge"), add_instrument(lab, ann, "meter"))
    _ = send_accuracy(lab, gauge, usual_accuracy)
    before = lab.get("/api/customers/{ann}/instruments").body
    bad = [
      `{"tolerance":"0"}`,
      `{"tolerance":"-0.1"}`,
      `{"tolerance":0.1}`,
      `{"tolerance":null}`,
      `{"tolerance":"1e-31"}`,
      `{"tolerance":"1e30"}`,
      `{"tolerance":"0.2","resolution":"fine"}`,
      `{"resolution":"0.00"}`,
      `{"resolution":""}`,
      `{"tolerance_percent":"-1"}`,
      `{"tolerance_percent":"1%"}`,
      `{"standard_uncertainty":"-0.005"}`,
      `{"standard":" "}`,
      `{"standard":"two\nlines"}`,
      `{"tolerence":"0.2"}`,
      `"0.1"`,
    ]
    for members in bad { expect send_accuracy(lab, gauge, members).status() == 400 }

    no_standard = `{"tolerance":"0.1","resolution":"0.01","standard_uncertainty":"0.005"}`
    expect send_accuracy(lab, meter, no_standard).status() == 400
    details = `"name":"scale","serial":"7","unit":"kg","interval_months":12`
    body = "\{{details},\"accuracy\":{no_standard}}"
    expect lab.post("/api/customers/{ann}/instruments", body).status() == 400
    expect lab.get("/api/customers/{ann}/instruments").body == before
  })
}
