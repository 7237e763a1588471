import tasks
import server/scenarios { TestClient, anonymous, power_loss, start }
import ./samples { file_of, good_run, run_g }
import ./scenes {
  Bench, Market, add_customer, add_instrument, open_market, overtake_upload, send_accuracy,
  send_move, send_run, set_up_gauge, signed_in, usual_accuracy, with_server,
}

with scenarios

test "the lab adds, lists and changes a customer's instruments" {
  with_server(() => {
    lab = signed_in("manager")
    (ann, bo) = (add_customer(lab, "ann").text_at("id"), add_customer(lab, "bo").text_at("id"))
    id = add_instrument(lab, ann, "gauge")
    _ = add_instrument(lab, bo, "meter")
    expect lab.patch("/api/instruments/{id}", `{"interval_months":6}`).status() == 200

    listed = lab.get("/api/customers/{ann}/instruments")
    expect listed.int_at("items.size") == 1 and listed.text_at("items.0.name") == "gauge"
    expect listed.int_at("items.0.interval_months") == 6
      and listed.int_at("items.0.min_points") == 5
    expect lab.get("/api/customers/nobody/instruments").status() == 404
    expect lab.patch("/api/instruments/nothing", `{}`).status() == 404
  })
}

test "an interval or a minimum that's out of range is refused" {
  with_server(() => {
    Bench { lab, gauge, .. } = set_up_gauge()
    for body in [`{"interval_months":0}`, `{"interval_months":1201}`, `{"min_points":2}`] {
      expect lab.patch("/api/instruments/{gauge}", body).status() == 400
    }
  })
}

test "an accuracy is given with an instrument, changed a member at a time, and removed" {
  with_server(() => {
    lab = signed_in("manager")
    path = "/api/customers/{add_customer(lab, "ann").text_at("id")}/instruments"
    details = `"name":"gauge","serial":"7","unit":"bar","interval_months":12`
    added = lab.post(path, "\{{details},\"accuracy\":{usual_accuracy}}")
    expect added.status() == 201 and added.text_at("accuracy.tolerance_percent") == "0"

    id = added.text_at("id")
    _ = send_accuracy(lab, id, `{"tolerance_percent":"0.40","standard_uncertainty":"0"}`)
    _ = send_accuracy(lab, id, `{"tolerance":"6e-2"}`)
    _ = lab.patch("/api/instruments/{id}", `{"serial":"8"}`)
    expect lab.get(path).json_at("items.0.accuracy")
      == `{"tolerance":"6e-2","tolerance_percent":"0.40","resolution":"0.01","standard":"Deadweight tester DW-2","standard_uncertainty":"0"}`

    for _ in 0..2 { expect send_accuracy(lab, id, "null").status() == 200 }
    expect not lab.get(path).contains("accuracy")

    // Nothing is left of the one that was removed.
    expect send_accuracy(lab, id, `{"tolerance":"0.1"}`).status() == 400
    expect send_accuracy(lab, id, usual_accuracy).json_at("accuracy") == added.json_at("accuracy")
  })
}

test "an accuracy with a missing or bad member is refused, and changes nothing" {
  with_server(() => {
    Bench { lab, gauge, ann_id, .. } = set_up_gauge(usual_accuracy)
    (meter, path) = (add_instrument(lab, ann_id, "meter"), "/api/customers/{ann_id}/instruments")
    before = lab.get(path).body
    bad = [
      `{"tolerance":"0"}`,
      `{"tolerance":"-0.1"}`,
      `{"tolerance":0.1}`,
      `{"tolerance":null}`,
      `{"tolerance":"1e-31"}`,
      `{"tolerance":"1e30"}`,
      `{"tolerance":"0.2","resolution":"fine"}`,
      `{"resolution":"0.00"}`,
      `{"resolution":""}`,
      `{"tolerance_percent":"-1"}`,
      `{"tolerance_percent":"1%"}`,
      `{"standard_uncertainty":"-0.005"}`,
      `{"standard":" "}`,
      `{"standard":"two\nlines"}`,
      `{"tolerence":"0.2"}`,
      `"0.1"`,
    ]
    for members in bad { expect send_accuracy(lab, gauge, members).status() == 400 }

    no_standard = `{"tolerance":"0.1","resolution":"0.01","standard_uncertainty":"0.005"}`
    expect send_accuracy(lab, meter, no_standard).status() == 400
    details = `"name":"scale","serial":"7","unit":"kg","interval_months":12`
    body = "\{{details},\"accuracy\":{no_standard}}"
    expect lab.post(path, body).status() == 400
    expect lab.get(path).body == before
  })
}

test "a new unit needs the accuracy's numbers again, or no accuracy" {
  with_server(() => {
    Market { lab, gauge, .. } = open_market()
    path = "/api/instruments/{gauge}"
    before = lab.patch(path, `{}`).body
    for body in [`{"unit":"MPa"}`, `{"unit":"MPa","serial":"X","accuracy":{"tolerance":"0.01"}}`] {
      refused = lab.patch(path, body)
      expect refused.status() == 409 and refused.text_at("error") == "unit_needs_accuracy"
      expect refused.contains("tolerance, resolution and standard_uncertainty")
      expect lab.patch(path, `{}`).body == before
    }

    expect lab.patch(path, `{"unit":"MPa","accuracy":{"tolerance":null}}`).status() == 400
    expect lab.patch(path, `{"unit":"bar"}`).status() == 200
    numbers = `{"tolerance":"0.01","resolution":"0.001","standard_uncertainty":"0.0005"}`
    changed = lab.patch(path, "\{\"unit\":\"MPa\",\"accuracy\":{numbers}}")
    expect changed.status() == 200
    expect changed.text_at("accuracy.standard") == "Deadweight tester DW-2"
    run_m = file_of("0,0.042 0.2,0.243 0.5,0.544 0.7,0.745 1,1.046")
    issued = send_run(lab, gauge, "job-1", run_m)
    expect issued.status() == 201 and issued.text_at("verdict") == "fail"

    expect lab.patch(path, `{"unit":"kPa","accuracy":null}`).status() == 200
    expect lab.patch(path, `{"unit":"psi"}`).status() == 200
  })
}

test "a new unit keeps the percentage, and an earlier certificate stays in its own unit" {
  with_server(() => {
    Market { lab, gauge, .. } = open_market()
    _ = send_accuracy(lab, gauge, `{"tolerance_percent":"0.4"}`)
    first = send_run(lab, gauge, "job-1", file_of(run_g))
    changed = lab.patch(
      "/api/instruments/{gauge}",
      `{"unit":"kPa","accuracy":{"tolerance":"10","resolution":"1","standard_uncertainty":"0.5"}}`,
    )
    expect changed.status() == 200 and changed.text_at("accuracy.tolerance_percent") == "0.4"

    again = send_run(lab, gauge, "job-1", file_of(run_g))
    expect again.status() == 200 and again.body == first.body
    expect again.text_at("instrument.unit") == "bar"
    expect lab.get("/certificates/1").contains("<td>0.1 bar, plus 0.4% of |reference|</td>")
  })
}

table Unit | text: Str | number: Str {
  bar      | "bar"     | "1"
  capital  | "Bar"     | "2"
  spaced   | "bar "    | "3"
  mpa      | "MPa"     | "4"
}

type Member = tolerance | resolution | standard_uncertainty | tolerance_percent | standard
type AccuracyEdit = left_out | removed | all_but(List<Member>)

const members_in_unit: [Member] = [:tolerance, :resolution, :standard_uncertainty]

// Each number is sent as its unit's own, so one that outlives its unit stands out.
fn patch_for(unit: Unit, accuracy: AccuracyEdit) -> Text {
  member = match accuracy {
    :left_out => ""
    :removed => `,"accuracy":null`
    :all_but(missing) => {
      given = Member.all.filter(it => not missing.has(it))
      ",\"accuracy\":\{" + given.map(it => "\"{it.name}\":\"{unit.number}\"").join(",") + "}"
    }
  }

  "\{\"unit\":\"{unit.text}\"{member}}"
}

fn has_numbers_in_its_unit(instrument: scenarios.Reply) -> Bool {
  not instrument.contains("accuracy") or Unit.all.any(unit => {
    instrument.text_at("unit") == unit.text
      and members_in_unit.all(it => instrument.text_at("accuracy.{it.name}") == unit.number)
  })
}

test "whatever is patched, an accuracy's numbers were given in the present unit" (
  patches: List<(Unit, AccuracyEdit)>,
) {
  with_server(() => {
    Bench { lab, gauge, .. } = set_up_gauge()
    path = "/api/instruments/{gauge}"
    for (unit, accuracy) in patches {
      before = lab.patch(path, patch_for(:bar, :all_but([])))
      (reply, after) = (lab.patch(path, patch_for(unit, accuracy)), lab.patch(path, `{}`))
      expect has_numbers_in_its_unit(after)

      keeps_a_number = accuracy is :left_out
        or (accuracy is :all_but(missing) and members_in_unit.any(it => missing.has(it)))
      if unit != :bar and keeps_a_number {
        expect reply.status() == 409 and after.body == before.body
      } else {
        expect reply.status() == 200 and after.text_at("unit") == unit.text
      }
    }
  })
}

test "an accuracy that's given as the unit changes doesn't end up in the other unit" {
  with_server(() => {
    Bench { lab, gauge, .. } = set_up_gauge()
    path = "/api/instruments/{gauge}"
    bodies = [patch_for(:bar, :all_but([])), patch_for(:mpa, :left_out)]
    _ = simulate(only: [], () => tasks.map_index(2, i => lab.patch(path, bodies[i])))
    after = lab.patch(path, `{}`)
    expect after.text_at("unit") == "bar" and after.text_at("accuracy.tolerance") == "1"
  })
}

// The ids of the customers whose lists have an instrument, once for each that they have.
fn holders(lab: TestClient) -> List<Text> {
  customers = lab.get("/api/customers")
  List
    .filled_by(customers.int_at("items.size"), at => customers.text_at("items.{at}.id"))
    .flat_map(
      id => List.filled(lab.get("/api/customers/{id}/instruments").int_at("items.size"), id)
    )
}

test "a moved instrument is the buyer's, with the same id, details and accuracy" {
  with_server(() => {
    Market { lab, gauge, ann, bob, bob_id, cy, .. } = open_market()
    before = lab.patch("/api/instruments/{gauge}", `{}`)
    moved = send_move(lab, gauge, bob_id)
    expect moved.status() == 200 and moved.body == before.body
    expect moved.text_at("id") == gauge and moved.text_at("accuracy.tolerance") == "0.1"

    for _ in 0..2 {
      expect holders(lab) == [bob_id]
      expect lab.get("/api/customers/{bob_id}/instruments").json_at("items.0") == before.body
      path = "/api/instruments/{gauge}/certificates"
      expect bob.get(path).status() == 200 and bob.get(path).int_at("items.size") == 0
      expect ann.get(path).status() == 404 and cy.get(path).status() == 404
      power_loss()
      start([])
    }

    expect lab.patch("/api/instruments/{gauge}", `{"serial":"8"}`).status() == 200
    expect holders(lab) == [bob_id]
  })
}

test "a moved instrument keeps its run names, and its next certificate is the buyer's" {
  with_server(() => {
    Market { lab, gauge, bob_id, .. } = open_market()
    first = send_run(lab, gauge, "job-1", file_of(run_g))
    _ = send_move(lab, gauge, bob_id)
    again = send_run(lab, gauge, "job-1", file_of(run_g))
    expect again.status() == 200 and again.body == first.body
    expect again.int_at("number") == 1 and again.text_at("customer") == "ann Ltd"
    expect send_run(lab, gauge, "job-1", good_run).status() == 409

    second = send_run(lab, gauge, "job-2", file_of(run_g))
    expect second.status() == 201 and second.int_at("number") == 2
    expect second.text_at("customer") == "bob Ltd"
    listed = lab.get("/api/instruments/{gauge}/certificates")
    expect listed.int_at("items.size") == 2
    expect listed.int_at("items.0.number") == 2 and listed.json_at("items.0.is_latest") == "true"
    expect listed.int_at("items.1.number") == 1 and listed.json_at("items.1.is_latest") == "false"
  })
}

test "an instrument moves on, back, to its present customer, and to one who's only invited" {
  with_server(() => {
    Market { lab, gauge, ann_id, bob_id, cy_id, .. } = open_market()
    before = lab.patch("/api/instruments/{gauge}", `{}`)
    for id in [bob_id, cy_id, ann_id, ann_id, add_customer(lab, "di").text_at("id")] {
      moved = send_move(lab, gauge, id)
      expect moved.status() == 200 and moved.body == before.body and holders(lab) == [id]
    }
  })
}

test "a move needs staff, an instrument and a customer's id, and a PATCH can't make one" {
  with_server(() => {
    Market { lab, gauge, ann, ann_id, bob, bob_id, .. } = open_market()
    tess_id = signed_in("manager").get("/api/technicians").text_at("items.0.id")
    refused = [
      (ann, gauge, bob_id, 403),
      (bob, gauge, bob_id, 403),
      (anonymous(), gauge, bob_id, 401),
      (lab, "nothing", bob_id, 404),
      (lab, gauge, "nobody", 404),
      (lab, gauge, "", 404),
      (lab, gauge, "x".repeat(65_000), 404),
      (lab, gauge, tess_id, 404),
    ]
    for (client, id, customer_id, status) in refused {
      expect send_move(client, id, customer_id).status() == status and holders(lab) == [ann_id]
    }

    path = "/api/instruments/{gauge}"
    for body in [`{}`, `{"customer_id": 7}`, `{"customer_id": null}`, `[]`, ""] {
      expect lab.post("{path}/move", body).status() == 400 and holders(lab) == [ann_id]
    }

    expect lab.patch(path, "\{\"customer_id\":\"{bob_id}\"}").status() == 400
    expect holders(lab) == [ann_id]
  })
}

test "moves and a change at the same time leave one customer, and lose no change" {
  with_server(() => {
    Market { lab, gauge, bob_id, cy_id, .. } = open_market()
    replies = simulate(only: [], () => tasks.map_index(3, i => match i {
      0 => send_move(lab, gauge, bob_id)
      1 => lab.patch("/api/instruments/{gauge}", `{"serial":"8"}`)
      else => send_move(lab, gauge, cy_id)
    }))

    expect replies.all(reply => reply.status() == 200)
    [holder] = holders(lab) else panic("it has one customer")
    expect holder == bob_id or holder == cy_id
    expect lab.get("/api/customers/{holder}/instruments").text_at("items.0.serial") == "8"
  })
}

test "an upload that's overtaken by a move isn't issued to the seller" {
  with_server(() => {
    Market { lab, gauge, bob_id, .. } = open_market()
    latest = overtake_upload(lab, gauge, () => send_move(lab, gauge, bob_id))
    expect latest.text_at("customer") == "bob Ltd"
  })
}
