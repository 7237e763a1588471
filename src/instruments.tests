import server/scenarios
import ./scenes { add_customer, add_instrument, signed_in, with_server }

with scenarios

test "the lab adds, lists and changes a customer's instruments" {
  with_server(() => {
    lab = signed_in("manager")
    (ann, bo) = (add_customer(lab, "ann").text_at("id"), add_customer(lab, "bo").text_at("id"))
    id = add_instrument(lab, ann, "gauge")
    _ = add_instrument(lab, bo, "meter")
    expect lab.patch("/api/instruments/{id}", `{"interval_months":6}`).status() == 200

    listed = lab.get("/api/customers/{ann}/instruments")
    expect listed.int_at("items.size") == 1 and listed.text_at("items.0.name") == "gauge"
    expect listed.int_at("items.0.interval_months") == 6
      and listed.int_at("items.0.min_points") == 5
    expect lab.get("/api/customers/nobody/instruments").status() == 404
    expect lab.patch("/api/instruments/nothing", `{}`).status() == 404
  })
}

test "an interval or a minimum that's out of range is refused" {
  with_server(() => {
    lab = signed_in("manager")
    id = add_instrument(lab, add_customer(lab, "ann").text_at("id"), "gauge")
    for body in [`{"interval_months":0}`, `{"interval_months":1201}`, `{"min_points":2}`] {
      expect lab.patch("/api/instruments/{id}", body).status() == 400
    }
  })
}
