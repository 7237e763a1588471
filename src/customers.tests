import server/scenarios { anonymous, becomes_true, checkpoint }
import ./scenes { add_customer, signed_in, with_server }

with scenarios

test "the lab adds a customer, and adding them again makes no second one" {
  with_server(() => {
    lab = signed_in("manager")
    since = checkpoint()
    added = add_customer(lab, "ann")
    expect becomes_true(20s, () => since.outgoing_calls("MAIL ann@example.com").size == 1)
    expect added.status() == 201 and added.text_at("email") == "ann@example.com"
    expect add_customer(lab, "ann").text_at("id") == added.text_at("id")
    expect add_customer(anonymous(), "bo").status() == 401
  })
}

test "a customer needs a name on one line, and an address" {
  body = each(
    `{"name":" ","email":"ann@example.com"}`,
    `{"name":"Ann\nLtd","email":"ann@example.com"}`,
    `{"name":"Ann Ltd","email":"ann"}`,
  )

  with_server(() => {
    expect signed_in("manager").post("/api/customers", body).status() == 400
  })
}

test "customers are listed a page at a time" {
  with_server(() => {
    lab = signed_in("manager")
    for name in ["ann", "bo", "cy"] { _ = add_customer(lab, name) }
    first = lab.get("/api/customers?limit=2")
    last = lab.get("/api/customers?limit=2&from={first.text_at("next")}")
    expect first.int_at("items.size") == 2 and last.int_at("items.size") == 1
    expect last.text_at("items.0.email") == "cy@example.com" and last.json_at("next") == "null"
  })
}
