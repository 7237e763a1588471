import server/scenarios
import ./samples { good_run }
import ./scenes {
  add_customer, add_instrument, add_technician, hired, send_run, signed_in, with_server,
}

with scenarios

test "a technician issues certificates until the manager removes them" {
  with_server(() => {
    manager = signed_in("manager")
    (tess, id) = hired(manager, "tess")
    gauge = add_instrument(tess, add_customer(tess, "ann").text_at("id"), "gauge")
    expect send_run(tess, gauge, "job-1", good_run).status() == 201
    expect add_technician(tess, "tom").status() == 403
      and tess.get("/api/technicians").status() == 403
    expect tess.delete("/api/technicians/{id}").status() == 403

    expect manager.get("/api/technicians").text_at("items.0.id") == id
    expect manager.delete("/api/technicians/{id}").status() == 204
    expect send_run(tess, gauge, "job-2", good_run).status() == 401
    expect manager.get("/api/certificates/1").text_at("technician") == "tess@example.com"
  })
}

test "no account is both a customer's and a technician's, even while it's only invited" {
  with_server(() => {
    manager = signed_in("manager")
    ann = add_customer(manager, "ann").text_at("id")
    expect add_technician(manager, "ann").status() == 409
    expect manager.delete("/api/technicians/{ann}").status() == 404
    expect add_technician(manager, "tess").status() == 201
    expect add_customer(manager, "tess").status() == 409
  })
}
