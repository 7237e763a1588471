import server/scenarios { as_user, checkpoint, start }
import ./scenes {
  Market, add_customer, ask_for_link, choose_password, log_in, mailed_code, open_market, run_h,
  send_run, signed_in, with_server,
}

with scenarios

test "a replaced manager is shut out, and their certificates and technicians stay" {
  with_server(() => {
    Market { lab: tess, gauge, ann, .. } = open_market()
    (replaced, since) = (signed_in("manager"), checkpoint())
    expect send_run(replaced, gauge, "job-1", run_h).status() == 201
    ask_for_link("manager")
    link = mailed_code("manager", since)

    // An empty setting counts as unset.
    for address in ["new@example.com", ""] {
      start(["MANAGER_EMAIL={address}", "MANAGER_PASSWORD=the next password"])
      expect replaced.get("/api/customers").status() == 401
      expect log_in("manager", "manager+password").status() == 403
      expect choose_password(link, "another+password").status() == 403
      expect log_in("manager", "another+password").status() == 401

      manager = as_user("new").with_login(log_in("new", "the+next+password"))
      expect manager.get("/api/technicians").text_at("items.0.email") == "tess@example.com"
      expect manager.get("/api/certificates/1").text_at("technician") == "manager@example.com"
      for client in [tess, ann] { expect client.get("/api/certificates/1").status() == 200 }
    }
  })
}

test "only a manager replaces a manager, and an earlier one comes back with their own password" {
  with_server(() => {
    Market { lab: tess, ann, .. } = open_market()
    first = signed_in("manager")
    for name in ["tess", "ann"] {
      start(["MANAGER_EMAIL={name}@example.com"])
      expect first.get("/api/technicians").status() == 200
      for client in [tess, ann] { expect client.get("/api/technicians").status() == 403 }
    }

    start(["MANAGER_EMAIL=new@example.com", "MANAGER_PASSWORD=the next password"])
    start(["MANAGER_EMAIL=manager@example.com"])
    expect signed_in("manager").get("/api/technicians").status() == 200
    expect first.get("/api/technicians").status() == 401
    expect log_in("manager", "the+next+password").status() == 401
    expect log_in("new", "the+next+password").status() == 403
  })
}
