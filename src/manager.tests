import server/scenarios {
  TestClient, checkpoint, consistently, move_clock, power_loss, start, wait,
}
import ./samples { run_h }
import ./scenes {
  Market, add_customer, add_technician, ask_for_link, choose_password, hired, joined, log_in,
  mailed_code, open_market, send_address, send_run, signed_in, with_server,
}

with scenarios

fn replace_manager() {
  start(["MANAGER_EMAIL=new@example.com", "MANAGER_PASSWORD=the next password"])
}

test "a replaced manager is shut out, and their certificates and technicians stay" {
  with_server(() => {
    Market { lab: tess, gauge, ann, .. } = open_market()
    (replaced, since) = (signed_in("manager"), checkpoint())
    expect send_run(replaced, gauge, "job-1", run_h).status() == 201
    ask_for_link("manager")
    link = mailed_code("manager", since)

    // An empty setting counts as unset.
    for address in ["new@example.com", ""] {
      start(["MANAGER_EMAIL={address}", "MANAGER_PASSWORD=the next password"])
      expect replaced.get("/api/customers").status() == 401
      refused = log_in("manager", "manager+password")
      expect refused.status() == 403 and refused.contains("The lab has another manager now")
      expect choose_password(link, "another+password").status() == 403
      expect log_in("manager", "another+password").status() == 401

      manager = signed_in("new", "the+next+password")
      expect manager.get("/api/technicians").text_at("items.0.email") == "tess@example.com"
      expect manager.get("/api/certificates/1").text_at("technician") == "manager@example.com"
      for client in [tess, ann] { expect client.get("/api/certificates/1").status() == 200 }
    }
  })
}

test "a replaced manager's address can't become a technician's or a customer's" {
  with_server(() => {
    Market { ann, ann_id, .. } = open_market()
    replace_manager()
    manager = signed_in("new", "the+next+password")
    since = checkpoint()
    expect add_technician(manager, "manager").status() == 409
    expect add_customer(manager, "manager").status() == 409
    expect send_address(manager, ann_id, "manager").status() == 409
    expect consistently(1m, () => since.outgoing_calls("MAIL").is_empty())
    expect ann.get("/api/certificates").status() == 200
  })
}

test "only a manager replaces a manager, and an earlier one comes back with their own password" {
  with_server(() => {
    Market { lab: tess, ann, .. } = open_market()
    first = signed_in("manager")
    for name in ["tess", "ann"] {
      start(["MANAGER_EMAIL={name}@example.com"])
      expect first.get("/api/technicians").status() == 200
      for client in [tess, ann] { expect client.get("/api/technicians").status() == 403 }
    }

    replace_manager()
    start(["MANAGER_EMAIL=manager@example.com"])
    expect signed_in("manager").get("/api/technicians").status() == 200
    expect first.get("/api/technicians").status() == 401
    expect log_in("manager", "the+next+password").status() == 401
    expect log_in("new", "the+next+password").status() == 403
  })
}

// `manager` is whom the address names, if it can be a manager's. Tom and Bo are only invited.
table Address        | text: Str             | manager: Str? {
  first              | "manager@example.com" | "manager"
  capitals           | "MANAGER@example.com" | "manager"
  second             | "new@example.com"     | "new"
  third              | "Third@example.com"   | "Third"
  technician         | "tess@example.com"    | none
  invited_technician | "tom@example.com"     | none
  customer           | "ann@example.com"     | none
  invited_customer   | "bo@example.com"      | none
  malformed          | "manager"             | none
  unset              | ""                    | none
}

type Password = usable | too_short | unset
type Restarts = List<(Address, Password)> where it.size <= 6

// A manager's time in office, and the ways in that they were given in it.
type Term { name: Text, password: Text, session: TestClient, link: Text }

fn begin_term(name: Str, password: Str) -> Term {
  since = checkpoint()
  ask_for_link(name)
  session = signed_in(name, password)
  Term { name, password, session, link: mailed_code(name, since) }
}

test "whatever the restarts, just the last manager who was named has access" (drawn: Restarts) {
  set_time_limit(5m)
  with_server(() => {
    var present = begin_term("manager", "manager+password"), ended = List<Term>()
    others = [hired(present.session, "tess").0, joined(present.session, "ann").0]
    _ = (add_technician(present.session, "tom"), add_customer(present.session, "bo"))
    for at, (address, given) in drawn + [(:second, :usable), (:first, :unset)] {
      password = match given {
        :usable => "password-number-{at}"
        :too_short => "short"
        :unset => ""
      }

      power_loss()
      start(["MANAGER_EMAIL={address.text}", "MANAGER_PASSWORD={password}"])
      if address.manager is some(name) and name != present.name {
        own = ended.first_where(term => term.name == name)?.password
        if own is not none or given is :usable {
          ended.push(replace(edit present, begin_term(name, own else password)))
        }
      }

      expect present.session.get("/api/technicians").status() == 200
      expect log_in(present.name, present.password).status() == 303
      for client in others { expect client.get("/api/technicians").status() == 403 }
      for term in ended {
        expect term.session.get("/api/certificates").status() == 401
        expect choose_password(term.link, "a+thief's+password").status() == 403
        if term.name != present.name { expect log_in(term.name, term.password).status() == 403 }
      }
    }

    expect choose_password(present.link, "another+password").status() == 303
  })
}

test "a replaced manager is mailed no link, even one that was already waiting for the relay" {
  with_server(() => {
    scenarios.set_peer("smtp", :down)
    ask_for_link("manager")
    wait(1s)
    replace_manager()
    scenarios.set_peer("smtp", :ok)
    since = checkpoint()
    wait(11m)
    ask_for_link("manager")
    expect consistently(1m, () => since.outgoing_calls("MAIL").is_empty())
  })
}

test "whatever fails as a manager is replaced, the lab is left with one" {
  is_earlier = each(false, true)
  set_time_limit(5m)
  with_server(() => {
    if is_earlier {
      replace_manager()
      start(["MANAGER_EMAIL=manager@example.com"])
    }

    simulate(() => replace_manager())
    statuses =
      (log_in("manager", "manager+password").status(), log_in("new", "the+next+password").status())

    // A fault may keep a new account from being created.
    expect statuses == (403, 303) or (statuses == (303, 401) and not is_earlier)
  })
}
