import tasks
import server/scenarios {
  TestClient, anonymous, as_user, becomes_true, checkpoint, consistently, day, move_clock,
  power_loss, start, wait,
}
import ./samples { good_run, run_h }
import ./scenes {
  Bench, accept_invitation, add_customer, add_instrument, add_technician, ask_for_link,
  choose_password, hired, joined, log_in, mailed_code, send_address, send_name, send_run,
  set_up_gauge, signed_in, with_server,
}

with scenarios

test "the lab adds a customer, and adding them again makes no second one" {
  with_server(() => {
    lab = signed_in("manager")
    since = checkpoint()
    added = add_customer(lab, "ann")
    expect becomes_true(20s, () => since.outgoing_calls("MAIL ann@example.com").size == 1)
    expect added.status() == 201 and added.text_at("email") == "ann@example.com"
    expect add_customer(lab, "ann").text_at("id") == added.text_at("id")
    expect add_customer(anonymous(), "bo").status() == 401
  })
}

test "an invited customer's address can be added again only under exactly their name" {
  with_server(() => {
    lab = signed_in("manager")
    began = checkpoint()
    first = add_customer(lab, "agent", firm: "First Ltd")
    _ = mailed_code("agent", began)

    since = checkpoint()
    for (name, mailbox) in [
      ("Second Ltd", "agent"),
      ("Second Ltd", "AGENT"),
      ("first ltd", "agent"),
      ("First Ltd ", "agent"),
    ] {
      refused = add_customer(lab, mailbox, firm: name)
      expect refused.status() == 409 and refused.text_at("error") == "taken"
    }

    expect consistently(1m, () => since.outgoing_calls("MAIL").is_empty())
    expect lab.get("/api/customers").json_at("items") == "[{first.body}]"

    again = add_customer(lab, "agent", firm: "First Ltd")
    expect again.status() == 201 and again.body == first.body
    link = mailed_code("agent", since)
    expect add_customer(lab, "agent", firm: "Second Ltd").status() == 409
    expect choose_password(link, "agent+password").status() == 303
  })
}

test "a customer who misses their invitation gets no link until they're added again" {
  with_server(() => {
    began = checkpoint()
    id = add_customer(signed_in("manager"), "di").text_at("id")
    expired = mailed_code("di", began)
    move_clock(day * 8)
    since = checkpoint()
    expect choose_password(expired, "di+password").status() == 403
    ask_for_link("di")
    expect consistently(1m, () => since.outgoing_calls("MAIL").is_empty())

    again = add_customer(signed_in("manager"), "di")
    expect again.status() == 201 and again.text_at("id") == id
    expect accept_invitation("di", since).get("/api/certificates").status() == 200
  })
}

test "a changed address is kept from a second customer too" {
  with_server(() => {
    manager = signed_in("manager")
    changed = send_address(manager, joined(manager, "ann").1, "agent")
    expect add_customer(manager, "agent", firm: "Second Ltd").status() == 409
    expect add_customer(manager, "AGENT", firm: "ann Ltd").body == changed.body
  })
}

test "of two customers who are added at one address at the same time, one is refused" {
  with_server(() => {
    lab = signed_in("manager")
    replies = simulate(
      only: [],
      () => tasks.map_index(2, i => add_customer(lab, "agent", firm: "Firm {i}")),
    )
    by_status = replies.sorted_by(reply => reply.status())
    expect by_status.map(reply => reply.status()) == [201, 409]
    expect lab.get("/api/customers").json_at("items") == "[{by_status[0].body}]"
  })
}

test "a customer needs a name on one line, and an address" {
  body = each(
    `{"name":" ","email":"ann@example.com"}`,
    `{"name":"Ann\nLtd","email":"ann@example.com"}`,
    `{"name":"Ann Ltd","email":"ann"}`,
  )

  with_server(() => {
    expect signed_in("manager").post("/api/customers", body).status() == 400
  })
}

test "customers are listed a page at a time" {
  with_server(() => {
    lab = signed_in("manager")
    for name in ["ann", "bo", "cy"] { _ = add_customer(lab, name) }
    first = lab.get("/api/customers?limit=2")
    last = lab.get("/api/customers?limit=2&from={first.text_at("next")}")
    expect first.int_at("items.size") == 2 and last.int_at("items.size") == 1
    expect last.text_at("items.0.email") == "cy@example.com" and last.json_at("next") == "null"
  })
}

test "a corrected address shuts out whoever got the mistyped invitation" {
  with_server(() => {
    manager = signed_in("manager")
    ((tess, _), (anne, id)) = (hired(manager, "tess"), joined(manager, "anne"))
    gauge = add_instrument(tess, id, "gauge")
    _ = send_run(tess, gauge, "job-1", good_run)
    expect anne.get("/api/certificates/1").status() == 200
    asked = checkpoint()
    ask_for_link("anne")
    link = mailed_code("anne", asked)

    since = checkpoint()
    for client in [tess, anne] { expect send_address(client, id, "ann").status() == 403 }
    reply = send_address(manager, id, "ann")
    expect reply.status() == 200 and reply.text_at("email") == "ann@example.com"
    expect reply.body == manager.get("/api/customers").json_at("items.0")
      and reply.text_at("id") == id
    expect anne.get("/api/certificates/1").status() == 401
    expect choose_password(link, "another+password").status() == 403
    for name in ["anne", "ann"] { expect log_in(name, "anne+password").status() == 401 }

    ann = accept_invitation("ann", since)
    expect ann.get("/api/instruments/{gauge}/certificates").int_at("items.0.number") == 1
    expect send_address(manager, id, "tess").status() == 409
    for name in ["ann", "ANN"] { expect send_address(manager, id, name).body == reply.body }
    expect consistently(1m, () => since.outgoing_calls("MAIL").size == 1)
    expect ann.get("/api/certificates/1").status() == 200
  })
}

test "a change of address needs a customer, and an address that's well formed and free" {
  with_server(() => {
    manager = signed_in("manager")
    (ann, id) = joined(manager, "ann")
    _ = add_customer(manager, "bo")
    tess_id = add_technician(manager, "tess").text_at("id")
    for name in ["bo", "BO", "tess", "manager"] {
      expect send_address(manager, id, name).status() == 409
    }

    for body in [
      `{"email":"ann"}`,
      `{"email":""}`,
      `{"email":"a b@example.com"}`,
      `{"email":null}`,
      `{}`,
    ] {
      expect manager.patch("/api/customers/{id}", body).status() == 400
    }

    for other in [tess_id, "nobody"] { expect send_address(manager, other, "cy").status() == 404 }
    expect ann.get("/api/certificates").status() == 200
  })
}

test "a new name is for later certificates, ends no session or link, and sends nothing" {
  with_server(() => {
    manager = signed_in("manager")
    _ = hired(manager, "tess")
    Bench { lab: tess, gauge, ann, ann_id: id } = set_up_gauge(staff: "tess")
    _ = send_run(tess, gauge, "job-1", run_h)
    invited = checkpoint()
    bo_id = add_customer(manager, "bo").text_at("id")
    link = mailed_code("bo", invited)

    since = checkpoint()
    for client in [tess, ann] { expect send_name(client, id, "Anne Ltd").status() == 403 }
    reply = send_name(manager, id, "Anne Ltd")
    expect reply.status() == 200 and reply.text_at("name") == "Anne Ltd"
    expect reply.text_at("email") == "ann@example.com"
    expect send_name(manager, bo_id, "Beau Ltd").status() == 200
    expect consistently(1m, () => since.outgoing_calls("MAIL").is_empty())
    expect choose_password(link, "beau+password").status() == 303
    expect ann.get("/api/certificates/1").text_at("customer") == "ann Ltd"
    expect send_run(tess, gauge, "job-2", run_h).text_at("customer") == "Anne Ltd"
  })
}

test "a name and an address change together, or not at all" {
  with_server(() => {
    manager = signed_in("manager")
    ((_, tess_id), (ann, id)) = (hired(manager, "tess"), joined(manager, "ann"))
    (path, before) = ("/api/customers/{id}", manager.get("/api/customers").body)
    refused = [
      (`{}`, 400),
      (`{"name":" "}`, 400),
      (`{"name":null,"email":"anne@example.com"}`, 400),
      (`{"name":" ","email":"anne@example.com"}`, 400),
      (`{"name":"Other Ltd","email":null}`, 400),
      (`{"name":"Other Ltd","email":"anne"}`, 400),
      (`{"name":"Other Ltd","email":"tess@example.com"}`, 409),
    ]
    for (body, status) in refused { expect manager.patch(path, body).status() == status }
    expect send_name(manager, tess_id, "Other Ltd").status() == 404
    expect manager.get("/api/customers").body == before
    expect ann.get("/api/certificates").status() == 200

    both = manager.patch(path, `{"name":"Anne Ltd","email":"anne@example.com"}`)
    expect both.text_at("name") == "Anne Ltd" and both.text_at("email") == "anne@example.com"
    expect manager.get("/api/customers").json_at("items.0") == both.body
    expect ann.get("/api/certificates").status() == 401
  })
}

test "the new address's invitation lasts a week, even if the first had expired" {
  days = each(6, 8)
  with_server(() => {
    id = add_customer(signed_in("manager"), "anne").text_at("id")
    wait(1m)
    move_clock(day * 60)
    (manager, since) = (signed_in("manager"), checkpoint())
    _ = send_address(manager, id, "ann")
    code = mailed_code("ann", since)
    expect send_address(manager, id, "ann").status() == 200
    move_clock(day * days)
    expect choose_password(code, "ann+password").status() == if days < 7 { 303 } else { 403 }
  })
}

test "a sign-in or a new password that races with the change doesn't outlast it" {
  with_server(() => {
    manager = signed_in("manager")
    (_, id) = joined(manager, "anne")
    since = checkpoint()
    ask_for_link("anne")
    link = mailed_code("anne", since)
    replies = simulate(only: [], () => tasks.map_index(3, i => match i {
      0 => log_in("anne", "anne+password")
      1 => choose_password(link, "another+password")
      else => send_address(manager, id, "ann")
    }))

    expect replies[2].status() == 200
    if replies[0].status() == 303 {
      expect as_user("anne").with_login(replies[0]).get("/api/certificates").status() == 401
    }

    for name in ["anne", "ann"] { expect log_in(name, "another+password").status() == 401 }
  })
}

test "an invitation that's on its way to the old address arrives useless" {
  with_server(() => {
    (manager, since) = (signed_in("manager"), checkpoint())
    scenarios.set_peer("smtp", :slow(5s))
    id = add_customer(manager, "anne").text_at("id")
    wait(2s)
    expect send_address(manager, id, "ann").status() == 200
    wait(1m)
    expect choose_password(mailed_code("anne", since), "anne+password").status() == 403
    expect accept_invitation("ann", since).get("/api/certificates").status() == 200
  })
}

type Mailbox = ann | anne | annie
type Step = change_to(Mailbox) | use_latest_link | ask_for_link | lose_power
type Steps = List<Step> where it.size <= 10

// What people have been given since the address last changed.
type WaysIn { links: List<Text> = [], passwords: List<Text> = [], sessions: List<TestClient> = [] }

fn WaysIn.expect_ended(self) {
  for link in @links {
    expect choose_password(link, "a+thief's+password").status() == 403
  }

  for session in @sessions { expect session.get("/api/certificates").status() == 401 }
  for password in @passwords {
    for mailbox in Mailbox.all { expect log_in(mailbox.name, password).status() == 401 }
  }
}

// The address may also come back to an earlier one.
test "whatever came before a change of address, no way in outlasts it" (steps: Steps) {
  set_time_limit(5m)
  with_server(() => {
    manager = signed_in("manager")
    began = checkpoint()
    id = add_customer(manager, "anne").text_at("id")
    var present = Mailbox.anne, open = WaysIn { links: [mailed_code("anne", began)] }
    var ended = List<WaysIn>()
    for at, step in steps + [:change_to(:ann), :change_to(:anne)] {
      since = checkpoint()
      match step {
        :change_to(mailbox) => {
          expect send_address(manager, id, mailbox.name).status() == 200
          if mailbox == present { continue }
          ended.push(replace(edit open, WaysIn {}))
          ended[ended.size - 1].expect_ended()
          present = mailbox
          open.links.push(mailed_code(present.name, since))
        }
        :use_latest_link => {
          password = "password+number+{at}"
          expect choose_password(open.links.pop() else continue, password).status() == 303
          open.passwords.push(password)
          open.sessions.push(as_user("{at}").with_login(log_in(present.name, password)))
          open.links.clear()
        }
        :ask_for_link => {
          move_clock(11m)  // Links are mailed at least ten minutes apart.
          ask_for_link(present.name)
          open.links.push(mailed_code(present.name, since))
        }
        :lose_power => {
          power_loss()
          start([])
        }
      }
    }

    for ways in ended { ways.expect_ended() }
  })
}
