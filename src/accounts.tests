import server/scenarios { anonymous, checkpoint }
import ./scenes { add_customer, mailed_code, signed_in, with_server }

with scenarios

test "an invited customer chooses a password once, signs in and signs out" {
  with_server(() => {
    since = checkpoint()
    _ = add_customer(signed_in("manager"), "ann")
    code = mailed_code("ann", since)
    var browser = anonymous().with_cookies()
    expect browser.get("/password?code={code}").contains(code)
    expect browser.post("/password", "code={code}&password=ann+password").contains("Sign in")
    expect browser.post("/password", "code={code}&password=other+password").contains("used already")

    wrong = browser.post("/login", "email=ann@example.com&password=other+password")
    expect wrong.status() == 401 and wrong.contains("password is wrong")

    ann = signed_in("ann")
    expect add_customer(ann, "bo").status() == 403
    expect ann.post("/logout", "", :form).status() == 303
    expect add_customer(ann, "bo").status() == 401
    expect since.places_reached(code) == [:mail("ann@example.com")]
  })
}

test "a forgotten password is replaced through a mailed link" {
  with_server(() => {
    since = checkpoint()
    known = anonymous().post("/forgot", "email=manager@example.com", :form)
    expect anonymous().post("/forgot", "email=nobody@example.com", :form).body == known.body

    expect scenes.choose_password(mailed_code("manager", since), "a+new+password").status() == 303
    expect scenes.log_in("manager", "a+new+password").status() == 303
  })
}
