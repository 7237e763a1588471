// Signing in. Nobody signs up by themselves: the lab invites each member by mail, and they choose
// their own password.
import settings
import server/account
import server/http { Anyone, NoLimit, Request, Response, SignedIn }
import server/members
import server/password_reset
import server/verbs { Verbs }
import ./lab { Lab }
import ./pages
import ./state { database }

// The library limits the rate of each public write here.
pub fn add_routes(edit router: http.Router<Text>) {
  router.read("GET /login", (_: Anyone) => pages.sign_in_form())
  router.write("POST /logout", log_out)
  router.read("GET /forgot", forgot_form)
  router.write("POST /forgot", send_link)
  router.read("GET /password", password_form)

  // These hash a password, so they get a longer time limit.
  router.with(members.slow, group => {
    group.write("POST /login", log_in)
    group.write("POST /password", choose_password)
  })

  router.background(mail_codes)
}

fn log_in(_: Anyone<NoLimit>, request: Request) -> Response {
  login = members.login_in(request, "email")
  members.log_in(request, login, database, (_, _) => http.redirect("/"))
}

fn log_out(caller: SignedIn<Text>, request: Request) -> Response {
  members.log_out(request, caller, database, http.redirect("/login"))
}

fn forgot_form(_: Anyone) -> Response {
  pages.show(
    "Forgot your password?",
    """
      <form method="post" action="/forgot">
        <label>Email <input name="email" type="email" autocomplete="username" required></label>
        <button>Mail me a link</button>
      </form>
      """,
  )
}

fn send_link(_: Anyone<NoLimit>, request: Request) -> Response {
  password_reset.request_code(request, account.text_in(request, "email"), database)
  pages.show("Check your mail", "<p>If that address has an account, a link is on its way.</p>")
}

data Link is http.Query { code: Text }

// Mail scanners open links, so only the form's POST uses the code up.
fn password_form(_: Anyone, link: Link) -> Response {
  pages.show(
    "Choose your password",
    """
      <form method="post" action="/password">
        <input name="code" type="hidden" value="{link.code}">
        <label>Password <input name="password" type="password" autocomplete="new-password" minlength="8" required></label>
        <button>Save</button>
      </form>
      """,
  )
}

fn choose_password(_: Anyone<NoLimit>, request: Request) -> Response {
  (code, password) = (account.text_in(request, "code"), account.password_in(request))
  password_reset.finish(request, code, password, database, (_, _) => http.redirect("/login"))
}

fn mail_codes() {
  lab = settings.Given<Lab>.get()
  password_reset.mail_codes(
    lab.address.as_str(),
    database,
    code => "To choose your password for {lab.name}, open\n{lab.site}/password?code={code}\n",
    subject: "Choose your password for {lab.name}",
  )
}
