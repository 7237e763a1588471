// Signing in. Nobody signs up by themselves: the lab invites each member by mail.
import settings
import server/http { Anyone, NoLimit, Request, Response }
import server/members
import server/password_reset
import server/verbs { Verbs }
import ./lab { Lab }
import ./state { database }

pub fn add_routes(edit router: http.Router<Text>) {
  router.with(members.slow, group => group.write("POST /login", log_in))
  router.background(mail_codes)
}

// server/members limits the rate of guesses itself.
fn log_in(_: Anyone<NoLimit>, request: Request) -> Response {
  members.log_in(
    request,
    members.login_in(request, "email"),
    database,
    (_, _) => http.redirect("/"),
  )
}

fn mail_codes() {
  lab = settings.Given<Lab>.get()
  password_reset.mail_codes(
    lab.address.as_str(),
    database,
    code => "To choose your password for {lab.name}, open\n{lab.site}/password?code={code}\n",
    subject: "Choose your password for {lab.name}",
  )
}
