// Replies for people, and the choice between a page and JSON for a failure.
import error
import markup
import settings
import server/http { Request, Response }
import server/page
import ./lab { Lab }
import ./layout

pub fn show(title: Str, body: Html, status: u16 = 200) -> Response {
  page.html(status, layout.framed(settings.Given<Lab>.get().name, title, body))
}

pub fn sign_in_form(problem: Str = "", status: u16 = 200) -> Response {
  body: Html = """
    <p role="alert">{problem}</p>
    <form method="post" action="/login">
      <label>Email <input name="email" type="email" autocomplete="username" required></label>
      <label>Password <input name="password" type="password" autocomplete="current-password" required></label>
      <button>Sign in</button>
    </form>
    <p><a href="/forgot">Forgot your password?</a></p>
    """

  show("Sign in", body, status)
}

pub fn errors(request: Request, failure: error.Error) -> Response {
  if request.path.starts_with("/api/") { return http.coded_errors(request, failure) }
  if failure.status == 401 {
    is_wrong = failure.server_kind() is :bad_password
    return sign_in_form(if is_wrong { "That email or password is wrong." } else { "" }, 401)
  }

  problem = match failure.server_kind() {
    :bad_code => "That link has expired, or has been used already."
    :shut_out => "The lab has another manager now, so this account can't sign in."
    else => failure.public_message()
  }

  body: Html = "<p role='alert'>{problem}</p><p><a href='/'>Back to the start</a></p>"
  show("That didn't work", body, failure.status)
}
