// A calibration lab's service, which fits uploaded runs and issues certificates for them.
// NOTES.md lists the rules that must always hold, and README.md says which are proved.
import cores
import semaphore
import settings
import system
import server/auth
import server/config
import server/http
import server/mail
import server/members
import server/private_rows
import server/saved_state
import ./access
import ./accounts
import ./certificates
import ./customers
import ./instruments
import ./issuing
import ./lab
import ./manager
import ./pages
import ./reminders
import ./state { database, technician_role }
import ./technicians

// Apart from an index, a customer's rows are read only through a Viewer, or by the rules, which
// show them to nobody.
claim never uses private_rows.read_as except [access.Viewer.open, state.State.rules]

// Every certificate is saved from a Draft, whose claims tie its results to the uploaded file.
claim never uses state.State.issue except [issuing.Draft.issue]

// A reminder leaves the schedule only where its mail is queued.
claim never uses state.State.unschedule except [reminders.queue]

// An instrument changes hands only in the staff's route for that.
claim never uses state.State.move_instrument except [instruments.move]

// A customer is renamed only in the manager's route for that.
claim never uses state.State.rename_customer except [customers.change]

// An address changes only where its account's password and sessions are ended.
claim never uses members.set_name except [customers.change_address]

fn add_routes(edit router: http.Router<Text>) {
  accounts.add_routes(edit router)
  technicians.add_routes(edit router)
  customers.add_routes(edit router)
  instruments.add_routes(edit router)
  issuing.add_routes(edit router)
  certificates.add_routes(edit router)
  reminders.add_routes(edit router)
  reminders.add_jobs(edit router)
  router.health("/healthz", () => true)
}

fn sign_in(request: http.SignInRequest) -> auth.SignIn<Text> {
  members.identify_caller(request, database.members())
}

fn main() {
  system.private_file_modes()  // so that this machine's other users can't read what it saves
  this_lab = lab.read_settings()
  host = settings.host("HOST") else "127.0.0.1"
  port = settings.port("PORT") else 8080
  http_config = http.Config {
    max_body: 65_536,
    staff_role: technician_role,
    logged_params: ["id", "number"],
  }

  accounts_options = members.Options { names: :confirmed_emails, token_transport: :cookie }

  // Check the settings first, since opening the data may upgrade it, and that can't be undone.
  http_config.validate(host)
  _ = lab.mail_relay()
  with saved_state.Store = database.open(saved_state.Options { members: accounts_options }),
      issuing.Turn = semaphore.Semaphore.new(1) {
    manager.appoint()
    reminders.upgrade_given_up_jobs()
    cores.each(config.core_count(port), _ => {
      with mail.Transport = lab.mail_relay(), settings.Given = settings.give(copy this_lab) {
        http.serve(
          host,
          port,
          http_config,
          sign_in,
          pages.errors,
          add_routes,
          store: database.upkeep(),
        )
      }
    })
  }
}
