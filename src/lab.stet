// The lab's own settings. Handlers and jobs get them from `settings.Given<Lab>`.
import settings
import smtp
import system
import zone
import server/mail
import ./labels { NewLabel }

pub data Lab {
  name: NewLabel,
  address: smtp.Address,  // what its mail is sent from
  site: Text,             // where links in its mail lead, with no slash at the end
  zone: zone.Zone,        // which decides the date of issue
}

pub fn read_settings() -> Lab {
  name = settings.parsed("LAB_NAME", text => NewLabel.of(text), labels.requirement)
    else fail settings.invalid("LAB_NAME", "it isn't set")
  address = settings.parsed("MAIL_FROM", text => smtp.Address.parse(text), "a mail address")
    else fail settings.invalid("MAIL_FROM", "it isn't set")
  site = settings.url("SITE_URL") else fail settings.invalid("SITE_URL", "it isn't set")
  Lab { name, address, site: Str(site).trim_suffix("/"), zone: zone.local(system.time_zone()) }
}

// The relay for all of the lab's mail, with its login if it has one.
pub fn mail_relay() -> mail.Relay {
  relay = mail.relay("SMTP")
  login = settings.secret("SMTP_LOGIN") else return relay

  // The library takes an empty user, and with SMTP=log it takes anything.
  if not is_login(login.expose()) {
    fail settings.invalid("SMTP_LOGIN", "it has to be user:password@HOST")
  }

  relay.with_login_from_env("SMTP_LOGIN")
}

fn is_login(text: Str) -> Bool {
  (credentials, host) = text.cut_last('@')
  (user, password) = credentials.cut(':')
  [user, password else "", host else ""].all(piece => not piece.is_empty())
}
