// The lab's own settings. Handlers and jobs get them from `settings.Given<Lab>`.
import settings
import smtp
import system
import zone
import ./state { Label }

pub data Lab {
  name: Label,
  address: smtp.Address,  // what its mail is sent from
  site: Text,             // where links in its mail lead, with no slash at the end
  zone: zone.Zone,        // which decides the date of issue
}

pub fn read_settings() -> Lab {
  name = settings.parsed("LAB_NAME", text => Label.of(text), "one line of 1 to 200 bytes")
    else fail settings.invalid("LAB_NAME", "it isn't set")
  address = settings.parsed("MAIL_FROM", text => smtp.Address.parse(text), "a mail address")
    else fail settings.invalid("MAIL_FROM", "it isn't set")
  site = settings.url("SITE_URL") else fail settings.invalid("SITE_URL", "it isn't set")
  Lab { name, address, site: Str(site).trim_suffix("/"), zone: zone.local(system.time_zone()) }
}
