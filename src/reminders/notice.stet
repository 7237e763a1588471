// Whom a reminder is for, and what its mail says.
part of reminders

// Whom a reminder is for, and all that it may tell them.
data Notice {
  customer_id: Text,
  customer: Text,
  instrument: Instrument,
  due: time.Date,
  certificate: Certificate?,  // none if it's an earlier customer's
}

fn notice_for(state: State, number: Int) -> Notice {
  // It's for whoever has the certificate's instrument now, and gives that certificate's due date.
  claim if succeeds {
    state.certificates.row(number) is some(row)
      and row.read(private_rows.read_as(row.owner)) is some(issued)
      and state.instruments.row(issued.instrument_id)?.owner == some(result.customer_id)
      and result.due == issued.certificate.due
  }

  // Of someone else's certificate, it has nothing more. The rest is from the recipient's own rows.
  claim if succeeds and state.certificates.row(number)?.owner != some(result.customer_id) {
    result.certificate is none
      and state.customers.row(result.customer_id) is some(stored)
      and stored.read(private_rows.read_as(result.customer_id)) is some(customer)
      and result.customer == customer.name
      and any id: Text {
        state.instruments.row(id) == some(Private(result.customer_id, result.instrument))
      }
  }

  Issued { instrument_id, certificate, .. } = issued_as(state, number)
  customer_id = customer_of(state, number)
  if state.certificates.get(number)?.owner == some(customer_id) {
    Certificate { customer, instrument, due, .. } = certificate
    return Notice { customer_id, customer, instrument, due, certificate }
  }

  buyer = access.viewer_as_customer(customer_id)
  Notice {
    customer_id,
    customer: buyer.found(state.customers.get(customer_id)).name,
    instrument: buyer.found(state.instruments.get(instrument_id)),
    due: certificate.due,
    certificate: none,
  }
}

fn mail_for(number: Int, notice: Notice, address: smtp.Address) -> smtp.Mail {
  claim result.to.size == 1 and result.to[0].address == address
  claim result.cc.is_empty() and result.bcc.is_empty()

  (lab, instrument) = (settings.Given<Lab>.get(), notice.instrument)
  var details = ""
  if notice.certificate is some(certificate) {
    if certificate.verdict is some(given) {
      details.add("Verdict on {certificate.issued}: {given.name}. {document.meaning(given)}\n\n")
    }

    details.add("Its certificate is at {lab.site}/certificates/{number}\n\n")
  }

  smtp.Mail {
    sender: smtp.Mailbox { name: lab.name, address: lab.address },
    to: [smtp.Mailbox { name: "", address }],
    subject: "Calibration due on {notice.due}: {instrument.name}",
    text: """
      Dear {notice.customer},

      Your {instrument.name}, serial number {instrument.serial}, is due for calibration on {notice.due}.

      {details}{lab.name}
      """,
  }
}

// This may be a seller's, so a mail takes from it only what `notice_for` does.
fn issued_as(state: State, number: Int) -> Issued {
  row = state.certificates.get(number) else panic("a reminder is for a certificate")
  access.viewer_as_customer(row.owner).found(row)
}

// Whoever has this certificate's instrument now.
fn customer_of(state: State, number: Int) -> Text {
  state.instruments.get(issued_as(state, number).instrument_id)?.owner
    else panic("an instrument is never removed")
}
