// Reading certificates, for their customers and for the lab.
import format
import json { Json }
import markup
import time
import server/attachments
import server/http { MaybeStaff, Request, Response }
import server/private_rows { Private }
import server/verbs { Verbs }
import ./access { Viewer }
import ./document
import ./levels { Verdict }
import ./pages
import ./paging { Listing, Wanted }
import ./state { Certificate, Issued, State, database }

pub fn add_routes(edit router: http.Router<Text>) {
  router.read("GET /", list_page)
  router.read("GET /certificates/:number", show_page)
  router.stream("GET /certificates/:number/document", send_document)
  router.stream("GET /certificates/:number/run", send_run_file)
  router.read("GET /api/certificates", list)
  router.read("GET /api/certificates/:number", show_json)
  router.read("GET /api/instruments/:id/certificates", list_for_instrument)
}

pub data CertificateView { number: Int, instrument_id: Text, contents: format.Flat<Certificate> }
pub CertificateView is Json

pub fn view(number: Int, instrument_id: Str, certificate: Certificate) -> CertificateView {
  CertificateView { number, instrument_id, contents: format.Flat(certificate) }
}

data Summary {
  number: Int,
  customer: Text,
  instrument: Text,
  serial: Text,
  issued: time.Date,
  due: time.Date,
  is_latest: Bool,
  verdict: Verdict?,
}

Summary is Json { writes_null = true }

// A seller isn't told of the certificates that others got later.
fn is_latest_for(state: State, viewer: Viewer, instrument_id: Str, number: Int) -> Bool {
  if viewer.customer_id() is some(id) and state.instruments.get(instrument_id)?.owner != some(id) {
    own = state.certificates.all_with_key(it => it.holding, (id, instrument_id))
    return own.after(number).count() == 0
  }

  state.is_latest(instrument_id, number)
}

fn summary(state: State, viewer: Viewer, number: Int, row: Private<Issued>) -> Summary? {
  Issued { instrument_id, certificate, .. } = try viewer.open(row)
  Summary {
    number,
    customer: certificate.customer,
    instrument: certificate.instrument.name,
    serial: certificate.instrument.serial,
    issued: certificate.issued,
    due: certificate.due,
    is_latest: is_latest_for(state, viewer, instrument_id, number),
    verdict: certificate.verdict,
  }
}

// Lists put the newest first.
fn list(caller: MaybeStaff<Text>, request: Request, wanted: Wanted) -> Listing<Summary> {
  database.read(request, state => {
    viewer = access.viewer_for(caller)
    paging.listing(match viewer.customer_id() {
      some(id) => state.certificates
        .all_with_key(it => it.customer, id)
        .reversed()
        .page(wanted.from, wanted.limit, (number, row) => summary(state, viewer, number, row))
      none => state.certificates.all()
        .reversed()
        .page(wanted.from, wanted.limit, (number, row) => summary(state, viewer, number, row))
    })
  })
}

fn list_for_instrument(
  caller: MaybeStaff<Text>,
  request: Request,
  id: Str,
  wanted: Wanted,
) -> Listing<Summary> {
  database.read(request, state => {
    viewer = access.viewer_for(caller)
    _ = viewer.found(state.instruments.get(id))
    rows = state.certificates.all_with_key(it => it.instrument, id).reversed()
    paging.listing(
      rows.page(wanted.from, wanted.limit, (number, row) => summary(state, viewer, number, row))
    )
  })
}

fn list_page(caller: MaybeStaff<Text>, request: Request, wanted: Wanted) -> Response {
  listing = list(caller, request, wanted)
  rows = listing.items.map(list_row)
  contents: Html = if rows.is_empty() {
    "<p>There are no certificates yet.</p>"
  } else {
    """
      <table>
        <tr><th>Number</th><th>Customer</th><th>Instrument</th><th>Serial number</th><th>Issued</th><th>Verdict</th><th>Next due</th></tr>
        {rows}
      </table>
      """
  }

  older: Html = if listing.next is some(next) { "<a href='/?from={next}'>Older</a>" } else { "" }
  pages.show(
    "Certificates",
    """
      {contents}
      <nav>{older}<form method="post" action="/logout"><button>Sign out</button></form></nav>
      """,
  )
}

fn list_row(item: Summary) -> Html {
  due = if item.is_latest { "{item.due}" } else { "superseded" }
  verdict: Html = if item.verdict is some(given) {
    document.verdict_word(given)
  } else {
    "not assessed"
  }

  """
    <tr><td><a href="/certificates/{item.number}">{item.number}</a></td><td>{item.customer}</td>
    <td>{item.instrument}</td><td>{item.serial}</td><td>{item.issued}</td><td>{verdict}</td><td>{due}</td></tr>
    """
}

fn find(caller: MaybeStaff<Text>, request: Request, number: Int) -> Issued {
  database.read(request, state => access.viewer_for(caller).found(state.certificates.get(number)))
}

fn show_json(caller: MaybeStaff<Text>, request: Request, number: Int) -> CertificateView {
  issued = find(caller, request, number)
  view(number, issued.instrument_id, issued.certificate)
}

fn show_page(caller: MaybeStaff<Text>, request: Request, number: Int) -> Response {
  issued = find(caller, request, number)
  viewer = access.viewer_for(caller)
  notice: Html = if is_latest_for(database.state(), viewer, issued.instrument_id, number) {
    ""
  } else {
    "<p role='alert'>This instrument has a later certificate.</p>"
  }

  pages.show(document.title(number), """
    <nav>
      <a href="/">All certificates</a>
      <a href="/certificates/{number}/document">Download the certificate</a>
      <a href="/certificates/{number}/run">Download the readings</a>
    </nav>
    {notice}{document.contents(issued.certificate)}
    """)
}

// The library would send text/html as plain text, which a browser may then save as a .txt file.
fn send_document(caller: MaybeStaff<Text>, edit out: http.Stream, request: Request, number: Int) {
  (file, name) = (find(caller, request, number).document, "certificate-{number}.html")
  attachments.send(
    request,
    database.upload_folder(),
    file,
    "application/octet-stream",
    name,
    edit out,
  )
}

fn send_run_file(caller: MaybeStaff<Text>, edit out: http.Stream, request: Request, number: Int) {
  (file, name) = (find(caller, request, number).run_file, "run-{number}.csv")
  attachments.send(request, database.upload_folder(), file, "text/csv", name, edit out)
}
