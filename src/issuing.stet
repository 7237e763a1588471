// Uploading a run, which issues its certificate, and previewing one, which doesn't.
import codec
import error
import json { Json }
import semaphore
import settings
import sha256
import tasks
import server/attachments
import server/http { Request, Response, Staff }
import server/private_rows { Private }
import server/verbs { Verbs }
import ./access { Viewer }
import ./analysis { Analysis }
import ./certificates
import ./document
import ./due
import ./lab { Lab }
import ./labels { Label }
import ./levels { Level, Verdict }
import ./reminders
import ./state { Certificate, Customer, Instrument, Issued, State, database, gives_notice }

// A document has its number in it, and is on disk before the change that takes that number. So
// uploads take turns from choosing a number until it's saved.
pub locked port Turn = semaphore.Semaphore

pub fn add_routes(edit router: http.Router<Text>) {
  router.with(http.Options { max_body: 2_000_000, time_limit: 60s }, group => {
    group.write("PUT /api/instruments/:id/runs/:run", upload)

    // The compiler checks that a `read` route saves nothing.
    group.read("POST /api/instruments/:id/preview", preview)
  })
}

// A certificate that's ready to be saved, with its run's file and its reminder's time. The proof of
// `State.rules` knows about the certificate only what's claimed here.
type Draft { certificate: Certificate, customer: Customer, file: [u8], remind_at: Moment }
  claim @certificate.customer == @customer.name
  claim @certificate.has_right_due_date()
  claim @certificate.has_right_scatter_mark()
  claim gives_notice(@remind_at, @certificate.due)
  // It has that file's hash, and its results under the instrument's minimum.
  claim @certificate.run_sha256 == codec.hex_of(sha256.sha256_of(@file))
  claim @certificate.analysis.is_for(@file, @certificate.instrument.min_points)
  // Its levels and its verdict are those of these results, under the instrument's accuracy.
  claim identical(
    @certificate.levels,
    levels.levels_of(@certificate.analysis, @certificate.instrument.accuracy),
  )
  claim @certificate.verdict == levels.verdict_of(@certificate.levels)
  // It never says pass of an instrument that may be outside its tolerance.
  claim if @certificate.verdict is some(:pass) {
    @certificate.instrument.accuracy is some(accuracy)
      and levels.is_within_tolerance(@certificate.analysis, accuracy)
  }

data UploadOptions is http.Query { confirm_scatter: Bool = false }

// The technician names the run, so that a retry can't get a second certificate.
fn upload(
  caller: Staff<Text>,
  request: Request,
  id: Str,
  run: Label,
  options: UploadOptions,
  file: http.Body,
) -> Response {
  // It's this request's file that's certified, for the instrument that it names.
  claim before save(_, _, instrument_id, draft) { instrument_id == id and draft.file == file.bytes }

  // A certificate says that its readings were confirmed only if this request confirmed them.
  claim before save(_, _, _, draft) {
    options.confirm_scatter or not draft.certificate.scatter_confirmed
  }

  require_whole_file(request)
  viewer = access.staff_viewer(caller)
  stored = error.found(database.state().instruments.get(id))
  instrument = viewer.found(stored)
  customer = viewer.found(database.state().customers.get(stored.owner))
  technician = error.found(database.members().get(caller.id))
  run_sha256 = codec.hex(sha256.sha256(file.bytes))
  if earlier_reply(viewer, id, run, run_sha256) is some(reply) { return reply }

  labels.check_label("run", run)
  results = request.compute(() => results_for(file.bytes, instrument, options))

  prove results.are_for(file.bytes, instrument)
  semaphore.with_permit(Turn, () => {
    // A twin of this request may have had its turn meanwhile.
    if earlier_reply(viewer, id, run, run_sha256) is some(reply) { return reply }

    lab = settings.Given<Lab>.get()
    issued = lab.zone.to_local(Clock.now()).date
    certificate = Certificate {
      lab: lab.name,
      technician: technician.name,
      customer: customer.name,
      instrument,
      run,
      run_sha256,
      issued,
      due: due.due_date(issued, instrument.interval_months)
        else panic("it isn't near the year 9999"),
      analysis: results.analysis,
      scatter_confirmed: results.scatter_confirmed,
      verdict: results.verdict,
      levels: results.levels,
    }

    remind_at = reminders.time_for(certificate.due, lab.zone)
    ready = Draft { certificate, customer, file: file.bytes, remind_at }
    number = save(caller, stored.owner, id, ready)
    http.json_of(201, certificates.view(number, id, certificate))
  }) catch tasks.CancelReason(_) {
    fail error.unavailable("too many runs are waiting")
  }
}

fn preview(
  caller: Staff<Text>,
  request: Request,
  id: Str,
  options: UploadOptions,
  file: http.Body,
) -> Results {
  require_whole_file(request)
  instrument = access.staff_viewer(caller).found(database.state().instruments.get(id))
  request.compute(() => results_for(file.bytes, instrument, options))
}

// A file's first rows are a valid run by themselves, and may pass where the whole would fail.
fn require_whole_file(request: Request) {
  if request.header("content-range") is not none {
    fail error.bad_request("Send the whole file in one request, with no Content-Range.")
  }
}

// The part of a certificate that's worked out from its run's file.
data Results { analysis: Analysis, scatter_confirmed: Bool, verdict: Verdict?, levels: List<Level> }
Results is Json { writes_null = true }

spec fn Results.are_for(self, file: [u8], instrument: Instrument) -> Bool {
  @analysis.is_for(file, instrument.min_points)
    and @scatter_confirmed == @analysis.is_scatter_wide()
    and identical(@levels, levels.levels_of(@analysis, instrument.accuracy))
    and @verdict == levels.verdict_of(@levels)
}

// Fails with 422 if the file can't be certified.
fn results_for(file: [u8], instrument: Instrument, options: UploadOptions) -> Results {
  claim if succeeds { result.are_for(file, instrument) }
  claim if succeeds { options.confirm_scatter or not result.scatter_confirmed }

  analyzed = analysis.analyze_file(file, instrument.min_points)
  is_wide = analyzed.is_scatter_wide()
  if is_wide and not options.confirm_scatter { fail wide_scatter(analyzed.line_to_check()) }

  judged = levels.levels_of(analyzed, instrument.accuracy)
  Results {
    analysis: analyzed,
    scatter_confirmed: is_wide,
    verdict: levels.verdict_of(judged),
    levels: judged,
  }
}

fn wide_scatter(line: Int) -> error.Error {
  error.new(
    422,
    "The scatter is over a twentieth of the readings' span. Check line {line}, or if the readings are right, send them with ?confirm_scatter=true.",
    code: "wide_scatter",
  )
}

// The reply for a run that has a certificate already, or none if it hasn't.
fn earlier_reply(viewer: Viewer, instrument_id: Str, run: Str, run_sha256: Str) -> Response? {
  (number, row) = try database.state().certificates.find(it => it.run, (instrument_id, run))
  certificate = viewer.found(row).certificate
  if certificate.run_sha256 != run_sha256 {
    fail error.conflict(
      "Certificate {number} is for another run with this name.",
      code: "run_exists",
    )
  }

  http.json_of(200, certificates.view(number, instrument_id, certificate))
}

// Saves the certificate, its document, its run's file and its reminder in one change, and returns
// its number.
fn save(caller: Staff<Text>, customer_id: Str, instrument_id: Str, draft: Draft) -> Int {
  number = database.state().next_number()
  text = document.render(number, draft.certificate)
  folder = database.upload_folder()
  attachments.create_many(
    caller,
    instrument_id,
    folder,
    [draft.file, text.bytes],
    database,
    (state, _, files) => {
      // An upload that was stopped as it saved can take this number after losing its turn.
      if state.next_number() != number { fail error.unavailable("another run took this number") }
      draft.issue(edit state, customer_id, instrument_id, files)
    },
  )
}

// `files` are the run's file and the document.
fn Draft.issue(
  self,
  edit state: State,
  customer_id: Str,
  instrument_id: Str,
  files: [attachments.File],
) -> Int {
  // What's saved is this certificate, just as it is, and no other.
  claim State.issue.calls.size <= 1
  claim if succeeds {
    state.certificates.row(result) is some(row)
      and row.read(private_rows.read_as(customer_id)) is some(saved)
      and identical(saved.certificate, @certificate)
  }

  // The certificate is for the instrument and the customer as they were when the upload began.
  if state.instruments.get(instrument_id) != some(Private(customer_id, @certificate.instrument)) {
    fail error.unavailable("the instrument changed during this upload")
  }

  if state.customers.get(customer_id) != some(Private(customer_id, @customer)) {
    fail error.unavailable("the customer changed during this upload")
  }

  issued = Issued {
    instrument_id,
    certificate: @certificate,
    run_file: files[0],
    document: files[1],
  }

  state.issue(Private(customer_id, issued), @remind_at)
}
