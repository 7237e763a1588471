// The lab's routes for its customers' instruments.
import error
import format
import json { Json }
import server/http { Created, Reply, Request, Response, Staff }
import server/verbs { Verbs }
import ./access
import ./labels
import ./paging { Listing, Wanted }
import ./reminders
import ./state { Instrument, database }

pub fn add_routes(edit router: http.Router<Text>) {
  // allow(mass-assignment): staff set every field of an Instrument, and its owner isn't one.
  router.write("POST /api/customers/:id/instruments", add)
  router.read("GET /api/customers/:id/instruments", list)
  router.write("PATCH /api/instruments/:id", change)
  router.write("POST /api/instruments/:id/move", move)
}

data InstrumentView is Json { id: Text, details: format.Flat<Instrument> }

fn view(id: Str, instrument: Instrument) -> InstrumentView {
  InstrumentView { id, details: format.Flat(instrument) }
}

fn add(caller: Staff<Text>, request: Request, id: Str, instrument: Instrument) -> Response {
  check_labels(instrument)
  database.write(request, caller, (state, tx) => {
    if not state.customers.has(id) { fail error.not_found() }
    instrument_id = tx.new_id()
    state.add_instrument(instrument_id, id, instrument)
    Created(view(instrument_id, instrument)).respond()
  })
}

fn list(caller: Staff<Text>, request: Request, id: Str, wanted: Wanted) -> Listing<InstrumentView> {
  database.read(request, state => {
    if not state.customers.has(id) { fail error.not_found() }
    viewer = access.staff_viewer(caller)
    rows = state.instruments.all_with_key(it => it.customer, id)
    paging.listing(
      rows.page(wanted.from, wanted.limit, (key, row) => view(key, try viewer.open(row)))
    )
  })
}

// This affects only the certificates that are issued afterward.
fn change(
  caller: Staff<Text>,
  request: Request,
  id: Str,
  body: http.Later<json.Doc>,
  patch: http.Patch<Instrument>,
) -> Response {
  database.write(request, caller, (state, _) => {
    present = access.staff_viewer(caller).found(state.instruments.get(id))

    // allow(mass-assignment): staff set every field of an Instrument, and its owner isn't one.
    instrument = patch.applied_to(present)
    check_labels(instrument, present)
    if instrument.unit != present.unit and instrument.accuracy is not none {
      require_new_numbers(body.read())
    }

    state.change_instrument(id, instrument)
    http.json_of(200, view(id, instrument))
  })
}

fn check_labels(instrument: Instrument, saved: Instrument? = none) {
  if instrument.field_with_bad_label(saved) is some(field) { fail labels.refusal(field) }
}

// Units are never converted, so a number that stayed would mean something else in the new one.
fn require_new_numbers(body: json.Doc) {
  numbers = ["tolerance", "resolution", "standard_uncertainty"]
  if not numbers.all(name => body.at("accuracy").at(name).has_value()) {
    fail error.conflict(
      "A new unit needs the accuracy's tolerance, resolution and standard_uncertainty in that unit, or an accuracy of null.",
      code: "unit_needs_accuracy",
    )
  }
}

data Move is Json { customer_id: Text }

// The certificates that were already issued stay the seller's.
pub fn move(caller: Staff<Text>, request: Request, id: Str, to: Move) -> Response {
  database.write(request, caller, (state, tx) => {
    stored = error.found(state.instruments.get(id))
    if not state.customers.has(to.customer_id) { fail error.not_found() }

    instrument = access.staff_viewer(caller).found(stored)
    if stored.owner != to.customer_id {
      state.move_instrument(id, to.customer_id, instrument)
      reminders.requeue_for_buyer(edit state, edit tx, id, to.customer_id)
    }

    http.json_of(200, view(id, instrument))
  })
}
