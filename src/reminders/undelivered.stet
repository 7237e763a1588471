// Listing the reminders that were given up, and queuing them again.
part of reminders

pub fn add_routes(edit router: http.Router<Text>) {
  router.read("GET /api/reminders/undelivered", list_undelivered)
  router.write("POST /api/customers/:id/reminders", answer_retry_request)
}

data Undelivered is Json { number: Int, customer_id: Text, due: time.Date, reason: Text }
data UndeliveredList is Json { items: List<Undelivered> }

fn list_undelivered(caller: Staff<Text>, request: Request) -> UndeliveredList {
  database.read(request, state => {
    viewer = access.staff_viewer(caller)
    items = state.undelivered.all().to_list().filter_map(((number, row)) => {
      issued = viewer.found(state.certificates.get(number))
      if not state.is_latest(issued.instrument_id, number) { return none }
      Undelivered {
        number,
        customer_id: row.owner,
        due: issued.certificate.due,
        reason: viewer.found(row),
      }
    })

    UndeliveredList { items }
  })
}

fn answer_retry_request(caller: Staff<Text>, request: Request, id: Str) -> Response {
  database.write(request, caller, (state, tx) => {
    if not state.customers.has(id) { fail error.not_found() }
    requeue_for_customer(edit state, edit tx, id)
    http.empty(202)
  })
}

pub fn requeue_for_customer(edit state: State, edit tx: Tx, customer_id: Str) {
  numbers = state.undelivered.all_with_key(it => it.customer, customer_id).keys()
  requeue(edit state, edit tx, numbers, customer_id)
}

// For an instrument that's just been moved.
pub fn requeue_for_buyer(edit state: State, edit tx: Tx, instrument_id: Str, buyer_id: Str) {
  numbers = state.undelivered_for(instrument_id)
  requeue(edit state, edit tx, numbers, buyer_id)
}

// Takes these reminders off the list of undelivered ones, and queues their mail again.
fn requeue(edit state: State, edit tx: Tx, numbers: [Int], customer_id: Str) {
  for number in numbers {
    state.undelivered.remove(number)
    add_mail(edit tx, customer_id, number)
  }
}
