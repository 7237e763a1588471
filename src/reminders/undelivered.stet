// Listing the reminders that were given up, and queuing them again.
part of reminders

pub fn add_routes(edit router: http.Router<Text>) {
  router.read("GET /api/reminders/undelivered", list_undelivered)
  router.write("POST /api/customers/:id/reminders", retry)
}

data Undelivered is Json { number: Int, customer_id: Text, due: time.Date, reason: Text }
data UndeliveredList is Json { items: List<Undelivered> }

fn list_undelivered(caller: Staff<Text>, request: Request) -> UndeliveredList {
  database.read(request, state => {
    viewer = access.staff_viewer(caller)
    items = state.undelivered.all().to_list().filter_map(((number, row)) => {
      issued = viewer.found(state.certificates.get(number))
      if not state.is_latest(issued.instrument_id, number) { return none }
      Undelivered {
        number,
        customer_id: row.owner,
        due: issued.certificate.due,
        reason: viewer.found(row),
      }
    })

    UndeliveredList { items }
  })
}

fn retry(caller: Staff<Text>, request: Request, id: Str) -> Response {
  database.write(request, caller, (state, tx) => {
    if not state.customers.has(id) { fail error.not_found() }
    try_again(edit state, edit tx, id)
    http.empty(202)
  })
}

// Takes a customer's reminders off the list of undelivered ones, and queues their mail again.
pub fn try_again(edit state: State, edit tx: Tx, customer_id: Str) {
  for number in state.undelivered.all_with_key(it => it.customer, customer_id).keys() {
    state.undelivered.remove(number)
    add_mail(edit tx, customer_id, number)
  }
}

// Queues an instrument's undelivered reminders again, for the customer that it's been moved to.
pub fn hand_over(edit state: State, edit tx: Tx, instrument_id: Str, buyer_id: Str) {
  for number in state.undelivered_for(instrument_id) {
    state.undelivered.remove(number)
    add_mail(edit tx, buyer_id, number)
  }
}
