// The lab's routes for its customers.
import json { Json }
import server/http { Created, Reply, Request, Response, Staff }
import server/members
import server/password_reset
import server/private_rows { Private }
import server/verbs { Verbs }
import ./state { Customer, Label, database }

pub fn add_routes(edit router: http.Router<Text>) { router.write("POST /api/customers", add) }

data NewCustomer is Json { name: Label, email: Text }
data CustomerView is Json { id: Text, name: Text, email: Text }

// Adding an address again before its invitation is accepted sends a new one to the same customer.
fn add(caller: Staff<Text>, request: Request, new: NewCustomer) -> Response {
  database.write(request, caller, (state, tx) => {
    member = password_reset.invite(edit tx, new.email, members.as_staff(caller), database)
    state.customers.put(member.id, Private(member.id, Customer { name: new.name }))
    Created(CustomerView { id: member.id, name: new.name, email: member.name }).respond()
  })
}
