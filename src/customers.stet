// The lab's routes for its customers.
import error
import json { Json }
import server/http { Created, Reply, Request, Response, Staff }
import server/members
import server/password_reset
import server/private_rows { Private }
import server/verbs { Verbs }
import ./access
import ./paging { Listing, Wanted }
import ./state { Customer, Label, database }

pub fn add_routes(edit router: http.Router<Text>) {
  router.write("POST /api/customers", add)
  router.read("GET /api/customers", list)
}

data NewCustomer is Json { name: Label, email: Text }
data CustomerView is Json { id: Text, name: Text, email: Text }

// Adding an address again before its invitation is accepted sends a new one to the same customer.
fn add(caller: Staff<Text>, request: Request, new: NewCustomer) -> Response {
  database.write(request, caller, (state, tx) => {
    member = password_reset.invite(edit tx, new.email, members.as_staff(caller), database)

    // A technician who is only invited would keep their role, and see every customer.
    if member.role != 0 {
      fail error.conflict("That's a technician's address.", code: "taken")
    }

    state.customers.put(member.id, Private(member.id, Customer { name: new.name }))
    Created(CustomerView { id: member.id, name: new.name, email: member.name }).respond()
  })
}

fn list(caller: Staff<Text>, wanted: Wanted) -> Listing<CustomerView> {
  // A customer's account is never removed, so reading the accounts second finds each one.
  (state, accounts) = (database.state(), database.members())
  viewer = access.staff_viewer(caller)
  paging.listing(state.customers.all().page(wanted.from, wanted.limit, (id, row) => {
    account = accounts.get(id) else panic("each customer has an account")
    CustomerView { id, name: (try viewer.open(row)).name, email: account.name }
  }))
}
