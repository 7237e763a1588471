// The lab's routes for its customers.
import error
import json { Json }
import server/http { Created, Reply, Request, Response, Staff }
import server/members
import server/password_reset
import server/saved_state { Tx }
import server/verbs { Verbs }
import ./access
import ./labels { Label }
import ./paging { Listing, Wanted }
import ./reminders
import ./state { Customer, State, database }

pub fn add_routes(edit router: http.Router<Text>) {
  router.write("POST /api/customers", add)
  router.read("GET /api/customers", list)
  router.write("PATCH /api/customers/:id", change)
}

data NewCustomer is Json { name: Label, email: Text }
data CustomerView is Json { id: Text, name: Text, email: Text }

// Adding a customer again, under the same name, sends a new invitation if they haven't accepted.
fn add(caller: Staff<Text>, request: Request, new: NewCustomer) -> Response {
  database.write(request, caller, (state, tx) => {
    saved_name = name_at(state, tx, caller, new.email)
    labels.check_label("name", new.name, saved_name)
    member = password_reset.invite(edit tx, new.email, members.as_staff(caller), database)

    // A technician who is only invited would keep their role, and see every customer.
    if member.role != 0 {
      fail error.conflict("That's a technician's address.", code: "taken")
    }

    if saved_name is none {
      state.add_customer(member.id, new.name)
    } else if saved_name != some(new.name) {
      fail error.conflict("That's another customer's address.", code: "taken")
    }

    Created(CustomerView { id: member.id, name: new.name, email: member.name }).respond()
  })
}

// The name of the customer who has this address, if there is one.
fn name_at(state: State, tx: Tx, caller: Staff<Text>, email: Str) -> Label? {
  stored = try state.customers.get(try tx.members.by_name(email)?.id)
  access.staff_viewer(caller).found(stored).name
}

fn list(caller: Staff<Text>, wanted: Wanted) -> Listing<CustomerView> {
  // A customer's account is never removed, so reading the accounts second finds each one.
  (state, accounts) = (database.state(), database.members())
  viewer = access.staff_viewer(caller)
  paging.listing(state.customers.all().page(wanted.from, wanted.limit, (id, row) => {
    account = accounts.get(id) else panic("each customer has an account")
    CustomerView { id, name: (try viewer.open(row)).name, email: account.name }
  }))
}

data Changes { name: Label?, email: Text? }
Changes is Json { null_is_none = false }

pub fn change(caller: Staff<Text>, request: Request, id: Str, new: Changes) -> Response {
  access.require_manager(caller)
  if new.name is none and new.email is none {
    fail error.bad_request("Give a name, an email or both.")
  }

  database.write(request, caller, (state, tx) => {
    customer = access.staff_viewer(caller).found(state.customers.get(id))
    if new.name is some(name) {
      labels.check_label("name", name, customer.name)
      state.rename_customer(id, name)
    }

    if new.email is some(email) and tx.members.by_name(email)?.id != some(id) {
      change_address(edit tx, caller, id, email)
      reminders.requeue_for_customer(edit state, edit tx, id)
    }

    account = tx.members.get(id) else panic("each customer has an account")
    http.json_of(200, CustomerView { id, name: new.name else customer.name, email: account.name })
  })
}

// Takes the account from whoever has it now, and offers it to whoever reads mail at `email`.
pub fn change_address(edit tx: Tx, manager: Staff<Text>, id: Str, email: Str) {
  claim if succeeds {
    any members.no_password() returned blank {
      members.set_password<saved_state.Database<State>>(_, id, blank, _, _) returned _
    }
  }

  permission = members.as_staff(manager)

  // A new name ends the mailed links, and a new password ends the sessions.
  members.set_name(edit tx, id, email, permission, database)
  members.set_password(edit tx, id, members.no_password(), permission, database)
  _ = password_reset.invite(edit tx, email, permission, database)
}
