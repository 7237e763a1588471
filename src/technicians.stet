// The manager's routes for the lab's technicians.
import error
import json { Json }
import server/http { Created, Reply, Request, Response, Staff }
import server/members
import server/password_reset
import server/verbs { Verbs }
import ./access
import ./state { database, technician_role }

pub fn add_routes(edit router: http.Router<Text>) {
  router.write("POST /api/technicians", add)
  router.read("GET /api/technicians", list)
  router.write("DELETE /api/technicians/:id", remove)
}

data NewTechnician is Json { email: Text }
data Technician is Json { id: Text, email: Text }
data Technicians is Json { items: List<Technician> }

fn add(caller: Staff<Text>, request: Request, new: NewTechnician) -> Response {
  access.require_manager(caller)
  database.write(request, caller, (state, tx) => {
    // This returns a customer's own account, if they haven't accepted their invitation yet.
    member = password_reset.invite(edit tx, new.email, members.as_staff(caller), database)
    if state.customers.has(member.id) {
      fail error.conflict("That's a customer's address.", code: "taken")
    }

    members.set_role(edit tx, member.id, technician_role, members.as_staff(caller), database)
    Created(Technician { id: member.id, email: member.name }).respond()
  })
}

fn list(caller: Staff<Text>) -> Technicians {
  access.require_manager(caller)
  found = database.members().list().items.filter(member => member.role == technician_role)
  Technicians { items: found.map(member => Technician { id: member.id, email: member.name }) }
}

// Their certificates stay, and still name them.
fn remove(caller: Staff<Text>, request: Request, id: Str) -> Response {
  access.require_manager(caller)
  database.write(request, caller, (_, tx) => {
    if tx.members.get(id)?.role != some(technician_role) { fail error.not_found() }
    members.remove_account(edit tx, id, members.as_staff(caller), database)
    http.empty(204)
  })
}
