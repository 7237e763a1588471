// Who may see what: the lab's staff see everything, and a customer sees their own rows.
import error
import server/http { MaybeStaff, Staff }
import server/private_rows { Private }
import ./state { manager_role }

// Who is asking. The fields are private, so that only this module can make one.
pub check Viewer { id: Text, is_staff: Bool }

pub fn viewer_for(member: MaybeStaff<Text>) -> Viewer {
  claim result.id == member.caller.id and result.is_staff == (member.staff is not none)

  Viewer { id: member.caller.id, is_staff: member.staff is not none }
}

pub fn staff_viewer(caller: Staff<Text>) -> Viewer { Viewer { id: caller.id, is_staff: true } }

// Sees what this customer would, though nobody has signed in. A reminder reads its certificate as
// the owner, who may be a seller, and a buyer's rows as the buyer. package.stet lets only the
// reminders use this.
pub fn viewer_as_customer(customer_id: Str) -> Viewer {
  claim result.id == customer_id and not result.is_staff

  Viewer { id: customer_id, is_staff: false }
}

// The customer whose rows to list, or none for everyone's.
pub fn Viewer.customer_id(self) -> Str? {
  if @is_staff { none } else { @id }
}

// Routes and jobs look inside a row only through this, as main.stet claims. The rules and the
// certificates' index, in state.stet, read rows without it.
pub fn Viewer.open<T: Copy + Owned>(self, stored: Private<T>) -> read T? {
  claim (result is not none) == (@is_staff or stored.owner == @id)

  stored.read(private_rows.read_as(if @is_staff { stored.owner } else { @id }))
}

// Someone else's row gets 404, as if it didn't exist.
pub fn Viewer.found<T: Copy + Owned>(self, stored: Private<T>?) -> T {
  claim succeeds == (stored is some(row) and (@is_staff or row.owner == @id))
  claim if fails refusal { identical(refusal, error.not_found()) }

  row = stored else fail error.not_found()
  @open(row) else fail error.not_found()
}

pub fn require_manager(caller: Staff<Text>) {
  if caller.role < manager_role { fail error.forbidden("Only the lab's manager may do that.") }
}
