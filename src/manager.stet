// Who the lab's manager is, which is settled as the server starts.
import settings
import server/members { Member }
import server/rules
import ./state { database, manager_role }

// Lets in the manager whom MANAGER_EMAIL names, and shuts out every other. If it names no manager,
// and one can't be added, nothing changes.
pub fn appoint() {
  // Given an earlier manager's address, the library would warn that they can't get in.
  if named_manager() is none {
    members.add_admin_from_env("MANAGER_EMAIL", "MANAGER_PASSWORD", database, manager_role)
  }

  named = named_manager() else return
  replaced = database.members().list().items.filter(member => {
    member.role == manager_role and member.id != named.id and not member.disabled
  })

  if replaced.is_empty() and not named.disabled { return }

  // It's one change, so that a crash can't leave the lab without a manager.
  database.change(rules.no_caller(), (_, tx) => {
    permission = members.allowed_by_app()
    members.enable(edit tx, named.id, permission, database)
    for member in replaced { members.disable(edit tx, member.id, permission, database) }
  })
}

fn named_manager() -> Member? {
  member = try database.members().by_name(try settings.text("MANAGER_EMAIL"))
  if member.role == manager_role { member } else { none }
}
