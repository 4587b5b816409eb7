// Who may see and do what. Queries and mutations get their rows from these functions, and don't
// test the user themselves.
import calls
import server/backend { User }
import server/private_rows { Private }
import ./roles { Role }
import ./state { Changeover }

pub fn has_lead_role(user: User) -> Bool { user.role >= Role.lead.rank() }

pub fn check_may_set_up(user: User) {
  if not has_lead_role(user) {
    fail calls.forbidden("Only someone with the lead role can set up a changeover.")
  }
}

// This is the only way for a query or a mutation to look inside a saved changeover.
pub fn open(user: User, stored: Private<Changeover>) -> Changeover? {
  claim if result is some(found) { found.team.has(user.id) or user.role >= Role.admin.rank() }

  saved = try stored.read(private_rows.read_as(stored.owner))
  if saved.team.has(user.id) or user.role >= Role.admin.rank() { saved } else { none }
}
