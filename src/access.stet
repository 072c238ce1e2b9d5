// Who may see and do what. Queries and mutations ask these functions, and don't test the user
// themselves.
import calls
import server/backend { User }
import ../share/roles { Role }

pub table Duty     | least_role: Role | refusal: Str {
  keep_remittances | :treasurer       | "Only the treasurer can record or change a remittance."
  manage_people    | :treasurer       | "Only the treasurer or an admin can manage people."
  give_roles       | :admin           | "Only an admin can give someone a role."
}

pub fn may(user: User, duty: Duty) -> Bool { user.role >= duty.least_role.rank() }

pub fn permit(user: User, duty: Duty) {
  if not may(user, duty) { fail calls.forbidden(duty.refusal) }
}

// The page offers just these, so it never tests a role itself.
pub fn duties(user: User) -> List<Duty> { Duty.all.filter(duty => may(user, duty)) }
