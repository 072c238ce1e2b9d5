// Who may see and do what. Queries and mutations ask these functions, and don't test the user
// themselves.
import calls
import server/backend { User }
import server/private_rows { Private }
import ../share/roles { Role }
import ./state { Expense, State }

pub table Duty     | least_role: Role | refusal: Str {
  hand_in          | :committee       | "Only the project committee can hand in an expense."
  follow_review    | :committee       | "Expenses are shown to members once they've been accepted."
  keep_remittances | :treasurer       | "Only the treasurer can record or change a remittance."
  manage_people    | :treasurer       | "Only the treasurer or an admin can manage people."
  give_roles       | :admin           | "Only an admin can give someone a role."
}

pub fn may(user: User, duty: Duty) -> Bool { user.role >= duty.least_role.rank() }

pub fn permit(user: User, duty: Duty) {
  if not may(user, duty) { fail calls.forbidden(duty.refusal) }
}

// The page offers just these, so it never tests a role itself.
pub fn duties(user: User) -> List<Duty> { Duty.all.filter(duty => may(user, duty)) }

// ## Expenses

// Returns none if this user may not see the expense.
pub fn visible_expense(user: User, stored: Private<Expense>) -> Expense? {
  claim if result is some(expense) {
    expense.status is :accepted(_) or user.role >= Role.committee.rank()
  }

  expense = try stored.read(private_rows.read_as(stored.owner))
  if expense.status is :accepted(_) or may(user, :follow_review) { expense } else { none }
}

// An expense that a user may see.
pub data Found { id: Text, entered_by: Text, expense: Expense }

// All that this user may see, by the day that they were paid, and then in the order handed in.
pub fn expenses(db: State, user: User) -> List<Found> {
  var found = List<Found>()
  for row in db.expenses.all() {
    stored = row.value()
    expense = visible_expense(user, stored) else continue
    found.push(Found { id: row.key(), entered_by: stored.owner, expense })
  }

  found.sort_by(it => it.expense.purchase.paid_on)
  found
}
