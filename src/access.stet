// Who may see and do what. Queries and mutations ask these functions, and don't test the user
// themselves.
import calls
import server/backend { User }
import server/backend_uploads { SavedFile }
import server/private_rows { Private }
import ../share/entries { Transfer }
import ../share/roles { Role }
import ./ledger { Spent }
import ./state
import ./state { Entry, Event, Expense, inside, State, Status }
import ./statement_rows { Statement, Statements }

pub table Duty     | least_role: Role | refusal: Str {
  hand_in          | :committee       | "Only the project committee can hand in an expense."
  follow_review    | :committee       | "Expenses are shown to members once they've been accepted."
  decide           | :treasurer       | "Only the treasurer can accept or return an expense."
  keep_remittances | :treasurer       | "Only the treasurer can record or change a remittance."
  close_books      | :treasurer       | "Only the treasurer or an admin can close the books."
  name_project     | :treasurer       | "Only the treasurer can rename the project."
  manage_people    | :treasurer       | "Only the treasurer or an admin can manage people."
  give_roles       | :admin           | "Only an admin can give someone a role."
  correct_names    | :admin           | "Only an admin can correct a name."
  reopen_books     | :admin           | "Only an admin can reopen a statement."
  overrule_admin   | :admin           | "Only an admin can do that, since an admin disabled this account, or there's no record of who did."
}

pub fn may(user: User, duty: Duty) -> Bool { user.role >= duty.least_role.rank() }

pub fn permit(user: User, duty: Duty) {
  if not may(user, duty) { fail calls.forbidden(duty.refusal) }
}

// The page offers just these, so it never tests a role itself.
pub fn duties(user: User) -> List<Duty> { Duty.all.filter(duty => may(user, duty)) }

// ## People

// For enabling a disabled account, or canceling its invitation, which lets its address be invited
// afresh.
pub fn permit_letting_in(db: State, user: User, id: Str) {
  if not db.disabled_by_treasurer.has(id) { permit(user, :overrule_admin) }
}

// ## Remittances
// Every member may read them all.

pub fn transfer_to_change(db: State, user: User, id: Str) -> Transfer {
  permit(user, :keep_remittances)
  transfer =
    db.remittances.get(id)?.transfer else fail calls.not_found("That remittance has been removed.")
  if statement_rows.covering(db.statements, transfer.sent_on) is not none {
    fail calls.forbidden("This remittance is in a statement, so it can't be corrected or removed.")
  }

  transfer
}

// ## Expenses

// Returns none if this user may not see the expense.
pub fn visible_expense(user: User, stored: Private<Expense>) -> Expense? {
  claim identical(result, if may_see_expense(user, stored) { some(inside(stored)) } else { none })

  expense = try stored.read(private_rows.read_as(stored.owner))
  if expense.is_accepted() or may(user, :follow_review) { expense } else { none }
}

// An expense that a user may see.
pub data Found { id: Text, entered_by: Text, expense: Expense }

// All that this user may see, by the day that they were paid, and then in the order handed in.
pub fn expenses(db: State, user: User) -> List<Found> {
  claim identical(result, by_date(shown_of(db.expenses.entries(), user)))

  rows = db.expenses.all().to_list()
  var found = List<Found>()
  for at, (id, stored) in rows {
    invariant identical(found, shown_of(rows[..at], user))

    expense = visible_expense(user, stored) else continue
    found.push(Found { id, entered_by: stored.owner, expense })
  }

  by_date(found)
}

fn by_date(found: [Found]) -> List<Found> {
  claim is_permutation(result, found)

  found.sorted_by(it => it.expense.purchase.paid_on)
}

// Every user gets them all, in the order that they were handed in.
pub fn accepted_expenses(db: State, user: User) -> List<Spent> {
  claim identical(result, accepted_of(db.expenses.entries(), db.statements))
  claim every item in result { is_as_saved(item, db) }

  rows = db.expenses.all().to_list()
  closed = statement_rows.standing(db.statements)
  var spent = List<Spent>()
  for at, (id, stored) in rows {
    invariant identical(spent, accepted_of(rows[..at], db.statements))

    expense = visible_expense(user, stored) else continue
    if not expense.is_accepted() { continue }
    filing = statement_rows.filing(db.statements, closed, id, expense.purchase.paid_on)
    spent.push(Spent { id, purchase: expense.purchase, filing })
  }

  spent
}

pub type Action = revise | withdraw | accept | send_back | take_back

table Action.duty(self) -> Duty {
  :revise or :withdraw                => :hand_in
  :accept or :send_back or :take_back => :decide
}

// Why not, for someone whose role allows the action. The first row that matches wins.
table objection(action: Action, is_own: Bool, status: Status) -> Str? {
  :take_back           | _     | :accepted(_) => none
  :take_back           | _     | _            => "This expense is no longer accepted."
  _                    | _     | :accepted(_) => "This expense has already been accepted."
  :revise or :withdraw | true  | _            => none
  :revise or :withdraw | false | _            => "Only the person who entered this can change it."
  :accept              | true  | _            => "You entered this, so someone else has to accept it."
  :send_back           | true  | _            => "You entered this, so you can correct it yourself."
  _                    | _     | :returned(_) => "This expense has already been returned."
  _                    | _     | :waiting     => none
}

// Returns why this user may not do that to the expense, or none if they may.
fn refusal(db: State, user: User, found: Found, action: Action) -> Str? {
  if not may(user, action.duty()) { return action.duty().refusal }
  if action is :take_back
      and found.expense.is_accepted()
      and statement_rows.with_expense(db.statements, found.id) is not none {
    return "This expense is in a statement, so it can't be taken back."
  }

  objection(action, is_own: found.entered_by == user.id, status: found.expense.status)
}

// The page offers just these.
pub fn actions(db: State, user: User, found: Found) -> List<Action> {
  Action.all.filter(action => refusal(db, user, found, action) is none)
}

// Whether this user could accept the expense, had they not entered it themselves.
pub fn needs_another_officer(user: User, found: Found) -> Bool {
  may(user, :decide) and found.entered_by == user.id and found.expense.status is :waiting
}

pub fn find_expense(db: State, user: User, id: Str) -> Found? {
  stored = try db.expenses.get(id)
  Found { id, entered_by: stored.owner, expense: try visible_expense(user, stored) }
}

// One that's hidden from this user is refused just as if it didn't exist.
pub fn expense(db: State, user: User, id: Str) -> Found {
  find_expense(db, user, id) else fail calls.not_found("That expense isn't in the books.")
}

// Returns the expense, if this user may do that to it.
pub fn expense_for(db: State, user: User, id: Str, action: Action) -> Found {
  permit(user, action.duty())
  found = expense(db, user, id)
  if refusal(db, user, found, action) is some(reason) { fail calls.forbidden(reason) }
  found
}

// ## Statements
// Every member may read them all.

// The page offers to reopen just this one.
pub fn may_reopen(db: State, user: User, number: Int) -> Bool {
  may(user, :reopen_books) and statement_rows.latest(db.statements) == number
}

pub fn statement(db: State, number: Int) -> Statement {
  db.statements.get(number) else fail calls.not_found("There's no such statement.")
}

pub fn statement_to_reopen(db: State, user: User, number: Int) -> Statement {
  claim if succeeds {
    may(user, :reopen_books) and statement_rows.latest(db.statements) == number
  }

  permit(user, :reopen_books)
  found = statement(db, number)
  if found.reopened is not none {
    fail calls.forbidden("This statement has already been reopened.")
  }

  if not may_reopen(db, user, number) {
    fail calls.forbidden("A later statement still stands, so that has to be reopened first.")
  }

  found
}

// ## The history

// Members hear of whatever changes their figures, or someone's account. The rest is between the
// committee and the treasurer.
table is_for_members(event: Event) -> Bool {
  :recorded(_) or :corrected(_, _, _) or :removed(_, _) => true
  :accepted(_) or :taken_back(_, _)                     => true
  :account(_, _) or :closed(_, _) or :reopened(_, _)    => true
  :handed_in(_) or :revised(_) or :receipt_attached(_)  => false
  :withdrawn(_) or :returned(_, _)                      => false
}

// Returns none if this user may not see the entry.
pub fn visible_entry(user: User, stored: Private<Entry>) -> Entry? {
  claim identical(result, if may_see_entry(user, stored) { some(inside(stored)) } else { none })

  entry = try stored.read(private_rows.read_as(stored.owner))
  if is_for_members(entry.event) or may(user, :follow_review) { entry } else { none }
}

// An entry that a user may see.
pub data Logged { id: Text, subject: Text, by: Text, entry: Entry }

// All that this user may see. Each subject's entries are together, oldest first.
pub fn history(db: State, user: User) -> List<Logged> {
  claim identical(result, told_of(db.history.entries(), user))

  rows = db.history.all().to_list()
  var logged = List<Logged>()
  for at, ((subject, id), stored) in rows {
    invariant identical(logged, told_of(rows[..at], user))

    entry = visible_entry(user, stored) else continue
    logged.push(Logged { id, subject, by: stored.owner, entry })
  }

  logged
}

// The receipt that a line of the history keeps.
pub fn kept_receipt(db: State, user: User, subject: Str, line_id: Str) -> SavedFile? {
  claim identical(result, match db.history.row((subject, line_id)) {
    some(line) if may_see_entry(user, line) => inside(line).receipt
    else => none
  })

  visible_entry(user, try db.history.get((subject, line_id)))?.receipt
}

// ## What the claims mean

pub spec fn may_see_expense(user: User, stored: Private<Expense>) -> Bool {
  inside(stored).status is :accepted(_) or user.role >= Role.committee.rank()
}

spec fn may_see_entry(user: User, stored: Private<Entry>) -> Bool {
  is_about_review = inside(stored).event is :handed_in(_)
    | :revised(_)
    | :receipt_attached(_)
    | :withdrawn(_)
    | :returned(_, _)
  not is_about_review or user.role >= Role.committee.rank()
}

pub spec fn shown_of(rows: [(Text, Private<Expense>)], user: User) -> [Found] {
  rows.filter(row => may_see_expense(user, row.1)).map(found_in)
}

pub spec fn accepted_of(rows: [(Text, Private<Expense>)], statements: Statements) -> [Spent] {
  closed = statement_rows.standing(statements)
  accepted = rows.filter(row => inside(row.1).status is :accepted(_))
  accepted.map(row => {
    purchase = inside(row.1).purchase
    Spent {
      id: row.0,
      purchase,
      filing: statement_rows.filing(statements, closed, row.0, purchase.paid_on),
    }
  })
}

pub spec fn told_of(rows: [((Text, Text), Private<Entry>)], user: User) -> [Logged] {
  rows.filter(row => may_see_entry(user, row.1)).map(logged_in)
}

pub spec fn is_as_saved(item: Spent, db: State) -> Bool {
  db.expenses.row(item.id) is some(row) and inside(row).purchase == item.purchase
}

spec fn found_in(row: (Text, Private<Expense>)) -> Found {
  Found { id: row.0, entered_by: row.1.owner, expense: inside(row.1) }
}

spec fn logged_in(row: ((Text, Text), Private<Entry>)) -> Logged {
  ((subject, id), stored) = row
  Logged { id, subject, by: stored.owner, entry: inside(stored) }
}

// Whatever moves the members' figures has a line that they're shown. So are the lines about
// accounts and statements, and no others.
pub proof fn members_hear_of_what_counts(
  member: User,
  line: Private<Entry>,
  before: State,
  after: State,
  subject: Text,
) {
  require member.role == Role.member.rank()
  require state.is_what_happened(inside(line).event, before, after, subject)
  claim (visible_entry(member, line) is not none)
    == (before.remittances.row(subject) != after.remittances.row(subject)
      or is_accepted_in(before, subject)
      or is_accepted_in(after, subject)
      or inside(line).event is :account(_, _) | :closed(_, _) | :reopened(_, _))
}

spec fn is_accepted_in(db: State, id: Str) -> Bool {
  db.expenses.row(id) is some(row) and inside(row).status is :accepted(_)
}
