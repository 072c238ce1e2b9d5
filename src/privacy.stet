// Proves that no query about the books tells a member anything of an expense that's waiting or
// returned, even that it exists. Nothing calls this code.
import calls { CallError }
import error
import server/backend { Now, User }
import server/private_rows { Private }
import ../share/entries { Day }
import ../share/money { NairaHeld }
import ../share/roles { Role }
import ./access
import ./books
import ./books { RemittanceReport }
import ./closing { Preview }
import ./expense_report { ExpenseReport }
import ./expenses
import ./history
import ./history { HistoryPage, Line }
import ./ledger { ExpenseLine, RemittanceLine }
import ./overview
import ./overview { Chores, Overview }
import ./remittances
import ./review
import ./review { Queue }
import ./state { Entry, Expense, inside, State }
import ./statement_rows { Statement }
import ./statements { StatementLine }

// Each query that reads expenses or the history, with its arguments. Add a case for a new one.
pub type Query =
  | remittances
  | remittance(id: Text)
  | to_correct(id: Text)
  | spending
  | expense(id: Text)
  | to_revise(id: Text)
  | overview
  | chores
  | recent_history(page: Int)
  | history_of(subject: Text)
  | queue(page: Int)
  | statements
  | statement(number: Int)
  | preview(now: Now, through: Day, held: NairaHeld?)

type Reply =
  | remittances(List<RemittanceLine>)
  | remittance(RemittanceReport)
  | spending(List<ExpenseLine>)
  | expense(ExpenseReport)
  | overview(Overview)
  | chores(Chores)
  | recent_history(HistoryPage)
  | history_of(List<Line>)
  | queue(Queue)
  | statements(List<StatementLine>)
  | statement(Statement)
  | preview(Preview)
  | refused(CallError)
  | failed(error.Error)

fn reply_to(query: Query, user: User, db: State) -> Reply fails nothing {
  {
    match query {
      :remittances => Reply.remittances(books.remittances(user, db))
      :remittance(id) => :remittance(books.remittance(user, db, id))
      :to_correct(id) => :remittance(remittances.to_correct(user, db, id))
      :spending => :spending(books.spending(user, db))
      :expense(id) => :expense(books.expense(user, db, id))
      :to_revise(id) => :expense(expenses.to_revise(user, db, id))
      :overview => :overview(overview.get(user, db))
      :chores => :chores(overview.chores(user, db))
      :recent_history(page) => :recent_history(history.recent(user, db, page))
      :history_of(subject) => :history_of(history.of_one(user, db, subject))
      :queue(page) => :queue(review.queue(user, db, page))
      :statements => :statements(statements.list(user, db))
      :statement(number) => :statement(statements.get(user, db, number))
      :preview(now, through, held) => :preview(closing.preview(user, db, now, through, held))
    }
  } catch failure {
    match failure {
      CallError(refusal) => :refused(refusal)
      error.Error(cause) => :failed(cause)
    }
  }
}

// Books that look alike give a member the same replies and refusals.
pub fn alike_books_give_one_reply(a: State, b: State, member: User, query: Query) -> ProofOnly<Bool>
    fails nothing {
  claim result

  (from_a, from_b) = (reply_to(query, member, a), reply_to(query, member, b))
  prove (if look_alike(a, b, member) { identical(from_a, from_b) }) by { cases query }
  proof_only(if look_alike(a, b, member) { identical(from_a, from_b) })
}

// Books still look alike after an expense that isn't accepted has been added, changed or removed.
pub fn unaccepted_expense_is_unseen(
  edit db: State,
  member: User,
  id: Text,
  other: Private<Expense>?,
) -> ProofOnly<Bool> fails nothing {
  claim result

  spec before = db
  if other is some(row) { db.expenses.put(id, row) } else { db.expenses.remove(id) }
  proof_only(
    if is_member(member) and is_unaccepted(before.expenses.row(id)) and is_unaccepted(other) {
      look_alike(before, db, member)
    }
  )
}

// And after a line about its review has been added to the history.
pub fn review_line_is_unseen(
  edit db: State,
  member: User,
  key: (Text, Text),
  line: Private<Entry>,
) -> ProofOnly<Bool> fails nothing {
  claim result

  spec before = db
  db.history.insert(key, line)
  proof_only(if is_member(member) and is_about_review(line) { look_alike(before, db, member) })
}

spec fn look_alike(a: State, b: State, member: User) -> Bool {
  (a_expenses, b_expenses) = (a.expenses.entries(), b.expenses.entries())
  is_member(member)
    and identical(a.names, b.names)
    and identical(a.remittances, b.remittances)
    and identical(a.statements, b.statements)
    and identical(
      access.accepted_of(a_expenses, a.statements),
      access.accepted_of(b_expenses, b.statements),
    )
    and identical(access.shown_of(a_expenses, member), access.shown_of(b_expenses, member))
    and identical(
      access.told_of(a.history.entries(), member),
      access.told_of(b.history.entries(), member),
    )
    and every id: Text {
      identical(a.expenses.row(id), b.expenses.row(id))
        or (is_unaccepted(a.expenses.row(id)) and is_unaccepted(b.expenses.row(id)))
    }
}

// These don't ask access.stet what's hidden, or a mistake there would change the rule too.
spec fn is_member(user: User) -> Bool { user.role == Role.member.rank() }

spec fn is_unaccepted(row: Private<Expense>?) -> Bool {
  if row is some(stored) { inside(stored).status is :waiting | :returned(_) }
}

spec fn is_about_review(line: Private<Entry>) -> Bool {
  inside(line).event is :handed_in(_)
    | :revised(_)
    | :receipt_attached(_)
    | :withdrawn(_)
    | :returned(_, _)
}
