// The treasurer's decisions, and the expenses that are waiting for one.
import calls { Seen }
import server/backend { Tx, User }
import ../share/entries { Reason }
import ../share/money
import ../share/money { Naira }
import ../share/roles { Role }
import ./access
import ./access { Found }
import ./books
import ./expense_report { ExpenseReport, Version }
import ./expense_rows
import ./history
import ./paging
import ./state { Expense, inside, State, Status }

// Both lists are in the order that they were paid.
pub data Queue {
  waiting: List<ExpenseReport>,  // One page of them
  page_count: Size,
  returned: List<ExpenseReport>,
  naira_waiting: Naira,  // On all the pages
  naira_left: Naira,
}

// The report on a waiting expense works the whole ledger out again, and any number can be waiting.
const page_size = 40

export query queue(user: User, db: State, page: Int) -> Queue {
  access.permit(user, :follow_review)
  (ledger, all) = (books.ledger_for(db, user), access.expenses(db, user))
  waiting = all.filter(found => found.expense.status is :waiting)
  returned = all.filter(found => found.expense.status is :returned(_))
  shown = paging.page(waiting, page, page_size)
  Queue {
    waiting: shown.map(found => expense_report.report(db, user, ledger, all, found)),
    page_count: paging.count(waiting.size, page_size),
    returned: returned.map(found => expense_report.report(db, user, ledger, all, found)),
    naira_waiting: waiting.sum(found => Naira(found.expense.purchase.naira)),
    naira_left: db.naira_left(),
  }
}

export mutation accept(user: User, edit db: State, edit tx: Tx, seen: Seen<Version>) {
  // It's accepted if that's allowed, and refused otherwise.
  claim succeeds == can_accept(old db, user, seen.value)

  // What's accepted is that revision, and no other expense is touched.
  claim if succeeds {
    db.expenses.differs_only_at((old db).expenses, seen.value.id)
      and (old db).expenses.row(seen.value.id) is some(was)
      and db.expenses.row(seen.value.id) is some(now)
      and inside(now).status == :accepted(user.id)
      and inside(now).purchase == inside(was).purchase
      and inside(now).receipt == inside(was).receipt
      and inside(now).revision > inside(was).revision
  }

  found = expense_rows.as_seen(db, user, seen, :accept)
  naira = found.expense.purchase.naira
  if naira > db.naira_left() {
    fail calls.invalid(
      "Only {money.naira(db.naira_left())} is left of the money received, so this can't be accepted until more has arrived."
    )
  }

  set_status(edit db, found, :accepted(user.id))
  db.naira_accepted += naira
  history.log(edit db, edit tx, found.id, :accepted(found.expense.purchase))
}

// It's someone else's expense, it's waiting, it's as the treasurer saw it, and the money is there.
spec fn can_accept(db: State, user: User, seen: Version) -> Bool {
  row = db.expenses.row(seen.id) else return false
  user.role >= Role.treasurer.rank()
    and row.owner != user.id
    and inside(row).status is :waiting
    and inside(row).revision == seen.revision
    and db.naira_accepted.units + inside(row).purchase.naira.units <= db.naira_received.units
}

export mutation send_back(
  user: User,
  edit db: State,
  edit tx: Tx,
  seen: Seen<Version>,
  reason: Reason,
) {
  found = expense_rows.as_seen(db, user, seen, :send_back)
  set_status(edit db, found, :returned(reason))
  history.log(edit db, edit tx, found.id, :returned(found.expense.purchase, reason))
}

// Undoes an acceptance that was a mistake. Members have seen that, so they're told the reason,
// and can still open the receipt.
export mutation take_back(
  user: User,
  edit db: State,
  edit tx: Tx,
  seen: Seen<Version>,
  reason: Reason,
) {
  found = expense_rows.as_seen(db, user, seen, :take_back)
  set_status(edit db, found, :returned(reason))
  db.naira_accepted -= found.expense.purchase.naira
  Expense { purchase, receipt, .. } = found.expense
  history.log(edit db, edit tx, found.id, :taken_back(purchase, reason), receipt: receipt)
}

fn set_status(edit db: State, found: Found, status: Status) {
  expense_rows.replace(edit db, found, Expense { ..found.expense, status })
}
