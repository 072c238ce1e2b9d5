// The treasurer's decisions, and the expenses that are waiting for one.
import calls { Seen }
import server/backend { Tx, User }
import ../share/entries { Reason }
import ../share/money
import ../share/money { Naira }
import ../share/roles { Role }
import ./access
import ./access { Found }
import ./books
import ./expense_report { ExpenseReport, Version }
import ./expense_rows
import ./history
import ./state { Expense, inside, State, Status }

pub data Queue { pending: List<ExpenseReport>, naira_left: Naira }

// In the order that they were paid.
export query queue(user: User, db: State) -> Queue {
  access.permit(user, :follow_review)
  (ledger, all) = (books.ledger_for(db, user), access.expenses(db, user))
  unaccepted = all.filter(found => not found.expense.is_accepted())
  Queue {
    pending: unaccepted.map(found => expense_report.report(db, user, ledger, all, found)),
    naira_left: db.naira_left(),
  }
}

export mutation accept(user: User, edit db: State, edit tx: Tx, seen: Seen<Version>) {
  // It's accepted if that's allowed, and refused otherwise.
  claim succeeds == can_accept(old db, user, seen.value)

  // What's accepted is that revision, and no other expense is touched.
  claim if succeeds {
    db.expenses.differs_only_at((old db).expenses, seen.value.id)
      and (old db).expenses.row(seen.value.id) is some(was)
      and db.expenses.row(seen.value.id) is some(now)
      and inside(now).status == :accepted(user.id)
      and inside(now).purchase == inside(was).purchase
      and inside(now).receipt == inside(was).receipt
  }

  found = expense_rows.as_seen(db, user, seen, :accept)
  naira = found.expense.purchase.naira
  if naira > db.naira_left() {
    fail calls.invalid(
      "Only {money.naira(db.naira_left())} is left of the money received, so this can't be accepted until more has arrived."
    )
  }

  set_status(edit db, found, :accepted(user.id))
  db.naira_accepted += naira
  history.log(edit db, edit tx, found.id, :accepted(found.expense.purchase))
}

// It's someone else's expense, it's waiting, it's as the treasurer saw it, and the money is there.
spec fn can_accept(db: State, user: User, seen: Version) -> Bool {
  row = db.expenses.row(seen.id) else return false
  user.role >= Role.treasurer.rank()
    and row.owner != user.id
    and inside(row).status is :waiting
    and inside(row).revision == seen.revision
    and db.naira_accepted.units + inside(row).purchase.naira.units <= db.naira_received.units
}

export mutation send_back(
  user: User,
  edit db: State,
  edit tx: Tx,
  seen: Seen<Version>,
  reason: Reason,
) {
  found = expense_rows.as_seen(db, user, seen, :send_back)
  set_status(edit db, found, :returned(reason))
  history.log(edit db, edit tx, found.id, :returned(found.expense.purchase, reason))
}

// Undoes an acceptance that was a mistake. Members have seen that, so they're told the reason.
export mutation take_back(
  user: User,
  edit db: State,
  edit tx: Tx,
  seen: Seen<Version>,
  reason: Reason,
) {
  found = expense_rows.as_seen(db, user, seen, :take_back)
  set_status(edit db, found, :returned(reason))
  db.naira_accepted -= found.expense.purchase.naira
  history.log(edit db, edit tx, found.id, :taken_back(found.expense.purchase, reason))
}

fn set_status(edit db: State, found: Found, status: Status) {
  expense_rows.replace(edit db, found, Expense { ..found.expense, status })
}
