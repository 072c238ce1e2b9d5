// What the committee does with its expenses.
import calls { Edit, Seen }
import server/backend { After, Tx, User }
import server/backend_uploads { SavedFile }
import server/private_rows { Private }
import ../share/entries { Purchase }
import ./access
import ./books
import ./calendar
import ./expense_report { ExpenseReport, Version }
import ./expense_rows
import ./history
import ./receipts { ReceiptUpload }
import ./state
import ./state { Expense, State }

export mutation hand_in(
  _user: User,
  purchase: Purchase,
  receipt: ReceiptUpload?,
) -> After<NewExpense, Text> {
  After(NewExpense { purchase, receipt })
}

data NewExpense { purchase: Purchase, receipt: ReceiptUpload? }

NewExpense is backend_uploads.Change {
  fn save(self, user: User, edit db: State, edit tx: Tx, receipt: SavedFile?) -> Text {
    access.permit(user, :hand_in)
    calendar.check_not_future(@purchase.paid_on, tx.now, "paid_on")
    if receipt is some(file) { receipts.check_kind(file) }
    id = tx.new_id()
    db.expenses.insert(id, Private(user.id, Expense { purchase: @purchase, receipt }))
    history.log(edit db, edit tx, id, :handed_in(@purchase))
    id
  }
}

// The correction form awaits this, so it's refused for the same reasons that saving would be.
export query to_revise(user: User, db: State, id: Text) -> ExpenseReport {
  _ = access.expense_for(db, user, id, :revise)
  books.expense(user, db, id)
}

// This hands a returned expense in again, even if nothing in it has changed.
export mutation revise(
  user: User,
  edit db: State,
  edit tx: Tx,
  seen: Seen<Version>,
  change: Edit<Purchase>,
) -> Purchase {
  found = expense_rows.as_seen(db, user, seen, :revise)

  // It isn't accepted, before or after, so the total that's been accepted stays as it is.
  prove db.expenses.row(found.id) is some(row) and state.accepted_kobo(row) == 0
  prove db.expenses.row(found.id) is some(row) and identical(state.inside(row), found.expense)
  prove found.expense.status is :waiting | :returned(_)
  purchase = change.over(found.expense.purchase)
  calendar.check_not_future(purchase.paid_on, tx.now, "paid_on")
  revised = Expense { ..found.expense, purchase, status: :waiting }
  if revised != found.expense {
    expense_rows.replace(edit db, found, revised)
    prove db.expenses.row(found.id) is some(row) and state.accepted_kobo(row) == 0
    history.log(edit db, edit tx, found.id, :revised(purchase))
  }

  purchase
}

// Only its lines in the history are left.
export mutation withdraw(user: User, edit db: State, edit tx: Tx, seen: Seen<Version>) {
  found = expense_rows.as_seen(db, user, seen, :withdraw)
  db.expenses.remove(found.id)
  history.log(edit db, edit tx, found.id, :withdrawn(found.expense.purchase))
}
