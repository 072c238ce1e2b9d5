// What every member may read: the money sent, and the spending that explains it.
import calls
import server/backend { User }
import ./access
import ./expense_report { ExpenseReport }
import ./ledger { ExpenseLine, Ledger, Payment, RemittanceLine, Sent, Spent }
import ./state { State }

// It's the same for every user, since it only has the expenses that were accepted.
pub fn ledger_for(db: State, user: User) -> Ledger {
  Ledger(
    db.remittances.all().map(row => Sent { id: row.key(), transfer: row.value().transfer }),
    access.accepted_expenses(db, user),
  )
}

export query remittances(user: User, db: State) -> List<RemittanceLine> {
  ledger_for(db, user).remittances
}

pub data RemittanceReport { line: RemittanceLine, payments: List<Payment> }

export query remittance(user: User, db: State, id: Text) -> RemittanceReport {
  books = ledger_for(db, user)
  line = books.remittances.first_where(it => it.id == id)
    else fail calls.not_found("That remittance isn't in the books.")

  RemittanceReport { line, payments: books.payments_from(id) }
}

export query spending(user: User, db: State) -> List<ExpenseLine> { ledger_for(db, user).expenses }

// The committee can also open an expense that hasn't been accepted.
export query expense(user: User, db: State, id: Text) -> ExpenseReport {
  found = access.expense(db, user, id)
  expense_report.report(db, user, ledger_for(db, user), access.expenses(db, user), found)
}
