// What every member may read: the money sent, and the spending that explains it.
import calls
import server/backend { User }
import ./access
import ./expense_report { ExpenseReport, Version }
import ./ledger
import ./ledger { ExpenseLine, Ledger, Payment, RemittanceLine, Sent, Spent }
import ./state
import ./state { inside, State }
import ./statement_rows

// It's the same for every user, since it only has the expenses that were accepted.
pub fn ledger_for(db: State, user: User) -> Ledger {
  claim identical(result, Ledger(sent_of(db), spent_of(db)))

  // It has each remittance and each accepted expense once, as it's saved, and nothing else.
  claim is_permutation(result.remittances.map(ledger.sent_in), sent_of(db))
  claim is_permutation(result.expenses.map(ledger.spent_in), spent_of(db))

  claim every line in result.remittances { db.remittances.row(line.id)?.transfer == line.transfer }
  claim every line in result.expenses { access.is_as_saved(ledger.spent_in(line), db) }

  // Its totals are the saved ones. So there's enough money, and every expense is paid in full.
  claim if db.is_valid() {
    ledger.kobo_sent(result.remittances) == db.naira_received.units
      and ledger.kobo_spent(result.expenses) == db.naira_accepted.units
      and every line in result.expenses { ledger.kobo_in(line.parts) == line.purchase.naira.units }
  }

  claim ledger.cents_sent(result.remittances)
    == db.remittances.entries().sum(row => row.1.transfer.dollars.units)

  sent = db.remittances.all().to_list().map(((id, row)) => Sent { id, transfer: row.transfer })
  spent = access.accepted_expenses(db, user)
  prove identical(sent, sent_of(db))
  prove every item in sent { db.remittances.row(item.id)?.transfer == item.transfer }
  prove sent.sum(it => it.transfer.naira.units)
    == db.remittances.entries().sum(row => state.received_kobo(row.1))
  prove spent.sum(it => it.purchase.naira.units)
    == db.expenses.entries().sum(row => state.accepted_kobo(row.1))
  Ledger(sent, spent)
}

spec fn sent_of(db: State) -> [Sent] {
  db.remittances.entries().map(((id, row)) => Sent { id, transfer: row.transfer })
}

spec fn spent_of(db: State) -> [Spent] { access.accepted_of(db.expenses.entries(), db.statements) }

export query remittances(user: User, db: State) -> List<RemittanceLine> {
  claim succeeds and identical(result, ledger_for(db, user).remittances)
  claim succeeds and is_permutation(result.map(ledger.sent_in), sent_of(db))
  claim succeeds and every line in result { ledger.is_balanced(line) }

  ledger_for(db, user).remittances
}

// `statement` is the one that has closed it.
pub data RemittanceReport { line: RemittanceLine, payments: List<Payment>, statement: Int? }

export query remittance(user: User, db: State, id: Text) -> RemittanceReport {
  claim succeeds == (db.remittances.row(id) is not none)

  // The payments that are listed add up to what's explained, so to the cent once it's all spent.
  claim if succeeds {
    result.line.id == id
      and ledger_for(db, user).remittances.has(result.line)
      and db.remittances.row(id)?.transfer == result.line.transfer
      and ledger.is_balanced(result.line)
      and result.payments.sum(it => it.amounts.naira.units) == result.line.explained.naira.units
      and result.payments.sum(it => it.amounts.dollars.units) == result.line.explained.dollars.units
  }

  books = ledger_for(db, user)
  line = books.remittances.first_where(it => it.id == id)
    else fail calls.not_found("That remittance isn't in the books.")

  statement = statement_rows.covering(db.statements, line.transfer.sent_on)
  RemittanceReport { line, payments: books.payments_from(line.number), statement }
}

export query spending(user: User, db: State) -> List<ExpenseLine> {
  claim succeeds and identical(result, ledger_for(db, user).expenses)
  claim succeeds and is_permutation(result.map(ledger.spent_in), spent_of(db))
  claim if succeeds and db.is_valid() {
    every line in result { ledger.kobo_in(line.parts) == line.purchase.naira.units }
  }

  ledger_for(db, user).expenses
}

// The committee can also open an expense that hasn't been accepted.
export query expense(user: User, db: State, id: Text) -> ExpenseReport {
  claim succeeds == (db.expenses.row(id) is some(row) and access.may_see_expense(user, row))

  // It shows the saved figures with their revision, and an accepted expense's parts add up to it.
  claim if succeeds {
    db.expenses.row(id) is some(row)
      and result.version == Version { id, revision: inside(row).revision }
      and result.purchase == inside(row).purchase
      and if db.is_valid() and inside(row).status is :accepted(_) {
        ledger.kobo_in(result.parts) == result.purchase.naira.units
      }
  }

  // Those parts are the ledger's, so their dollars are too.
  claim if succeeds and db.expenses.row(id) is some(row) and inside(row).status is :accepted(_) {
    any line in ledger_for(db, user).expenses {
      line.id == id and identical(line.parts, result.parts)
    }
  }

  found = access.expense(db, user, id)
  expense_report.report(db, user, ledger_for(db, user), access.expenses(db, user), found)
}
