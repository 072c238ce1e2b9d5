// The steps that all changes to a saved expense share.
import calls { Seen }
import server/backend { User }
import server/private_rows { Private }
import ./access
import ./access { Action, Found }
import ./expense_report { Version, version_of }
import ./state { Expense, State }

// Returns the expense, if the user may do that to it, and it's still as they saw it.
pub fn as_seen(db: State, user: User, seen: Seen<Version>, action: Action) -> Found {
  found = access.expense_for(db, user, seen.value.id, action)
  seen.check_unchanged(version_of(found))
  found
}

// Saves the next revision of an expense.
pub fn replace(edit db: State, found: Found, changed: Expense) {
  next = Expense { ..changed, revision: found.expense.revision + 1 }
  db.expenses.put(found.id, Private(found.entered_by, next))
}
