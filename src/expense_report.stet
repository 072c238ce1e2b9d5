// An expense as the screens show it: its status, and what it cost or would cost.
import json { Json }
import server/backend { User }
import ../share/entries { Purchase }
import ../share/money { Naira }
import ./access
import ./access { Action, Found }
import ./account
import ./ledger { Filing, Ledger, Part, Spent }
import ./state { State }
import ./statement_rows

// Which version of an expense someone was looking at when they decided.
pub data Version { id: Text, revision: Int }

pub fn version_of(found: Found) -> Version {
  Version { id: found.id, revision: found.expense.revision }
}

// What the treasurer should know before accepting an expense.
pub data Outlook {
  shortfall: Naira,    // How much more has to arrive first.
  costs_changed: Int,  // How many accepted expenses would get another dollar cost.
  lookalike: Text?,    // The id of another expense, of the same amount on the same day.
}

// The saved `Status` as it's shown: with an outlook, or with the name of whoever accepted it.
pub type ShownStatus = waiting(Outlook) | returned(reason: Text) | accepted(by: Text)

pub type ReceiptKind = picture | pdf

// `parts` is how an accepted expense was paid, or how a waiting one would be if there's enough.
pub data ExpenseReport {
  version: Version,
  purchase: Purchase,
  receipt: ReceiptKind?,
  entered_by: Text,
  status: ShownStatus,
  filing: Filing,
  parts: List<Part>,
  actions: List<Action>,
  needs_another_officer: Bool,
}

// Replies keep the name that this field first had, which open pages expect.
pub ExpenseReport is Json { status as "standing" }

// `others` are the expenses that this user may see.
pub fn report(
  db: State,
  user: User,
  books: Ledger,
  others: [Found],
  found: Found,
) -> ExpenseReport {
  // The version that a decision sends back is the one whose figures were shown.
  claim result.version == Version { id: found.id, revision: found.expense.revision }
  claim result.purchase == found.expense.purchase
  claim if found.expense.status is :accepted(_) {
    any line in books.expenses { line.id == found.id and identical(line.parts, result.parts) }
  }

  closed = statement_rows.standing(db.statements)
  filing = statement_rows.filing(db.statements, closed, found.id, found.expense.purchase.paid_on)
  (status, parts): (ShownStatus, List<Part>) = match found.expense.status {
    :waiting => look_ahead(db, books, others, found, filing)
    :returned(reason) => (:returned(reason), [])
    :accepted(by) => (:accepted(account.name_of(db, by)), books.parts_of(found.id))
  }

  ExpenseReport {
    version: version_of(found),
    purchase: found.expense.purchase,
    receipt: found.expense.receipt.map(file => if file.is_picture() {
      ReceiptKind.picture
    } else {
      :pdf
    }),
    entered_by: account.name_of(db, found.entered_by),
    status,
    filing,
    parts,
    actions: access.actions(db, user, found),
    needs_another_officer: access.needs_another_officer(user, found),
  }
}

fn look_ahead(
  db: State,
  books: Ledger,
  others: [Found],
  found: Found,
  filing: Filing,
) -> (ShownStatus, List<Part>) {
  purchase = found.expense.purchase
  lookalike = others.first_where(other => looks_like(found, other))?.id
  shortfall = max(purchase.naira - db.naira_left(), 0)
  if shortfall > 0 {
    return (:waiting(Outlook { shortfall, costs_changed: 0, lookalike }), [])
  }

  afterward = books.adding(Spent { id: found.id, purchase, filing })
  costs_changed = books.count_costs_changed_in(afterward)
  (:waiting(Outlook { shortfall, costs_changed, lookalike }), afterward.parts_of(found.id))
}

// Two people may hand in the same receipt in different words, so this goes by its figures.
fn looks_like(found: Found, other: Found) -> Bool {
  (ours, theirs) = (found.expense.purchase, other.expense.purchase)
  other.id != found.id
    and other.expense.status is not :returned(_)
    and (theirs.paid_on, theirs.naira) == (ours.paid_on, ours.naira)
}
