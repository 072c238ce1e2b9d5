// What a statement says, and how that's worked out from the ledger. These figures are saved when
// the books are closed, so that they can be read as they were, whatever happens afterward.
import time
import ../share/entries { Purchase, Transfer }
import ../share/money
import ../share/money { Amounts, Naira, NairaHeld }
import ./ledger
import ./ledger { CategoryTotal, ExpenseLine, Ledger, RemittanceLine }

// The first statement has no beginning.
pub data Period { from: time.Date?, through: time.Date }

pub data ClosedRemittance { key id: Text, number: Int, transfer: Transfer, rate: Naira }
pub data ClosedExpense { key id: Text, purchase: Purchase, cost: Amounts, is_late: Bool }

// What's left of a remittance.
pub data Remainder { key id: Text, number: Int, sent_on: time.Date, left: Amounts }

// How the naira that the committee held compares with what's carried forward.
pub type Finding = all_accounted_for | not_accounted_for(Amounts) | surplus(Naira)
pub data Count { held: Naira, finding: Finding }

pub data Figures {
  period: Period,
  brought_forward: Amounts,
  sent: Amounts,
  spent: Amounts,
  carried_forward: Amounts,
  remittances: List<ClosedRemittance>,  // Oldest first
  categories: List<CategoryTotal>,      // Dearest first
  expenses: List<ClosedExpense>,        // In drawing order
  remainders: List<Remainder>,          // Oldest first
  count: Count?,
}

// `previous` is the latest statement that stands. The remittances through the day have to cover the
// spending through it.
pub fn draw_up(books: Ledger, previous: Figures?, through: time.Date, held: NairaHeld?) -> Figures {
  claim result.period.through == through
  claim result.brought_forward == (previous?.carried_forward else Amounts {})
  claim result.carried_forward == result.brought_forward.plus(result.sent).minus(result.spent)

  // Each of its expenses was open, and is given the cost that it already had.
  claim every closed in result.expenses {
    any line in books.expenses {
      line.filing.statement is none
        and (closed.id, closed.purchase) == (line.id, line.purchase)
        and closed.cost.dollars.units == ledger.cents_in(line.parts)
    }
  }

  from = previous.map(it => it.period.through.plus_days(1) else panic("a closed day has passed"))
  remittances = books.remittances
    .filter(
      line => line.transfer.sent_on <= through
        and not (from is some(first) and line.transfer.sent_on < first)
    )
    .map(closed_remittance)
  lines = books.expenses.filter(
    line => line.filing.statement is none and line.purchase.paid_on <= through
  )
  expenses = lines.map(closed_expense)

  brought_forward = previous?.carried_forward else Amounts {}
  sent = money.total(remittances.map(it => it.transfer.amounts()))
  spent = money.total(expenses.map(it => it.cost))
  carried_forward = brought_forward.plus(sent).minus(spent)

  that_day = books.through(through)
  Figures {
    period: Period { from, through },
    brought_forward,
    sent,
    spent,
    carried_forward,
    remittances,
    categories: ledger.by_category(lines),
    expenses,
    remainders: that_day.remittances.filter(line => line.unexplained.naira > 0).map(remainder),
    count: held.map(naira => Count {
      held: naira,
      finding: finding(that_day, carried_forward.naira, naira),
    }),
  }
}

fn closed_remittance(line: RemittanceLine) -> ClosedRemittance {
  RemittanceLine { id, number, transfer, .. } = line
  ClosedRemittance { id, number, transfer, rate: transfer.rate() }
}

fn closed_expense(line: ExpenseLine) -> ClosedExpense {
  ClosedExpense {
    id: line.id,
    purchase: line.purchase,
    cost: line.cost(),
    is_late: line.filing.is_late,
  }
}

fn remainder(line: RemittanceLine) -> Remainder {
  Remainder {
    id: line.id,
    number: line.number,
    sent_on: line.transfer.sent_on,
    left: line.unexplained,
  }
}

fn finding(that_day: Ledger, carried: Naira, held: Naira) -> Finding {
  if held < carried {
    :not_accounted_for(that_day.cost_of_next(carried - held))
  } else if held > carried {
    :surplus(held - carried)
  } else {
    :all_accounted_for
  }
}
