// The first screen's figures.
import server/backend { User }
import ../share/entries { Category }
import ../share/money { Amounts }
import ./access
import ./books
import ./ledger { by_category, CategoryTotal, cents_in, ExpenseLine, RemittanceLine, Totals }
import ./state { State }
import ./statement_rows { Closed }

pub data Outlay { key id: Text, description: Text, category: Category, cost: Amounts }

pub data Overview {
  sent: Amounts,
  explained: Amounts,
  unexplained: Amounts,
  remittances: List<RemittanceLine>,  // Oldest first
  outlays: List<Outlay>,              // In drawing order
  categories: List<CategoryTotal>,    // Dearest first
  closed: Closed?,
}

export query get(user: User, db: State) -> Overview {
  claim succeeds and identical(result.remittances, books.ledger_for(db, user).remittances)

  // The totals are those of the saved rows, and the outlays account for all that's explained.
  claim if succeeds and db.is_valid() {
    result.sent.naira == db.naira_received and result.explained.naira == db.naira_accepted
  }

  claim succeeds
    and result.sent.dollars.units
      == db.remittances.entries().sum(row => row.1.transfer.dollars.units)
  claim succeeds
    and result.explained.dollars.units == result.outlays.sum(it => it.cost.dollars.units)
  claim succeeds
    and result.explained.dollars.units
      == books.ledger_for(db, user).expenses.sum(it => cents_in(it.parts))
  claim succeeds and result.explained.plus(result.unexplained) == result.sent

  ledger = books.ledger_for(db, user)
  Totals { sent, explained, unexplained } = ledger.totals()
  outlays = ledger.expenses.map(outlay)
  prove every line in ledger.expenses { outlay(line).cost.dollars.units == cents_in(line.parts) }
  Overview {
    sent,
    explained,
    unexplained,
    remittances: ledger.remittances,
    categories: by_category(ledger.expenses),
    outlays,
    closed: statement_rows.standing(db.statements).last(),
  }
}

fn outlay(line: ExpenseLine) -> Outlay {
  purchase = line.purchase
  Outlay {
    id: line.id,
    description: purchase.description,
    category: purchase.category,
    cost: line.cost(),
  }
}

// What's waiting on this user: expenses that they could accept, and their own that came back.
pub data Chores { to_accept: Int, to_put_right: Int }

export query chores(user: User, db: State) -> Chores {
  visible = access.expenses(db, user)
  Chores {
    to_accept: visible.count(it => access.actions(db, user, it).has(:accept)),
    to_put_right: visible.count(
      it => it.entered_by == user.id and it.expense.status is :returned(_)
    ),
  }
}
