// The books, worked out from the remittances and the accepted expenses each time that they're read,
// so a correction or a late receipt can't leave a stale cost behind. A statement saves the costs
// that it closed with, but the ledger never reads those, and has to come to the same ones.
part ledger_claims

import time
import ../share/entries { Category, Purchase, Transfer }
import ../share/money
import ../share/money { Amounts, Naira }
import ./costing
import ./costing { Draw, Fund }

// `statement` is the number of the standing statement that has an expense, or none while it's open.
// It's late if it's dated on a closed day, and isn't in that day's statement.
pub data Filing { statement: Int? = none, is_late: Bool = false }

pub data Sent { id: Text, transfer: Transfer }
pub data Spent { id: Text, purchase: Purchase, filing: Filing = Filing {} }

// `number` is its place in the order that the money is spent, from 1.
pub data RemittanceLine {
  key id: Text,
  number: Int,
  transfer: Transfer,
  explained: Amounts,
  unexplained: Amounts,
}

// The part of an expense that one remittance paid for.
pub data Part {
  key remittance_id: Text,
  remittance_number: Int,
  sent_on: time.Date,
  rate: Naira,
  amounts: Amounts,
}

pub data ExpenseLine { key id: Text, purchase: Purchase, filing: Filing, parts: List<Part> }

// No code can make a Ledger that breaks these claims. ledger_claims.stet has the words that they
// use.
pub type Ledger {
  pub readonly remittances: List<RemittanceLine>,
  pub readonly expenses: List<ExpenseLine>,
}
  // Both lists go by date, and those of the same day by their ids, which is the order entered.
  // But the expenses first go statement by statement, with the open ones last.
  claim every j, later in @remittances {
    later.number == j + 1
      and every i in 0..j { place_of_sent(@remittances[i]) <= place_of_sent(later) }
  }
  claim every j, later in @expenses {
    every i in 0..j { place_of_spent(@expenses[i]) <= place_of_spent(later) }
  }
  // What a remittance has explained is the sum of the parts that it paid for.
  claim every line in @remittances { is_explained_by(line, @expenses) }
  claim totals_agree(@remittances, @expenses)
  // The rest is unexplained. That's never negative, and has no dollars once it has no naira.
  claim every line in @remittances { is_balanced(line) }
  // The dollars of both are to the nearest cent, however many parts there are.
  claim every line in @remittances { is_explained_at_its_rate(line) }
  // Each part names a remittance, and is within a cent of its cost at that one's rate.
  claim every line in @expenses {
    every part in line.parts { is_fair_part(part, @remittances) }
  }
  // While there's enough money, the parts of each expense add up to exactly that expense.
  claim if kobo_spent(@expenses) <= kobo_sent(@remittances) {
    every line in @expenses { kobo_in(line.parts) == line.purchase.naira.units }
  }
  // No remittance is touched until the older ones are spent, and an earlier expense never gets
  // newer money than a later one.
  claim every line in @expenses {
    every part in line.parts {
      every older in @remittances {
        if older.number < part.remittance_number { older.unexplained.naira == 0 }
      }
    }
  }
  claim every j, later in @expenses {
    every i in 0..j {
      every a in @expenses[i].parts {
        every b in later.parts { a.remittance_number <= b.remittance_number }
      }
    }
  }

// The rows may come in any order.
pub fn Ledger.new(take sent: List<Sent>, take spent: List<Spent>) -> Ledger {
  // Each row has one line, and no line is made up.
  claim is_permutation(result.remittances.map(sent_in), old sent)
  claim is_permutation(result.expenses.map(spent_in), old spent)
  claim every line in result.remittances { (old sent).has(sent_in(line)) }
  claim every line in result.expenses { (old spent).has(spent_in(line)) }
  claim kobo_sent(result.remittances) == (old sent).sum(it => it.transfer.naira.units)
  claim cents_sent(result.remittances) == (old sent).sum(it => it.transfer.dollars.units)
  claim kobo_spent(result.expenses) == (old spent).sum(it => it.purchase.naira.units)

  sent.sort_by(it => (it.transfer.sent_on, it.id[..]))
  spent.sort_by(it => (it.filing.statement else Int.max_value(), it.purchase.paid_on, it.id[..]))
  funds = sent.map(it => fund_of(it.transfer))
  draws = costing.draw_oldest_first(funds, spent.map(it => it.purchase.naira))
  (remittances, expenses) = post_all(sent, spent, draws)
  prove identical(remittances.map(sent_in), sent) and identical(expenses.map(spent_in), spent)
  prove kobo_sent(remittances) == funds.sum(it => it.naira.units)
  prove cents_sent(remittances) == sent.sum(it => it.transfer.dollars.units)
  prove kobo_spent(expenses) == spent.map(it => it.purchase.naira).sum(it => it.units)
  Ledger { remittances, expenses }
}

fn fund_of(transfer: Transfer) -> Fund { Fund { dollars: transfer.dollars, naira: transfer.naira } }

fn post_all(
  sent: [Sent],
  spent: [Spent],
  draws: [Draw],
) -> (List<RemittanceLine>, List<ExpenseLine>) {
  proved require every draw in draws { draw.fund < sent.size and draw.expense < spent.size }
  claim has_posted(result.0, result.1, sent, spent, draws)

  var remittances = List.filled_by(sent.size, i => unspent(sent[i], number: i + 1))
  var expenses =
    spent.map(it => ExpenseLine { id: it.id, purchase: it.purchase, filing: it.filing, parts: [] })
  for at, draw in draws {
    invariant has_posted(remittances, expenses, sent, spent, draws[..at])

    post(edit remittances[draw.fund], edit expenses[draw.expense], draw)
  }

  (remittances, expenses)
}

fn unspent(sent: Sent, number: Int) -> RemittanceLine {
  Sent { id, transfer } = sent
  RemittanceLine { id, number, transfer, explained: Amounts {}, unexplained: transfer.amounts() }
}

// Enters a draw on both sides, so that the remittances and the expenses always agree.
fn post(edit source: RemittanceLine, edit expense: ExpenseLine, draw: Draw) {
  amounts = Amounts { naira: draw.naira, dollars: draw.dollars }
  source.explained = source.explained.plus(amounts)
  source.unexplained = source.unexplained.minus(amounts)
  expense.parts.push(Part {
    remittance_id: source.id,
    remittance_number: source.number,
    sent_on: source.transfer.sent_on,
    rate: source.transfer.rate(),
    amounts,
  })
}

pub fn ExpenseLine.cost(self) -> Amounts {
  claim result.naira.units == kobo_in(@parts) and result.dollars.units == cents_in(@parts)

  money.total(@parts.map(part => part.amounts))
}

pub data CategoryTotal { key category: Category, cost: Amounts }

// Dearest first.
pub fn by_category(lines: [ExpenseLine]) -> List<CategoryTotal> {
  var totals = Category.all.map(category => CategoryTotal { category, cost: Amounts {} })
  for line in lines {
    edit total = totals[Int(line.purchase.category)]
    total.cost = total.cost.plus(line.cost())
  }

  totals.filter(it => it.cost.naira > 0).sorted_by(it => -it.cost.dollars.units)
}

pub data Totals { sent: Amounts, explained: Amounts, unexplained: Amounts }

pub fn Ledger.totals(self) -> Totals {
  claim result.sent.naira.units == kobo_sent(@remittances)
  claim result.sent.dollars.units == cents_sent(@remittances)
  claim result.explained.naira.units == @expenses.sum(it => kobo_in(it.parts))
  claim result.explained.dollars.units == @expenses.sum(it => cents_in(it.parts))
  claim result.explained.plus(result.unexplained) == result.sent

  explained = money.total(@remittances.map(line => line.explained))
  unexplained = money.total(@remittances.map(line => line.unexplained))
  prove explained.naira.units == @remittances.sum(it => it.explained.naira.units)
  prove explained.dollars.units == @remittances.sum(it => it.explained.dollars.units)
  prove unexplained.naira.units == @remittances.sum(it => it.unexplained.naira.units)
  prove unexplained.dollars.units == @remittances.sum(it => it.unexplained.dollars.units)
  Totals { sent: explained.plus(unexplained), explained, unexplained }
}

pub fn Ledger.parts_of(self, expense_id: Str) -> List<Part> {
  claim any line in @expenses { line.id == expense_id and identical(line.parts, result) }

  @expenses.first_where(line => line.id == expense_id)?.parts else panic("it's in the ledger")
}

// What one remittance put toward one expense.
pub data Payment { expense_id: Text, purchase: Purchase, is_late: Bool, amounts: Amounts }

pub fn Ledger.payments_from(self, number: Int) -> List<Payment> {
  claim result.sum(it => it.amounts.naira.units) == @expenses.sum(it => kobo_paid_by(number, it))
  claim result.sum(it => it.amounts.dollars.units) == @expenses.sum(it => cents_paid_by(number, it))

  var payments = List<Payment>()
  for expense in @expenses {
    for part in expense.parts {
      if part.remittance_number != number { continue }
      payments.push(Payment {
        expense_id: expense.id,
        purchase: expense.purchase,
        is_late: expense.filing.is_late,
        amounts: part.amounts,
      })
    }
  }

  payments
}

// The books as they'd be with one more expense.
pub fn Ledger.adding(self, extra: Spent) -> Ledger {
  var spent = @expenses.map(as_spent)
  spent.push(extra)
  Ledger(@remittances.map(as_sent), spent)
}

// The books without anything that's dated after the day.
pub fn Ledger.through(self, day: time.Date) -> Ledger {
  Ledger(
    @remittances.map(as_sent).filter(it => it.transfer.sent_on <= day),
    @expenses.map(as_spent).filter(it => it.purchase.paid_on <= day),
  )
}

fn as_sent(line: RemittanceLine) -> Sent { Sent { id: line.id, transfer: line.transfer } }

fn as_spent(line: ExpenseLine) -> Spent {
  Spent { id: line.id, purchase: line.purchase, filing: line.filing }
}

// What one more expense would cost, after all the others. It may be more than a real one could be.
pub fn Ledger.cost_of_next(self, naira: Naira) -> Amounts {
  var paid = Amounts {}
  for line in @remittances {
    drawn = min(naira - paid.naira, line.unexplained.naira)
    if drawn <= 0 { continue }
    dollars = costing.cost(fund_of(line.transfer), line.explained.naira, drawn)
    paid = paid.plus(Amounts { naira: drawn, dollars })
  }

  paid
}

pub fn Ledger.count_costs_changed_in(self, other: Ledger) -> Int {
  new_costs = Map.of(other.expenses, line => (line.id, line.cost()))
  @expenses.count(line => new_costs.get(line.id) != line.cost())
}
