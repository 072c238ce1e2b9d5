// The books, worked out from the remittances and the accepted expenses. No cost is ever saved, so a
// correction or a late receipt can't leave a stale one behind.
import time
import ../share/entries { Purchase, Transfer }
import ../share/money
import ../share/money { Amounts, Naira }
import ./costing
import ./costing { Draw, Fund }

pub data Sent { id: Text, transfer: Transfer }
pub data Spent { id: Text, purchase: Purchase }

// `number` is its place in the order that the money is spent, from 1.
pub data RemittanceLine {
  key id: Text,
  number: Int,
  transfer: Transfer,
  explained: Amounts,
  unexplained: Amounts,
}

// The part of an expense that one remittance paid for.
pub data Part {
  key remittance_id: Text,
  remittance_number: Int,
  sent_on: time.Date,
  rate: Naira,
  amounts: Amounts,
}

pub data ExpenseLine { key id: Text, purchase: Purchase, parts: List<Part> }

// Both lists are oldest first.
pub data Ledger { remittances: List<RemittanceLine>, expenses: List<ExpenseLine> }

// The rows may come in any order. Those of the same day go by their ids, in the order entered.
pub fn Ledger.new(take sent: List<Sent>, take spent: List<Spent>) -> Ledger {
  sent.sort_by(it => (it.transfer.sent_on, it.id[..]))
  spent.sort_by(it => (it.purchase.paid_on, it.id[..]))
  var ledger = Ledger {
    remittances: List.filled_by(sent.size, i => unspent(sent[i], number: i + 1)),
    expenses: spent.map(it => ExpenseLine { id: it.id, purchase: it.purchase, parts: [] }),
  }

  funds = sent.map(it => Fund { dollars: it.transfer.dollars, naira: it.transfer.naira })
  for draw in costing.draw_oldest_first(funds, spent.map(it => it.purchase.naira)) {
    ledger.post(draw)
  }

  ledger
}

fn unspent(sent: Sent, number: Int) -> RemittanceLine {
  Sent { id, transfer } = sent
  unexplained = Amounts { naira: transfer.naira, dollars: transfer.dollars }
  RemittanceLine { id, number, transfer, explained: Amounts {}, unexplained }
}

// Enters a draw on both sides, so that the remittances and the expenses always agree.
fn Ledger.post(edit self, draw: Draw) {
  amounts = Amounts { naira: draw.naira, dollars: draw.dollars }
  edit source = @remittances[draw.fund]
  source.explained = source.explained.plus(amounts)
  source.unexplained = source.unexplained.minus(amounts)
  @expenses[draw.expense].parts.push(Part {
    remittance_id: source.id,
    remittance_number: source.number,
    sent_on: source.transfer.sent_on,
    rate: money.rate(source.transfer.dollars, source.transfer.naira),
    amounts,
  })
}

pub fn ExpenseLine.cost(self) -> Amounts { money.total(@parts.map(part => part.amounts)) }

pub fn Ledger.parts_of(self, expense_id: Str) -> List<Part> {
  @expenses.first_where(line => line.id == expense_id)?.parts else panic("it's in the ledger")
}

// What one remittance put toward one expense.
pub data Payment { expense_id: Text, purchase: Purchase, amounts: Amounts }

pub fn Ledger.payments_from(self, remittance_id: Str) -> List<Payment> {
  @expenses.filter_map(expense => {
    part = try expense.parts.first_where(it => it.remittance_id == remittance_id)
    Payment { expense_id: expense.id, purchase: expense.purchase, amounts: part.amounts }
  })
}

// The books as they'd be with one more expense.
pub fn Ledger.adding(self, extra: Spent) -> Ledger {
  var spent = @expenses.map(line => Spent { id: line.id, purchase: line.purchase })
  spent.push(extra)
  Ledger(@remittances.map(line => Sent { id: line.id, transfer: line.transfer }), spent)
}

pub fn Ledger.count_costs_changed_in(self, other: Ledger) -> Int {
  new_costs = Map.of(other.expenses, line => (line.id, line.cost()))
  @expenses.count(line => new_costs.get(line.id) != line.cost())
}
