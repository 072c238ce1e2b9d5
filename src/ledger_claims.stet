// What the ledger's claims mean. None of this runs.
part of ledger

pub spec fn sent_in(line: RemittanceLine) -> Sent { Sent { id: line.id, transfer: line.transfer } }

pub spec fn spent_in(line: ExpenseLine) -> Spent {
  Spent { id: line.id, purchase: line.purchase, filing: line.filing }
}

spec fn place_of_sent(line: RemittanceLine) -> (time.Date, Text) {
  (line.transfer.sent_on, line.id)
}

spec fn place_of_spent(line: ExpenseLine) -> (Int, time.Date, Text) {
  (line.filing.statement else Int.max_value(), line.purchase.paid_on, line.id)
}

pub spec fn kobo_sent(lines: [RemittanceLine]) -> Int { lines.sum(it => it.transfer.naira.units) }

pub spec fn cents_sent(lines: [RemittanceLine]) -> Int {
  lines.sum(it => it.transfer.dollars.units)
}

pub spec fn kobo_spent(lines: [ExpenseLine]) -> Int { lines.sum(it => it.purchase.naira.units) }
pub spec fn kobo_in(parts: [Part]) -> Int { parts.sum(it => it.amounts.naira.units) }
pub spec fn cents_in(parts: [Part]) -> Int { parts.sum(it => it.amounts.dollars.units) }

spec fn kobo_paid_by(number: Int, line: ExpenseLine) -> Int {
  line.parts.sum(it => if it.remittance_number == number { it.amounts.naira.units } else { 0 })
}

spec fn cents_paid_by(number: Int, line: ExpenseLine) -> Int {
  line.parts.sum(it => if it.remittance_number == number { it.amounts.dollars.units } else { 0 })
}

spec fn is_explained_by(line: RemittanceLine, expenses: [ExpenseLine]) -> Bool {
  line.explained.naira.units == expenses.sum(it => kobo_paid_by(line.number, it))
    and line.explained.dollars.units == expenses.sum(it => cents_paid_by(line.number, it))
}

spec fn totals_agree(remittances: [RemittanceLine], expenses: [ExpenseLine]) -> Bool {
  remittances.sum(it => it.explained.naira.units) == expenses.sum(it => kobo_in(it.parts))
    and remittances.sum(it => it.explained.dollars.units) == expenses.sum(it => cents_in(it.parts))
}

spec fn adds_up(line: RemittanceLine) -> Bool {
  line.explained.naira.units + line.unexplained.naira.units == line.transfer.naira.units
    and line.explained.dollars.units + line.unexplained.dollars.units == line.transfer.dollars.units
}

pub spec fn is_balanced(line: RemittanceLine) -> Bool {
  adds_up(line)
    and line.unexplained.naira >= 0
    and line.unexplained.dollars >= 0
    and if line.unexplained.naira == 0 { line.unexplained.dollars == 0 }
}

spec fn is_explained_at_its_rate(line: RemittanceLine) -> Bool {
  fund = Fund { dollars: line.transfer.dollars, naira: line.transfer.naira }
  costing.is_nearest(fund, line.explained.naira.units, line.explained.dollars.units)
}

spec fn is_fair_part(part: Part, remittances: [RemittanceLine]) -> Bool {
  source = remittances.get(part.remittance_number - 1) else return false
  fund = Fund { dollars: source.transfer.dollars, naira: source.transfer.naira }
  is_labeled(part, sent_in(source))
    and costing.is_fair(fund, part.amounts.naira, part.amounts.dollars)
}

spec fn is_labeled(part: Part, source: Sent) -> Bool {
  part.remittance_id == source.id
    and part.sent_on == source.transfer.sent_on
    and part.rate == money.rate(source.transfer.dollars, source.transfer.naira)
}

// ## For the proof of `Ledger.new`

// The lines are the rows, with these draws entered on both sides.
spec fn has_posted(
  remittances: [RemittanceLine],
  expenses: [ExpenseLine],
  sent: [Sent],
  spent: [Spent],
  draws: [Draw],
) -> Bool {
  remittances.size == sent.size
    and expenses.size == spent.size
    and totals_agree(remittances, expenses)
    and every f, line in remittances {
      identical(sent_in(line), sent[f])
        and line.number == f + 1
        and adds_up(line)
        and line.explained.naira.units == costing.kobo_from(draws, f)
        and line.explained.dollars.units == costing.cents_from(draws, f)
        and is_explained_by(line, expenses)
    }
    and every e, line in expenses {
      identical(spent_in(line), spent[e])
        and kobo_in(line.parts) == costing.kobo_for(draws, e)
        and every part in line.parts {
          1 <= part.remittance_number <= sent.size
            and is_labeled(part, sent[part.remittance_number - 1])
            and any draw in draws { draw.expense == e and is_part_for(part, draw) }
        }
    }
}

spec fn is_part_for(part: Part, draw: Draw) -> Bool {
  part.remittance_number == draw.fund + 1
    and part.amounts.naira == draw.naira
    and part.amounts.dollars == draw.dollars
}
