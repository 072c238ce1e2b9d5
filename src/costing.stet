// What each expense really cost in dollars. Expenses draw on the remittances oldest first, and each
// part is valued at the rate that its own remittance got.
part purse

import ../share/money { DollarAmount, Naira, NairaAmount, Usd }

// A remittance's two amounts.
pub data Fund { dollars: DollarAmount, naira: NairaAmount }

// The part of one expense that one fund paid for. Both are given by their positions.
pub data Draw { expense: Size, fund: Size, naira: Naira, dollars: Usd }

// Both lists are oldest first. If the funds run out, the rest of the expenses get no draws.
pub fn draw_oldest_first(funds: [Fund], expenses: [NairaAmount]) -> List<Draw> {
  // While there's enough money, the parts of each expense add up to exactly that expense.
  claim if expenses.sum(it => it.units) <= funds.sum(it => it.naira.units) {
    every e in 0..expenses.size { kobo_for(result, e) == expenses[e].units }
  }

  // A fund that's fully spent accounts for exactly its dollars.
  claim every f, fund in funds {
    if kobo_from(result, f) == fund.naira.units { cents_from(result, f) == fund.dollars.units }
  }

  // No fund pays out more naira than it brought, or is charged more dollars than were sent.
  claim every f, fund in funds {
    kobo_from(result, f) <= fund.naira.units and cents_from(result, f) <= fund.dollars.units
  }

  // A fund isn't touched until all the older ones are spent, and an earlier expense never gets
  // newer money than a later one.
  claim every draw in result {
    every older in 0..draw.fund { kobo_from(result, older) == funds[older].naira.units }
  }

  claim every a in result {
    every b in result {
      if a.expense < b.expense { a.fund <= b.fund }
    }
  }

  // Each part is within a cent of its exact cost, at its own fund's rate.
  claim every draw in result {
    draw.expense < expenses.size
      and draw.fund < funds.size
      and is_fair(funds[draw.fund], draw.naira, draw.dollars)
  }

  // Those errors don't pile up: all that a fund has paid is within half a cent of its exact cost.
  claim every f, fund in funds {
    is_nearest(fund, kobo_from(result, f), cents_from(result, f))
  }

  var purse = Purse { funds }
  for expense, amount in expenses {
    invariant purse.funds == funds and purse.paid == expense
    invariant every e in expense..expenses.size { kobo_for(purse.draws, e) == 0 }
    invariant purse.kobo_spent()
      == min(expenses[..expense].sum(it => it.units), funds.sum(it => it.naira.units))
    invariant if expenses[..expense].sum(it => it.units) <= funds.sum(it => it.naira.units) {
      every e in 0..expense { kobo_for(purse.draws, e) == expenses[e].units }
    }

    purse.pay(amount)
  }

  purse.draws
}

// ## What the claims mean

pub spec fn kobo_for(draws: [Draw], expense: Int) -> Int {
  draws.sum(draw => if draw.expense == expense { draw.naira.units } else { 0 })
}

pub spec fn kobo_from(draws: [Draw], fund: Int) -> Int {
  draws.sum(draw => if draw.fund == fund { draw.naira.units } else { 0 })
}

pub spec fn cents_from(draws: [Draw], fund: Int) -> Int {
  draws.sum(draw => if draw.fund == fund { draw.dollars.units } else { 0 })
}

// The exact cost is naira × fund.dollars ÷ fund.naira. This multiplies through by the divisor.
pub spec fn is_fair(fund: Fund, naira: Naira, dollars: Usd) -> Bool {
  error = dollars.units * fund.naira.units - naira.units * fund.dollars.units
  naira > 0 and dollars >= 0 and -fund.naira.units < error < fund.naira.units
}

pub spec fn is_nearest(fund: Fund, kobo: Int, cents: Int) -> Bool {
  error = cents * fund.naira.units - kobo * fund.dollars.units
  -fund.naira.units <= 2 * error <= fund.naira.units
}
