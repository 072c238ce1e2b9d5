// The steps of `draw_oldest_first`, with the facts that its proof rests on.
part of costing

// The funds, part way through being spent. Those before `current` are used up, and `spent` has gone
// from that one. `paid` counts the expenses so far.
type Purse {
  funds: List<Fund>,
  draws: List<Draw> = [],
  current: Size = 0,
  spent: Naira = 0,
  paid: Size = 0,
}
  claim @current <= @funds.size and @spent >= 0
  claim if @current < @funds.size { @spent < @funds[@current].naira } else { @spent == 0 }
  claim every f in 0..@current {
    kobo_from(@draws, f) == @funds[f].naira.units
      and cents_from(@draws, f) == @funds[f].dollars.units
  }
  claim if @current < @funds.size {
    kobo_from(@draws, @current) == @spent.units
      and cents_from(@draws, @current) == worth(@funds[@current], @spent).units
  }
  claim every f in @current + 1..@funds.size {
    kobo_from(@draws, f) == 0 and cents_from(@draws, f) == 0
  }
  claim every draw in @draws {
    draw.expense <= @paid
      and draw.fund <= @current
      and draw.fund < @funds.size
      and is_fair(@funds[draw.fund], draw.naira, draw.dollars)
  }
  claim every a in @draws {
    every b in @draws {
      if a.expense < b.expense { a.fund <= b.fund }
    }
  }

spec fn Purse.kobo_spent(self) -> Int {
  @funds[..@current].sum(it => it.naira.units) + @spent.units
}

// Pays the next expense, from as many funds as that takes.
fn Purse.pay(edit self, amount: NairaAmount) {
  claim @funds == old @funds and @paid == old @paid + 1
  claim every draw in @draws { draw.expense < @paid }
  claim @kobo_spent() == min(old @kobo_spent() + amount.units, @funds.sum(it => it.naira.units))
  claim every e: Int {
    kobo_for(@draws, e)
      == kobo_for(old @draws, e)
        + if e == old @paid { @kobo_spent() - old @kobo_spent() } else { 0 }
  }

  var owed: Naira = amount
  while owed > 0 and @current < @funds.size {
    invariant @kobo_spent() == old @kobo_spent() + amount.units - owed.units

    naira = min(owed, @funds[@current].naira - @spent)
    @draw(naira)
    owed -= naira
  }

  @paid += 1
}

// Takes some of what's left in the current fund.
fn Purse.draw(edit self, naira: Naira) {
  require @current < @funds.size and 0 < naira <= @funds[@current].naira - @spent
  claim @funds == old @funds and @paid == old @paid
  claim @kobo_spent() == old @kobo_spent() + naira.units
  claim every e: Int {
    kobo_for(@draws, e) == kobo_for(old @draws, e) + if e == @paid { naira.units } else { 0 }
  }

  fund = @funds[@current]
  @draws.push(Draw { expense: @paid, fund: @current, naira, dollars: cost(fund, @spent, naira) })
  @spent += naira
  if @spent == fund.naira { (@current, @spent) = (@current + 1, 0) }
}

// What `naira` more costs, when `spent` has gone already. Rounding each part by itself would gain
// or lose cents. So this rounds the fund's running total, and the last part ends on its exact
// dollars.
pub fn cost(fund: Fund, spent: Naira, naira: Naira) -> Usd {
  require spent >= 0 and 0 < naira <= fund.naira - spent
  claim is_fair(fund, naira, result)

  worth(fund, spent + naira) - worth(fund, spent)
}

fn worth(fund: Fund, naira: Naira) -> Usd {
  require 0 <= naira <= fund.naira
  claim 0 <= result <= fund.dollars
  claim is_nearest(fund, naira.units, result.units)
  claim if naira == 0 { result == 0 }
  claim if naira == fund.naira { result == fund.dollars }

  fund.dollars.mul_div(naira.units, fund.naira.units, :half_up) else never
}
