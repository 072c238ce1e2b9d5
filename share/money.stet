// Dollars and naira, and how they're written. They're different types, so they can't be mixed up.

pub type Usd = Decimal(2)
pub type Naira = Decimal(2)

// The upper limits are far beyond any town union's means. They keep totals from overflowing.
pub type DollarAmount = Usd
  where 0.01 <= it <= 10_000_000, "Enter an amount from $0.01 to $10,000,000."

pub type NairaAmount = Naira
  where 0.01 <= it <= 100_000_000_000, "Enter an amount from ₦0.01 to ₦100,000,000,000."

// What the committee says that it has in hand, which may be nothing.
pub type NairaHeld = Naira
  where 0 <= it <= 100_000_000_000, "Enter an amount from ₦0 to ₦100,000,000,000."

// Some naira, and what they cost in dollars.
pub data Amounts { naira: Naira = 0, dollars: Usd = 0 }

pub fn Amounts.plus(self, other: Amounts) -> Amounts {
  Amounts { naira: @naira + other.naira, dollars: @dollars + other.dollars }
}

pub fn Amounts.minus(self, other: Amounts) -> Amounts {
  Amounts { naira: @naira - other.naira, dollars: @dollars - other.dollars }
}

pub fn total(amounts: [Amounts]) -> Amounts {
  claim result.naira.units == amounts.sum(it => it.naira.units)
  claim result.dollars.units == amounts.sum(it => it.dollars.units)

  Amounts { naira: amounts.sum(it => it.naira), dollars: amounts.sum(it => it.dollars) }
}

// It's rounded down, so that nothing is called 100% explained while a kobo of it isn't.
pub fn percent(part: Naira, of: Naira) -> Int {
  if of <= 0 { 0 } else { Int(i128(part.units) * 100 / i128(of.units)) }
}

pub fn dollars(amount: Usd) -> Text { "${amount.text().with_commas()}" }

// Prices in Nigeria seldom have kobo, so those are only written if there are some.
pub fn naira(amount: Naira) -> Text {
  written = amount.text().with_commas()
  "₦{written.strip_suffix(".00") else written}"
}

// The naira that each dollar bought. It's rounded, so it's for showing, and never for costing.
pub fn rate(sent: DollarAmount, received: NairaAmount) -> Naira {
  received.mul_div(100, sent.units, :half_up) else panic("the limits keep a rate in range")
}

// A rate always has its kobo, so that a column of them lines up.
pub fn rate_text(per_dollar: Naira) -> Text { "₦{per_dollar.text().with_commas()}" }

expect dollars(1_234.50) == "$1,234.50" and dollars(0) == "$0.00"
expect naira(1_250_000) == "₦1,250,000" and naira(100.50) == "₦100.50" and naira(0) == "₦0"
expect rate_text(rate(3_000, 4_600_000)) == "₦1,533.33"
expect rate(0.01, 100_000_000_000) == 10_000_000_000_000
expect percent(999.99, of: 1_000) == 99 and percent(5, of: 5) == 100 and percent(0, of: 0) == 0
