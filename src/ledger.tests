import ./helpers { purchase, transfer }

fn costs(ledger: Ledger) -> List<Text> {
  ledger.expenses.map(line => "{line.id} {line.cost().dollars}")
}

test "money and expenses go by their dates, and not by when they were entered" {
  ledger = Ledger(
    [
      Sent { id: "a", transfer: transfer("2027-02-01", 100, 200_000) },
      Sent { id: "b", transfer: transfer("2027-01-04", 100, 100_000) },
    ],
    [
      Spent { id: "c", purchase: purchase("2027-02-10", 100_000, "Rods") },
      Spent { id: "d", purchase: purchase("2027-01-10", 100_000, "Sand") },
    ],
  )

  expect ledger.remittances.map(line => (line.number, line.id)) == [(1, "b"), (2, "a")]
  expect costs(ledger) == ["d 100.00", "c 50.00"]
}

test "those of the same day go in the order that they were entered" {
  ledger = Ledger(
    [
      Sent { id: "b", transfer: transfer("2027-01-04", 100, 200_000) },
      Sent { id: "a", transfer: transfer("2027-01-04", 100, 100_000) },
    ],
    [
      Spent { id: "d", purchase: purchase("2027-01-10", 100_000, "Rods") },
      Spent { id: "c", purchase: purchase("2027-01-10", 100_000, "Sand") },
    ],
  )

  expect costs(ledger) == ["c 100.00", "d 50.00"]
}

test "expenses draw statement by statement, then the open ones, and by date within each" {
  (first, later) = (Filing { statement: 2 }, Filing { statement: 10 })
  ledger = Ledger(
    [Sent { id: "r", transfer: transfer("2027-01-04", 100, 100_000) }],
    [
      Spent { id: "a", purchase: purchase("2027-01-02", 1_000, "Fuel") },
      Spent { id: "b", purchase: purchase("2027-01-01", 1_000, "Nails") },
      Spent { id: "c", purchase: purchase("2027-02-05", 1_000, "Masons"), filing: later },
      Spent { id: "d", purchase: purchase("2027-01-08", 1_000, "Sand"), filing: later },
      Spent { id: "e", purchase: purchase("2027-01-10", 1_000, "Cement"), filing: first },
    ],
  )

  expect ledger.expenses.map(line => line.id) == ["e", "d", "c", "b", "a"]
  with_rods = ledger.adding(Spent { id: "f", purchase: purchase("2027-01-01", 1_000, "Rods") })
  expect with_rods.expenses.map(line => line.id) == ["e", "d", "c", "b", "f", "a"]
}

type DayOfMonth = Int where 1 <= it <= 5
type Units = Int where 1 <= it <= 5_000

test "both sides of the books agree" (
  remittances: List<(DayOfMonth, Units, Units)>,
  expenses: List<(DayOfMonth, Units)>,
) {
  var sent = List<Sent>(), spent = List<Spent>(), kobo_left = 0
  for i, (day, cents, kobo) in remittances {
    sent.push(Sent {
      id: "r{i}",
      transfer: transfer("2027-01-0{day}", money.Usd.units(cents), Naira.units(kobo)),
    })

    kobo_left += kobo
  }

  for i, (day, kobo) in expenses {
    if kobo > kobo_left { continue }  // The treasurer couldn't have accepted it.
    spent.push(Spent {
      id: "e{i}",
      purchase: purchase("2027-01-0{day}", Naira.units(kobo), "Sand"),
    })

    kobo_left -= kobo
  }

  ledger = Ledger(sent, spent)
  parts = ledger.expenses.flat_map(line => line.parts)
  for line in ledger.expenses { expect line.cost().naira == line.purchase.naira }
  for line in ledger.remittances {
    own_parts = parts.filter(part => part.remittance_id == line.id)
    expect money.total(own_parts.map(part => part.amounts)) == line.explained
    expect line.explained.plus(line.unexplained)
      == Amounts { naira: line.transfer.naira, dollars: line.transfer.dollars }
    if line.unexplained.naira == 0 { expect line.unexplained.dollars == 0 }
  }

  expect ledger.remittances.sum(line => line.unexplained.naira).units == kobo_left
}
