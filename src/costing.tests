test "an expense that spans two remittances is split, each part at its own rate" {
  funds = [Fund { dollars: 1_000, naira: 1_500_000 }, Fund { dollars: 2_000, naira: 3_200_000 }]
  expect draw_oldest_first(funds, [1_200_000, 700_000]) == [
    Draw { expense: 0, fund: 0, naira: 1_200_000, dollars: 800 },
    Draw { expense: 1, fund: 0, naira: 300_000, dollars: 200 },
    Draw { expense: 1, fund: 1, naira: 400_000, dollars: 250 },
  ]
}

test "three equal expenses account for the odd cent" {
  draws = draw_oldest_first([Fund { dollars: 100, naira: 150_000 }], [50_000, 50_000, 50_000])
  expect draws.map(draw => draw.dollars) == [33.33, 33.34, 33.33]
}

test "an expense that ends with a remittance leaves the next one untouched" {
  funds = [Fund { dollars: 1, naira: 1_500 }, Fund { dollars: 1, naira: 1_600 }]
  expect draw_oldest_first(funds, [1_500]).map(draw => draw.fund) == [0]
  expect draw_oldest_first(funds, [1_500, 0.01]).map(draw => draw.fund) == [0, 1]
}

test "the largest amounts don't overflow" {
  funds = [Fund { dollars: 10_000_000, naira: 100_000_000_000 }]
  draws = draw_oldest_first(funds, [99_999_999_999.99, 0.01])
  expect draws.map(draw => draw.dollars) == [10_000_000, 0]
}

test "nothing is drawn without both money and expenses" {
  expect draw_oldest_first([], [5]).is_empty()
  expect draw_oldest_first([Fund { dollars: 1, naira: 1_500 }], []).is_empty()
}

type Few = Int where 1 <= it <= 40

// The model lays every kobo out in a row, marked with its fund, and hands them out one at a time.
test "it agrees with counting out the kobo" (sent: List<(Few, Few)>, spent: List<Few>) {
  funds = sent.map(((cents, kobo)) => Fund { dollars: Usd.units(cents), naira: Naira.units(kobo) })
  var row = List<Int>(), expected = Map<(Int, Int), Int>(), next = 0
  for fund, (_, kobo) in sent { row.grow_by(kobo, fund) }
  for expense, kobo in spent {
    for _ in 0..kobo {
      if row.get(next) is some(fund) { expected.get_or_insert((expense, fund), 0) += 1 }
      next += 1
    }
  }

  draws = draw_oldest_first(funds, spent.map(kobo => NairaAmount(Naira.units(kobo))))
  expect draws.map(it => (Int(it.expense), Int(it.fund), it.naira.units))
    == expected.map((key, kobo) => (key.0, key.1, kobo))
}
