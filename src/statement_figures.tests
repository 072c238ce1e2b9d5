import ./helpers { day, purchase, transfer }
import ./ledger { Filing, Sent, Spent }

fn books_with(spent: [Spent]) -> Ledger {
  Ledger(
    [
      Sent { id: "r1", transfer: transfer("2026-01-04", 1_000, 1_500_000) },
      Sent { id: "r2", transfer: transfer("2026-02-01", 2_000, 3_200_000) },
      Sent { id: "r3", transfer: transfer("2026-02-20", 500, 700_000) },
    ],
    spent + [
      Spent { id: "masons", purchase: purchase("2026-02-05", 900_000, "Masons", category: :labor) },
      Spent {
        id: "haulage",
        purchase: purchase("2026-02-10", 240_000, "Haulage", category: :transport),
      },
    ],
  )
}

fn cement(filing: Filing) -> Spent {
  Spent { id: "cement", purchase: purchase("2026-01-10", 1_000_000, "Cement"), filing }
}

fn january() -> Figures {
  draw_up(books_with([cement(Filing {})]), none, day("2026-01-31"), 350_000)
}

fn february(held: NairaHeld?) -> Figures {
  sand = Spent {
    id: "sand",
    purchase: purchase("2026-01-08", 600_000, "Sand"),
    filing: Filing { is_late: true },
  }

  draw_up(books_with([cement(Filing { statement: 1 }), sand]), january(), day("2026-02-28"), held)
}

pub fn both(amounts: Amounts) -> Text {
  "{money.dollars(amounts.dollars)} {money.naira(amounts.naira)}"
}

// What's brought forward, sent, spent and carried forward.
pub fn totals_of(figures: Figures) -> List<Text> {
  [figures.brought_forward, figures.sent, figures.spent, figures.carried_forward].map(both)
}

test "a statement leaves out all that's dated after its day, even what drew on its money" {
  figures = january()
  expect figures.period == Period { from: none, through: day("2026-01-31") }
  expect totals_of(figures)
    == ["$0.00 ₦0", "$1,000.00 ₦1,500,000", "$666.67 ₦1,000,000", "$333.33 ₦500,000"]
  expect figures.remittances.map(it => (it.number, it.rate)) == [(1, 1_500)]
  expect figures.remainders.map(it => (it.number, both(it.left))) == [(1, "$333.33 ₦500,000")]
  expect figures.count?.finding == :not_accounted_for(Amounts { naira: 150_000, dollars: 100 })
}

test "the next statement goes on from it, and has the late expense" {
  figures = february(none)
  expect figures.period == Period { from: day("2026-02-01"), through: day("2026-02-28") }
  expect totals_of(figures)
    == ["$333.33 ₦500,000", "$2,500.00 ₦3,900,000", "$1,108.33 ₦1,740,000", "$1,725.00 ₦2,660,000"]
  expect figures.remittances.map(it => (it.number, it.rate)) == [(2, 1_600), (3, 1_400)]
  expect figures.expenses.map(it => (it.id, it.cost.dollars, it.is_late))
    == [("sand", 395.83, true), ("masons", 562.50, false), ("haulage", 150, false)]
  expect figures.categories.map(it => (it.category, it.cost.dollars))
    == [(:labor, 562.50), (:materials, 395.83), (:transport, 150)]
  expect figures.remainders.map(it => (it.number, it.left.dollars)) == [(2, 1_225), (3, 500)]
  expect figures.count is none
}

test "a count is set against what's carried forward, and changes no other figure" {
  (held, expected): (NairaHeld, Finding) = each(
    (560_000, :not_accounted_for(Amounts { naira: 2_100_000, dollars: 1_325 })),
    (0, :not_accounted_for(Amounts { naira: 2_660_000, dollars: 1_725 })),
    (2_659_999.99, :not_accounted_for(Amounts { naira: 0.01, dollars: 0 })),
    (2_660_000, :all_accounted_for),
    (2_700_000, :surplus(40_000)),
  )
  expect february(held) == Figures { ..february(none), count: Count { held, finding: expected } }
}

test "more can be unaccounted for than any one expense may be" {
  largest = transfer("2026-01-04", 10_000_000, 100_000_000_000)
  books = Ledger(["a", "b", "c"].map(id => Sent { id, transfer: largest }), [])
  expect draw_up(books, none, day("2026-01-04"), 0).count?.finding
    == :not_accounted_for(Amounts { naira: 300_000_000_000, dollars: 30_000_000 })
}

test "empty books have an empty statement" {
  figures = draw_up(Ledger([], []), none, day("2026-01-31"), 0)
  expect totals_of(figures).all(it => it == "$0.00 ₦0")
  expect figures.count?.finding == :all_accounted_for
}
