import calls { Edit, Seen }
import server/scenarios { TestClient, anonymous, kill, start, wait }
import ../share/entries { Transfer }
import ./account { signed_in }
import ./closing
import ./expenses
import ./helpers {
  accept, ada_the_treasurer, day, events, hand_in, name_project, ngozi_the_member,
  obi_of_the_committee, purchase, race, seen_by, take_back, transfer,
}
import ./ledger { Sent }
import ./main { play }
import ./overview
import ./remittances
import ./review
import ./statement_figures { both, totals_of }
import ./statements

pub data Meeting {
  ada: TestClient,
  obi: TestClient,
  ngozi: TestClient,
  admin: TestClient,
  no_1: Text,
  no_2: Text,
  cement: Text,
  masons: Text,
  sand: Text,
}

// Three remittances and three accepted expenses, with nothing closed. The sand is waiting.
pub fn before_the_meeting() -> Meeting {
  (ada, obi) = (ada_the_treasurer(), obi_of_the_committee())
  no_1 = ada.send(Server.remittances.record(transfer("2026-01-04", 1_000, 1_500_000)))
  no_2 = ada.send(Server.remittances.record(transfer("2026-02-01", 2_000, 3_200_000)))
  _ = ada.send(Server.remittances.record(transfer("2026-02-20", 500, 700_000)))
  cement = hand_in(obi, purchase("2026-01-10", 1_000_000, "Cement"))
  masons = hand_in(obi, purchase("2026-02-05", 900_000, "Masons", "Eze's crew", :labor))
  haulage = hand_in(obi, purchase("2026-02-10", 240_000, "Haulage", "Musa", :transport))
  for id in [copy cement, copy masons, haulage] { accept(ada, id) }
  sand = hand_in(obi, purchase("2026-01-08", 600_000, "Sand"))
  (ngozi, admin) = (ngozi_the_member(), signed_in("admin"))
  Meeting { ada, obi, ngozi, admin, no_1, no_2, cement, masons, sand }
}

pub fn previewed(officer: TestClient, through: Str, held: NairaHeld? = none) -> Seen<Proposal> {
  Seen.of(officer.send(Server.closing.preview(day(through), held)).proposal)
}

pub fn close_through(officer: TestClient, through: Str, held: NairaHeld? = none) -> Statement {
  number = officer.send(Server.closing.close(previewed(officer, through, held)))
  officer.send(Server.statements.get(number))
}

// For a closing that has no preview, since that would be refused too.
pub fn unpreviewed(through: Str) -> Seen<Proposal> {
  Seen.of(Proposal { through: day(through), held: none, fingerprint: "" })
}

fn cost_text(description: Str, cost: money.Amounts, is_late: Bool) -> Text {
  "{description} {money.dollars(cost.dollars)}{if is_late { " late" } else { "" }}"
}

fn costs(reader: TestClient) -> List<Text> {
  reader.send(Server.books.spending())
    .map(it => cost_text(it.purchase.description, it.cost(), it.filing.is_late))
}

fn costs_in(statement: Statement) -> List<Text> {
  statement.figures.expenses.map(it => cost_text(it.purchase.description, it.cost, it.is_late))
}

test "closing January makes statement 1 and one line, and changes no cost" with scenarios {
  play(() => {
    Meeting { ada, ngozi, .. } = before_the_meeting()
    (old_events, old_costs) = (events(ngozi), costs(ngozi))
    shown = ada.send(Server.closing.preview(day("2026-01-31"), 350_000))
    expect shown.waiting == Waiting { count: 1, naira: 600_000 }
    expect ada.send(Server.closing.close(Seen.of(shown.proposal))) == 1

    first = ngozi.send(Server.statements.get(1))
    expect (first.heading, first.figures, first.closed.name)
      == (shown.heading, shown.figures, "Ada")
    expect totals_of(first.figures)
      == ["$0.00 ₦0", "$1,000.00 ₦1,500,000", "$666.67 ₦1,000,000", "$333.33 ₦500,000"]
    expect first.figures.count?.finding is some(:not_accounted_for(it))
      and both(it) == "$100.00 ₦150,000"
    expect costs_in(first) == ["Cement $666.67"]
    expect events(ngozi) == old_events + [("Ada", :closed(1, day("2026-01-31")))]
    expect costs(ngozi) == old_costs and old_costs.has("Masons $583.33")
    expect ngozi.send(Server.overview.get()).unexplained.dollars == 2_100
    expect anonymous().send(Server.statements.get(1)) fails e and e.kind is :signed_out
    expect anonymous().send(Server.statements.list()) fails e and e.kind is :signed_out
  })
}

test "a preview only counts the waiting expenses through its day" with scenarios {
  play(() => {
    Meeting { ada, obi, .. } = before_the_meeting()
    _ = hand_in(obi, purchase("2026-01-31", 5_000, "Nails"))
    _ = hand_in(obi, purchase("2026-02-01", 70_000, "Rods"))
    fuel = hand_in(obi, purchase("2026-01-09", 80_000, "Fuel"))
    ada.send(Server.review.send_back(seen_by(ada, fuel), "Whose car?"))
    expect ada.send(Server.closing.preview(day("2026-01-31"), none)).waiting
      == Waiting { count: 2, naira: 605_000 }
  })
}

test "a late expense draws after the closed ones, and leaves their statement as it was"
    with scenarios {
  play(() => {
    Meeting { ada, ngozi, sand, .. } = before_the_meeting()
    first = close_through(ada, "2026-01-31", 350_000)
    forecast = ada.send(Server.books.expense(sand))
    expect forecast.status is :waiting(outlook) and outlook.costs_changed == 1
    expect forecast.parts.map(it => (it.remittance_number, both(it.amounts)))
      == [(1, "$333.33 ₦500,000"), (2, "$62.50 ₦100,000")]

    accept(ada, sand)
    accepted = ngozi.send(Server.books.expense(sand))
    expect (accepted.parts, accepted.purchase.paid_on) == (forecast.parts, day("2026-01-08"))
    expect ngozi.get("/books.csv").body.lines()[1..5] == [
      "1,2026-01-04,2026-01-10,Cement,Okafor & Sons,Materials,1000000.00,666.67",
      "1,2026-01-04,2026-01-08,Sand,Okafor & Sons,Materials,500000.00,333.33",
      "2,2026-02-01,2026-01-08,Sand,Okafor & Sons,Materials,100000.00,62.50",
      "2,2026-02-01,2026-02-05,Masons,Eze's crew,Labor,900000.00,562.50",
    ]

    name_project(ada, "Town hall")
    kill()
    start([])
    expect ngozi.send(Server.statements.get(1)) == first
    expect costs(ngozi)
      == ["Cement $666.67", "Sand $395.83 late", "Masons $562.50", "Haulage $150.00"]
  })
}

test "each statement brings forward what the last carried forward, even an empty one"
    with scenarios {
  play(() => {
    Meeting { ada, ngozi, sand, .. } = before_the_meeting()
    _ = close_through(ada, "2026-01-31", 350_000)
    accept(ada, sand)
    second = close_through(ada, "2026-02-28", 560_000)
    expect second.figures.period.from == day("2026-02-01")
    expect totals_of(second.figures) == [
      "$333.33 ₦500,000",
      "$2,500.00 ₦3,900,000",
      "$1,108.33 ₦1,740,000",
      "$1,725.00 ₦2,660,000",
    ]
    expect costs_in(second) == ["Sand $395.83 late", "Masons $562.50", "Haulage $150.00"]

    third = close_through(ada, "2026-03-31")
    expect totals_of(third.figures)
      == ["$1,725.00 ₦2,660,000", "$0.00 ₦0", "$0.00 ₦0", "$1,725.00 ₦2,660,000"]
    expect third.figures.count is none and third.figures.remainders == second.figures.remainders
    expect costs(ngozi)[1..] == costs_in(second)
    expect ngozi.send(Server.statements.list()).map(it => it.number) == [3, 2, 1]
  })
}

test "the books can't be closed through a day whose spending the money hadn't covered"
    with scenarios {
  play(() => {
    Meeting { ada, sand, .. } = before_the_meeting()
    accept(ada, sand)
    expect close_through(ada, "2026-01-31") fails e and e.message.contains("₦100,000 short")
    first = close_through(ada, "2026-02-01")
    expect totals_of(first.figures)
      == ["$0.00 ₦0", "$3,000.00 ₦4,700,000", "$1,062.50 ₦1,600,000", "$1,937.50 ₦3,100,000"]
    expect (first.heading.number, costs_in(first)) == (1, ["Sand $400.00", "Cement $662.50"])
  })
}

test "a closing that isn't allowed is refused with its reason, and adds no line" with scenarios {
  play(() => {
    Meeting { ada, obi, ngozi, .. } = before_the_meeting()
    _ = close_through(ada, "2026-01-31", 350_000)
    old_events = events(ada)
    attempts: List<(TestClient, Text, Text)> = [
      (ada, "2026-01-31", "That day is closed, in statement 1."),
      (ada, "2026-01-30", "That day is closed, in statement 1."),
      (ada, "2027-03-01", "Choose a day that's over in Nigeria."),
      (ada, "9999-12-31", "Choose a day that's over in Nigeria."),
      (obi, "2026-02-28", "Only the treasurer or an admin can close the books."),
      (ngozi, "2026-02-28", "Only the treasurer or an admin can close the books."),
    ]

    for (person, through, reason) in attempts {
      expect previewed(person, through) fails e and e.message == reason
      expect person.send(Server.closing.close(unpreviewed(through))) fails e and e.message == reason
    }

    expect events(ada) == old_events
  })
}

test "a day can be closed once it's past midnight in Nigeria" with scenarios {
  play(() => {
    ada = ada_the_treasurer()
    wait(13h + 50m)  // To 22:50 UTC
    expect close_through(ada, "2027-03-01") fails e and e.kind is :invalid
    wait(20m)
    expect close_through(ada, "2027-03-01").heading.number == 1
  })
}

type Meddling = accepts_sand | renames | closes_january | swaps_cement

test "a statement that has changed since its preview isn't saved" with scenarios {
  play(() => {
    Meeting { ada, obi, admin, cement, sand, .. } = before_the_meeting()
    seen = previewed(ada, "2026-02-28")
    match each(Meddling.accepts_sand, :renames, :closes_january, :swaps_cement) {
      :accepts_sand => accept(admin, sand)
      :renames => name_project(admin, "Town hall")
      :closes_january => _ = close_through(admin, "2026-01-31")
      :swaps_cement => {
        take_back(admin, cement, reason: "The wrong payee")
        accept(admin, hand_in(obi, purchase("2026-01-10", 1_000_000, "Cement", "Musa")))
      }
    }

    (old_events, old_list) = (events(ada), ada.send(Server.statements.list()))
    expect ada.send(Server.closing.close(seen)) fails e and e.message.contains("has changed since")
    expect (events(ada), ada.send(Server.statements.list())) == (old_events, old_list)
  })
}

test "of two officers who close at once, one succeeds, whatever has been handed in" with scenarios {
  play(() => {
    Meeting { ada, obi, admin, sand, .. } = before_the_meeting()
    accept(admin, sand)
    racing =
      [copy ada, admin].map(it => it.new_call(Server.closing.close(previewed(it, "2026-02-28"))))
    _ = hand_in(obi, purchase("2026-02-03", 5_000, "Nails"))
    _ = race(racing)
    expect ada.send(Server.statements.list()).size == 1
    expect events(ada).count(it => it.1 is :closed(_, _)) == 1
  })
}

test "what's closed can't be changed, and each refusal gives its reason and adds no line"
    with scenarios {
  play(() => {
    Meeting { ada, no_1, no_2, cement, .. } = before_the_meeting()
    _ = close_through(ada, "2026-01-31", 350_000)
    old_events = events(ada)

    first = transfer("2026-01-04", 1_000, 1_500_000)
    is_closed = "This remittance is in a statement, so it can't be corrected or removed."
    for changed in [
      Transfer { ..first, note: "Zenith" },
      Transfer { ..first, sent_on: day("2026-02-02") },
    ] {
      expect ada.send(Server.remittances.correct(no_1, Edit.of(first, changed), "Why")) fails e
        and e.message == is_closed
    }

    removing = Server.remittances.remove(Seen.of(Sent { id: no_1, transfer: first }), "Why")
    expect ada.send(removing) fails e and e.message == is_closed
    expect take_back(ada, cement) fails e
      and e.message == "This expense is in a statement, so it can't be taken back."

    (second, moved) =
      (transfer("2026-02-01", 2_000, 3_200_000), transfer("2026-01-31", 2_000, 3_200_000))
    day_is_closed = "That day is closed, in statement 1."
    expect ada.send(Server.remittances.record(moved)) fails e and e.message == day_is_closed
    expect ada.send(Server.remittances.correct(no_2, Edit.of(second, moved), "Why")) fails e
      and e.message == day_is_closed
    expect events(ada) == old_events
  })
}

test "what's open can still be changed, even an expense that's dated on a closed day"
    with scenarios {
  play(() => {
    Meeting { ada, obi, no_2, masons, sand, .. } = before_the_meeting()
    _ = close_through(ada, "2026-01-31", 350_000)
    take_back(ada, masons)
    second = transfer("2026-02-01", 2_000, 3_200_000)
    _ = ada.send(
      Server.remittances.correct(
        no_2,
        Edit.of(second, Transfer { ..second, dollars: 1_600 }),
        "Why",
      )
    )
    accept(ada, sand)
    expect costs(ada) == ["Cement $666.67", "Sand $383.33 late", "Haulage $120.00"]

    take_back(ada, sand)
    cheaper =
      Edit.of(purchase("2026-01-08", 600_000, "Sand"), purchase("2026-01-31", 150_000, "Sand"))
    _ = obi.send(Server.expenses.revise(seen_by(obi, sand), cheaper))
    accept(ada, sand)
    accept(ada, hand_in(obi, purchase("2025-12-01", 15_000, "Pegs")))
    expect costs(ada)
      == ["Cement $666.67", "Pegs $10.00 late", "Sand $100.00 late", "Haulage $160.00"]
  })
}

test "of a closing and a change to what it would close, only one is saved" with scenarios {
  play(() => {
    Meeting { ada, admin, cement, .. } = before_the_meeting()
    racing = [
      ada.new_call(Server.closing.close(previewed(ada, "2026-01-31"))),
      if each(false, true) {
        admin.new_call(Server.review.take_back(seen_by(admin, cement), "Why"))
      } else {
        admin.new_call(Server.remittances.record(transfer("2026-01-02", 100, 200_000)))
      },
    ]

    winner = race(racing)
    expect costs(ada).has("Cement $666.67") == (winner == 0)
  })
}

test "reopened books behave as if never closed, and their statements stay as they were"
    with scenarios {
  play(() => {
    Meeting { ada, ngozi, admin, no_1, sand, .. } = before_the_meeting()
    first = close_through(ada, "2026-01-31", 350_000)
    accept(ada, sand)
    old_events = events(ngozi)
    _ = close_through(ada, "2026-02-28")
    expect admin.send(Server.closing.reopen(1, "Why")) fails e
      and e.message == "A later statement still stands, so that has to be reopened first."

    admin.send(Server.closing.reopen(2, "To get at January"))
    expect costs(ngozi)[..2] == ["Cement $666.67", "Sand $395.83 late"]
    admin.send(Server.closing.reopen(1, "No. 1 was mistyped"))
    expect costs(ngozi)[..2] == ["Sand $400.00", "Cement $662.50"]
    expect events(ngozi)
      == old_events + [
        ("Ada", :closed(2, day("2026-02-28"))),
        ("Admin", :reopened(2, "To get at January")),
        ("Admin", :reopened(1, "No. 1 was mistyped")),
      ]

    was = transfer("2026-01-04", 1_000, 1_500_000)
    _ = ada.send(
      Server.remittances.correct(no_1, Edit.of(was, Transfer { ..was, naira: 1_600_000 }), "Why")
    )
    third = close_through(ada, "2026-01-31")
    expect (third.heading.number, costs_in(third)) == (3, ["Sand $375.00", "Cement $625.00"])
    expect totals_of(third.figures)
      == ["$0.00 ₦0", "$1,000.00 ₦1,600,000", "$1,000.00 ₦1,600,000", "$0.00 ₦0"]
    expect third.figures.period.from is none and third.figures.remainders.is_empty()

    kept = ngozi.send(Server.statements.get(1))
    expect kept.reopened is some(it)
      and (it.signed.name, it.reason) == ("Admin", "No. 1 was mistyped")
    expect Statement { ..kept, reopened: none } == first
    expect kept.figures.remittances[0].transfer == was and costs_in(kept) == ["Cement $666.67"]
  })
}

test "a reopening that isn't allowed is refused with its reason, and adds no line" with scenarios {
  play(() => {
    Meeting { ada, admin, .. } = before_the_meeting()
    _ = close_through(ada, "2026-01-31")
    admin.send(Server.closing.reopen(1, "Why"))
    _ = close_through(ada, "2026-01-31")
    old_events = events(ada)
    expect ada.send(Server.closing.reopen(2, "Why")) fails e
      and e.message == "Only an admin can reopen a statement."
    expect admin.send(Server.closing.reopen(1, "Why")) fails e
      and e.message == "This statement has already been reopened."
    expect admin.send(Server.closing.reopen(3, "Why")) fails e and e.kind is :not_found
    expect events(ada) == old_events
  })
}

test "of a closing and the reopening of the statement before it, only one is saved" with scenarios {
  play(() => {
    Meeting { ada, admin, .. } = before_the_meeting()
    _ = close_through(ada, "2026-01-31")
    racing = [
      ada.new_call(Server.closing.close(previewed(ada, "2026-02-28"))),
      admin.new_call(Server.closing.reopen(1, "Why")),
    ]

    winner = race(racing)
    standing = ada.send(Server.statements.list()).count(it => not it.is_reopened)
    expect standing == if winner == 0 { 2 } else { 0 }
  })
}
