// These break each rule about statements on purpose. state.tests has `rule_broken`.
import ./helpers { day, purchase, transfer }
import ./ledger { Ledger, Sent, Spent }
import ./statement_figures { draw_up }

// The statement that Ada would honestly make next.
fn next_statement(db: State, through: Str) -> Statement {
  sent_home = db.remittances.all().to_list().map(((id, row)) => Sent { id, transfer: row.transfer })
  accepted = db.expenses.all().to_list().filter(row => opened(row.1).is_accepted())
  closed = statement_rows.standing(db.statements)
  spent = accepted.map(((id, row)) => {
    item = opened(row).purchase
    Spent {
      id,
      purchase: item,
      filing: statement_rows.filing(db.statements, closed, id, item.paid_on),
    }
  })

  previous = statement_rows.latest_figures(db.statements)
  Statement {
    heading: Heading {
      number: db.statements.size() + 1,
      project_name: db.project_name,
      union_name: db.union_name,
    },
    figures: draw_up(Ledger(sent_home, spent), previous, day(through), none),
    closed: Signature { name: "Ada", at: now_in_tests },
  }
}

// Statement 1 has a remittance of January 4, and statement 2 has cement of the 10th. Some late sand
// and a remittance of the 12th are open, and more cement is waiting.
fn closed_books() -> State {
  var db = State {}
  db.names.insert("ada", "Ada")
  put_remittance(edit db, "r1", 1_000_000)
  put_expense(edit db, "accepted", cement("obi", :accepted("ada")))
  put_expense(edit db, "waiting", cement("obi"))
  db.statements.insert(1, next_statement(db, "2027-01-04"))
  db.statements.insert(2, next_statement(db, "2027-01-10"))
  sand = Expense { purchase: purchase("2027-01-08", 600_000, "Sand"), status: :accepted("ada") }
  put_expense(edit db, "late", Private("obi", sand))
  db.remittances.insert("r2", Remittance { transfer: transfer("2027-01-12", 2_000, 3_000_000) })
  db.naira_received += 3_000_000
  db
}

// Returns the rule that Ada would break by this edit of those books, if she had this role.
fn broken_once_closed(role: Role, subject: Str, event: Event?, make_edit: fn(edit State)) -> Text? {
  before = closed_books()
  var after = copy before, tx = saved_state.fake_tx("ada", now_in_tests, role.rank())
  make_edit(edit after)
  if event is some(told) {
    after.history.insert((subject, "2"), entry_by("ada", event: told))
  }

  rule_broken(before, after, edit tx)
}

fn broken_by_closing(
  role: Role = :treasurer,
  through: Str = "2027-01-14",
  tamper: fn(edit Statement),
) -> Text? {
  broken_once_closed(role, "3", :closed(3, day(through)), db => {
    var third = next_statement(db, through)
    tamper(edit third)
    db.statements.insert(3, third)
  })
}

test "only a treasurer closes the books, in their own name and under the next number" {
  rule = "only a treasurer closes the books, in their own name and under the next number"
  expect broken_by_closing(_ => {}) is none
  expect broken_by_closing(role: :committee, _ => {}) == rule
  expect broken_by_closing(it => { it.closed.name = "Obi" }) == rule
  expect broken_by_closing(it => { it.closed.at -= 1s }) == rule
  expect broken_by_closing(it => { it.heading.number = 2 }) == rule
  expect broken_by_closing(it => { it.heading.project_name = "Town hall" }) == rule
}

fn broken_by_reopening(role: Role = :admin, number: Int = 2, tamper: fn(edit Statement)) -> Text? {
  broken_once_closed(role, "{number}", :reopened(number, "Why"), db => {
    _ = db.statements.update(number, it => {
      it.reopened = reopening("Ada", "Why")
      tamper(edit it)
    })
  })
}

fn reopening(name: Str, reason: Str) -> statement_rows.Reopening {
  statement_rows.Reopening { signed: Signature { name, at: now_in_tests }, reason }
}

test "only an admin reopens, in their own name, and only the latest statement that stands" {
  rule = "only an admin reopens, in their own name, and only the latest statement that stands"
  expect broken_by_reopening(_ => {}) is none
  expect broken_by_reopening(role: :treasurer, _ => {}) == rule
  expect broken_by_reopening(number: 1, _ => {}) == rule
  expect broken_by_reopening(it => { it.reopened = reopening("Obi", "Why") }) == rule
  expect broken_by_reopening(it => { it.reopened = reopening("Ada", "Another reason") })
    == truth_rule
}

test "a reopening is never undone or reworded" {
  var before = closed_books(), tx = saved_state.fake_tx("ada", now_in_tests, Role.admin.rank())
  _ = before.statements.update(2, it => { it.reopened = reopening("Ada", "Why") })
  var after = copy before
  mark: statement_rows.Reopening? = each(none, reopening("Ada", "Another reason"))
  _ = after.statements.update(2, it => { it.reopened = mark })
  expect rule_broken(before, after, edit tx)
    == "a statement never changes, apart from being marked reopened"
}

test "a statement never changes, apart from being marked reopened" {
  rule = "a statement never changes, apart from being marked reopened"
  expect broken_by_reopening(it => { it.heading.project_name = "Town hall" }) == rule
  expect broken_once_closed(:admin, "2", none, db => db.statements.remove(2)) == rule
  recosted = broken_once_closed(:admin, "2", none, db => {
    _ = db.statements.update(2, it => { it.figures.expenses[0].cost.dollars += 0.01 })
  })

  expect recosted == rule
}

test "a closing has one line, which says what was closed" {
  (subject, event, rule): (Text, Event?, Text) = each(
    ("3", none, "every change to the books goes in the history, once"),
    ("2", :closed(3, day("2027-01-14")), "every change to the books goes in the history, once"),
    ("3", :closed(3, day("2027-01-13")), truth_rule),
    ("3", :closed(2, day("2027-01-10")), truth_rule),
  )
  expect broken_once_closed(:admin, subject, event, db => {
    db.statements.insert(3, next_statement(db, "2027-01-14"))
  }) == rule

  expect broken_once_closed(:admin, "2", :closed(2, day("2027-01-10")), _ => {}) == truth_rule
}

test "the books are only closed through an open day that's over" {
  expect broken_by_closing(through: each("2027-01-09", "2027-01-10", "2027-01-15"), _ => {})
    == "the books are only closed through an open day that's over"
}

test "a statement carries on from the one before it" {
  rule = "a statement carries on from the one before it"
  expect broken_by_closing(it => { it.figures.carried_forward.naira += 0.01 }) == rule
  expect broken_by_closing(it => {
    it.figures.brought_forward.dollars += 0.01
    it.figures.carried_forward.dollars += 0.01
  }) == rule
}

test "a statement has just what was open through its day" {
  rule = "a statement has just what was open through its day"
  expect broken_by_closing(it => it.figures.expenses.clear()) == rule
  expect broken_by_closing(it => it.figures.remittances.clear()) == rule
  expect broken_by_closing(it => { it.figures.expenses[0].purchase.payee = "Musa" }) == rule
  earlier = closed_books().statements.all().values().map(it => it.figures)
  expect broken_by_closing(it => it.figures.remittances.extend(earlier[0].remittances)) == rule
  expect broken_by_closing(it => it.figures.expenses.extend(earlier[1].expenses)) == rule
}

test "a statement's lists add up to its totals" {
  rule = "a statement's lists add up to its totals"
  expect broken_by_closing(it => { it.figures.expenses[0].cost.dollars += 0.01 }) == rule
  expect broken_by_closing(it => { it.figures.categories[0].cost.dollars += 0.01 }) == rule
  expect broken_by_closing(it => { it.figures.remainders[0].left.dollars += 0.01 }) == rule

  // The sand draws on money that was sent the next day.
  expect broken_by_closing(through: "2027-01-11", _ => {}) == rule
}

fn broken_by_dating(id: Str, sent_on: Str) -> Text? {
  was = closed_books().remittances.get(id)?.transfer
  now = transfer(sent_on, 5, was?.naira else 5)
  event: Event = if was is some(earlier) { :corrected(earlier, now, "Why") } else { :recorded(now) }
  broken_once_closed(:admin, id, event, db => {
    db.remittances.put(id, Remittance { transfer: now })
    if was is none { db.naira_received += 5 }
  })
}

test "a closed day's remittances never change" {
  rule = "a closed day's remittances never change"
  for id in ["r2", "new"] {
    expect broken_by_dating(id, "2027-01-11") is none
    expect broken_by_dating(id, "2027-01-10") == rule
  }

  expect broken_by_dating("r1", each("2027-01-04", "2027-01-11")) == rule
  expect broken_once_closed(:admin, "r1", none, db => db.remittances.remove("r1")) == rule
}

fn broken_by_taking_back(id: Str) -> Text? {
  expense = closed_books().expenses.get(id).map(opened) else panic("it's in the books")
  broken_once_closed(:admin, id, :taken_back(expense.purchase, "Why"), db => {
    put_expense(edit db, id, Private("obi", Expense { ..expense, status: :returned("Why") }))
  })
}

test "a closed expense never changes" {
  expect broken_by_taking_back("late") is none
  expect broken_by_taking_back("accepted") == "a closed expense never changes"
}
