// These tests break each rule in rules.stet on purpose. The mutations never do, so nothing else
// would notice if a rule were weakened or removed.
import ../share/money { NairaAmount }
import ./helpers { purchase, transfer }

fn cement(
  entered_by: Str,
  status: Status = :waiting,
  naira: NairaAmount = 900_000,
) -> Private<Expense> {
  Private(entered_by, Expense { purchase: purchase("2027-01-10", naira, "Cement"), status })
}

// The rules don't read what an entry says, so any will do.
fn entry_by(user_id: Str) -> Private<Entry> {
  Private(user_id, Entry { at: Moment.epoch(), event: :recorded(transfer("2027-01-04", 1, 1)) })
}

fn put_remittance(edit db: State, id: Str, naira: NairaAmount) {
  db.naira_received += naira - (db.remittances.get(id)?.transfer.naira else 0)
  db.remittances.put(id, Remittance { transfer: transfer("2027-01-04", 1_000, naira) })
}

// Keeps the total and the revision as a mutation would.
fn put_expense(edit db: State, id: Str, changed: Private<Expense>) {
  revision = (db.expenses.get(id).map(opened)?.revision else 0) + 1
  row = Private(changed.owner, Expense { ..opened(changed), revision })
  change = accepted_kobo(row) - (db.expenses.get(id).map(accepted_kobo) else 0)
  db.naira_accepted += Naira.units(change)
  db.expenses.put(id, row)
}

// Returns the rule that this person would break by this edit. To begin with, ₦1,800,000 has
// arrived, and Obi has handed in three lots of cement. Ada has accepted one, and returned another.
fn broken_by(user_id: Str, role: Role, is_logged: Bool = true, make_edit: fn(edit State)) -> Text? {
  var before = State {}
  before.history.insert(("r1", "1"), entry_by("ada"))
  before.history.insert(("withdrawn", "1"), entry_by("obi"))
  put_remittance(edit before, "r1", 1_800_000)
  put_expense(edit before, "waiting", cement("obi"))
  put_expense(edit before, "accepted", cement("obi", :accepted("ada")))
  put_expense(edit before, "returned", cement("obi", :returned("No receipt")))
  var after = copy before, tx = saved_state.fake_tx(user_id, Moment.epoch(), role.rank())
  if is_logged {
    for id in ["r1", "r2", "waiting", "accepted", "returned", "new"] {
      after.history.insert((id, "2"), entry_by(user_id))
    }
  }

  make_edit(edit after)
  saved_state.run_rules(before, after, edit tx)
  tx.broken_rule.map(rule => Text("{rule.text()}"))
}

test "only an officer sets someone else's name" {
  rule = "only an officer sets someone else's name"
  expect broken_by("ada", :member, db => db.names.put("ada", "Ada")) is none
  expect broken_by("obi", :committee, db => db.names.put("ada", "Ada")) == rule
  expect broken_by("obi", :treasurer, db => db.names.put("ada", "Ada")) is none
}

test "only a treasurer names the project" {
  expect broken_by("ada", :treasurer, db => { db.project_name = "Town hall" }) is none
  expect broken_by("obi", :committee, db => { db.project_name = "Town hall" })
    == "only a treasurer names the project"
}

test "only a treasurer changes the remittances" {
  id = each("r1", "r2")
  expect broken_by("ada", :treasurer, db => put_remittance(edit db, id, 2_000_000)) is none
  expect broken_by("obi", :committee, db => put_remittance(edit db, id, 2_000_000))
    == "only a treasurer changes the remittances"
}

test "an expense stays in the name of whoever entered it" {
  rule = "an expense stays in the name of whoever entered it"
  expect broken_by("obi", :committee, db => put_expense(edit db, "new", cement("obi"))) is none
  expect broken_by("obi", :member, db => put_expense(edit db, "new", cement("obi"))) == rule
  expect broken_by("ada", :admin, db => put_expense(edit db, "new", cement("obi"))) == rule
  expect broken_by("ada", :admin, db => put_expense(edit db, "waiting", cement("ada"))) == rule
}

fn accept_as(edit db: State, name: Str) {
  put_expense(edit db, "waiting", cement("obi", :accepted(name)))
}

test "nobody accepts an expense that they entered, even in another's name" {
  expect broken_by("ada", :treasurer, db => accept_as(edit db, "ada")) is none
  expect broken_by("obi", :admin, db => accept_as(edit db, each("obi", "ada")))
    == "nobody accepts an expense that they entered"
}

test "only a treasurer accepts or returns" {
  rule = "only a treasurer accepts or returns"
  returned = cement("obi", :returned("No receipt"))
  expect broken_by("ada", :treasurer, db => put_expense(edit db, "waiting", returned)) is none
  expect broken_by("eze", :committee, db => put_expense(edit db, "waiting", returned)) == rule
  expect broken_by("eze", :committee, db => accept_as(edit db, "eze")) == rule
  expect broken_by("obi", :committee, db => put_expense(edit db, "accepted", cement("obi"))) == rule
}

test "only whoever entered an expense changes or removes it, and not while it's accepted" {
  rule = "only whoever entered an expense changes or removes it, and not while it's accepted"
  cheaper = cement("obi", naira: 5)
  expect broken_by("obi", :committee, db => put_expense(edit db, "waiting", cheaper)) is none
  expect broken_by("obi", :committee, db => db.expenses.remove("waiting")) is none
  expect broken_by("ada", :admin, db => put_expense(edit db, "waiting", cheaper)) == rule
  expect broken_by("ada", :admin, db => db.expenses.remove("waiting")) == rule
  expect broken_by("obi", :admin, db => put_expense(edit db, "accepted", cheaper)) == rule
}

test "only whoever entered a returned expense hands it in again, while they're on the committee" {
  rule = "only whoever entered an expense changes or removes it, and not while it's accepted"
  again = cement("obi")
  expect broken_by("obi", :committee, db => put_expense(edit db, "returned", again)) is none
  expect broken_by("obi", :member, db => put_expense(edit db, "returned", again)) == rule
  expect broken_by("obi", :member, db => db.expenses.remove("returned")) == rule
  role = each(Role.member, :committee, :treasurer, :admin)
  expect broken_by("eze", role, db => put_expense(edit db, "returned", again)) == rule
}

test "only a waiting expense is accepted, and only a return undoes that" {
  rule = "only a waiting expense is accepted, and only a return undoes that"
  (accepted, returned) = (cement("obi", :accepted("eze")), cement("obi", :returned("Too dear")))
  expect broken_by("eze", :admin, db => put_expense(edit db, "waiting", accepted)) is none
  expect broken_by("eze", :admin, db => put_expense(edit db, "accepted", returned)) is none
  expect broken_by("eze", :admin, db => put_expense(edit db, "returned", accepted)) == rule
  expect broken_by("eze", :admin, db => put_expense(edit db, "accepted", accepted)) == rule
  expect broken_by("eze", :admin, db => put_expense(edit db, "returned", returned)) == rule
  expect broken_by("obi", :admin, db => put_expense(edit db, "new", returned)) == rule
}

fn raise_price(edit db: State, revision: Int) {
  dearer = opened(cement("obi", naira: 9_000_000))
  db.expenses.put("waiting", Private("obi", Expense { ..dearer, revision }))
}

test "each change to an expense gives it a higher revision" {
  expect broken_by("obi", :committee, db => raise_price(edit db, revision: 2)) is none
  expect broken_by("obi", :committee, db => raise_price(edit db, revision: each(0, 1)))
    == "each change to an expense gives it a higher revision"
}

test "a withdrawn expense can't come back under its old id" {
  expect broken_by("obi", :committee, db => put_expense(edit db, "withdrawn", cement("obi")))
    == "a new expense has an id that was never used"
}

test "every change to the books goes in the history" {
  rule = "every change to the books goes in the history"
  expect broken_by("ada", :admin, is_logged: false, db => put_remittance(edit db, "r2", 5)) == rule
  expect broken_by("ada", :admin, is_logged: false, db => accept_as(edit db, "ada")) == rule
}

test "the history is only added to, in one's own name" {
  rule = "the history is only added to, in one's own name"
  expect broken_by("obi", :admin, db => db.history.put(("r1", "1"), entry_by("obi"))) == rule
  expect broken_by("obi", :admin, db => db.history.put(("r1", "3"), entry_by("ada"))) == rule
  expect broken_by("ada", :admin, db => db.history.remove(("r1", "1"))) == rule
}

test "the totals are the sums of the rows" {
  expect broken_by("ada", :treasurer, db => { db.naira_received += 0.01 })
    == "the naira received is the sum of the remittances"
  expect broken_by("ada", :treasurer, db => { db.naira_accepted -= 0.01 })
    == "the naira accepted is the sum of the accepted expenses"
}

test "accepted spending never exceeds the naira received" {
  rule = "accepted spending never exceeds the naira received"
  expect broken_by("ada", :treasurer, db => put_remittance(edit db, "r1", 900_000)) is none
  expect broken_by("ada", :treasurer, db => put_remittance(edit db, "r1", 899_999.99)) == rule

  overspent = broken_by("ada", :treasurer, db => {
    put_remittance(edit db, "r1", 1_799_999.99)
    accept_as(edit db, "ada")
  })

  expect overspent == rule
}
