// These tests break each rule in rules.stet on purpose. The mutations never do, so nothing else
// would notice if a rule were weakened or removed.
import ./helpers { purchase, transfer }

fn cement(entered_by: Str, status: Status = :waiting) -> Private<Expense> {
  Private(entered_by, Expense { purchase: purchase("2027-01-10", 900_000, "Cement"), status })
}

// Returns whether the rules let this person make this edit, when Obi has handed in one expense.
fn is_allowed(user_id: Str, role: Role, make_edit: fn(edit State)) -> Bool {
  var before = State {}
  before.expenses.insert("e1", cement("obi"))
  var after = copy before, tx = saved_state.fake_tx(user_id, Moment.epoch(), role.rank())
  make_edit(edit after)
  saved_state.run_rules(before, after, edit tx)
  tx.broken_rule is none
}

test "only an officer sets someone else's name" {
  expect is_allowed("ada", :member, db => db.names.put("ada", "Ada"))
  expect not is_allowed("obi", :committee, db => db.names.put("ada", "Ada"))
  expect is_allowed("obi", :treasurer, db => db.names.put("ada", "Ada"))
}

test "only a treasurer changes the remittances" {
  sent = Remittance { transfer: transfer("2027-01-04", 1_000, 1_500_000) }
  expect is_allowed("ada", :treasurer, db => db.remittances.put("r1", sent))
  expect not is_allowed("ada", each(Role.member, :committee), db => db.remittances.put("r1", sent))
}

test "an expense stays in the name of whoever entered it" {
  expect is_allowed("obi", :committee, db => db.expenses.put("e2", cement("obi")))
  expect not is_allowed("obi", :member, db => db.expenses.put("e2", cement("obi")))
  expect not is_allowed("ada", :treasurer, db => db.expenses.put("e2", cement("obi")))
  expect not is_allowed(each("ada", "obi"), :admin, db => db.expenses.put("e1", cement("ada")))
}
