// These break each rule about expenses on purpose. state.tests has `broken_by`.

test "an expense stays in the name of whoever entered it" {
  rule = "an expense stays in the name of whoever entered it"
  expect broken_by("obi", :committee, db => put_expense(edit db, "new", cement("obi"))) is none
  expect broken_by("obi", :member, db => put_expense(edit db, "new", cement("obi"))) == rule
  expect broken_by("ada", :admin, db => put_expense(edit db, "new", cement("obi"))) == rule
  expect broken_by("ada", :admin, db => put_expense(edit db, "waiting", cement("ada"))) == rule
}

test "nobody accepts an expense that they entered, even in another's name" {
  expect broken_by("ada", :treasurer, db => accept_as(edit db, "ada")) is none
  expect broken_by("obi", :admin, db => accept_as(edit db, each("obi", "ada")))
    == "nobody accepts an expense that they entered"
}

test "only a treasurer accepts or returns" {
  rule = "only a treasurer accepts or returns"
  returned = cement("obi", :returned("No receipt"))
  expect broken_by("ada", :treasurer, db => put_expense(edit db, "waiting", returned)) is none
  expect broken_by("eze", :committee, db => put_expense(edit db, "waiting", returned)) == rule
  expect broken_by("eze", :committee, db => accept_as(edit db, "eze")) == rule
  expect broken_by("obi", :committee, db => put_expense(edit db, "accepted", cement("obi"))) == rule
}

test "only whoever entered an expense changes or removes it, and not while it's accepted" {
  rule = "only whoever entered an expense changes or removes it, and not while it's accepted"
  cheaper = cement("obi", naira: 5)
  expect broken_by("obi", :committee, db => put_expense(edit db, "waiting", cheaper)) is none
  expect broken_by("obi", :committee, db => db.expenses.remove("waiting")) is none
  expect broken_by("ada", :admin, db => put_expense(edit db, "waiting", cheaper)) == rule
  expect broken_by("ada", :admin, db => db.expenses.remove("waiting")) == rule
  expect broken_by("obi", :admin, db => put_expense(edit db, "accepted", cheaper)) == rule
}

test "only whoever entered a returned expense hands it in again, while they're on the committee" {
  rule = "only whoever entered an expense changes or removes it, and not while it's accepted"
  again = cement("obi")
  expect broken_by("obi", :committee, db => put_expense(edit db, "returned", again)) is none
  expect broken_by("obi", :member, db => put_expense(edit db, "returned", again)) == rule
  expect broken_by("obi", :member, db => db.expenses.remove("returned")) == rule
  role = each(Role.member, :committee, :treasurer, :admin)
  expect broken_by("eze", role, db => put_expense(edit db, "returned", again)) == rule
}

test "only a waiting expense is accepted, and only a return undoes that" {
  rule = "only a waiting expense is accepted, and only a return undoes that"
  (accepted, returned) = (cement("obi", :accepted("eze")), cement("obi", :returned("Too dear")))
  expect broken_by("eze", :admin, db => put_expense(edit db, "waiting", accepted)) is none
  expect broken_by("eze", :admin, db => put_expense(edit db, "accepted", returned)) is none
  expect broken_by("eze", :admin, db => put_expense(edit db, "returned", accepted)) == rule
  expect broken_by("eze", :admin, db => put_expense(edit db, "accepted", accepted)) == rule
  expect broken_by("eze", :admin, db => put_expense(edit db, "returned", returned)) == rule
  expect broken_by("obi", :admin, db => put_expense(edit db, "new", returned)) == rule
}

fn raise_price(edit db: State, revision: Int) {
  dearer = opened(cement("obi", naira: 9_000_000))
  db.expenses.put("waiting", Private("obi", Expense { ..dearer, revision }))
}

test "each change to an expense gives it a higher revision" {
  expect broken_by("obi", :committee, db => raise_price(edit db, revision: 2)) is none
  expect broken_by("obi", :committee, db => raise_price(edit db, revision: each(0, 1)))
    == "each change to an expense gives it a higher revision"
}

test "a withdrawn expense can't come back under its old id" {
  expect broken_by("obi", :committee, db => put_expense(edit db, "withdrawn", cement("obi")))
    == "a new expense has an id that was never used"
}
