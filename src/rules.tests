// These break each rule in rules.stet on purpose. state.tests has `broken_by`.

test "only a treasurer names the project" {
  expect broken_by("ada", :treasurer, db => { db.project_name = "Town hall" }) is none
  expect broken_by("obi", :committee, db => { db.project_name = "Town hall" })
    == "only a treasurer names the project"
}

test "only a treasurer changes the remittances" {
  id = each("r1", "r2")
  expect broken_by("ada", :treasurer, db => put_remittance(edit db, id, 2_000_000)) is none
  expect broken_by("obi", :committee, db => put_remittance(edit db, id, 2_000_000))
    == "only a treasurer changes the remittances"
}

test "the totals are the sums of the rows" {
  expect broken_by("ada", :treasurer, db => { db.naira_received += 0.01 })
    == "the naira received is the sum of the remittances"
  expect broken_by("ada", :treasurer, db => { db.naira_accepted -= 0.01 })
    == "the naira accepted is the sum of the accepted expenses"
}

test "the books can't begin with money that no remittance brought" {
  var tx = saved_state.fake_tx("ada", now_in_tests)
  books = State { naira_received: 5 }
  expect rule_broken(books, books, edit tx) == "the books begin with the right totals"
}

test "accepted spending never exceeds the naira received" {
  rule = "accepted spending never exceeds the naira received"
  expect broken_by("ada", :treasurer, db => put_remittance(edit db, "r1", 899_900)) is none
  expect broken_by("ada", :treasurer, db => put_remittance(edit db, "r1", 899_899.99)) == rule

  overspent = broken_by("ada", :treasurer, db => {
    put_remittance(edit db, "r1", 1_799_899.99)
    accept_as(edit db, "ada")
  })

  expect overspent == rule
}
