// These break each rule about the history on purpose. state.tests has `broken_by`.
import server/attachments { fake_file }

test "every change to the books goes in the history, once" {
  rule = "every change to the books goes in the history, once"
  expect broken_by("ada", :admin, is_logged: false, db => put_remittance(edit db, "r2", 5)) == rule
  expect broken_by("ada", :admin, is_logged: false, db => accept_as(edit db, "ada")) == rule

  twice = broken_by("ada", :admin, db => {
    accept_as(edit db, "ada")
    db.history.insert(("waiting", "3"), entry_by("ada", event: :accepted(bought(900_000))))
  })

  expect twice == rule
}

test "the history is only added to, in one's own name" {
  rule = "the history is only added to, in one's own name"
  expect broken_by("obi", :admin, db => db.history.put(("r1", "1"), entry_by("obi"))) == rule
  expect broken_by("obi", :admin, db => db.history.put(("r1", "3"), entry_by("ada"))) == rule
  expect broken_by("ada", :admin, db => db.history.remove(("r1", "1"))) == rule
}

// Logs one edit as every kind of event, with right and wrong figures. Only the truth may pass.
fn check_only_line(user_id: Str, subject: Str, truth: Event, make_edit: fn(edit State)) {
  (right, wrong) = (bought(900_000), bought(900_000.01))
  events: List<Event> = [
    :recorded(sent(5)), :recorded(sent(6)), :removed(sent(5), "Why"), :removed(sent(100), "Why"),
    :corrected(sent(100), sent(5), "Why"), :corrected(sent(99), sent(5), "Why"),
    :corrected(sent(100), sent(6), "Why"), :corrected(sent(5), sent(100), "Why"),
    :handed_in(right), :handed_in(wrong), :revised(right), :revised(wrong),
    :receipt_attached(right), :receipt_attached(wrong), :withdrawn(right), :withdrawn(wrong),
    :accepted(right), :accepted(wrong),
    :returned(right, "Why"), :returned(wrong, "Why"), :returned(right, "Another reason"),
    :taken_back(right, "Why"), :taken_back(wrong, "Why"), :taken_back(right, "Another reason"),
    :account("Obi", :enabled),
  ]

  expect events.has(truth)
  for event in events {
    broken = broken_by(user_id, :admin, is_logged: false, db => {
      make_edit(edit db)
      db.history.insert((subject, "2"), entry_by(user_id, event: event))
    })

    if event == truth { expect broken is none } else { expect broken == truth_rule }
  }
}

test "a change to a remittance can only be logged as what it was" {
  check_only_line("ada", "r2", :recorded(sent(5)), db => put_remittance(edit db, "r2", 5))
  check_only_line("ada", "spare", :corrected(sent(100), sent(5), "Why"), db => {
    put_remittance(edit db, "spare", 5)
  })

  check_only_line("ada", "spare", :removed(sent(100), "Why"), db => {
    db.remittances.remove("spare")
    db.naira_received -= 100
  })
}

test "a change to an expense can only be logged as what it was" {
  (item, returned) = (bought(900_000), cement("obi", :returned("Why")))
  check_only_line("obi", "new", :handed_in(item), db => put_expense(edit db, "new", cement("obi")))
  check_only_line("obi", "waiting", :withdrawn(item), db => db.expenses.remove("waiting"))
  check_only_line("obi", "waiting", :revised(bought(900_000.01)), db => {
    put_expense(edit db, "waiting", cement("obi", naira: 900_000.01))
  })

  check_only_line("ada", "waiting", :accepted(item), db => accept_as(edit db, "ada"))
  check_only_line("ada", "waiting", :returned(item, "Why"), db => {
    put_expense(edit db, "waiting", returned)
  })

  check_only_line("ada", "accepted", :taken_back(item, "Why"), db => {
    put_expense(edit db, "accepted", returned)
  })
}

// Returns the rule that an admin would break by logging this of Uju, who is an invited member,
// while taking her name from `was` to `now`.
fn broken_by_line(was: UserName?, now: UserName?, event: Event?) -> Text? {
  var tx = saved_state.fake_tx("ada", now_in_tests, Role.admin.rank()), before = State {}
  id = add_account(edit tx, has_joined: false)
  if was is some(name) { before.names.insert(id, name) }
  var after = copy before
  if now is some(name) { after.names.put(id, name) } else { after.names.remove(id) }
  if event is some(told) {
    after.history.insert((id, "2"), entry_by("ada", event: told))
  }

  rule_broken(before, after, edit tx)
}

test "a line about an account has the names that it had" {
  renamed: Event = :account("Uju", :renamed("Ujo", :member))
  expect broken_by_line("Ujo", "Uju", renamed) is none
  expect broken_by_line("Uje", "Uju", renamed) == truth_rule
  expect broken_by_line("Ujo", "Uje", renamed) == truth_rule
  expect broken_by_line("Uju", "Uju", :account("Uju", :renamed("Uju", :member))) == truth_rule
  expect broken_by_line("Uju", "Uju", :account("Uju", :name_corrected("Uju"))) == truth_rule
  expect broken_by_line("Uju ", "Uju", :account("Uju", :renamed("Uju ", :member))) == truth_rule
  expect broken_by_line("Uju", "Uju", :account("Obi", :enabled)) == truth_rule
  expect broken_by_line("Uju", "Uju", :account("Uju", :invited(:member))) == truth_rule
  expect broken_by_line("Uju", "Uju", :account("Uju", :invitation_canceled)) == truth_rule
}

test "a new line about an account says how it now stands" {
  rule = "a new line about an account says how it now stands"
  expect broken_by_line("Uju", "Uju", :account("Uju", :enabled)) is none
  expect broken_by_line("Uju", "Uju", :account("Uju", :role_changed(:admin, :member))) is none
  expect broken_by_line("Uju", "Uju", :account("Uju", :role_changed(:member, :admin))) == rule
  expect broken_by_line("Uju", "Uju", :account("Uju", :role_changed(:member, :member))) == rule
  expect broken_by_line("Uju", "Uju", :account("Uju", :disabled)) == rule
  expect broken_by_line(none, "Uju", :account("Uju", :invited(:committee))) == rule
  expect broken_by_line("Uju", none, :account("Uju", :invitation_canceled)) == rule
}

test "a line can't be backdated, or tell of something that didn't happen" {
  backdated = broken_by("ada", :admin, is_logged: false, db => {
    put_remittance(edit db, "r2", 5)
    db.history.insert(
      ("r2", "2"),
      entry_by("ada", event: :recorded(sent(5)), at: now_in_tests - 1s),
    )
  })

  expect backdated == truth_rule

  unchanged = sent(1_799_900)
  (subject, event): (Text, Event) =
    each(("waiting", :accepted(bought(900_000))), ("r1", :corrected(unchanged, unchanged, "Why")))
  made_up = entry_by("ada", event: event)
  expect broken_by("ada", :admin, db => db.history.insert((subject, "3"), made_up)) == truth_rule
}

fn scan(words: Str) -> SavedFile {
  SavedFile { file: fake_file(words), name: "receipt.pdf", media_type: "application/pdf" }
}

// Returns the rule that Ada would break by returning cement that has receipt A, with a line that
// holds `kept`.
fn broken_by_keeping(status: Status, kept: SavedFile?) -> Text? {
  var tx = saved_state.fake_tx("ada", now_in_tests, Role.treasurer.rank()), before = State {}
  expense = Expense { purchase: bought(900_000), receipt: scan("A"), status }
  put_remittance(edit before, "r1", 900_000)
  put_expense(edit before, "cement", Private("obi", expense))
  var after = copy before
  put_expense(edit after, "cement", Private("obi", Expense { ..expense, status: :returned("Why") }))
  event = true_event(before, after, "cement") else panic("it has changed")
  after.history.insert(("cement", "1"), Private("ada", Entry {
    at: now_in_tests,
    event,
    receipt: kept,
  }))

  rule_broken(before, after, edit tx)
}

test "the history keeps each receipt that stops being accepted, and no other" {
  rule = "the history keeps each receipt that stops being accepted, and no other"
  expect broken_by_keeping(:accepted("eze"), scan("A")) is none
  expect broken_by_keeping(:accepted("eze"), scan("B")) == rule
  expect broken_by_keeping(:accepted("eze"), none) == rule
  expect broken_by_keeping(:waiting, none) is none
  expect broken_by_keeping(:waiting, scan("A")) == rule
}
