// These tests break each rule in rules.stet on purpose. The mutations never do, so nothing else
// would notice if a rule were weakened or removed.
import system
import server/attachments { fake_file }
import ../share/money { NairaAmount }
import ./helpers { purchase, transfer }

fn cement(
  entered_by: Str,
  status: Status = :waiting,
  naira: NairaAmount = 900_000,
) -> Private<Expense> {
  Private(entered_by, Expense { purchase: bought(naira), status })
}

fn bought(naira: NairaAmount) -> Purchase { purchase("2027-01-10", naira, "Cement") }

fn sent(naira: NairaAmount) -> Transfer { transfer("2027-01-04", 1_000, naira) }

const now_in_tests = Moment.epoch() + 500_000h  // In January 2027, on the 15th.

fn entry_by(
  user_id: Str,
  event: Event = :recorded(transfer("2027-01-04", 1, 1)),
  at: Moment = now_in_tests,
) -> Private<Entry> {
  Private(user_id, Entry { at, event })
}

// The line that an honest mutation would write, if the subject has changed.
fn true_event(before: State, after: State, id: Str) -> Event? {
  match (before.remittances.get(id)?.transfer, after.remittances.get(id)?.transfer) {
    (none, some(added)) => return :recorded(added)
    (some(gone), none) => return :removed(gone, "Recorded twice")
    (some(was), some(now)) => return if was == now { none } else { :corrected(was, now, "A slip") }
    (none, none) => {}
  }

  (was, now) = (before.expenses.get(id).map(opened), after.expenses.get(id).map(opened))
  if was == now { return none }
  item = (now else try was).purchase
  match (was?.status, now?.status) {
    (none, _) => :handed_in(item)
    (_, none) => :withdrawn(item)
    (_, some(:waiting)) => :revised(item)
    (_, some(:accepted(_))) => :accepted(item)
    (some(:accepted(_)), some(:returned(reason))) => :taken_back(item, reason)
    (_, some(:returned(reason))) => :returned(item, reason)
  }
}

fn put_remittance(edit db: State, id: Str, naira: NairaAmount) {
  db.naira_received += naira - (db.remittances.get(id)?.transfer.naira else 0)
  db.remittances.put(id, Remittance { transfer: sent(naira) })
}

// Keeps the total and the revision as a mutation would.
fn put_expense(edit db: State, id: Str, changed: Private<Expense>) {
  revision = (db.expenses.get(id).map(opened)?.revision else 0) + 1
  row = Private(changed.owner, Expense { ..opened(changed), revision })
  change = accepted_kobo(row) - (db.expenses.get(id).map(accepted_kobo) else 0)
  db.naira_accepted += Naira.units(change)
  db.expenses.put(id, row)
}

fn accept_as(edit db: State, name: Str) {
  put_expense(edit db, "waiting", cement("obi", :accepted(name)))
}

// Returns the rule that this person would break by this edit. To begin with, ₦1,800,000 has
// arrived, ₦100 of it in a second remittance, and Obi has handed in three lots of cement. Ada has
// accepted one, and returned another. She has also invited Chi.
fn broken_by(user_id: Str, role: Role, is_logged: Bool = true, make_edit: fn(edit State)) -> Text? {
  var before = State {}
  for name in ["ada", "obi", "eze", "chi"] { before.names.insert(name, UserName(name)) }
  before.history.insert(("chi", "1"), entry_by("ada", event: :account("chi", :invited(:committee))))
  before.history.insert(("r1", "1"), entry_by("ada"))
  before.history.insert(("withdrawn", "1"), entry_by("obi"))
  put_remittance(edit before, "r1", 1_799_900)
  put_remittance(edit before, "spare", 100)
  put_expense(edit before, "waiting", cement("obi"))
  put_expense(edit before, "accepted", cement("obi", :accepted("ada")))
  put_expense(edit before, "returned", cement("obi", :returned("No receipt")))
  var after = copy before, tx = saved_state.fake_tx(user_id, now_in_tests, role.rank())
  make_edit(edit after)
  if is_logged {
    for id in ["r1", "r2", "waiting", "accepted", "returned", "new"] {
      event = true_event(before, after, id) else continue
      after.history.insert((id, "2"), entry_by(user_id, event: event))
    }
  }

  rule_broken(before, after, edit tx)
}

fn rule_broken(before: State, after: State, edit tx: saved_state.Tx) -> Text? {
  saved_state.run_rules(before, after, edit tx)
  tx.broken_rule.map(rule => Text("{rule.text()}"))
}

// Returns its id. Hashing a password takes an open store.
fn add_account(edit tx: saved_state.Tx, has_joined: Bool) -> Text {
  with Fs, Disk, FileInfo, FileControl = system.FakeDisk() {
    with saved_state.Store = database.open_in("data") {
      password = if has_joined {
        members.hash_password("a-password", database)
      } else {
        members.no_password()
      }

      copy members.add_account(edit tx, "uju", password, database).id
    }
  }
}

const truth_rule = "a new line of the history says what happened, and when"

test "only a treasurer names the project" {
  expect broken_by("ada", :treasurer, db => { db.project_name = "Town hall" }) is none
  expect broken_by("obi", :committee, db => { db.project_name = "Town hall" })
    == "only a treasurer names the project"
}

test "only a treasurer changes the remittances" {
  id = each("r1", "r2")
  expect broken_by("ada", :treasurer, db => put_remittance(edit db, id, 2_000_000)) is none
  expect broken_by("obi", :committee, db => put_remittance(edit db, id, 2_000_000))
    == "only a treasurer changes the remittances"
}

test "every change to the books goes in the history, once" {
  rule = "every change to the books goes in the history, once"
  expect broken_by("ada", :admin, is_logged: false, db => put_remittance(edit db, "r2", 5)) == rule
  expect broken_by("ada", :admin, is_logged: false, db => accept_as(edit db, "ada")) == rule

  twice = broken_by("ada", :admin, db => {
    accept_as(edit db, "ada")
    db.history.insert(("waiting", "3"), entry_by("ada", event: :accepted(bought(900_000))))
  })

  expect twice == rule
}

test "the history is only added to, in one's own name" {
  rule = "the history is only added to, in one's own name"
  expect broken_by("obi", :admin, db => db.history.put(("r1", "1"), entry_by("obi"))) == rule
  expect broken_by("obi", :admin, db => db.history.put(("r1", "3"), entry_by("ada"))) == rule
  expect broken_by("ada", :admin, db => db.history.remove(("r1", "1"))) == rule
}

// Logs one edit as every kind of event, with right and wrong figures. Only the truth may pass.
fn check_only_line(user_id: Str, subject: Str, truth: Event, make_edit: fn(edit State)) {
  (right, wrong) = (bought(900_000), bought(900_000.01))
  events: List<Event> = [
    :recorded(sent(5)), :recorded(sent(6)), :removed(sent(5), "Why"), :removed(sent(100), "Why"),
    :corrected(sent(100), sent(5), "Why"), :corrected(sent(99), sent(5), "Why"),
    :corrected(sent(100), sent(6), "Why"), :corrected(sent(5), sent(100), "Why"),
    :handed_in(right), :handed_in(wrong), :revised(right), :revised(wrong),
    :receipt_attached(right), :receipt_attached(wrong), :withdrawn(right), :withdrawn(wrong),
    :accepted(right), :accepted(wrong),
    :returned(right, "Why"), :returned(wrong, "Why"), :returned(right, "Another reason"),
    :taken_back(right, "Why"), :taken_back(wrong, "Why"), :taken_back(right, "Another reason"),
    :account("Obi", :enabled),
  ]

  expect events.has(truth)
  for event in events {
    broken = broken_by(user_id, :admin, is_logged: false, db => {
      make_edit(edit db)
      db.history.insert((subject, "2"), entry_by(user_id, event: event))
    })

    if event == truth { expect broken is none } else { expect broken == truth_rule }
  }
}

test "a change to a remittance can only be logged as what it was" {
  check_only_line("ada", "r2", :recorded(sent(5)), db => put_remittance(edit db, "r2", 5))
  check_only_line("ada", "spare", :corrected(sent(100), sent(5), "Why"), db => {
    put_remittance(edit db, "spare", 5)
  })

  check_only_line("ada", "spare", :removed(sent(100), "Why"), db => {
    db.remittances.remove("spare")
    db.naira_received -= 100
  })
}

test "a change to an expense can only be logged as what it was" {
  (item, returned) = (bought(900_000), cement("obi", :returned("Why")))
  check_only_line("obi", "new", :handed_in(item), db => put_expense(edit db, "new", cement("obi")))
  check_only_line("obi", "waiting", :withdrawn(item), db => db.expenses.remove("waiting"))
  check_only_line("obi", "waiting", :revised(bought(900_000.01)), db => {
    put_expense(edit db, "waiting", cement("obi", naira: 900_000.01))
  })

  check_only_line("ada", "waiting", :accepted(item), db => accept_as(edit db, "ada"))
  check_only_line("ada", "waiting", :returned(item, "Why"), db => {
    put_expense(edit db, "waiting", returned)
  })

  check_only_line("ada", "accepted", :taken_back(item, "Why"), db => {
    put_expense(edit db, "accepted", returned)
  })
}

// Returns the rule that an admin would break by logging this of Uju, who is an invited member,
// while taking her name from `was` to `now`.
fn broken_by_line(was: UserName?, now: UserName?, event: Event?) -> Text? {
  var tx = saved_state.fake_tx("ada", now_in_tests, Role.admin.rank()), before = State {}
  id = add_account(edit tx, has_joined: false)
  if was is some(name) { before.names.insert(id, name) }
  var after = copy before
  if now is some(name) { after.names.put(id, name) } else { after.names.remove(id) }
  if event is some(told) {
    after.history.insert((id, "2"), entry_by("ada", event: told))
  }

  rule_broken(before, after, edit tx)
}

test "a line about an account has the names that it had" {
  renamed: Event = :account("Uju", :renamed("Ujo", :member))
  expect broken_by_line("Ujo", "Uju", renamed) is none
  expect broken_by_line("Uje", "Uju", renamed) == truth_rule
  expect broken_by_line("Ujo", "Uje", renamed) == truth_rule
  expect broken_by_line("Uju", "Uju", :account("Uju", :renamed("Uju", :member))) == truth_rule
  expect broken_by_line("Uju", "Uju", :account("Uju", :name_corrected("Uju"))) == truth_rule
  expect broken_by_line("Uju ", "Uju", :account("Uju", :renamed("Uju ", :member))) == truth_rule
  expect broken_by_line("Uju", "Uju", :account("Obi", :enabled)) == truth_rule
  expect broken_by_line("Uju", "Uju", :account("Uju", :invited(:member))) == truth_rule
  expect broken_by_line("Uju", "Uju", :account("Uju", :invitation_canceled)) == truth_rule
}

test "a new line about an account says how it now stands" {
  rule = "a new line about an account says how it now stands"
  expect broken_by_line("Uju", "Uju", :account("Uju", :enabled)) is none
  expect broken_by_line("Uju", "Uju", :account("Uju", :role_changed(:admin, :member))) is none
  expect broken_by_line("Uju", "Uju", :account("Uju", :role_changed(:member, :admin))) == rule
  expect broken_by_line("Uju", "Uju", :account("Uju", :role_changed(:member, :member))) == rule
  expect broken_by_line("Uju", "Uju", :account("Uju", :disabled)) == rule
  expect broken_by_line(none, "Uju", :account("Uju", :invited(:committee))) == rule
  expect broken_by_line("Uju", none, :account("Uju", :invitation_canceled)) == rule
}

test "a line can't be backdated, or tell of something that didn't happen" {
  backdated = broken_by("ada", :admin, is_logged: false, db => {
    put_remittance(edit db, "r2", 5)
    db.history.insert(
      ("r2", "2"),
      entry_by("ada", event: :recorded(sent(5)), at: now_in_tests - 1s),
    )
  })

  expect backdated == truth_rule

  unchanged = sent(1_799_900)
  (subject, event): (Text, Event) =
    each(("waiting", :accepted(bought(900_000))), ("r1", :corrected(unchanged, unchanged, "Why")))
  made_up = entry_by("ada", event: event)
  expect broken_by("ada", :admin, db => db.history.insert((subject, "3"), made_up)) == truth_rule
}

fn scan(words: Str) -> SavedFile {
  SavedFile { file: fake_file(words), name: "receipt.pdf", media_type: "application/pdf" }
}

// Returns the rule that Ada would break by returning cement that has receipt A, with a line that
// holds `kept`.
fn broken_by_keeping(status: Status, kept: SavedFile?) -> Text? {
  var tx = saved_state.fake_tx("ada", now_in_tests, Role.treasurer.rank()), before = State {}
  expense = Expense { purchase: bought(900_000), receipt: scan("A"), status }
  put_remittance(edit before, "r1", 900_000)
  put_expense(edit before, "cement", Private("obi", expense))
  var after = copy before
  put_expense(edit after, "cement", Private("obi", Expense { ..expense, status: :returned("Why") }))
  event = true_event(before, after, "cement") else panic("it has changed")
  after.history.insert(("cement", "1"), Private("ada", Entry {
    at: now_in_tests,
    event,
    receipt: kept,
  }))

  rule_broken(before, after, edit tx)
}

test "the history keeps each receipt that stops being accepted, and no other" {
  rule = "the history keeps each receipt that stops being accepted, and no other"
  expect broken_by_keeping(:accepted("eze"), scan("A")) is none
  expect broken_by_keeping(:accepted("eze"), scan("B")) == rule
  expect broken_by_keeping(:accepted("eze"), none) == rule
  expect broken_by_keeping(:waiting, none) is none
  expect broken_by_keeping(:waiting, scan("A")) == rule
}

test "the totals are the sums of the rows" {
  expect broken_by("ada", :treasurer, db => { db.naira_received += 0.01 })
    == "the naira received is the sum of the remittances"
  expect broken_by("ada", :treasurer, db => { db.naira_accepted -= 0.01 })
    == "the naira accepted is the sum of the accepted expenses"
}

test "the books can't begin with money that no remittance brought" {
  var tx = saved_state.fake_tx("ada", now_in_tests)
  books = State { naira_received: 5 }
  expect rule_broken(books, books, edit tx) == "the books begin with the right totals"
}

test "accepted spending never exceeds the naira received" {
  rule = "accepted spending never exceeds the naira received"
  expect broken_by("ada", :treasurer, db => put_remittance(edit db, "r1", 899_900)) is none
  expect broken_by("ada", :treasurer, db => put_remittance(edit db, "r1", 899_899.99)) == rule

  overspent = broken_by("ada", :treasurer, db => {
    put_remittance(edit db, "r1", 1_799_899.99)
    accept_as(edit db, "ada")
  })

  expect overspent == rule
}
