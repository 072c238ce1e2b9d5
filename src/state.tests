// What the rules' tests share. Each rule is broken on purpose, in the .tests file beside it. The
// mutations never break one, so nothing else would notice if a rule were weakened or removed.
import system
import ../share/money { NairaAmount }
import ./helpers { purchase, transfer }

fn cement(
  entered_by: Str,
  status: Status = :waiting,
  naira: NairaAmount = 900_000,
) -> Private<Expense> {
  Private(entered_by, Expense { purchase: bought(naira), status })
}

fn bought(naira: NairaAmount) -> Purchase { purchase("2027-01-10", naira, "Cement") }

fn sent(naira: NairaAmount) -> Transfer { transfer("2027-01-04", 1_000, naira) }

const now_in_tests = Moment.epoch() + 500_000h  // In January 2027, on the 15th.

fn entry_by(
  user_id: Str,
  event: Event = :recorded(transfer("2027-01-04", 1, 1)),
  at: Moment = now_in_tests,
) -> Private<Entry> {
  Private(user_id, Entry { at, event })
}

// The line that an honest mutation would write, if the subject has changed.
fn true_event(before: State, after: State, id: Str) -> Event? {
  match (before.remittances.get(id)?.transfer, after.remittances.get(id)?.transfer) {
    (none, some(added)) => return :recorded(added)
    (some(gone), none) => return :removed(gone, "Recorded twice")
    (some(was), some(now)) => return if was == now { none } else { :corrected(was, now, "A slip") }
    (none, none) => {}
  }

  (was, now) = (before.expenses.get(id).map(opened), after.expenses.get(id).map(opened))
  if was == now { return none }
  item = (now else try was).purchase
  match (was?.status, now?.status) {
    (none, _) => :handed_in(item)
    (_, none) => :withdrawn(item)
    (_, some(:waiting)) => :revised(item)
    (_, some(:accepted(_))) => :accepted(item)
    (some(:accepted(_)), some(:returned(reason))) => :taken_back(item, reason)
    (_, some(:returned(reason))) => :returned(item, reason)
  }
}

fn put_remittance(edit db: State, id: Str, naira: NairaAmount) {
  db.naira_received += naira - (db.remittances.get(id)?.transfer.naira else 0)
  db.remittances.put(id, Remittance { transfer: sent(naira) })
}

// Keeps the total and the revision as a mutation would.
fn put_expense(edit db: State, id: Str, changed: Private<Expense>) {
  revision = (db.expenses.get(id).map(opened)?.revision else 0) + 1
  row = Private(changed.owner, Expense { ..opened(changed), revision })
  change = accepted_kobo(row) - (db.expenses.get(id).map(accepted_kobo) else 0)
  db.naira_accepted += Naira.units(change)
  db.expenses.put(id, row)
}

fn accept_as(edit db: State, name: Str) {
  put_expense(edit db, "waiting", cement("obi", :accepted(name)))
}

// Returns the rule that this person would break by this edit. To begin with, ₦1,800,000 has
// arrived, ₦100 of it in a second remittance, and Obi has handed in three lots of cement. Ada has
// accepted one, and returned another. She has also invited Chi.
fn broken_by(user_id: Str, role: Role, is_logged: Bool = true, make_edit: fn(edit State)) -> Text? {
  var before = State {}
  for name in ["ada", "obi", "eze", "chi"] { before.names.insert(name, UserName(name)) }
  before.history.insert(("chi", "1"), entry_by("ada", event: :account("chi", :invited(:committee))))
  before.history.insert(("r1", "1"), entry_by("ada"))
  before.history.insert(("withdrawn", "1"), entry_by("obi"))
  put_remittance(edit before, "r1", 1_799_900)
  put_remittance(edit before, "spare", 100)
  put_expense(edit before, "waiting", cement("obi"))
  put_expense(edit before, "accepted", cement("obi", :accepted("ada")))
  put_expense(edit before, "returned", cement("obi", :returned("No receipt")))
  var after = copy before, tx = saved_state.fake_tx(user_id, now_in_tests, role.rank())
  make_edit(edit after)
  if is_logged {
    for id in ["r1", "r2", "waiting", "accepted", "returned", "new"] {
      event = true_event(before, after, id) else continue
      after.history.insert((id, "2"), entry_by(user_id, event: event))
    }
  }

  rule_broken(before, after, edit tx)
}

fn rule_broken(before: State, after: State, edit tx: saved_state.Tx) -> Text? {
  saved_state.run_rules(before, after, edit tx)
  tx.broken_rule.map(rule => Text("{rule.text()}"))
}

// Returns its id. Hashing a password takes an open store.
fn add_account(edit tx: saved_state.Tx, has_joined: Bool) -> Text {
  with Fs, Disk, FileInfo, FileControl = system.FakeDisk() {
    with saved_state.Store = database.open_in("data") {
      password = if has_joined {
        members.hash_password("a-password", database)
      } else {
        members.no_password()
      }

      copy members.add_account(edit tx, "uju", password, database).id
    }
  }
}

const truth_rule = "a new line of the history says what happened, and when"
