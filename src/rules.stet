// The rules that run after every change, whichever mutation made it. If one is broken, nothing is
// saved. Each `proved require` has `stet prove` show that no mutation can break that rule.
//
// This file has the rules about the project's name, the remittances and the totals. Each other
// subject has a file of its own, such as name_rules.stet, with its tests beside it.
part of state

pub State is saved_state.Stored {
  keeps_members = true
  keeps_jobs = true
  keeps_files = true
  staff_role = Role.treasurer.rank()  // The lowest rank for an export that takes `Staff`.

  // If a change breaks several, the log names the first.
  fn rules(before: State, after: State, edit tx: saved_state.Tx) {
    // A new table won't compile until it's listed here, so give it rules too.
    State {
      project_name,
      union_name,
      names: _,
      disabled_by_treasurer: _,
      remittances: _,
      expenses: _,
      statements: _,
      history: _,
      naira_received: _,
      naira_accepted: _,
    } = after

    // This rule has to stay here. A function only hands its helpers' `proved require` lines on to
    // the mutations if it has one of its own.
    is_treasurer = tx.role >= Role.treasurer.rank()
    is_named_alike = project_name == before.project_name and union_name == before.union_name
    kept_project =
      tx.keeps_rule("only a treasurer names the project", is_named_alike or is_treasurer)
    proved require kept_project

    name_rules(before, after, edit tx)
    account_rules(before, after, edit tx)
    remittance_rules(before, after, edit tx)
    expense_rules(before, after, edit tx)
    statement_rules(before, after, edit tx)
    history_rules(before, after, edit tx)
  }

  // How the amounts agree. A new release also tests these on the rows that it starts with.
  fn invariants(before: State, after: State, edit checks: saved_state.Checks) {
    received = after.remittances.total_change(before.remittances, received_kobo)
    kept_received = checks.keeps_rule(
      "the naira received is the sum of the remittances",
      received == i128(after.naira_received.units) - i128(before.naira_received.units),
    )
    proved require kept_received

    accepted = after.expenses.total_change(before.expenses, accepted_kobo)
    kept_accepted = checks.keeps_rule(
      "the naira accepted is the sum of the accepted expenses",
      accepted == i128(after.naira_accepted.units) - i128(before.naira_accepted.units),
    )
    proved require kept_accepted

    // The books begin covered, so they always are.
    kept_covered = checks.keeps_rule(
      "accepted spending never exceeds the naira received",
      is_covered(after) or not is_covered(before),
    )
    proved require kept_covered

    // A start has an empty `before`. A proof needs to see the rows added up there.
    starts_right = before.remittances.size() > 0 or has_right_totals(after)
    checks.guard_rule("the books begin with the right totals", starts_right)

    // So any books that the server has are valid, which the claims in books.stet rely on.
    proved require if before.is_valid() and starts_right and checks.have_passed() {
      after.is_valid()
    }
  }
}

// ## The remittances

fn remittance_rules(before: State, after: State, edit tx: saved_state.Tx) {
  remittances = after.remittances
  is_treasurer = tx.role >= Role.treasurer.rank()
  kept_remittances = tx.keeps_rule(
    "only a treasurer changes the remittances",
    remittances.all_changes(before.remittances, (_, _, _) => is_treasurer),
  )
  proved require kept_remittances
}

// ## The totals

// The totals are the sums of the rows, and there's money behind all the accepted spending.
pub spec fn State.is_valid(self) -> Bool {
  @naira_received.units == @remittances.entries().sum(row => received_kobo(row.1))
    and @naira_accepted.units == @expenses.entries().sum(row => accepted_kobo(row.1))
    and @naira_accepted <= @naira_received
}

fn has_right_totals(books: State) -> Bool {
  claim result == books.is_valid()

  received = books.remittances.all().to_list().sum(row => received_kobo(row.1))
  accepted = books.expenses.all().to_list().sum(row => accepted_kobo(row.1))
  received == books.naira_received.units
    and accepted == books.naira_accepted.units
    and is_covered(books)
}

pub proof fn new_books_are_valid() { claim State {}.is_valid() }

fn is_covered(books: State) -> Bool { books.naira_accepted <= books.naira_received }

pub fn received_kobo(row: Remittance) -> Int { row.transfer.naira.units }

pub fn accepted_kobo(row: Private<Expense>) -> Int {
  expense = opened(row)
  if expense.is_accepted() { expense.purchase.naira.units } else { 0 }
}

// ## Private rows

// The rules see every row, but can't show it to anyone.
fn opened<T: Copy + Owned>(row: Private<T>) -> T {
  row.read(private_rows.read_as(row.owner)) else never
}

// What's in a row, for a claim. No code can call this.
pub spec fn inside<T: Copy + Owned>(row: Private<T>) -> T { opened(row) }
