// The rules that run after every change, whichever mutation made it. If one is broken, nothing is
// saved. Each `proved require` has `stet prove` show that no mutation can break that rule.
part of state

pub State is saved_state.Stored {
  keeps_members = true
  keeps_jobs = true
  keeps_files = true
  staff_role = Role.treasurer.rank()  // The lowest rank for an export that takes `Staff`.

  // Who may change what.
  fn rules(before: State, after: State, edit tx: saved_state.Tx) {
    // A new table won't compile until it's listed here.
    State {
      project_name,
      union_name,
      names: _,
      disabled_by_treasurer: _,
      remittances,
      expenses,
      statements,
      history,
      naira_received: _,
      naira_accepted: _,
    } = after

    is_treasurer = tx.role >= Role.treasurer.rank()
    is_named_alike = project_name == before.project_name and union_name == before.union_name
    kept_project =
      tx.keeps_rule("only a treasurer names the project", is_named_alike or is_treasurer)
    proved require kept_project

    name_rules(before, after, edit tx)
    account_rules(before, after, edit tx)

    kept_remittances = tx.keeps_rule(
      "only a treasurer changes the remittances",
      remittances.all_changes(before.remittances, (_, _, _) => is_treasurer),
    )
    proved require kept_remittances

    expense_rules(before, after, edit tx)

    statement_rules(before, after, edit tx)

    kept_log = tx.keeps_rule(
      "every change to the books goes in the history, once",
      remittances.all_changes(
        before.remittances,
        (id, _, _) => has_one_new_entry(before, after, id),
      )
        and expenses.all_changes(
          before.expenses,
          (id, _, _) => has_one_new_entry(before, after, id),
        )
        and statements.all_changes(
          before.statements,
          (number, _, _) => has_one_new_entry(before, after, statement_rows.subject(number)),
        ),
    )
    proved require kept_log

    kept_history = tx.keeps_rule(
      "the history is only added to, in one's own name",
      history.all_changes(
        before.history,
        (_, was, now) => was is none and now?.owner == tx.user_id,
      ),
    )
    proved require kept_history

    kept_truth = tx.keeps_rule(
      "a new line of the history says what happened, and when",
      history.all_changes(before.history, ((subject, _), _, now) => {
        entry = now.map(opened) else return true
        entry.at == tx.now and is_what_happened(entry.event, before, after, subject)
      }),
    )
    proved require kept_truth

    kept_receipts = tx.keeps_rule(
      "the history keeps each receipt that stops being accepted, and no other",
      history.all_changes(before.history, ((subject, _), _, now) => {
        entry = now.map(opened) else return true
        entry.receipt == receipt_to_keep(before.expenses.get(subject), expenses.get(subject))
      }),
    )
    proved require kept_receipts

    fits_accounts = history.all_changes(before.history, ((subject, _), _, now) => {
      some(:account(_, change)) = now.map(opened)?.event else return true
      is_how_it_stands(change, tx.members.get(subject))
    })

    tx.guard_rule("a new line about an account says how it now stands", fits_accounts)
  }

  // How the amounts agree. A new release also tests these on the rows that it starts with.
  fn invariants(before: State, after: State, edit checks: saved_state.Checks) {
    received = after.remittances.total_change(before.remittances, received_kobo)
    kept_received = checks.keeps_rule(
      "the naira received is the sum of the remittances",
      received == i128(after.naira_received.units) - i128(before.naira_received.units),
    )
    proved require kept_received

    accepted = after.expenses.total_change(before.expenses, accepted_kobo)
    kept_accepted = checks.keeps_rule(
      "the naira accepted is the sum of the accepted expenses",
      accepted == i128(after.naira_accepted.units) - i128(before.naira_accepted.units),
    )
    proved require kept_accepted

    // The books begin covered, so they always are.
    kept_covered = checks.keeps_rule(
      "accepted spending never exceeds the naira received",
      is_covered(after) or not is_covered(before),
    )
    proved require kept_covered

    // A start has an empty `before`. A proof needs to see the rows added up there.
    starts_right = before.remittances.size() > 0 or has_right_totals(after)
    checks.guard_rule("the books begin with the right totals", starts_right)

    // So any books that the server has are valid, which the claims in books.stet rely on.
    proved require if before.is_valid() and starts_right and checks.have_passed() {
      after.is_valid()
    }
  }
}

// The totals are the sums of the rows, and there's money behind all the accepted spending.
pub spec fn State.is_valid(self) -> Bool {
  @naira_received.units == @remittances.entries().sum(row => received_kobo(row.1))
    and @naira_accepted.units == @expenses.entries().sum(row => accepted_kobo(row.1))
    and @naira_accepted <= @naira_received
}

fn has_right_totals(books: State) -> Bool {
  claim result == books.is_valid()

  received = books.remittances.all().to_list().sum(row => received_kobo(row.1))
  accepted = books.expenses.all().to_list().sum(row => accepted_kobo(row.1))
  received == books.naira_received.units
    and accepted == books.naira_accepted.units
    and is_covered(books)
}

pub proof fn new_books_are_valid() { claim State {}.is_valid() }

fn is_covered(books: State) -> Bool { books.naira_accepted <= books.naira_received }

pub fn received_kobo(row: Remittance) -> Int { row.transfer.naira.units }

pub fn accepted_kobo(row: Private<Expense>) -> Int {
  expense = opened(row)
  if expense.is_accepted() { expense.purchase.naira.units } else { 0 }
}

// The rules see every row, but can't show it to anyone.
fn opened<T: Copy + Owned>(row: Private<T>) -> T {
  row.read(private_rows.read_as(row.owner)) else never
}

// What's in a row, for a claim. No code can call this.
pub spec fn inside<T: Copy + Owned>(row: Private<T>) -> T { opened(row) }
