// The rules that run after every change, whichever mutation made it. If one is broken, nothing is
// saved. Each `proved require` has `stet prove` show that no mutation can break that rule.
part of state

pub State is saved_state.Stored {
  keeps_members = true
  keeps_jobs = true
  keeps_files = true
  staff_role = Role.treasurer.rank()  // The lowest rank for an export that takes `Staff`.

  // Who may change what.
  fn rules(before: State, after: State, edit tx: saved_state.Tx) {
    // A new table won't compile until it's listed here.
    State {
      project_name,
      union_name,
      names,
      remittances,
      expenses,
      history,
      naira_received: _,
      naira_accepted: _,
    } = after

    is_treasurer = tx.role >= Role.treasurer.rank()

    is_named_alike = project_name == before.project_name and union_name == before.union_name
    tx.guard_rule("only a treasurer names the project", is_named_alike or is_treasurer)

    only_own_name = names.all_changes(before.names, (id, _, _) => id == tx.user_id)
    tx.guard_rule("only an officer sets someone else's name", only_own_name or is_treasurer)

    by_treasurer = remittances.all_changes(before.remittances, (_, _, _) => is_treasurer)
    kept_remittances = tx.keeps_rule("only a treasurer changes the remittances", by_treasurer)
    proved require kept_remittances

    in_own_name = expenses.all_changes(before.expenses, (_, was, now) => match (was, now) {
      (none, some(added)) => added.owner == tx.user_id and tx.role >= Role.committee.rank()
      (some(earlier), some(later)) => earlier.owner == later.owner
      else => true
    })

    kept_names = tx.keeps_rule("an expense stays in the name of whoever entered it", in_own_name)
    proved require kept_names

    not_own = expenses.all_changes(before.expenses, (_, _, now) => {
      row = now else return true
      :accepted(by) = opened(row).status else return true
      by == tx.user_id and by != row.owner
    })

    kept_not_own = tx.keeps_rule("nobody accepts an expense that they entered", not_own)
    proved require kept_not_own

    decided_by_treasurer = expenses.all_changes(before.expenses, (_, was, now) => {
      is_treasurer or not is_decision(was.map(opened), now.map(opened))
    })

    kept_decisions = tx.keeps_rule("only a treasurer accepts or returns", decided_by_treasurer)
    proved require kept_decisions

    only_own_words = expenses.all_changes(before.expenses, (_, was, now) => {
      row = was else return true
      (earlier, later) = (opened(row), now.map(opened))
      is_intact = later is some(kept)
        and kept.purchase == earlier.purchase
        and kept.receipt == earlier.receipt
      is_intact or (row.owner == tx.user_id and not earlier.is_accepted())
    })

    kept_words = tx.keeps_rule(
      "only whoever entered an expense changes or removes it, and not while it's accepted",
      only_own_words,
    )
    proved require kept_words

    is_logged = remittances.all_changes(
      before.remittances,
      (id, _, _) => has_new_entry(before, after, id),
    ) and expenses.all_changes(before.expenses, (id, _, _) => has_new_entry(before, after, id))
    kept_log = tx.keeps_rule("every change to the books goes in the history", is_logged)
    proved require kept_log

    only_adds =
      history.all_changes(before.history, (_, was, now) => was is none and now?.owner == tx.user_id)
    kept_history = tx.keeps_rule("the history is only added to, in one's own name", only_adds)
    proved require kept_history
  }

  // How the amounts agree. A new release also tests these on the rows that it starts with.
  fn invariants(before: State, after: State, edit checks: saved_state.Checks) {
    received = after.remittances.total_change(before.remittances, it => it.transfer.naira.units)
    kept_received = checks.keeps_rule(
      "the naira received is the sum of the remittances",
      received == i128(after.naira_received.units) - i128(before.naira_received.units),
    )
    proved require kept_received

    accepted = after.expenses.total_change(before.expenses, accepted_kobo)
    kept_accepted = checks.keeps_rule(
      "the naira accepted is the sum of the accepted expenses",
      accepted == i128(after.naira_accepted.units) - i128(before.naira_accepted.units),
    )
    proved require kept_accepted

    // The books begin covered, so they always are.
    kept_covered = checks.keeps_rule(
      "accepted spending never exceeds the naira received",
      is_covered(after) or not is_covered(before),
    )
    proved require kept_covered
  }
}

fn is_covered(books: State) -> Bool { books.naira_accepted <= books.naira_received }

fn has_new_entry(before: State, after: State, subject: Str) -> Bool {
  after.history.count_under(subject) > before.history.count_under(subject)
}

// Whether a change accepts an expense, returns it, or undoes its acceptance.
fn is_decision(was: Expense?, now: Expense?) -> Bool {
  was?.is_accepted() == true or (now is some(later) and later.status is not :waiting)
}

fn accepted_kobo(row: Private<Expense>) -> Int {
  expense = opened(row)
  if expense.is_accepted() { expense.purchase.naira.units } else { 0 }
}

// The rules see every row, but can't show it to anyone.
fn opened<T: Copy + Owned>(row: Private<T>) -> T {
  row.read(private_rows.read_as(row.owner)) else never
}
