// Who may enter, change and decide on an expense, and in what order.
part of state

fn expense_rules(before: State, after: State, edit tx: saved_state.Tx) {
  expenses = after.expenses
  is_treasurer = tx.role >= Role.treasurer.rank()

  kept_owners = tx.keeps_rule(
    "an expense stays in the name of whoever entered it",
    expenses.all_changes(before.expenses, (_, was, now) => keeps_its_owner(tx, was, now)),
  )
  proved require kept_owners

  kept_not_own = tx.keeps_rule(
    "nobody accepts an expense that they entered",
    expenses.all_changes(before.expenses, (_, _, now) => is_not_self_accepted(tx, now)),
  )
  proved require kept_not_own

  kept_decisions = tx.keeps_rule(
    "only a treasurer accepts or returns",
    expenses.all_changes(
      before.expenses,
      (_, was, now) => is_treasurer or not is_decision(was, now),
    ),
  )
  proved require kept_decisions

  kept_words = tx.keeps_rule(
    "only whoever entered an expense changes or removes it, and not while it's accepted",
    expenses.all_changes(before.expenses, (_, was, now) => is_fair_edit(tx, was, now)),
  )
  proved require kept_words

  kept_order = tx.keeps_rule(
    "only a waiting expense is accepted, and only a return undoes that",
    expenses.all_changes(
      before.expenses,
      (_, was, now) => is_next_step(status_of(was), status_of(now)),
    ),
  )
  proved require kept_order

  kept_revisions = tx.keeps_rule(
    "each change to an expense gives it a higher revision",
    expenses.all_changes(before.expenses, (_, was, now) => is_later_revision(was, now)),
  )
  proved require kept_revisions

  // Or a withdrawn expense could come back with other figures, and a revision that was seen. A
  // proof doesn't know that `new_id` never repeats.
  has_new_ids = expenses.all_changes(
    before.expenses,
    (id, was, _) => was is not none or before.history.count_under(id) == 0,
  )
  tx.guard_rule("a new expense has an id that was never used", has_new_ids)
}

// An expense's row is none before it's added, and after it's removed.
fn keeps_its_owner(tx: saved_state.Tx, was: Private<Expense>?, now: Private<Expense>?) -> Bool {
  match (was, now) {
    (none, some(added)) => added.owner == tx.user_id and tx.role >= Role.committee.rank()
    (some(earlier), some(later)) => earlier.owner == later.owner
    else => true
  }
}

fn is_not_self_accepted(tx: saved_state.Tx, now: Private<Expense>?) -> Bool {
  row = now else return true
  :accepted(by) = opened(row).status else return true
  by == tx.user_id and by != row.owner
}

// Whether a change accepts an expense, returns it, or undoes its acceptance.
fn is_decision(was: Private<Expense>?, now: Private<Expense>?) -> Bool {
  (was is some(earlier) and opened(earlier).is_accepted())
    or (now is some(later) and opened(later).status is not :waiting)
}

// Anyone else can only decide on an expense, so they can't put it back to waiting either.
fn is_fair_edit(tx: saved_state.Tx, was: Private<Expense>?, now: Private<Expense>?) -> Bool {
  row = was else return true
  earlier = opened(row)
  is_theirs = row.owner == tx.user_id and tx.role >= Role.committee.rank()
  if is_theirs and not earlier.is_accepted() { return true }
  later = now.map(opened) else return false
  later.purchase == earlier.purchase
    and later.receipt == earlier.receipt
    and later.status is not :waiting
}

// Where an expense may go from each status. The first row that matches wins.
table is_next_step(was: Status?, now: Status?) -> Bool {
  some(:waiting)     | _                  => true
  some(:accepted(_)) | some(:returned(_)) => true
  some(:accepted(_)) | _                  => false
  _                  | some(:waiting)     => true
  _                  | none               => true
  _                  | _                  => false
}

fn is_later_revision(was: Private<Expense>?, now: Private<Expense>?) -> Bool {
  (some(earlier), some(later)) = (was, now) else return true
  opened(later).revision > opened(earlier).revision
}

fn status_of(row: Private<Expense>?) -> Status? { opened(try row).status }
