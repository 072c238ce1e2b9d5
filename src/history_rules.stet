// Which changes need a line in the history, and what that has to say. This works from the rows
// before and after a change, and shares nothing with the mutations that write the lines.
part of state

fn history_rules(before: State, after: State, edit tx: saved_state.Tx) {
  State { remittances, expenses, statements, history, .. } = after

  kept_log = tx.keeps_rule(
    "every change to the books goes in the history, once",
    remittances.all_changes(before.remittances, (id, _, _) => has_one_new_entry(before, after, id))
      and expenses.all_changes(before.expenses, (id, _, _) => has_one_new_entry(before, after, id))
      and statements.all_changes(
        before.statements,
        (number, _, _) => has_one_new_entry(before, after, statement_rows.subject(number)),
      ),
  )
  proved require kept_log

  kept_history = tx.keeps_rule(
    "the history is only added to, in one's own name",
    history.all_changes(before.history, (_, was, now) => was is none and now?.owner == tx.user_id),
  )
  proved require kept_history

  kept_truth = tx.keeps_rule(
    "a new line of the history says what happened, and when",
    history.all_changes(before.history, ((subject, _), _, now) => {
      entry = now.map(opened) else return true
      entry.at == tx.now and is_what_happened(entry.event, before, after, subject)
    }),
  )
  proved require kept_truth

  kept_receipts = tx.keeps_rule(
    "the history keeps each receipt that stops being accepted, and no other",
    history.all_changes(before.history, ((subject, _), _, now) => {
      entry = now.map(opened) else return true
      entry.receipt == receipt_to_keep(before.expenses.get(subject), expenses.get(subject))
    }),
  )
  proved require kept_receipts

  fits_accounts = history.all_changes(before.history, ((subject, _), _, now) => {
    some(:account(_, change)) = now.map(opened)?.event else return true
    is_how_it_stands(change, tx.members.get(subject))
  })

  tx.guard_rule("a new line about an account says how it now stands", fits_accounts)
}

fn has_one_new_entry(before: State, after: State, subject: Str) -> Bool {
  after.history.count_under(subject) == before.history.count_under(subject) + 1
}

// Whether the event is all that happened to its subject, with the right figures and reason.
pub fn is_what_happened(event: Event, before: State, after: State, subject: Str) -> Bool {
  (sent_before, sent_after) = (before.remittances.get(subject), after.remittances.get(subject))
  (spent_before, spent_after) = (before.expenses.get(subject), after.expenses.get(subject))
  if event is :account(name, change) {
    sent_before == sent_after
      and spent_before == spent_after
      and has_right_names(name, change, before.names.get(subject), after.names.get(subject))
  } else if event is :closed(number, _) | :reopened(number, _) {
    sent_before == sent_after
      and spent_before == spent_after
      and subject == statement_rows.subject(number)
      and tells_of_statement(event, before.statements.get(number), after.statements.get(number))
  } else if spent_before == spent_after {
    tells_of_remittance(event, sent_before?.transfer, sent_after?.transfer)
  } else {
    sent_before == sent_after
      and tells_of_expense(event, spent_before.map(opened), spent_after.map(opened))
  }
}

fn has_right_names(name: Str, change: AccountChange, was: UserName?, now: UserName?) -> Bool {
  match change {
    :invited(_) => was is none and now == name
    :renamed(earlier, _) | :name_corrected(earlier) =>
      was == earlier and now == name and not read_alike(earlier, name)
    :invitation_canceled => was == name and now is none
    :role_changed(_, _) | :disabled | :enabled => was is not none and now == name
  }
}

// The rules only see an account as a change has left it. A rename gives the role from before any
// change of role that comes with it.
fn is_how_it_stands(change: AccountChange, account: members.Member?) -> Bool {
  match change {
    :invited(role) => account?.role == role.rank()
    :role_changed(was, now) => account?.role == now.rank() and was != now
    :renamed(_, _) => account?.invited == true
    :name_corrected(_) => account?.invited == false
    :invitation_canceled => account is none
    :disabled => account?.disabled == true
    :enabled => account?.disabled == false
  }
}

fn tells_of_statement(event: Event, was: Statement?, now: Statement?) -> Bool {
  match event {
    :closed(_, through) => was is none and now?.figures.period.through == through
    :reopened(_, reason) =>
      was is some(earlier) and earlier.reopened is none and now?.reopened?.reason == reason
    else => false
  }
}

fn tells_of_remittance(event: Event, was: Transfer?, now: Transfer?) -> Bool {
  match event {
    :recorded(transfer) => was is none and now == transfer
    :corrected(earlier, later, _) => was == earlier and now == later and was != now
    :removed(transfer, _) => was == transfer and now is none
    else => false
  }
}

fn tells_of_expense(event: Event, was: Expense?, now: Expense?) -> Bool {
  match (was, now) {
    (none, some(added)) => event == :handed_in(added.purchase) and added.status is :waiting
    (some(gone), none) => event == :withdrawn(gone.purchase) and not gone.is_accepted()
    (some(earlier), some(later)) => tells_of_edit(event, earlier, later)
    (none, none) => false
  }
}

fn tells_of_edit(event: Event, was: Expense, now: Expense) -> Bool {
  (same_purchase, same_receipt) = (now.purchase == was.purchase, now.receipt == was.receipt)
  is_decided_as_it_stood = same_purchase and same_receipt
  match (was.status, now.status) {
    (:waiting | :returned(_), :waiting) => match event {
      :revised(purchase) => purchase == now.purchase and same_receipt
      :receipt_attached(purchase) =>
        purchase == now.purchase and same_purchase and now.receipt is not none
      else => false
    }
    (:waiting, :accepted(_)) => is_decided_as_it_stood and event == :accepted(now.purchase)
    (:waiting, :returned(reason)) =>
      is_decided_as_it_stood and event == :returned(now.purchase, reason)
    (:accepted(_), :returned(reason)) =>
      is_decided_as_it_stood and event == :taken_back(now.purchase, reason)
    else => false
  }
}

// Members could open an accepted expense's receipt, so any change to that expense has to keep it.
fn receipt_to_keep(was: Private<Expense>?, now: Private<Expense>?) -> SavedFile? {
  earlier = opened(try was)
  if earlier.is_accepted() and was != now { earlier.receipt } else { none }
}
