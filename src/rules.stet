// The rules that run after every change, whichever mutation made it. If one is broken, nothing is
// saved. Each `proved require` has `stet prove` show that no mutation can break that rule.
part of state

pub State is saved_state.Stored {
  keeps_members = true
  keeps_jobs = true
  staff_role = Role.treasurer.rank()  // The lowest rank for an export that takes `Staff`.

  fn rules(before: State, after: State, edit tx: saved_state.Tx) {
    // A new table won't compile until it's listed here.
    State { names, remittances, expenses } = after
    is_treasurer = tx.role >= Role.treasurer.rank()

    only_own_name = names.all_changes(before.names, (id, _, _) => id == tx.user_id)
    tx.guard_rule("only an officer sets someone else's name", only_own_name or is_treasurer)

    by_treasurer = remittances.all_changes(before.remittances, (_, _, _) => is_treasurer)
    kept_remittances = tx.keeps_rule("only a treasurer changes the remittances", by_treasurer)
    proved require kept_remittances

    in_own_name = expenses.all_changes(before.expenses, (_, old_row, new_row) => {
      match (old_row, new_row) {
        (none, some(added)) => added.owner == tx.user_id and tx.role >= Role.committee.rank()
        (some(was), some(now)) => was.owner == now.owner
        else => true
      }
    })

    kept_names = tx.keeps_rule("an expense stays in the name of whoever entered it", in_own_name)
    proved require kept_names
  }
}
