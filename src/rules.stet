// The rules that run after every change, whichever mutation made it. If one is broken, nothing is
// saved. Each `proved require` has `stet prove` show that no mutation can break that rule.
part of state

pub State is saved_state.Stored {
  keeps_members = true
  keeps_jobs = true
  staff_role = Role.treasurer.rank()  // The lowest rank for an export that takes `Staff`.

  fn rules(before: State, after: State, edit tx: saved_state.Tx) {
    State { names, remittances } = after  // A new table won't compile until it's listed here.
    is_treasurer = tx.role >= Role.treasurer.rank()

    only_own_name = names.all_changes(before.names, (id, _, _) => id == tx.user_id)
    tx.guard_rule("only an officer sets someone else's name", only_own_name or is_treasurer)

    by_treasurer = remittances.all_changes(before.remittances, (_, _, _) => is_treasurer)
    kept_remittances = tx.keeps_rule("only a treasurer changes the remittances", by_treasurer)
    proved require kept_remittances
  }
}
