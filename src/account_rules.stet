// Who may give an account a role, and who may let it back in.
part of state

fn account_rules(before: State, after: State, edit tx: saved_state.Tx) {
  State { disabled_by_treasurer, history, .. } = after
  is_admin = tx.role >= Role.admin.rank()

  // This rests on the library's accounts, which a proof can't see.
  tx.guard_rule("only an admin sets a role", is_admin or tx.members.new_roles().is_empty())

  // The rules can't see whether an account was disabled, but each such change has a line.
  kept_shut_out = tx.keeps_rule(
    "a treasurer only enables someone whom a treasurer disabled",
    history.all_changes(before.history, ((id, _), _, now) => match now.map(opened)?.event {
      some(:account(_, :disabled)) => disabled_by_treasurer.has(id) != is_admin
      some(:account(_, :enabled)) =>
        not disabled_by_treasurer.has(id) and (is_admin or before.disabled_by_treasurer.has(id))
      else => true
    })
      and disabled_by_treasurer.all_changes(before.disabled_by_treasurer, (id, _, now) => {
        now is none or (not is_admin and has_one_new_entry(before, after, id))
      }),
  )
  proved require kept_shut_out
}
