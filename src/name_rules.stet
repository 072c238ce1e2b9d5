// Who may give a person a name, and which names may be saved.
part of state

fn name_rules(before: State, after: State, edit tx: saved_state.Tx) {
  State { names, history, .. } = after
  is_treasurer = tx.role >= Role.treasurer.rank()
  is_admin = tx.role >= Role.admin.rank()

  only_own_name = names.all_changes(before.names, (id, _, _) => id == tx.user_id)
  kept_others =
    tx.keeps_rule("only an officer sets someone else's name", only_own_name or is_treasurer)
  proved require kept_others

  // The names that were repeated before this rule are left alone.
  has_own_names = names.all_changes(before.names, (_, _, now) => {
    if now is some(name) { names.count_by(it => it.name_key, name_key(name)) == 1 } else { true }
  })

  tx.guard_rule("no account is given a name that another has", has_own_names)

  // A UserName isn't empty, so one that's clean isn't blank.
  has_clean_names = names.all_changes(before.names, (_, _, now) => {
    if now is some(name) { name == cleaned(name) } else { true }
  })

  tx.guard_rule("a name is cleaned before it's given", has_clean_names)

  // This rests on the library's accounts, which a proof can't see.
  is_fairly_renamed = names.all_changes(before.names, (id, was, _) => {
    was is none or is_invitee_of_officer(tx, id) or has_new_correction(before, after, id)
  })

  tx.guard_rule(
    "a name is only changed by a correction, or by an officer before its owner has joined",
    is_fairly_renamed,
  )

  // The history looks its authors' names up as it's read, and gets an old one from the line that
  // corrected it.
  keeps_authors = names.all_changes(before.names, (id, _, _) => {
    before.history.count_by(it => it.author, id) == 0 or has_new_correction(before, after, id)
  })

  tx.guard_rule("the name of a line's author only changes by a correction", keeps_authors)

  kept_subjects = tx.keeps_rule(
    "someone whom a line names is only renamed or removed with another line",
    names.all_changes(before.names, (id, was, _) => {
      earlier = before.history.count_under(id)
      was is none or earlier == 0 or history.count_under(id) > earlier
    }),
  )
  proved require kept_subjects

  kept_corrections = tx.keeps_rule(
    "only an admin corrects a name",
    history.all_changes(before.history, (_, _, now) => is_admin or not is_correction(now)),
  )
  proved require kept_corrections
}

// There's no account if the change has canceled the invitation.
fn is_invitee_of_officer(tx: saved_state.Tx, id: Str) -> Bool {
  tx.role >= Role.treasurer.rank() and id != tx.user_id and tx.members.get(id)?.invited != false
}

// Whether the change adds one line about the account, which is its last, and corrects its name.
fn has_new_correction(before: State, after: State, id: Str) -> Bool {
  key = after.history.all().under(id).reversed().limit(1).keys().first() else return false
  has_one_new_entry(before, after, id)
    and not before.history.has(key)
    and is_correction(after.history.get(key))
}

fn is_correction(line: Private<Entry>?) -> Bool {
  line.map(opened)?.event is some(:account(_, :name_corrected(_)))
}
