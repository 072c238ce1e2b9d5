// These break each rule about accounts on purpose. state.tests has `rule_broken`.

test "only an admin sets a role" {
  role = each(Role.treasurer, :admin)
  var tx = saved_state.fake_tx("ada", now_in_tests, role.rank())
  id = add_account(edit tx, has_joined: true)
  members.set_role(edit tx, id, Role.committee.rank(), members.allowed_by_app(), database)
  broken = rule_broken(State {}, State {}, edit tx)
  if role is :admin { expect broken is none } else { expect broken == "only an admin sets a role" }
}

// Returns the rule that this officer would break by making that change to Uju's account.
// `was_listed` and `is_listed` say whether she's down as disabled by a treasurer, before and after.
fn broken_by_officer(
  role: Role,
  change: AccountChange?,
  was_listed: Bool,
  is_listed: Bool,
) -> Text? {
  var tx = saved_state.fake_tx("ada", now_in_tests, role.rank()), before = State {}
  id = add_account(edit tx, has_joined: true)
  if change is some(:disabled) {
    members.disable(edit tx, id, members.allowed_by_app(), database)
  }

  before.names.insert(id, "Uju")
  if was_listed { before.disabled_by_treasurer.insert(id, ()) }
  var after = copy before
  if is_listed {
    after.disabled_by_treasurer.put(id, ())
  } else {
    after.disabled_by_treasurer.remove(id)
  }

  if change is some(told) {
    after.history.insert((id, "1"), entry_by("ada", event: :account("Uju", told)))
  }

  rule_broken(before, after, edit tx)
}

test "a treasurer only enables someone whom a treasurer disabled" {
  rule = "a treasurer only enables someone whom a treasurer disabled"
  expect broken_by_officer(:treasurer, :enabled, was_listed: true, is_listed: false) is none
  expect broken_by_officer(:admin, :enabled, was_listed: false, is_listed: false) is none
  expect broken_by_officer(:treasurer, :enabled, was_listed: false, is_listed: false) == rule
  expect broken_by_officer(:admin, :enabled, was_listed: true, is_listed: true) == rule

  expect broken_by_officer(:treasurer, :disabled, was_listed: false, is_listed: true) is none
  expect broken_by_officer(:admin, :disabled, was_listed: false, is_listed: false) is none
  expect broken_by_officer(:admin, :disabled, was_listed: true, is_listed: true) == rule
  expect broken_by_officer(:treasurer, none, was_listed: false, is_listed: true) == rule
}
