// These break each rule about names on purpose. state.tests has `broken_by`.

test "only an officer sets someone else's name" {
  rule = "only an officer sets someone else's name"
  expect broken_by("uju", :member, db => db.names.put("uju", "Uju")) is none
  expect broken_by("obi", :committee, db => db.names.put("uju", "Uju")) == rule
  expect broken_by("obi", :treasurer, db => db.names.put("uju", "Uju")) is none
}

test "no account is given a name that another has" {
  rule = "no account is given a name that another has"
  expect broken_by("ada", :admin, db => db.names.put("new", "Obi Eze")) is none
  expect broken_by("ada", :admin, db => db.names.put("eze", "EZE")) is none
  expect broken_by("ada", :admin, db => db.names.put(each("new", "eze"), " OBI ")) == rule
}

test "a name is cleaned before it's given" {
  name: UserName = each("Uju ", "Uju  Eze", "U\u{200b}ju", "\u{3164}", "\u{2800}")
  expect broken_by("ada", :admin, db => db.names.put(each("new", "eze"), name))
    == "a name is cleaned before it's given"
}

test "a saved name that isn't clean can stay, and counts as its cleaned form" {
  var tx = saved_state.fake_tx("ada", now_in_tests, Role.admin.rank()), before = State {}
  before.names.insert("first", "Uche\u{2800}")
  (name, rule): (UserName, Text?) =
    each(("Uju", none), ("Uche", "no account is given a name that another has"))
  var after = copy before
  after.names.insert("second", name)
  expect rule_broken(before, after, edit tx) == rule
}

test "names that already repeat can stay" {
  var tx = saved_state.fake_tx("ada", now_in_tests, Role.admin.rank()), before = State {}
  for id in ["first", "second"] { before.names.insert(id, "Obi") }
  var after = copy before
  after.names.insert("third", "Uju")
  expect rule_broken(before, after, edit tx) is none
}

const joined_rule =
  "a name is only changed by a correction, or by an officer before its owner has joined"

test "nobody changes or removes their own name with no correction" {
  role = each(Role.member, :committee, :treasurer, :admin)
  expect broken_by("eze", role, db => db.names.put("eze", "The Chairman")) == joined_rule
  expect broken_by("eze", role, db => db.names.remove("eze")) == joined_rule
}

test "an officer can put an invitee's name right, but not a member's" {
  var tx = saved_state.fake_tx("ada", now_in_tests, Role.admin.rank())
  has_joined = each(false, true)
  var before = State {}
  id = add_account(edit tx, has_joined)
  before.names.insert(id, "Ujo")
  var after = copy before
  after.names.put(id, "Uju")
  broken = rule_broken(before, after, edit tx)
  if has_joined { expect broken == joined_rule } else { expect broken is none }
}

// Returns the rule that would be broken by taking an account's name from Ujo to Uju, with these
// lines under these ids. Its line 5 corrected an earlier name.
fn broken_by_correcting(
  lines: [(Text, AccountChange)],
  role: Role = :admin,
  has_joined: Bool = true,
  is_author: Bool = true,
) -> Text? {
  var tx = saved_state.fake_tx("ada", now_in_tests, role.rank()), before = State {}
  id = add_account(edit tx, has_joined)
  before.names.insert(id, "Ujo")
  before.history.insert((id, "5"), entry_by("ada", event: :account("Ujo", :name_corrected("Uje"))))
  if is_author { before.history.insert(("r1", "1"), entry_by(id)) }
  var after = copy before
  after.names.put(id, "Uju")
  for (line_id, change) in lines {
    after.history.insert((id, line_id), entry_by("ada", event: :account("Uju", change)))
  }

  rule_broken(before, after, edit tx)
}

test "the name of someone who has joined only changes with one new line, which corrects it" {
  correction: AccountChange = :name_corrected("Ujo")
  expect broken_by_correcting([("6", correction)], is_author: each(false, true)) is none
  expect broken_by_correcting([]) == joined_rule
  expect broken_by_correcting([("6", :enabled)]) == joined_rule
  expect broken_by_correcting([("6", :renamed("Ujo", :member))]) == joined_rule
  expect broken_by_correcting([("4", correction)]) == joined_rule
  expect broken_by_correcting([("6", correction), ("7", correction)]) == joined_rule
  expect broken_by_correcting([("6", :name_corrected("Uje"))]) == truth_rule
}

test "only an admin corrects a name, and not an invitee's" {
  lines: [(Text, AccountChange)] = [("6", :name_corrected("Ujo"))]
  expect broken_by_correcting(lines, role: :treasurer) == "only an admin corrects a name"
  expect broken_by_correcting(lines, has_joined: false)
    == "a new line about an account says how it now stands"
}

test "the name of a line's author only changes by a correction, even if its account has gone" {
  rule = "the name of a line's author only changes by a correction"
  expect broken_by("ada", :admin, db => db.names.put("eze", "Ezenwa")) is none
  expect broken_by("ada", :admin, db => db.names.put("obi", "Ezenwa")) == rule
  expect broken_by("ada", :admin, db => db.names.remove("obi")) == rule
}

test "someone whom a line names is only renamed or removed with another line" {
  rule = "someone whom a line names is only renamed or removed with another line"
  expect broken_by("ada", :admin, db => db.names.put("eze", "Chike")) is none
  expect broken_by("ada", :admin, db => db.names.put("chi", "Chike")) == rule
  expect broken_by("ada", :admin, db => db.names.remove("chi")) == rule

  with_a_line = broken_by("ada", :admin, db => {
    db.names.remove("chi")
    db.history.insert(("chi", "2"), entry_by("ada", event: :account("chi", :invitation_canceled)))
  })

  expect with_a_line is none
}
