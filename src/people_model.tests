// Sends the server random requests about people, fair and unfair, beside a plain model that's
// written from NOTES.md. Each has to succeed just when the model says so, and a member has to read
// just the model's lines.
import calls { Seen }
import random
import random { Rng }
import server/scenarios { TestClient, kill, start }
import ../share/roles { Role }
import ./account { signed_in }
import ./history
import ./history { AccountChange, Event }
import ./main { play }
import ./model { attempt }
import ./people
import ./people { Named, invited }

// `login` is their address, without its domain. An invitee has no client.
data Account {
  id: Text,
  login: Text,
  name: Text,
  role: Role,
  client: TestClient? = none,
  is_disabled: Bool = false,
  needs_admin: Bool = false,  // An admin has asked to disable them since they were last enabled.
  is_on_history: Bool = false,
}

fn Account.is_officer(self) -> Bool { @role is :treasurer | :admin and not @is_disabled }

fn Account.may_change(self, other: Account) -> Bool {
  is_above = @role is :admin or other.role is :member | :committee
  @is_officer() and is_above and @id != other.id
}

fn Account.may_let_in(self, other: Account) -> Bool {
  @may_change(other) and (@role is :admin or not other.needs_admin)
}

// The model only knows a name as it reads. This is one of the many ways to type that.
data Name { plain: Text, typed: Text }

fn typed_somehow(edit rng: Rng, plain: Str) -> Name {
  spaces: [Text] = [" ", "  ", "\t", "\n", "\u{a0}", "\u{3000}", "\u{2800}", " \u{200b} "]
  unseen: [Text] = [
    "\u{200b}", "\u{202e}", "\u{2067}", "\u{3164}", "\u{ad}", "\u{fe0f}", "\u{feff}", "\u{e0041}",
    "\u{1}", "\u{fff9}", "\u{fffc}",
  ]

  // A name that's only spaces doesn't get as far as the server.
  var typed: Text = if plain == "" { one_of(edit rng, ["\u{2800}", "\u{3164}"]) } else { "" }
  for letter in " {plain} ".chars {
    typed.add(if letter == ' ' { one_of(edit rng, spaces) } else { "{letter}" })
    if rng.chance(0.2) { typed.add(one_of(edit rng, unseen)) }
  }

  Name { plain, typed: if plain != "" and rng.chance(0.3) { plain } else { typed } }
}

data Model { accounts: List<Account> = [], lines: List<(Text, Event)> = [] }

fn Model.log(edit self, by: Account, at: Size, change: AccountChange) {
  @accounts[at].is_on_history = true
  @lines.push((by.name, :account(@accounts[at].name, change)))
}

fn Model.invite(edit self, by: Account, client: TestClient, given: Name, login: Str, role: Role) {
  name = given.plain
  earlier = @accounts.find_where(it => it.login == login)
  is_taken = @accounts.any(it => it.login != login and it.name.lower_ascii() == name.lower_ascii())
  may_invite = match earlier {
    some(at) => by.may_change(@accounts[at])
      and @accounts[at].client is none
      and not @accounts[at].is_disabled
    none => by.is_officer()
  }

  is_fair = may_invite and not is_taken and name != "" and (role is :member or by.role is :admin)
  email: Text = "{login}@example.com"
  if not attempt(is_fair, () => client.send(Server.people.invite(given.typed, email, role))) {
    return
  }

  at = earlier else {
    id = client.send(Server.people.list()).first_where(it => it.email == email)?.id
    @accounts.push(Account { id: id else panic("it's listed"), login, name, role })
    if role is not :member { @log(by, @accounts.size - 1, :invited(role)) }
    return
  }

  was = copy @accounts[at]
  @accounts[at].name = name
  if was.is_on_history and was.name != name { @log(by, at, :renamed(was.name, was.role)) }
  if by.role is :admin { @give_role(by, at, role) }
}

fn Model.give_role(edit self, by: Account, at: Size, role: Role) {
  was = replace(edit @accounts[at].role, role)
  if was != role { @log(by, at, :role_changed(was, role)) }
}

fn Model.set_role(edit self, by: Account, client: TestClient, at: Size, role: Role) {
  is_fair = by.role is :admin and by.may_change(@accounts[at])
  call = Server.people.set_role(@accounts[at].id, role)
  if attempt(is_fair, () => client.send(call)) { @give_role(by, at, role) }
}

fn Model.set_disabled(edit self, by: Account, client: TestClient, at: Size, is_disabled: Bool) {
  was = copy @accounts[at]
  call = Server.people.set_disabled(was.id, is_disabled)
  is_fair = if is_disabled { by.may_change(was) } else { by.may_let_in(was) }
  if not attempt(is_fair, () => client.send(call)) { return }
  @accounts[at].needs_admin = is_disabled and (was.needs_admin or by.role is :admin)
  if is_disabled == was.is_disabled { return }
  @accounts[at].is_disabled = is_disabled
  @log(by, at, if is_disabled { :disabled } else { :enabled })
  if not is_disabled and was.client is not none { @accounts[at].client = signed_in(was.login) }
}

fn Model.cancel(edit self, by: Account, client: TestClient, at: Size) {
  was = copy @accounts[at]
  is_fair = by.may_let_in(was) and was.client is none
  if not attempt(is_fair, () => client.send(Server.people.withdraw(was.id))) { return }
  if was.is_on_history { @log(by, at, :invitation_canceled) }
  @accounts.remove(at)
}

// `seen` is the name that their form opened with.
fn Model.correct_name(
  edit self,
  by: Account,
  client: TestClient,
  at: Size,
  seen: Str,
  given: Name,
) {
  (was, name) = (copy @accounts[at], given.plain)
  is_taken = @accounts.any(it => it.id != was.id and it.name.lower_ascii() == name.lower_ascii())
  is_fair = by.role is :admin
    and was.client is not none
    and seen == was.name
    and not is_taken
    and name != ""
  call = Server.people.correct_name(Seen.of(Named { id: was.id, name: seen }), given.typed)
  if not attempt(is_fair, () => client.send(call)) or name == was.name { return }
  @accounts[at].name = name
  @log(by, at, :name_corrected(was.name))
}

fn one_of<T: Copy + Owned>(edit rng: Rng, choices: [T]) -> T { choices[rng.below(choices.size)] }

// Most moves are made by an officer. With few names and addresses, those often repeat.
fn Model.make_a_move(edit self, edit rng: Rng) {
  callers = @accounts.filter(it => it.client is not none and not it.is_disabled)
  by = one_of(
    edit rng,
    if rng.chance(0.9) { callers.filter(it => it.is_officer()) } else { callers },
  )
  client = by.client else panic("they've joined")
  at = rng.below(@accounts.size)
  role = if rng.chance(0.5) { Role.member } else { one_of(edit rng, Role.all) }
  match rng.below(11) {
    0..=2 => {
      (names, logins): ([Text], [Text]) =
        (["Chi", "CHI", "Chike", "Chi Eze", "Uju", "obi", ""], ["chi", "chi", "uju", "obi"])
      name = one_of(edit rng, names)
      @invite(by, client, typed_somehow(edit rng, name), one_of(edit rng, logins), role)
    }
    3 => @set_role(by, client, at, one_of(edit rng, Role.all))
    4 => @cancel(by, client, at)
    5..=7 => {
      names: [Text] = [
        "Admin", "Ada", "ADA", "Obi", "Chi", "Emeka", "Amaka", "amaka", "Chi Eze", "",
      ]
      seen = if rng.chance(0.8) { copy @accounts[at].name } else { one_of(edit rng, names) }
      name = if rng.chance(0.2) { copy seen } else { one_of(edit rng, names) }
      @correct_name(by, client, at, seen, typed_somehow(edit rng, name))
    }
    else => @set_disabled(by, client, at, is_disabled: rng.chance(0.5))
  }
}

// Whoever has the lowest role reads the history, and an admin reads the list of people.
fn Model.check(self) {
  callers = @accounts
    .filter(it => it.client is not none and not it.is_disabled)
    .sorted_by(it => it.role.rank())
  (some(reader), some(admin)) =
    (callers.first()?.client, callers.last()?.client) else panic("an admin is left")
  newest_first = @lines.reversed()
  expect reader.send(Server.history.recent(1)).lines.map(it => (it.by, it.event))
    == newest_first[..min(newest_first.size, 40)]
  expect admin.send(Server.people.list()).map(it => (it.id, it.name, it.role, it.is_disabled))
    == @accounts.map(it => (it.id, it.name, it.role, it.is_disabled))
}

fn first_model() -> Model {
  client = signed_in("admin")
  id = copy client.send(Server.people.list())[0].id
  admin = Account { id, login: "admin", name: "Admin", role: :admin, client }
  var model = Model { accounts: [copy admin] }
  founders: [(Text, Role)] = [("Ada", :treasurer), ("Obi", :committee), ("Ngozi", :member)]
  for (name, role) in founders {
    (theirs, their_id) = invited(name, role)
    model.accounts.push(Account {
      id: their_id,
      login: name.lower_ascii(),
      name,
      role,
      client: theirs,
    })

    if role is not :member { model.log(admin, model.accounts.size - 1, :invited(role)) }
  }

  model
}

test "the server agrees with a plain model of the accounts" (seed: u32) with scenarios {
  set_time_limit(5m)
  play(() => {
    var rng = random.new(seed), model = first_model()
    for step in 0..110 {
      model.make_a_move(edit rng)
      if step == 70 {
        kill()
        start([])
      }

      model.check()
    }
  })
}
