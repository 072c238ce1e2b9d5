// What treasurers and admins do to other people's accounts. Each can change those of a lower rank,
// and admins can also demote or disable each other. Nobody can do that to their own, so an admin is
// always left. An admin can correct anyone's name. Members read of these changes in the history.
//
// Nothing here sets a password or an address, since whoever can do that can sign in as anyone, and
// read what's private to them. People choose their own passwords, by a link that's mailed to them.
import calls { Seen }
import server/backend { After, Staff, Tx, User }
import server/members
import server/password_reset
import ../share/roles
import ../share/roles { Role }
import ./access
import ./account
import ./account_mail
import ./history
import ./names { cleaned, read_alike, TypedName }
import ./state { AccountChange, database, State, UserName }

// If the role went to whoever joined first, a stranger could take over a new server. If no admin
// can sign in, a new ADMIN_EMAIL adds another, who can then disable the old ones.
pub fn add_first_admin(name: UserName) {
  members.add_admin_from_env_with(
    "ADMIN_EMAIL",
    "ADMIN_PASSWORD",
    database,
    Role.admin.rank(),
    (draft, admin) => {
      draft.state.names.insert(admin.id, names.first_free(draft.state, name))
    },
  )
}

pub data Person {
  key id: Text,
  name: Text,
  email: Text,
  role: Role,
  is_invited: Bool,
  is_disabled: Bool,
  may_change: Bool,
  may_correct_name: Bool,
}

export query list(staff: Staff) -> List<Person> {
  database.members().list().items.map(member => Person {
    id: member.id,
    name: account.name_of(database.state(), member.id),
    email: member.name,
    role: roles.with_rank(member.role),
    is_invited: member.invited,
    is_disabled: member.disabled,
    may_change: member.role < staff.role
      or (member.role == staff.role and staff.role >= Role.admin.rank() and member.id != staff.id),
    may_correct_name: access.may(User.of_staff(staff), :correct_names) and not member.invited,
  })
}

// Adds a member, and mails them a link. Until they've used it, inviting them again sends a new one.
// Checking the mail settings needs a port, which a transaction can't use. So this returns `After`,
// and Invitation's `save` is the transaction.
export mutation invite(
  _: Staff,
  name: TypedName,
  email: Text,
  role: Role,
) -> After<Invitation, ()> {
  invitation = Invitation { name: names.checked(name), email, role }
  account_mail.check_can_send()
  After(invitation)
}

data Invitation { name: UserName, email: Text, role: Role }

Invitation is backend.Change {
  fn save(self, staff: Staff, edit db: State, edit tx: Tx) {
    if @role is not :member { access.permit(User.of_staff(staff), :give_roles) }
    member = password_reset.invite(edit tx, @email, members.as_staff(staff), database)
    names.check_is_free(db, @name, member.id)
    if db.names.has(member.id) {
      @save_repeat(staff, edit db, edit tx, member)
    } else {
      @save_first(staff, edit db, edit tx, member.id)
    }
  }
}

// A new invitee starts as a member, which is all that a treasurer can invite them as.
fn Invitation.save_first(self, staff: Staff, edit db: State, edit tx: Tx, id: Str) {
  db.names.put(id, @name)
  if access.may(User.of_staff(staff), :give_roles) {
    give_first_role(edit db, edit tx, staff, id, @role)
  }
}

// If a treasurer sends it, the invitee keeps the role that an admin gave.
fn Invitation.save_repeat(
  self,
  staff: Staff,
  edit db: State,
  edit tx: Tx,
  invitee: members.Member,
) {
  rename_invitee(edit db, edit tx, invitee, @name)
  if access.may(User.of_staff(staff), :give_roles) {
    change_role(edit db, edit tx, staff, invitee.id, @role)
  }
}

// Members only hear of this if the history has already named the invitee.
fn rename_invitee(edit db: State, edit tx: Tx, invitee: members.Member, name: UserName) {
  was = saved_name(db, invitee.id)
  if read_alike(was, name) { return }
  db.names.put(invitee.id, name)
  if is_on_history(db, invitee.id) {
    log(edit db, edit tx, invitee.id, :renamed(was, roles.with_rank(invitee.role)))
  }
}

// Removes someone who hasn't accepted, which ends their link and frees their address.
export mutation withdraw(staff: Staff, edit db: State, edit tx: Tx, id: Text) {
  was_disabled = account_of(tx, id).disabled
  members.withdraw_invitation(edit tx, id, members.as_staff(staff), database)
  if was_disabled { access.permit_letting_in(db, User.of_staff(staff), id) }
  db.disabled_by_treasurer.remove(id)
  if is_on_history(db, id) { log(edit db, edit tx, id, :invitation_canceled) }
  db.names.remove(id)
}

// An account, and the name that it had when an admin opened the form.
pub data Named { id: Text, name: Text }

export mutation correct_name(
  staff: Staff,
  edit db: State,
  edit tx: Tx,
  seen: Seen<Named>,
  name: TypedName,
) {
  claim if succeeds {
    staff.role >= Role.admin.rank()
      and (old tx).members.get(seen.value.id)?.invited == false
      and (old db).names.row(seen.value.id) == seen.value.name
  }

  claim if succeeds {
    if read_alike(seen.value.name, cleaned(name)) {
      history.log never called and identical(db, old db)
    } else {
      db.names.row(seen.value.id) == cleaned(name)
        and is_told(seen.value.id, :name_corrected(seen.value.name))
    }
  }

  // Only that name changes, and the history. `tx.members` has the accounts themselves.
  claim db.names.differs_only_at(old db.names, seen.value.id)
  claim identical(db, State { ..old db, names: db.names, history: db.history })
  claim identical(tx.members, (old tx).members)

  access.permit(User.of_staff(staff), :correct_names)
  (id, new_name) = (seen.value.id, names.checked(name))
  if account_of(tx, id).invited {
    fail calls.forbidden("They haven't joined yet. To correct their name, invite them again.")
  }

  was = saved_name(db, id)
  seen.check_unchanged(
    Named { id, name: was },
    message: "This name has changed since you opened the form, so nothing was saved. Cancel, and open it again.",
  )

  if read_alike(was, new_name) { return }
  names.check_is_free(db, new_name, id)
  db.names.put(id, new_name)
  log(edit db, edit tx, id, :name_corrected(was))
}

export mutation set_role(staff: Staff, edit db: State, edit tx: Tx, id: Text, role: Role) {
  access.permit(User.of_staff(staff), :give_roles)
  change_role(edit db, edit tx, staff, id, role)
}

pub fn change_role(edit db: State, edit tx: Tx, staff: Staff, id: Str, role: Role) {
  claim if succeeds and (old tx).members.get(id) is some(account) {
    was_role = roles.with_rank(account.role)
    if was_role == role {
      history.log never called
    } else {
      is_told(id, :role_changed(was_role, role))
    }
  }

  was = replace_role(edit tx, staff, id, role)
  if was != role { log(edit db, edit tx, id, :role_changed(was, role)) }
}

// A new invitee is a member already, so being invited as one makes no line.
pub fn give_first_role(edit db: State, edit tx: Tx, staff: Staff, id: Str, role: Role) {
  claim if succeeds and (old tx).members.get(id) is some(account) {
    if roles.with_rank(account.role) == role {
      history.log never called
    } else {
      is_told(id, :invited(role))
    }
  }

  was = replace_role(edit tx, staff, id, role)
  if was != role { log(edit db, edit tx, id, :invited(role)) }
}

// Returns the role that they had.
fn replace_role(edit tx: Tx, staff: Staff, id: Str, role: Role) -> Role {
  // The proof of the history's rules needs this, for an invitation that makes two lines.
  claim tx.now == (old tx).now and tx.user_id == (old tx).user_id

  was = roles.with_rank(account_of(tx, id).role)
  members.set_role(edit tx, id, role.rank(), members.as_staff(staff), database)
  was
}

// For someone who has left. They're signed out and can't sign in, and their rows stay.
export mutation set_disabled(
  staff: Staff,
  edit db: State,
  edit tx: Tx,
  id: Text,
  is_disabled: Bool,
) {
  claim if succeeds and (old tx).members.get(id) is some(was) {
    if was.disabled == is_disabled {
      history.log never called
    } else {
      is_told(id, if is_disabled { :disabled } else { :enabled })
    }
  }

  (officer, was_disabled) = (User.of_staff(staff), account_of(tx, id).disabled)
  if is_disabled {
    members.disable(edit tx, id, members.as_staff(staff), database)
  } else {
    members.enable(edit tx, id, members.as_staff(staff), database)
    if was_disabled { access.permit_letting_in(db, officer, id) }
  }

  // An admin's word counts even if a treasurer got there first.
  if not is_disabled or access.may(officer, :overrule_admin) {
    db.disabled_by_treasurer.remove(id)
  } else if not was_disabled {
    db.disabled_by_treasurer.put(id, ())
  }

  if is_disabled == was_disabled { return }
  log(edit db, edit tx, id, if is_disabled { :disabled } else { :enabled })
}

fn account_of(tx: Tx, id: Str) -> members.Member { tx.members.get(id) else fail calls.not_found() }

fn saved_name(db: State, id: Str) -> UserName {
  db.names.get(id) else panic("every account has a name")
}

fn is_on_history(db: State, id: Str) -> Bool { db.history.count_under(id) > 0 }

fn log(edit db: State, edit tx: Tx, id: Str, change: AccountChange) {
  name = saved_name(db, id)
  history.log(edit db, edit tx, id, :account(name, change))
}

// One line has been added to the history, and it says that of this account.
spec fn is_told(id: Str, change: AccountChange) -> Bool {
  history.log.calls.size == 1 and any history.log(_, _, subject, event) returned _ {
    subject == id and event is :account(_, told) and told == change
  }
}
