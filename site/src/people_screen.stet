// The officers' list of accounts. For anyone else the query is refused, and they get the error
// page.
import calls { Seen }
import fields
import icons { Icon }
import extra/data_table
import widgets/dialog
import widgets/menus
import widgets/toasts
import ../../share/roles { Role }
import ../../src/account
import ../../src/people { Named, Person }
import ./layout { Field, Shell }
import ./typed { shown }

data Row { person: Person }

Row is fields.Fields

view PeopleScreen() at "/people" in Shell {
  live everyone = await Server.people.list()
  live me = await Server.account.me()
  live gives_roles = @me.duties.has(:give_roles)
  live columns = [
    data_table.column("person.name", "Name", cell_class: "wrap", also_shows: ["person.email"]),
    data_table.column("person.role", "Role"),
    data_table.actions_column("Actions"),
  ]
  live table = data_table.table(
    @everyone.map(person => Row { person }),
    row => row.person.id,
    @columns,
    default_sort: "person.name",
  )
  var is_inviting = false

  // A copy, so that a change that arrives while the form is open isn't taken as seen.
  var correcting: Named? = none

  <title>"People"</title>
  <header>
    <hgroup><h1>"People"</h1><p>"Only those who are invited can see the books."</p></hgroup>
    <button class="primary" on.click={@is_inviting = true}>"Invite someone"</button>
  </header>
  <data_table.Search table={@table}/>
  <data_table.Table table={@table} label="People">
    view cell(row, field) {
      match field {
        "person.name" => <span class="pair">
          {shown(row.person.name)} " " <small>{row.person.email}</small>
        </span>
        "person.role" => <RoleAndBadges person={row.person}/>
        else => if row.person.may_change or row.person.may_correct_name {
          <PersonMenu
            person={row.person}
            gives_roles={@gives_roles}
            on.correct_name={@correcting = Named { id: row.person.id, name: row.person.name }}
          />
        }
      }
    }
  </data_table.Table>
  if @everyone.size > 10 { <data_table.Footer table={@table}/> }
  if @is_inviting {
    <InviteDialog gives_roles={@gives_roles} on.close={@is_inviting = false}/>
  }
  if @correcting is some(named) {
    <NameDialog named={named} on.close={@correcting = none}/>
  }
}

// A badge that's a cell's first element is pulled to the left, so the role has to be one too.
view RoleAndBadges(person: Person) {
  <span class="role">{person.role.title()}</span>
  if person.is_invited { " " <span class="badge">"Invited"</span> }
  if person.is_disabled { " " <span class="badge danger">"Disabled"</span> }
}

view PersonMenu(person: Person, gives_roles: Bool, on.correct_name) {
  <menus.Menu class="ghost icon" aria-label="Change {person.email}">
    view label() { <Icon name={icons.ellipsis}/> }
    if person.may_correct_name {
      <menus.MenuItem on.click={on.correct_name()}>"Correct the name"</menus.MenuItem>
    }
    if person.may_change {
      for role in Role.all.filter(it => gives_roles and it != person.role) key role {
        <menus.MenuItem on.click={await Server.people.set_role(person.id, role)}>
          "Change role to {role.title()}"
        </menus.MenuItem>
      }
      <menus.MenuItem
        on.click={await Server.people.set_disabled(person.id, not person.is_disabled)}
      >
        if person.is_disabled { "Enable" } else { "Disable" }
      </menus.MenuItem>
      if person.is_invited {
        <menus.MenuItem on.click={await Server.people.withdraw(person.id)}>
          "Cancel the invitation"
        </menus.MenuItem>
      }
    }
  </menus.Menu>
}

view NameDialog(named: Named, on.close) {
  <dialog.Dialog aria-label="Correct a name" on.close={on.close()}>
    <form
      on.submit={
        // allow(unchecked-edit): `named` is from when the form opened, and no refresh changes it.
        await Server.people.correct_name(Seen.of(named), form)
        on.close()
      }
    >
      <h2>"Correct a name"</h2>
      <p class="muted">
        "Members will read of this in the history. Its older lines, and statements, keep the old name."
      </p>
      <Field label="Name" name="name" value={named.name} required autocomplete="off" autofocus/>
      <footer>
        <button type="button" on.click={on.close()}>"Cancel"</button>
        <button class="primary">"Save"</button>
      </footer>
    </form>
  </dialog.Dialog>
}

table powers(role: Role) -> Str {
  :member    => "reads the books"
  :committee => "also hands in expenses"
  :treasurer => "also records money and accepts expenses"
  :admin     => "also gives roles, and can demote you"
}

view InviteDialog(gives_roles: Bool, on.close) {
  <dialog.Dialog aria-label="Invite someone" on.close={on.close()}>
    <form
      on.submit={
        await Server.people.invite(form)
        toasts.show("They've been emailed a link to choose a password.", kind: :success)
        on.close()
      }
    >
      <h2>"Invite someone"</h2>
      <Field label="Their name" name="name" required autocomplete="off" autofocus/>
      <Field label="Their email" name="email" type="email" required autocomplete="off"/>
      <label>
        "Their role"
        <select name="role">
          for role in Role.all.filter(it => gives_roles or it is :member) key role {
            <option value={role}>"{role.title()}: {powers(role)}"</option>
          }
        </select>
      </label>
      if not gives_roles {
        <p class="muted">"An admin can then put them on the committee."</p>
      }
      <footer>
        <button type="button" on.click={on.close()}>"Cancel"</button>
        <button class="primary">"Invite"</button>
      </footer>
    </form>
  </dialog.Dialog>
}
