// The counselors' list of accounts. For anyone else the query is refused, and they get the error
// page.
import avatar { Avatar }
import icons { Icon }
import extra/data_table { DataTable }
import widgets/dialog
import widgets/menus { Menu, MenuItem }
import widgets/toasts
import ../../src/account
import ../../src/people { Person }
import ../../src/roles { Role }
import ./layout { Field, Shell }

table title_of(role: Role) -> Str {
  :member    => "Member"
  :counselor => "Counselor"
  :admin     => "Admin"
}

view PeopleScreen() at "/people" in Shell {
  live everyone = await Server.people.list()
  live is_admin = await Server.account.is_admin()
  live columns = [
    data_table.column("name", "Name", cell_class: "card-top"),
    data_table.column("email", "Email"),
    data_table.column("role", "Role", filter: true, cell_class: "card-top"),
    data_table.actions_column("Change"),
  ]
  live table = data_table.table(@everyone, person => person.id, @columns, default_sort: "name")
  var is_inviting = false

  <title>"People"</title>
  <header>
    <h1>"People"</h1>
    <button class="primary" on.click={@is_inviting = true}>
      <Icon name={icons.user_plus}/>"Invite someone"
    </button>
  </header>
  <DataTable table={@table} label="People">
    view cell(person, field) {
      match field {
        "name" => <span class="row">
          <Avatar name={person.name}/><span class="name">{person.name}</span>
        </span>
        "role" => <Badges person={person}/>
        "actions" => if person.may_change { <PersonMenu person={person} is_admin={@is_admin}/> }
        else => "{@table.cell_text(person, field)}"
      }
    }
  </DataTable>
  if @is_inviting {
    <InviteDialog is_admin={@is_admin} on.close={@is_inviting = false}/>
  }
}

view Badges(person: Person) {
  <span class="row">
    <span class="badge" class.primary={person.role is not :member}>{title_of(person.role)}</span>
    if person.is_invited { <span class="badge warning">"Invited"</span> }
    if person.is_disabled { <span class="badge danger">"Disabled"</span> }
  </span>
}

view PersonMenu(person: Person, is_admin: Bool) {
  <Menu class="ghost icon" aria-label="Change {person.email}">
    view label() { <Icon name={icons.ellipsis}/> }
    for role in Role.all.filter(it => is_admin and it != person.role) key role {
      <MenuItem on.click={await set_role(person, role)}>"Make {role.name}"</MenuItem>
    }
    if person.is_disabled {
      <MenuItem on.click={await Server.people.set_disabled(person.id, false)}>"Enable"</MenuItem>
    } else {
      <MenuItem on.click={await disable(person)}>"Disable"</MenuItem>
    }
    if person.is_invited {
      <MenuItem on.click={await Server.people.withdraw(person.id)}>
        "Withdraw the invitation"
      </MenuItem>
    }
  </Menu>
}

fn set_role(person: Person, role: Role) {
  is_sure = role is :member
    or await dialog.confirm(
      "Make {person.name} {if role is :admin { "an admin" } else { "a counselor" }}?",
      detail: "They'll see who has signed up, and their own name will come off any visits.",
      accept: "Give them the role",
    )

  if is_sure { await Server.people.set_role(person.id, role) }
}

fn disable(person: Person) {
  is_sure = await dialog.confirm(
    "Disable {person.name}'s account?",
    detail: "They won't be able to sign in, and will lose any appointment or choices.",
    accept: "Disable the account",
    is_destructive: true,
  )

  if is_sure { await Server.people.set_disabled(person.id, true) }
}

view InviteDialog(is_admin: Bool, on.close) {
  <dialog.Dialog aria-label="Invite someone" on.close={on.close()}>
    <form
      on.submit={
        _ = await Server.people.invite(form)
        toasts.show("We're emailing them a link to choose a password.", kind: :success)
        await on.close()
      }
    >
      <h2>"Invite someone"</h2>
      <Field label="Their name" name="name" required autocomplete="off"/>
      <Field label="Their email" name="email" type="email" required autocomplete="off"/>
      <label>
        "Their role"
        <select name="role">
          for role in Role.all.filter(it => is_admin or it is :member) key role {
            <option value={role}>{title_of(role)}</option>
          }
        </select>
      </label>
      if is_admin {
        <p class="muted">"An admin can demote or disable any other admin, including you."</p>
      }
      <footer>
        <button type="button" on.click={on.close()}>"Cancel"</button>
        <button class="primary">"Send the invitation"</button>
      </footer>
    </form>
  </dialog.Dialog>
}
