// The shop's accounts. For a customer the query is refused, and they get the error page.
import icons { Icon }
import extra/data_table { DataTable, column }
import widgets/dialog
import widgets/menus { Menu, MenuItem }
import widgets/toasts
import ../../src/account
import ../../src/people { Person }
import ../../src/roles { Role }
import ./layout { Field, Shell }

view PeopleScreen() at "/people" in Shell {
  live everyone = await Server.people.list()
  live is_owner = await Server.account.is_owner()
  live columns = [
    column("name", "Name"),
    column("email", "Email"),
    column("role", "Role", filter: true),
    data_table.actions_column("Actions"),
  ]
  live table = data_table.table(@everyone, person => person.id, @columns, default_sort: "name")
  var is_inviting = false

  <title>"People"</title>
  <header>
    <h1>"People"</h1>
    <button class="primary" on.click={@is_inviting = true}>
      <Icon name={icons.user_plus}/>"Invite someone"
    </button>
  </header>
  <DataTable table={@table} label="People">
    view cell(person, field) {
      match field {
        "name" => <NameAndStatus person={person}/>
        "email" | "role" => "{@table.cell_text(person, field)}"
        else => if person.may_change { <PersonMenu person={person} is_owner={@is_owner}/> }
      }
    }
  </DataTable>
  if @is_inviting {
    <InviteDialog is_owner={@is_owner} on.close={@is_inviting = false}/>
  }
}

view NameAndStatus(person: Person) {
  <span class="row">
    {person.name}
    if person.is_invited { <span class="badge">"Invited"</span> }
    if person.is_disabled { <span class="badge danger">"Disabled"</span> }
  </span>
}

view PersonMenu(person: Person, is_owner: Bool) {
  <Menu class="ghost icon small" aria-label="Change {person.email}">
    view label() { <Icon name={icons.ellipsis}/> }
    for role in Role.all.filter(it => is_owner and it != person.role) key role {
      <MenuItem on.click={await Server.people.set_role(person.id, role)}>
        "Make {role.name}"
      </MenuItem>
    }
    <MenuItem on.click={await Server.people.set_disabled(person.id, not person.is_disabled)}>
      if person.is_disabled { "Enable" } else { "Disable" }
    </MenuItem>
    if person.is_invited {
      <MenuItem on.click={await Server.people.withdraw(person.id)}>
        "Withdraw the invitation"
      </MenuItem>
    }
  </Menu>
}

view InviteDialog(is_owner: Bool, on.close) {
  <dialog.Dialog aria-label="Invitation" on.close={on.close()}>
    <form
      on.submit={
        await Server.people.invite(form)
        toasts.show("The invitation is on its way.", kind: :success)
        on.close()
      }
    >
      <hgroup>
        <h2>"Invite someone"</h2>
        <p>"You can record a customer's sign before they've accepted."</p>
      </hgroup>
      <Field label="Their name" name="name" required autocomplete="off"/>
      <Field label="Their email" name="email" type="email" required autocomplete="off"/>
      <label>
        "Their role"
        <select name="role">
          for role in Role.all.filter(it => is_owner or it is :customer) key role {
            <option value={role}>{role.name}</option>
          }
        </select>
      </label>
      if is_owner {
        <p class="muted">"An owner can demote or disable any other owner, including you."</p>
      }
      <footer>
        <button type="button" on.click={on.close()}>"Cancel"</button>
        <button class="primary">"Invite"</button>
      </footer>
    </form>
  </dialog.Dialog>
}
