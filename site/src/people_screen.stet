// The supervisors' table of accounts.
import avatar { Avatar }
import icons { Icon }
import extra/data_table { DataTable }
import widgets/menus
import widgets/toasts
import ../../src/people { Person }
import ../../src/roles { Role }
import ./dialogs { FormDialog }
import ./form_parts { Field, FormButtons }
import ./layout { Shell }

table role_label(role: Role) -> Str {
  :newcomer   => "Newcomer"
  :staff      => "Staff"
  :counselor  => "Counselor"
  :supervisor => "Supervisor"
}

table duties(role: Role) -> Str {
  :newcomer   => "Sees nothing until they're given a role"
  :staff      => "Enters animals and households, and keeps the lines"
  :counselor  => "Also offers meetings, and records how they went"
  :supervisor => "Also ends holds, sees skips, and manages accounts"
}

view PeopleScreen() at "/people" in Shell {
  live everyone = await Server.people.list()
  live table = data_table.table(@everyone, person => person.id, columns(), default_sort: "role")
  var is_inviting = false

  <title>"People"</title>
  <header>
    <h1>"People"</h1>
    <button class="primary" on.click={@is_inviting = true}>
      <Icon name={icons.plus}/>"Invite someone"
    </button>
  </header>
  <DataTable table={@table} label="People" cell={PersonCell}/>
  if @is_inviting { <InviteDialog on.close={@is_inviting = false}/> }
}

fn columns() -> List<data_table.Column> {
  [
    data_table.column("name", "Person", also_shows: ["email"]),
    data_table.column("role", "Role", cell_class: "wrap"),
    data_table.actions_column("Actions"),
  ]
}

view PersonCell(person: Person, field: Text) {
  match field {
    "name" => <div class="named">
      <Avatar name={person.name}/>
      <div>
        <strong>{person.name}</strong>
        <small>{person.email}</small>
        if person.is_invited { <small class="sender">{sender_line(person)}</small> }
      </div>
      if person.is_invited { <span class="badge">"Invited"</span> }
      if person.is_disabled { <span class="badge danger">"Disabled"</span> }
    </div>
    "role" => <div class="captioned">
      {role_label(person.role)} <small>{duties(person.role)}</small>
    </div>
    else => if person.may_change { <PersonMenu person={person}/> }
  }
}

fn sender_line(person: Person) -> Text {
  if person.invited_by is some(name) { "Invited by {name}" } else { "Sender not recorded" }
}

view PersonMenu(person: Person) {
  <menus.Menu class="ghost icon" aria-label="Change {person.email}">
    view label() { <Icon name={icons.ellipsis}/> }
    for role in Role.all if role != person.role and role is not :newcomer {
      <menus.MenuItem on.click={await Server.people.set_role(person.id, role)}>
        "Make {role.name}"
      </menus.MenuItem>
    }
    <menus.MenuItem on.click={await Server.people.set_disabled(person.id, not person.is_disabled)}>
      if person.is_disabled { "Enable" } else { "Disable" }
    </menus.MenuItem>
    if person.is_invited {
      <menus.MenuItem on.click={await Server.people.withdraw(person.id)}>
        "Withdraw the invitation"
      </menus.MenuItem>
    }
  </menus.Menu>
}

view InviteDialog(on.close) {
  <FormDialog title="New colleague" on.close={on.close()}>
    <form
      on.submit={
        await Server.people.invite(form)
        toasts.show("Their invitation is on its way.", kind: :success)
        on.close()
      }
    >
      <Field label="Their name" name="name" required autocomplete="off"/>
      <Field label="Their email" name="email" type="email" required autocomplete="off"/>
      <label>
        "Their role"
        <select name="role" value="staff">
          for role in Role.all if role is not :newcomer {
            <option value={role}>{role_label(role)}</option>
          }
        </select>
      </label>
      <p class="muted">"A supervisor can demote or disable any other, including you."</p>
      <FormButtons submit="Invite" on.cancel={on.close()}/>
    </form>
  </FormDialog>
}
