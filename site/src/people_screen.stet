// The admin's list of accounts. For anyone else the query is refused, and they get the error page.
import icons { Icon }
import extra/data_table { DataTable }
import widgets/menus
import widgets/toasts
import ../../src/people { Person }
import ../../src/roles { Role }
import ./address_fields { NewAddressField }
import ./layout { Field, Shell }

view PeopleScreen() at "/people" in Shell {
  live everyone = await Server.people.list()
  live columns = [
    data_table.column("name", "Name"),
    data_table.column("email", "Email"),
    data_table.column("role", "Role", options: Role.all.map(role_option)),
    data_table.actions_column("Change"),
  ]
  live table = data_table.table(@everyone, person => person.id, @columns, default_sort: "-role")

  <title>"People"</title>
  <hgroup>
    <h1>"People"</h1>
    <p>"Invite the company secretary and an inspector. The inspector invites the shareholders."</p>
  </hgroup>
  <InviteForm/>
  <DataTable table={@table} label="People">
    view cell(person, field) {
      match field {
        "name" => <PersonName person={person}/>
        "actions" => if person.may_change { <PersonMenu person={person}/> }
        else => "{@table.cell_text(person, field)}"
      }
    }
  </DataTable>
}

fn role_option(role: Role) -> data_table.FilterOption {
  data_table.FilterOption { value: role.name, label: role.title }
}

view InviteForm() {
  <form
    class="card one-line"
    on.submit={
      await Server.people.invite(form)
      form.reset()
      toasts.show("The invitation is on its way.", kind: :success)
    }
  >
    <Field label="Their name" name="name" required autocomplete="off"/>
    <NewAddressField label="Their email" autocomplete="off"/>
    <label>
      "Their role"
      <select name="role" value="inspector">
        for role in Role.all { <option value={role}>{role.title}</option> }
      </select>
    </label>
    <button class="primary">"Invite"</button>
  </form>
}

view PersonName(person: Person) {
  "{person.name} "
  if person.is_disabled {
    <span class="badge danger beside">"Disabled"</span>
  } else if person.is_invited {
    <span class="badge beside">"Invited"</span>
  }
}

view PersonMenu(person: Person) {
  <menus.Menu aria-label="Change {person.email}" class="ghost icon small">
    view label() { <Icon name={icons.ellipsis}/> }
    for role in Role.all if role != person.role {
      <menus.MenuItem on.click={await Server.people.set_role(person.id, role)}>
        "Make {role.title.lower_ascii()}"
      </menus.MenuItem>
    }
    <menus.MenuItem on.click={await Server.people.set_disabled(person.id, not person.is_disabled)}>
      if person.is_disabled { "Enable account" } else { "Disable account" }
    </menus.MenuItem>
    if person.is_invited {
      <menus.MenuItem on.click={await Server.people.withdraw(person.id)}>
        "Withdraw invitation"
      </menus.MenuItem>
    }
  </menus.Menu>
}
