// Everyone who has an account, for agents to find a customer and to manage who can sign in.
import icons { Icon }
import extra/data_table { Column, FilterOption, Query }
import widgets/menus
import ../../src/account
import ../../src/people { Person }
import ../../src/roles { Role }
import ./invite_dialog { InviteDialog }
import ./layout { Shell }

fn people_columns() -> List<Column> {
  role_options = Role.all.map(role => FilterOption { value: role.name, label: role.name })
  [
    data_table.column("name", "Name"),
    data_table.column("email", "Email"),
    data_table.column("rings", "Rings", cell_class: "wrap", has_data: false),
    data_table.column("role", "Role", sortable: false, options: role_options),
    data_table.actions_column("Account"),
  ]
}

view PeopleScreen(
  edit search: Text = "",
  edit filter: Text = "",
  edit sort: Text = "",
  edit page: Int = 1,
  edit page_size: Int = 25,
) at "/people" in Shell {
  live found = await Server.people.list(Query {
    search: @search,
    filter: @filter,
    sort: @sort,
    page: @page,
    page_size: @page_size,
  })

  live is_admin = await Server.account.is_admin()
  live query = Query {
    search: @search,
    filter: @filter,
    sort: @sort,
    page: @page,
    page_size: @page_size,
  }

  live columns = people_columns()
  live table = data_table.table(
    @found.rows,
    person => person.id,
    @columns,
    @query,
    default_sort: "name",
    server_total: @found.total,
    is_loading: @found.query != @query,
    on.query: (@search, @filter, @sort, @page, @page_size) = value.parts(),
  )
  var is_inviting = false

  <title>"People"</title>
  <header>
    <h1>"People"</h1>
    <button on.click={@is_inviting = true}><Icon name={icons.plus}/>"Invite someone"</button>
  </header>
  <div class="table-bar">
    <data_table.Search table={@table} label="Name, email or serial"/>
    <data_table.Filter table={@table} field="role"/>
  </div>
  <data_table.Table table={@table} label="People">
    view cell(person, field) {
      <PersonCell person={person} field={field} is_admin={@is_admin}/>
    }
  </data_table.Table>
  <data_table.Footer table={@table}/>
  if @is_inviting {
    <InviteDialog is_admin={@is_admin} on.close={@is_inviting = false}/>
  }
}

view PersonCell(person: Person, field: Text, is_admin: Bool) {
  match field {
    "name" => <a href="/customers/{person.id}">{person.name}</a>
    "email" => "{person.email}"
    "rings" => <span class="serial">{person.serials.join(", ")}</span>
    "role" => {
      <span class="badge" class.primary={person.role is not :customer}>{person.role.name}</span>
      if person.is_invited { " " <span class="badge warning">"invited"</span> }
      if person.is_disabled { " " <span class="badge danger">"disabled"</span> }
    }
    else => {
      if person.may_change { <AccountMenu person={person} is_admin={is_admin}/> }
    }
  }
}

view AccountMenu(person: Person, is_admin: Bool) {
  <menus.Menu class="ghost icon small" aria-label="Manage {person.email}">
    view label() { <Icon name={icons.ellipsis}/> }
    for role in Role.all.filter(it => is_admin and it != person.role) key role {
      <menus.MenuItem on.click={await Server.people.set_role(person.id, role)}>
        "Make {role.name}"
      </menus.MenuItem>
    }
    <menus.MenuItem on.click={await Server.people.set_disabled(person.id, not person.is_disabled)}>
      if person.is_disabled { "Enable" } else { "Disable" }
    </menus.MenuItem>
    if person.is_invited {
      <menus.MenuItem on.click={await Server.people.withdraw(person.id)}>
        "Withdraw the invitation"
      </menus.MenuItem>
    }
  </menus.Menu>
}
