// The office's list of accounts. For anyone else the query is refused, and they get the error page.
import fields
import icons { Icon }
import extra/data_table
import widgets/menus
import widgets/toasts
import ../../src/account
import ../../src/people { Person }
import ../../src/roles { Role }
import ./layout { Field, Shell }

view PeopleScreen() at "/people" in Shell {
  live me = await Server.account.me()
  live everyone = await Server.people.list()
  live gives_roles = @me.may.has(:give_roles)
  live newcomers = @everyone.filter(it => it.role is :waiting and not it.is_disabled)

  <title>"People"</title>
  <header>
    <hgroup>
      <h1>"People"</h1>
      <p>"Only drivers write reviews. A driver's reviews still count after they've left."</p>
    </hgroup>
  </header>
  <div class="with-aside">
    <div class="stack">
      for person in @newcomers { <Newcomer person={person}/> }
      <PeopleTable everyone={@everyone} gives_roles={@gives_roles}/>
    </div>
    <InviteForm gives_roles={@gives_roles}/>
  </div>
}

view Newcomer(person: Person) {
  <div class="card row newcomer">
    <div class="written">
      <strong>{person.name}</strong>" is waiting to be let in"<br/>
      <small class="muted">{person.email}</small>
    </div>
    <div class="row end">
      <button
        class="ghost"
        aria-label="Turn away {person.email}"
        on.click={await Server.people.set_disabled(person.id, true)}
      >
        "Turn away"
      </button>
      <button aria-label="Let in {person.email}" on.click={await Server.people.let_in(person.id)}>
        "Let in as a driver"
      </button>
    </div>
  </div>
}

data Row { person: Person }

Row is fields.Fields

view PeopleTable(everyone: [Person], gives_roles: Bool) {
  live rows = everyone.map(person => Row { person })
  live columns = [
    data_table.column("person.name", "Name", cell_class: "wrap", also_shows: ["person.email"]),
    data_table.column("person.role", "Role", cell_class: "card-top"),
    data_table.actions_column("Actions"),
  ]
  live table = data_table.table(@rows, row => row.person.id, @columns, default_sort: "person.name")

  <data_table.Search table={@table} label="Find someone"/>
  <data_table.Table table={@table} label="People">
    view cell(row, field) {
      person = row.person
      match field {
        "person.name" => {
          "{person.name}"
          <small class="muted">{person.email}</small>
        }
        "person.role" => {
          "{role_label(person.role)} "
          if person.is_invited { <span class="badge">"Invited"</span> }
          if person.is_disabled { <span class="badge warning">"Disabled"</span> }
        }
        else => if person.may_change { <PersonMenu person={person} gives_roles={gives_roles}/> }
      }
    }
  </data_table.Table>
  if @table.page_count > 1 { <data_table.Footer table={@table}/> }
}

table role_label(role: Role) -> Str {
  :waiting    => "Not let in"
  :driver     => "Driver"
  :dispatcher => "Dispatcher"
  :admin      => "Admin"
}

const working_roles: List<Role> = [:driver, :dispatcher, :admin]

view PersonMenu(person: Person, gives_roles: Bool) {
  <menus.Menu class="ghost icon small" aria-label="Change {person.email}">
    view label() { <Icon name={icons.ellipsis}/> }
    for role in working_roles if gives_roles and role != person.role key role {
      <menus.MenuItem on.click={await Server.people.set_role(person.id, role)}>
        "Make {role.name}"
      </menus.MenuItem>
    }
    <menus.MenuItem on.click={await Server.people.set_disabled(person.id, not person.is_disabled)}>
      if person.is_disabled { "Enable" } else { "Disable" }
    </menus.MenuItem>
    if person.is_invited {
      <menus.MenuItem on.click={await Server.people.withdraw(person.id)}>
        "Withdraw invitation"
      </menus.MenuItem>
    }
  </menus.Menu>
}

view InviteForm(gives_roles: Bool) {
  <form
    class="card"
    on.submit={
      await Server.people.invite(form)
      form.reset()
      toasts.show("The invitation is on its way.", kind: :success)
    }
  >
    <h2>"Invite someone"</h2>
    <Field label="Their name" name="name" required autocomplete="off"/>
    <Field label="Their email" name="email" type="email" required autocomplete="off"/>
    <label>
      "Their role"
      <select name="role">
        for role in working_roles if gives_roles or role is :driver key role {
          <option value={role}>{role_label(role)}</option>
        }
      </select>
    </label>
    if gives_roles {
      <p class="muted">"An admin can demote or disable any other admin, including you."</p>
    }
    <button class="primary">"Invite"</button>
  </form>
}
