// The staff's list of accounts. For anyone else the query is refused, and they get the error page.
import icons { Icon }
import extra/data_table
import widgets/menus
import ../../share/roles { Role }
import ../../src/account
import ../../src/people { Person }
import ./layout { Heading, Shell }
import ./people_forms { InviteForm, SampleForm }

view PeopleScreen() at "/people" in Shell {
  live everyone = await Server.people.list()
  live me = await Server.account.me()
  live is_admin = @me.role is :admin

  <Heading eyebrow="Alderwick delivery office" title="People"/>
  <div class="workbench">
    <div class="stack">
      if @is_admin and @everyone.all(person => person.role is :admin) { <SampleForm/> }
      <InviteForm is_admin={@is_admin}/>
    </div>
    <section class="panel stack">
      <h2>"Accounts"</h2>
      <PeopleTable everyone={@everyone} is_admin={@is_admin}/>
      <p class="muted">
        "To say who walks a round, open it from "<a href="/rounds">"the list of rounds"</a>"."
      </p>
    </section>
  </div>
}

view PeopleTable(everyone: List<Person>, is_admin: Bool) {
  live columns = [
    data_table.column("name", "Name"),
    data_table.column("email", "Email"),
    data_table.column("role", "Job"),
    data_table.actions_column("Changes"),
  ]
  live table = data_table.table(everyone, person => person.id, @columns, default_sort: "name")

  <data_table.DataTable table={@table} label="Accounts">
    view cell(person, field) {
      match field {
        "role" => {
          "{person.role.title} "
          if person.is_invited { <span class="badge">"Invited"</span> }
          if person.is_disabled { <span class="badge warning">"Disabled"</span> }
        }
        "actions" => if person.may_change { <PersonMenu person={person} is_admin={is_admin}/> }
        else => "{@table.cell_text(person, field)}"
      }
    }
  </data_table.DataTable>
}

view PersonMenu(person: Person, is_admin: Bool) {
  <menus.Menu class="ghost icon small" aria-label="Change {person.email}">
    view label() { <Icon name={icons.ellipsis}/> }
    for role in Role.all if is_admin and role != person.role {
      <menus.MenuItem on.click={await Server.people.set_role(person.id, role)}>
        "Make {role.title.lower_ascii()}"
      </menus.MenuItem>
    }
    <menus.MenuItem on.click={await Server.people.set_disabled(person.id, not person.is_disabled)}>
      if person.is_disabled { "Enable" } else { "Disable" }
    </menus.MenuItem>
    if person.is_invited {
      <menus.MenuItem on.click={await Server.people.withdraw(person.id)}>
        "Withdraw invitation"
      </menus.MenuItem>
    }
  </menus.Menu>
}
