// The officers' list of accounts. For anyone else the query is refused, and they get the error
// page.
import extra/data_table { DataTable, column }
import ../../share/attempt
import ../../src/account
import ../../src/people { Person }
import ../../src/roles { Role }
import ./layout { Shell }

view PeopleScreen() at "/people" in Shell {
  live everyone = await Server.people.list()
  live is_admin = await Server.account.is_admin()
  live columns = [
    column("name", "Name"),
    column("email", "Email"),
    column("role", "Role", filter: true),
    column("changes", "Change", has_data: false),
  ]
  live table = data_table.table(@everyone, person => person.id, @columns)

  <title>"People"</title>
  <header>
    <hgroup>
      <h1>"People"</h1>
      <p>
        "People create their own accounts. To vote, they also have to be on an election's roll."
      </p>
    </hgroup>
  </header>
  <DataTable table={@table} label="People">
    view cell(person, field) {
      match field {
        "role" => <RoleCell person={person}/>
        "changes" => if person.may_change { <Changes person={person} is_admin={@is_admin}/> }
        else => "{@table.cell_text(person, field)}"
      }
    }
  </DataTable>
  if @is_admin {
    <p class="muted">
      "An officer can run every election. An admin can also demote or disable any other admin, including you."
    </p>
  }
}

view RoleCell(person: Person) {
  <span class="row">
    {person.role.name}
    if person.is_invited { <span class="badge">"invited"</span> }
    if person.is_disabled { <span class="badge danger">"disabled"</span> }
  </span>
}

view Changes(person: Person, is_admin: Bool) {
  <div class="row">
    for role in Role.all.filter(it => is_admin and it != person.role) key role {
      <button
        class="small"
        aria-label="Make {person.email} {role.name}"
        on.click={await Server.people.set_role(person.id, role, _attempt: attempt.fresh())}
      >
        "Make {role.name}"
      </button>
    }
    if is_admin {
      verb = if person.is_disabled { "Enable" } else { "Disable" }
      <button
        class="small"
        aria-label="{verb} {person.email}"
        on.click={
          await Server.people.set_disabled(
            person.id,
            not person.is_disabled,
            _attempt: attempt.fresh(),
          )
        }
      >
        {verb}
      </button>
    }
    if person.is_invited {
      <button
        class="small"
        aria-label="Delete {person.email}"
        on.click={await Server.people.withdraw(person.id)}
      >
        "Delete"
      </button>
    }
  </div>
}
