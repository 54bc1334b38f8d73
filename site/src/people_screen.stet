// The admins' list of accounts. For anyone else the query is refused, and they get the error page.
import fields
import icons { Icon }
import extra/data_table { DataTable }
import widgets/menus
import ../../src/people { Person }
import ../../src/towns { Town }
import ./layout { Shell }
import ./people_forms { InviteDialog, PostDialog }

data PersonRow { person: Person, post: Text }

PersonRow is fields.Fields

fn PersonRow.new(person: Person, all_towns: [Town]) -> PersonRow {
  post: Text = match all_towns.first_where(town => town.id == person.post.town_id) {
    some(town) => "Coordinator for {town.name}"
    none => person.post.role.label()
  }

  PersonRow { person, post }
}

view PeopleScreen() at "/people" in Shell {
  live everyone = await Server.people.list()
  live all_towns = await Server.towns.list()
  live columns = [
    data_table.column("person.name", "Name"),
    data_table.column("person.email", "Email"),
    data_table.column("post", "Role", filter: true, cell_class: "post"),
    data_table.actions_column("Actions", width: 140),
  ]
  live table = data_table.table(
    @everyone.map(person => PersonRow(person, @all_towns)),
    row => row.person.id,
    @columns,
  )
  var is_inviting = false
  var changing_id: Text? = none

  <title>"People"</title>
  <header>
    <hgroup>
      <h1>"People"</h1>
      <p>"Engineers post sites and accept crews. Coordinators make their town's offers."</p>
    </hgroup>
    <button class="primary" on.click={@is_inviting = true}>"Invite someone"</button>
  </header>
  <DataTable table={@table} label="People">
    view cell(row, field) {
      match field {
        "person.name" => <NameAndStatus person={row.person}/>
        "actions" => if row.person.may_change {
          <PersonActions person={row.person} on.change_post={@changing_id = row.person.id}/>
        }
        else => "{@table.cell_text(row, field)}"
      }
    }
  </DataTable>
  if @is_inviting {
    <InviteDialog all_towns={@all_towns} on.close={@is_inviting = false}/>
  }
  for person in @everyone if person.id == @changing_id {
    <PostDialog person={person} all_towns={@all_towns} on.close={@changing_id = none}/>
  }
}

view NameAndStatus(person: Person) {
  "{person.name} "
  if person.is_invited { <span class="badge">"Invited"</span> }
  if person.is_disabled { <span class="badge danger">"Disabled"</span> }
}

view PersonActions(person: Person, on.change_post) {
  if person.post.role is :waiting and not person.is_disabled {
    <button class="small" aria-label="Let {person.email} in" on.click={on.change_post()}>
      "Let in"
    </button>
  }
  <menus.Menu class="ghost icon small" aria-label="Manage {person.email}">
    view label() { <Icon name={icons.ellipsis}/> }
    <menus.MenuItem on.click={on.change_post()}>"Change role"</menus.MenuItem>
    <menus.MenuItem on.click={await Server.people.set_disabled(person.id, not person.is_disabled)}>
      if person.is_disabled { "Enable" } else { "Disable" }
    </menus.MenuItem>
    if person.is_invited {
      <menus.MenuItem on.click={await Server.people.withdraw(person.id)}>
        "Withdraw invitation"
      </menus.MenuItem>
    }
  </menus.Menu>
}
