// The secretary's list of accounts.
import calls
import fields
import icons { Icon }
import extra/data_table { DataTable }
import widgets/dialog
import widgets/menus { Menu, MenuItem }
import widgets/toasts
import ../../src/account
import ../../src/people { Person }
import ../../src/roles { Role }
import ./invite_forms { InviteForm, role_title }
import ./layout { Shell }
import ./person_link { PersonLink }

// What the table sorts and searches by.
data PersonRow { id: Text, name: Text, email: Text, role: Text, status: Text }

PersonRow is fields.Fields

fn row_for(person: Person) -> PersonRow {
  Person { id, name, email, access, is_invited, .. } = person
  status = if access.is_disabled { "Left" } else if is_invited { "Invited" } else { "Joined" }
  PersonRow { id, name, email, role: role_title(access.role), status }
}

view PeopleScreen() at "/people" in Shell {
  live everyone = await Server.people.list()
  live me = await Server.account.me()
  live rows = @everyone.map(row_for)
  live columns = [
    data_table.column("name", "Name", also_shows: ["email"]),
    data_table.column("role", "Role"),
    data_table.column("status", "Status", filter: true),
    data_table.actions_column("Actions"),
  ]
  live table = data_table.table(@rows, row => row.id, @columns, default_sort: "name")

  <title>"People"</title>
  <hgroup>
    <h1>"People"</h1>
    <p>"Invite members, and open a name to read their details."</p>
  </hgroup>
  <a class="button narrow-only" href="#invite">"Invite someone"</a>
  <div class="with-aside">
    <div>
      <DataTable table={@table} label="People">
        view cell(row, field) {
          person = @everyone.first_where(it => it.id == row.id) else return
          match field {
            "name" => <PersonLink id={row.id} name={row.name} note={row.email}/>
            "actions" => <PersonMenu person={person} is_admin={@me.is_admin}/>
            else => "{@table.cell_text(row, field)}"
          }
        }
      </DataTable>
    </div>
    <InviteForm is_admin={@me.is_admin}/>
  </div>
}

// This stays until it's dismissed, since the admin may want to give those roles again.
fn report_changed(invitations: Int) {
  if invitations == 0 { return }
  text = "{invitations.with_noun("invitation", "invitations")} changed to the role of member."
  toasts.show(text, kind: :warning, duration: 0s)
}

view PersonMenu(person: Person, is_admin: Bool) {
  live decision = calls.deciding_on(person.access)

  action invite_again() {
    skip if running

    await Server.people.invite_again(@decision.seen)
    toasts.show("A new invitation is on its way.", kind: :success)
  }

  fn give_role(role: Role) {
    // A yes goes by their access as it was before the question, however long that's open.
    seen = copy @decision.seen
    is_sure = role is :member
      or await dialog.confirm(
        "Make “{person.name}” {if role is :admin { "an" } else { "a" }} {role.name}?",
        detail: "They sign in as {person.email}, and will be able to read everyone's answers.",
        accept: "Yes, make {role.name}",
        decline: "Go back",
        is_destructive: true,
      )
    if is_sure { report_changed(await Server.people.set_role(seen, role)) }
  }

  if person.may_change {
    <Menu class="ghost icon" aria-label="Change {person.email}">
      view label() { <Icon name={icons.ellipsis}/> }
      for role in Role.all.filter(it => is_admin and it != person.access.role) key role {
        <MenuItem on.click={await give_role(role)}>"Make {role.name}"</MenuItem>
      }
      if person.is_invited {
        <MenuItem on.click={invite_again()}>"Invite again"</MenuItem>
        <MenuItem on.click={await Server.people.withdraw(@decision.seen)}>
          "Withdraw invitation"
        </MenuItem>
      } else {
        <MenuItem
          on.click={
            is_leaving = not person.access.is_disabled
            report_changed(await Server.people.set_disabled(@decision.seen, is_leaving))
          }
        >
          if person.access.is_disabled { "Let back in" } else { "Mark as left" }
        </MenuItem>
      }
    </Menu>
  }
}
