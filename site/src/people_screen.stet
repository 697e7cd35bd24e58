// The committee's list of accounts.
import icons { Icon }
import extra/data_table
import widgets/dialog
import widgets/menus
import ../../share/direction { isolated }
import ../../src/account
import ../../src/people { Person }
import ../../src/roles { Role }
import ../../src/sites
import ./layout { Layout }
import ./people_dialogs { InviteDialog, PostDialog, role_name }
import ./rank
import ./typed_text { Isolated }

const columns = [
  data_table.column("name", "Name", also_shows: ["email"]),
  data_table.column("role", "Role"),
  data_table.column("site_name", "Site"),
  data_table.actions_column("Actions"),
]

view PeopleScreen() at "/people" in Layout {
  live everyone = await Server.people.list()
  live listed = await Server.sites.list()
  live me = await Server.account.me()
  live is_chair = rank.is_chair(@me)
  live table = data_table.table(@everyone, person => person.id, columns, default_sort: "-role,name")
  var is_inviting = false
  var posted_id: Text? = none

  <title>"People"</title>
  <header>
    <hgroup>
      <h1>"People"</h1>
      <p>"The committee, and the observers who report to it."</p>
    </hgroup>
    <button class="primary" on.click={@is_inviting = true}>
      <Icon name={icons.plus}/>"Invite someone"
    </button>
  </header>
  <data_table.DataTable table={@table} label="People">
    view cell(person, field) {
      match field {
        "name" => <NameCell person={person}/>
        "role" => "{role_name(person.role)}"
        "site_name" => {
          if person.role is :observer { <Isolated text={person.site_name else "Not posted"}/> }
        }
        else => <Actions person={person} is_chair={@is_chair} on.post={@posted_id = person.id}/>
      }
    }
  </data_table.DataTable>

  if @is_inviting {
    <InviteDialog listed={@listed} is_chair={@is_chair} on.close={@is_inviting = false}/>
  }
  if @everyone.first_where(person => person.id == @posted_id) is some(posted) {
    <PostDialog listed={@listed} person={posted} on.close={@posted_id = none}/>
  }
}

view NameCell(person: Person) {
  <div>
    <strong><Isolated text={person.name}/></strong>
    if person.is_invited { " " <span class="badge">"Invited"</span> }
    if person.is_disabled { " " <span class="badge danger">"Disabled"</span> }
    <div class="muted">{person.email}</div>
  </div>
}

view Actions(person: Person, is_chair: Bool, on.post) {
  action change_role(role: Role) {
    skip if running

    question = "Change {isolated(person.name)}'s role to “{role_name(role)}”?"
    if await dialog.confirm(question, detail: powers(role), accept: "Change role") {
      await Server.people.set_role(person.id, role)
    }
  }

  if not person.may_change { return }
  <menus.Menu class="ghost icon" aria-label="Actions for {person.name}">
    view label() { <Icon name={icons.ellipsis}/> }
    if person.role is :observer and not person.is_disabled {
      <menus.MenuItem on.click={on.post()}>"Post to a site"</menus.MenuItem>
    }
    for role in Role.all.filter(it => is_chair and it != person.role) key role {
      <menus.MenuItem on.click={change_role(role)}>
        "Make {role_name(role).lower_ascii()}"
      </menus.MenuItem>
    }
    <menus.MenuItem on.click={Server.people.set_disabled(person.id, not person.is_disabled)}>
      if person.is_disabled { "Enable" } else { "Disable" }
    </menus.MenuItem>
    if person.is_invited {
      <menus.MenuItem on.click={Server.people.withdraw(person.id)}>
        "Withdraw invitation"
      </menus.MenuItem>
    }
  </menus.Menu>
}

table powers(role: Role) -> Str {
  :observer => "They'll no longer see other sites' reports, or the committee's reviews."
  :member   => "They'll see every report, and so won't be posted to a site."
  :chair    => "They'll be able to publish decisions, and to demote or disable any chair, including you."
}
