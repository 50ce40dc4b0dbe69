// The coordinator's list of accounts. Anyone else gets the error page, since the query is refused.
import icons { Icon }
import extra/data_table
import widgets/dialog
import widgets/menus
import widgets/toasts
import ../../src/people { Person }
import ../../src/roles { Role }
import ./lamps { Lamps }
import ./layout { Field, PersonName, Shell }

view PeopleScreen() at "/people" in Shell {
  live everyone = await Server.people.list()
  var is_inviting = false

  <title>"People"</title>
  <header>
    <hgroup>
      <h1>"People"</h1><p>"Everyone who has an account, and how full their week is."</p>
    </hgroup>
    <button class="primary" on.click={@is_inviting = true}>
      <Icon name={icons.user_plus}/>"Invite someone"
    </button>
  </header>
  <div class="card"><PeopleTable everyone={@everyone}/></div>
  if @is_inviting { <InviteDialog on.close={@is_inviting = false}/> }
}

view PeopleTable(everyone: List<Person>) {
  live columns = [
    data_table.column("name", "Name"),
    data_table.column("email", "Email"),
    data_table.column("teams", "Teams", cell_class: "wrap"),
    data_table.column("load", "This week", searchable: false),
    data_table.actions_column("Actions"),
  ]
  live table = data_table.table(everyone, person => person.id, @columns, default_sort: "name")

  <data_table.DataTable table={@table} label="People">
    view cell(person, field) {
      match field {
        "name" => {
          <PersonName name={person.name}>
            if person.role is :coordinator { <span class="badge primary">"Coordinator"</span> }
            if person.is_invited { <span class="badge">"Invited"</span> }
            if person.is_disabled { <span class="badge danger">"Disabled"</span> }
          </PersonName>
        }
        "load" => <Lamps count={person.load}/>
        "actions" => if person.may_change { <PersonMenu person={person}/> }
        else => "{@table.cell_text(person, field)}"
      }
    }
  </data_table.DataTable>
}

view PersonMenu(person: Person) {
  live other_role = if person.role is :volunteer { Role.coordinator } else { Role.volunteer }

  <menus.Menu class="ghost icon" aria-label="Actions for {person.email}">
    view label() { <Icon name={icons.ellipsis}/> }
    <menus.MenuItem on.click={await give_role(person, @other_role)}>
      "Make a {@other_role.name}"
    </menus.MenuItem>
    if person.is_disabled {
      <menus.MenuItem on.click={await Server.people.set_disabled(person.id, false)}>
        "Enable account"
      </menus.MenuItem>
    } else {
      <menus.MenuItem on.click={await disable(person)}>"Disable account"</menus.MenuItem>
    }
    if person.is_invited {
      <menus.MenuItem on.click={await Server.people.withdraw(person.id)}>
        "Withdraw invitation"
      </menus.MenuItem>
    }
  </menus.Menu>
}

const coordinators_powers = "A coordinator can grant exceptions, and can demote or disable you."

fn give_role(person: Person, role: Role) {
  is_sure = role is :volunteer
    or await dialog.confirm(
      "Make {person.name} a coordinator?",
      detail: coordinators_powers,
      accept: "Appoint",
    )
  if is_sure { await Server.people.set_role(person.id, role) }
}

fn disable(person: Person) {
  is_sure = await dialog.confirm(
    "Disable {person.name}'s account?",
    detail: "They'll be signed out, and taken off all of their teams.",
    accept: "Disable",
    is_destructive: true,
  )
  if is_sure { await Server.people.set_disabled(person.id, true) }
}

view InviteDialog(on.close) {
  <dialog.Dialog aria-label="Invitation" on.close={on.close()}>
    <form
      on.submit={
        await Server.people.invite(form)
        toasts.show("The invitation is on its way. You can add them to a team now.", kind: :success)
        on.close()
      }
    >
      <h2>"Invite someone"</h2>
      <Field label="Their name" name="name" required autocomplete="off" autofocus/>
      <Field label="Their email" name="email" type="email" required autocomplete="off"/>
      <label>
        "Their role"
        <select name="role" aria-label="Their role">
          for role in Role.all key role { <option value={role}>{role.name}</option> }
        </select>
        <small>{coordinators_powers}</small>
      </label>
      <footer>
        <button type="button" on.click={on.close()}>"Cancel"</button>
        <button class="primary">"Invite"</button>
      </footer>
    </form>
  </dialog.Dialog>
}
