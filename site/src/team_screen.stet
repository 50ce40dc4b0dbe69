// One team, and who is on it.
import icons { Icon }
import router
import extra/data_table
import widgets/dialog
import widgets/menus
import ../../share/weeks
import ../../src/roster
import ../../src/teams { Asker, Member, TeamPage }
import ./lamps { Lamps }
import ./layout { PersonName, Shell }
import ./team_forms { AddPeopleForm, EditTeamDialog }

view TeamScreen(id: Text) at "/teams/{id}" in Shell {
  live team = await Server.teams.one(id)
  var is_editing = false

  <title>{@team.details.name}</title>
  <header>
    <hgroup><h1>{@team.details.name}</h1><p>{@team.details.purpose}</p></hgroup>
    if @team.members.any(member => member.is_me) {
      <button class="ghost" on.click={await leave(@team)}>"Leave team"</button>
    }
    if @team.may_set_up {
      <button class="ghost" on.click={@is_editing = true}>"Edit team"</button>
    }
    if @team.may_run {
      <a class="button primary" href="/notices/new?team={id}">
        <Icon name={icons.plus}/>"New notice"
      </a>
    }
  </header>
  if not @team.asking.is_empty() {
    <div class="card stack">
      <h2>"Asking to join"</h2>
      <ul class="list">
        for asker in @team.asking { <AskerRow team_id={id} asker={asker}/> }
      </ul>
    </div>
  }
  <div class="card stack">
    <h2>{@team.members.size.with_noun("person", "people")}</h2>
    if @team.may_set_up {
      <AddPeopleForm team_id={id}/>
    } else if @team.may_run {
      <p class="muted">
        "Volunteers ask to join from the Teams screen, or the coordinator can add them."
      </p>
    }
    <MemberTable team={@team}/>
    if @team.may_run and not @team.members.is_empty() {
      <small class="muted">
        "A lamp is lit for each required notice that someone has, from any team."
      </small>
    }
  </div>
  if @is_editing {
    <EditTeamDialog id={id} details={@team.details} on.close={@is_editing = false}/>
  }
}

fn leave(team: TeamPage) {
  is_sure = await dialog.confirm(
    "Leave {team.details.name}?",
    detail: "You'll get no new notices from this team.",
    accept: "Leave",
    is_destructive: true,
  )
  if not is_sure { return }
  await Server.roster.leave(team.id)
  router.push("/teams")
}

view AskerRow(team_id: Str, asker: Asker) {
  <li class="asker">
    <div>
      <PersonName name={asker.name}/>
      <small id="address-{asker.id}">{asker.email}</small>
    </div>
    <button
      aria-label="Accept {asker.name}"
      aria-describedby="address-{asker.id}"
      on.click={await Server.roster.add(team_id, [asker.id])}
    >
      "Accept"
    </button>
    <button
      class="ghost"
      aria-label="Turn down {asker.name}"
      aria-describedby="address-{asker.id}"
      on.click={await Server.roster.turn_down(team_id, asker.id)}
    >
      "Turn down"
    </button>
  </li>
}

view MemberTable(team: TeamPage) {
  live columns = columns_for(team)
  live table = data_table.table(team.members, member => member.id, @columns, default_sort: "name")

  <data_table.Table table={@table} label="People on this team" empty="Nobody is on this team yet.">
    view cell(member, field) {
      match field {
        "name" => {
          <PersonName name={member.name}>
            if member.is_leader { <span class="badge primary">"Leader"</span> }
          </PersonName>
        }
        "actions" => <MemberMenu team={team} member={member}/>
        else => if member.loads.get(field.to_int() else -1) is some(load) { <Lamps count={load}/> }
      }
    }
  </data_table.Table>
  if @table.page_count > 1 { <data_table.Footer table={@table}/> }
}

// A week's column has its position in `team.weeks` as its field.
fn columns_for(team: TeamPage) -> List<data_table.Column> {
  var columns: List<data_table.Column> = [data_table.column("name", "Name")]
  if not team.may_run { return columns }
  for position, week in team.weeks {
    label: Text = if position == 0 { "This week" } else { weeks.dates(week) }
    columns.push(data_table.column("{position}", label, has_data: false))
  }

  columns.push(data_table.actions_column("Actions"))
  columns
}

view MemberMenu(team: TeamPage, member: Member) {
  if member.is_leader and not team.may_set_up { return }

  <menus.Menu class="ghost icon" aria-label="Actions for {member.name}">
    view label() { <Icon name={icons.ellipsis}/> }
    if team.may_set_up {
      <menus.MenuItem
        on.click={await Server.roster.set_leader(team.id, member.id, not member.is_leader)}
      >
        if member.is_leader { "Make a volunteer" } else { "Make a leader" }
      </menus.MenuItem>
    }
    <menus.MenuItem on.click={await Server.roster.remove(team.id, member.id)}>
      "Take off the team"
    </menus.MenuItem>
  </menus.Menu>
}
