// One team, and who is on it.
import icons { Icon }
import router
import extra/data_table
import widgets/dialog
import widgets/menus
import ../../src/roster
import ../../src/teams { Member, TeamPage }
import ./layout { PersonName, Shell }
import ./team_forms { AddPeopleForm }

view TeamScreen(id: Text) at "/teams/{id}" in Shell {
  live team = await Server.teams.one(id)

  <title>{@team.details.name}</title>
  <header>
    <hgroup><h1>{@team.details.name}</h1><p>{@team.details.purpose}</p></hgroup>
    if @team.members.any(member => member.is_me) {
      <button class="ghost" on.click={await leave(@team)}>"Leave team"</button>
    }
    if @team.may_run {
      <a class="button primary" href="/notices/new?team={id}">
        <Icon name={icons.plus}/>"New notice"
      </a>
    }
  </header>
  if not @team.asking.is_empty() {
    <div class="card stack">
      <h2>"Asking to join"</h2>
      <ul class="list">
        for asker in @team.asking { <AskerRow team_id={id} asker={asker}/> }
      </ul>
    </div>
  }
  <div class="card stack">
    <h2>{@team.members.size.with_noun("person", "people")}</h2>
    if @team.may_run { <AddPeopleForm team_id={id}/> }
    <MemberTable team={@team}/>
  </div>
}

fn leave(team: TeamPage) {
  is_sure = await dialog.confirm(
    "Leave {team.details.name}?",
    detail: "You'll get no new notices from this team.",
    accept: "Leave",
    is_destructive: true,
  )
  if not is_sure { return }
  await Server.roster.leave(team.id)
  router.push("/teams")
}

view AskerRow(team_id: Str, asker: Member) {
  <li>
    <div><PersonName name={asker.name}/></div>
    <button
      aria-label="Accept {asker.name}"
      on.click={await Server.roster.add(team_id, [asker.id])}
    >
      "Accept"
    </button>
    <button
      class="ghost"
      aria-label="Turn down {asker.name}"
      on.click={await Server.roster.remove(team_id, asker.id)}
    >
      "Turn down"
    </button>
  </li>
}

view MemberTable(team: TeamPage) {
  live columns = columns_for(team)
  live table = data_table.table(team.members, member => member.id, @columns, default_sort: "name")

  <data_table.Table table={@table} label="People on this team" empty="Nobody is on this team yet.">
    view cell(member, field) {
      match field {
        "name" => {
          <PersonName name={member.name}>
            if member.is_leader { <span class="badge primary">"Leader"</span> }
          </PersonName>
        }
        else => <MemberMenu team={team} member={member}/>
      }
    }
  </data_table.Table>
  if @table.page_count > 1 { <data_table.Footer table={@table}/> }
}

fn columns_for(team: TeamPage) -> List<data_table.Column> {
  var columns: List<data_table.Column> = [data_table.column("name", "Name")]
  if team.may_run { columns.push(data_table.actions_column("Actions")) }
  columns
}

view MemberMenu(team: TeamPage, member: Member) {
  if member.is_leader and not team.may_set_up { return }

  <menus.Menu class="ghost icon" aria-label="Actions for {member.name}">
    view label() { <Icon name={icons.ellipsis}/> }
    if team.may_set_up {
      <menus.MenuItem
        on.click={await Server.roster.set_leader(team.id, member.id, not member.is_leader)}
      >
        if member.is_leader { "Make a volunteer" } else { "Make a leader" }
      </menus.MenuItem>
    }
    <menus.MenuItem on.click={await Server.roster.remove(team.id, member.id)}>
      "Take off the team"
    </menus.MenuItem>
  </menus.Menu>
}
