// All of the temple's teams.
import icons { Icon }
import widgets/dialog
import ../../src/teams { TeamCard }
import ./layout { Field, Shell }

view TeamsScreen() at "/" in Shell {
  live list = await Server.teams.list()
  var is_adding = false

  <title>"Teams"</title>
  <header>
    <hgroup>
      <h1>"Teams"</h1><p>"Serve on as many as you like. The limit stays at three."</p>
    </hgroup>
    if @list.may_add {
      <button class="primary" on.click={@is_adding = true}>
        <Icon name={icons.plus}/>"New team"
      </button>
    }
  </header>
  if @list.teams.is_empty() { <p class="empty">"No teams have been set up yet."</p> }
  <ul class="team-cards">
    for team in @list.teams { <TeamTile team={team}/> }
  </ul>
  if @is_adding { <NewTeamDialog on.close={@is_adding = false}/> }
}

view TeamTile(team: TeamCard) {
  <li class="card">
    <h2>{team.details.name}</h2>
    <p class="muted">{team.details.purpose}</p>
  </li>
}

view NewTeamDialog(on.close) {
  <dialog.Dialog aria-label="New team" on.close={on.close()}>
    <form
      on.submit={
        _ = await Server.teams.add(form)
        on.close()
      }
    >
      <h2>"New team"</h2>
      <Field label="Name" name="name" placeholder="Garlands" required autofocus/>
      <Field label="What it does" name="purpose"/>
      <footer>
        <button type="button" on.click={on.close()}>"Cancel"</button>
        <button class="primary">"Add team"</button>
      </footer>
    </form>
  </dialog.Dialog>
}
