// All of the temple's teams.
import icons { Icon }
import locale
import router
import widgets/dialog
import ../../src/roster
import ../../src/teams { TeamCard }
import ./layout { Field, Shell }

view TeamsScreen() at "/teams" in Shell {
  live list = await Server.teams.list()
  var is_adding = false

  <title>"Teams"</title>
  <header>
    <hgroup>
      <h1>"Teams"</h1><p>"Serve on as many as you like. The limit stays at three."</p>
    </hgroup>
    if @list.may_add {
      <button class="primary" on.click={@is_adding = true}>
        <Icon name={icons.plus}/>"New team"
      </button>
    }
  </header>
  if @list.teams.is_empty() { <p class="empty">"No teams have been set up yet."</p> }
  <ul class="team-cards">
    for team in @list.teams { <TeamTile team={team}/> }
  </ul>
  if @is_adding { <NewTeamDialog on.close={@is_adding = false}/> }
}

view TeamTile(team: TeamCard) {
  live name = team.details.name

  <li class="card">
    <div class="row">
      <h2>{@name}</h2>
      match team.my_standing {
        some(:leader) => <span class="badge primary end">"You lead"</span>
        some(:volunteer) => <span class="badge success end">"You serve"</span>
        some(:asking) => <span class="badge end">"You've asked"</span>
        none => {}
      }
    </div>
    <p class="muted">{team.details.purpose}</p>
    if team.roster is some(people) {
      <small class="summary">
        "{people.size.with_noun("person", "people")}, "
        if people.leaders.is_empty() {
          "no leader yet"
        } else {
          "led by {locale.list(people.leaders)}"
        }
      </small>
    }
    <div class="row foot">
      if team.roster is some(people) {
        <a class="button" href="/teams/{team.id}" aria-label="Open {@name}">"Open"</a>
        if people.asking > 0 {
          <span class="badge warning">"{people.asking} asking to join"</span>
        }
      } else if team.my_standing is none {
        <small class="muted">"If you ask, this team's leaders will see your email address."</small>
        <button
          aria-label="Ask to join {@name}"
          on.click={await Server.roster.ask_to_join(team.id)}
        >
          "Ask to join"
        </button>
      } else {
        <button
          class="ghost"
          aria-label="Stop asking to join {@name}"
          on.click={await Server.roster.leave(team.id)}
        >
          "Never mind"
        </button>
      }
    </div>
  </li>
}

view NewTeamDialog(on.close) {
  <dialog.Dialog aria-label="New team" on.close={on.close()}>
    <form
      on.submit={
        id = await Server.teams.add(form)
        router.push("/teams/{id}")
      }
    >
      <h2>"New team"</h2>
      <Field label="Name" name="name" placeholder="Garlands" required autofocus/>
      <Field label="What it does" name="purpose"/>
      <footer>
        <button type="button" on.click={on.close()}>"Cancel"</button>
        <button class="primary">"Add team"</button>
      </footer>
    </form>
  </dialog.Dialog>
}
