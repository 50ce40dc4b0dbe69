// The forms on a team's screen.
import calls
import editing { Draft }
import router
import text_search
import widgets/combobox { MultiSelect, Option }
import widgets/dialog
import ../../src/roster { Candidate }
import ../../src/teams { TeamDetails }
import ./layout { Field }

pub view EditTeamDialog(id: Str, details: TeamDetails, on.close) {
  var draft = Draft.of(details)
  live decision = calls.deciding_on(details)

  fn close_team() {
    is_sure = await dialog.confirm(
      "Close {details.name}?",
      detail: "Everyone will be taken off it. Its old notices are kept. This can't be undone.",
      accept: "Close it",
      is_destructive: true,
    )
    if not is_sure { return }
    await Server.teams.close(id, @decision.seen)
    router.replace("/teams")
  }

  <dialog.Dialog aria-label="Edit team" on.close={on.close()}>
    <form
      edits={edit @draft}
      key={id}
      on.submit={
        await Server.teams.describe(id, form)
        on.close()
      }
    >
      <h2>"Edit team"</h2>
      <Field label="Name" value={edit @draft.name} required autofocus/>
      <Field label="What it does" value={edit @draft.purpose}/>
      <footer>
        <button type="button" class="ghost danger close-team" on.click={await close_team()}>
          "Close team"
        </button>
        <button type="button" on.click={on.close()}>"Cancel"</button>
        <button class="primary">"Save"</button>
      </footer>
    </form>
  </dialog.Dialog>
}

pub view AddPeopleForm(team_id: Str) {
  live candidates = Server.roster.candidates(team_id)
  var typed = ""
  var chosen: List<Option> = []
  live options = @candidates.map(everyone => matches(everyone, @typed))

  <form
    class="add-people"
    on.submit={
      await Server.roster.add(team_id, @chosen.map(option => option.value))
      @chosen = []
    }
  >
    <MultiSelect
      aria-label="People to add"
      placeholder="Add people by name"
      chosen={@chosen}
      options={@options}
      no_options="Nobody else by that name has an account."
      on.search={@typed = value}
      on.change={@chosen = value}
    >
      view row(option) {
        person = (@candidates else []).first_where(it => it.id == option.value) else return
        <Offer person={person}/>
      }
    </MultiSelect>
    <button>"Add to team"</button>
  </form>
}

view Offer(person: Candidate) {
  <div class="offer">
    <span>{person.name}</span>
    <small class="muted">
      if person.teams.is_empty() { "No team yet" } else { {person.teams.join(", ")} }
    </small>
    <small class="address">{person.email}</small>
  </div>
}

const most_options = 100

fn matches(everyone: [Candidate], typed: Str) -> List<Option> {
  var found = everyone.filter(person => text_search.contains(person.name, typed))
  found.sort_by(person => person.name.lower_ascii())
  found.truncate(most_options)
  found.map(person => Option { value: person.id, label: person.name })
}
