// The forms on a team's screen.
import text_search
import widgets/combobox { MultiSelect, Option }
import ../../src/roster { Candidate }

pub view AddPeopleForm(team_id: Str) {
  live candidates = Server.roster.candidates(team_id)
  var typed = ""
  var chosen: List<Option> = []
  live options = @candidates.map(everyone => matches(everyone, @typed))

  <form
    class="add-people"
    on.submit={
      await Server.roster.add(team_id, @chosen.map(option => option.value))
      @chosen = []
    }
  >
    <MultiSelect
      aria-label="People to add"
      placeholder="Add people by name"
      chosen={@chosen}
      options={@options}
      no_options="Nobody else by that name has an account."
      on.search={@typed = value}
      on.change={@chosen = value}
    >
      view row(option) {
        {option.label}
        <small class="muted end">{teams_of(@candidates else [], option.value)}</small>
      }
    </MultiSelect>
    <button>"Add to team"</button>
  </form>
}

const most_options = 100

fn matches(everyone: [Candidate], typed: Str) -> List<Option> {
  var found = everyone.filter(person => text_search.contains(person.name, typed))
  found.sort_by(person => person.name.lower_ascii())
  found.truncate(most_options)
  found.map(person => Option { value: person.id, label: person.name })
}

fn teams_of(everyone: [Candidate], person_id: Str) -> Text {
  teams = everyone.first_where(person => person.id == person_id)?.teams else []
  if teams.is_empty() { "No team yet" } else { teams.join(", ") }
}
