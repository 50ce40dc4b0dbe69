// Looks up who is on which team. The rules and the code both ask these functions, so only their own
// claims would notice a mistake in one.
part of state

pub fn State.leads(self, team_id: Str, person_id: Str) -> Bool {
  claim result == (@places.row((team_id, person_id)) == :leader)

  @places.get((team_id, person_id)) is some(:leader)
}

pub fn State.serves_on(self, team_id: Str, person_id: Str) -> Bool {
  claim result == (@places.row((team_id, person_id)) is some(standing) and standing != :asking)

  @places.get((team_id, person_id)) is some(:volunteer | :leader)
}

pub fn State.is_asking(self, team_id: Str, person_id: Str) -> Bool {
  claim result == (@places.row((team_id, person_id)) == :asking)

  @places.get((team_id, person_id)) is some(:asking)
}

pub fn State.leads_all(self, team_ids: [Text], person_id: Str) -> Bool {
  claim result == every team_id in team_ids { @places.row((team_id, person_id)) == :leader }

  team_ids.all(team_id => @leads(team_id, person_id))
}

pub fn State.serves_on_any(self, team_ids: [Text], person_id: Str) -> Bool {
  claim result == any team_id in team_ids { @serves_on(team_id, person_id) }

  team_ids.any(team_id => @serves_on(team_id, person_id))
}

// The ids of a team's volunteers and leaders.
pub fn State.people_on(self, team_id: Str) -> List<Text> {
  claim every person_id: Text { result.has(person_id) == @serves_on(team_id, person_id) }

  @places.all().under(team_id).keys().map(key => key.1).filter(id => @serves_on(team_id, id))
}

pub fn State.asking_to_join(self, team_id: Str) -> List<Text> {
  claim every person_id: Text { result.has(person_id) == @is_asking(team_id, person_id) }

  @places.all().under(team_id).keys().map(key => key.1).filter(id => @is_asking(team_id, id))
}

pub fn State.teams_of(self, person_id: Str) -> List<Text> {
  places = @places.all_with_key(it => it.person, person_id).keys()
  places.map(key => key.0).filter(team_id => @serves_on(team_id, person_id))
}

pub fn State.team_names(self, team_ids: [Text]) -> List<Text> {
  team_ids.filter_map(id => @teams.get(id)?.details.name).sorted()
}
