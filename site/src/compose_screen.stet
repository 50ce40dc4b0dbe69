// Where a leader writes a notice, or changes one that hasn't gone out.
import calls
import drafts
import editing { Draft }
import router
import ../../share/weeks
import ../../src/outlook { Choices, Outlook }
import ../../src/posting { Posting }
import ../../src/revising { Decline }
import ./layout { Field, Shell }
import ./remarks { ExceptionAnswer }
import ./room_panel { RoomPanel }
import ./verdict { verdict_on }

// `team` is one to start with, as from that team's screen.
view NewNoticeScreen(team: Text? = none) at "/notices/new" in Shell {
  live choices = await Server.outlook.choices()
  var draft = Draft<Posting>.blank().preset((edit new) => {
    team_ids = first_teams(@choices, team)
    if not team_ids.is_empty() { new.team_ids.set(team_ids) }
    new.kind.set(:required)
    new.week.set(@choices.this_week)
  })

  <title>"New notice"</title>
  <h1>"New notice"</h1>
  <form
    edits={edit @draft}
    key={1}
    on.submit={
      id = await Server.posting.post(form)
      go_on(id, @draft, @choices)
    }
  >
    <drafts.Autosave name="new notice"/>
    <Composer draft={edit @draft} choices={@choices} on.cancel={router.push("/notices")}/>
  </form>
}

view ChangeNoticeScreen(id: Text) at "/notices/{id}/change" in Shell {
  live choices = await Server.outlook.choices()
  live posted = await Server.revising.as_posted(id)
  live decline = await Server.revising.decline_of(id)
  var draft = Draft.of(@posted)

  // A decline that comes while they're typing is easy to miss. So it only counts as shown once it
  // has stopped a press.
  var decline_shown = @decline?.asked_at

  <title>"Change a notice"</title>
  <h1>"Change a notice"</h1>
  <form
    edits={edit @draft}
    key={id}
    on.submit={
      await Server.revising.revise(id, form, decline_shown: @decline_shown) catch refusal {
        if refusal.code == "declined" { @decline_shown = @decline?.asked_at }
        fail refusal
      }
      go_on(id, @draft, @choices)
    }
  >
    <Composer
      draft={edit @draft}
      choices={@choices}
      changing={id}
      decline={@decline}
      on.cancel={router.push("/notices/{id}")}
    />
  </form>
}

// Coordinators grant their own exceptions on the same screen as anyone else's.
fn go_on(id: Str, draft: Draft<Posting>, choices: Choices) {
  if draft.kind.value() == :exception and choices.is_coordinator {
    router.push("/exceptions")
  } else {
    router.push("/notices/{id}")
  }
}

fn first_teams(choices: Choices, wanted_id: Text?) -> List<Text> {
  ids = choices.teams.map(team => team.id)
  if ids.size == 1 { ids } else { ids.filter(id => id == wanted_id) }
}

view Composer(
  edit draft: Draft<Posting>,
  choices: Choices,
  changing: Text? = none,
  decline: Decline? = none,
  on.cancel,
) {
  live team_ids = @draft.team_ids.value() else []
  live latest = Server.outlook.for_teams(@team_ids, changing)
  live kept = calls.keep_previous(@latest)
  live outlook = if @team_ids.is_empty() { none } else { @kept.value }
  live kind = @draft.kind.value()
  live week = @draft.week.value()
  live verdict = verdict_on(@kind, @week, @outlook)

  // The form may have been open since last week, or been brought back from an old draft.
  task leave_ended_week {
    run while (@week else choices.this_week) < choices.this_week

    @draft.week.set(choices.this_week)
  }

  // A team that's closed, or no longer theirs, has no box to untick.
  task drop_lost_teams {
    run while not @team_ids.all(id => is_offered(choices, id))

    @draft.team_ids.retain(id => is_offered(choices, id.text()))
  }

  <div class="composer">
    <div class="card stack">
      <fieldset name="team_ids">
        <legend>"To"</legend>
        <div class="chips">
          for team in choices.teams {
            <label>
              <input type="checkbox" value={team.id} checked={edit @draft.team_ids}/>{team.name}
            </label>
          }
        </div>
        if @outlook is some(known) { <p class="reach muted">{reach(known)}</p> }
      </fieldset>
      <Field label="Title" value={edit @draft.title} autocomplete="off"/>
      <div><label>"Message" <textarea value={edit @draft.body}></textarea></label></div>
    </div>
    <div class="card stack">
      <RoomPanel
        draft={edit @draft}
        outlook={@outlook}
        verdict={@verdict}
        this_week={choices.this_week}
      />
      if @team_ids.is_empty() { <p class="alert">"Choose a team to see who has room."</p> }
      if @latest.failure is some(refusal) { <p class="alert danger">{refusal.message}</p> }
      if decline is some(answer) {
        <ExceptionAnswer
          coordinator={answer.coordinator}
          is_declined={true}
          note={answer.note}
          class="declined"
          role="status"
        />
      }
      <footer>
        <button
          type="button"
          class="ghost"
          on.click={
            form.reset()
            on.cancel()
          }
        >
          "Cancel"
        </button>
        <button class="primary" disabled={@verdict.stops_sending()}>
          {send_label(@draft, choices)}
        </button>
      </footer>
    </div>
  </div>
}

fn is_offered(choices: Choices, team_id: Str) -> Bool {
  choices.teams.any(team => team.id == team_id)
}

fn reach(outlook: Outlook) -> Text {
  people = outlook.people.with_noun("person", "people")
  match outlook.on_several_teams {
    0 => "It will reach {people}."
    1 => "It will reach {people}. One is on several of these teams, and gets it just once."
    else => "It will reach {people}. {outlook.on_several_teams} are on several of these teams, and get it just once."
  }
}

fn send_label(draft: Draft<Posting>, choices: Choices) -> Text {
  if draft.kind.value() == :exception {
    return if choices.is_coordinator { "Review the exception" } else { "Ask the coordinator" }
  }

  week = draft.week.value() else choices.this_week
  if week <= choices.this_week { "Post now" } else { "Schedule for {weeks.dates(week)}" }
}
