// The half of a notice's form that shows who has room, and offers ways round a full week.
import editing { Draft }
import ../../share/limit { weekly_limit }
import ../../share/weeks
import ../../share/weeks { Week }
import ../../src/outlook { FullPerson, Outlook, WeekOutlook }
import ../../src/posting { Kind, Posting }
import ./lamps { Lamps }
import ./layout { PersonName }
import ./verdict { Delay, Verdict }

table describe(kind: Kind) -> (Str, Str) {
  :required  => ("Required", "Everyone has to acknowledge it, and it's one of their three.")
  :staggered => ("Staggered", "Required, but each person is asked in their first week with room.")
  :optional  => ("Optional", "It goes on their board to read, and doesn't count.")
  :exception => ("Urgent exception", "Goes past the limit this week, if the coordinator agrees.")
}

pub view RoomPanel(
  edit draft: Draft<Posting>,
  outlook: Outlook?,
  verdict: Verdict,
  this_week: Week,
) {
  <fieldset name="kind">
    <legend>"Kind of notice"</legend>
    for kind in Kind.all {
      (label, hint) = describe(kind)
      <label class="kind">
        <input type="radio" aria-label={label} value={kind} checked={edit @draft.kind}/>
        <span>{label}<small>{hint}</small></span>
      </label>
    }
  </fieldset>

  known = outlook else return

  if @draft.kind.value() != :exception {
    <WeekPicker draft={edit @draft} outlook={known} this_week={this_week}/>
  }

  match verdict {
    :nothing_to_say => {}
    :all_have_room(week) => <AllHaveRoom when={weeks.phrase(week, this_week)}/>
    :held_up(chosen) => <HeldUp
      draft={edit @draft}
      outlook={known}
      chosen={chosen}
      this_week={this_week}
    />
    :some_asked_later(later) => <OwnWeeks
      heading="{later.size} of {known.people} would be asked later"
      people={later}
    />
    :some_have_no_week(weekless, later) => <OwnWeeks
      heading="It can't be posted, since {weekless.size} of {known.people} would have no week"
      people={weekless + later}
    />
    :needs_no_exception => <AllHaveRoom when="this week, so it needs no exception"/>
    :goes_past_limit(full) => <ExceptionFields draft={edit @draft} full={full}/>
  }
}

const weeks_at_first = 6

view WeekPicker(edit draft: Draft<Posting>, outlook: Outlook, this_week: Week) {
  var wants_all = false
  live shows_all = @wants_all or (@draft.week.value() else this_week) >= this_week + weeks_at_first

  <fieldset name="week">
    <legend>"Week"</legend>
    <div class="weeks" class.uncounted={@draft.kind.value() == :optional}>
      for it in outlook.weeks if @shows_all or it.week < this_week + weeks_at_first {
        <label class="week" class.full={not it.full.is_empty()}>
          <input
            type="radio"
            aria-label={weeks.dates(it.week)}
            value="{it.week}"
            checked={edit @draft.week}
          />
          <span>
            if it.week == this_week { "This week" } else { {weeks.dates(it.week)} }
          </span>
          <small>
            if it.full.is_empty() { "All have room" } else { "{it.full.size} full" }
          </small>
        </label>
      }
    </div>
    if not @shows_all {
      <button type="button" class="link" on.click={@wants_all = true}>"Show later weeks"</button>
    }
  </fieldset>
}

view AllHaveRoom(when: Str) {
  <p class="alert success" role="status">"Everyone has room {when}."</p>
}

view HeldUp(edit draft: Draft<Posting>, outlook: Outlook, chosen: WeekOutlook, this_week: Week) {
  when = weeks.phrase(chosen.week, this_week)

  <div class="no-room" role="status">
    <h3>
      "{chosen.full.size} of {outlook.people} "
      "{if chosen.full.size == 1 { "is" } else { "are" }} already full {when}"
    </h3>
    <FullPeople people={chosen.full}/>
    if outlook.first_with_room is some(week) {
      <p class="first-room">
        "The first week when everyone has room is " <strong>{weeks.dates(week)}</strong> "."
      </p>
    } else {
      <p class="first-room">"Somebody is full in every week of the next six months."</p>
    }
    <div class="row">
      if outlook.first_with_room is some(week) {
        <button type="button" on.click={@draft.week.set(week)}>"Use that week"</button>
      }
      <button type="button" on.click={@draft.kind.set(:staggered)}>"Make it staggered"</button>
      <button type="button" on.click={@draft.kind.set(:optional)}>"Make it optional"</button>
      <button type="button" on.click={@draft.kind.set(:exception)}>"Ask for an exception"</button>
    </div>
  </div>
}

view OwnWeeks(heading: Str, people: [Delay]) {
  <div class="no-room" role="status">
    <h3>{heading}</h3>
    <ul class="full-people own-weeks">
      for person in people {
        <li>
          <PersonName name={person.name}/>
          <strong>
            if person.week is some(week) { {weeks.dates(week)} } else { "No week with room" }
          </strong>
        </li>
      }
    </ul>
    <small>"Everyone can read it once it goes out. The weeks are settled when you post it."</small>
  </div>
}

view ExceptionFields(edit draft: Draft<Posting>, full: [FullPerson]) {
  <div class="no-room" role="status">
    <h3>
      "This would take {full.size.with_noun("person", "people")} past {weekly_limit} this week"
    </h3>
    <FullPeople people={full} extra={1}/>
  </div>
  <div>
    <label>
      "Why can't it wait?"
      <textarea aria-label="Why can't it wait?" value={edit @draft.reason}></textarea>
      <small>"Volunteers won't see this."</small>
    </label>
  </div>
}

// `extra` lights that many more lamps, to show what an exception would do.
pub view FullPeople(people: [FullPerson], extra: Int = 0) {
  <ul class="full-people">
    for person in people {
      <li><PersonName name={person.name}/><Lamps count={person.load + extra}/></li>
    }
  </ul>
}
