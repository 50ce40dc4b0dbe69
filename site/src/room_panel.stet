// The half of a notice's form that shows who has room, and offers ways round a full week.
import editing { Draft }
import ../../share/limit { weekly_limit }
import ../../share/weeks
import ../../share/weeks { Week }
import ../../src/outlook { FullPerson, Outlook, WeekOutlook }
import ../../src/posting { Kind, Posting }
import ./lamps { Lamps }
import ./layout { PersonName }

table describe(kind: Kind) -> (Str, Str) {
  :required  => ("Required", "Everyone has to acknowledge it, and it's one of their three.")
  :staggered => ("Staggered", "Required, but each person is asked in their first week with room.")
  :optional  => ("Optional", "It goes on their board to read, and doesn't count.")
  :exception => ("Urgent exception", "Goes past the limit this week, if the coordinator agrees.")
}

pub view RoomPanel(edit draft: Draft<Posting>, outlook: Outlook?, this_week: Week) {
  <fieldset name="kind">
    <legend>"Kind of notice"</legend>
    for kind in Kind.all {
      (label, hint) = describe(kind)
      <label class="kind">
        <input type="radio" aria-label={label} value={kind} checked={edit @draft.kind}/>
        <span>{label}<small>{hint}</small></span>
      </label>
    }
  </fieldset>

  known = outlook else return

  if @draft.kind.value() == :exception {
    <ExceptionFields draft={edit @draft} full={known.weeks.first()?.full else []}/>
    return
  }

  <WeekPicker draft={edit @draft} outlook={known} this_week={this_week}/>

  chosen = known.weeks.first_where(it => it.week == @draft.week.value()) else return

  if @draft.kind.value() == :required {
    <Verdict draft={edit @draft} outlook={known} chosen={chosen} this_week={this_week}/>
  } else if @draft.kind.value() == :staggered {
    <OwnWeeks outlook={known} chosen={chosen} this_week={this_week}/>
  }
}

const weeks_at_first = 6

view WeekPicker(edit draft: Draft<Posting>, outlook: Outlook, this_week: Week) {
  var wants_all = false
  live shows_all = @wants_all or (@draft.week.value() else this_week) >= this_week + weeks_at_first

  <fieldset name="week">
    <legend>"Week"</legend>
    <div class="weeks" class.uncounted={@draft.kind.value() == :optional}>
      for it in outlook.weeks if @shows_all or it.week < this_week + weeks_at_first {
        <label class="week" class.full={not it.full.is_empty()}>
          <input
            type="radio"
            aria-label={weeks.dates(it.week)}
            value="{it.week}"
            checked={edit @draft.week}
          />
          <span>
            if it.week == this_week { "This week" } else { {weeks.dates(it.week)} }
          </span>
          <small>
            if it.full.is_empty() { "All have room" } else { "{it.full.size} full" }
          </small>
        </label>
      }
    </div>
    if not @shows_all {
      <button type="button" class="link" on.click={@wants_all = true}>"Show later weeks"</button>
    }
  </fieldset>
}

view Verdict(edit draft: Draft<Posting>, outlook: Outlook, chosen: WeekOutlook, this_week: Week) {
  when = weeks.phrase(chosen.week, this_week)

  if chosen.full.is_empty() {
    <p class="alert success" role="status">"Everyone has room {when}."</p>
    return
  }

  <div class="no-room" role="status">
    <h3>
      "{chosen.full.size} of {outlook.people} "
      "{if chosen.full.size == 1 { "is" } else { "are" }} already full {when}"
    </h3>
    <FullPeople people={chosen.full}/>
    if outlook.first_with_room is some(week) {
      <p class="first-room">
        "The first week when everyone has room is " <strong>{weeks.dates(week)}</strong> "."
      </p>
    } else {
      <p class="first-room">"Somebody is full in every week of the next six months."</p>
    }
    <div class="row">
      if outlook.first_with_room is some(week) {
        <button type="button" on.click={@draft.week.set(week)}>"Use that week"</button>
      }
      <button type="button" on.click={@draft.kind.set(:staggered)}>"Make it staggered"</button>
      <button type="button" on.click={@draft.kind.set(:optional)}>"Make it optional"</button>
      <button type="button" on.click={@draft.kind.set(:exception)}>"Ask for an exception"</button>
    </div>
  </div>
}

// `week` is none for someone who is full in every week that's left.
pub data Delay { key id: Text, name: Text, week: Week? }

// Those who are full in the chosen week, each with their first week with room after it.
pub fn delays(outlook: Outlook, chosen: WeekOutlook) -> List<Delay> {
  later = outlook.weeks
    .filter(it => it.week > chosen.week)
    .map(it => (it.week, Set.of(it.full.map(person => person.id))))
  chosen.full.map(person => Delay {
    id: person.id,
    name: person.name,
    week: later.first_where(((_, full)) => not full.has(person.id))?.0,
  })
}

view OwnWeeks(outlook: Outlook, chosen: WeekOutlook, this_week: Week) {
  live delayed = delays(outlook, chosen)
  live weekless = @delayed.filter(it => it.week is none)

  if @delayed.is_empty() {
    <p class="alert success" role="status">
      "Everyone has room {weeks.phrase(chosen.week, this_week)}."
    </p>
    return
  }

  <div class="no-room" role="status">
    if @weekless.is_empty() {
      <h3>"{@delayed.size} of {outlook.people} would be asked later"</h3>
    } else {
      <h3>"It can't be posted, since {@weekless.size} of {outlook.people} would have no week"</h3>
    }
    <ul class="full-people own-weeks">
      for person in @weekless + @delayed.filter(it => it.week is not none) {
        <li>
          <PersonName name={person.name}/>
          <strong>
            if person.week is some(week) { {weeks.dates(week)} } else { "No week with room" }
          </strong>
        </li>
      }
    </ul>
    <small>"Everyone can read it once it goes out. The weeks are settled when you post it."</small>
  </div>
}

view ExceptionFields(edit draft: Draft<Posting>, full: [FullPerson]) {
  if full.is_empty() {
    <p class="alert success" role="status">
      "Everyone has room this week, so it needs no exception."
    </p>
    return
  }

  <div class="no-room" role="status">
    <h3>
      "This would take {full.size.with_noun("person", "people")} past {weekly_limit} this week"
    </h3>
    <FullPeople people={full} extra={1}/>
  </div>
  <div>
    <label>
      "Why can't it wait?"
      <textarea aria-label="Why can't it wait?" value={edit @draft.reason}></textarea>
      <small>"Volunteers won't see this."</small>
    </label>
  </div>
}

// `extra` lights that many more lamps, to show what an exception would do.
pub view FullPeople(people: [FullPerson], extra: Int = 0) {
  <ul class="full-people">
    for person in people {
      <li><PersonName name={person.name}/><Lamps count={person.load + extra}/></li>
    }
  </ul>
}
