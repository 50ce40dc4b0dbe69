// What a notice's form makes of the kind and the week that are chosen. The panel shows this, and
// the button follows it. The server still decides, since someone may fill up after it's drawn.
import ../../share/weeks { Week }
import ../../src/outlook { FullPerson, Outlook, WeekOutlook }
import ../../src/posting { Kind }

// `week` is none for someone who is full in every week that's left.
pub data Delay { key id: Text, name: Text, week: Week? }

pub type Verdict =
  | nothing_to_say  // It's optional, or it isn't known yet who has room.
  | all_have_room(Week)
  | held_up(WeekOutlook)
  | some_asked_later(List<Delay>)
  | some_have_no_week(weekless: List<Delay>, later: List<Delay>)
  | needs_no_exception
  | goes_past_limit(List<FullPerson>)

pub fn Verdict.stops_sending(self) -> Bool {
  self is :held_up(_) | :some_have_no_week(_, _) | :needs_no_exception
}

pub fn verdict_on(kind: Kind?, week: Week?, outlook: Outlook?) -> Verdict {
  known = outlook else return :nothing_to_say
  if kind == :exception {
    // An exception is always for this week, which is the outlook's first.
    full = known.weeks.first()?.full else []
    return if full.is_empty() { :needs_no_exception } else { :goes_past_limit(full) }
  }

  if kind is not some(:required | :staggered) { return :nothing_to_say }
  chosen = known.weeks.first_where(it => it.week == week) else return :nothing_to_say
  if chosen.full.is_empty() { return :all_have_room(chosen.week) }
  if kind == :required { return :held_up(chosen) }

  delayed = delays(known, chosen)
  weekless = delayed.filter(it => it.week is none)
  later = delayed.filter(it => it.week is not none)
  if weekless.is_empty() { :some_asked_later(later) } else { :some_have_no_week(weekless, later) }
}

// Those who are full in the chosen week, each with their first week with room after it.
fn delays(outlook: Outlook, chosen: WeekOutlook) -> List<Delay> {
  later = outlook.weeks
    .filter(it => it.week > chosen.week)
    .map(it => (it.week, Set.of(it.full.map(person => person.id))))
  chosen.full.map(person => Delay {
    id: person.id,
    name: person.name,
    week: later.first_where(((_, full)) => not full.has(person.id))?.0,
  })
}
