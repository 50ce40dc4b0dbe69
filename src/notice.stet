// A notice as it's saved, and each person's duty to acknowledge one.
import server/private_rows { Private }
import server/store
import ../share/weeks { Week }

pub type Title = Text
  where not it.is_blank() and it.char_count() <= 100, "Give it a title of up to 100 characters."

pub type Body = Text where it.char_count() <= 4_000, "Keep the message to 4,000 characters."
pub type TeamIds = List<Text> where not it.is_empty(), "Choose at least one team."
pub type Remark = Text where it.char_count() <= 500, "Keep this to 500 characters."

pub data Words { title: Title, body: Body }

// A request for an exception.
pub data Appeal { reason: Remark, answer: Answer? = none }
pub data Answer { coordinator_id: Text, note: Remark }

// A notice goes out when its week begins, so nothing has to be done to publish a scheduled one.
pub type Status =
  | required(Week)
  | optional(Week)
  | awaiting  // Its author has asked for an exception.
  | declined
  | granted(Week)    // It's required, and the coordinator has let it go past the limit.
  | staggered(Week)  // It's required, and each person is asked in their first week with room.

// The rules and the code share this and the next two functions, so each has a claim of its own.
pub fn Status.week(self) -> Week? {
  claim every week: Week {
    (result == week)
      == (self == :required(week)
        or self == :optional(week)
        or self == :granted(week)
        or self == :staggered(week))
  }

  match self {
    :required(week) | :optional(week) | :granted(week) | :staggered(week) => week
    :awaiting | :declined => none
  }
}

pub fn Status.may_count_in(self, week: Week) -> Bool {
  claim result == match self {
    :staggered(_) => @week() is some(first) and first <= week
    else => @week() == week and self is not :optional(_)
  }

  self == :required(week) or self == :granted(week) or (self is :staggered(first) and first <= week)
}

pub data Notice {
  author_id: Text,
  team_ids: TeamIds,
  words: Private<Words>,  // Only access.words can open these.
  status: Status,
  posted_at: Moment,
  appeal: Private<Appeal>? = none,  // Only access.appeal can open this.
  is_withdrawn: Bool = false,
}

pub fn Notice.has_gone_out(self, this_week: Week) -> Bool {
  claim result == match @status {
    :awaiting | :declined => false
    :required(week) | :optional(week) | :granted(week) | :staggered(week) => week < this_week + 1
  }

  @status.week() is some(week) and week <= this_week
}

// All but `week` are in the order that the notices were posted.
pub data NoticeIndexes {
  week: store.Index<Week>,
  weekless: store.Index<Moment>,
  awaiting: store.Index<Moment>,
  answered: store.Index<Moment>,
}

pub NoticeIndexes is store.Indexes<Text, Notice> {
  fn add_keys(edit self, _id: Text, notice: Notice) {
    if notice.status.week() is some(week) {
      @week.add(week)
    } else {
      @weekless.add(notice.posted_at)
    }

    if notice.status is :awaiting { @awaiting.add(notice.posted_at) }
    if notice.status is :granted(_) | :declined { @answered.add(notice.posted_at) }
  }
}

// A duty's key is its notice and its person, with no team in it. So someone who is on several of a
// notice's teams can only have one.
pub type DutyKey = (Text, Text)

// `week` is the notice's, or this person's own if the notice is staggered.
pub data Duty { week: Week, acknowledged_at: Moment? = none }

// Whether its week is still to come. An acknowledgment shows that it came, even if the server's
// clock has since been put back.
pub fn Duty.is_to_come(self, this_week: Week) -> Bool {
  claim result == not (@week <= this_week or @acknowledged_at is not none)

  @week > this_week and @acknowledged_at is none
}

// `load` is by person and week, and is what the limit counts.
pub data DutyIndexes { load: store.Index<(Text, Week)>, unanswered: store.Index<Text> }

pub DutyIndexes is store.Indexes<DutyKey, Duty> {
  fn add_keys(edit self, key: DutyKey, duty: Duty) {
    @load.add((key.1, duty.week))
    if duty.acknowledged_at is none { @unanswered.add(key.1) }
  }
}

// That someone has been reminded of a notice. It has their duty's key, so there can only be one.
pub data Reminder {
  sender_id: Text,
  at: Moment,
  is_mailed: Bool = false,  // Only earlier releases set this, and only upgrade.stet reads it.
}
