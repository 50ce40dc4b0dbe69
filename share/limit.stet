// How many required notices anyone may be given in a week, unless the coordinator makes an
// exception.
pub const weekly_limit = 3

// How far ahead a notice can be scheduled, which is half a year.
pub const weeks_ahead = 26
