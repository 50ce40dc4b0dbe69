// How many required notices anyone may be given in a week, unless the coordinator makes an
// exception.
pub const weekly_limit = 3
