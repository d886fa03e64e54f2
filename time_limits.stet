// How far time reaches, in microseconds from 1970. Each limit is outside the one before it:
// - `moment_limit` bounds the times that the shop gives and gets back.
// - `opening_limit` bounds the openings of the spells that are found from those.
// - `end_of_time` bounds the times that are worked with on the way.
// - `reading_limit` bounds the open time between those.
// The same limits hold before 1970, with a minus sign.

pub const week_micros = (7 * 24h).micros()

// About 18,000 years. This is the range of Stet's Moment, whose arithmetic clamps there.
pub const moment_limit = 1 << 59

pub const earliest = Moment.epoch() - moment_limit * 1us
pub const latest = Moment.epoch() + moment_limit * 1us

// The weeks run on past the first and last Moment. No holiday does, so a search for a spell goes at
// most a week beyond them.
pub const opening_limit = moment_limit + week_micros

// This has to be beyond any spell that a search finds, and small enough that sums of times fit in
// an Int. Twice `moment_limit` is just a round number that's both.
pub const end_of_time = 2 * moment_limit

// A time in microseconds, which unlike a Moment may be in those further weeks.
pub type Time = Int where -end_of_time <= it <= end_of_time

// A week's clock shows the open time from the Moment at which the week begins to some Time. That's
// no more than all of the time from one end to the other.
pub const reading_limit = 2 * end_of_time
