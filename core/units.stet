// The library's units. All are whole numbers, so that no rounding error builds up over a long run.

// A million kilometers, which is 19 years at 100 meters a minute. With this limit and those below,
// no sum or product overflows.
pub const max_position = 1_000_000_000_000_000
pub const max_length = 1_000_000_000
pub const max_weight = 1_000_000_000

// Microseconds on the line program's clock, from any starting point.
pub type Time = Int where 0 <= it

// A distance along the foil in micrometers, of up to a kilometer.
pub type Length = Int where 0 <= it <= max_length

// Names a spot on the foil, in micrometers after the spot that was at the splicing point when the
// run began. The line's own position is that of the spot that's at the splicing point now.
pub type Position = Int where -max_position <= it <= max_position

// How many micrometers of a roll had gone when a run took it up.
pub type UsedLength = Int where 0 <= it <= max_position

// Weight per area, in milligrams per square meter.
pub type Weight = Int where 0 <= it <= max_weight

// The line program's number for a source roll.
pub type RollId = u64
