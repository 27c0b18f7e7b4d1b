// What the line program says about the line when it begins a run.

import ./recipe { Recipe }
import ./roller { Encoder }
import ./units { Length, Position, RollId, Time }

// Lengths are in micrometers.
pub data Setup {
  encoder: Encoder,
  lanes: Int where 1 <= it <= 10_000,
  // How far the foil travels from the splicing point to each gauge.
  bare_at: Length,
  wet_at: Length,
  dry_at: Length,
  // The last segment before a splice, a change of recipe or the end of the run may be shorter.
  segment_length: Length where it > 0,
  // How far on each side of a splice the foil counts as part of it. It's less than `dry_at`, since
  // foil beyond that may have been graded already.
  splice_margin: Length,
  // A gauge that leaves more than this of a segment unread, in one piece, is missing there.
  max_reading_gap: Length,
  // Microseconds. How long a push may trail others of the same time. Results wait this long too.
  max_delay: Int where 0 <= it <= 3_600_000_000,
  // The limits of recipe 0, which a run begins on unless it's given another.
  recipe: Recipe,
  // How far the foil travels from the splicing point to the coater. A run needs this to change its
  // recipe.
  coater_at: Length? = none,
  // How much foil the coat takes to settle after a change.
  run_in: Int where it >= 0 = 0,
}
  where bare_at < wet_at < dry_at,
    splice_margin < dry_at,
    if coater_at is some(coater) { bare_at < coater < wet_at } else { true }

// The state of the line when a run begins.
pub data Start {
  time: Time,
  count: u32,
  // The roll that's being unwound, and how many micrometers of it have passed the splicing point.
  roll: RollId,
  used: Position where it >= 0,
}
