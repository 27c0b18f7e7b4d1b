// What was wrong with something that the line program pushed.

pub type Problem =
  // The count's time isn't after that of the last count that was accepted.
  | out_of_order
  // The foil can't have moved that fast, or the count is so long after the last that the counter
  // may have wrapped unseen, or it ends a gap in the counts and puts the line over a meter back.
  // If the counts come back within `max_count_gap` of the last good one, the run carries on.
  | impossible_jump
  // The counts didn't come back, as after a reset or a long outage. Finish the run and start again.
  | position_lost
  // The run has reached a million kilometers. Finish it and start another.
  | run_too_long
  | unknown_lane
  // The weight is negative, or over a ton per square meter.
  | impossible_weight
  // The reading is from before the run, or came more than `max_delay` behind the counts.
  | late_reading
  // The reading is further ahead of the last count than any count that could place it.
  | early_reading
  // The splice came more than `max_delay` behind the counts, and can't go where it was made: it's
  // from before the run, or is over ten minutes behind, or would have marked a stretch that has
  // been handed out. It isn't refused, and needn't be sent again. All the foil that's in the line
  // is graded as a splice.
  | late_splice
  // The run has been finished.
  | finished
  // The splice is more than `max_delay` plus `max_count_gap` ahead of the last count, so its clock
  // may be wrong. It isn't refused, since the counts may just be down, and it can't be withdrawn.
  | early_splice
  // The reading's gauge isn't one of the three. This comes before any other problem.
  | unknown_gauge
  // The recipe can't be changed, since the setup gave no coater.
  | no_coater
  // The recipe has the wrong number of lanes, a low limit above its high one, or a limit that isn't
  // a possible weight.
  | bad_recipe
  // The change is more than `max_delay` plus `max_count_gap` ahead of the last count. It's refused,
  // and can be pushed again later.
  | early_change
  // The change came more than `max_delay` behind the counts, and can't go where it was made: it's
  // from before the run, or is over ten minutes behind, or foil has been handed out beyond where
  // its changeover begins. It isn't refused, and needn't be sent again. All the coated foil that's
  // in the line is in its changeover.
  | late_change
  // The splice's used length is negative, or over a million kilometers. The splice isn't refused,
  // and counts as if it gave no length. Any problem above comes before this one.
  | bad_used
  // The splice gives a length, but its roll was already named with an earlier time, by the run's
  // start or by another splice. It's only a warning that the length may have no effect, and the
  // splice counts. Any other problem comes before this one.
  | repeated_roll
