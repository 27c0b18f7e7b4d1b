// Says, for claims, what the changes of recipe that were pushed have to do with the foil.

part of coatline

// Whether a change is where the counts say that the coater was at its time.
spec fn Aligner.is_where_made(self, placement: Placement) -> Bool {
  coater_at = @setup.coater_at else return false
  if placement.change.time < @settled_time {
    any move in @settled { begins_in(placement, move, coater_at) }
  } else {
    @is_finished
      and placement.change.time == @settled_time
      and begins_at(placement, @farthest - coater_at)
  }
}

// Whether a change that was too late has all the foil that it could have been made in behind it,
// and in its changeover.
spec fn Aligner.is_beyond_where_made(self, placement: Placement) -> Bool {
  coater_at = @setup.coater_at else return false
  placement.change.time < @settled_time
    and begins_late(placement, placement.at)
    and every move in @settled {
      if move.has(placement.change.time) { move.reach() <= placement.at + coater_at }
    }
}

// Whether a change was pushed, and is where the counts say that it belongs.
spec fn Aligner.is_pushed_change(self, placement: Placement) -> Bool {
  (@late_changes.has(placement.change) and @is_beyond_where_made(placement))
    or @is_where_made(placement) and any change in @changes {
      change.recipe == placement.change.recipe
        and min(change.time, @settled_time) == placement.change.time
    }
}

// Whether a change that was made at `time` is late, and is from before the run, or is over ten
// minutes behind the last count, or has a changeover that begins in foil that has been handed out.
spec fn Aligner.is_too_late_to_change(self, time: Int) -> Bool {
  if time >= @settled_time { return false }
  if time < @start.time or time < @roller.time - 600_000_000 { return true }
  not @rolls.is_uncut() and @setup.coater_at is some(coater_at) and any move in @settled {
    move.has(time) and reaches_around(time, move).0 - coater_at < @rolls.cut_to
  }
}

// Whether all the foil before `end` had passed the coater by `time`.
spec fn Aligner.was_coated_by(self, time: Int, end: Int) -> Bool {
  coater_at = @setup.coater_at else return false
  if time >= @roller.time { return end + coater_at <= @roller.farthest }
  time >= @start.time and every move in @moves() {
    if move.has(time) { end + coater_at <= reach_at(time, move) }
  }
}

// Whether none of the foil from `start` on had passed the coater by `time`.
spec fn Aligner.was_uncoated_at(self, time: Int, start: Int) -> Bool {
  coater_at = @setup.coater_at else return false
  if time >= @roller.time { return @roller.farthest <= start + coater_at }
  every move in @moves() {
    if move.has(time) { reach_at(time, move) <= start + coater_at }
  }
}

// Whether each change was made after the foil from `start` to `end` was coated, or at least the
// run-in before it.
spec fn Aligner.has_settled_coat(self, start: Int, end: Int) -> Bool {
  every change in @changes + @late_changes {
    @was_coated_by(change.time, end) or @was_uncoated_at(change.time, start - @setup.run_in)
  }
}

// Whether the coater was on `recipe` for all the time that the foil from `start` to `end` was first
// passing it. A change from after the last count is taken as made then.
spec fn Aligner.was_in_force(self, recipe: NumberedRecipe, start: Int, end: Int) -> Bool {
  changes = @changes + @late_changes
  is_first = recipe == @schedule.start.recipe and every change in changes {
    change.time < @start.time or @was_coated_by(change.time, end)
  }

  is_first or any newest in changes {
    newest.recipe == recipe
      and newest.time >= @start.time
      and @was_uncoated_at(newest.time, start)
      and every change in changes {
        min(change.time, @roller.time) <= newest.time or @was_coated_by(change.time, end)
      }
  }
}
