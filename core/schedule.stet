// Says which recipe each piece of the foil has, and whether it's in a changeover.

must not panic

import ./recipe { NumberedRecipe }
import ./track { Span }
import ./units { Position }

// At `time`, the coater went over to `recipe`.
pub data Change { time: Int, recipe: NumberedRecipe }

// The change begins at `at`. Its changeover is the foil from `from` to `to`, where the coater may
// have been when it was made, and then the run-in.
pub data Placement { change: Change, at: Position, from: Position, to: Position }
  where from <= at <= to

pub type Schedule {
  pub readonly run_in: Int where it >= 0,
  // What gave the last piece its recipe. That's a change, or else the run's start.
  pub readonly current: Change,
  // The farthest `to` of the changes that began at or before the last piece.
  run_in_from: Position? = none,
  // The other changes, in order of place.
  ahead: List<Placement> = [],
}

pub fn Schedule.new(run_in: Int, start: Change) -> Schedule {
  require run_in >= 0

  Schedule { run_in, current: start }
}

pub fn Schedule.add(edit self, placement: Placement) {
  i = @ahead.partition_point(other => other.at < placement.at)

  // All the changes of a stop begin at one place, so they'd pile up if each were kept.
  if edit @ahead.get(i) is some(other) and other.at == placement.at {
    if placement.change.time >= other.change.time { other.change = placement.change }
    other.from = min(other.from, placement.from)
    other.to = max(other.to, placement.to)
  } else {
    @ahead.insert(i, placement)
  }
}

// Returns the first place after `position` where a change begins.
pub fn Schedule.next_after(self, position: Position) -> Position? {
  @ahead.first_where(placement => placement.at > position)?.at
}

// Moves on to the next piece, which no change may begin inside. Returns whether it overlaps a
// changeover.
pub fn Schedule.enter(edit self, span: Span) -> Bool {
  // Of two changes with the same time, the one that was pushed last is never placed behind the
  // other. So it wins here.
  while @ahead.first() is some(first) and first.at <= span.start {
    begun = @ahead.remove(0)
    @run_in_from = max(@run_in_from else begun.to, begun.to)
    if begun.change.time >= @current.time { @current = begun.change }
  }

  (@run_in_from is some(from) and span.start - from < @run_in)
    or @ahead.any(placement => placement.from < span.end)
}
