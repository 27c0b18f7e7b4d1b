// Says which recipe each piece of the foil has, and whether it's in a changeover.

must not panic

import ./recipe { NumberedRecipe }
import ./track { Span }
import ./units { Position, max_position }

// At `time`, the coater went over to `recipe`.
pub data Change { time: Int, recipe: NumberedRecipe }

// The change begins at `at`. Its changeover is the foil from `from` to `to`, where the coater may
// have been when it was made, and then the run-in.
pub data Placement { change: Change, at: Position, from: Position, to: Position }
  where from <= at <= to

// Whether its changeover shares more than a point with the foil from `start` to `end`.
pub spec fn Placement.overlaps(self, start: Int, end: Int, run_in: Int) -> Bool {
  max(@from, start) < min(@to + run_in, end)
}

pub type Schedule {
  pub readonly run_in: Int where it >= 0,
  // What gave the last piece its recipe. That's a change, or else the run's start.
  pub readonly current: Change,
  // The farthest `to` of the changes that began at or before the last piece.
  run_in_from: Position? = none,
  // The other changes, in order of place.
  ahead: List<Placement> = [],
  // For claims, the run's start, every change that has been placed, and where the last piece began.
  pub readonly start: ProofOnly<Change>,
  pub readonly placements: ProofOnly<List<Placement>> = proof_only([]),
  pub readonly entered_at: ProofOnly<Int> = proof_only(-max_position),
}
  // **Memory doesn't grow** with the changes at one place.
  claim every j in 0..@ahead.size, i in 0..j { @ahead[i].at < @ahead[j].at }
  // No change is lost, or made up.
  claim every placement in @placements {
    (any kept in @ahead { stands_for(kept, placement) }) or @has_begun(placement)
  }
  claim every kept in @ahead { is_made_of(kept, @placements) }
  claim if @run_in_from is some(from) {
    any placement in @placements { placement.at <= @entered_at and placement.to == from }
  }
  claim @current.time >= @start.time and (@is_on_first_recipe() or @is_on_changed_recipe())
  claim every placement in @placements { @has_lanes_of(placement.change) }

spec fn stands_for(kept: Placement, placement: Placement) -> Bool {
  kept.at == placement.at
    and kept.change.time >= placement.change.time
    and kept.from <= placement.from
    and placement.to <= kept.to
}

spec fn is_made_of(kept: Placement, placements: [Placement]) -> Bool {
  (any placement in placements { placement.at == kept.at and placement.change == kept.change })
    and (any placement in placements { placement.at == kept.at and placement.from == kept.from })
    and any placement in placements { placement.at == kept.at and placement.to == kept.to }
}

spec fn Schedule.has_begun(self, placement: Placement) -> Bool {
  placement.at <= @entered_at
    and placement.change.time <= @current.time
    and @run_in_from is some(from)
    and placement.to <= from
}

spec fn Schedule.is_on_first_recipe(self) -> Bool {
  @current == @start and every placement in @placements {
    placement.change.time < @start.time or any kept in @ahead { stands_for(kept, placement) }
  }
}

spec fn Schedule.is_on_changed_recipe(self) -> Bool {
  any placement in @placements { placement.at <= @entered_at and placement.change == @current }
}

pub spec fn Schedule.has_lanes_of(self, change: Change) -> Bool {
  change.recipe.lanes.size == @start.recipe.lanes.size
}

pub spec fn Schedule.has_change_at(self, position: Int) -> Bool {
  any placement in @placements { placement.at == position }
}

pub spec fn Schedule.has_changeover_in(self, start: Int, end: Int) -> Bool {
  any placement in @placements { placement.overlaps(start, end, @run_in) }
}

// Whether all the foil from `start` to `end` takes its recipe from `newest`. That's the newest
// change, by its time, that's placed at or before it, or else the run's start.
pub spec fn Schedule.is_ruled_by(self, newest: Change, start: Int, end: Int) -> Bool {
  is_first = newest == @start and every placement in @placements {
    placement.at >= end or placement.change.time < @start.time
  }

  newest.time >= @start.time
    and (is_first
      or any placement in @placements { placement.at <= start and placement.change == newest })
    and every placement in @placements {
      placement.at >= end or placement.at <= start and placement.change.time <= newest.time
    }
}

pub fn Schedule.new(run_in: Int, start: Change) -> Schedule {
  require run_in >= 0

  Schedule { run_in, current: start, start: proof_only(start) }
}

pub fn Schedule.add(edit self, placement: Placement) {
  proved require @has_lanes_of(placement.change)
  claim @placements == old @placements + [placement]

  @placements = proof_only(@placements + [placement])
  i = @ahead.partition_point(other => other.at < placement.at)

  // All the changes of a stop begin at one place, so they'd pile up if each were kept.
  if edit @ahead.get(i) is some(other) and other.at == placement.at {
    if placement.change.time >= other.change.time { other.change = placement.change }
    other.from = min(other.from, placement.from)
    other.to = max(other.to, placement.to)
  } else {
    @ahead.insert(i, placement)
  }
}

// Returns the first place after `position` where a change begins.
pub fn Schedule.next_after(self, position: Position) -> Position? {
  proved require position >= @entered_at
  claim if result is some(at) { at > position and @has_change_at(at) }
  claim every placement in @placements {
    placement.at <= position or result is some(at) and at <= placement.at
  }

  @ahead.first_where(placement => placement.at > position)?.at
}

// Moves on to the next piece, and returns whether it overlaps a changeover.
pub fn Schedule.enter(edit self, span: Span) -> Bool {
  proved require span.start >= @entered_at
  proved require every placement in @placements { not span.start < placement.at < span.end }
  claim result == @has_changeover_in(span.start, span.end)
  claim @is_ruled_by(@current, span.start, span.end) and @has_lanes_of(@current)
  claim @entered_at == span.start

  // **Memory doesn't grow** with the changes. They're only kept for foil that's still to come.
  claim every kept in @ahead { kept.at >= span.end }

  @entered_at = proof_only(span.start)

  // Of two changes with the same time, the one that was pushed last is never placed behind the
  // other. So it wins here.
  while @ahead.first() is some(first) and first.at <= span.start {
    begun = @ahead.remove(0)
    @run_in_from = max(@run_in_from else begun.to, begun.to)
    if begun.change.time >= @current.time { @current = begun.change }
  }

  (@run_in_from is some(from) and span.start - from < @run_in)
    or @ahead.any(placement => placement.from < span.end)
}
