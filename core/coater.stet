// Takes the line program's changes of recipe from times to positions on the foil.
//
// Throughout, `distance` is how far the coater is from the splicing point.

must not panic

import ./roller { Move }
import ./schedule { Change, Placement, Schedule }
import ./units { Length, Position, Time, max_position }

pub type Coater {
  // In the order that they were pushed.
  pub readonly waiting: List<Change> = [],
}
  // **Memory doesn't grow** with a change that's pushed over and over.
  claim every j in 0..@waiting.size, i in 0..j { @waiting[i].time != @waiting[j].time }

pub fn Coater.new() -> Coater { Coater {} }

// Holds a change until the move that it was made in is known.
pub fn Coater.hold(edit self, change: Change) {
  claim @waiting.has(change)
  claim every other in old @waiting { other.time == change.time or @waiting.has(other) }
  claim every other in @waiting { other == change or (old @waiting).has(other) }

  // One with the same time would have the same place and changeover, and would lose the tie.
  @waiting.retain(other => other.time != change.time)
  @waiting.push(change)
}

// Places the changes that were made during the line's next move.
pub fn Coater.place(edit self, move: Move, distance: Length, edit schedule: Schedule) {
  proved require move.farthest >= 0 and every change in @waiting { change.time >= move.from_time }
  proved require every change in @waiting { schedule.has_lanes_of(change) }
  claim (old schedule).placements.is_prefix_of(schedule.placements)

  // No change is lost. It goes on waiting, or is put where the coater was at its time.
  claim @waiting == (old @waiting).filter(change => change.time >= move.to_time)
  claim every change in old @waiting {
    change.time >= move.to_time or any placement in schedule.placements {
      placement.change == change and begins_in(placement, move, distance)
    }
  }

  claim every placement in schedule.placements[(old schedule).placements.size..] {
    (old @waiting).has(placement.change) and begins_in(placement, move, distance)
  }

  for change in @waiting {
    if change.time < move.to_time { schedule.add(locate_change(change, move, distance)) }
  }

  @waiting.retain(change => change.time >= move.to_time)
}

// No more counts will come, so the changes that are still waiting count as made at the last one.
pub fn Coater.place_rest(
  edit self,
  time: Time,
  farthest: Position,
  distance: Length,
  edit schedule: Schedule,
) {
  proved require farthest >= 0 and every change in @waiting { schedule.has_lanes_of(change) }
  claim @waiting == [] and (old schedule).placements.is_prefix_of(schedule.placements)
  claim schedule.placements.size == (old schedule).placements.size + (old @waiting).size
  claim every placement in schedule.placements[(old schedule).placements.size..] {
    placement.change.time == time
      and begins_at(placement, farthest - distance)
      and any change in old @waiting { change.recipe == placement.change.recipe }
  }

  at = farthest - distance
  for change in @waiting {
    schedule.add(Placement { change: Change { ..change, time }, at, from: at, to: at })
  }

  @waiting.clear()
}

// A change that's too late to go where it was made could be anywhere in the foil that had been
// coated when the line got to `farthest`. Only the foil after that is sure to have the new recipe.
pub fn place_late_change(
  change: Change,
  farthest: Position,
  distance: Length,
  edit schedule: Schedule,
) {
  proved require farthest >= 0 and schedule.has_lanes_of(change)
  claim any placement: Placement {
    schedule.placements == (old schedule).placements + [placement]
      and placement.change == change
      and begins_late(placement, farthest - distance)
  }

  at = farthest - distance
  schedule.add(Placement { change, at, from: -max_position, to: at })
}

pub fn locate_change(change: Change, move: Move, distance: Length) -> Placement {
  proved require move.farthest >= 0 and move.from_time <= change.time < move.to_time
  claim result.change == change and begins_in(result, move, distance)

  // Foil that has been wound back is already coated, and keeps its recipe.
  at = max(move.farthest, move.position_at(change.time)) - distance
  if not move.is_blind { return Placement { change, at, from: at, to: at } }
  (from, to) = (move.farthest - distance, max(move.farthest, move.to) - distance)
  Placement { change, at, from, to }
}

// The farthest that the line had got by `time`, if its speed was steady.
pub spec fn reach_at(time: Int, move: Move) -> Int {
  require move.has(time)

  max(move.farthest, move.position_at(time))
}

// How far the line had got at the start and at the end of the time that a change could be in.
pub spec fn reaches_around(time: Int, move: Move) -> (Int, Int) {
  require move.has(time)

  if move.is_blind {
    (move.farthest, move.reach())
  } else {
    (reach_at(time, move), reach_at(time, move))
  }
}

// It begins at the first foil that hadn't passed the coater at its time. In a gap in the counts,
// its changeover has all the foil that first passed the coater then.
pub spec fn begins_in(placement: Placement, move: Move, distance: Int) -> Bool {
  if not move.has(placement.change.time) { return false }
  (first, last) = reaches_around(placement.change.time, move)

  placement.at + distance == reach_at(placement.change.time, move)
    and placement.from + distance == first
    and placement.to + distance == last
}

// Its changeover is just the run-in from `position`.
pub spec fn begins_at(placement: Placement, position: Int) -> Bool {
  placement.at == position and placement.from == position and placement.to == position
}

// Its changeover is all the foil up to `position`, and the run-in.
pub spec fn begins_late(placement: Placement, position: Int) -> Bool {
  placement.at == position and placement.from <= -max_position and placement.to == position
}
