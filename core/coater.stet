// Takes the line program's changes of recipe from times to positions on the foil.

must not panic

import ./roller { Move }
import ./schedule { Change, Placement, Schedule }
import ./units { Length, Position, Time, max_position }

pub type Coater {
  // How far it is from the splicing point.
  pub readonly distance: Length,
  // In the order that they were pushed.
  pub readonly waiting: List<Change> = [],
}

pub fn Coater.new(distance: Length) -> Coater { Coater { distance } }

// Holds a change until the move that it was made in is known.
pub fn Coater.hold(edit self, change: Change) {
  // One with the same time would have the same place and changeover, and would lose the tie.
  @waiting.retain(other => other.time != change.time)
  @waiting.push(change)
}

// Places the changes that were made during the line's next move.
pub fn Coater.place(edit self, move: Move, edit schedule: Schedule) {
  proved require move.farthest >= 0 and every change in @waiting { change.time >= move.from_time }

  for change in @waiting {
    if change.time < move.to_time { schedule.add(@locate(change, move)) }
  }

  @waiting.retain(change => change.time >= move.to_time)
}

// No more counts will come, so the changes that are still waiting count as made at the last one.
pub fn Coater.place_rest(edit self, time: Time, farthest: Position, edit schedule: Schedule) {
  proved require farthest >= 0

  at = farthest - @distance
  for change in @waiting {
    schedule.add(Placement { change: Change { ..change, time }, at, from: at, to: at })
  }

  @waiting.clear()
}

// A change that's too late to go where it was made could be anywhere in the foil that had been
// coated when the line got to `farthest`. Only the foil after that is sure to have the new recipe.
pub fn Coater.place_late(self, change: Change, farthest: Position, edit schedule: Schedule) {
  proved require farthest >= 0

  at = farthest - @distance
  schedule.add(Placement { change, at, from: -max_position, to: at })
}

pub fn Coater.locate(self, change: Change, move: Move) -> Placement {
  proved require move.farthest >= 0 and move.from_time <= change.time < move.to_time

  // Foil that has been wound back is already coated, and keeps its recipe.
  at = max(move.farthest, move.position_at(change.time)) - @distance
  if not move.is_blind { return Placement { change, at, from: at, to: at } }
  (from, to) = (move.farthest - @distance, max(move.farthest, move.to) - @distance)
  Placement { change, at, from, to }
}
