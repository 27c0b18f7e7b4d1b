// Says, for claims, how the line's moves fit together.

import ./roller { Move }

// A time, and the farthest that the line had got by then.
pub spec data Point { time: Int, farthest: Int }

// Whether `moves` take the line from `from` to `to`, so that each time between is in exactly one.
pub spec fn is_path(moves: [Move], from: Point, to: Point) -> Bool {
  from.time <= to.time
    and from.farthest <= to.farthest
    and is_unbroken(moves, from, to)
    and (every move in moves {
      from.time <= move.from_time
        and move.to_time <= to.time
        and from.farthest <= move.farthest
        and move.reach() <= to.farthest
    })
    and is_in_order(moves)
}

pub spec fn is_in_order(moves: [Move]) -> Bool {
  every j in 0..moves.size, i in 0..j {
    moves[i].to_time <= moves[j].from_time and moves[i].reach() <= moves[j].farthest
  }
}

spec fn is_unbroken(moves: [Move], from: Point, to: Point) -> Bool {
  if moves.size == 0 { return from == to }
  start_of(moves[0]) == from
    and end_of(moves[moves.size - 1]) == to
    and every i in 1..moves.size { start_of(moves[i]) == end_of(moves[i - 1]) }
}

spec fn start_of(move: Move) -> Point { Point { time: move.from_time, farthest: move.farthest } }
spec fn end_of(move: Move) -> Point { Point { time: move.to_time, farthest: move.reach() } }
