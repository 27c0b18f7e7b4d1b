// Remembers the line's recent moves, so that a late splice or change can still go where it was
// made.

must not panic

import ./roller { Move }

pub type Trail {
  // Oldest first.
  recent: Deque<Move> = Deque(),
  // For claims, every move that it has been given.
  pub readonly moves: ProofOnly<List<Move>> = proof_only([]),
  // Only moves that were over by this time have been forgotten.
  pub readonly forgotten_to: ProofOnly<Int> = proof_only(0),
}
  claim @recent.size <= @moves.size and @kept() == @moves[@moves.size - @recent.size..]
  claim every move in @moves[..@moves.size - @recent.size] { move.to_time <= @forgotten_to }
  claim every i in 1..@moves.size { @moves[i].from_time == @moves[i - 1].to_time }
  claim every j in 0..@moves.size, i in 0..j { @moves[i].to_time <= @moves[j].from_time }

pub spec fn Trail.kept(self) -> [Move] { @recent.items() }

pub fn Trail.new() -> Trail { Trail {} }

pub fn Trail.add(edit self, move: Move) {
  proved require if @moves.last() is some(last) { move.from_time == last.to_time }
  claim @moves == old @moves + [move] and @forgotten_to == old @forgotten_to

  @recent.push_back(move)
  @moves = proof_only(@moves + [move])
}

// Forgets each move that was over by `time`.
pub fn Trail.forget(edit self, time: Int) {
  claim @moves == old @moves and @forgotten_to == max(old @forgotten_to, time)
  claim every move in @kept() { move.to_time > time }

  @forgotten_to = proof_only(max(@forgotten_to, time))
  while @recent.first() is some(first) and first.to_time <= time { @recent.pop_front() }
}

// Returns the move that the line was making at `time`, if that's remembered.
pub fn Trail.move_at(self, time: Int) -> Move? {
  claim if result is some(move) { move.has(time) and @moves.has(move) }
  claim if result is none and time >= @forgotten_to and @moves.last() is some(last) {
    not @moves[0].from_time <= time < last.to_time
  }

  var low = 0, high = @recent.size
  while low < high {
    // The moves before `low` were over by `time`, and those from `high` on weren't.
    invariant low == 0 or @recent[low - 1].to_time <= time
    invariant high == @recent.size or time < @recent[high].to_time

    middle = low + (high - low) / 2
    if @recent[middle].to_time <= time { low = middle + 1 } else { high = middle }
  }

  move = try @recent.get(low)
  if move.from_time <= time { move } else { none }
}
