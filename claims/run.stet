// Says, for claims, how a run begins and how the line has moved since.

part of coatline

// Whether it's a run that has been given nothing but its setup and its start.
spec fn Aligner.is_new(self, setup: Setup, start: Start) -> Bool {
  @setup == setup
    and @start == start
    and @moves() == []
    and @pushes == []
    and @reports == []
    and @late_reports == []
    and @changes == []
    and @late_changes == []
    and @roller.is_at_start(start.time, start.count)
    and @roller.farthest == 0
    and @rolls.is_uncut()
    and not @is_finished
    and every roll: RollId {
      not @rolls.has_piece_of(roll)
        and @rolls.used_of(roll) == if roll == start.roll { start.used } else { 0 }
    }
}

// One for each count that was accepted.
spec fn Aligner.moves(self) -> [Move] { @settled + @unsettled.items() }

spec fn Aligner.settled_point(self) -> Point { Point { time: @settled_time, farthest: @farthest } }

spec fn Aligner.last_point(self) -> Point {
  Point { time: @roller.time, farthest: @roller.farthest }
}

// Whether a splice at `position` would spoil foil that had passed the last gauge.
spec fn is_far_back(position: Int, farthest: Int, setup: Setup) -> Bool {
  position - setup.splice_margin <= farthest - setup.dry_at
}

spec fn Aligner.is_noticed(self, time: Int, position: Int, farthest: Int) -> Bool {
  if is_far_back(position, farthest, @setup) { @wound_back_at is some(latest) and time <= latest }
}

// Whether a count found the line that far back, at a time for which a splice may yet be placed.
spec fn Aligner.was_just_far_back(self) -> Bool {
  any move in @moves() {
    move.to_time >= @settled_time and is_far_back(move.to, move.reach(), @setup)
  }
}
