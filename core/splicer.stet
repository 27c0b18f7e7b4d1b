// Takes the line program's reports of splices from times to positions on the foil.

must not panic

import ./roller { Move }
import ./rolls { Rolls, Splice }
import ./units { Length, Position, RollId, Time, max_position }

// At `time`, `roll` was joined on at the splicing point.
pub data Report { time: Time, roll: RollId }

pub type Splicer {
  pub readonly margin: Length,
  // Every report from before this time has been placed.
  pub readonly placed_until: Time,
  // In order of time.
  pub readonly waiting: List<Report> = [],
  // The time of the newest splice that has been placed, or else of the run's start.
  newest_time: Time,
}
  claim every report in @waiting { report.time >= @placed_until }

pub fn Splicer.new(margin: Length, time: Time) -> Splicer {
  Splicer { margin, placed_until: time, newest_time: time }
}

// Holds a report until the move that it was made in is known.
pub fn Splicer.hold(edit self, report: Report) {
  proved require report.time >= @placed_until
  claim @waiting.has(report) and every other in old @waiting { @waiting.has(other) }

  at = @waiting.find_where(other => other.time > report.time) else @waiting.size
  @waiting.insert(at, report)
}

// Places the splices that were made during the line's next move.
pub fn Splicer.place(edit self, move: Move, edit rolls: Rolls) {
  proved require move.from_time == @placed_until
  claim @placed_until == move.to_time

  // No report is lost. It goes on waiting, or is put where the line was at its time.
  claim every report in old @waiting {
    @waiting.has(report) or any splice in rolls.splices { is_placed(splice, report, move, @margin) }
  }

  for report in @waiting {
    if report.time < move.to_time {
      rolls.add(locate(report, move, @margin))
      @newest_time = report.time
    }
  }

  @waiting.retain(report => report.time >= move.to_time)
  @placed_until = move.to_time
}

// No more counts will come, so the splices that are still waiting go where the line last was.
pub fn Splicer.place_rest(edit self, position: Position, farthest: Position, edit rolls: Rolls) {
  claim @waiting == [] and rolls.splices.size == (old rolls.splices).size + (old @waiting).size
  claim every i, report in old @waiting {
    is_placed_at_end(
      rolls.splices[(old rolls.splices).size + i],
      report,
      position,
      farthest,
      @margin,
    )
  }

  for report in @waiting {
    to = max(position, farthest) + @margin
    rolls.add(Splice { at: position, roll: report.roll, from: position - @margin, to })
  }

  @waiting.clear()
}

// The move that a late splice was made in is gone, so it could be anywhere up to `farthest`.
// Only the foil after that is sure to be from the new roll.
pub fn Splicer.place_late(
  edit self,
  time: Int,
  roll: RollId,
  farthest: Position,
  edit rolls: Rolls,
) {
  claim any splice: Splice {
    rolls.splices == old rolls.splices + [splice] and is_placed_late(splice, farthest, @margin)
  }

  // If a newer splice is already known, this roll has come and gone.
  current = if time >= @newest_time { roll } else { rolls.newest_roll() }
  rolls.add(Splice { at: farthest, roll: current, from: -max_position, to: farthest + @margin })
  if time >= @newest_time { @newest_time = time }
}

fn locate(report: Report, move: Move, margin: Length) -> Splice {
  proved require move.from_time <= report.time < move.to_time
  claim is_placed(result, report, move, margin)

  at = move.position_at(report.time)
  (low, high) = if move.is_blind {
    (min(move.from, move.to), max(move.from, move.to))
  } else {
    (at, at)
  }

  // After a rollback, the foil up to the farthest point was cut off and replaced. The gauges' first
  // readings there are of the foil that's gone, so all of it counts as part of the splice.
  Splice { at, roll: report.roll, from: low - margin, to: max(high, move.farthest) + margin }
}

// It's where the line was at its time. Its margin is around all the foil that it could be in, and
// all that had been wound back.
pub spec fn is_placed(splice: Splice, report: Report, move: Move, margin: Length) -> Bool {
  first = if move.is_blind { min(move.from, move.to) } else { splice.at }
  last = if move.is_blind { move.reach() } else { max(splice.at, move.farthest) }

  move.has(report.time)
    and splice.roll == report.roll
    and splice.at == move.position_at(report.time)
    and splice.from == first - margin
    and splice.to == last + margin
}

// It's at the line's last position, and its margin is around all the foil that had been wound back.
pub spec fn is_placed_at_end(
  splice: Splice,
  report: Report,
  position: Int,
  farthest: Int,
  margin: Length,
) -> Bool {
  splice.roll == report.roll
    and splice.at == position
    and splice.from == position - margin
    and splice.to == max(position, farthest) + margin
}

// It marks all the foil up to `farthest`, and a margin beyond.
pub spec fn is_placed_late(splice: Splice, farthest: Int, margin: Length) -> Bool {
  splice.at == farthest and splice.from <= 0 and splice.to == farthest + margin
}
