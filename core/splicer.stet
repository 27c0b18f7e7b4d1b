// Takes the line program's reports of splices from times to positions on the foil.

must not panic

import ./cut_off { CutOff, is_foil_between }
import ./roller { Move }
import ./rolls { Report, Rolls, Splice }
import ./units { Length, Position, Time, max_position }

pub type Splicer {
  pub readonly margin: Length,
  // How far the first gauge is from the splicing point.
  pub readonly bare_at: Length,
  // Where the weighed foil ends that a splice could have cut off, in any of the moves so far.
  pub readonly cut_off_limit: Int where it >= -max_position = -max_position,
  // Every report from before this time has been placed.
  pub readonly placed_until: Time,
  // In order of time.
  pub readonly waiting: List<Report> = [],
}
  claim every report in @waiting { report.time >= @placed_until }
  claim every j in 0..@waiting.size, i in 0..j { @waiting[i].time <= @waiting[j].time }
  // **Memory doesn't grow** with a report that's pushed over and over.
  claim every j in 0..@waiting.size, i in 0..j { @waiting[i] != @waiting[j] }

pub fn Splicer.new(margin: Length, bare_at: Length, time: Time) -> Splicer {
  Splicer { margin, bare_at, placed_until: time }
}

// Holds a report until the move that it was made in is known.
pub fn Splicer.hold(edit self, report: Report) {
  proved require report.time >= @placed_until
  claim @waiting.has(report) and every other in old @waiting { @waiting.has(other) }
  claim every other in @waiting { other == report or (old @waiting).has(other) }

  @waiting.retain(other => other != report)
  at = @waiting.partition_point(other => other.time <= report.time)
  @waiting.insert(at, report)
}

// Places the splices that were made during the line's next move.
pub fn Splicer.place(edit self, move: Move, edit rolls: Rolls) {
  proved require move.from_time == @placed_until
  claim @placed_until == move.to_time and (old rolls).splices.is_prefix_of(rolls.splices)
  claim rolls.floor() == (old rolls).floor()
  claim @cut_off_limit == max(old @cut_off_limit, cut_off_limit_in(move, @bare_at))

  // No report is lost. It goes on waiting, or is put where the line was at its time.
  claim @waiting == (old @waiting).filter(report => report.time >= move.to_time)
  claim every report in old @waiting { @waiting.has(report) or rolls.has(report, false) }
  claim every splice in rolls.splices[(old rolls).splices.size..] {
    (old @waiting).has(splice.report) and is_placed(splice, move, @margin, @bare_at)
  }

  for report in @waiting {
    if report.time < move.to_time { rolls.add(locate(report, move, @margin, @bare_at)) }
  }

  @waiting.retain(report => report.time >= move.to_time)
  @placed_until = move.to_time

  // To set out from just the last weighed spot is no sign of a rollback. With the bare gauge at the
  // splicing point, every move over fresh foil does that.
  last_weighed = move.farthest - @bare_at
  if move.to <= last_weighed or move.from < last_weighed {
    @cut_off_limit = max(@cut_off_limit, last_weighed + 1)
  }
}

// No more counts will come, so the splices that are still waiting go where the line last was. No
// foil beyond that is handed out, so they count as cutting off nothing.
pub fn Splicer.place_rest(edit self, position: Position, edit rolls: Rolls) {
  claim @waiting == [] and rolls.floor() == (old rolls).floor()
  claim (old rolls).splices.is_prefix_of(rolls.splices)
  claim every report in old @waiting { rolls.has(report, false) }
  claim every splice in rolls.splices[(old rolls).splices.size..] {
    (old @waiting).has(splice.report) and is_placed_at_end(splice, position, @margin)
  }

  for report in @waiting {
    rolls.add(Splice {
      report,
      is_late: false,
      at: position,
      from: position - @margin,
      to: position + @margin,
      cut_off: none,
    })
  }

  @waiting.clear()
}

// A splice that's too late to go where it was made is taken to be anywhere up to `farthest`.
// Only the foil after that is sure to be from the new roll.
pub fn Splicer.place_late(self, report: Report, farthest: Position, edit rolls: Rolls) {
  proved require @cut_off_limit <= farthest + 1
  claim any splice: Splice {
    rolls.splices == (old rolls).splices + [splice]
      and splice.report == report
      and is_placed_late(splice, farthest, @margin)
      and is_foil_between(splice.cut_off, -max_position, @cut_off_limit)
  }

  rolls.add(Splice {
    report,
    is_late: true,
    at: farthest,
    from: -max_position,
    to: farthest + @margin,
    cut_off: CutOff.between(-max_position, @cut_off_limit),
  })
}

pub fn locate(report: Report, move: Move, margin: Length, bare_at: Length) -> Splice {
  proved require move.from_time <= report.time < move.to_time
  claim result.report == report and is_placed(result, move, margin, bare_at)

  at = move.position_at(report.time)
  last_weighed = move.farthest - bare_at
  (low, high) = if move.is_blind {
    (min(move.from, move.to), max(move.from, move.to))
  } else {
    (at, at)
  }

  // After a rollback, the foil up to the farthest point was cut off and replaced. The gauges' first
  // readings there are of the foil that's gone, so all of it counts as part of the splice.
  Splice {
    report,
    is_late: false,
    at,
    from: low - margin,
    to: max(high, move.farthest) + margin,
    cut_off: CutOff.between(low, last_weighed + 1),
  }
}

// It's where the line was at its time. Its margin is around all the foil that it could be in, and
// all that had been wound back.
pub spec fn is_placed(splice: Splice, move: Move, margin: Length, bare_at: Length) -> Bool {
  if splice.is_late or not move.has(splice.report.time) { return false }
  (first, last) = spots_spoiled(splice.report.time, move)

  splice.at == move.position_at(splice.report.time)
    and splice.from == first - margin
    and splice.to == last + margin
    and is_foil_between(splice.cut_off, first, weighed_end(move, bare_at))
}

// The first and the last spot that a splice made at `time` could be at, or have cut off.
pub spec fn spots_spoiled(time: Int, move: Move) -> (Int, Int) {
  require move.has(time)

  if move.is_blind { return (min(move.from, move.to), move.reach()) }
  (move.position_at(time), max(move.position_at(time), move.farthest))
}

// It's at the line's last position, and its margin is around that.
pub spec fn is_placed_at_end(splice: Splice, position: Int, margin: Length) -> Bool {
  not splice.is_late
    and splice.at == position
    and splice.from == position - margin
    and splice.to == position + margin
    and splice.cut_off is none
}

// It marks all the foil up to `farthest`, and a margin beyond.
pub spec fn is_placed_late(splice: Splice, farthest: Int, margin: Length) -> Bool {
  splice.is_late
    and splice.at == farthest
    and splice.from <= -max_position
    and splice.to == farthest + margin
    and if splice.cut_off is some(foil) { foil.start <= -max_position }
}

// Where the foil ends that had been weighed before `move`. The spot under the gauge is part of it.
spec fn weighed_end(move: Move, bare_at: Length) -> Int { move.farthest - bare_at + 1 }

// Where the weighed foil ends, if `move` ends at or behind its last spot, or begins behind that.
// Otherwise it's the lowest position. To begin just at that spot doesn't count. Either the move
// before ended there, or the bare gauge is at the splicing point and nothing was wound back.
pub spec fn cut_off_limit_in(move: Move, bare_at: Length) -> Int {
  if move.to + bare_at <= move.farthest or move.from + bare_at < move.farthest {
    weighed_end(move, bare_at)
  } else {
    -max_position
  }
}
