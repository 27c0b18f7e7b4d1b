// Says, for claims, what the splices that were pushed have to do with the foil.

part of coatline

// Whether a splice was pushed, and is where the counts say that it belongs.
spec fn Aligner.is_as_pushed(self, splice: Splice) -> Bool {
  (report, margin, bare_at) = (splice.report, @setup.splice_margin, @setup.bare_at)
  if splice.is_late {
    @late_reports.has(report)
      and report.time < @settled_time
      and is_placed_late(splice, splice.at, margin)
      and splice.at <= @farthest
      and every move in @settled {
        if move.has(report.time) {
          move.reach() <= splice.at
            and cut_off_limit_in(move, bare_at) <= (splice.cut_off?.end else -max_position)
        }
      }
  } else if report.time < @settled_time {
    @reports.has(report) and any move in @settled { is_placed(splice, move, margin, bare_at) }
  } else {
    @reports.has(report) and @is_finished and is_placed_at_end(splice, @roller.position, margin)
  }
}

// Whether the run's start, or any splice that has been pushed, names `roll` with an earlier time.
spec fn Aligner.was_named_before(self, roll: RollId, time: Int) -> Bool {
  (@start.roll == roll and @start.time < time)
    or any report in @reports + @late_reports { report.roll == roll and report.time < time }
}

// Whether a splice that was made at `time` is late, and is from before the run, or is over ten
// minutes behind the last count, or would have marked foil that has been handed out.
spec fn Aligner.is_too_late(self, time: Int) -> Bool {
  if time >= @settled_time { return false }
  if time < @start.time or time < @roller.time - 600_000_000 { return true }
  not @rolls.is_uncut() and any move in @settled {
    move.has(time) and spots_spoiled(time, move).0 - @setup.splice_margin <= @rolls.cut_to
  }
}

// Whether the foil from `start` to `end` was beyond the margin of the splicing point at `time`.
spec fn Aligner.is_clear_of(self, time: Int, start: Int, end: Int) -> Bool {
  margin = @setup.splice_margin
  if time >= @roller.time {
    return not start - margin <= @roller.position <= end + margin
  }

  every move in @moves() {
    if move.has(time) { not start - margin <= move.position_at(time) <= end + margin }
  }
}

// Whether a splice that was made at `time` cut off none of the foil from `start` to `end` that had
// been weighed.
spec fn Aligner.keeps_weighed_foil(self, time: Int, start: Int, end: Int) -> Bool {
  if time >= @roller.time {
    return max(start, @roller.position) >= min(end, @roller.farthest - @setup.bare_at)
  }

  every move in @moves() {
    if move.has(time) {
      max(start, move.position_at(time)) >= min(end, move.farthest - @setup.bare_at)
    }
  }
}
