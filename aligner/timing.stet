// Judges a push against the counts and the pushes before it.

part of coatline

// How far a splice or a change may trail the last count, and still go where it was made.
const ten_minutes = 600_000_000

// Whether `time` is further ahead than a sound line's pushes get from its last count.
fn Aligner.is_early(self, time: Int) -> Bool {
  // The first test keeps a time from long before the run from overflowing the second.
  time > @roller.time and time - @roller.time > @setup.max_delay + @setup.encoder.max_count_gap
}

// Returns none for a length that's out of range, since that counts as giving none.
fn checked_length(used: Int?) -> UsedLength? { UsedLength.of(try used) }

// Whether `roll` has been named with a time before `time`.
fn Aligner.is_repeated(self, roll: RollId, time: Int) -> Bool {
  @first_named.get(roll) is some(first) and first < time
}

// How a splice or a change stands to the settled moves when it's pushed.
type Timing<Place> =
  // The move that it was made in hasn't settled, so it waits for that.
  | in_time
  // That move has settled, but it can still have the place that it would have had in time.
  | late(Place)
  | too_late

fn Aligner.timing_of_splice(self, report: Report) -> Timing<Splice> {
  claim (result is :in_time) == (report.time >= @settled_time)
  claim (result is :too_late) == @is_too_late(report.time)
  claim if result is :late(splice) {
    splice.report == report and any move in @settled {
      is_placed(splice, move, @setup.splice_margin, @setup.bare_at)
    }
  }

  if report.time >= @settled_time { return :in_time }
  move = @recent_move_at(report.time) else return :too_late
  splice = locate(report, move, @setup.splice_margin, @setup.bare_at)
  if @rolls.is_too_late_for(splice) { :too_late } else { :late(splice) }
}

fn Aligner.timing_of_change(self, change: Change, coater_at: Length) -> Timing<Placement> {
  proved require @setup.coater_at == coater_at
  claim (result is :in_time) == (change.time >= @settled_time)
  claim (result is :too_late) == @is_too_late_to_change(change.time)
  claim if result is :late(placement) { placement.change == change and @is_where_made(placement) }

  if change.time >= @settled_time { return :in_time }
  move = @recent_move_at(change.time) else return :too_late
  placement = locate_change(change, move, coater_at)
  if @rolls.is_uncut() or @rolls.cut_to <= placement.from { :late(placement) } else { :too_late }
}

// Returns the settled move that the line was making at `time`, if that's in the last ten minutes.
fn Aligner.recent_move_at(self, time: Int) -> Move? {
  if time < @roller.time - ten_minutes { none } else { @trail.move_at(time) }
}
