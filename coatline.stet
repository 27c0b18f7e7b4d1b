// Turns timed readings from the gauges on a coating line into one record for each stretch of foil.
//
// Counts and readings come from different instruments, so they arrive out of step. Each move of
// the line is held back for `max_delay`, and then *settled*: its readings and splices are placed
// on the foil. A stretch is ready once the settled moves have taken all of it past the last gauge.

// A panic would take the line program down with it.
must not panic

import ./core/channel { Reading }
import ./core/grading { Grade, Segment }
import ./core/lane { Gauge, Lane }
import ./core/problem { Problem }
import ./core/roller { Move, Roller }
import ./core/rolls { Rolls }
import ./core/setup { Setup, Start }
import ./core/splicer { Report, Splicer }
import ./core/units { Position, RollId, Time, Weight }

// A piece of the foil across its whole width. It includes its start and not its end.
pub data Stretch {
  roll: RollId,
  // Micrometers from the start of the source roll.
  start: Int,
  end: Int,
  // Micrometers from the start of the run, which locate it on the coated web.
  run_start: Int,
  // One for each lane, in order.
  segments: List<Segment>,
}

// One run of the line.
pub type Aligner {
  setup: Setup,
  roller: Roller,
  // The moves from `settled_time` to the last count, oldest first.
  unsettled: Deque<Move> = Deque(),
  settled_time: Time,
  // The farthest that the settled moves have taken the line.
  farthest: Position = 0,
  lanes: List<Lane>,
  splicer: Splicer,
  rolls: Rolls,
  is_finished: Bool = false,
}

// Begins a run. It covers the foil that passes the splicing point from now on, and not the foil
// that's already in the line.
export fn Aligner.new(setup: Setup, start: Start) -> Aligner {
  Aligner {
    setup,
    roller: Roller.new(setup.encoder, start.time, start.count),
    settled_time: start.time,
    lanes: List.filled_by(setup.lanes, _ => Lane.new(setup, start.time)),
    splicer: Splicer.new(setup.splice_margin, start.time),
    rolls: Rolls.new(setup.segment_length, start.roll, start.used),
  }
}

// Takes the value of the roller's 32-bit counter at `time`, in microseconds. Push these in order
// and at a steady rate, even while the line is stopped.
export fn Aligner.push_count(edit self, time: Int, count: u32) fails Problem {
  if @is_finished { fail :finished }
  @unsettled.push_back(@roller.advance(time, count))
  @settle(time - @setup.max_delay)
}

// Takes what a gauge weighed at `time`, in milligrams per square meter. Lanes count from 0.
// Readings may come in any order, before or after the counts around them.
export fn Aligner.push_reading(edit self, time: Int, gauge: Gauge, lane: Int, weight: Int)
    fails Problem {
  if @is_finished { fail :finished }
  if not 0 <= lane < @lanes.size { fail :unknown_lane }
  checked_weight = Weight.of(weight) else fail :impossible_weight
  if time < @settled_time { fail :late_reading }

  // Without this, readings would pile up for as long as the counts were down.
  if time - @roller.time > @setup.max_delay + @setup.encoder.max_count_gap { fail :early_reading }
  @lanes[lane].hold(gauge, Reading { time, weight: checked_weight })
}

// Says that `roll` was joined on at the splicing point at `time`. For a joint within a roll, give
// the same roll again.
export fn Aligner.push_splice(edit self, time: Int, roll: RollId) fails Problem {
  if @is_finished { fail :finished }
  if time < @settled_time {
    // To refuse it would let the splice through as good foil, and under the wrong roll.
    @splicer.place_late(time, roll, @farthest, edit @rolls)
    fail :late_splice
  }

  @splicer.hold(Report { time, roll })
}

// Ends the run at the last count. `next_stretch` then gives the rest of the foil, up to the
// splicing point, without the weights from gauges that it never reached.
export fn Aligner.finish(edit self) {
  @settle(@roller.time)
  @splicer.place_rest(@roller.position, @farthest, edit @rolls)
  @is_finished = true
}

// Returns the next stretch of foil, or none if that isn't ready yet. Call this until it gives none
// after each count, and after `finish`.
export fn Aligner.next_stretch(edit self) -> Stretch? {
  piece = try @rolls.cut(@ready_to(), is_end: @is_finished)
  var segments = List<Segment>()
  for edit lane in @lanes { segments.push(lane.segment(piece, @setup)) }
  Stretch {
    roll: piece.roll,
    start: piece.start,
    end: piece.end,
    run_start: piece.span.start,
    segments,
  }
}

// Returns a grade's name, such as "missing_gauge".
export fn grade_name(grade: Grade) -> Str { grade.name }

// Returns a problem's name, such as "late_reading".
export fn problem_name(problem: Problem) -> Str { problem.name }

// No more readings can come for the foil before this position.
fn Aligner.ready_to(self) -> Position {
  past_last_gauge = max(@farthest - @setup.dry_at, 0)
  if @is_finished { max(past_last_gauge, @roller.position) } else { past_last_gauge }
}

// Settles each move that was over by `time`.
fn Aligner.settle(edit self, time: Int) {
  while @unsettled.first() is some(first) and first.to_time <= time {
    move = copy first
    @unsettled.pop_front()
    for edit lane in @lanes { lane.place(move) }
    @splicer.place(move, edit @rolls)
    @settled_time = move.to_time
    @farthest = max(@farthest, move.to)
  }
}
