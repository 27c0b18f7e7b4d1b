// Turns timed readings from the gauges on a coating line into one record for each stretch of foil.
//
// Counts and readings come from different instruments, so they arrive out of step. Each move of
// the line is held back for `max_delay`, and then *settled*: its readings, splices and changes of
// recipe are placed on the foil. A stretch is ready once the settled moves have taken all of it
// past the last gauge. It waits longer if the line has been wound back so far that a splice could
// still be made in it.
//
// Settled moves are remembered for a while, since operators key in a splice or a change after
// they've made it.

// A panic would take the line program down with it.
must not panic

part proofs/aligner

import ./core/channel { Reading, samples_are_final }
import ./core/coater {
  Coater, begins_at, begins_in, begins_late, locate_change, place_late_change, reach_at,
  reaches_around,
}
import ./core/grading { Conditions, Grade, Segment, is_in_limits }
import ./core/lane { Gauge, Lane, is_segment_of, place_in_each }
import ./core/path { Point, is_path }
import ./core/problem { Problem }
import ./core/pushes { Push, has_pushes, has_true_samples, has_true_weights }
import ./core/recipe { NumberedRecipe }
import ./core/roller { Move, Roller, is_advance, is_only_way, is_refusal }
import ./core/rolls { Piece, Report, Rolls, Splice, is_next_piece }
import ./core/schedule { Change, Placement, Schedule }
import ./core/setup { Setup, Start }
import ./core/splicer {
  Splicer, cut_off_limit_in, is_placed, is_placed_at_end, is_placed_late, locate, spots_spoiled,
}
import ./core/track { Span }
import ./core/trail { Trail }
import ./core/units { Length, Position, RollId, Time, UsedLength, Weight, max_position }

// How far a splice or a change may trail the last count, and still go where it was made.
const ten_minutes = 600_000_000

// A piece of the foil across its whole width. It includes its start and not its end.
pub data Stretch {
  roll: RollId,
  // Micrometers from the start of the source roll.
  start: Int,
  end: Int,
  // Micrometers from the start of the run, which locate it on the coated web. It's negative for a
  // roll that was spliced on after the line had backed up past there.
  run_start: Int,
  // One for each lane, in order.
  segments: List<Segment>,
  // The number of the recipe that it was graded by.
  recipe: u64,
}

spec fn Stretch.run_end(self) -> Int { @run_start + @end - @start }

spec fn Stretch.is_at(self, piece: Piece) -> Bool {
  @roll == piece.roll
    and @start == piece.start
    and @end == piece.end
    and @run_start == piece.span.start
}

// One run of the line.
pub type Aligner {
  setup: Setup,
  roller: Roller,
  // The moves from `settled_time` to the last count, oldest first.
  unsettled: Deque<Move> = Deque(),
  settled_time: Time,
  // The settled moves of the last ten minutes.
  trail: Trail = Trail.new(),
  // The farthest that the settled moves have taken the line.
  farthest: Position where it >= 0 = 0,
  // The time of the last count that found foil from beyond the last gauge back in reach of a
  // splice.
  wound_back_at: Time? = none,
  lanes: List<Lane>,
  splicer: Splicer,
  rolls: Rolls,
  // The earliest time with which the run's start or a splice has named each roll.
  first_named: Map<RollId, Int>,
  coater: Coater = Coater.new(),
  schedule: Schedule,
  is_finished: Bool = false,
  // The rest is the run's history, which only claims use. A build leaves it out.
  start: ProofOnly<Start>,
  settled: ProofOnly<List<Move>> = proof_only([]),
  pushes: ProofOnly<List<Push>> = proof_only([]),
  // The splices that go where they were made, and those that were too late for that.
  reports: ProofOnly<List<Report>> = proof_only([]),
  late_reports: ProofOnly<List<Report>> = proof_only([]),
  // The same for changes.
  changes: ProofOnly<List<Change>> = proof_only([]),
  late_changes: ProofOnly<List<Change>> = proof_only([]),
}
  // Its parts all have the run's setup, and have all got to the same point.
  claim @lanes.size == @setup.lanes and @roller.encoder == @setup.encoder
  claim every lane in @lanes {
    lane.has_gauges_of(@setup) and lane.is_placed_until(@settled_time)
  }
  claim every lane in @lanes { lane.has_samples_from(@rolls.floor()) }
  claim @splicer.margin == @setup.splice_margin and @splicer.placed_until == @settled_time
  claim @splicer.bare_at == @setup.bare_at and @splicer.cut_off_limit <= @farthest + 1
  claim every move in @settled {
    cut_off_limit_in(move, @setup.bare_at) <= @splicer.cut_off_limit
  }
  claim @rolls.start == Report { time: @start.time, roll: @start.roll, used: @start.used }
  claim @rolls.piece_length == @setup.segment_length
  claim @schedule.run_in == @setup.run_in
  claim if @setup.coater_at is none { @coater.waiting == [] }
  claim @schedule.start.time == @start.time and @schedule.start.recipe.lanes.size == @setup.lanes
  claim @schedule.entered_at <= @rolls.floor()
  // The moves account for all the time from the start to the last count.
  claim is_path(@settled, Point { time: @start.time, farthest: 0 }, @settled_point())
  claim is_path(@unsettled.items(), @settled_point(), @last_point())
  claim if @is_finished { @unsettled.size == 0 }
  claim @trail.moves == @settled and @trail.forgotten_to <= max(@roller.time - ten_minutes, 0)
  // Each count that found the line wound back that far was noticed, and no other.
  claim every move in @unsettled.items() {
    @is_noticed(move.from_time, move.from, move.farthest)
      and @is_noticed(move.to_time, move.to, move.reach())
  }
  claim @is_noticed(@roller.time, @roller.position, @roller.farthest)
  claim if @wound_back_at is some(time) {
    any move in @moves() {
      move.to_time == time and is_far_back(move.to, move.reach(), @setup)
    }
  }
  // **The same stretch.** Each reading goes to its own lane and gauge, and all follow the same
  // moves.
  claim every i, lane in @lanes { has_pushes(lane, i, @pushes) and lane.has_moves(@settled) }
  // **A splice is never lost,** or made up. Each that was pushed is waiting, or is on the foil.
  claim every report in @reports { @splicer.waiting.has(report) or @rolls.has(report, false) }
  claim every report in @late_reports { @rolls.has(report, true) }
  claim every report in @splicer.waiting { @reports.has(report) and not @is_finished }
  claim every splice in @rolls.splices { @is_as_pushed(splice) }
  claim every roll: RollId, time: Int {
    @was_named_before(roll, time) == (@first_named.get(roll) is some(first) and first < time)
  }
  // **A splice is never forgotten** once it's been placed.
  claim every method { (old @rolls.splices).is_prefix_of(@rolls.splices) }
  // **A change is never lost,** or made up. One that's waiting may have given way to a later push
  // with the same time.
  claim every change in @changes {
    (any other in @coater.waiting { other.time == change.time })
      or any placement in @schedule.placements {
        placement.change.time == min(change.time, @settled_time) and @is_where_made(placement)
      }
  }
  claim every change in @late_changes {
    any placement in @schedule.placements {
      placement.change == change and @is_beyond_where_made(placement)
    }
  }
  claim every change in @coater.waiting {
    @changes.has(change)
      and change.time >= @settled_time
      and not @is_finished
      and @schedule.has_lanes_of(change)
  }
  claim every placement in @schedule.placements { @is_pushed_change(placement) }
  claim every method {
    (old @schedule.placements).is_prefix_of(@schedule.placements)
  }
  // **No gaps or overlaps.** Foil is only ever accounted for by handing it out.
  claim every method except [next_stretch] {
    @rolls.is_uncut() == (old @rolls).is_uncut()
      and (@rolls.is_uncut() or @rolls.cut_to == old @rolls.cut_to)
      and every roll: RollId {
        @rolls.used_of(roll) == (old @rolls).used_of(roll)
          and @rolls.has_piece_of(roll) == (old @rolls).has_piece_of(roll)
      }
  }
  // **A stopped line adds no length,** since nothing but a count can move it.
  claim every method except [push_count] { identical(@roller, old @roller) }
  // The history is true. Only the call that it records can change each part of it.
  claim every method {
    @setup == old @setup and @start == old @start and @schedule.start == old @schedule.start
  }
  claim every method except [push_count] { @moves() == (old self).moves() }
  claim every method except [push_reading] { @pushes == old @pushes }
  claim every method except [push_splice, push_splice_used] {
    @reports == old @reports and @late_reports == old @late_reports
  }
  claim every method except [push_change] {
    @changes == old @changes and @late_changes == old @late_changes
  }
  claim every method except [finish] { @is_finished == old @is_finished }
  claim every method except [push_count, finish, settle, settle_first] {
    @settled_time == old @settled_time
  }

// One for each count that was accepted.
spec fn Aligner.moves(self) -> [Move] { @settled + @unsettled.items() }

spec fn Aligner.settled_point(self) -> Point { Point { time: @settled_time, farthest: @farthest } }

spec fn Aligner.last_point(self) -> Point {
  Point { time: @roller.time, farthest: @roller.farthest }
}

// Whether a splice at `position` would spoil foil that had passed the last gauge.
spec fn is_far_back(position: Int, farthest: Int, setup: Setup) -> Bool {
  position - setup.splice_margin <= farthest - setup.dry_at
}

spec fn Aligner.is_noticed(self, time: Int, position: Int, farthest: Int) -> Bool {
  if is_far_back(position, farthest, @setup) { @wound_back_at is some(latest) and time <= latest }
}

// Whether a count found the line that far back, at a time for which a splice may yet be placed.
spec fn Aligner.was_just_far_back(self) -> Bool {
  any move in @moves() {
    move.to_time >= @settled_time and is_far_back(move.to, move.reach(), @setup)
  }
}

// Whether a splice was pushed, and is where the counts say that it belongs.
spec fn Aligner.is_as_pushed(self, splice: Splice) -> Bool {
  (report, margin, bare_at) = (splice.report, @setup.splice_margin, @setup.bare_at)
  if splice.is_late {
    @late_reports.has(report)
      and report.time < @settled_time
      and is_placed_late(splice, splice.at, margin)
      and splice.at <= @farthest
      and every move in @settled {
        if move.has(report.time) {
          move.reach() <= splice.at
            and cut_off_limit_in(move, bare_at) <= (splice.cut_off?.end else -max_position)
        }
      }
  } else if report.time < @settled_time {
    @reports.has(report) and any move in @settled { is_placed(splice, move, margin, bare_at) }
  } else {
    @reports.has(report) and @is_finished and is_placed_at_end(splice, @roller.position, margin)
  }
}

// Whether a change is where the counts say that the coater was at its time.
spec fn Aligner.is_where_made(self, placement: Placement) -> Bool {
  coater_at = @setup.coater_at else return false
  if placement.change.time < @settled_time {
    any move in @settled { begins_in(placement, move, coater_at) }
  } else {
    @is_finished
      and placement.change.time == @settled_time
      and begins_at(placement, @farthest - coater_at)
  }
}

// Whether a change that was too late has all the foil that it could have been made in behind it,
// and in its changeover.
spec fn Aligner.is_beyond_where_made(self, placement: Placement) -> Bool {
  coater_at = @setup.coater_at else return false
  placement.change.time < @settled_time
    and begins_late(placement, placement.at)
    and every move in @settled {
      if move.has(placement.change.time) { move.reach() <= placement.at + coater_at }
    }
}

// Whether a change was pushed, and is where the counts say that it belongs.
spec fn Aligner.is_pushed_change(self, placement: Placement) -> Bool {
  (@late_changes.has(placement.change) and @is_beyond_where_made(placement))
    or @is_where_made(placement) and any change in @changes {
      change.recipe == placement.change.recipe
        and min(change.time, @settled_time) == placement.change.time
    }
}

// Whether it's a run that has been given nothing but its setup and its start.
spec fn Aligner.is_new(self, setup: Setup, start: Start) -> Bool {
  @setup == setup
    and @start == start
    and @moves() == []
    and @pushes == []
    and @reports == []
    and @late_reports == []
    and @changes == []
    and @late_changes == []
    and @roller.is_at_start(start.time, start.count)
    and @roller.farthest == 0
    and @rolls.is_uncut()
    and not @is_finished
    and every roll: RollId {
      not @rolls.has_piece_of(roll)
        and @rolls.used_of(roll) == if roll == start.roll { start.used } else { 0 }
    }
}

// Begins a run on recipe 0, which has the setup's limits in every lane. It covers the foil that
// passes the splicing point from now on, and not the foil that's already in the line.
export fn Aligner.new(setup: Setup, start: Start) -> Aligner {
  claim result.is_new(setup, start)
  claim result.schedule.start.recipe.is_plain(setup.recipe, setup.lanes)

  Aligner.on_recipe(setup, start, setup.recipe.in_every_lane(setup.lanes))
}

// Begins a run as `new` does, but on `recipe`.
export fn Aligner.on_recipe(setup: Setup, start: Start, recipe: NumberedRecipe) -> Aligner {
  require recipe.is_valid_for(setup.lanes)
  claim result.is_new(setup, start) and result.schedule.start.recipe == recipe

  Aligner {
    setup,
    roller: Roller.new(setup.encoder, start.time, start.count),
    settled_time: start.time,
    lanes: List.filled_by(setup.lanes, _ => Lane.new(setup, start.time)),
    splicer: Splicer.new(setup.splice_margin, setup.bare_at, start.time),
    rolls: Rolls.new(setup.segment_length, Report {
      time: start.time,
      roll: start.roll,
      used: start.used,
    }),
    first_named: Map.of_pairs([(start.roll, Int(start.time))]),
    schedule: Schedule.new(setup.run_in, Change { time: start.time, recipe }),
    start: proof_only(start),
  }
}

// Takes the value of the roller's 32-bit counter at `time`, in microseconds. Push these in order
// and at a steady rate, even while the line is stopped.
export fn Aligner.push_count(edit self, time: Int, count: u32) fails Problem {
  claim if @is_finished {
    (fails :finished) and identical(self, old self)
  } else {
    match (old @roller).refusal(time, count) {
      some(problem) => (fails problem) and is_refusal(old @roller, time, count, problem, @roller)
      none => succeeds
    }
  }

  claim if succeeds {
    any move: Move {
      is_advance(old @roller, time, count, move, @roller)
        and @moves() == (old self).moves() + [move]
    }
  } else {
    @moves() == (old self).moves()
  }

  // **The same stretch.** The counter never wraps unseen, however long the counts were down.
  claim if succeeds { is_only_way(old @roller, @roller) }

  // Nor does the line ever go back by over a meter while they're down, as a reset would look.
  claim if time - old @roller.time > @setup.encoder.max_count_gap {
    @roller.position >= old @roller.position - 1_000_000
  }

  // A push that trails the counts by no more than `max_delay` is never late, and nothing is held
  // back for longer than that.
  claim @settled_time == old @settled_time or succeeds and @settled_time <= time - @setup.max_delay
  claim if succeeds {
    every move in @unsettled.items() { move.to_time > time - @setup.max_delay }
  }

  // **Memory doesn't grow** with the counts, even in a stop.
  claim if succeeds {
    every move in @trail.kept() { move.to_time > time - 600_000_000 }
  }

  // **A stopped line adds no length.**
  claim if fails or count == old @roller.count {
    @roller.position == old @roller.position and @roller.farthest == old @roller.farthest
  }

  if @is_finished { fail :finished }
  @unsettled.push_back(@roller.advance(time, count))
  if @roller.farthest - @roller.position >= @setup.dry_at - @setup.splice_margin {
    @wound_back_at = time
  }

  @settle(time - @setup.max_delay)
  @trail.forget(time - ten_minutes)
}

// Takes what a gauge weighed at `time`, in milligrams per square meter. Lanes count from 0.
// Readings may come in any order, before or after the counts around them.
//
// `gauge` is the number of a `Gauge`. As a `Gauge` itself, a bad one would stop the call, and lose
// the run.
export fn Aligner.push_reading(edit self, time: Int, gauge: Int, lane: Int, weight: Int)
    fails Problem {
  claim if not 0 <= gauge <= 2 {
    fails :unknown_gauge
  } else if @is_finished {
    fails :finished
  } else if not 0 <= lane < @setup.lanes {
    fails :unknown_lane
  } else if not 0 <= weight <= 1_000_000_000 {
    fails :impossible_weight
  } else if time < @settled_time {
    fails :late_reading
  } else if time > @roller.time + @setup.max_delay + @setup.encoder.max_count_gap {
    fails :early_reading
  } else {
    succeeds
  }

  claim if fails { identical(self, old self) }
  claim if succeeds {
    any named: Gauge {
      Int(named) == gauge
        and @pushes
          == old @pushes + [Push { gauge: named, lane, reading: Reading { time, weight } }]
    }
  }

  checked_gauge = Gauge.all.get(gauge) else fail :unknown_gauge
  if @is_finished { fail :finished }
  if not 0 <= lane < @lanes.size { fail :unknown_lane }
  checked_weight = Weight.of(weight) else fail :impossible_weight
  if time < @settled_time { fail :late_reading }

  // Without this, readings would pile up for as long as the counts were down.
  if @is_early(time) { fail :early_reading }
  reading = Reading { time, weight: checked_weight }
  @lanes[lane].hold(checked_gauge, reading)
  @pushes = proof_only(@pushes + [Push { gauge: checked_gauge, lane, reading }])
}

// Says that `roll` was joined on at the splicing point at `time`. For a joint within a roll, give
// the same roll again.
export fn Aligner.push_splice(edit self, time: Int, roll: RollId) fails Problem {
  claim if @is_finished {
    (fails :finished) and identical(self, old self)
  } else if (old self).is_too_late(time) {
    (fails :late_splice)
      and @late_reports == old @late_reports + [Report { time, roll }]
      and @reports == old @reports
  } else {
    is_early = time > @roller.time + @setup.max_delay + @setup.encoder.max_count_gap
    (if is_early { fails :early_splice } else { succeeds })
      and @reports == old @reports + [Report { time, roll }]
      and @late_reports == old @late_reports
  }

  @push_splice_used(time, roll, none)
}

// Does as `push_splice` does, and may also say how many micrometers of `roll` had been used. The
// roll's positions begin there, unless it already has foil in this run. `repeated_roll` warns of
// that.
export fn Aligner.push_splice_used(edit self, time: Int, roll: RollId, used: Int?) fails Problem {
  spec is_bad = used is some(length) and not 0 <= length <= 1_000_000_000_000_000
  spec pushed = Report { time, roll, used: if is_bad { none } else { used } }

  claim if @is_finished {
    (fails :finished) and identical(self, old self)
  } else if (old self).is_too_late(time) {
    (fails :late_splice)
      and @late_reports == old @late_reports + [pushed]
      and @reports == old @reports
  } else {
    is_early = time > @roller.time + @setup.max_delay + @setup.encoder.max_count_gap
    has_right_answer = if is_early {
      fails :early_splice
    } else if is_bad {
      fails :bad_used
    } else if used is not none and (old self).was_named_before(roll, time) {
      fails :repeated_roll
    } else {
      succeeds
    }

    has_right_answer and @reports == old @reports + [pushed] and @late_reports == old @late_reports
  }

  // A length is never taken in silence for a roll that's rejoined after its foil was handed out.
  claim if used is not none and @rolls.has_piece_of(roll) and time > @rolls.current.time { fails }

  claim if not @is_finished and time >= @settled_time { @splicer.waiting.has(pushed) }

  // A late one that goes where it was made would have changed none of the stretches so far.
  claim if @reports != old @reports and time < @settled_time and not @rolls.is_uncut() {
    @is_clear_of(time, @rolls.origin, @rolls.cut_to)
  }

  // One that's too late marks all the foil that had passed the splicing point by the settled time.
  claim if fails :late_splice {
    any splice: Splice {
      @rolls.splices == old @rolls.splices + [splice]
        and is_placed_late(splice, @farthest, @setup.splice_margin)
    }
  }

  // Nothing else refuses a splice, since that would let its joint through as good foil.
  if @is_finished { fail :finished }

  report = Report { time, roll, used: checked_length(used) }
  timing = @timing_of_splice(report)
  match timing {
    :in_time => @splicer.hold(report)
    :late(splice) => @rolls.add(splice)
    :too_late => @splicer.place_late(report, @farthest, edit @rolls)
  }

  @first_named[roll] = min(@first_named.get(roll) else time, time)
  if timing is :too_late {
    @late_reports = proof_only(@late_reports + [report])
  } else {
    @reports = proof_only(@reports + [report])
  }

  // The splice has counted, so these only warn. An early one may just mean that counts are down.
  if timing is :too_late { fail :late_splice }
  if @is_early(time) { fail :early_splice }
  if used is not none and report.used is none { fail :bad_used }
  if used is not none and @is_repeated(roll, time) { fail :repeated_roll }
}

// Whether the run's start, or any splice that has been pushed, names `roll` with an earlier time.
spec fn Aligner.was_named_before(self, roll: RollId, time: Int) -> Bool {
  (@start.roll == roll and @start.time < time)
    or any report in @reports + @late_reports { report.roll == roll and report.time < time }
}

// Whether a splice that was made at `time` is late, and is from before the run, or is over ten
// minutes behind the last count, or would have marked foil that has been handed out.
spec fn Aligner.is_too_late(self, time: Int) -> Bool {
  if time >= @settled_time { return false }
  if time < @start.time or time < @roller.time - 600_000_000 { return true }
  not @rolls.is_uncut() and any move in @settled {
    move.has(time) and spots_spoiled(time, move).0 - @setup.splice_margin <= @rolls.cut_to
  }
}

// Says that the coater went over to `recipe` at `time`.
export fn Aligner.push_change(edit self, time: Int, recipe: NumberedRecipe) fails Problem {
  claim if @is_finished {
    fails :finished
  } else if @setup.coater_at is none {
    fails :no_coater
  } else if not recipe.is_sound(@setup.lanes) {
    fails :bad_recipe
  } else if time > @roller.time + @setup.max_delay + @setup.encoder.max_count_gap {
    fails :early_change
  } else if (old self).is_too_late_to_change(time) {
    (fails :late_change)
      and @late_changes == old @late_changes + [Change { time, recipe }]
      and @changes == old @changes
  } else {
    succeeds
      and @changes == old @changes + [Change { time, recipe }]
      and @late_changes == old @late_changes
  }

  claim if fails and not (fails :late_change) { identical(self, old self) }

  // One that's too late goes after all the foil that had passed the coater by the settled time.
  claim if fails :late_change {
    @setup.coater_at is some(coater_at) and any placement: Placement {
      @schedule.placements == old @schedule.placements + [placement]
        and begins_late(placement, @farthest - coater_at)
    }
  }

  // These refuse the change.
  if @is_finished { fail :finished }
  coater_at = @setup.coater_at else fail :no_coater
  if not recipe.is_valid_for(@setup.lanes) { fail :bad_recipe }
  if @is_early(time) { fail :early_change }

  change = Change { time, recipe }
  timing = @timing_of_change(change, coater_at)
  match timing {
    :in_time => @coater.hold(change)
    :late(placement) => @schedule.add(placement)
    :too_late => place_late_change(change, @farthest, coater_at, edit @schedule)
  }

  if timing is :too_late {
    @late_changes = proof_only(@late_changes + [change])
  } else {
    @changes = proof_only(@changes + [change])
  }

  // This only warns. To refuse the change would grade the new product by the old recipe.
  if timing is :too_late { fail :late_change }
}

// Whether a change that was made at `time` is late, and is from before the run, or is over ten
// minutes behind the last count, or has a changeover that begins in foil that has been handed out.
spec fn Aligner.is_too_late_to_change(self, time: Int) -> Bool {
  if time >= @settled_time { return false }
  if time < @start.time or time < @roller.time - 600_000_000 { return true }
  not @rolls.is_uncut() and @setup.coater_at is some(coater_at) and any move in @settled {
    move.has(time) and reaches_around(time, move).0 - coater_at < @rolls.cut_to
  }
}

// Ends the run at the last count. `next_stretch` then gives the rest of the foil, up to the
// splicing point, without the weights from gauges that it never reached.
export fn Aligner.finish(edit self) {
  claim @is_finished and @settled_time == @roller.time

  @settle(@roller.time)
  @splicer.place_rest(@roller.position, edit @rolls)
  if @setup.coater_at is some(coater_at) {
    @coater.place_rest(@roller.time, @farthest, coater_at, edit @schedule)
  }

  @is_finished = true
}

// Returns the next stretch of foil, or none if that isn't ready yet. Call this until it gives none
// after each count, and after `finish`.
export fn Aligner.next_stretch(edit self) -> Stretch? {
  // **No gaps or overlaps, the right roll, and the same stretch.** It's the next piece of foil, and
  // each lane's segment is worked out from that lane's samples on that piece.
  claim if result is some(stretch) {
    recipe = @schedule.current.recipe
    is_changeover = @schedule.has_changeover_in(stretch.run_start, stretch.run_end())
    stretch.segments.size == @setup.lanes and any piece: Piece {
      stretch.is_at(piece)
        and is_next_piece(piece, old @rolls, @rolls)
        and every i, segment in stretch.segments {
          conditions = Conditions {
            limits: recipe.lanes[i],
            has_splice: piece.has_splice,
            is_changeover,
          }

          is_segment_of(segment, (old @lanes)[i], piece, conditions, @setup)
        }
    }
  }

  // **The same stretch,** from the pushes. Those samples are the readings that were taken on it,
  // and none of those was dropped, or is still waiting.
  claim if result is some(stretch) {
    every i, lane in old @lanes {
      has_true_samples(lane, i, stretch.run_start, stretch.run_end(), @pushes, @moves(), @setup)
    }
  }

  // **The same stretch.** A weight is never made up, or taken from another lane, gauge or stretch.
  claim if result is some(stretch) {
    every i, segment in stretch.segments {
      has_true_weights(segment, i, stretch.run_start, stretch.run_end(), @pushes, @settled, @setup)
    }
  }

  // **The same stretch.** No weight is given for foil that was weighed, wound back and cut off.
  claim if result is some(stretch) and stretch.segments.any(segment => has_weight(segment)) {
    every report in @reports + @late_reports {
      @keeps_weighed_foil(report.time, stretch.run_start, stretch.run_end())
    }
  }

  // **The right roll,** by the times and the rolls that were pushed.
  claim if result is some(stretch) {
    stretch.roll == @rolls.current.roll and every position in stretch.run_start..stretch.run_end() {
      @rolls.comes_from(position, @rolls.current)
    }
  }

  // A splice that's still to be placed can't change that, since it's beyond the stretch.
  claim if result is some(stretch) and not @is_finished {
    beyond = stretch.run_end() + @setup.splice_margin
    beyond < @roller.position
      and every move in @unsettled.items() { beyond < min(move.from, move.to) }
  }

  // **No gaps or overlaps,** whatever lengths the splices give. Only a roll's first stretch can be
  // moved, and only to a length that was pushed for that roll during the run.
  claim if result is some(stretch) and stretch.start != (old @rolls).used_of(stretch.roll) {
    not (old @rolls).has_piece_of(stretch.roll) and any report in @reports + @late_reports {
      report.roll == stretch.roll and report.used == stretch.start and report.time >= @start.time
    }
  }

  // **One recipe,** which is that of the newest change that's placed at or before it.
  claim if result is some(stretch) {
    stretch.recipe == @schedule.current.recipe.number
      and @schedule.is_ruled_by(@schedule.current, stretch.run_start, stretch.run_end())
  }

  // A change that's still to be placed can't alter that, since the stretch was coated before it.
  claim if result is some(stretch) {
    every change in @coater.waiting { @was_coated_by(change.time, stretch.run_end()) }
  }

  // Only a splice, a change or the end of the run makes a stretch short.
  claim if result is some(stretch) and stretch.end - stretch.start != @setup.segment_length {
    @rolls.has_splice_at(stretch.run_end())
      or @schedule.has_change_at(stretch.run_end())
      or @is_finished and stretch.run_end() == @roller.position
  }

  // **No gaps.** A run's first stretch begins at 0, or at the hindmost splice that's behind that.
  claim if result is some(stretch) and (old @rolls).is_uncut() {
    (every splice in @rolls.splices { stretch.run_start <= splice.at })
      and stretch.run_start <= 0
      and (stretch.run_start == 0 or @rolls.has_splice_at(stretch.run_start))
  }

  claim if result is none { identical(self, old self) }
  claim if result is none and @is_finished { @rolls.cut_to >= @roller.position }

  // **A stopped line adds no length.** No foil is reported while it's still on its roll.
  claim if result is not none { @rolls.cut_to <= @roller.position }

  // While the run goes on, a stretch comes once it has passed the last gauge, and no sooner. Only
  // a long rollback can hold it up.
  claim if not @is_finished {
    if result is none {
      @rolls.cut_to + @setup.segment_length + @setup.dry_at > @farthest or @was_just_far_back()
    } else {
      @rolls.cut_to + @setup.dry_at <= @farthest
    }
  }

  // **Never good** with a splice, or with a gauge that didn't see it.
  claim if result is some(stretch) {
    start = stretch.run_start
    end = start + stretch.end - stretch.start
    every i, segment in stretch.segments {
      if segment.grade is :good {
        (every splice in @rolls.splices { not start <= splice.at <= end })
          and (old @lanes)[i].is_seen_by_all(start, end)
      }
    }
  }

  // That's true of every splice that has been pushed, even if it's late or still waiting.
  claim if result is some(stretch) and stretch.segments.any(segment => segment.grade is :good) {
    every report in @reports + @late_reports {
      @is_clear_of(report.time, stretch.run_start, stretch.run_end())
    }
  }

  // **Never good** in a changeover, or by the wrong recipe. That goes by when each change was made,
  // and not by where it was placed, so it's true even of one that's too late or still waiting.
  claim if result is some(stretch) {
    (start, end, recipe) = (stretch.run_start, stretch.run_end(), @schedule.current.recipe)
    every i, segment in stretch.segments {
      if segment.grade is :good {
        @has_settled_coat(start, end)
          and @was_in_force(recipe, start, end)
          and is_in_limits(segment, recipe.lanes[i])
      }
    }
  }

  ready_to = try @ready_to()
  piece = if @schedule.next_after(@rolls.cut_to) is some(change_at) and change_at <= ready_to {
    try @rolls.cut(change_at, is_end: true)
  } else {
    try @rolls.cut(ready_to, is_end: @is_finished)
  }

  proof roll_was_named_by_a_push(old self, @rolls.current, piece.span.start)
  proof if not piece.has_splice { unmarked_foil_is_clear(old self, piece.span) }
  proof if piece.loss is not :everything { fresh_foil_was_not_cut_off(old self, piece.span) }
  proof ready_foil_has_its_samples(old self, piece.span)
  is_changeover = @schedule.enter(piece.span)
  proof if not is_changeover {
    settled_foil_has_its_recipe(old self, @schedule.current, piece.span)
  }

  recipe = @schedule.current.recipe
  segments = segment_each(edit @lanes, piece, recipe, is_changeover, @setup, @pushes, @settled)
  Stretch {
    roll: piece.roll,
    start: piece.start,
    end: piece.end,
    run_start: piece.span.start,
    segments,
    recipe: recipe.number,
  }
}

// Whether the foil from `start` to `end` was beyond the margin of the splicing point at `time`.
spec fn Aligner.is_clear_of(self, time: Int, start: Int, end: Int) -> Bool {
  margin = @setup.splice_margin
  if time >= @roller.time {
    return not start - margin <= @roller.position <= end + margin
  }

  every move in @moves() {
    if move.has(time) { not start - margin <= move.position_at(time) <= end + margin }
  }
}

spec fn has_weight(segment: Segment) -> Bool {
  segment.bare is not none or segment.wet is not none or segment.dry is not none
}

// Whether a splice that was made at `time` cut off none of the foil from `start` to `end` that had
// been weighed.
spec fn Aligner.keeps_weighed_foil(self, time: Int, start: Int, end: Int) -> Bool {
  if time >= @roller.time {
    return max(start, @roller.position) >= min(end, @roller.farthest - @setup.bare_at)
  }

  every move in @moves() {
    if move.has(time) {
      max(start, move.position_at(time)) >= min(end, move.farthest - @setup.bare_at)
    }
  }
}

// Whether all the foil before `end` had passed the coater by `time`.
spec fn Aligner.was_coated_by(self, time: Int, end: Int) -> Bool {
  coater_at = @setup.coater_at else return false
  if time >= @roller.time { return end + coater_at <= @roller.farthest }
  time >= @start.time and every move in @moves() {
    if move.has(time) { end + coater_at <= reach_at(time, move) }
  }
}

// Whether none of the foil from `start` on had passed the coater by `time`.
spec fn Aligner.was_uncoated_at(self, time: Int, start: Int) -> Bool {
  coater_at = @setup.coater_at else return false
  if time >= @roller.time { return @roller.farthest <= start + coater_at }
  every move in @moves() {
    if move.has(time) { reach_at(time, move) <= start + coater_at }
  }
}

// Whether each change was made after the foil from `start` to `end` was coated, or at least the
// run-in before it.
spec fn Aligner.has_settled_coat(self, start: Int, end: Int) -> Bool {
  every change in @changes + @late_changes {
    @was_coated_by(change.time, end) or @was_uncoated_at(change.time, start - @setup.run_in)
  }
}

// Whether the coater was on `recipe` for all the time that the foil from `start` to `end` was first
// passing it. A change from after the last count is taken as made then.
spec fn Aligner.was_in_force(self, recipe: NumberedRecipe, start: Int, end: Int) -> Bool {
  changes = @changes + @late_changes
  is_first = recipe == @schedule.start.recipe and every change in changes {
    change.time < @start.time or @was_coated_by(change.time, end)
  }

  is_first or any newest in changes {
    newest.recipe == recipe
      and newest.time >= @start.time
      and @was_uncoated_at(newest.time, start)
      and every change in changes {
        min(change.time, @roller.time) <= newest.time or @was_coated_by(change.time, end)
      }
  }
}

// Returns a gauge's name, such as "wet". This also puts the gauges' numbers in the C header.
export fn gauge_name(gauge: Gauge) -> Str { gauge.name }

// Returns a grade's name, such as "missing_gauge".
export fn grade_name(grade: Grade) -> Str { grade.name }

// Returns a problem's name, such as "late_reading".
export fn problem_name(problem: Problem) -> Str { problem.name }

// Whether `time` is further ahead than a sound line's pushes get from its last count.
fn Aligner.is_early(self, time: Int) -> Bool {
  // The first test keeps a time from long before the run from overflowing the second.
  time > @roller.time and time - @roller.time > @setup.max_delay + @setup.encoder.max_count_gap
}

// Returns none for a length that's out of range, since that counts as giving none.
fn checked_length(used: Int?) -> UsedLength? { UsedLength.of(try used) }

// Whether `roll` has been named with a time before `time`.
fn Aligner.is_repeated(self, roll: RollId, time: Int) -> Bool {
  @first_named.get(roll) is some(first) and first < time
}

// How a splice or a change stands to the settled moves when it's pushed.
type Timing<Place> =
  // The move that it was made in hasn't settled, so it waits for that.
  | in_time
  // That move has settled, but it can still have the place that it would have had in time.
  | late(Place)
  | too_late

fn Aligner.timing_of_splice(self, report: Report) -> Timing<Splice> {
  claim (result is :in_time) == (report.time >= @settled_time)
  claim (result is :too_late) == @is_too_late(report.time)
  claim if result is :late(splice) {
    splice.report == report and any move in @settled {
      is_placed(splice, move, @setup.splice_margin, @setup.bare_at)
    }
  }

  if report.time >= @settled_time { return :in_time }
  move = @recent_move_at(report.time) else return :too_late
  splice = locate(report, move, @setup.splice_margin, @setup.bare_at)
  if @rolls.is_too_late_for(splice) { :too_late } else { :late(splice) }
}

fn Aligner.timing_of_change(self, change: Change, coater_at: Length) -> Timing<Placement> {
  proved require @setup.coater_at == coater_at
  claim (result is :in_time) == (change.time >= @settled_time)
  claim (result is :too_late) == @is_too_late_to_change(change.time)
  claim if result is :late(placement) { placement.change == change and @is_where_made(placement) }

  if change.time >= @settled_time { return :in_time }
  move = @recent_move_at(change.time) else return :too_late
  placement = locate_change(change, move, coater_at)
  if @rolls.is_uncut() or @rolls.cut_to <= placement.from { :late(placement) } else { :too_late }
}

// Returns the settled move that the line was making at `time`, if that's in the last ten minutes.
fn Aligner.recent_move_at(self, time: Int) -> Move? {
  if time < @roller.time - ten_minutes { none } else { @trail.move_at(time) }
}

// Returns the position before which the foil can be graded, or none if that has to wait.
fn Aligner.ready_to(self) -> Position? {
  if @is_finished { return @roller.position }
  if @wound_back_at is some(time) and time >= @settled_time { return none }
  @farthest - @setup.dry_at
}

// Settles each move that was over by `time`.
fn Aligner.settle(edit self, time: Int) {
  claim @settled_time == old @settled_time or @settled_time <= time
  claim every move in @unsettled.items() { move.to_time > time }

  while @unsettled.first() is some(first) and first.to_time <= time { @settle_first() }
}

fn Aligner.settle_first(edit self) {
  proved require @unsettled.size > 0
  claim @settled_time == (old @unsettled)[0].to_time

  move = @unsettled.pop_front() else never
  place_in_each(edit @lanes, move)
  @splicer.place(move, edit @rolls)
  if @setup.coater_at is some(coater_at) { @coater.place(move, coater_at, edit @schedule) }
  @trail.add(move)
  @settled_time = move.to_time
  @farthest = max(@farthest, move.to)
  @settled = proof_only(@settled + [move])

  // The changes that were placed before stay true, and so are those that this move placed.
  spec earlier = old @schedule.placements
  prove every placement in earlier { @is_pushed_change(placement) }
  prove every placement in @schedule.placements[earlier.size..] {
    @changes.has(placement.change)
      and placement.change.time < @settled_time
      and @is_where_made(placement)
  }
}

fn conditions_of(
  lane: Int,
  piece: Piece,
  recipe: NumberedRecipe,
  is_changeover: Bool,
) -> Conditions {
  proved require 0 <= lane < recipe.lanes.size

  Conditions { limits: recipe.lanes[lane], has_splice: piece.has_splice, is_changeover }
}

// `pushes` and `moves` are only for the claims.
fn segment_each(
  edit lanes: [Lane],
  piece: Piece,
  recipe: NumberedRecipe,
  is_changeover: Bool,
  setup: Setup,
  pushes: ProofOnly<List<Push>>,
  moves: ProofOnly<List<Move>>,
) -> List<Segment> {
  proved require every i, lane in lanes {
    has_pushes(lane, i, pushes) and lane.has_moves(moves) and lane.has_gauges_of(setup)
  }

  proved require every lane in lanes { lane.has_samples_from(piece.span.start) }
  proved require recipe.lanes.size == lanes.size
  claim result.size == lanes.size and every lane in lanes { lane.has_samples_from(piece.span.end) }
  claim every i, segment in result {
    is_segment_of(
      segment,
      (old lanes)[i],
      piece,
      conditions_of(i, piece, recipe, is_changeover),
      setup,
    ) and has_true_weights(segment, i, piece.span.start, piece.span.end, pushes, moves, setup)
  }

  var segments = List<Segment>()
  for i, edit lane in lanes {
    segments.push(lane.segment(piece, conditions_of(i, piece, recipe, is_changeover), setup))
  }

  segments
}
