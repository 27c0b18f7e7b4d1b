// Turns timed readings from the gauges on a coating line into one record for each stretch of foil.
//
// This file has the calls that the line program makes, each with what it promises. The rest of the
// module is in its parts: aligner/ has the state and the steps behind the calls, claims/ defines
// the terms that the claims use, and proofs/ has lemmas. core/ has the pieces that it's built from.

// A panic would take the line program down with it.
must not panic

part aligner/state, aligner/timing, aligner/settling, aligner/segments
part claims/run, claims/splices, claims/changes, claims/stretches
part proofs/aligner

import ./core/channel { Reading, samples_are_final }
import ./core/coater {
  Coater, begins_at, begins_in, begins_late, locate_change, place_late_change, reach_at,
  reaches_around,
}
import ./core/grading { Conditions, Grade, Segment, is_in_limits }
import ./core/lane { Gauge, Lane, is_segment_of, place_in_each }
import ./core/path { Point, is_path }
import ./core/problem { Problem }
import ./core/pushes { Push, has_pushes, has_true_samples, has_true_weights }
import ./core/recipe { NumberedRecipe }
import ./core/roller { Move, Roller, is_advance, is_only_way, is_refusal }
import ./core/rolls { Piece, Report, Rolls, Splice, is_next_piece }
import ./core/schedule { Change, Placement, Schedule }
import ./core/setup { Setup, Start }
import ./core/splicer {
  Splicer, cut_off_limit_in, is_placed, is_placed_at_end, is_placed_late, locate, spots_spoiled,
}
import ./core/track { Span }
import ./core/trail { Trail }
import ./core/units { Length, Position, RollId, Time, UsedLength, Weight, max_position }

// A piece of the foil across its whole width. It includes its start and not its end.
pub data Stretch {
  roll: RollId,
  // Micrometers from the start of the source roll.
  start: Int,
  end: Int,
  // Micrometers from the start of the run, which locate it on the coated web. It's negative for a
  // roll that was spliced on after the line had backed up past there.
  run_start: Int,
  // One for each lane, in order.
  segments: List<Segment>,
  // The number of the recipe that it was graded by.
  recipe: u64,
}

// Begins a run on recipe 0, which has the setup's limits in every lane. It covers the foil that
// passes the splicing point from now on, and not the foil that's already in the line.
export fn Aligner.new(setup: Setup, start: Start) -> Aligner {
  claim result.is_new(setup, start)
  claim result.schedule.start.recipe.is_plain(setup.recipe, setup.lanes)

  Aligner.on_recipe(setup, start, setup.recipe.in_every_lane(setup.lanes))
}

// Begins a run as `new` does, but on `recipe`.
export fn Aligner.on_recipe(setup: Setup, start: Start, recipe: NumberedRecipe) -> Aligner {
  require recipe.is_valid_for(setup.lanes)
  claim result.is_new(setup, start) and result.schedule.start.recipe == recipe

  Aligner {
    setup,
    roller: Roller.new(setup.encoder, start.time, start.count),
    settled_time: start.time,
    lanes: List.filled_by(setup.lanes, _ => Lane.new(setup, start.time)),
    splicer: Splicer.new(setup.splice_margin, setup.bare_at, start.time),
    rolls: Rolls.new(setup.segment_length, Report {
      time: start.time,
      roll: start.roll,
      used: start.used,
    }),
    first_named: Map.of_pairs([(start.roll, Int(start.time))]),
    schedule: Schedule.new(setup.run_in, Change { time: start.time, recipe }),
    start: proof_only(start),
  }
}

// Takes the value of the roller's 32-bit counter at `time`, in microseconds. Push these in order
// and at a steady rate, even while the line is stopped.
export fn Aligner.push_count(edit self, time: Int, count: u32) fails Problem {
  claim if @is_finished {
    (fails :finished) and identical(self, old self)
  } else {
    match (old @roller).refusal(time, count) {
      some(problem) => (fails problem) and is_refusal(old @roller, time, count, problem, @roller)
      none => succeeds
    }
  }

  claim if succeeds {
    any move: Move {
      is_advance(old @roller, time, count, move, @roller)
        and @moves() == (old self).moves() + [move]
    }
  } else {
    @moves() == (old self).moves()
  }

  // **The same stretch.** The counter never wraps unseen, however long the counts were down.
  claim if succeeds { is_only_way(old @roller, @roller) }

  // Nor does the line ever go back by over a meter while they're down, as a reset would look.
  claim if time - old @roller.time > @setup.encoder.max_count_gap {
    @roller.position >= old @roller.position - 1_000_000
  }

  // A push that trails the counts by no more than `max_delay` is never late, and nothing is held
  // back for longer than that.
  claim @settled_time == old @settled_time or succeeds and @settled_time <= time - @setup.max_delay
  claim if succeeds {
    every move in @unsettled.items() { move.to_time > time - @setup.max_delay }
  }

  // **Memory doesn't grow** with the counts, even in a stop.
  claim if succeeds {
    every move in @trail.kept() { move.to_time > time - 600_000_000 }
  }

  // **A stopped line adds no length.**
  claim if fails or count == old @roller.count {
    @roller.position == old @roller.position and @roller.farthest == old @roller.farthest
  }

  if @is_finished { fail :finished }
  @unsettled.push_back(@roller.advance(time, count))
  if @roller.farthest - @roller.position >= @setup.dry_at - @setup.splice_margin {
    @wound_back_at = time
  }

  @settle(time - @setup.max_delay)
  @trail.forget(time - ten_minutes)
}

// Takes what a gauge weighed at `time`, in milligrams per square meter. Lanes count from 0.
// Readings may come in any order, before or after the counts around them.
//
// `gauge` is the number of a `Gauge`. As a `Gauge` itself, a bad one would stop the call, and lose
// the run.
export fn Aligner.push_reading(edit self, time: Int, gauge: Int, lane: Int, weight: Int)
    fails Problem {
  claim if not 0 <= gauge <= 2 {
    fails :unknown_gauge
  } else if @is_finished {
    fails :finished
  } else if not 0 <= lane < @setup.lanes {
    fails :unknown_lane
  } else if not 0 <= weight <= 1_000_000_000 {
    fails :impossible_weight
  } else if time < @settled_time {
    fails :late_reading
  } else if time > @roller.time + @setup.max_delay + @setup.encoder.max_count_gap {
    fails :early_reading
  } else {
    succeeds
  }

  claim if fails { identical(self, old self) }
  claim if succeeds {
    any named: Gauge {
      Int(named) == gauge
        and @pushes
          == old @pushes + [Push { gauge: named, lane, reading: Reading { time, weight } }]
    }
  }

  checked_gauge = Gauge.all.get(gauge) else fail :unknown_gauge
  if @is_finished { fail :finished }
  if not 0 <= lane < @lanes.size { fail :unknown_lane }
  checked_weight = Weight.of(weight) else fail :impossible_weight
  if time < @settled_time { fail :late_reading }

  // Without this, readings would pile up for as long as the counts were down.
  if @is_early(time) { fail :early_reading }
  reading = Reading { time, weight: checked_weight }
  @lanes[lane].hold(checked_gauge, reading)
  @pushes = proof_only(@pushes + [Push { gauge: checked_gauge, lane, reading }])
}

// Says that `roll` was joined on at the splicing point at `time`. For a joint within a roll, give
// the same roll again.
export fn Aligner.push_splice(edit self, time: Int, roll: RollId) fails Problem {
  claim if @is_finished {
    (fails :finished) and identical(self, old self)
  } else if (old self).is_too_late(time) {
    (fails :late_splice)
      and @late_reports == old @late_reports + [Report { time, roll }]
      and @reports == old @reports
  } else {
    is_early = time > @roller.time + @setup.max_delay + @setup.encoder.max_count_gap
    (if is_early { fails :early_splice } else { succeeds })
      and @reports == old @reports + [Report { time, roll }]
      and @late_reports == old @late_reports
  }

  @push_splice_used(time, roll, none)
}

// Does as `push_splice` does, and may also say how many micrometers of `roll` had been used. The
// roll's positions begin there, unless it already has foil in this run. `repeated_roll` warns of
// that.
export fn Aligner.push_splice_used(edit self, time: Int, roll: RollId, used: Int?) fails Problem {
  spec is_bad = used is some(length) and not 0 <= length <= 1_000_000_000_000_000
  spec pushed = Report { time, roll, used: if is_bad { none } else { used } }

  claim if @is_finished {
    (fails :finished) and identical(self, old self)
  } else if (old self).is_too_late(time) {
    (fails :late_splice)
      and @late_reports == old @late_reports + [pushed]
      and @reports == old @reports
  } else {
    is_early = time > @roller.time + @setup.max_delay + @setup.encoder.max_count_gap
    has_right_answer = if is_early {
      fails :early_splice
    } else if is_bad {
      fails :bad_used
    } else if used is not none and (old self).was_named_before(roll, time) {
      fails :repeated_roll
    } else {
      succeeds
    }

    has_right_answer and @reports == old @reports + [pushed] and @late_reports == old @late_reports
  }

  // A length is never taken in silence for a roll that's rejoined after its foil was handed out.
  claim if used is not none and @rolls.has_piece_of(roll) and time > @rolls.current.time { fails }

  claim if not @is_finished and time >= @settled_time { @splicer.waiting.has(pushed) }

  // A late one that goes where it was made would have changed none of the stretches so far.
  claim if @reports != old @reports and time < @settled_time and not @rolls.is_uncut() {
    @is_clear_of(time, @rolls.origin, @rolls.cut_to)
  }

  // One that's too late marks all the foil that had passed the splicing point by the settled time.
  claim if fails :late_splice {
    any splice: Splice {
      @rolls.splices == old @rolls.splices + [splice]
        and is_placed_late(splice, @farthest, @setup.splice_margin)
    }
  }

  // Nothing else refuses a splice, since that would let its joint through as good foil.
  if @is_finished { fail :finished }

  report = Report { time, roll, used: checked_length(used) }
  timing = @timing_of_splice(report)
  match timing {
    :in_time => @splicer.hold(report)
    :late(splice) => @rolls.add(splice)
    :too_late => @splicer.place_late(report, @farthest, edit @rolls)
  }

  @first_named[roll] = min(@first_named.get(roll) else time, time)
  if timing is :too_late {
    @late_reports = proof_only(@late_reports + [report])
  } else {
    @reports = proof_only(@reports + [report])
  }

  // The splice has counted, so these only warn. An early one may just mean that counts are down.
  if timing is :too_late { fail :late_splice }
  if @is_early(time) { fail :early_splice }
  if used is not none and report.used is none { fail :bad_used }
  if used is not none and @is_repeated(roll, time) { fail :repeated_roll }
}

// Says that the coater went over to `recipe` at `time`.
export fn Aligner.push_change(edit self, time: Int, recipe: NumberedRecipe) fails Problem {
  claim if @is_finished {
    fails :finished
  } else if @setup.coater_at is none {
    fails :no_coater
  } else if not recipe.is_sound(@setup.lanes) {
    fails :bad_recipe
  } else if time > @roller.time + @setup.max_delay + @setup.encoder.max_count_gap {
    fails :early_change
  } else if (old self).is_too_late_to_change(time) {
    (fails :late_change)
      and @late_changes == old @late_changes + [Change { time, recipe }]
      and @changes == old @changes
  } else {
    succeeds
      and @changes == old @changes + [Change { time, recipe }]
      and @late_changes == old @late_changes
  }

  claim if fails and not (fails :late_change) { identical(self, old self) }

  // One that's too late goes after all the foil that had passed the coater by the settled time.
  claim if fails :late_change {
    @setup.coater_at is some(coater_at) and any placement: Placement {
      @schedule.placements == old @schedule.placements + [placement]
        and begins_late(placement, @farthest - coater_at)
    }
  }

  // These refuse the change.
  if @is_finished { fail :finished }
  coater_at = @setup.coater_at else fail :no_coater
  if not recipe.is_valid_for(@setup.lanes) { fail :bad_recipe }
  if @is_early(time) { fail :early_change }

  change = Change { time, recipe }
  timing = @timing_of_change(change, coater_at)
  match timing {
    :in_time => @coater.hold(change)
    :late(placement) => @schedule.add(placement)
    :too_late => place_late_change(change, @farthest, coater_at, edit @schedule)
  }

  if timing is :too_late {
    @late_changes = proof_only(@late_changes + [change])
  } else {
    @changes = proof_only(@changes + [change])
  }

  // This only warns. To refuse the change would grade the new product by the old recipe.
  if timing is :too_late { fail :late_change }
}

// Ends the run at the last count. `next_stretch` then gives the rest of the foil, up to the
// splicing point, without the weights from gauges that it never reached.
export fn Aligner.finish(edit self) {
  claim @is_finished and @settled_time == @roller.time

  @settle(@roller.time)
  @splicer.place_rest(@roller.position, edit @rolls)
  if @setup.coater_at is some(coater_at) {
    @coater.place_rest(@roller.time, @farthest, coater_at, edit @schedule)
  }

  @is_finished = true
}

// Returns the next stretch of foil, or none if that isn't ready yet. Call this until it gives none
// after each count, and after `finish`.
export fn Aligner.next_stretch(edit self) -> Stretch? {
  // claims/stretches.stet spells out each of these rules.
  claim if result is some(stretch) { @is_graded_piece(stretch, old self) }
  claim if result is some(stretch) { @leaves_no_gap(stretch, old self) }
  claim if result is some(stretch) { @has_own_readings(stretch, old self) }
  claim if result is some(stretch) { @has_right_roll(stretch) }
  claim if result is some(stretch) { @has_right_recipe(stretch) }
  claim if result is some(stretch) { is_good_only_if_seen(stretch, old self) }
  claim if result is some(stretch) { @is_good_only_if_unspliced(stretch) }
  claim if result is some(stretch) { @is_good_only_by_its_recipe(stretch) }

  // A stretch comes when it's due, and no sooner.
  claim if result is none { @has_nothing_due() and identical(self, old self) }
  claim if result is not none { @has_given_only_what_is_due() }

  ready_to = try @ready_to()
  piece = if @schedule.next_after(@rolls.cut_to) is some(change_at) and change_at <= ready_to {
    try @rolls.cut(change_at, is_end: true)
  } else {
    try @rolls.cut(ready_to, is_end: @is_finished)
  }

  proof roll_was_named_by_a_push(old self, @rolls.current, piece.span.start)
  proof if not piece.has_splice { unmarked_foil_is_clear(old self, piece.span) }
  proof if piece.loss is not :everything { fresh_foil_was_not_cut_off(old self, piece.span) }
  proof ready_foil_has_its_samples(old self, piece.span)
  is_changeover = @schedule.enter(piece.span)
  proof if not is_changeover {
    settled_foil_has_its_recipe(old self, @schedule.current, piece.span)
  }

  recipe = @schedule.current.recipe
  segments = segment_each(edit @lanes, piece, recipe, is_changeover, @setup, @pushes, @settled)
  Stretch {
    roll: piece.roll,
    start: piece.start,
    end: piece.end,
    run_start: piece.span.start,
    segments,
    recipe: recipe.number,
  }
}

// Returns a gauge's name, such as "wet". This also puts the gauges' numbers in the C header.
export fn gauge_name(gauge: Gauge) -> Str { gauge.name }

// Returns a grade's name, such as "missing_gauge".
export fn grade_name(grade: Grade) -> Str { grade.name }

// Returns a problem's name, such as "late_reading".
export fn problem_name(problem: Problem) -> Str { problem.name }
