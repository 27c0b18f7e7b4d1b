// What an aligner keeps, and what's true of it between any two calls.
//
// Counts and readings come from different instruments, so they arrive out of step. Each move of
// the line is held back for `max_delay`, and then *settled*: its readings, splices and changes of
// recipe are placed on the foil. A stretch is ready once the settled moves have taken all of it
// past the last gauge. It waits longer if the line has been wound back so far that a splice could
// still be made in it.
//
// Settled moves are remembered for a while, since operators key in a splice or a change after
// they've made it.

part of coatline

// One run of the line.
pub type Aligner {
  setup: Setup,
  roller: Roller,
  // The moves from `settled_time` to the last count, oldest first.
  unsettled: Deque<Move> = Deque(),
  settled_time: Time,
  // The settled moves of the last ten minutes.
  trail: Trail = Trail.new(),
  // The farthest that the settled moves have taken the line.
  farthest: Position where it >= 0 = 0,
  // The time of the last count that found foil from beyond the last gauge back in reach of a
  // splice.
  wound_back_at: Time? = none,
  lanes: List<Lane>,
  splicer: Splicer,
  rolls: Rolls,
  // The earliest time with which the run's start or a splice has named each roll.
  first_named: Map<RollId, Int>,
  coater: Coater = Coater.new(),
  schedule: Schedule,
  is_finished: Bool = false,
  // The rest is the run's history, which only claims use. A build leaves it out.
  start: ProofOnly<Start>,
  settled: ProofOnly<List<Move>> = proof_only([]),
  pushes: ProofOnly<List<Push>> = proof_only([]),
  // The splices that go where they were made, and those that were too late for that.
  reports: ProofOnly<List<Report>> = proof_only([]),
  late_reports: ProofOnly<List<Report>> = proof_only([]),
  // The same for changes.
  changes: ProofOnly<List<Change>> = proof_only([]),
  late_changes: ProofOnly<List<Change>> = proof_only([]),
}
  // Its parts all have the run's setup, and have all got to the same point.
  claim @lanes.size == @setup.lanes and @roller.encoder == @setup.encoder
  claim every lane in @lanes {
    lane.has_gauges_of(@setup) and lane.is_placed_until(@settled_time)
  }
  claim every lane in @lanes { lane.has_samples_from(@rolls.floor()) }
  claim @splicer.margin == @setup.splice_margin and @splicer.placed_until == @settled_time
  claim @splicer.bare_at == @setup.bare_at and @splicer.cut_off_limit <= @farthest + 1
  claim every move in @settled {
    cut_off_limit_in(move, @setup.bare_at) <= @splicer.cut_off_limit
  }
  claim @rolls.start == Report { time: @start.time, roll: @start.roll, used: @start.used }
  claim @rolls.piece_length == @setup.segment_length
  claim @schedule.run_in == @setup.run_in
  claim if @setup.coater_at is none { @coater.waiting == [] }
  claim @schedule.start.time == @start.time and @schedule.start.recipe.lanes.size == @setup.lanes
  claim @schedule.entered_at <= @rolls.floor()
  // The moves account for all the time from the start to the last count.
  claim is_path(@settled, Point { time: @start.time, farthest: 0 }, @settled_point())
  claim is_path(@unsettled.items(), @settled_point(), @last_point())
  claim if @is_finished { @unsettled.size == 0 }
  claim @trail.moves == @settled and @trail.forgotten_to <= max(@roller.time - ten_minutes, 0)
  // Each count that found the line wound back that far was noticed, and no other.
  claim every move in @unsettled.items() {
    @is_noticed(move.from_time, move.from, move.farthest)
      and @is_noticed(move.to_time, move.to, move.reach())
  }
  claim @is_noticed(@roller.time, @roller.position, @roller.farthest)
  claim if @wound_back_at is some(time) {
    any move in @moves() {
      move.to_time == time and is_far_back(move.to, move.reach(), @setup)
    }
  }
  // **The same stretch.** Each reading goes to its own lane and gauge, and all follow the same
  // moves.
  claim every i, lane in @lanes { has_pushes(lane, i, @pushes) and lane.has_moves(@settled) }
  // **A splice is never lost,** or made up. Each that was pushed is waiting, or is on the foil.
  claim every report in @reports { @splicer.waiting.has(report) or @rolls.has(report, false) }
  claim every report in @late_reports { @rolls.has(report, true) }
  claim every report in @splicer.waiting { @reports.has(report) and not @is_finished }
  claim every splice in @rolls.splices { @is_as_pushed(splice) }
  claim every roll: RollId, time: Int {
    @was_named_before(roll, time) == (@first_named.get(roll) is some(first) and first < time)
  }
  // **A splice is never forgotten** once it's been placed.
  claim every method { (old @rolls.splices).is_prefix_of(@rolls.splices) }
  // **A change is never lost,** or made up. One that's waiting may have given way to a later push
  // with the same time.
  claim every change in @changes {
    (any other in @coater.waiting { other.time == change.time })
      or any placement in @schedule.placements {
        placement.change.time == min(change.time, @settled_time) and @is_where_made(placement)
      }
  }
  claim every change in @late_changes {
    any placement in @schedule.placements {
      placement.change == change and @is_beyond_where_made(placement)
    }
  }
  claim every change in @coater.waiting {
    @changes.has(change)
      and change.time >= @settled_time
      and not @is_finished
      and @schedule.has_lanes_of(change)
  }
  claim every placement in @schedule.placements { @is_pushed_change(placement) }
  claim every method {
    (old @schedule.placements).is_prefix_of(@schedule.placements)
  }
  // **No gaps or overlaps.** Foil is only ever accounted for by handing it out.
  claim every method except [next_stretch] {
    @rolls.is_uncut() == (old @rolls).is_uncut()
      and (@rolls.is_uncut() or @rolls.cut_to == old @rolls.cut_to)
      and every roll: RollId {
        @rolls.used_of(roll) == (old @rolls).used_of(roll)
          and @rolls.has_piece_of(roll) == (old @rolls).has_piece_of(roll)
      }
  }
  // **A stopped line adds no length,** since nothing but a count can move it.
  claim every method except [push_count] { identical(@roller, old @roller) }
  // The history is true. Only the call that it records can change each part of it.
  claim every method {
    @setup == old @setup and @start == old @start and @schedule.start == old @schedule.start
  }
  claim every method except [push_count] { @moves() == (old self).moves() }
  claim every method except [push_reading] { @pushes == old @pushes }
  claim every method except [push_splice, push_splice_used] {
    @reports == old @reports and @late_reports == old @late_reports
  }
  claim every method except [push_change] {
    @changes == old @changes and @late_changes == old @late_changes
  }
  claim every method except [finish] { @is_finished == old @is_finished }
  claim every method except [push_count, finish, settle, settle_first] {
    @settled_time == old @settled_time
  }
