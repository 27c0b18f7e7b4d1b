// Follows the measuring roller, and says where the foil was at any time between two counts.

must not panic

import ./problem { Problem }
import ./units { Position, Time, max_position }

// How far the line may go back in a gap in the counts. Any more is taken as a reset of the counter.
const max_unseen_rollback = 1_000_000

// The measuring roller and its encoder.
pub data Encoder {
  // Micrometers of foil for each turn of the roller.
  circumference: Int where 1 <= it <= 10_000_000,
  counts_per_turn: Int where 1 <= it <= 1_000_000_000,
  // Micrometers a second. A count that implies more is refused, so leave plenty of room. But
  // one is also refused if, at this speed, the counter could have wrapped unseen since the last.
  max_speed: Int where 1 <= it <= 1_000_000_000,
  // Microseconds. The speed is taken as steady between two counts that are at most this far apart.
  // Between two that are further apart it's unknown, and readings from that time aren't used.
  max_count_gap: Int where 1 <= it <= 3_600_000_000,
}

// What the line did between two counts.
pub data Move {
  from_time: Time,
  to_time: Time,
  from: Position,
  to: Position,
  // The farthest that the line had got before this move. It's beyond `from` after a rollback.
  farthest: Position,
  // Whether the counts are too far apart to say where the foil was between them.
  is_blind: Bool,
} where from_time < to_time, from <= farthest

pub spec fn Move.has(self, time: Int) -> Bool { @from_time <= time < @to_time }

// The farthest that the line had got by the end of this move.
pub spec fn Move.reach(self) -> Int { max(@farthest, @to) }

// Returns the line's position at `time`, if its speed was steady.
pub fn Move.position_at(self, time: Time) -> Position {
  require @from_time <= time <= @to_time
  claim min(@from, @to) <= result <= max(@from, @to)

  // It has covered the same share of the distance as of the time, to within a micrometer.
  spec duration = @to_time - @from_time

  claim ((result - @from) * duration - (@to - @from) * (time - @from_time)).abs() < duration

  distance = (@to - @from).abs()
  covered = distance.mul_div(time - @from_time, @to_time - @from_time, :floor) else never
  if @to >= @from { @from + covered } else { @from - covered }
}

// Returns the line's position for a reading that was taken at `time`, or none if the reading
// shouldn't be used. A gauge only counts while the line is at its farthest, since a rollback could
// show coated foil to the bare gauge. Equal counts don't mean a stop, as the line may be crawling.
pub fn Move.reading_position(self, time: Time) -> Position? {
  require @from_time <= time <= @to_time
  claim if result is some(position) { position == @position_at(time) }
  claim (result is none) == (@is_blind or @position_at(time) < @farthest)

  if @is_blind { return none }
  position = @position_at(time)
  if position >= @farthest { position } else { none }
}

// A count that was refused.
data Stray { time: Time, count: u32 }

pub type Roller {
  pub readonly encoder: Encoder,
  // The time and the value of the last count that was accepted.
  pub readonly time: Time,
  pub readonly count: u32,
  // Counts forward less counts backward. The position is worked out from this total each time, so
  // neither rounding nor a roller that trembles at a stop adds any length.
  net_counts: Int = 0,
  pub readonly position: Position = 0,
  pub readonly farthest: Position = 0,
  // Whether a jump has been refused since the last count that was accepted.
  has_jumped: Bool = false,
  // The latest of those jumps, if there's been more than one. One alone may just have a bad time.
  stray: Stray? = none,
}
  claim @position <= @farthest and (@has_jumped or @stray is none)
  claim @position == @encoder.position_of(@net_counts)

pub spec fn Roller.is_at_start(self, time: Time, count: u32) -> Bool {
  @time == time and @count == count and @net_counts == 0 and @farthest == 0 and not @has_jumped
}

// Why a count has to be refused, or none if it has to be accepted.
pub spec fn Roller.refusal(self, time: Int, count: u32) -> Problem? {
  step = shortest_step(@count, count)
  position = @encoder.position_of(@net_counts + step)

  if time <= @time { return :out_of_order }
  if @has_jumped and time - @time > @encoder.max_count_gap { return :position_lost }
  if not @encoder.allows(step, time - @time) { return :impossible_jump }
  if @encoder.allows((1 << 32) - step.abs(), time - @time) { return :impossible_jump }
  if @stray is some(stray)
      and @encoder.allows(shortest_step(stray.count, count), (time - stray.time).abs()) {
    return :impossible_jump
  }

  if time - @time > @encoder.max_count_gap and @position - position > 1_000_000 {
    return :impossible_jump
  }

  if position.abs() > max_position { return :run_too_long }
  if not Int.min_value() <= @net_counts + step <= Int.max_value() { return :run_too_long }
  none
}

// Whether accepting `count` at `time` takes the roller from `before` to `after`, by `move`.
pub spec fn is_advance(before: Roller, time: Int, count: u32, move: Move, after: Roller) -> Bool {
  after.time == time
    and after.count == count
    and after.net_counts == before.net_counts + shortest_step(before.count, count)
    and not after.has_jumped
    and (move.from_time, move.to_time) == (before.time, time)
    and (move.from, move.to) == (before.position, after.position)
    and move.farthest == before.farthest
    and move.is_blind == (time - before.time > before.encoder.max_count_gap)
}

// Whether the roller can only have turned as far as it's been taken to. No other number of wraps
// would fit both its counter and the line's top speed.
pub spec fn is_only_way(before: Roller, after: Roller) -> Bool {
  every step: Int {
    if (before.count + step - after.count).floor_mod(1 << 32) == 0
        and before.encoder.allows(step, after.time - before.time) {
      step == after.net_counts - before.net_counts
    }
  }
}

// Whether `count` was refused at `time` for `problem`, and left nothing behind but a jump's record.
pub spec fn is_refusal(
  before: Roller,
  time: Int,
  count: u32,
  problem: Problem,
  after: Roller,
) -> Bool {
  has_right_stray = if before.has_jumped and problem is :impossible_jump {
    after.stray is some(stray) and (stray.time, stray.count) == (time, count)
  } else {
    after.stray == before.stray
  }

  has_right_stray
    and after.has_jumped == (before.has_jumped or problem is :impossible_jump)
    and (after.time, after.count, after.net_counts)
      == (before.time, before.count, before.net_counts)
}

// Whether the roller can turn by `step` counts in `elapsed` microseconds.
spec fn Encoder.allows(self, step: Int, elapsed: Int) -> Bool {
  opaque
  least_distance = (step.abs() - 1) * @circumference / @counts_per_turn
  least_distance * 1_000_000 <= @max_speed * elapsed
}

spec fn Encoder.position_of(self, net_counts: Int) -> Int {
  opaque
  (net_counts * @circumference).floor_div(@counts_per_turn)
}

spec fn shortest_step(earlier: Int, later: Int) -> Int {
  (later - earlier + (1 << 31)).floor_mod(1 << 32) - (1 << 31)
}

pub fn Roller.new(encoder: Encoder, time: Time, count: u32) -> Roller {
  Roller { encoder, time, count }
}

// Takes the next count, and returns the move that led to it.
pub fn Roller.advance(edit self, time: Int, count: u32) -> Move fails Problem {
  claim match (old self).refusal(time, count) {
    some(problem) => (fails problem) and is_refusal(old self, time, count, problem, self)
    none => succeeds and is_advance(old self, time, count, result, self)
  }

  claim @farthest == max(old @farthest, @position)

  // **The same stretch.** The counter never wraps unseen.
  claim if succeeds { is_only_way(old self, self) }

  // **A stopped line adds no length,** and nor does a count that's refused.
  claim if fails or count == old @count { @position == old @position }

  if time <= @time { fail :out_of_order }
  elapsed = time - @time
  is_blind = elapsed > @encoder.max_count_gap

  // Given long enough any jump looks possible, and accepting it would pair the bare readings of
  // one stretch with the coated readings of another.
  if @has_jumped and is_blind { fail :position_lost }

  step = counts_between(@count, count)
  is_reset = is_blind and @leads_far_back(step)
  if is_reset or not @encoder.is_sure(step, elapsed) or @follows_stray(time, count) {
    if @has_jumped { @stray = Stray { time, count } }
    @has_jumped = true
    fail :impossible_jump
  }

  net_counts = @net_counts.checked_add(step) else fail :run_too_long
  position = @encoder.position_after(net_counts) else fail :run_too_long
  move = Move {
    from_time: @time,
    to_time: time,
    from: @position,
    to: position,
    farthest: @farthest,
    is_blind,
  }

  (@time, @count, @net_counts, @position) = (time, count, net_counts, position)
  @farthest = max(@farthest, position)
  (@has_jumped, @stray) = (false, none)
  move
}

// It doesn't work out the new position, which may be out of range.
fn Roller.leads_far_back(self, step: i32) -> Bool {
  claim result == (@position - @encoder.position_of(@net_counts + step) > max_unseen_rollback)

  (i128(@net_counts) + i128(step)) * i128(@encoder.circumference)
    < i128(@position - max_unseen_rollback) * i128(@encoder.counts_per_turn)
}

// A counter that jumped has to jump back. If it just carries on from where it went, it's still
// wrong, even once the line has had time to get there.
fn Roller.follows_stray(self, time: Time, count: u32) -> Bool {
  stray = @stray else return false
  @encoder.is_possible(counts_between(stray.count, count), (time - stray.time).abs())
}

// The counter wraps at 32 bits, so this takes the shorter way around. Backward is negative.
fn counts_between(earlier: u32, later: u32) -> i32 {
  claim result == shortest_step(earlier, later)

  i32.wrap(later -% earlier)
}

fn Encoder.position_after(self, net_counts: Int) -> Position? {
  claim match result {
    some(position) => position == @position_of(net_counts)
    none => @position_of(net_counts).abs() > max_position
  }

  Position.of(try net_counts.mul_div(@circumference, @counts_per_turn, :floor))
}

// Whether the counter can have taken this step, and can't have gone the other way around instead.
fn Encoder.is_sure(self, step: i32, elapsed: Time) -> Bool {
  claim result == (@allows(step, elapsed) and not @allows((1 << 32) - Int(step).abs(), elapsed))
  claim if result {
    every other: Int {
      if @allows(other, elapsed) { other.abs() < (1 << 32) - Int(step).abs() }
    }
  }

  @is_possible(step, elapsed) and not @is_possible((1 << 32) - Int(step).abs(), elapsed)
}

// The first count is free, since the roller may have been just about to reach it.
fn Encoder.is_possible(self, step: Int, elapsed: Time) -> Bool {
  proved require step.abs() <= 1 << 32
  claim result == @allows(step, elapsed)

  distance = (step.abs() - 1) * @circumference / @counts_per_turn
  i128(distance) * 1_000_000 <= i128(@max_speed) * i128(elapsed)
}
