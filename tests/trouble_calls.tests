// Makes up runs where things go wrong, as lists of calls.

import random
import ../core/lane { Gauge }
import ../core/recipe { Bounds, LaneLimits, Limits, Recipe }
import ../core/roller { Encoder }
import ../core/setup { Setup }
import ./model { Change, Count, Reading, Splice, random_recipe, with_random_coater }
import ./trouble_model { Call, meter, second, ten_minutes }

// The runs are tiny. A tick takes a few microseconds, and moves the line by a few counts.
const encoder = Encoder {
  circumference: 7,
  counts_per_turn: 3,
  max_speed: 25 * meter,
  max_count_gap: 20,
}

const counts_per_meter = meter * encoder.counts_per_turn / encoder.circumference

// The most counts that the line can make in the longest time that isn't a gap.
const max_step = encoder.max_speed * encoder.max_count_gap / second * counts_per_meter / meter

// Jumps, in counts. A slip is believed if the next count is slow to come, and the others never are
// outside a gap.
const slip = 150
const wild_jump = 500
const reset = 1000

expect slip < max_step < wild_jump < reset

// The last gauge is from `shortest_line` up to `longest_line` along. That's so near that a rollback
// often brings back foil that has been handed out.
const shortest_line = 15
const longest_line = 55

// In counts. It takes the foil from beyond any line's last gauge back to the splicing point.
const long_rollback = 35

expect long_rollback * meter / counts_per_meter > longest_line

// No run has this many stretches left at its end. `compare_with_model` checks that.
const max_stretches = 400

pub fn random_setup(edit rng: random.Rng) -> Setup {
  setup = Setup {
    encoder,
    lanes: 1 + rng.below(3),
    bare_at: rng.below(5),
    wet_at: 5 + rng.below(shortest_line - 5),
    dry_at: shortest_line + rng.below(longest_line - shortest_line),
    segment_length: 4 + rng.below(25),
    splice_margin: rng.below(15),
    max_reading_gap: rng.below(40),
    max_delay: rng.below(30),
    recipe: Recipe { wet: Limits { low: 180, high: 220 }, dry: Limits { low: 80, high: 120 } },
  }

  with_random_coater(edit rng, setup)
}

fn random_reading(edit rng: random.Rng, setup: Setup, now: Int) -> Reading {
  kind = rng.below(3)
  var reading = Reading {
    time: now - rng.below(setup.max_delay + 8),
    gauge: Gauge.all[kind],
    lane: rng.below(setup.lanes),
    weight: [40, 240, 140][kind] + rng.below(50),
  }

  // A few have a lane, a weight or a time that's around its limits.
  match rng.below(50) {
    0 => reading.lane = if rng.below(2) == 0 { -1 } else { setup.lanes }
    1 => reading.weight = [-1, 0, 1_000_000_000, 1_000_000_001][rng.below(4)]
    2 | 3 => reading.time = now + setup.max_delay + encoder.max_count_gap - 5 + rng.below(10)
    else => {}
  }

  reading
}

// Half of them give a length, and some of those are at or beyond its limits.
fn random_splice(edit rng: random.Rng, time: Int) -> Call {
  odd = [Int.min_value(), -1, 0, 1_000_000_000_000_000, 1_000_000_000_000_001, Int.max_value()]
  used: Int? = match rng.below(6) {
    0 => odd[rng.below(6)]
    1 | 2 => rng.below(2000)
    else => none
  }

  :splice(Splice { time, roll: u64(rng.below(4)), used })
}

// Splices come in bursts, so that they often tie or overtake each other.
fn random_splices(edit rng: random.Rng, setup: Setup, now: Int) -> List<Call> {
  around = now + 10 - rng.below(2 * setup.max_delay + 30)
  List.filled_by(1 + rng.below(3), _ => random_splice(edit rng, around + rng.below(6)))
}

// So do changes, and a few have a bad recipe.
fn random_changes(edit rng: random.Rng, setup: Setup, around: Int) -> List<Call> {
  List.filled_by(1 + rng.below(3), _ => {
    var recipe = random_recipe(edit rng, setup.lanes)
    odd = [-1, 0, 200, 1_000_000_000, 1_000_000_001]
    bounds = Bounds { low: odd[rng.below(5)], high: odd[rng.below(5)] }
    match rng.below(20) {
      0 => recipe = random_recipe(edit rng, rng.below(5))
      1 => recipe.lanes[rng.below(setup.lanes)] = LaneLimits { wet: bounds, dry: bounds }
      else => {}
    }

    Call.change(Change { time: around + rng.below(6), recipe })
  })
}

fn one_in(edit rng: random.Rng, odds: Int) -> Bool { rng.below(odds) == 0 }

// The calls so far, and the time and the net count that the line has got to.
type Script { setup: Setup, calls: List<Call> = [], now: Int = 0, net: Int = 0 }

pub fn random_calls(edit rng: random.Rng, setup: Setup) -> List<Call> {
  var script = Script { setup }, speed = [3, 3, -2][rng.below(3)]
  ticks = 20 + rng.below(60)
  backs_up_from = if one_in(edit rng, 3) { ticks - rng.below(10) } else { ticks }
  collects_one_in = [1, 3, 30][rng.below(3)]
  for tick in 0..ticks {
    if one_in(edit rng, 8) { speed = [-8, -2, 0, 1, 2, 3, 4, 6][rng.below(8)] }
    script.now += random_tick(edit rng)
    script.net += if tick >= backs_up_from { -8 } else { speed + rng.below(3) - 1 }
    script.add_unreliable_count(edit rng)
    script.add_readings(edit rng, rng.below(10 * setup.lanes))
    script.add_splices_and_changes(edit rng)
    if script.net > long_rollback + 5 and one_in(edit rng, 30) { script.splice_far_back(edit rng) }
    if one_in(edit rng, 150) { script.key_in_after_ten_minutes(edit rng) }
    if one_in(edit rng, 200) { script.key_in_too_late(edit rng, new_roll: u64(10 + tick)) }
    if one_in(edit rng, collects_one_in) { script.collect(2) }
  }

  if one_in(edit rng, 4) { script.reset_in_outage(edit rng) }
  script.finish_among_pushes(edit rng)
  script.collect(max_stretches)
  script.calls
}

// The line stands and trembles at a few places, and comes back to some. Every count has splices.
pub fn random_stops(edit rng: random.Rng, setup: Setup) -> List<Call> {
  var script = Script { setup }
  for _ in 0..40 {
    script.now += if one_in(edit rng, 10) { encoder.max_count_gap + 1 } else { 2 + rng.below(5) }
    if one_in(edit rng, 3) { script.net += [-8, 8, 8][rng.below(3)] }
    script.add_count(script.now, script.net + rng.below(2))
    script.add_readings(edit rng, 10)
    script.calls += random_splices(edit rng, setup, script.now)
    script.collect(2)
  }

  script.add_count(script.now + 10, script.net + 40)
  script.calls.push(:finish)
  script.collect(max_stretches)
  script.calls
}

// A few ticks are just short of a gap in the counts, or just long enough for one.
fn random_tick(edit rng: random.Rng) -> Int {
  if one_in(edit rng, 40) { encoder.max_count_gap + rng.below(2) } else { 1 + rng.below(6) }
}

fn Script.add_count(edit self, time: Int, net: Int) { @calls.push(:count(Count { time, net })) }

fn Script.collect(edit self, times: Int) { @calls.grow_by(times, :next_stretch) }

fn Script.add_readings(edit self, edit rng: random.Rng, how_many: Int) {
  for _ in 0..how_many {
    @calls.push(:reading(random_reading(edit rng, @setup, @now)))
  }
}

// A count may be garbled, or stale, or come after the counter was reset, slipped or went wild.
fn Script.add_unreliable_count(edit self, edit rng: random.Rng) {
  if one_in(edit rng, 400) { @net -= reset }
  if one_in(edit rng, 400) { @net += slip }
  if one_in(edit rng, 60) {
    for _ in 0..2 { @add_count(@now, @net + wild_jump) }
  }

  match rng.below(25) {
    0 => @add_count(@now, @net + rng.below(200) - 100)
    1 => @add_count(@now - rng.below(12), @net)
    else => @add_count(@now, @net)
  }
}

// Most ticks have none. Some are stamped far enough from the count to be early or late.
fn Script.add_splices_and_changes(edit self, edit rng: random.Rng) {
  if one_in(edit rng, 20) { @calls += random_splices(edit rng, @setup, @now) }
  if one_in(edit rng, 40) {
    @calls += random_splices(edit rng, @setup, @now + 50 - rng.below(150))
  }

  if one_in(edit rng, 25) {
    @calls += random_changes(edit rng, @setup, @now + 60 - rng.below(160))
  }
}

// The line is wound back into foil that has been handed out, is spliced there, and comes forward
// again. Each way takes half of `max_count_gap`, which is slow enough for `max_speed`.
fn Script.splice_far_back(edit self, edit rng: random.Rng) {
  spliced_at = @now + encoder.max_count_gap / 2
  @collect(4)
  @add_count(spliced_at, @net - long_rollback)
  @calls.push(random_splice(edit rng, spliced_at))
  @now += encoder.max_count_gap
}

// At `max_speed` the counter could wrap in under ten minutes, so a stop needs these counts.
const time_between_idle_counts = ten_minutes / 4

fn Script.stand_for(edit self, duration: Int) {
  for _ in 0..duration / time_between_idle_counts {
    @now += time_between_idle_counts
    @add_count(@now, @net)
  }
}

// The line stands, and then gets splices and changes that are ten minutes old, give or take.
fn Script.key_in_after_ten_minutes(edit self, edit rng: random.Rng) {
  @stand_for(ten_minutes)
  for _ in 0..3 {
    time = @now - ten_minutes + 1 - rng.below(3)
    @calls.push(random_splice(edit rng, time))
    @calls.push(:change(Change { time, recipe: random_recipe(edit rng, @setup.lanes) }))
  }
}

// It stands for longer, and only then is the part-used roll that it's now on keyed in.
fn Script.key_in_too_late(edit self, edit rng: random.Rng, new_roll: u64) {
  splice = Splice { time: @now, roll: new_roll, used: rng.below(2000) }
  @stand_for(ten_minutes + time_between_idle_counts)
  @calls.push(:splice(splice))
}

// The counts go down for a second, and come back over a meter behind, but within `max_speed`.
fn Script.reset_in_outage(edit self, edit rng: random.Rng) {
  // It's rounded up, since the last count that was accepted may be a little off `net`.
  back = counts_per_meter.round_up(10_000) + rng.below(1_000_000)
  @add_count(@now + second, @net - back)
  @add_count(@now + second + 1, @net)
}

// Splices and changes may still be waiting at `finish`, and each kind of call comes after it too.
fn Script.finish_among_pushes(edit self, edit rng: random.Rng) {
  if one_in(edit rng, 2) {
    @calls.push(:splice(Splice { time: @now + rng.below(3), roll: 9 }))
  }

  if one_in(edit rng, 2) { @calls += random_changes(edit rng, @setup, @now - 1) }
  @calls += [:finish, :next_stretch]
  @add_count(@now + 1, @net)
  @add_readings(edit rng, 1)
  @calls += random_splices(edit rng, @setup, @now)
  @calls += random_changes(edit rng, @setup, @now)
  @calls.push(:finish)
}
