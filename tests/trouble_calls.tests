// Makes up runs where things go wrong, as lists of calls.

import random
import ../core/lane { Gauge }
import ../core/recipe { Bounds, LaneLimits, Limits, Recipe }
import ../core/roller { Encoder }
import ../core/setup { Setup }
import ./model { Change, Count, Reading, Splice, random_recipe, with_random_coater }
import ./trouble_model { Call, ten_minutes }

// The line is short, so that a rollback often brings back foil that has been handed out.
pub fn random_setup(edit rng: random.Rng) -> Setup {
  setup = Setup {
    encoder: Encoder {
      circumference: 7,
      counts_per_turn: 3,
      max_speed: 25_000_000,
      max_count_gap: 20,
    },
    lanes: 1 + rng.below(3),
    bare_at: rng.below(5),
    wet_at: 5 + rng.below(10),
    dry_at: 15 + rng.below(40),
    segment_length: 4 + rng.below(25),
    splice_margin: rng.below(15),
    max_reading_gap: rng.below(40),
    max_delay: rng.below(30),
    recipe: Recipe { wet: Limits { low: 180, high: 220 }, dry: Limits { low: 80, high: 120 } },
  }

  with_random_coater(edit rng, setup)
}

fn random_reading(edit rng: random.Rng, setup: Setup, now: Int) -> Reading {
  kind = rng.below(3)
  var reading = Reading {
    time: now - rng.below(setup.max_delay + 8),
    gauge: Gauge.all[kind],
    lane: rng.below(setup.lanes),
    weight: [40, 240, 140][kind] + rng.below(50),
  }

  match rng.below(50) {
    0 => reading.lane = if rng.below(2) == 0 { -1 } else { setup.lanes }
    1 => reading.weight = [-1, 0, 1_000_000_000, 1_000_000_001][rng.below(4)]
    2 | 3 => reading.time = now + setup.max_delay + 15 + rng.below(10)
    else => {}
  }

  reading
}

// Half of them give a length, and some of those are at or beyond its limits.
fn random_splice(edit rng: random.Rng, time: Int) -> Call {
  odd = [Int.min_value(), -1, 0, 1_000_000_000_000_000, 1_000_000_000_000_001, Int.max_value()]
  used: Int? = match rng.below(6) {
    0 => odd[rng.below(6)]
    1 | 2 => rng.below(2000)
    else => none
  }

  :splice(Splice { time, roll: u64(rng.below(4)), used })
}

// Splices come in bursts, so that they often tie or overtake each other.
fn random_splices(edit rng: random.Rng, setup: Setup, now: Int) -> List<Call> {
  around = now + 10 - rng.below(2 * setup.max_delay + 30)
  List.filled_by(1 + rng.below(3), _ => random_splice(edit rng, around + rng.below(6)))
}

// So do changes, and a few have a bad recipe.
fn random_changes(edit rng: random.Rng, setup: Setup, around: Int) -> List<Call> {
  List.filled_by(1 + rng.below(3), _ => {
    var recipe = random_recipe(edit rng, setup.lanes)
    odd = [-1, 0, 200, 1_000_000_000, 1_000_000_001]
    bounds = Bounds { low: odd[rng.below(5)], high: odd[rng.below(5)] }
    match rng.below(20) {
      0 => recipe = random_recipe(edit rng, rng.below(5))
      1 => recipe.lanes[rng.below(setup.lanes)] = LaneLimits { wet: bounds, dry: bounds }
      else => {}
    }

    Call.change(Change { time: around + rng.below(6), recipe })
  })
}

pub fn random_calls(edit rng: random.Rng, setup: Setup) -> List<Call> {
  var calls = List<Call>(), now = 0, net = 0, speed = [3, 3, -2][rng.below(3)]
  ticks = 20 + rng.below(60)
  backs_up_from = if rng.below(3) == 0 { ticks - rng.below(10) } else { ticks }
  collects_one_in = [1, 3, 30][rng.below(3)]
  for tick in 0..ticks {
    if rng.below(8) == 0 { speed = [-8, -2, 0, 1, 2, 3, 4, 6][rng.below(8)] }
    now += if rng.below(40) == 0 { 20 + rng.below(2) } else { 1 + rng.below(6) }
    net += if tick >= backs_up_from { -8 } else { speed + rng.below(3) - 1 }

    // A count may be garbled, or stale, or come after the counter was reset or slipped.
    if rng.below(400) == 0 { net -= 1000 }
    if rng.below(400) == 0 { net += 150 }
    if rng.below(60) == 0 {
      calls.grow_by(2, :count(Count { time: now, net: net + 500 }))
    }

    calls.push(:count(match rng.below(25) {
      0 => Count { time: now, net: net + rng.below(200) - 100 }
      1 => Count { time: now - rng.below(12), net }
      else => Count { time: now, net }
    }))

    for _ in 0..rng.below(10 * setup.lanes) {
      calls.push(:reading(random_reading(edit rng, setup, now)))
    }

    if rng.below(20) == 0 { calls += random_splices(edit rng, setup, now) }
    if rng.below(40) == 0 {
      calls += random_splices(edit rng, setup, now + 50 - rng.below(150))
    }

    if rng.below(25) == 0 {
      calls += random_changes(edit rng, setup, now + 60 - rng.below(160))
    }

    // The line is wound back into foil that has been handed out, and is spliced there.
    if net > 40 and rng.below(30) == 0 {
      calls.grow_by(4, :next_stretch)
      calls.push(:count(Count { time: now + 10, net: net - 35 }))
      calls.push(random_splice(edit rng, now + 10))
      now += 20
    }

    // The line stands for ten minutes, with just enough counts to rule out a wrap.
    if rng.below(150) == 0 {
      for _ in 0..4 {
        now += ten_minutes / 4
        calls.push(:count(Count { time: now, net }))
      }

      for _ in 0..3 {
        time = now - ten_minutes + 1 - rng.below(3)
        calls.push(random_splice(edit rng, time))
        calls.push(:change(Change { time, recipe: random_recipe(edit rng, setup.lanes) }))
      }
    }

    // It stands for longer, and only then is the part-used roll that it's now on keyed in.
    if rng.below(200) == 0 {
      splice = Splice { time: now, roll: u64(10 + tick), used: rng.below(2000) }
      for _ in 0..5 {
        now += ten_minutes / 4
        calls.push(:count(Count { time: now, net }))
      }

      calls.push(:splice(splice))
    }

    if rng.below(collects_one_in) == 0 { calls.grow_by(2, :next_stretch) }
  }

  // The counts go down, and come back over a meter behind.
  if rng.below(4) == 0 {
    calls.push(:count(Count { time: now + 1_000_000, net: net - 430_000 - rng.below(1_000_000) }))
    calls.push(:count(Count { time: now + 1_000_001, net }))
  }

  if rng.below(2) == 0 {
    calls.push(:splice(Splice { time: now + rng.below(3), roll: 9 }))
  }

  if rng.below(2) == 0 { calls += random_changes(edit rng, setup, now - 1) }
  calls += [:finish, :next_stretch, :count(Count { time: now + 1, net })]
  calls.push(:reading(random_reading(edit rng, setup, now)))
  calls += random_splices(edit rng, setup, now)
  calls += random_changes(edit rng, setup, now)
  calls.push(:finish)

  // This is more than the longest run can have left.
  calls.grow_by(400, :next_stretch)
  calls
}

// The line stands and trembles at a few places, and comes back to some. Every count has splices.
pub fn random_stops(edit rng: random.Rng, setup: Setup) -> List<Call> {
  var calls = List<Call>(), now = 0, net = 0
  for _ in 0..40 {
    now += if rng.below(10) == 0 { 21 } else { 2 + rng.below(5) }
    if rng.below(3) == 0 { net += [-8, 8, 8][rng.below(3)] }
    calls.push(:count(Count { time: now, net: net + rng.below(2) }))
    for _ in 0..10 { calls.push(:reading(random_reading(edit rng, setup, now))) }
    calls += random_splices(edit rng, setup, now)
    calls.grow_by(2, :next_stretch)
  }

  calls += [:count(Count { time: now + 10, net: net + 40 }), :finish]
  calls.grow_by(400, :next_stretch)
  calls
}
