import random

// A count is a millimeter, and the line can't exceed a meter a second.
const millimeters = Encoder {
  circumference: 1_000_000,
  counts_per_turn: 1000,
  max_speed: 1_000_000,
  max_count_gap: 1_000_000,
}

const second = 1_000_000

test "a reading is placed between the counts on each side of it" {
  var roller = Roller.new(millimeters, 0, 500)
  slow = roller.advance(second, 600)
  fast = roller.advance(2 * second, 1400)
  expect slow.reading_position(second / 4) == 25_000
  expect fast.reading_position(second + second / 4) == 300_000
}

test "the counter wraps in both directions" {
  var roller = Roller.new(millimeters, 0, 4_294_967_290)
  expect roller.advance(second, 4).to == 10_000
  expect roller.advance(2 * second, 4_294_967_295).to == 5000
}

test "rounding doesn't build up" {
  var roller = Roller.new(Encoder { ..millimeters, counts_per_turn: 3000 }, 0, 0)
  for i in 1..=3000 { _ = roller.advance(i * second, u32(i)) }
  expect roller.position == 1_000_000
}

test "a roller that trembles at a stop adds no length, and only reads its farthest spot" {
  var roller = Roller.new(millimeters, 0, 0)
  _ = roller.advance(1, 1)
  for i in 2..=101 {
    move = roller.advance(i * 1000, u32(i % 2))
    expect move.reading_position(i * 1000 - 500) is none
  }

  expect roller.position == 1000
  expect roller.advance(second, 1).reading_position(second - 1) == 1000
}

test "after a rollback, readings count again once the foil is fresh" {
  var roller = Roller.new(millimeters, 0, 0)
  _ = roller.advance(second, 500)
  expect roller.advance(2 * second, 100).position_at(second + second / 4) == 400_000
  move = roller.advance(3 * second, 900)
  expect move.reading_position(2 * second + second / 4) is none
  expect move.reading_position(2 * second + second / 2) == 500_000
}

test "no reading is placed between counts that are too far apart" {
  var roller = Roller.new(millimeters, 0, 0)
  move = roller.advance(second + 1, 300)
  expect move.to == 300_000 and move.reading_position(5) is none
}

test "time has to go forward" {
  var roller = Roller.new(millimeters, 10, 0)
  expect roller.advance(each(Int.min_value(), -1, 9, 10), 0) fails :out_of_order
}

test "a wild count is skipped" {
  var roller = Roller.new(millimeters, 0, 5000)
  expect roller.advance(second / 10, each(0, 5102)) fails :impossible_jump
  expect roller.advance(second / 5, 5100).to == 100_000
  expect roller.advance(10 * second, 5200).to == 200_000
}

test "a counter that was reset is never trusted again" {
  var roller = Roller.new(millimeters, 0, 5000)
  expect roller.advance(second, 0) fails :impossible_jump
  expect roller.advance(each(2, 60) * second, 10) fails :position_lost
}

test "a count is refused once the counter could have got there the other way around" {
  // The other way is 2^32 - 1000 counts, of which the first is free.
  (step, enough) = (each(1000, -1000), ((1 << 32) - 1001) * 1000)
  var roller = Roller.new(millimeters, 0, 0)
  expect roller.advance(enough, u32.wrap(step)) fails :impossible_jump
  roller = Roller.new(millimeters, 0, 0)
  expect roller.advance(enough - 1, u32.wrap(step)).to == step * 1000
}

test "a run ends at a million kilometers" {
  var roller = Roller.new(Encoder { ..millimeters, counts_per_turn: 1 }, 0, 0)
  expect roller.advance(2_000_000_000 * second, 1_000_000_001) fails :run_too_long
  expect roller.advance(2_000_000_000 * second, 1_000_000_000).to == max_position
}

// A line that goes either way at up to half its top speed, and is counted 100 times a second.
type Line { rng: random.Rng, time: Int = 0, millimeters: Int = 0, speed: Int = 0 }

fn Line.tick(edit self) {
  if @rng.below(20) == 0 { @speed = @rng.below(11) - 5 }
  @time += second / 100
  @millimeters += @speed
}

// Small errors are as likely as large ones.
fn Line.error(edit self, at_least: Int) -> Int {
  size = at_least + @rng.below(1 << @rng.below(31))
  if @rng.below(2) == 0 { size } else { -size }
}

test "a counter that jumps for good is never believed, unless the jump is tiny" (seed: u64) {
  var line = Line { rng: random.new(seed) }, roller = Roller.new(millimeters, 0, 0), error = 0
  for tick in 0..200 {
    line.tick()
    if tick == 20 { error = line.error(at_least: 0) }
    _ = roller.advance(line.time, u32.wrap(line.millimeters + error)) catch _ { continue }

    // In the time of two counts the line may go 21 millimeters one way, and really went 10 the
    // other.
    expect (roller.position - line.millimeters * 1000).abs() <= 31_000
  }
}

test "a counter that comes back from a burst of wild counts is believed again" (seed: u64) {
  var line = Line { rng: random.new(seed) }, roller = Roller.new(millimeters, 0, 0)
  for _ in 0..10 {
    for _ in 0..line.rng.below(100) {
      line.tick()
      wild = u32.wrap(line.millimeters + line.error(at_least: 2000))
      expect roller.advance(line.time, wild) fails :impossible_jump
    }

    line.tick()
    expect roller.advance(line.time, u32.wrap(line.millimeters)).to == line.millimeters * 1000
  }
}

test "only an outage limits how far back a count may put the line" (seed: u64) {
  var rng = random.new(seed)
  encoder = Encoder {
    ..millimeters,
    circumference: 10_000 + rng.below(9_990_001),
    counts_per_turn: 1 + rng.below(10_000),
    max_speed: 1_000_000_000,
  }

  // The counter may wrap on the way, and the line may be behind the run's start, or its farthest.
  (first, net) = (rng.below(1 << 32), rng.below(81) - 40)
  counts_per_meter = 1_000_000 * encoder.counts_per_turn / encoder.circumference
  var roller = Roller.new(encoder, 0, u32.wrap(first))
  _ = roller.advance(second / 2, u32.wrap(first + 5))
  before = roller.advance(second, u32.wrap(first + net)).to

  (elapsed, later) = (second + each(0, 1), net - counts_per_meter + each(-2..3))
  position = (later * encoder.circumference).floor_div(encoder.counts_per_turn)
  if elapsed > second and before - position > 1_000_000 {
    expect roller.advance(second + elapsed, u32.wrap(first + later)) fails :impossible_jump
    expect roller.advance(second + elapsed + 1, u32.wrap(first + net)) fails :position_lost
  } else {
    expect roller.advance(second + elapsed, u32.wrap(first + later)).to == position
  }
}
