// A count is a millimeter, and the line can't exceed a meter a second.
const millimeters = Encoder {
  circumference: 1_000_000,
  counts_per_turn: 1000,
  max_speed: 1_000_000,
  max_count_gap: 1_000_000,
}

const second = 1_000_000

test "a reading is placed between the counts on each side of it" {
  var roller = Roller.new(millimeters, 0, 500)
  slow = roller.advance(second, 600)
  fast = roller.advance(2 * second, 1400)
  expect slow.reading_position(second / 4) == 25_000
  expect fast.reading_position(second + second / 4) == 300_000
}

test "the counter wraps in both directions" {
  var roller = Roller.new(millimeters, 0, 4_294_967_290)
  expect roller.advance(second, 4).to == 10_000
  expect roller.advance(2 * second, 4_294_967_295).to == 5000
}

test "rounding doesn't build up" {
  var roller = Roller.new(Encoder { ..millimeters, counts_per_turn: 3000 }, 0, 0)
  for i in 1..=3000 { _ = roller.advance(i * second, u32(i)) }
  expect roller.position == 1_000_000
}

test "a roller that trembles at a stop adds no length, and places no readings" {
  var roller = Roller.new(millimeters, 0, 0)
  _ = roller.advance(1, 1)
  for i in 2..=101 {
    move = roller.advance(i * 1000, u32(i % 2))
    expect move.reading_position(i * 1000 - 500) is none
  }

  expect roller.position == 1000
  expect roller.advance(second, 1).reading_position(second - 1) is none
}

test "after a rollback, readings count again once the foil is fresh" {
  var roller = Roller.new(millimeters, 0, 0)
  _ = roller.advance(second, 500)
  expect roller.advance(2 * second, 100).position_at(second + second / 4) == 400_000
  move = roller.advance(3 * second, 900)
  expect move.reading_position(2 * second + second / 4) is none
  expect move.reading_position(2 * second + second / 2) == 500_000
}

test "no reading is placed between counts that are too far apart" {
  var roller = Roller.new(millimeters, 0, 0)
  move = roller.advance(second + 1, 300)
  expect move.to == 300_000 and move.reading_position(5) is none
}

test "time has to go forward" {
  var roller = Roller.new(millimeters, 10, 0)
  expect roller.advance(each(Int.min_value(), -1, 9, 10), 0) fails :out_of_order
}

test "a wild count is skipped" {
  var roller = Roller.new(millimeters, 0, 5000)
  expect roller.advance(second / 10, each(0, 5102)) fails :impossible_jump
  expect roller.advance(second / 5, 5100).to == 100_000
  expect roller.advance(10 * second, 5200).to == 200_000
}

test "a counter that was reset is never trusted again" {
  var roller = Roller.new(millimeters, 0, 5000)
  expect roller.advance(second, 0) fails :impossible_jump
  expect roller.advance(each(2, 60) * second, 10) fails :position_lost
}

test "a run ends at a million kilometers" {
  var roller = Roller.new(Encoder { ..millimeters, counts_per_turn: 1 }, 0, 0)
  expect roller.advance(2_000_000_000 * second, 1_000_000_001) fails :run_too_long
  expect roller.advance(2_000_000_000 * second, 1_000_000_000).to == max_position
}
