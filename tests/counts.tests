// Checks how the line in README.md's example follows its counts, and what it does with bad ones.

import ../coatline { Aligner }
import ../core/problem { Problem }
import ../core/roller { Encoder }
import ../core/setup { Setup, Start }
import ./line { Line, example, meter, on_roll_101, second, tick }

// Pushes 100 counts a second from a line that's at half its top speed. The count freezes for
// `frozen_ticks`, and then catches up. Returns the last count's problem.
fn problem_after_freeze(frozen_ticks: Int, pushes_stale_counts: Bool) -> Problem? {
  encoder = Encoder { ..example.encoder, max_speed: 2 * meter }
  var aligner = Aligner.new(Setup { ..example, encoder }, on_roll_101), problem: Problem? = none
  for i in 1..=300 {
    is_stale = 100 < i <= 100 + frozen_ticks
    if is_stale and not pushes_stale_counts { continue }
    problem = none
    aligner.push_count(i * second / 100, u32(if is_stale { 1000 } else { 10 * i })) catch e {
      problem = e
    }
  }

  problem
}

test "a count that freezes for 30 ms loses the run, unless it's left unpushed" {
  expect problem_after_freeze(2, pushes_stale_counts: true) is none
  expect problem_after_freeze(3, pushes_stale_counts: true) == :position_lost
  expect problem_after_freeze(each(3, 150), pushes_stale_counts: false) is none
}

test "a counter that's reset in an outage loses the position" {
  var line = Line {}
  line.run_until(100 * second)
  expect line.aligner.push_count(160 * second, 0) fails :impossible_jump
  for i in 1..=2000 {
    expect line.aligner.push_count(160 * second + i * tick, u32(i * 100)) fails :position_lost
  }

  expect line.finish(at: 100 * second) == ["101 0-20 good", "101 20-100 missing_gauge"]
}

test "the line may be up to a meter behind after an outage" {
  var line = Line {}
  line.run_until(100 * second)
  if each(true, false) {
    expect line.aligner.push_count(110 * second, 99_000) succeeds
  } else {
    expect line.aligner.push_count(110 * second, 98_999) fails :impossible_jump
  }
}

test "an encoder that counts down gives no stretches, and no problem" {
  var line = Line {}
  line.run_until(300 * second, -meter)
  expect line.finish() == []
}

test "a run that takes up where another was finished leaves no gap" {
  var first = Line {}
  expect first.finish(at: 100 * second) == ["101 0-20 good", "101 20-100 missing_gauge"]

  start = Start { time: 100 * second, count: 100_000, roll: 101, used: 100 * meter }
  var line = Line { aligner: Aligner.new(example, start), time: start.time, position: start.used }
  expect line.finish() == ["101 100-220 good", "101 220-300 missing_gauge"]
  expect line.stretches[0].end == 101 * meter and line.stretches[0].run_start == 0
}
