// Splices the line in README.md's example: late, too late and early.

import ./line { Line, line_stopped_until, meter, second, spliced_at_100_meters, tick }

test "a late splice goes where it was made, until foil that it marks is handed out" {
  (pushed_at, handed_out) = each((110 * second, 28), (182 * second - tick, 99))
  var line = Line {}
  line.run_until(pushed_at)
  expect line.stretches.size == handed_out
  expect line.aligner.push_splice(100 * second, 102) succeeds
  expect line.finish() == spliced_at_100_meters
  expect line.run_start_of(102) == 100 * meter
}

test "a splice is too late once foil that it marks has been handed out" {
  var line = Line {}
  line.run_until(182 * second)
  expect line.stretches.size == 100
  expect line.aligner.push_splice(100 * second, 102) fails :late_splice
  expect line.finish() == [
    "101 0-100 good",
    "101 100-180 splice",
    "102 0-1 splice",
    "102 1-40 good",
    "102 40-120 missing_gauge",
  ]

  expect line.run_start_of(102) == 180 * meter
}

test "a late splice gets its roll in before a newer one that was pushed in time" {
  var line = Line {}
  line.run_until(120 * second)
  line.aligner.push_splice(120 * second, 103)
  line.run_until(130 * second)
  expect line.aligner.push_splice(100 * second, 102) succeeds
  expect line.finish() == [
    "101 0-99 good",
    "101 99-100 splice",
    "102 0-1 splice",
    "102 1-19 good",
    "102 19-20 splice",
    "103 0-1 splice",
    "103 1-100 good",
    "103 100-180 missing_gauge",
  ]
}

test "a late splice after a rollback marks just the foil that it cut off" {
  var line = Line {}
  line.run_until(100 * second)
  line.run_until(105 * second, -meter)
  line.run_until(110 * second, 0)
  line.run_until(130 * second)
  expect line.aligner.push_splice(107 * second, 102) succeeds
  expect line.finish() == [
    "101 0-94 good",
    "101 94-95 splice",
    "102 0-3 splice unweighed",
    "102 3-6 splice",
    "102 6-110 good",
    "102 110-190 missing_gauge",
  ]
}

test "a splice may be ten minutes late" {
  var line = line_stopped_until(710 * second)
  expect line.aligner.push_splice(110 * second, 102) succeeds
  line.run_until(800 * second, 0)
  expect line.finish(at: 1000 * second) == spliced_at_100_meters
  expect line.run_start_of(102) == 100 * meter
}

test "a splice is too late after ten minutes" {
  var line = line_stopped_until(710 * second + tick)
  expect line.aligner.push_splice(110 * second, 102) fails :late_splice
  line.run_until(800 * second, 0)
  expect line.finish(at: 1000 * second)
    == ["101 0-20 good", "101 20-100 splice"] + spliced_at_100_meters[2..]

  expect line.run_start_of(102) == 100 * meter
}

test "a splice may be ahead of the counts by the delay and the longest gap" {
  var line = Line {}
  line.run_until(100 * second)
  expect line.aligner.push_splice(103 * second, 102) succeeds
  expect line.finish()[..2] == ["101 0-102 good", "101 102-103 splice"]
  expect line.run_start_of(102) == 103 * meter
}

test "a splice that's further ahead gives a problem, and still waits for its time" {
  var line = Line {}
  line.run_until(100 * second)
  expect line.aligner.push_splice(103 * second + tick, 102) fails :early_splice
  expect line.finish() == [
    "101 0-102 good",
    "101 102-103.1 splice",
    "102 0-1 splice",
    "102 1-117 good",
    "102 117-196.9 missing_gauge",
  ]
}

test "an early splice can't be withdrawn, and takes over from a later roll" {
  var line = Line {}
  line.run_until(100 * second)
  expect line.aligner.push_splice(200 * second, 102) fails :early_splice
  expect line.aligner.push_splice(100 * second, 102) succeeds
  line.run_until(150 * second)
  expect line.aligner.push_splice(150 * second, 103) succeeds
  expect line.finish(:rolls) == ["101 0-100", "102 0-50", "103 0-50", "102 50-150"]
}
