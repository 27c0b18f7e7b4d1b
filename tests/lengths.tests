// Splices part-used rolls onto the line in README.md's example.

import ./line { Line, line_stopped_until, meter, second, spliced_at_100_meters }

// Runs up to `time`, and joins on `roll` there.
fn Line.splice_at(edit self, time: Int, roll: u64, used: Int?) {
  @run_until(time)
  @aligner.push_splice_used(time, roll, used)
}

// Gives the start and end of each of a roll's stretches.
fn Line.spans_of(self, roll: u64) -> List<(Int, Int)> {
  @stretches.filter(stretch => stretch.roll == roll).map(stretch => (stretch.start, stretch.end))
}

test "a part-used roll begins at its length, whether its splice is in time or late" {
  var line = Line {}
  line.run_until(each(100, 150) * second)
  expect line.aligner.push_splice_used(100 * second, 102, 250 * meter) succeeds
  expect line.finish() == [
    "101 0-99 good",
    "101 99-100 splice",
    "102 250-251 splice",
    "102 251-370 good",
    "102 370-450 missing_gauge",
  ]

  expect line.run_start_of(102) == 100 * meter
}

test "a part-used roll's segments are measured from the splice" {
  var line = Line {}
  line.splice_at(100_300_000, 102, 250_400_000)
  expect line.finish() == [
    "101 0-99 good",
    "101 99-100.3 splice",
    "102 250.4-251.4 splice",
    "102 251.4-369.4 good",
    "102 369.4-450.1 missing_gauge",
  ]

  expect line.spans_of(101).last() == (100 * meter, 100_300_000)
  expect line.spans_of(102).first() == (250_400_000, 251_400_000)
  expect line.spans_of(102).last() == (449_400_000, 450_100_000)
}

test "the length of a splice that's too late applies where the new roll starts" {
  (used, start) = each((250 * meter, 250), (-1, 0))
  var line = Line {}
  line.run_until(190 * second)
  expect line.aligner.push_splice_used(100 * second, 102, used) fails :late_splice
  expect line.finish() == [
    "101 0-108 good",
    "101 108-188 splice",
    "102 {start}-{start + 1} splice",
    "102 {start + 1}-{start + 32} good",
    "102 {start + 32}-{start + 112} missing_gauge",
  ]
}

test "each splice has its own length, or none" {
  var line = Line {}
  line.splice_at(100 * second, 102, 250 * meter)
  line.splice_at(150 * second, 103, none)
  line.splice_at(180 * second, 104, 12 * meter)
  expect line.finish(:rolls) == ["101 0-100", "102 250-300", "103 0-30", "104 12-132"]
}

test "the length of a splice that loses a tie has no effect" {
  var line = Line {}
  line.splice_at(100 * second, 102, 250 * meter)
  line.splice_at(100 * second, 103, 40 * meter)
  line.splice_at(150 * second, 102, none)
  expect line.finish(:rolls) == ["101 0-100", "103 40-90", "102 0-150"]
}

test "the length of a splice from before the run has no effect" {
  var line = Line {}
  expect line.aligner.push_splice_used(-1, each(101, 102), 250 * meter) fails :late_splice
  line.splice_at(100 * second, 102, none)
  expect line.finish(:rolls) == ["101 0-100", "102 0-200"]
}

const million_kilometers = 1_000_000_000_000_000

test "a splice with a bad length counts as one that gave none" {
  var line = Line {}
  expect line.splice_at(100 * second, 102, each(-1, million_kilometers + 1)) fails :bad_used
  expect line.finish() == spliced_at_100_meters
}

test "a length may be from 0 to a million kilometers" {
  used = each(0, million_kilometers)
  var line = Line {}
  expect line.splice_at(100 * second, 102, used) succeeds
  _ = line.finish()
  expect line.spans_of(102) == List.filled_by(200, i => (used + i * meter, used + (i + 1) * meter))
}

test "any other problem comes before a bad length" {
  var line = Line {}
  expect line.aligner.push_splice_used(100 * second, 102, -1) fails :early_splice
  expect line.finish() == spliced_at_100_meters
  expect line.aligner.push_splice_used(300 * second, 103, -1) fails :finished
}

test "a roll that comes back carries on from where it stopped, whatever length is given" {
  var line = Line {}
  line.splice_at(100 * second, 102, 250 * meter)
  line.splice_at(150 * second, 103, none)
  expect line.splice_at(180 * second, 102, each(0, 250, 300, 400) * meter) fails :repeated_roll
  expect line.finish(:rolls) == ["101 0-100", "102 250-300", "103 0-30", "102 300-420"]
}

test "a roll that's spliced to itself gives a warning if there's a length" {
  var line = Line {}
  match each(0..3) {
    0 => expect line.splice_at(100 * second, 101, 120 * meter) fails :repeated_roll
    1 => expect line.splice_at(100 * second, 101, none) succeeds
    else => expect line.splice_at(100 * second, 101, -1) fails :bad_used
  }

  expect line.finish(:rolls) == ["101 0-300"]
}

test "a length that gives the warning still counts if its roll has had no foil" {
  var line = line_stopped_until(105 * second)
  line.aligner.push_splice(105 * second, 102)
  line.run_until(120 * second, 0)
  expect line.aligner.push_splice_used(120 * second, 102, 250 * meter) fails :repeated_roll
  line.run_until(130 * second, 0)
  expect line.finish(:rolls) == ["101 0-100", "102 250-420"]
}

test "a splice that lost a tie still names its roll for the warning" {
  var line = Line {}
  line.splice_at(100 * second, 102, none)
  line.splice_at(100 * second, 103, none)
  expect line.splice_at(150 * second, 102, 250 * meter) fails :repeated_roll
  expect line.finish(:rolls) == ["101 0-100", "103 0-50", "102 250-400"]
}

test "a splice is corrected by pushing it again with the same time" {
  var line = Line {}
  line.splice_at(100 * second, 102, none)
  line.run_until(120 * second)
  expect line.aligner.push_splice_used(100 * second, 102, 250 * meter) succeeds
  expect line.finish(:rolls) == ["101 0-100", "102 250-450"]
}

test "a splice that's pushed again with the same time and no length has none" {
  var line = Line {}
  line.splice_at(100 * second, 102, 250 * meter)
  line.run_until(120 * second)
  expect line.aligner.push_splice(100 * second, 102) succeeds
  expect line.finish(:rolls) == ["101 0-100", "102 0-200"]
}

test "a splice that's pushed again with an earlier time begins the roll, with no warning" {
  var line = Line {}
  expect line.splice_at(120 * second, 102, 250 * meter) succeeds
  expect line.aligner.push_splice(100 * second, 102) succeeds
  expect line.finish(:rolls) == ["101 0-100", "102 0-200"]
}

test "a splice that's pushed again, too late, doesn't report its roll's foil twice" {
  var line = Line {}
  line.splice_at(100 * second, 102, 250 * meter)
  line.run_until(190 * second)
  expect line.aligner.push_splice_used(100 * second, 102, 250 * meter) fails :late_splice
  expect line.finish(:rolls) == ["101 0-100", "102 250-450"]
}
