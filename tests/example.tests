// Runs the line in README.md's example, at its real size.

import ../coatline { Aligner }
import ../core/problem { Problem }
import ../core/roller { Encoder }
import ../core/setup { Setup }
import ./line { Line, example, meter, on_roll_101, second, tick }

fn Line.run_start_of(self, roll: u64) -> Int? {
  @stretches.first_where(stretch => stretch.roll == roll)?.run_start
}

const spliced_at_100_meters: List<Text> = [
  "101 0-99 good",
  "101 99-100 splice",
  "102 0-1 splice",
  "102 1-120 good",
  "102 120-200 missing_gauge",
]

test "a late splice goes where it was made, until foil that it marks is handed out" {
  (pushed_at, handed_out) = each((110 * second, 28), (182 * second - tick, 99))
  var line = Line {}
  line.run_until(pushed_at)
  expect line.stretches.size == handed_out
  expect line.aligner.push_splice(100 * second, 102) succeeds
  expect line.finish() == spliced_at_100_meters
  expect line.run_start_of(102) == 100 * meter
}

test "a splice is too late once foil that it marks has been handed out" {
  var line = Line {}
  line.run_until(182 * second)
  expect line.stretches.size == 100
  expect line.aligner.push_splice(100 * second, 102) fails :late_splice
  expect line.finish() == [
    "101 0-100 good",
    "101 100-180 splice",
    "102 0-1 splice",
    "102 1-40 good",
    "102 40-120 missing_gauge",
  ]

  expect line.run_start_of(102) == 180 * meter
}

test "a late splice gets its roll in before a newer one that was pushed in time" {
  var line = Line {}
  line.run_until(120 * second)
  line.aligner.push_splice(120 * second, 103)
  line.run_until(130 * second)
  expect line.aligner.push_splice(100 * second, 102) succeeds
  expect line.finish() == [
    "101 0-99 good",
    "101 99-100 splice",
    "102 0-1 splice",
    "102 1-19 good",
    "102 19-20 splice",
    "103 0-1 splice",
    "103 1-100 good",
    "103 100-180 missing_gauge",
  ]
}

test "a late splice after a rollback marks just the foil that it cut off" {
  var line = Line {}
  line.run_until(100 * second)
  line.run_until(105 * second, -meter)
  line.run_until(110 * second, 0)
  line.run_until(130 * second)
  expect line.aligner.push_splice(107 * second, 102) succeeds
  expect line.finish() == [
    "101 0-94 good",
    "101 94-95 splice",
    "102 0-3 splice unweighed",
    "102 3-6 splice",
    "102 6-110 good",
    "102 110-190 missing_gauge",
  ]
}

fn line_stopped_until(time: Int) -> Line {
  var line = Line {}
  line.run_until(100 * second)
  line.run_until(time, 0)
  line
}

test "a splice may be ten minutes late" {
  var line = line_stopped_until(710 * second)
  expect line.aligner.push_splice(110 * second, 102) succeeds
  line.run_until(800 * second, 0)
  expect line.finish(at: 1000 * second) == spliced_at_100_meters
  expect line.run_start_of(102) == 100 * meter
}

test "a splice is too late after ten minutes" {
  var line = line_stopped_until(710 * second + tick)
  expect line.aligner.push_splice(110 * second, 102) fails :late_splice
  line.run_until(800 * second, 0)
  expect line.finish(at: 1000 * second)
    == ["101 0-20 good", "101 20-100 splice"] + spliced_at_100_meters[2..]

  expect line.run_start_of(102) == 100 * meter
}

test "a splice may be ahead of the counts by the delay and the longest gap" {
  var line = Line {}
  line.run_until(100 * second)
  expect line.aligner.push_splice(103 * second, 102) succeeds
  expect line.finish()[..2] == ["101 0-102 good", "101 102-103 splice"]
  expect line.run_start_of(102) == 103 * meter
}

test "a splice that's further ahead gives a problem, and still waits for its time" {
  var line = Line {}
  line.run_until(100 * second)
  expect line.aligner.push_splice(103 * second + tick, 102) fails :early_splice
  expect line.finish() == [
    "101 0-102 good",
    "101 102-103.1 splice",
    "102 0-1 splice",
    "102 1-117 good",
    "102 117-196.9 missing_gauge",
  ]
}

// Runs up to `time`, and joins on `roll` there.
fn Line.splice_at(edit self, time: Int, roll: u64, used: Int?) {
  @run_until(time)
  @aligner.push_splice_used(time, roll, used)
}

// Gives the start and end of each of a roll's stretches.
fn Line.spans_of(self, roll: u64) -> List<(Int, Int)> {
  @stretches.filter(stretch => stretch.roll == roll).map(stretch => (stretch.start, stretch.end))
}

test "a part-used roll begins at its length, whether its splice is in time or late" {
  var line = Line {}
  line.run_until(each(100, 150) * second)
  expect line.aligner.push_splice_used(100 * second, 102, 250 * meter) succeeds
  expect line.finish() == [
    "101 0-99 good",
    "101 99-100 splice",
    "102 250-251 splice",
    "102 251-370 good",
    "102 370-450 missing_gauge",
  ]

  expect line.run_start_of(102) == 100 * meter
}

test "a part-used roll's segments are measured from the splice" {
  var line = Line {}
  line.splice_at(100_300_000, 102, 250_400_000)
  expect line.finish() == [
    "101 0-99 good",
    "101 99-100.3 splice",
    "102 250.4-251.4 splice",
    "102 251.4-369.4 good",
    "102 369.4-450.1 missing_gauge",
  ]

  expect line.spans_of(101).last() == (100 * meter, 100_300_000)
  expect line.spans_of(102).first() == (250_400_000, 251_400_000)
  expect line.spans_of(102).last() == (449_400_000, 450_100_000)
}

test "the length of a splice that's too late applies where the new roll starts" {
  (used, start) = each((250 * meter, 250), (-1, 0))
  var line = Line {}
  line.run_until(190 * second)
  expect line.aligner.push_splice_used(100 * second, 102, used) fails :late_splice
  expect line.finish() == [
    "101 0-108 good",
    "101 108-188 splice",
    "102 {start}-{start + 1} splice",
    "102 {start + 1}-{start + 32} good",
    "102 {start + 32}-{start + 112} missing_gauge",
  ]
}

test "each splice has its own length, or none" {
  var line = Line {}
  line.splice_at(100 * second, 102, 250 * meter)
  line.splice_at(150 * second, 103, none)
  line.splice_at(180 * second, 104, 12 * meter)
  expect line.finish(:rolls) == ["101 0-100", "102 250-300", "103 0-30", "104 12-132"]
}

test "the length of a splice that loses a tie has no effect" {
  var line = Line {}
  line.splice_at(100 * second, 102, 250 * meter)
  line.splice_at(100 * second, 103, 40 * meter)
  line.splice_at(150 * second, 102, none)
  expect line.finish(:rolls) == ["101 0-100", "103 40-90", "102 0-150"]
}

test "the length of a splice from before the run has no effect" {
  var line = Line {}
  expect line.aligner.push_splice_used(-1, each(101, 102), 250 * meter) fails :late_splice
  line.splice_at(100 * second, 102, none)
  expect line.finish(:rolls) == ["101 0-100", "102 0-200"]
}

const million_kilometers = 1_000_000_000_000_000

test "a splice with a bad length counts as one that gave none" {
  var line = Line {}
  expect line.splice_at(100 * second, 102, each(-1, million_kilometers + 1)) fails :bad_used
  expect line.finish() == spliced_at_100_meters
}

test "a length may be from 0 to a million kilometers" {
  used = each(0, million_kilometers)
  var line = Line {}
  expect line.splice_at(100 * second, 102, used) succeeds
  _ = line.finish()
  expect line.spans_of(102) == List.filled_by(200, i => (used + i * meter, used + (i + 1) * meter))
}

test "any other problem comes before a bad length" {
  var line = Line {}
  expect line.aligner.push_splice_used(100 * second, 102, -1) fails :early_splice
  expect line.finish() == spliced_at_100_meters
  expect line.aligner.push_splice_used(300 * second, 103, -1) fails :finished
}

test "a roll that comes back carries on from where it stopped, whatever length is given" {
  var line = Line {}
  line.splice_at(100 * second, 102, 250 * meter)
  line.splice_at(150 * second, 103, none)
  expect line.splice_at(180 * second, 102, each(0, 250, 300, 400) * meter) fails :repeated_roll
  expect line.finish(:rolls) == ["101 0-100", "102 250-300", "103 0-30", "102 300-420"]
}

test "a roll that's spliced to itself gives a warning if there's a length" {
  var line = Line {}
  match each(0..3) {
    0 => expect line.splice_at(100 * second, 101, 120 * meter) fails :repeated_roll
    1 => expect line.splice_at(100 * second, 101, none) succeeds
    else => expect line.splice_at(100 * second, 101, -1) fails :bad_used
  }

  expect line.finish(:rolls) == ["101 0-300"]
}

test "a length that gives the warning still counts if its roll has had no foil" {
  var line = line_stopped_until(105 * second)
  line.aligner.push_splice(105 * second, 102)
  line.run_until(120 * second, 0)
  expect line.aligner.push_splice_used(120 * second, 102, 250 * meter) fails :repeated_roll
  line.run_until(130 * second, 0)
  expect line.finish(:rolls) == ["101 0-100", "102 250-420"]
}

test "a splice is corrected by pushing it again with the same time" {
  var line = Line {}
  line.splice_at(100 * second, 102, none)
  line.run_until(120 * second)
  expect line.aligner.push_splice_used(100 * second, 102, 250 * meter) succeeds
  expect line.finish(:rolls) == ["101 0-100", "102 250-450"]
}

test "a splice that's pushed again with an earlier time begins the roll, with no warning" {
  var line = Line {}
  expect line.splice_at(120 * second, 102, 250 * meter) succeeds
  expect line.aligner.push_splice(100 * second, 102) succeeds
  expect line.finish(:rolls) == ["101 0-100", "102 0-200"]
}

test "a splice that's pushed again, too late, doesn't report its roll's foil twice" {
  var line = Line {}
  line.splice_at(100 * second, 102, 250 * meter)
  line.run_until(190 * second)
  expect line.aligner.push_splice_used(100 * second, 102, 250 * meter) fails :late_splice
  expect line.finish(:rolls) == ["101 0-100", "102 250-450"]
}

// Pushes 100 counts a second from a line that's at half its top speed. The count freezes for
// `frozen_ticks`, and then catches up. Returns the last count's problem.
fn problem_after_freeze(frozen_ticks: Int, pushes_stale_counts: Bool) -> Problem? {
  encoder = Encoder { ..example.encoder, max_speed: 2 * meter }
  var aligner = Aligner.new(Setup { ..example, encoder }, on_roll_101), problem: Problem? = none
  for i in 1..=300 {
    is_stale = 100 < i <= 100 + frozen_ticks
    if is_stale and not pushes_stale_counts { continue }
    problem = none
    aligner.push_count(i * second / 100, u32(if is_stale { 1000 } else { 10 * i })) catch e {
      problem = e
    }
  }

  problem
}

test "a count that freezes for 30 ms loses the run, unless it's left unpushed" {
  expect problem_after_freeze(2, pushes_stale_counts: true) is none
  expect problem_after_freeze(3, pushes_stale_counts: true) == :position_lost
  expect problem_after_freeze(each(3, 150), pushes_stale_counts: false) is none
}

test "an uncoated patch is found when counts come faster than they change" {
  // Two counts are pushed for each millimeter. The wet and the dry gauge each find no coat once.
  var line = Line { count_every: 1000, read_every: 101_000 }
  speed = meter / 2
  line.push_readings()
  line.run_until(61_003_000, speed)
  line.wet = [40_000]
  line.run_until(61_004_000, speed)
  line.wet = [340_000]
  line.run_until(200_989_000, speed)
  line.dry = [40_000]
  line.run_until(200_990_000, speed)
  line.dry = [220_000]
  line.run_until(360 * second, speed)

  expect line.report() == ["101 0-20 good", "101 20-21 out_of_limits", "101 21-99 good"]
  patch = line.stretches[20].segments[0]
  expect patch.wet_coat == 284_850 and patch.dry_coat == 170_910
}

test "sound foil is good when counts come faster than they change" {
  (count_every, speed, until, expected) = each(
    (1000, meter / 2, 360 * second, "101 0-99 good"),
    (10_000, meter / 20, 1802 * second, "101 0-10 good"),
  )

  var line = Line { count_every }
  line.push_readings()
  line.run_until(until, speed)
  expect line.report() == [expected]
}

test "the spot where the line stops keeps its earliest reading" {
  var line = Line {}
  line.run_until(100_500_000)
  line.wet = [40_000]
  line.run_until(160_500_000, 0)
  line.wet = [340_000]
  expect line.finish()[0] == "101 0-160 good"
  expect line.stretches[90].segments[0].wet_coat == 300_000
}

test "the spot where the line turns back keeps its earliest reading" {
  var line = Line {}
  line.run_until(100_400_000)
  line.wet = [40_000]
  line.run_until(100_500_000)
  line.wet = [340_000]
  line.run_until(101 * second, -meter)
  expect line.finish()[1] == "101 90-91 out_of_limits"
}

test "the reading of a stop's spot isn't used once a splice has cut that spot off" {
  // The spot is at 98 meters, so backing up by 2 leaves it just on the far side of the joint.
  back = each(5, 2)
  var line = Line { bare: [45_000] }
  line.run_until(100 * second)
  line.run_until(110 * second, 0)
  line.run_until((110 + back) * second, -meter)
  line.run_until(117 * second - tick, 0)
  line.bare = [40_000]
  line.run_until(each(117, 120) * second, 0)
  line.aligner.push_splice(117 * second, 102)
  line.run_until(120 * second, 0)

  expect line.finish().has("102 {back + 1}-100 good")
  new_roll = line.stretches.filter(stretch => stretch.roll == 102)
  expect new_roll[..back + 1].all(stretch => stretch.segments[0].grade is :splice)
  expect new_roll.all(stretch => stretch.segments[0].bare is none | some(40_000))
  expect new_roll[back - 2].segments[0].bare == 40_000
}

// Every gauge gives as many readings at a time as the wet one, which gives all of `wet`.
fn line_with_tied_readings(wet: List<Int>, read_every: Int) -> Line {
  var line = Line { read_every, bare: wet.map(_ => 40_000), wet, dry: wet.map(_ => 220_000) }
  line.push_readings()
  line.run_until(182 * second)
  line
}

test "a heavy coat is out of limits when its readings share a time, in any order" {
  wet: List<Int> = [353_000, 357_000, 351_000, 355_000, 349_000]
  line = line_with_tied_readings(each(wet, wet.reversed(), wet.sorted()), 50_000)
  expect line.report() == ["101 0-100 out_of_limits"]
  expect line.stretches.all(stretch => stretch.segments[0].wet_coat == 313_000)
}

test "the mean of one time's readings has a half rounded up, and leaves out a refused one" {
  cases: List<(List<Int>, Int)> = [([340_000, 340_001], 300_001), ([340_000, -1, 340_004], 300_002)]
  for (wet, coat) in cases {
    line = line_with_tied_readings(wet, tick)
    expect line.report() == ["101 0-100 good"]
    expect line.stretches.all(stretch => stretch.segments[0].wet_coat == coat)
  }
}

test "a counter that's reset in an outage loses the position" {
  var line = Line {}
  line.run_until(100 * second)
  expect line.aligner.push_count(160 * second, 0) fails :impossible_jump
  for i in 1..=2000 {
    expect line.aligner.push_count(160 * second + i * tick, u32(i * 100)) fails :position_lost
  }

  expect line.finish(at: 100 * second) == ["101 0-20 good", "101 20-100 missing_gauge"]
}

test "the line may be up to a meter behind after an outage" {
  var line = Line {}
  line.run_until(100 * second)
  if each(true, false) {
    expect line.aligner.push_count(110 * second, 99_000) succeeds
  } else {
    expect line.aligner.push_count(110 * second, 98_999) fails :impossible_jump
  }
}
