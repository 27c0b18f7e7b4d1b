// Runs the line in README.md's example, at its real size.

import ../coatline { Aligner, Stretch }
import ../core/lane { Gauge }
import ../core/problem { Problem }
import ../core/recipe { Limits, Recipe }
import ../core/roller { Encoder }
import ../core/setup { Setup, Start }

pub const meter = 1_000_000
pub const second = 1_000_000
pub const tick = second / 10

pub const example = Setup {
  encoder: Encoder {
    circumference: meter,
    counts_per_turn: 1000,
    max_speed: 5 * meter,
    max_count_gap: second,
  },
  lanes: 1,
  bare_at: 2 * meter,
  wet_at: 10 * meter,
  dry_at: 80 * meter,
  segment_length: meter,
  splice_margin: meter / 2,
  max_reading_gap: meter / 4,
  max_delay: 2 * second,
  recipe: Recipe {
    wet: Limits { low: 290_000, high: 310_000 },
    dry: Limits { low: 175_000, high: 185_000 },
  },
}

pub const on_roll_101 = Start { time: 0, count: 0, roll: 101, used: 0 }

type Line {
  aligner: Aligner = Aligner.new(example, on_roll_101),
  time: Int = 0,
  millimeters: Int = 0,
  stretches: List<Stretch> = [],
}

// Each tick has a count and three good readings, and then takes the stretches that are ready.
fn Line.run_until(edit self, time: Int, meters_per_second: Int = 1) {
  while @time < time {
    @time += tick
    @millimeters += 100 * meters_per_second
    @aligner.push_count(@time, u32.wrap(@millimeters))
    for (gauge, weight) in [(Gauge.bare, 40_000), (:wet, 340_000), (:dry, 220_000)] {
      @aligner.push_reading(@time, Int(gauge), 0, weight)
    }

    @collect()
  }
}

fn Line.collect(edit self) {
  while @aligner.next_stretch() is some(stretch) { @stretches.push(stretch) }
}

// Ends the run, and gives the roll, the meters and the grade of each series of like stretches.
fn Line.finish_at(edit self, time: Int) -> List<Text> {
  @run_until(time)
  @aligner.finish()
  @collect()

  var report = List<Text>(), start = 0
  for i, stretch in @stretches {
    (roll, grade) = kind_of(stretch)
    if i == 0 or kind_of(@stretches[i - 1]) != (roll, grade) { start = stretch.start }
    if @stretches.get(i + 1) is some(next) and kind_of(next) == (roll, grade) { continue }
    report.push("{roll} {F64(start) / 1e6}-{F64(stretch.end) / 1e6} {grade}")
  }

  report
}

fn kind_of(stretch: Stretch) -> (u64, Text) {
  segment = stretch.segments[0]
  is_unweighed = segment.grade is :splice and segment.bare is none
  (stretch.roll, "{segment.grade.name}{if is_unweighed { " unweighed" } else { "" }}")
}

fn Line.run_start_of(self, roll: u64) -> Int? {
  @stretches.first_where(stretch => stretch.roll == roll)?.run_start
}

const spliced_at_100_meters: List<Text> = [
  "101 0-99 good",
  "101 99-100 splice",
  "102 0-1 splice",
  "102 1-120 good",
  "102 120-200 missing_gauge",
]

test "a late splice goes where it was made, until foil that it marks is handed out" {
  (pushed_at, handed_out) = each((110 * second, 28), (182 * second - tick, 99))
  var line = Line {}
  line.run_until(pushed_at)
  expect line.stretches.size == handed_out
  expect line.aligner.push_splice(100 * second, 102) succeeds
  expect line.finish_at(300 * second) == spliced_at_100_meters
  expect line.run_start_of(102) == 100 * meter
}

test "a splice is too late once foil that it marks has been handed out" {
  var line = Line {}
  line.run_until(182 * second)
  expect line.stretches.size == 100
  expect line.aligner.push_splice(100 * second, 102) fails :late_splice
  expect line.finish_at(300 * second) == [
    "101 0-100 good",
    "101 100-180 splice",
    "102 0-1 splice",
    "102 1-40 good",
    "102 40-120 missing_gauge",
  ]

  expect line.run_start_of(102) == 180 * meter
}

test "a late splice gets its roll in before a newer one that was pushed in time" {
  var line = Line {}
  line.run_until(120 * second)
  line.aligner.push_splice(120 * second, 103)
  line.run_until(130 * second)
  expect line.aligner.push_splice(100 * second, 102) succeeds
  expect line.finish_at(300 * second) == [
    "101 0-99 good",
    "101 99-100 splice",
    "102 0-1 splice",
    "102 1-19 good",
    "102 19-20 splice",
    "103 0-1 splice",
    "103 1-100 good",
    "103 100-180 missing_gauge",
  ]
}

test "a late splice after a rollback marks just the foil that it cut off" {
  var line = Line {}
  line.run_until(100 * second)
  line.run_until(105 * second, -1)
  line.run_until(110 * second, 0)
  line.run_until(130 * second)
  expect line.aligner.push_splice(107 * second, 102) succeeds
  expect line.finish_at(300 * second) == [
    "101 0-94 good",
    "101 94-95 splice",
    "102 0-3 splice unweighed",
    "102 3-6 splice",
    "102 6-110 good",
    "102 110-190 missing_gauge",
  ]
}

fn line_stopped_until(time: Int) -> Line {
  var line = Line {}
  line.run_until(100 * second)
  line.run_until(time, 0)
  line
}

test "a splice may be ten minutes late" {
  var line = line_stopped_until(710 * second)
  expect line.aligner.push_splice(110 * second, 102) succeeds
  line.run_until(800 * second, 0)
  expect line.finish_at(1000 * second) == spliced_at_100_meters
  expect line.run_start_of(102) == 100 * meter
}

test "a splice is too late after ten minutes" {
  var line = line_stopped_until(710 * second + tick)
  expect line.aligner.push_splice(110 * second, 102) fails :late_splice
  line.run_until(800 * second, 0)
  expect line.finish_at(1000 * second)
    == ["101 0-20 good", "101 20-100 splice"] + spliced_at_100_meters[2..]

  expect line.run_start_of(102) == 100 * meter
}

test "a splice may be ahead of the counts by the delay and the longest gap" {
  var line = Line {}
  line.run_until(100 * second)
  expect line.aligner.push_splice(103 * second, 102) succeeds
  expect line.finish_at(300 * second)[..2] == ["101 0-102 good", "101 102-103 splice"]
  expect line.run_start_of(102) == 103 * meter
}

test "a splice that's further ahead gives a problem, and still waits for its time" {
  var line = Line {}
  line.run_until(100 * second)
  expect line.aligner.push_splice(103 * second + tick, 102) fails :early_splice
  expect line.finish_at(300 * second) == [
    "101 0-102 good",
    "101 102-103.1 splice",
    "102 0-1 splice",
    "102 1-117 good",
    "102 117-196.9 missing_gauge",
  ]
}

// Pushes 100 counts a second from a line that's at half its top speed. The count freezes for
// `frozen_ticks`, and then catches up. Returns the last count's problem.
fn problem_after_freeze(frozen_ticks: Int, pushes_stale_counts: Bool) -> Problem? {
  encoder = Encoder { ..example.encoder, max_speed: 2 * meter }
  var aligner = Aligner.new(Setup { ..example, encoder }, on_roll_101), problem: Problem? = none
  for i in 1..=300 {
    is_stale = 100 < i <= 100 + frozen_ticks
    if is_stale and not pushes_stale_counts { continue }
    problem = none
    aligner.push_count(i * second / 100, u32(if is_stale { 1000 } else { 10 * i })) catch e {
      problem = e
    }
  }

  problem
}

test "a count that freezes for 30 ms loses the run, unless it's left unpushed" {
  expect problem_after_freeze(2, pushes_stale_counts: true) is none
  expect problem_after_freeze(3, pushes_stale_counts: true) == :position_lost
  expect problem_after_freeze(each(3, 150), pushes_stale_counts: false) is none
}
