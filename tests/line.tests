// Drives the line in README.md's example, at its real size, for the tests beside this file.

import ../coatline { Aligner, Stretch }
import ../core/grading { Segment }
import ../core/lane { Gauge }
import ../core/recipe { Limits, Recipe }
import ../core/roller { Encoder }
import ../core/setup { Setup, Start }

pub const millimeter = 1000
pub const meter = 1_000_000
pub const second = 1_000_000
pub const tick = second / 10

pub const example = Setup {
  encoder: Encoder {
    circumference: meter,
    counts_per_turn: 1000,
    max_speed: 5 * meter,
    max_count_gap: second,
  },
  lanes: 1,
  bare_at: 2 * meter,
  wet_at: 10 * meter,
  dry_at: 80 * meter,
  segment_length: meter,
  splice_margin: meter / 2,
  max_reading_gap: meter / 4,
  max_delay: 2 * second,
  recipe: Recipe {
    wet: Limits { low: 290_000, high: 310_000 },
    dry: Limits { low: 175_000, high: 185_000 },
  },
}

pub const on_roll_101 = Start { time: 0, count: 0, roll: 101, used: 0 }

// A test may change any of these between two runs, as when a gauge drops out for a while.
pub data Line {
  aligner: Aligner = Aligner.new(example, on_roll_101),
  count_every: Int = tick,
  is_counting: Bool = true,
  read_every: Int = tick,
  // How many lanes get readings, from the first on.
  lanes_read: Int = 1,
  // All that each gauge gives each time that it's read. A negative weight has to be refused.
  bare: List<Int> = [40_000],
  wet: List<Int> = [340_000],
  dry: List<Int> = [220_000],
  // From this far into the run, the coat is a tenth heavier than the example's.
  heavy_from: Int? = none,
  time: Int = 0,
  position: Int = 0,
  stretches: List<Stretch> = [],
}

// The line runs for 100 meters, and then stands.
pub fn line_stopped_until(time: Int) -> Line {
  var line = Line {}
  line.run_until(100 * second)
  line.run_until(time, 0)
  line
}

// Pushes each count and then any readings of its time, and takes the stretches that are ready.
// `speed` is in micrometers a second.
pub fn Line.run_until(edit self, time: Int, speed: Int = meter) {
  step = @count_every.gcd(@read_every)
  while @time < time {
    @time += step
    @position += speed * step / second
    if @is_counting and @time % @count_every == 0 {
      @aligner.push_count(@time, u32.wrap(@position.floor_div(millimeter)))
    }

    if @time % @read_every == 0 { @push_readings() }
    @collect()
  }
}

pub fn Line.push_readings(edit self) {
  for lane in 0..@lanes_read {
    for gauge in Gauge.all {
      for weight in @weights_at(gauge) {
        if weight >= 0 {
          @aligner.push_reading(@time, Int(gauge), lane, weight)
        } else {
          expect @aligner.push_reading(@time, Int(gauge), lane, weight) fails :impossible_weight
        }
      }
    }
  }
}

fn Line.weights_at(self, gauge: Gauge) -> List<Int> {
  match gauge {
    :bare => @bare
    :wet => @wet.map(weight => weight + if @is_heavy_at(example.wet_at) { 30_000 } else { 0 })
    :dry => @dry.map(weight => weight + if @is_heavy_at(example.dry_at) { 18_000 } else { 0 })
  }
}

fn Line.is_heavy_at(self, distance: Int) -> Bool {
  @heavy_from is some(from) and @position - distance >= from
}

fn Line.collect(edit self) {
  while @aligner.next_stretch() is some(stretch) { @stretches.push(stretch) }
}

pub fn Line.run_start_of(self, roll: u64) -> Int? {
  @stretches.first_where(stretch => stretch.roll == roll)?.run_start
}

// Runs up to `at`, ends the run there, and reports on all of it.
pub fn Line.finish(edit self, detail: Detail = :grades, at: Int = 300 * second) -> List<Text> {
  @run_until(at)
  @aligner.finish()
  @collect()
  @report(detail)
}

// How much a report says. The same foil is "101 0-99", "101 0-99 good" or "101 0-99 #0 good".
pub type Detail = rolls | grades | recipes

// Describes each unbroken series of stretches that are alike in `detail`, with its meters.
pub fn Line.report(self, detail: Detail = :grades) -> List<Text> {
  var report = List<Text>(), start = 0
  for i, stretch in @stretches {
    if i == 0 or not continues(stretch, @stretches[i - 1], detail) { start = stretch.start }
    if @stretches.get(i + 1) is some(next) and continues(next, stretch, detail) { continue }
    meters = "{F64(start) / 1e6}-{F64(stretch.end) / 1e6}"
    report.push("{stretch.roll} {meters}{label_of(stretch, detail)}")
  }

  report
}

fn continues(stretch: Stretch, last: Stretch, detail: Detail) -> Bool {
  stretch.roll == last.roll
    and stretch.start == last.end
    and label_of(stretch, detail) == label_of(last, detail)
}

fn label_of(stretch: Stretch, detail: Detail) -> Text {
  grades = stretch.segments.map(grade_of).join(" ")
  match detail {
    :rolls => ""
    :grades => " {grades}"
    :recipes => " #{stretch.recipe} {grades}"
  }
}

fn grade_of(segment: Segment) -> Text {
  is_unweighed = segment.grade is :splice and segment.bare is none
  "{segment.grade}{if is_unweighed { " unweighed" } else { "" }}"
}

// What `finish` reports if roll 102 is joined on at 100 meters, and nothing else happens.
pub const spliced_at_100_meters: List<Text> = [
  "101 0-99 good",
  "101 99-100 splice",
  "102 0-1 splice",
  "102 1-120 good",
  "102 120-200 missing_gauge",
]
