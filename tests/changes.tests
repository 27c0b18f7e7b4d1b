// Changes the product on the line in README.md's example.

import ../coatline { Aligner, Stretch }
import ../core/lane { Gauge }
import ../core/recipe { Bounds, LaneLimits, NumberedRecipe }
import ../core/setup { Setup }
import ./example { example, meter, on_roll_101, second, tick }

const light = LaneLimits {
  wet: Bounds { low: 290_000, high: 310_000 },
  dry: Bounds { low: 175_000, high: 185_000 },
}

const heavy = LaneLimits {
  wet: Bounds { low: 320_000, high: 340_000 },
  dry: Bounds { low: 190_000, high: 206_000 },
}

const recipe_7 = NumberedRecipe { number: 7, lanes: [heavy] }

type Line {
  aligner: Aligner,
  // The foil is heavy from this many millimeters into the run.
  heavy_from: Int,
  // How many lanes get readings, from the first on.
  lanes_read: Int = 1,
  time: Int = 0,
  millimeters: Int = 0,
  stretches: List<Stretch> = [],
}

// Each tick has a count and its readings, and then takes the stretches that are ready.
fn Line.run_until(edit self, time: Int, meters_per_second: Int = 1) {
  while @time < time {
    @time += tick
    @millimeters += 100 * meters_per_second
    @aligner.push_count(@time, u32.wrap(@millimeters))
    for lane in 0..@lanes_read {
      for gauge in Gauge.all {
        @aligner.push_reading(@time, Int(gauge), lane, @weight_at(gauge))
      }
    }

    @collect()
  }
}

fn Line.weight_at(self, gauge: Gauge) -> Int {
  match gauge {
    :bare => 40_000
    :wet => if @millimeters - 10_000 >= @heavy_from { 370_000 } else { 340_000 }
    :dry => if @millimeters - 80_000 >= @heavy_from { 238_000 } else { 220_000 }
  }
}

fn Line.collect(edit self) {
  while @aligner.next_stretch() is some(stretch) { @stretches.push(stretch) }
}

// Ends the run at 300 seconds, and describes each series of like stretches.
fn Line.finish(edit self) -> List<Text> {
  @run_until(300 * second)
  @aligner.finish()
  @collect()

  var report = List<Text>(), start = 0
  for i, stretch in @stretches {
    kind = kind_of(stretch)
    if i == 0 or kind_of(@stretches[i - 1]) != kind { start = stretch.start }
    if @stretches.get(i + 1) is some(next) and kind_of(next) == kind { continue }
    report.push("{kind} {F64(start) / 1e6}-{F64(stretch.end) / 1e6}")
  }

  report
}

// Gives its roll, its recipe and each lane's grade.
fn kind_of(stretch: Stretch) -> Text {
  grades = stretch.segments.map(segment => "{segment.grade}").join(" ")
  "{stretch.roll} #{stretch.recipe} {grades}"
}

test "a run that begins on a recipe has no changeover" {
  var line = Line { aligner: Aligner.on_recipe(example, on_roll_101, recipe_7), heavy_from: 0 }
  expect line.finish() == ["101 #7 good 0-220", "101 #7 missing_gauge 220-300"]
}
