// Changes the product on the line in README.md's example.

import ../coatline { Aligner, Stretch }
import ../core/lane { Gauge }
import ../core/recipe { Bounds, LaneLimits, NumberedRecipe }
import ../core/setup { Setup }
import ./example { example, meter, on_roll_101, second, tick }

const light = LaneLimits {
  wet: Bounds { low: 290_000, high: 310_000 },
  dry: Bounds { low: 175_000, high: 185_000 },
}

const heavy = LaneLimits {
  wet: Bounds { low: 320_000, high: 340_000 },
  dry: Bounds { low: 190_000, high: 206_000 },
}

const recipe_7 = NumberedRecipe { number: 7, lanes: [heavy] }

const with_coater = Setup { ..example, coater_at: 7 * meter, run_in: 3 * meter }

type Line {
  aligner: Aligner = Aligner.new(with_coater, on_roll_101),
  // The foil is heavy from this many millimeters into the run.
  heavy_from: Int,
  // How many lanes get readings, from the first on.
  lanes_read: Int = 1,
  // The times at which no count is pushed.
  no_counts: List<Int> = [],
  time: Int = 0,
  millimeters: Int = 0,
  stretches: List<Stretch> = [],
}

// Each tick has a count and its readings, and then takes the stretches that are ready.
fn Line.run_until(edit self, time: Int, meters_per_second: Int = 1) {
  while @time < time {
    @time += tick
    @millimeters += 100 * meters_per_second
    if not @no_counts.has(@time) { @aligner.push_count(@time, u32.wrap(@millimeters)) }
    for lane in 0..@lanes_read {
      for gauge in Gauge.all {
        @aligner.push_reading(@time, Int(gauge), lane, @weight_at(gauge))
      }
    }

    @collect()
  }
}

fn Line.weight_at(self, gauge: Gauge) -> Int {
  match gauge {
    :bare => 40_000
    :wet => if @millimeters - 10_000 >= @heavy_from { 370_000 } else { 340_000 }
    :dry => if @millimeters - 80_000 >= @heavy_from { 238_000 } else { 220_000 }
  }
}

fn Line.collect(edit self) {
  while @aligner.next_stretch() is some(stretch) { @stretches.push(stretch) }
}

// Ends the run at 300 seconds, and describes each series of like stretches.
fn Line.finish(edit self) -> List<Text> {
  @run_until(300 * second)
  @aligner.finish()
  @collect()

  var report = List<Text>(), start = 0
  for i, stretch in @stretches {
    kind = kind_of(stretch)
    if i == 0 or kind_of(@stretches[i - 1]) != kind { start = stretch.start }
    if @stretches.get(i + 1) is some(next) and kind_of(next) == kind { continue }
    report.push("{kind} {F64(start) / 1e6}-{F64(stretch.end) / 1e6}")
  }

  report
}

// Gives its roll, its recipe and each lane's grade.
fn kind_of(stretch: Stretch) -> Text {
  grades = stretch.segments.map(segment => "{segment.grade}").join(" ")
  "{stretch.roll} #{stretch.recipe} {grades}"
}

test "a run that begins on a recipe has no changeover" {
  setup = each(example, with_coater)
  var line = Line { aligner: Aligner.on_recipe(setup, on_roll_101, recipe_7), heavy_from: 0 }
  expect line.finish() == ["101 #7 good 0-220", "101 #7 missing_gauge 220-300"]
}

const changed_at_93_5_meters: List<Text> = [
  "101 #0 good 0-93.5",
  "101 #7 changeover 93.5-96.5",
  "101 #7 good 96.5-219.5",
  "101 #7 missing_gauge 219.5-300",
]

test "a change begins at the foil that was at the coater, and segments start afresh there" {
  var line = Line { heavy_from: 93_500 }
  line.run_until(1005 * tick)
  expect line.aligner.push_change(1005 * tick, recipe_7) succeeds
  expect line.finish() == changed_at_93_5_meters
  expect line.stretches[93..95].map(each => (each.start / 1000, each.end / 1000))
    == [(93_000, 93_500), (93_500, 94_500)]
}

test "each lane has its own limits, and an unused one needs no readings" {
  aligner = Aligner.new(Setup { ..with_coater, lanes: 3 }, on_roll_101)
  var line = Line { aligner, heavy_from: 93_000, lanes_read: 3 }
  line.run_until(100 * second)
  recipe_8 = NumberedRecipe { number: 8, lanes: [heavy, light, none] }
  expect line.aligner.push_change(100 * second, recipe_8) succeeds
  line.run_until(200 * second - tick)
  line.lanes_read = 2
  expect line.finish() == [
    "101 #0 good good good 0-93",
    "101 #8 changeover changeover unused 93-96",
    "101 #8 good out_of_limits unused 96-220",
    "101 #8 missing_gauge missing_gauge unused 220-300",
  ]

  expect line.stretches[100].start == 100 * meter
  expect line.stretches[100].segments[2].dry_coat == 198_000
}

test "a splice comes before a changeover, and the new roll's positions carry on through a change" {
  var line = Line { heavy_from: 100_300 }
  line.run_until(1073 * tick)
  expect line.aligner.push_change(1073 * tick, recipe_7) succeeds
  line.run_until(120 * second)
  expect line.aligner.push_splice(100 * second, 102) succeeds
  expect line.finish() == [
    "101 #0 good 0-99",
    "101 #0 splice 99-100",
    "102 #0 splice 0-0.3",
    "102 #7 splice 0.3-1.3",
    "102 #7 changeover 1.3-3.3",
    "102 #7 good 3.3-119.3",
    "102 #7 missing_gauge 119.3-200",
  ]
}

test "a change in a gap in the counts has all the foil that was coated then in its changeover" {
  var line = Line { heavy_from: 94_000, no_counts: List.filled_by(19, i => (1001 + i) * tick) }
  line.run_until(101 * second)
  expect line.aligner.push_change(101 * second, recipe_7) succeeds
  expect line.finish() == [
    "101 #0 good 0-20",
    "101 #0 missing_gauge 20-22",
    "101 #0 good 22-90",
    "101 #0 missing_gauge 90-92",
    "101 #0 good 92-93",
    "101 #0 changeover 93-94",
    "101 #7 changeover 94-98",
    "101 #7 missing_gauge 98-100",
    "101 #7 good 100-220",
    "101 #7 missing_gauge 220-300",
  ]
}

const never_heavy = 1_000_000

test "a change that's refused changes nothing" {
  var line = Line { heavy_from: never_heavy }
  line.run_until(100 * second)
  bad_lanes: List<List<LaneLimits?>> = [
    [heavy, heavy],
    [LaneLimits { ..heavy, wet: Bounds { low: 340_000, high: 320_000 } }],
    [LaneLimits { ..heavy, dry: Bounds { low: -1, high: 206_000 } }],
  ]

  for lanes in bad_lanes {
    recipe = NumberedRecipe { number: 7, lanes }
    expect line.aligner.push_change(100 * second, recipe) fails :bad_recipe
  }

  expect line.aligner.push_change(1031 * tick, recipe_7) fails :early_change
  expect line.finish() == ["101 #0 good 0-220", "101 #0 missing_gauge 220-300"]
}

test "a change may be ahead of the counts by the delay and the longest gap" {
  var line = Line { heavy_from: never_heavy }
  line.run_until(100 * second)
  expect line.aligner.push_change(103 * second, recipe_7) succeeds
  expect line.finish()[..3]
    == ["101 #0 good 0-96", "101 #7 changeover 96-99", "101 #7 out_of_limits 99-220"]
}

test "the first refusal that applies is returned" {
  (early, bad) = (Int.max_value(), NumberedRecipe { number: 7, lanes: [] })
  var aligner = Aligner.new(with_coater, on_roll_101)
  expect aligner.push_change(early, bad) fails :bad_recipe

  aligner = Aligner.new(example, on_roll_101)
  expect aligner.push_change(each(0, early), each(recipe_7, bad)) fails :no_coater
  aligner.finish()
  expect aligner.push_change(early, bad) fails :finished
}

test "a change never extends the run backward" {
  var line = Line { heavy_from: 0 }
  line.run_until(5 * second)
  expect line.aligner.push_change(5 * second, recipe_7) succeeds
  expect line.finish()
    == ["101 #7 changeover 0-1", "101 #7 good 1-220", "101 #7 missing_gauge 220-300"]
}

test "a change that's still waiting at the end counts as made at the last count" {
  var line = Line { heavy_from: never_heavy }
  line.run_until(300 * second)
  expect line.aligner.push_change(each(300, 303) * second, recipe_7) succeeds
  expect line.finish()[1..] == ["101 #0 missing_gauge 220-293", "101 #7 missing_gauge 293-300"]
}

test "a late change goes where it was made, until foil beyond that is handed out" {
  var line = Line { heavy_from: 93_500 }
  line.run_until(1759 * tick)
  expect line.stretches.size == 93
  expect line.aligner.push_change(1005 * tick, recipe_7) succeeds
  expect line.finish() == changed_at_93_5_meters

  var in_time = Line { heavy_from: 93_500 }
  in_time.run_until(1005 * tick)
  in_time.aligner.push_change(1005 * tick, recipe_7)
  _ = in_time.finish()
  expect line.stretches == in_time.stretches
}

test "a change that's too late has all the coated foil in the line in its changeover" {
  var line = Line { heavy_from: 93_500 }
  line.run_until(176 * second)
  expect line.stretches.size == 94
  expect line.aligner.push_change(1005 * tick, recipe_7) fails :late_change
  expect line.finish() == [
    "101 #0 good 0-93",
    "101 #0 out_of_limits 93-94",
    "101 #0 changeover 94-167",
    "101 #7 changeover 167-170",
    "101 #7 good 170-220",
    "101 #7 missing_gauge 220-300",
  ]
}

test "foil may have been handed out right up to where a late change's changeover begins" {
  var line = Line { heavy_from: 93_000 }
  line.run_until(175 * second)
  expect line.aligner.push_change(100 * second, recipe_7) succeeds
  expect line.aligner.push_change(100 * second - 1, recipe_7) fails :late_change
}

test "coated foil keeps its recipe after a rollback, and the newest change wins" {
  var line = Line { heavy_from: 93_000 }
  line.run_until(100 * second)
  line.run_until(105 * second, -1)
  line.run_until(108 * second, 0)
  expect line.aligner.push_change(108 * second, recipe_7) succeeds
  line.run_until(110 * second, 0)
  line.run_until(120 * second)
  recipe_9 = NumberedRecipe { number: 9, lanes: [light] }
  expect line.aligner.push_change(106 * second, recipe_9) succeeds
  expect line.finish() == [
    "101 #0 good 0-93",
    "101 #7 changeover 93-96",
    "101 #7 good 96-205",
    "101 #7 missing_gauge 205-285",
  ]
}

test "a change may be ten minutes late, and no more" {
  var line = Line { heavy_from: 93_000 }
  line.run_until(100 * second)
  line.run_until(710 * second, 0)
  expect line.aligner.push_change(110 * second, recipe_7) succeeds
  expect line.aligner.push_change(110 * second - 1, recipe_7) fails :late_change
}

test "a change from a long gap in the counts isn't late until the count that ended it is old" {
  var aligner = Aligner.new(with_coater, on_roll_101)
  aligner.push_count(700 * second, 20_000)
  aligner.push_count(702 * second - 1, 20_000)
  expect aligner.push_change(70 * second, recipe_7) succeeds
  aligner.push_count(702 * second, 20_000)
  expect aligner.push_change(70 * second, recipe_7) fails :late_change
}

test "a change from before the run has a changeover, and changes no recipe" {
  var line = Line { heavy_from: never_heavy }
  line.run_until(20 * second)
  expect line.aligner.push_change(each(-1, Int.min_value()), recipe_7) fails :late_change
  expect line.finish()
    == ["101 #0 changeover 0-14", "101 #0 good 14-220", "101 #0 missing_gauge 220-300"]
}

test "a part-used roll's positions carry on through a change" {
  var line = Line { heavy_from: 1_000_000 }
  line.run_until(100 * second)
  line.aligner.push_splice_used(100 * second, 102, 250 * meter)
  line.run_until(127_500_000)
  line.aligner.push_change(127_500_000, NumberedRecipe { number: 7, lanes: [light] })
  expect line.finish() == [
    "101 #0 good 0-99",
    "101 #0 splice 99-100",
    "102 #0 splice 250-251",
    "102 #0 good 251-270.5",
    "102 #7 changeover 270.5-273.5",
    "102 #7 good 273.5-369.5",
    "102 #7 missing_gauge 369.5-450",
  ]
}
