// Changes the product on the line in README.md's example.

import ../coatline { Aligner }
import ../core/recipe { Bounds, LaneLimits, NumberedRecipe }
import ../core/setup { Setup }
import ./line { Line, example, meter, on_roll_101, second, tick }

const light = LaneLimits {
  wet: Bounds { low: 290_000, high: 310_000 },
  dry: Bounds { low: 175_000, high: 185_000 },
}

const heavy = LaneLimits {
  wet: Bounds { low: 320_000, high: 340_000 },
  dry: Bounds { low: 190_000, high: 206_000 },
}

const recipe_7 = NumberedRecipe { number: 7, lanes: [heavy] }

const with_coater = Setup { ..example, coater_at: 7 * meter, run_in: 3 * meter }

fn line_with_coater(heavy_from: Int? = none) -> Line {
  Line { aligner: Aligner.new(with_coater, on_roll_101), heavy_from }
}

test "a run that begins on a recipe has no changeover" {
  setup = each(example, with_coater)
  var line = Line { aligner: Aligner.on_recipe(setup, on_roll_101, recipe_7), heavy_from: 0 }
  expect line.finish(:recipes) == ["101 0-220 #7 good", "101 220-300 #7 missing_gauge"]
}

const changed_at_93_5_meters: List<Text> = [
  "101 0-93.5 #0 good",
  "101 93.5-96.5 #7 changeover",
  "101 96.5-219.5 #7 good",
  "101 219.5-300 #7 missing_gauge",
]

test "a change begins at the foil that was at the coater, and segments start afresh there" {
  var line = line_with_coater(heavy_from: 93_500_000)
  line.run_until(1005 * tick)
  expect line.aligner.push_change(1005 * tick, recipe_7) succeeds
  expect line.finish(:recipes) == changed_at_93_5_meters
  expect line.stretches[93..95].map(each => (each.start / 1000, each.end / 1000))
    == [(93_000, 93_500), (93_500, 94_500)]
}

test "each lane has its own limits, and an unused one needs no readings" {
  aligner = Aligner.new(Setup { ..with_coater, lanes: 3 }, on_roll_101)
  var line = Line { aligner, heavy_from: 93 * meter, lanes_read: 3 }
  line.run_until(100 * second)
  recipe_8 = NumberedRecipe { number: 8, lanes: [heavy, light, none] }
  expect line.aligner.push_change(100 * second, recipe_8) succeeds
  line.run_until(200 * second - tick)
  line.lanes_read = 2
  expect line.finish(:recipes) == [
    "101 0-93 #0 good good good",
    "101 93-96 #8 changeover changeover unused",
    "101 96-220 #8 good out_of_limits unused",
    "101 220-300 #8 missing_gauge missing_gauge unused",
  ]

  expect line.stretches[100].start == 100 * meter
  expect line.stretches[100].segments[2].dry_coat == 198_000
}

test "a splice comes before a changeover, and the new roll's positions carry on through a change" {
  var line = line_with_coater(heavy_from: 100_300_000)
  line.run_until(1073 * tick)
  expect line.aligner.push_change(1073 * tick, recipe_7) succeeds
  line.run_until(120 * second)
  expect line.aligner.push_splice(100 * second, 102) succeeds
  expect line.finish(:recipes) == [
    "101 0-99 #0 good",
    "101 99-100 #0 splice",
    "102 0-0.3 #0 splice",
    "102 0.3-1.3 #7 splice",
    "102 1.3-3.3 #7 changeover",
    "102 3.3-119.3 #7 good",
    "102 119.3-200 #7 missing_gauge",
  ]
}

test "a change in a gap in the counts has all the foil that was coated then in its changeover" {
  var line = line_with_coater(heavy_from: 94 * meter)
  line.run_until(100 * second)
  line.is_counting = false
  line.run_until(101 * second)
  expect line.aligner.push_change(101 * second, recipe_7) succeeds
  line.run_until(102 * second - tick)
  line.is_counting = true
  expect line.finish(:recipes) == [
    "101 0-20 #0 good",
    "101 20-22 #0 missing_gauge",
    "101 22-90 #0 good",
    "101 90-92 #0 missing_gauge",
    "101 92-93 #0 good",
    "101 93-94 #0 changeover",
    "101 94-98 #7 changeover",
    "101 98-100 #7 missing_gauge",
    "101 100-220 #7 good",
    "101 220-300 #7 missing_gauge",
  ]
}

test "a change that's refused changes nothing" {
  var line = line_with_coater()
  line.run_until(100 * second)
  bad_lanes: List<List<LaneLimits?>> = [
    [heavy, heavy],
    [LaneLimits { ..heavy, wet: Bounds { low: 340_000, high: 320_000 } }],
    [LaneLimits { ..heavy, dry: Bounds { low: -1, high: 206_000 } }],
  ]

  for lanes in bad_lanes {
    recipe = NumberedRecipe { number: 7, lanes }
    expect line.aligner.push_change(100 * second, recipe) fails :bad_recipe
  }

  expect line.aligner.push_change(1031 * tick, recipe_7) fails :early_change
  expect line.finish(:recipes) == ["101 0-220 #0 good", "101 220-300 #0 missing_gauge"]
}

test "a change may be ahead of the counts by the delay and the longest gap" {
  var line = line_with_coater()
  line.run_until(100 * second)
  expect line.aligner.push_change(103 * second, recipe_7) succeeds
  expect line.finish(:recipes)[..3]
    == ["101 0-96 #0 good", "101 96-99 #7 changeover", "101 99-220 #7 out_of_limits"]
}

test "the first refusal that applies is returned" {
  (early, bad) = (Int.max_value(), NumberedRecipe { number: 7, lanes: [] })
  var aligner = Aligner.new(with_coater, on_roll_101)
  expect aligner.push_change(early, bad) fails :bad_recipe

  aligner = Aligner.new(example, on_roll_101)
  expect aligner.push_change(each(0, early), each(recipe_7, bad)) fails :no_coater
  aligner.finish()
  expect aligner.push_change(early, bad) fails :finished
}

test "a change never extends the run backward" {
  var line = line_with_coater(heavy_from: 0)
  line.run_until(5 * second)
  expect line.aligner.push_change(5 * second, recipe_7) succeeds
  expect line.finish(:recipes)
    == ["101 0-1 #7 changeover", "101 1-220 #7 good", "101 220-300 #7 missing_gauge"]
}

test "a change that's still waiting at the end counts as made at the last count" {
  var line = line_with_coater()
  line.run_until(300 * second)
  expect line.aligner.push_change(each(300, 303) * second, recipe_7) succeeds
  expect line.finish(:recipes)[1..]
    == ["101 220-293 #0 missing_gauge", "101 293-300 #7 missing_gauge"]
}

test "a late change goes where it was made, until foil beyond that is handed out" {
  var line = line_with_coater(heavy_from: 93_500_000)
  line.run_until(1759 * tick)
  expect line.stretches.size == 93
  expect line.aligner.push_change(1005 * tick, recipe_7) succeeds
  expect line.finish(:recipes) == changed_at_93_5_meters

  var in_time = line_with_coater(heavy_from: 93_500_000)
  in_time.run_until(1005 * tick)
  in_time.aligner.push_change(1005 * tick, recipe_7)
  _ = in_time.finish()
  expect line.stretches == in_time.stretches
}

test "a change that's too late has all the coated foil in the line in its changeover" {
  var line = line_with_coater(heavy_from: 93_500_000)
  line.run_until(176 * second)
  expect line.stretches.size == 94
  expect line.aligner.push_change(1005 * tick, recipe_7) fails :late_change
  expect line.finish(:recipes) == [
    "101 0-93 #0 good",
    "101 93-94 #0 out_of_limits",
    "101 94-167 #0 changeover",
    "101 167-170 #7 changeover",
    "101 170-220 #7 good",
    "101 220-300 #7 missing_gauge",
  ]
}

test "foil may have been handed out right up to where a late change's changeover begins" {
  var line = line_with_coater(heavy_from: 93 * meter)
  line.run_until(175 * second)
  expect line.aligner.push_change(100 * second, recipe_7) succeeds
  expect line.aligner.push_change(100 * second - 1, recipe_7) fails :late_change
}

test "coated foil keeps its recipe after a rollback, and the newest change wins" {
  var line = line_with_coater(heavy_from: 93 * meter)
  line.run_until(100 * second)
  line.run_until(105 * second, -meter)
  line.run_until(108 * second, 0)
  expect line.aligner.push_change(108 * second, recipe_7) succeeds
  line.run_until(110 * second, 0)
  line.run_until(120 * second)
  recipe_9 = NumberedRecipe { number: 9, lanes: [light] }
  expect line.aligner.push_change(106 * second, recipe_9) succeeds
  expect line.finish(:recipes) == [
    "101 0-93 #0 good",
    "101 93-96 #7 changeover",
    "101 96-205 #7 good",
    "101 205-285 #7 missing_gauge",
  ]
}

test "a change may be ten minutes late, and no more" {
  var line = line_with_coater(heavy_from: 93 * meter)
  line.run_until(100 * second)
  line.run_until(710 * second, 0)
  expect line.aligner.push_change(110 * second, recipe_7) succeeds
  expect line.aligner.push_change(110 * second - 1, recipe_7) fails :late_change
}

test "a change from a long gap in the counts isn't late until the count that ended it is old" {
  var aligner = Aligner.new(with_coater, on_roll_101)
  aligner.push_count(700 * second, 20_000)
  aligner.push_count(702 * second - 1, 20_000)
  expect aligner.push_change(70 * second, recipe_7) succeeds
  aligner.push_count(702 * second, 20_000)
  expect aligner.push_change(70 * second, recipe_7) fails :late_change
}

test "a change from before the run has a changeover, and changes no recipe" {
  var line = line_with_coater()
  line.run_until(20 * second)
  expect line.aligner.push_change(each(-1, Int.min_value()), recipe_7) fails :late_change
  expect line.finish(:recipes)
    == ["101 0-14 #0 changeover", "101 14-220 #0 good", "101 220-300 #0 missing_gauge"]
}

test "a part-used roll's positions carry on through a change" {
  var line = line_with_coater()
  line.run_until(100 * second)
  line.aligner.push_splice_used(100 * second, 102, 250 * meter)
  line.run_until(127_500_000)
  line.aligner.push_change(127_500_000, NumberedRecipe { number: 7, lanes: [light] })
  expect line.finish(:recipes) == [
    "101 0-99 #0 good",
    "101 99-100 #0 splice",
    "102 250-251 #0 splice",
    "102 251-270.5 #0 good",
    "102 270.5-273.5 #7 changeover",
    "102 273.5-369.5 #7 good",
    "102 369.5-450 #7 missing_gauge",
  ]
}

test "a change that's made in a long outage is lost unless it's pushed again" {
  (is_pushed_again, recipe) = (each(false, true), NumberedRecipe { number: 7, lanes: [light] })
  var line = line_with_coater()
  line.run_until(100 * second)
  (line.is_counting, line.lanes_read) = (false, 0)
  line.run_until(105 * second)
  expect line.aligner.push_change(105 * second, recipe) fails :early_change
  line.run_until(110 * second - tick)
  (line.is_counting, line.lanes_read) = (true, 1)
  line.run_until(110 * second)
  if is_pushed_again {
    expect line.aligner.push_change(105 * second, recipe) succeeds
  }

  expect line.finish() == [
    "101 0-20 good",
    "101 20-30 missing_gauge",
    "101 30-90 good",
    "101 90-108 missing_gauge",
    "101 108-220 good",
    "101 220-300 missing_gauge",
  ]

  changed_at = if is_pushed_again { 98 * meter } else { 300 * meter }
  expect line.stretches.all(each => each.recipe == if each.start < changed_at { 0 } else { 7 })
}
