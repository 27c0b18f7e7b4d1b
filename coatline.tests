import ./core/recipe { Limits, Recipe }
import ./core/roller { Encoder }

const meter = 1_000_000
const second = 1_000_000

// A count is a millimeter. The gauges are 1, 2 and 5 meters along.
const small_line = Setup {
  encoder: Encoder {
    circumference: meter,
    counts_per_turn: 1000,
    max_speed: 10 * meter,
    max_count_gap: second,
  },
  lanes: 2,
  bare_at: meter,
  wet_at: 2 * meter,
  dry_at: 5 * meter,
  segment_length: meter,
  splice_margin: meter / 10,
  max_reading_gap: meter / 2,
  max_delay: second,
  recipe: Recipe { wet: Limits { low: 190, high: 210 }, dry: Limits { low: 95, high: 105 } },
}

const on_first_roll = Start { time: 0, count: 0, roll: 1, used: 0 }

// Drives an aligner a quarter of a second at a time. The foil's nth meter weighs 1000 n, so
// pairing the wrong readings gives a coat that's far out of limits.
type Bench {
  aligner: Aligner = Aligner.new(small_line, on_first_roll),
  time: Int = 0,
  millimeters: Int = 0,
  silent: (Gauge, Int)? = none,
}

fn bench_of(setup: Setup) -> Bench { Bench { aligner: Aligner.new(setup, on_first_roll) } }

fn Bench.run(edit self, seconds: Int, millimeters_per_tick: Int = 250) {
  for _ in 0..seconds * 4 {
    for lane in 0..2 {
      for (gauge, at, coat) in [(Gauge.bare, 1000, 0), (:wet, 2000, 200), (:dry, 5000, 100)] {
        weight = max(@millimeters - at, 0) / 1000 * 1000 + coat + lane
        if @silent != (gauge, lane) { @aligner.push_reading(@time, Int(gauge), lane, weight) }
      }
    }

    @time += second / 4
    @millimeters += millimeters_per_tick
    @aligner.push_count(@time, u32.wrap(@millimeters))
  }
}

// After this, any splice that was made before it is too late to go where it was made.
fn Bench.stand_over_ten_minutes(edit self) { @run(601, 0) }

fn Bench.stretches(edit self) -> List<Stretch> {
  var stretches = List<Stretch>()
  while @aligner.next_stretch() is some(stretch) { stretches.push(stretch) }
  stretches
}

// Gives each stretch's roll, its millimeters on that roll, and the first letter of each lane's
// grade.
fn Bench.report(edit self) -> Text {
  @stretches()
    .map(stretch => {
      grades = stretch.segments.map(segment => "{grade_name(segment.grade)[..1]}").join("")
      "{stretch.roll}:{stretch.start / 1000}-{stretch.end / 1000} {grades}"
    })
    .join(", ")
}

test "each lane's bare weight is taken from its own coated weights, seconds later" {
  var bench = Bench {}
  bench.run(8)
  stretches = bench.stretches()
  expect stretches.size == 2 and stretches[1].run_start == meter
  expect stretches[1].segments == [
    Segment { grade: :good, bare: 1000, wet: 1200, dry: 1100, wet_coat: 200, dry_coat: 100 },
    Segment { grade: :good, bare: 1001, wet: 1201, dry: 1101, wet_coat: 200, dry_coat: 100 },
  ]
}

test "stops, speed changes and rollbacks change nothing" {
  var bench = Bench {}
  bench.run(3)
  bench.run(600, 0)
  bench.run(5, 50)
  bench.run(2, -250)
  bench.run(3, 500)
  bench.run(60, 0)
  expect bench.report() == "1:0-1000 gg, 1:1000-2000 gg, 1:2000-3000 gg"
}

test "a gauge that drops out spoils only the foil and the lane that it missed" {
  var bench = Bench {}
  bench.run(3)
  bench.silent = (:wet, 1)
  bench.run(1)
  bench.silent = none
  bench.run(5)
  expect bench.report() == "1:0-1000 gg, 1:1000-2000 gm, 1:2000-3000 gg"
}

test "a stretch waits for readings that are delayed" {
  var bench = Bench {}
  bench.run(5)
  bench.silent = (:dry, 0)
  bench.run(1)
  expect bench.report() == ""
  bench.aligner.push_reading(5 * second + second / 2, Int(Gauge.dry), 0, 100)
  bench.run(1)
  expect bench.report() == "1:0-1000 gg"
}

test "finishing accounts for the foil that's still in the line" {
  var bench = Bench {}
  bench.run(6)
  bench.run(1, 25)
  bench.aligner.finish()
  expect bench.report()
    == "1:0-1000 gg, 1:1000-2000 mm, 1:2000-3000 mm, 1:3000-4000 mm, "
      + "1:4000-5000 mm, 1:5000-6000 mm, 1:6000-6100 mm"

  bench.aligner.finish()
  expect bench.report() == ""
  expect bench.aligner.push_count(bench.time + 1, 6100) fails :finished
  expect bench.aligner.push_reading(bench.time, Int(Gauge.dry), 0, 100) fails :finished
  expect bench.aligner.push_splice(bench.time, 2) fails :finished
}

test "foil that was wound back isn't reported when the run ends" {
  var bench = Bench {}
  bench.run(2)
  bench.run(1, -250)
  bench.aligner.finish()
  expect bench.report() == "1:0-1000 mm"
}

test "a bad reading is refused" {
  var bench = Bench {}
  bench.run(3)
  edit aligner = bench.aligner
  expect aligner.push_reading(3 * second, Int(Gauge.bare), each(-1, 2), 0) fails :unknown_lane
  expect aligner.push_reading(
    3 * second,
    Int(Gauge.bare),
    0,
    each(-1, 1_000_000_001),
  ) fails :impossible_weight
  expect aligner.push_reading(
    each(Int.min_value(), 2 * second - 1),
    Int(Gauge.wet),
    0,
    0,
  ) fails :late_reading
  expect aligner.push_reading(
    each(Int.max_value(), 5 * second + 1),
    Int(Gauge.wet),
    0,
    0,
  ) fails :early_reading
  expect aligner.push_reading(each(2 * second, 5 * second), Int(Gauge.wet), 0, 0) succeeds
}

expect Gauge.all.map(gauge => "{Int(gauge)} {gauge_name(gauge)}") == ["0 bare", "1 wet", "2 dry"]

test "an unknown gauge comes before any other problem" {
  var bench = Bench {}
  if each(false, true) { bench.aligner.finish() }
  gauge = each(Int.min_value(), -1, 3, 256)
  expect bench.aligner.push_reading(
    each(-1, 0),
    gauge,
    each(0, 2),
    each(-1, 0),
  ) fails :unknown_gauge
}

test "a splice changes the roll when it's made, and not when it reaches the gauges" {
  var bench = Bench {}
  bench.run(2)
  bench.aligner.push_splice(2 * second + second / 4, 2)
  bench.run(9)
  expect bench.report()
    == "1:0-1000 gg, 1:1000-2000 gg, 1:2000-2250 ss, 2:0-1000 ss, 2:1000-2000 gg"
}

test "splices can be reported in any order, and twice" {
  var bench = Bench {}
  bench.run(1)
  for (time, roll) in [(3, 3), (2, 2), (3, 3)] {
    bench.aligner.push_splice(time * second, u64(roll))
  }

  bench.run(10)
  expect bench.report() == "1:0-1000 gg, 1:1000-2000 ss, 2:0-1000 ss, 3:0-1000 ss, 3:1000-2000 gg"
}

test "foil that was wound back and cut off never lends its readings to the new roll" {
  var bench = Bench {}
  bench.run(4)
  bench.run(2, -250)
  bench.aligner.push_splice(bench.time, 2)
  bench.run(10)
  expect bench.report()
    == "1:0-1000 gg, 1:1000-2000 ss, 2:0-1000 ss, 2:1000-2000 ss, 2:2000-3000 ss, 2:3000-4000 gg"
}

// Gives the first lane's bare weight for each stretch, in thousands, or a dash if it has no
// weights.
fn Bench.bare_weights(edit self) -> Text {
  @stretches()
    .map(stretch => match stretch.segments[0] {
      Segment { bare: some(weight), .. } => "{weight / 1000}"
      Segment { wet: none, dry: none, wet_coat: none, dry_coat: none, .. } => "-"
      else => "?"
    })
    .join(" ")
}

test "a bare weight from foil that was cut off is never taken from the new roll's coat" {
  // The bare gauge has seen 3 meters, of which the last is cut off.
  var bench = Bench {}
  bench.run(4)
  bench.run(2, -250)
  bench.aligner.push_splice(bench.time, 2)
  bench.run(10)
  expect bench.bare_weights() == "0 1 - 3 4 5"
}

test "a rollback that brings back no weighed foil costs a splice no weights" {
  var bench = Bench {}
  bench.run(3)
  bench.run(1, -250)
  bench.aligner.push_splice(bench.time, 2)
  bench.run(8)
  expect bench.bare_weights() == "0 1 2 3"
}

test "a splice that's too late may have cut off any weighed foil that was wound back" {
  // Going back by a meter just brings the last weighed spot to the splicing point.
  (step, expected) = each((249, "0 1 2 3 4"), (250, "- - - 3 4"), (500, "- - - 3 4"))
  var bench = Bench {}
  bench.run(4)
  bench.run(1, -step)
  made_at = bench.time
  bench.run(1, step)
  bench.stand_over_ten_minutes()
  expect bench.aligner.push_splice(made_at, 2) fails :late_splice
  bench.run(7)
  expect bench.bare_weights() == expected
}

test "a splice that's made while the counts are down could be anywhere that the line went" {
  var bench = Bench {}
  bench.run(2)
  bench.aligner.push_splice(4 * second, 2)
  bench.aligner.push_count(6 * second, 6000)
  bench.aligner.finish()
  expect bench.report()
    == "1:0-1000 mm, 1:1000-2000 ss, 1:2000-3000 ss, 1:3000-4000 ss, 2:0-1000 ss, 2:1000-2000 ss"
}

test "a splice that's too late marks all the foil that it could be in" {
  var bench = Bench {}
  bench.run(6)
  bench.stand_over_ten_minutes()
  expect bench.report() == "1:0-1000 gg"
  expect bench.aligner.push_splice(3 * second, 2) fails :late_splice
  bench.run(8)
  expect bench.report()
    == "1:1000-2000 ss, 1:2000-3000 ss, 1:3000-4000 ss, 1:4000-5000 ss, "
      + "1:5000-6000 ss, 2:0-1000 ss, 2:1000-2000 gg"
}

test "a splice that's too late has a margin as far into the new roll as any other" {
  (margin, grades) = each((meter - 1, "gg"), (meter, "ss"))
  var bench = bench_of(Setup { ..small_line, splice_margin: margin })
  bench.run(1)
  bench.stand_over_ten_minutes()
  expect bench.aligner.push_splice(second / 2, 2) fails :late_splice
  bench.run(9)
  expect bench.report() == "1:0-1000 ss, 2:0-1000 ss, 2:1000-2000 {grades}, 2:2000-3000 gg"
}

test "the newer of two splices that are too late names the roll, whichever is reported first" {
  var bench = Bench {}
  bench.run(2)
  bench.stand_over_ten_minutes()
  splices: List<(Int, RollId)> = [(second / 2, 2), (second, 3)]
  for (time, roll) in each(splices, splices.reversed()) {
    expect bench.aligner.push_splice(time, roll) fails :late_splice
  }

  bench.run(8)
  expect bench.report() == "1:0-1000 ss, 1:1000-2000 ss, 3:0-1000 ss, 3:1000-2000 gg"
}

test "a splice that's too late doesn't undo a newer one" {
  var bench = Bench {}
  bench.aligner.push_splice(second, 3)
  bench.run(2)
  bench.stand_over_ten_minutes()
  expect bench.aligner.push_splice(each(Int.min_value(), second - 1), 2) fails :late_splice
  bench.run(8)
  expect bench.report() == "1:0-1000 ss, 3:0-1000 ss, 3:1000-2000 ss, 3:2000-3000 gg"
}

test "a late splice may be from the run's first moment, and no earlier" {
  var bench = Bench { aligner: Aligner.new(small_line, Start { ..on_first_roll, time: second }) }
  bench.time = second
  bench.run(3)
  expect bench.aligner.push_splice(second, 2) succeeds
  expect bench.aligner.push_splice(second - 1, 3) fails :late_splice
  expect bench.aligner.push_splice(2 * second, 4) succeeds
  bench.run(7)
  expect bench.report() == "2:0-1000 ss, 4:0-1000 ss, 4:1000-2000 ss, 4:2000-3000 gg"
}

test "a splice from a long gap in the counts isn't late while the count that ended it is new" {
  var bench = Bench {}
  bench.aligner.push_count(700 * second, 2000)
  expect bench.aligner.push_splice(70 * second, 2) succeeds
  bench.aligner.finish()
  expect bench.report() == "1:0-200 ss, 2:0-1000 ss, 2:1000-1800 ss"
}

test "a splice after the last count marks the end of the run" {
  var bench = Bench {}
  bench.run(2)
  if each(false, true) {
    expect bench.aligner.push_splice(Int.max_value(), 2) fails :early_splice
  } else {
    bench.aligner.push_splice(2 * second, 2)
  }

  bench.aligner.finish()
  expect bench.report() == "1:0-1000 mm, 1:1000-2000 ss"
}

test "a splice after the last count has a margin before it" {
  (margin, grades) = each((meter - 1, "mm"), (meter, "ss"))
  var bench = bench_of(Setup { ..small_line, splice_margin: margin })
  bench.run(2)
  bench.aligner.push_splice(bench.time, 2)
  bench.aligner.finish()
  expect bench.report() == "1:0-1000 {grades}, 1:1000-2000 ss"
}

test "foil that a splice after the last count cut off isn't reported" {
  var bench = Bench {}
  bench.run(9)
  bench.run(7, -250)
  bench.aligner.push_splice(bench.time, 1)
  bench.aligner.finish()
  expect bench.report() == "1:0-1000 gg, 1:1000-2000 ss"
}

test "a splice in foil that's already been reported takes effect from the next stretch" {
  var bench = Bench {}
  bench.run(7)
  expect bench.report() == "1:0-1000 gg"
  bench.run(7, -250)
  bench.aligner.push_splice(bench.time, 2)
  bench.run(9)
  expect bench.report() == "2:0-1000 ss, 2:1000-2000 ss"
}

test "a counter that jumps during a stop, and stays there, adds no length" {
  var bench = Bench {}
  bench.run(2)
  for tick in 1..=4 {
    expect bench.aligner.push_count(bench.time + tick * second / 4, 9000) fails :impossible_jump
  }

  expect bench.aligner.push_count(bench.time + 2 * second, 9000) fails :position_lost
  bench.aligner.finish()
  expect bench.report() == "1:0-1000 mm, 1:1000-2000 mm"
}

test "the position is lost if the counts are down for long enough to hide a wrap" {
  // This counter goes all the way around in 4295 meters, and the line runs for 4294.
  encoder = Encoder { ..small_line.encoder, counts_per_turn: meter }
  var aligner = Aligner.new(Setup { ..small_line, encoder }, on_first_roll)
  expect aligner.push_count(4294 * second, u32.wrap(4294 * meter)) fails :impossible_jump
  expect aligner.push_count(4295 * second, u32.wrap(4295 * meter)) fails :position_lost
}

test "a count that's stamped years ahead doesn't end the run" {
  var bench = Bench {}
  bench.run(2)
  expect bench.aligner.push_count(1_800_000_000 * second, 2000) fails :impossible_jump
  bench.run(6)
  expect bench.report() == "1:0-1000 gg, 1:1000-2000 gg"
}

test "foil isn't handed out as good once a splice has been pushed that's in it" {
  // The first 4 meters have passed the last gauge, but the line goes back to 2.5.
  var bench = Bench {}
  bench.run(9)
  bench.run(13, -125)
  bench.aligner.push_splice(bench.time, 2)
  expect bench.report() == ""
  bench.run(7)
  expect bench.report() == "1:0-1000 gg, 1:1000-2000 gg, 1:2000-2500 ss, 2:0-1000 ss"
}

test "a new roll gets no foil until some has been unwound from it" {
  var bench = Bench {}
  bench.run(9)
  bench.run(7, -250)
  bench.aligner.push_splice(bench.time, 2)
  bench.run(3, 0)
  expect bench.stretches().all(stretch => stretch.roll == 1)
  bench.run(1, 125)
  bench.aligner.finish()
  expect bench.stretches().filter(stretch => stretch.roll == 2).map(each => each.end) == [meter / 2]
}

test "a roll that's spliced on behind the run's start is covered from its own start" {
  var bench = Bench {}
  bench.run(2, -250)
  bench.aligner.push_splice(bench.time, 2)
  bench.run(3)
  bench.aligner.finish()
  expect bench.stretches().map(each => (each.roll, each.start / meter, each.run_start / meter))
    == [(2, 0, -2), (2, 1, -1), (2, 2, 0)]
}

test "after a splice that's too late, fresh foil from behind the run's start keeps its weights" {
  var bench = Bench {}
  bench.run(2, -250)
  bench.aligner.push_splice(bench.time, 2)
  bench.run(5)
  bench.stand_over_ten_minutes()
  expect bench.aligner.push_splice(3 * second, 3) fails :late_splice
  bench.run(5)
  expect bench.bare_weights() == "- 0 0 1"
}
