// Checks which readings count on the line in README.md's example, and for how much.

import ./line { Line, meter, second, tick }

test "an uncoated patch is found when counts come faster than they change" {
  // Two counts are pushed for each millimeter. The wet and the dry gauge each find no coat once.
  var line = Line { count_every: 1000, read_every: 101_000 }
  speed = meter / 2
  line.push_readings()
  line.run_until(61_003_000, speed)
  line.wet = [40_000]
  line.run_until(61_004_000, speed)
  line.wet = [340_000]
  line.run_until(200_989_000, speed)
  line.dry = [40_000]
  line.run_until(200_990_000, speed)
  line.dry = [220_000]
  line.run_until(360 * second, speed)

  expect line.report() == ["101 0-20 good", "101 20-21 out_of_limits", "101 21-99 good"]
  patch = line.stretches[20].segments[0]
  expect patch.wet_coat == 284_850 and patch.dry_coat == 170_910
}

test "sound foil is good when counts come faster than they change" {
  (count_every, speed, until, expected) = each(
    (1000, meter / 2, 360 * second, "101 0-99 good"),
    (10_000, meter / 20, 1802 * second, "101 0-10 good"),
  )

  var line = Line { count_every }
  line.push_readings()
  line.run_until(until, speed)
  expect line.report() == [expected]
}

test "the spot where the line stops keeps its earliest reading" {
  var line = Line {}
  line.run_until(100_500_000)
  line.wet = [40_000]
  line.run_until(160_500_000, 0)
  line.wet = [340_000]
  expect line.finish()[0] == "101 0-160 good"
  expect line.stretches[90].segments[0].wet_coat == 300_000
}

test "the spot where the line turns back keeps its earliest reading" {
  var line = Line {}
  line.run_until(100_400_000)
  line.wet = [40_000]
  line.run_until(100_500_000)
  line.wet = [340_000]
  line.run_until(101 * second, -meter)
  expect line.finish()[1] == "101 90-91 out_of_limits"
}

test "the reading of a stop's spot isn't used once a splice has cut that spot off" {
  // The spot is at 98 meters, so backing up by 2 leaves it just on the far side of the joint.
  back = each(5, 2)
  var line = Line { bare: [45_000] }
  line.run_until(100 * second)
  line.run_until(110 * second, 0)
  line.run_until((110 + back) * second, -meter)
  line.run_until(117 * second - tick, 0)
  line.bare = [40_000]
  line.run_until(each(117, 120) * second, 0)
  line.aligner.push_splice(117 * second, 102)
  line.run_until(120 * second, 0)

  expect line.finish().has("102 {back + 1}-100 good")
  new_roll = line.stretches.filter(stretch => stretch.roll == 102)
  expect new_roll[..back + 1].all(stretch => stretch.segments[0].grade is :splice)
  expect new_roll.all(stretch => stretch.segments[0].bare is none | some(40_000))
  expect new_roll[back - 2].segments[0].bare == 40_000
}

// Every gauge gives as many readings at a time as the wet one, which gives all of `wet`.
fn line_with_tied_readings(wet: List<Int>, read_every: Int) -> Line {
  var line = Line { read_every, bare: wet.map(_ => 40_000), wet, dry: wet.map(_ => 220_000) }
  line.push_readings()
  line.run_until(182 * second)
  line
}

test "a heavy coat is out of limits when its readings share a time, in any order" {
  wet: List<Int> = [353_000, 357_000, 351_000, 355_000, 349_000]
  line = line_with_tied_readings(each(wet, wet.reversed(), wet.sorted()), 50_000)
  expect line.report() == ["101 0-100 out_of_limits"]
  expect line.stretches.all(stretch => stretch.segments[0].wet_coat == 313_000)
}

test "the mean of one time's readings has a half rounded up, and leaves out a refused one" {
  cases: List<(List<Int>, Int)> = [([340_000, 340_001], 300_001), ([340_000, -1, 340_004], 300_002)]
  for (wet, coat) in cases {
    line = line_with_tied_readings(wet, tick)
    expect line.report() == ["101 0-100 good"]
    expect line.stretches.all(stretch => stretch.segments[0].wet_coat == coat)
  }
}

test "a reading that's pushed twice weighs twice in its time's mean" {
  cases: List<(List<Int>, Int)> = [
    ([340_000, 346_000], 303_000),
    ([340_000, 340_000, 346_000], 302_000),
  ]

  for (wet, coat) in cases {
    var line = Line { wet }
    expect line.finish() == ["101 0-220 good", "101 220-300 missing_gauge"]
    expect line.stretches[..220].all(stretch => stretch.segments[0].wet_coat == coat)
  }
}

// Reads every 10 ms, but the dry gauge gives nothing strictly between the two times.
fn report_after_dry_skip(from: Int, to: Int) -> List<Text> {
  var line = Line { read_every: 10_000 }
  line.run_until(from)
  line.dry = []
  line.run_until(to - line.read_every)
  line.dry = [220_000]
  line.finish()
}

test "a gauge may skip nearly twice as much across a border as within a segment" {
  expect report_after_dry_skip(100_760_000, 101_240_000)
    == ["101 0-220 good", "101 220-300 missing_gauge"]

  expect report_after_dry_skip(100_260_000, 100_740_000)
    == ["101 0-20 good", "101 20-21 missing_gauge", "101 21-220 good", "101 220-300 missing_gauge"]
}
