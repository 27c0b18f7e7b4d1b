const limits = LaneLimits {
  wet: Bounds { low: 190, high: 210 },
  dry: Bounds { low: 95, high: 105 },
}

const plain = Conditions { limits, has_splice: false, is_changeover: false }

fn grade_of(bare: Weight?, wet: Weight?, dry: Weight?, has_splice: Bool) -> Grade {
  Conditions { ..plain, has_splice }.judge(bare, wet, dry).grade
}

test grade_of {
  40, 230, 135, false   => :good
  40, 250, 145, false   => :good
  40, 229, 140, false   => :out_of_limits
  40, 251, 140, false   => :out_of_limits
  40, 240, 134, false   => :out_of_limits
  40, 240, 146, false   => :out_of_limits
  none, 200, 100, false => :missing_gauge
  40, none, 140, false  => :missing_gauge
  40, 999, none, false  => :missing_gauge
  40, 240, 140, true    => :splice
  40, 240, none, true   => :splice
}

test "a coat is given wherever both of its weights are known, even if it's negative" {
  segment = plain.judge(40, none, 38)
  expect segment.wet_coat is none and segment.dry_coat == -2
}

test "an unused lane needs no readings, but gives those it has, and a splice comes first" {
  (has_splice, grade) = each((false, Grade.unused), (true, Grade.splice))
  segment = Conditions { ..plain, limits: none, has_splice }.judge(40, each(none, 240), 140)
  expect segment.grade == grade and segment.dry_coat == 100
}

test "a changeover gives its weights, and only comes before the limits" {
  changeover = Conditions { ..plain, is_changeover: true }
  segment = changeover.judge(40, each(240, 999), 140)
  expect segment.grade is :changeover and segment.dry_coat == 100
  expect changeover.judge(40, none, 140).grade is :missing_gauge
  expect Conditions { ..changeover, limits: none }.judge(40, 240, 140).grade is :unused
  expect Conditions { ..changeover, has_splice: true }.judge(40, 240, 140).grade is :splice
}
