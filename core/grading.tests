const recipe = Recipe { wet: Limits { low: 190, high: 210 }, dry: Limits { low: 95, high: 105 } }

fn grade_of(bare: Weight?, wet: Weight?, dry: Weight?, has_splice: Bool) -> Grade {
  recipe.judge(bare, wet, dry, has_splice).grade
}

test grade_of {
  40, 230, 135, false   => :good
  40, 250, 145, false   => :good
  40, 229, 140, false   => :out_of_limits
  40, 251, 140, false   => :out_of_limits
  40, 240, 134, false   => :out_of_limits
  40, 240, 146, false   => :out_of_limits
  none, 200, 100, false => :missing_gauge
  40, none, 140, false  => :missing_gauge
  40, 999, none, false  => :missing_gauge
  40, 240, 140, true    => :splice
  40, 240, none, true   => :splice
}

test "a coat is given wherever both of its weights are known, even if it's negative" {
  segment = recipe.judge(40, none, 38, false)
  expect segment.wet_coat is none and segment.dry_coat == -2
}
