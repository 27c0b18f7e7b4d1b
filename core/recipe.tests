const sound = Bounds { low: 190, high: 210 }

test "a recipe needs an entry for each lane, even one that's unused" {
  recipe = NumberedRecipe { number: 7, lanes: [LaneLimits { wet: sound, dry: sound }, none] }
  expect recipe.is_valid_for(2) and not recipe.is_valid_for(each(1, 3))
}

test "each limit has to be a possible weight, and a low one can't be above its high one" {
  (low, high, is_valid) = each(
    (0, 0, true),
    (0, 1_000_000_000, true),
    (-1, 5, false),
    (5, 1_000_000_001, false),
    (6, 5, false),
  )

  bounds = Bounds { low, high }
  limits = each(LaneLimits { wet: bounds, dry: sound }, LaneLimits { wet: sound, dry: bounds })
  expect NumberedRecipe { number: 7, lanes: [none, limits] }.is_valid_for(2) == is_valid
}
