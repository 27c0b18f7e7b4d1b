fn change(number: u64, time: Int) -> Change {
  Change { time, recipe: NumberedRecipe { number, lanes: [] } }
}

fn placed(at: Position, number: u64, time: Int = 0) -> Placement {
  Placement { change: change(number, time), at, from: at, to: at }
}

// Gives the recipes of a run that begins on recipe 0, in pieces of up to 100 as far as 300. A star
// marks a changeover.
fn pieces(placements: [Placement], run_in: Int = 0) -> Text {
  var schedule = Schedule.new(run_in, change(0, 0)), lines = List<Text>(), start = 0
  for placement in placements { schedule.add(placement) }
  while start < 300 {
    end = min(min(start + 100, 300), schedule.next_after(start) else 300)
    star = if schedule.enter(Span { start, end }) { "*" } else { "" }
    lines.push("{schedule.current.recipe.number}:{start}-{end}{star}")
    start = end
  }

  lines.join(" ")
}

test "a piece is in a changeover if they share more than a point" {
  expect pieces([placed(50, 7)]) == "0:0-50 7:50-150 7:150-250 7:250-300"
  expect pieces([placed(50, 7)], each(1, 100)) == "0:0-50 7:50-150* 7:150-250 7:250-300"
  expect pieces([placed(50, 7)], 101) == "0:0-50 7:50-150* 7:150-250* 7:250-300"
  expect pieces([placed(50, 7)], Int.max_value()) == "0:0-50 7:50-150* 7:150-250* 7:250-300*"
}

test "a changeover may begin before its change" {
  (from, star) = each((100, ""), (99, "*"))
  expect pieces([Placement { ..placed(150, 7), from, to: 250 }])
    == "0:0-100{star} 0:100-150* 7:150-250* 7:250-300"
}

test "the newest change names the recipe, in whatever order they're added" {
  (at, expected) = each(
    (200, "0:0-100 7:100-200 8:200-300"),
    (100, "0:0-100 8:100-200 8:200-300"),
    (0, "8:0-100 8:100-200 8:200-300"),
  )

  placements: List<Placement> = [placed(100, 7, time: 1), placed(at, 8, time: 2)]
  expect pieces(each(placements, placements.reversed())) == expected
}

test "of changes with the same time, the last wins" {
  expect pieces([placed(-9, 7), placed(each(-9, -5), 8)]) == "8:0-100 8:100-200 8:200-300"
}

test "a change from before the run changes no recipe, but has its changeover" {
  expect pieces([placed(100, 7, time: -1)], 5) == "0:0-100 0:100-200* 0:200-300"
}

test "changes at one place take the room of one, and keep all their changeovers" {
  wide = Placement { ..placed(100, 7, time: 1), from: 99, to: 201 }
  placements: List<Placement> = [wide, placed(100, 8, time: 2)]
  expect pieces(each(placements, placements.reversed())) == "0:0-100* 8:100-200* 8:200-300*"

  var schedule = Schedule.new(0, change(0, 0))
  for placement in placements { schedule.add(placement) }
  expect schedule.ahead.size == 1
}
