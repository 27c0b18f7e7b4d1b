import ./recipe { NumberedRecipe }
import ./track { Span }

fn change(number: u64, time: Int) -> Change {
  Change { time, recipe: NumberedRecipe { number, lanes: [] } }
}

// Gives the place and the changeover of a change that's halfway through a move, with the coater
// at 7.
fn place_in(from: Position, to: Position, farthest: Position, is_blind: Bool) -> (Int, Int, Int) {
  move = Move { from_time: 10, to_time: 20, from, to, farthest, is_blind }
  placement = locate_change(change(1, 15), move, 7)
  (placement.at, placement.from, placement.to)
}

test place_in {
  100, 110, 100, false => (98, 98, 98)
  100, 90, 100, false  => (93, 93, 93)
  90, 104, 100, false  => (93, 93, 93)
  98, 106, 100, false  => (95, 95, 95)
  0, 4, 0, false       => (-5, -5, -5)
  100, 110, 100, true  => (98, 93, 103)
  90, 104, 100, true   => (93, 93, 97)
  100, 90, 100, true   => (93, 93, 93)
}

test "a change waits for its move, and only the last with each time is kept" {
  var coater = Coater.new(), schedule = Schedule.new(0, change(0, 0))
  for (number, time) in [(1, 20), (2, 10), (3, 20)] { coater.hold(change(u64(number), time)) }
  move = Move { from_time: 10, to_time: 20, from: 50, to: 60, farthest: 50, is_blind: false }
  coater.place(move, 7, edit schedule)
  expect schedule.next_after(0) == 43 and coater.waiting == [change(3, 20)]
}

test "of the changes that are still waiting at the end, the last pushed wins" {
  var coater = Coater.new(), schedule = Schedule.new(0, change(0, 0))
  coater.hold(change(1, 22))
  coater.hold(change(2, each(21, 23)))
  coater.place_rest(20, 50, 7, edit schedule)
  expect schedule.next_after(0) == 43
  expect not schedule.enter(Span { start: 43, end: 50 }) and schedule.current.recipe.number == 2
}

test "a change that's too late has all the coated foil in its changeover" {
  var schedule = Schedule.new(0, change(0, 0))
  place_late_change(change(1, 5), 50, 7, edit schedule)
  expect schedule.enter(Span { start: -10, end: 0 }) and schedule.current.recipe.number == 0
  expect not schedule.enter(Span { start: 43, end: 50 }) and schedule.current.recipe.number == 1
}
