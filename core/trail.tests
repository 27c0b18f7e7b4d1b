fn stop(from_time: Int, to_time: Int) -> Move {
  Move { from_time, to_time, from: 0, to: 0, farthest: 0, is_blind: false }
}

test "a move has its start and not its end, and is kept until all of it is too old" {
  var trail = Trail.new()
  expect trail.move_at(10) is none
  for time in [10, 20, 30] { trail.add(stop(time, time + 10)) }
  times: List<Int> = [9, 10, 19, 20, 39, 40]
  (forget_to, expected) = each((19, "- 10 10 20 30 -"), (20, "- - - 20 30 -"), (40, "- - - - - -"))
  trail.forget(forget_to)
  expect times.map(time => trail.move_at(time).map(move => "{move.from_time}") else "-").join(" ")
    == expected
}
