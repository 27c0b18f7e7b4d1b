fn joint(
  at: Position,
  roll: RollId,
  margin: Length = 0,
  time: Int = 0,
  used: UsedLength? = none,
) -> Splice {
  Splice {
    report: Report { time, roll, used },
    is_late: false,
    at,
    from: at - margin,
    to: at + margin,
  }
}

// Cuts a run that begins on roll 1 into pieces of 100. A star marks a splice.
fn pieces(splices: [Splice], limit: Position, is_end: Bool = true) -> Text {
  var rolls = Rolls.new(100, Report { time: 0, roll: 1 }), lines = List<Text>()
  for splice in splices { rolls.add(splice) }
  while rolls.cut(limit, is_end) is some(piece) {
    lines.push("{piece.roll}:{piece.start}-{piece.end}{if piece.has_splice { "*" } else { "" }}")
  }

  lines.join(" ")
}

test "a short piece waits for the end of the foil" {
  expect pieces([], 250, is_end: false) == "1:0-100 1:100-200"
  expect pieces([], 250) == "1:0-100 1:100-200 1:200-250"
  expect pieces([], each(0, -5)) == ""
}

test "each roll is measured from its own start" {
  expect pieces([joint(130, 2)], 400) == "1:0-100 1:100-130* 2:0-100* 2:100-200 2:200-270"
}

test "a splice on a boundary marks both sides, and makes no empty piece" {
  expect pieces([joint(200, 2)], 400) == "1:0-100 1:100-200* 2:0-100* 2:100-200"
}

test "the margin reaches into neighboring pieces" {
  expect pieces([joint(230, 2, 29)], 330) == "1:0-100 1:100-200 1:200-230* 2:0-100*"
  expect pieces([joint(230, 2, 30)], 330) == "1:0-100 1:100-200* 1:200-230* 2:0-100*"
}

test "a roll that's spliced in again carries on where it left off" {
  expect pieces([joint(50, 1)], 150) == "1:0-50* 1:50-150*"
  expect pieces([joint(50, 2), joint(80, 1)], 150) == "1:0-50* 2:0-30* 1:50-120*"
}

test "a roll that was cut out again gets no foil" {
  expect pieces([joint(50, 2), joint(50, 3)], 100) == "1:0-50* 3:0-50*"
  expect pieces([joint(50, 2), joint(40, 3)], 100) == "1:0-40* 3:0-10* 3:10-60*"
}

test "the newest splice names the roll, in whatever order they're added" {
  (at, expected) = each((80, "1:0-50* 2:0-30* 3:0-20*"), (40, "1:0-40* 3:0-10* 3:10-60*"))
  splices: List<Splice> = [joint(50, 2, time: 1), joint(at, 3, time: 2)]
  expect pieces(each(splices, splices.reversed()), 100) == expected
}

test "a splice that's added again wins its tie" {
  expect pieces([joint(50, 2), joint(40, 3), joint(50, 2)], 100) == "1:0-40* 3:0-10* 2:0-50*"
}

test "a run can begin partway through a roll" {
  var rolls = Rolls.new(100, Report { time: 0, roll: 7, used: 1234 })
  expect rolls.cut(100, false) is some(piece) and (piece.start, piece.end) == (1234, 1334)
}

test "a roll begins at its splice's length, and is still cut from the splice" {
  expect pieces([joint(130, 2, 150, used: 1234)], 400)
    == "1:0-100* 1:100-130* 2:1234-1334* 2:1334-1434* 2:1434-1504"
}

test "a length has no effect if its splice names no foil" {
  // The first is from before the run, the second loses a tie, and the third is cut out again.
  loser = each(
    joint(50, 2, time: -1, used: 700),
    joint(50, 2, time: 1, used: 700),
    joint(150, 2, used: 700),
  )

  expect pieces([loser, joint(50, 2, time: 1)], 150) == "1:0-50* 2:0-100*"
}

test "a length leaves no gap or overlap on a roll that has had a piece" {
  used: UsedLength = each(0, 49, 50, 51, max_position)
  expect pieces([joint(50, 1, used: used)], 150) == "1:0-50* 1:50-150*"
  expect pieces([joint(50, 2), joint(80, 1, used: used)], 150) == "1:0-50* 2:0-30* 1:50-120*"
}

test "a splice's length overrides the start's, if the first roll has had no piece" {
  (used, expected) = each((none, 1234), (0, 0), (50, 50))
  var rolls = Rolls.new(100, Report { time: 0, roll: 7, used: 1234 })
  rolls.add(joint(0, 7, used: used))
  expect rolls.cut(100, false)?.start == expected
}
