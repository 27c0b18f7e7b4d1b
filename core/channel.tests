fn move(from_time: Time, to_time: Time, from: Int, to: Int) -> Move {
  Move { from_time, to_time, from, to, farthest: from, is_blind: false }
}

// The gauge is 1000 along. The line runs fast, stops, and then runs slowly.
fn channel_after(readings: [(Time, Weight)]) -> Channel {
  var channel = Channel.new(1000, 0)
  for (time, weight) in readings { channel.hold(Reading { time, weight }) }
  channel.place(move(0, 10, 0, 1100))
  channel.place(move(10, 500, 1100, 1100))
  channel.place(move(500, 700, 1100, 1200))
  channel
}

test "a reading lands on the spot that was under its gauge" {
  var channel = channel_after([(9, 1), (600, 2), (698, 3), (700, 4)])
  expect channel.weigh(Span { start: -10, end: -9 }, 1) == 1
  expect channel.weigh(Span { start: 150, end: 151 }, 1) == 2
  expect channel.weigh(Span { start: 199, end: 200 }, 1) == 3
  expect channel.weigh(Span { start: 200, end: 300 }, 100) is none
}

test "a stop's spot keeps only its earliest reading" {
  var channel = channel_after([(each(10, 498), 7), (499, 999), (500, 999)])
  expect channel.weigh(Span { start: 100, end: 200 }, 100) == 7
}

test "the order of arrival doesn't matter" {
  readings: List<(Time, Weight)> = [(540, 10), (540, 30), (660, 20)]
  var channel = channel_after(each(readings, readings.reversed()))
  expect channel.weigh(Span { start: 100, end: 200 }, 100) == 20
}

test "only a spot's earliest time counts, with the mean of its readings" {
  var channel = channel_after([(20, 999), (10, 1_000_000_000), (10, 0), (10, 2), (20, 0)])
  expect channel.weigh(Span { start: 100, end: 101 }, 1) == 333_333_334
}
