const first_hundred = Span { start: 0, end: 100 }

fn track_of(readings: [(Int, Weight)]) -> Track {
  var track = Track.new()
  for (position, weight) in readings { track.add(Sample { position, weight }) }
  track
}

fn weight_of(readings: [(Int, Weight)], max_gap: Length = 100) -> Weight? {
  var track = track_of(readings)
  track.weigh(first_hundred, max_gap)
}

test "a span has its start and not its end" {
  var track = track_of([(-1, 999), (0, 10), (100, 20), (200, 30)])
  expect track.weigh(first_hundred, 100) == 10
  expect track.weigh(Span { start: 100, end: 200 }, 100) == 20
}

test "a sample that's forgotten has no part in a weight" {
  var track = track_of([(-1, 999), (0, 999), (1, 10)])
  track.forget_before(1)
  expect track.weigh(first_hundred, 100) == 10
}

test "crowded readings don't outweigh sparse ones" {
  crowded = List.filled_by(41, i => (i, Weight(1000)))
  expect weight_of(crowded + [(60, 2000)]) == 1500
}

test "a spot keeps its first reading" { expect weight_of([(50, 10), (50, 999), (40, 999)]) == 10 }

test "the mean is rounded to the nearest milligram" {
  expect weight_of([(30, 0), (70, 1)]) == 1
  expect weight_of([(31, 0), (71, 1)]) == 0
}

test "a gauge is missing if it leaves too much unread at the start, in the middle or at the end" {
  expect weight_of([(30, 7), (60, 7), (70, 7)], 30) == 7
  expect weight_of([(31, 7), (60, 7), (70, 7)], 30) is none
  expect weight_of([(30, 7), (61, 7), (70, 7)], 30) is none
  expect weight_of([(30, 7), (60, 7), (69, 7)], 30) is none
}

test "readings beside a span don't stand in for it" {
  expect weight_of([(-1, 7), (100, 7)], max_length) is none
}

test "the heaviest reading on the longest span fits" {
  var track = track_of([(5, 1_000_000_000), (999_999_999, 1_000_000_000)])
  expect track.weigh(Span { start: 0, end: max_length }, max_length) == 1_000_000_000
}
