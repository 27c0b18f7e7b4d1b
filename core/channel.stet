// Takes one gauge's readings for one lane from times to positions on the foil.

must not panic

import ./path { is_in_order }
import ./roller { Move }
import ./track { Sample, Span, Track, samples_from, weight_from }
import ./units { Length, Time, Weight, max_position, max_weight }

pub data Reading { time: Time, weight: Weight }

pub type Channel {
  // How far the gauge is from the splicing point.
  pub readonly distance: Length,
  // Every reading from before this time has been placed or dropped.
  pub readonly placed_until: Time,
  waiting: Heap<Reading> = Heap(),
  pub readonly track: Track = Track.new(),
  // For claims, every reading and every move that it has been given.
  pub readonly pushed: ProofOnly<List<Reading>> = proof_only([]),
  pub readonly moves: ProofOnly<List<Move>> = proof_only([]),
  // The samples before this position have been used or dropped.
  pub readonly weighed_to: ProofOnly<Int> = proof_only(-max_position),
}
  claim is_heap(@waiting.items(), is_earlier)
  claim every reading in @waiting.items() { reading.time >= @placed_until and @pushed.has(reading) }
  claim every time: Int {
    if time >= @placed_until { agree_at(time, @waiting.items(), @pushed) }
  }
  // No sample is made up.
  claim every sample in @track.all() {
    is_read_by(@placed_until, sample, @pushed, @moves, @distance)
  }
  claim is_in_order(@moves) and every move in @moves { move.to_time <= @placed_until }
  // No reading is lost. It's still waiting, or its spot has a sample that's at least as old.
  claim every reading in @pushed {
    if reading.time >= @placed_until {
      @waiting.items().has(reading)
    } else {
      is_kept(reading, @track.all(), @pushed, @moves, @distance, @weighed_to)
    }
  }

pub spec fn Channel.readings(self) -> [Reading] { @waiting.items() }

fn is_earlier(a: Reading, b: Reading) -> Bool { a.time < b.time }

pub fn Channel.new(distance: Length, time: Time) -> Channel {
  Channel { distance, placed_until: time }
}

// Holds a reading until the move that it was taken in is known.
pub fn Channel.hold(edit self, reading: Reading) {
  proved require reading.time >= @placed_until
  claim is_permutation(@readings(), old @readings() + [reading])
  claim @pushed == old @pushed + [reading]

  @waiting.push(reading, is_earlier)
  @pushed = proof_only(@pushed + [reading])
}

// Places the readings that were taken during the line's next move.
pub fn Channel.place(edit self, move: Move) {
  proved require move.from_time == @placed_until
  proved require every earlier in @moves { earlier.reach() <= move.farthest }
  claim @placed_until == move.to_time and @moves == old @moves + [move]

  // Each new sample is a reading from this move, at the spot that was under the gauge just then.
  claim every sample in @track.all() {
    (old @track.all()).has(sample)
      or any reading in old @readings() { @is_placed(sample, reading.time, move) }
  }

  // **A stopped line** adds at most one sample, and none if its spot has one.
  claim if move.to == move.from {
    @track.all() == old @track.all() or any sample: Sample {
      @track.all() == old @track.all() + [sample] and sample.position + @distance == move.to
    }
  }

  @moves = proof_only(@moves + [move])
  spec var done_to = move.from_time
  while @waiting.peek() is some(first) and first.time < move.to_time {
    invariant move.from_time <= done_to < move.to_time
    invariant every reading in @waiting.items() { reading.time >= done_to }
    invariant every sample in @track.all() {
      is_read_by(done_to, sample, @pushed, @moves, @distance)
    }

    invariant every reading in @pushed {
      @waiting.items().has(reading)
        or reading.time <= done_to
          and is_kept(reading, @track.all(), @pushed, @moves, @distance, @weighed_to)
    }

    invariant every reading in @waiting.items() { (old @readings()).has(reading) }

    invariant every time: Int {
      if time >= move.to_time or any reading in @waiting.items() { reading.time == time } {
        agree_at(time, @waiting.items(), @pushed)
      }
    }

    reading = pop_earliest(edit @waiting)
    spec done_to = reading.time
    if move.reading_position(reading.time) is some(position) {
      prove every sample in @track.all() { sample.position + @distance <= position } by {
        landings_keep_order(@moves, reading.time, position)
      }

      @track.add(Sample { position: position - @distance, weight: reading.weight })
    }
  }

  @placed_until = move.to_time
}

// Removes all the readings that have the earliest time, and returns the one that they count as.
fn pop_earliest(edit waiting: Heap<Reading>) -> Reading {
  proved require waiting.size > 0 and is_heap(waiting.items(), is_earlier)
  spec all = old waiting.items()

  claim result.time == all[0].time and result.weight == mean_at(result.time, all)
  claim is_heap(waiting.items(), is_earlier)
  claim every reading in waiting.items() { reading.time > result.time and all.has(reading) }
  claim every reading in all { reading.time == result.time or waiting.items().has(reading) }
  claim every time: Int { time == result.time or agree_at(time, waiting.items(), all) }

  first = waiting.pop(is_earlier) else never
  var total = i128(first.weight), count = 1
  while waiting.peek() is some(next) and next.time == first.time {
    invariant 1 <= count and count + waiting.size == all.size and 0 <= total <= count * max_weight
    invariant count + count_at(first.time, waiting.items()) == count_at(first.time, all)
    invariant total + total_at(first.time, waiting.items()) == total_at(first.time, all)
    invariant every time: Int { time == first.time or agree_at(time, waiting.items(), all) }

    total += i128(next.weight)
    count += 1
    waiting.pop(is_earlier)
  }

  Reading { time: first.time, weight: Int((2 * total + i128(count)) / i128(2 * count)) }
}

pub fn Channel.weigh(edit self, span: Span, max_gap: Length) -> Weight? {
  claim result == weight_from(old @track.all(), span, max_gap)
  claim @weighed_to == max(old @weighed_to, span.end)
  claim if result is some(weight) {
    is_witnessed(weight, @pushed, @moves, span.start + @distance, span.end + @distance)
  }

  @weighed_to = proof_only(max(@weighed_to, span.end))
  @track.weigh(span, max_gap)
}

pub fn Channel.forget_before(edit self, position: Int) {
  claim @track.all() == samples_from(position, old @track.all())
  claim @weighed_to == max(old @weighed_to, position)

  @weighed_to = proof_only(max(@weighed_to, position))
  @track.forget_before(position)
}

spec fn Channel.is_placed(self, sample: Sample, time: Int, move: Move) -> Bool {
  move.has(time)
    and sample.position + @distance == move.position_at(time)
    and sample.weight == mean_at(time, @pushed)
}

spec fn count_at(time: Int, readings: [Reading]) -> Int {
  readings.count(reading => reading.time == time)
}

spec fn total_at(time: Int, readings: [Reading]) -> Int {
  readings.sum(reading => if reading.time == time { reading.weight } else { 0 })
}

spec fn agree_at(time: Int, a: [Reading], b: [Reading]) -> Bool {
  count_at(time, a) == count_at(time, b) and total_at(time, a) == total_at(time, b)
}

// The one weight that all the readings of `time` count as. It's their mean, with a half rounded up.
spec fn mean_at(time: Int, readings: [Reading]) -> Int {
  count = max(count_at(time, readings), 1)
  (2 * total_at(time, readings) + count) / (2 * count)
}

// Whether `time` is in `move`, outside a gap in the counts, and the line had never been farther.
spec fn is_fresh(time: Int, move: Move) -> Bool {
  move.has(time) and not move.is_blind and move.position_at(time) >= move.farthest
}

// Whether a reading that was taken at `time` counts, and the line was at `position` just then.
pub spec fn lands_at(time: Int, moves: [Move], position: Int) -> Bool {
  any move in moves { is_fresh(time, move) and move.position_at(time) == position }
}

// Whether `weight` is from the lightest to the heaviest of the readings that were taken while the
// line was between `start` and `end`.
pub spec fn is_witnessed(
  weight: Int,
  readings: [Reading],
  moves: [Move],
  start: Int,
  end: Int,
) -> Bool {
  (any reading in readings, at in start..end {
    lands_at(reading.time, moves, at) and mean_at(reading.time, readings) <= weight
  })
    and any reading in readings, at in start..end {
      lands_at(reading.time, moves, at) and mean_at(reading.time, readings) >= weight
    }
}

// Whether `sample` is what one of `readings` found at its spot, no later than `time`.
pub spec fn is_read_by(
  time: Int,
  sample: Sample,
  readings: [Reading],
  moves: [Move],
  distance: Int,
) -> Bool {
  any reading in readings {
    reading.time <= time
      and mean_at(reading.time, readings) == sample.weight
      and lands_at(reading.time, moves, sample.position + distance)
  }
}

// Whether the spot that `reading` found has a sample, from that reading or from one before it.
// That's only asked of a reading that counts, and of the spots from `start` on.
spec fn is_kept(
  reading: Reading,
  samples: [Sample],
  readings: [Reading],
  moves: [Move],
  distance: Int,
  start: Int,
) -> Bool {
  every move in moves {
    if is_fresh(reading.time, move) and move.position_at(reading.time) - distance >= start {
      any sample in samples {
        sample.position == move.position_at(reading.time) - distance
          and is_read_by(reading.time, sample, readings, moves, distance)
      }
    }
  }
}

proof fn landings_keep_order(moves: [Move], time: Int, position: Int) {
  require is_in_order(moves) and lands_at(time, moves, position)
  claim every earlier: Int, at: Int {
    if earlier <= time and lands_at(earlier, moves, at) { at <= position }
  }
}

// Whether the samples from `start` to `end` are just what `readings` found there: one for each spot
// that any of them found, and from the first that did.
pub spec fn are_samples_of(
  samples: [Sample],
  readings: [Reading],
  moves: [Move],
  distance: Int,
  start: Int,
  end: Int,
) -> Bool {
  (every sample in samples {
    is_read_by(Int.max_value(), sample, readings, moves, distance)
  })
    and every reading in readings, spot in start..end {
      if lands_at(reading.time, moves, spot + distance) {
        any sample in samples {
          sample.position == spot and is_read_by(reading.time, sample, readings, moves, distance)
        }
      }
    }
}

// The moves that are still to be placed add nothing to foil that has passed the gauge.
pub proof fn samples_are_final(channel: Channel, later: [Move], span: Span) {
  require channel.weighed_to <= span.start
  require every move in later { span.end + channel.distance <= move.farthest }
  claim are_samples_of(
    channel.track.all(),
    channel.pushed,
    channel.moves + later,
    channel.distance,
    span.start,
    span.end,
  )
}
