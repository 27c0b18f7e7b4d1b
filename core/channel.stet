// Takes one gauge's readings for one lane from times to positions on the foil.

must not panic

import ./roller { Move }
import ./track { Sample, Span, Track }
import ./units { Length, Time, Weight }

pub data Reading { time: Time, weight: Weight }

pub type Channel {
  // How far the gauge is from the splicing point.
  pub readonly distance: Length,
  // Every reading from before this time has been placed or dropped.
  pub readonly placed_until: Time,
  waiting: Heap<Reading> = Heap(),
  pub readonly track: Track = Track.new(),
  // For claims, every reading and every move that it has been given.
  pub readonly pushed: ProofOnly<List<Reading>> = proof_only([]),
  pub readonly moves: ProofOnly<List<Move>> = proof_only([]),
}
  claim is_heap(@waiting.items(), is_earlier)
  claim every reading in @waiting.items() { reading.time >= @placed_until and @pushed.has(reading) }
  claim every sample in @track.all() {
    any reading in @pushed {
      reading.weight == sample.weight
        and lands_at(reading.time, @moves, sample.position + @distance)
    }
  }

pub spec fn Channel.readings(self) -> [Reading] { @waiting.items() }

// Ties go by weight, so that the order of arrival never matters.
fn is_earlier(a: Reading, b: Reading) -> Bool {
  a.time < b.time or (a.time == b.time and a.weight < b.weight)
}

pub fn Channel.new(distance: Length, time: Time) -> Channel {
  Channel { distance, placed_until: time }
}

// Holds a reading until the move that it was taken in is known.
pub fn Channel.hold(edit self, reading: Reading) {
  proved require reading.time >= @placed_until
  claim is_permutation(@readings(), old @readings() + [reading])
  claim @pushed == old @pushed + [reading]

  @waiting.push(reading, is_earlier)
  @pushed = proof_only(@pushed + [reading])
}

// Places the readings that were taken during the line's next move.
pub fn Channel.place(edit self, move: Move) {
  proved require move.from_time == @placed_until
  claim @placed_until == move.to_time and @moves == old @moves + [move]

  // Each new sample is a reading from this move, at the spot that was under the gauge just then.
  claim every sample in @track.all() {
    (old @track.all()).has(sample)
      or any reading in old @readings() { is_placed(sample, reading, move, @distance) }
  }

  // **A stopped line** adds no readings either.
  claim if move.to == move.from { identical(@track, old @track) }

  @moves = proof_only(@moves + [move])
  while @waiting.peek() is some(first) and first.time < move.to_time {
    invariant every reading in @readings() { (old @readings()).has(reading) }

    reading = copy first
    @waiting.pop(is_earlier)
    if move.reading_position(reading.time) is some(position) {
      @track.add(Sample { position: position - @distance, weight: reading.weight })
    }
  }

  @placed_until = move.to_time
}

pub fn Channel.weigh(edit self, span: Span, max_gap: Length) -> Weight? {
  claim result == (old @track).weight_of(span, max_gap)
  claim if result is some(weight) {
    is_witnessed(weight, @pushed, @moves, span.start + @distance, span.end + @distance)
  }

  @track.weigh(span, max_gap)
}

pub spec fn is_placed(sample: Sample, reading: Reading, move: Move, distance: Length) -> Bool {
  move.from_time <= reading.time < move.to_time
    and sample.position + distance == move.position_at(reading.time)
    and sample.weight == reading.weight
}

// Whether a reading that was taken at `time` counts, and the line was at `position` just then.
pub spec fn lands_at(time: Int, moves: [Move], position: Int) -> Bool {
  any move in moves {
    move.has(time) and move.reading_position(time) is some(at) and at == position
  }
}

// Whether `weight` is from the lightest to the heaviest of the readings that were taken while the
// line was between `start` and `end`.
pub spec fn is_witnessed(
  weight: Int,
  readings: [Reading],
  moves: [Move],
  start: Int,
  end: Int,
) -> Bool {
  (any reading in readings, at in start..end {
    lands_at(reading.time, moves, at) and reading.weight <= weight
  })
    and any reading in readings, at in start..end {
      lands_at(reading.time, moves, at) and reading.weight >= weight
    }
}
