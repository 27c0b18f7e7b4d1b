// Brings together what the three gauges have read in one lane.

must not panic

import ./channel { Channel, Reading }
import ./grading { Conditions, Segment, is_graded_by }
import ./roller { Move }
import ./rolls { Piece }
import ./setup { Setup }
import ./track { samples_from, weight_from }
import ./units { Time }

// The gauges before the coater, after the coater and after the oven.
pub type Gauge = bare | wet | dry

pub type Lane { pub readonly bare: Channel, pub readonly wet: Channel, pub readonly dry: Channel }

pub spec fn Lane.channel(self, gauge: Gauge) -> Channel {
  match gauge {
    :bare => @bare
    :wet => @wet
    :dry => @dry
  }
}

pub spec fn Lane.has_moves(self, moves: [Move]) -> Bool {
  @bare.moves == moves and @wet.moves == moves and @dry.moves == moves
}

pub spec fn Lane.is_behind(self, move: Move) -> Bool {
  @has_moves(@bare.moves) and every earlier in @bare.moves { earlier.reach() <= move.farthest }
}

pub spec fn Lane.has_samples_from(self, position: Int) -> Bool {
  @bare.weighed_to <= position and @wet.weighed_to <= position and @dry.weighed_to <= position
}

pub spec fn Lane.has_readings_of(self, other: Lane) -> Bool {
  @bare.pushed == other.bare.pushed
    and @wet.pushed == other.wet.pushed
    and @dry.pushed == other.dry.pushed
}

pub spec fn Lane.is_placed_until(self, time: Time) -> Bool {
  @bare.placed_until == time and @wet.placed_until == time and @dry.placed_until == time
}

pub spec fn Lane.has_gauges_of(self, setup: Setup) -> Bool {
  @bare.distance == setup.bare_at
    and @wet.distance == setup.wet_at
    and @dry.distance == setup.dry_at
}

pub spec fn Lane.is_seen_by_all(self, start: Int, end: Int) -> Bool {
  (any sample in @bare.track.all() { start <= sample.position < end })
    and (any sample in @wet.track.all() { start <= sample.position < end })
    and any sample in @dry.track.all() { start <= sample.position < end }
}

pub fn Lane.new(setup: Setup, time: Time) -> Lane {
  Lane {
    bare: Channel.new(setup.bare_at, time),
    wet: Channel.new(setup.wet_at, time),
    dry: Channel.new(setup.dry_at, time),
  }
}

pub fn Lane.hold(edit self, gauge: Gauge, reading: Reading) {
  proved require @is_placed_until(@bare.placed_until) and reading.time >= @bare.placed_until
  claim @channel(gauge).pushed == (old self).channel(gauge).pushed + [reading]
  claim every other: Gauge {
    other == gauge or identical(@channel(other), (old self).channel(other))
  }

  match gauge {
    :bare => @bare.hold(reading)
    :wet => @wet.hold(reading)
    :dry => @dry.hold(reading)
  }
}

pub fn Lane.place(edit self, move: Move) {
  proved require @is_placed_until(move.from_time) and @is_behind(move)
  claim @is_placed_until(move.to_time)

  @bare.place(move)
  @wet.place(move)
  @dry.place(move)
}

pub fn place_in_each(edit lanes: [Lane], move: Move) {
  proved require every lane in lanes {
    lane.is_placed_until(move.from_time) and lane.is_behind(move)
  }

  claim every lane in lanes { lane.is_placed_until(move.to_time) }
  claim every i, lane in lanes {
    before = (old lanes)[i]
    lane.has_readings_of(before) and lane.has_moves(before.bare.moves + [move])
  }

  for edit lane in lanes { lane.place(move) }
}

pub fn Lane.segment(edit self, piece: Piece, conditions: Conditions, setup: Setup) -> Segment {
  claim is_segment_of(result, old self, piece, conditions, setup)

  if piece.loss is :first_spot { @bare.forget_before(piece.span.start + 1) }
  bare = @bare.weigh(piece.span, setup.max_reading_gap)
  wet = @wet.weigh(piece.span, setup.max_reading_gap)
  dry = @dry.weigh(piece.span, setup.max_reading_gap)

  // The bare gauge may have weighed one piece of foil, and the others the piece that replaced it.
  if piece.loss is :everything { return conditions.judge(none, none, none) }
  conditions.judge(bare, wet, dry)
}

// All three weights come from this lane's samples on this piece, less those that a splice lost.
pub spec fn is_segment_of(
  segment: Segment,
  lane: Lane,
  piece: Piece,
  conditions: Conditions,
  setup: Setup,
) -> Bool {
  (span, max_gap) = (piece.span, setup.max_reading_gap)
  bare_samples = if piece.loss is :first_spot {
    samples_from(span.start + 1, lane.bare.track.all())
  } else {
    lane.bare.track.all()
  }

  is_graded_by(segment, conditions)
    and if piece.loss is :everything {
      segment.bare is none and segment.wet is none and segment.dry is none
    } else {
      segment.bare == weight_from(bare_samples, span, max_gap)
        and segment.wet == weight_from(lane.wet.track.all(), span, max_gap)
        and segment.dry == weight_from(lane.dry.track.all(), span, max_gap)
    }
}
