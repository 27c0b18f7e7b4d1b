// Says, for claims, what the readings that were pushed have to do with a stretch of foil.

import ./channel { Reading, are_samples_of, is_witnessed }
import ./grading { Segment }
import ./lane { Gauge, Lane }
import ./roller { Move }
import ./setup { Setup }

// The arguments of a call to `push_reading` that succeeded.
pub data Push { gauge: Gauge, lane: Int, reading: Reading }

pub spec fn readings_in(pushes: [Push], lane: Int, gauge: Gauge) -> [Reading] {
  pushes.filter(push => push.lane == lane and push.gauge == gauge).map(push => push.reading)
}

// Whether `lane` has been given just the readings that were pushed for lane `number`.
pub spec fn has_pushes(lane: Lane, number: Int, pushes: [Push]) -> Bool {
  lane.bare.pushed == readings_in(pushes, number, :bare)
    and lane.wet.pushed == readings_in(pushes, number, :wet)
    and lane.dry.pushed == readings_in(pushes, number, :dry)
}

pub spec fn distance_to(gauge: Gauge, setup: Setup) -> Int {
  match gauge {
    :bare => setup.bare_at
    :wet => setup.wet_at
    :dry => setup.dry_at
  }
}

pub spec fn weight_at(gauge: Gauge, segment: Segment) -> Int? {
  match gauge {
    :bare => segment.bare
    :wet => segment.wet
    :dry => segment.dry
  }
}

// Whether each of the weights that lane `number` has from `start` to `end` comes from what was
// pushed for it.
pub spec fn has_true_weights(
  segment: Segment,
  number: Int,
  start: Int,
  end: Int,
  pushes: [Push],
  moves: [Move],
  setup: Setup,
) -> Bool {
  every gauge: Gauge {
    distance = distance_to(gauge, setup)
    if weight_at(gauge, segment) is some(weight) {
      is_witnessed(
        weight,
        readings_in(pushes, number, gauge),
        moves,
        start + distance,
        end + distance,
      )
    }
  }
}

// Whether each gauge's samples from `start` to `end` are just those that were pushed for it.
pub spec fn has_true_samples(
  lane: Lane,
  number: Int,
  start: Int,
  end: Int,
  pushes: [Push],
  moves: [Move],
  setup: Setup,
) -> Bool {
  every gauge: Gauge {
    samples = lane.channel(gauge).track.all()
    readings = readings_in(pushes, number, gauge)
    are_samples_of(samples, readings, moves, distance_to(gauge, setup), start, end)
  }
}
