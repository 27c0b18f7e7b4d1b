// Checks that a stop takes no more room as it goes on, whatever is pushed during it.

import random
import sim
import ../coatline { Aligner }
import ../core/lane { Gauge }
import ../core/roller { Encoder }
import ../core/setup { Setup }
import ./line { example, meter, on_roll_101, second }

// Its counts are far apart, so that it doesn't take many to fill the ten minutes that are kept.
const slow_line = Setup {
  ..example,
  encoder: Encoder { ..example.encoder, max_count_gap: 100 * second },
  max_delay: 200 * second,
}

// A splice's time either follows the counts, or is stuck.
type Stamp = after_count(Int) | fixed(Int)

data Signal { stamp: Stamp, roll: u64, used: Int? }

// One count of a stop, and the splices that are pushed with it.
data Beat { elapsed: Int, count: u32, signals: List<Signal> }

// It may be early, in time, late, too late or from before the run.
fn random_signal(edit rng: random.Rng) -> Signal {
  time = rng.below(2000 * second) - 1000 * second
  stamps: List<Stamp> = [:after_count(0), :after_count(time), :fixed(time), :fixed(Int.max_value())]
  used: Int? = if rng.below(2) == 0 { none } else { rng.below(meter) }
  Signal { stamp: stamps[rng.below(4)], roll: u64(101 + rng.below(3)), used }
}

// The roller trembles, and some of the counts end a gap.
fn random_beat(edit rng: random.Rng) -> Beat {
  Beat {
    elapsed: (60 + rng.below(50)) * second,
    count: u32(100_000 + rng.below(3)),
    signals: List.filled_by(rng.below(4), _ => random_signal(edit rng)),
  }
}

type Stop { aligner: Aligner = Aligner.new(slow_line, on_roll_101), time: Int = 0 }

fn Stop.repeat(edit self, beats: [Beat], rounds: Int) {
  for _ in 0..rounds {
    for beat in beats { @push(beat) }
  }
}

fn Stop.push(edit self, beat: Beat) {
  @time += beat.elapsed
  @aligner.push_count(@time, beat.count)
  for gauge in Gauge.all { @aligner.push_reading(@time, Int(gauge), 0, 40_000) }
  for signal in beat.signals {
    time = match signal.stamp {
      :after_count(offset) => @time + offset
      :fixed(stuck_at) => stuck_at
    }

    @aligner.push_splice_used(time, signal.roll, signal.used) catch problem {
      expect problem is :early_splice | :late_splice | :repeated_roll
    }
  }

  while @aligner.next_stretch() is not none {}
}

test "a stop that goes on in the same way asks for no more memory" (seed: u64) {
  var rng = random.new(seed), stop = Stop {}
  beats = List.filled_by(1 + rng.below(5), _ => random_beat(edit rng))
  stop.repeat(beats, 50)
  expect sim.bytes_allocated(() => stop.repeat(beats, 150)) == 0
}
