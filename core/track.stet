// Keeps what one gauge has read in one lane, by position, until that foil is graded.

must not panic

import ./units { Length, Position, Weight, max_length }

// A reading that has been placed on the foil.
pub data Sample { position: Int, weight: Weight }

// A piece of the foil, which includes its start and not its end.
pub data Span { start: Position, end: Position } where start < end and end - start <= max_length

pub fn Span.length(self) -> Length { @end - @start }

pub spec fn Span.has(self, position: Int) -> Bool { @start <= position < @end }

pub type Track { samples: Deque<Sample> = Deque() }
  claim is_rising(@samples.items())

pub spec fn Track.all(self) -> [Sample] { @samples.items() }

pub spec fn samples_in(span: Span, samples: [Sample]) -> [Sample] {
  samples.filter(sample => span.has(sample.position))
}

pub spec fn samples_from(position: Int, samples: [Sample]) -> [Sample] {
  samples.filter(sample => sample.position >= position)
}

// What a gauge's samples say of `span`. It depends on no sample from anywhere else.
pub spec fn weight_from(samples: [Sample], span: Span, max_gap: Length) -> Int? {
  inside = samples_in(span, samples)
  if has_no_gap(inside, span, max_gap) { exact_mean(inside, span) } else { none }
}

pub fn Track.new() -> Track { Track {} }

// Each spot keeps its first sample. The readings that share a time have become one sample by now.
pub fn Track.add(edit self, sample: Sample) {
  spec is_new = every earlier in old @all() { earlier.position < sample.position }

  claim @all() == if is_new { old @all() + [sample] } else { old @all() }

  if @samples.last() is some(last) and sample.position <= last.position { return }
  @samples.push_back(sample)
}

// Returns the mean weight of `span`, or none if the gauge missed it or more than `max_gap` of it
// in one piece. It forgets every sample before the span's end.
pub fn Track.weigh(edit self, span: Span, max_gap: Length) -> Weight? {
  claim result == weight_from(old @all(), span, max_gap)
  claim @all() == samples_from(span.end, old @all())

  // A weight is never made up. The gauge read something as light, and as heavy, on this very foil.
  claim if result is some(weight) { is_among(weight, samples_in(span, old @all())) }

  inside = @remove_through(span)
  if is_covered(inside, span, max_gap) { mean(inside, span) } else { none }
}

pub fn Track.forget_before(edit self, position: Int) {
  claim @all() == samples_from(position, old @all())

  spec all = @all()
  spec var removed = 0
  while @samples.first() is some(first) and first.position < position {
    invariant 0 <= removed <= all.size and @all() == all[removed..]
    invariant samples_from(position, all[..removed]) == []

    @samples.pop_front()
    spec removed += 1
  }

  prove samples_from(position, all[removed..]) == all[removed..]
}

// Removes every sample before the span's end, and returns those that are in it.
fn Track.remove_through(edit self, span: Span) -> List<Sample> {
  claim result == samples_in(span, old @all())
  claim @all() == samples_from(span.end, old @all())
  claim is_rising(result)

  spec all = @all()
  spec var removed = 0
  var inside = List<Sample>()
  while @samples.first() is some(first) and first.position < span.end {
    invariant 0 <= removed <= all.size and @all() == all[removed..]
    invariant inside == samples_in(span, all[..removed])

    if first.position >= span.start { inside.push(first) }
    @samples.pop_front()
    spec removed += 1
  }

  prove all == all[..removed] + all[removed..]
  prove samples_in(span, all[removed..]) == []
  prove samples_from(span.end, all[..removed]) == []
  prove samples_from(span.end, all[removed..]) == all[removed..]
  inside
}

fn is_covered(samples: [Sample], span: Span, max_gap: Length) -> Bool {
  proved require every sample in samples { span.has(sample.position) }
  claim result == has_no_gap(samples, span, max_gap)

  var previous: Int = span.start
  for at, sample in samples {
    invariant previous == if at == 0 { span.start } else { samples[at - 1].position }
    invariant at == 0 or samples[0].position - span.start <= max_gap

    if sample.position - previous > max_gap { return false }
    previous = sample.position
  }

  not samples.is_empty() and span.end - previous <= max_gap
}

// Each sample stands for the foil that's nearer to it than to any other. A plain average would
// lean toward wherever the line was slow, which is a different place for each gauge.
fn mean(samples: [Sample], span: Span) -> Weight {
  proved require samples.size > 0 and is_rising(samples)
  proved require every sample in samples { span.has(sample.position) }
  claim result == exact_mean(samples, span)
  claim is_among(result, samples)

  // The total always lies between what the lightest and the heaviest sample so far would give.
  spec var lightest = 0
  spec var heaviest = 0
  var total = 0, done: Int = span.start
  for i, sample in samples {
    invariant done == border(samples, span, i) and span.start <= done <= span.end
    invariant total == weighted_sum(samples, span, i)
    invariant samples[lightest].weight * (done - span.start) <= total
    invariant total <= samples[heaviest].weight * (done - span.start)

    until = if samples.get(i + 1) is some(next) {
      sample.position + (next.position - sample.position) / 2
    } else {
      span.end
    }

    spec lightest = if sample.weight < samples[lightest].weight { i } else { lightest }
    spec heaviest = if sample.weight > samples[heaviest].weight { i } else { heaviest }
    total += sample.weight * (until - done)
    done = until
  }

  rounded = (total + span.length() / 2) / span.length()
  prove samples[lightest].weight <= rounded <= samples[heaviest].weight
  rounded
}

spec fn is_rising(samples: [Sample]) -> Bool {
  every j in 0..samples.size, i in 0..j { samples[i].position < samples[j].position }
}

pub spec fn has_no_gap(samples: [Sample], span: Span, max_gap: Length) -> Bool {
  samples.size > 0
    and samples[0].position - span.start <= max_gap
    and span.end - samples[samples.size - 1].position <= max_gap
    and every i in 1..samples.size { samples[i].position - samples[i - 1].position <= max_gap }
}

pub spec fn is_among(weight: Int, samples: [Sample]) -> Bool {
  (any sample in samples { sample.weight <= weight })
    and any sample in samples { sample.weight >= weight }
}

// Where sample `i` takes over from the one before it.
spec fn border(samples: [Sample], span: Span, i: Int) -> Int {
  if i <= 0 { return span.start }
  if i >= samples.size { return span.end }
  (samples[i - 1].position + samples[i].position).floor_div(2)
}

spec fn weighted_sum(samples: [Sample], span: Span, count: Int) -> Int {
  if not 0 < count <= samples.size { return 0 }
  share = border(samples, span, count) - border(samples, span, count - 1)
  weighted_sum(samples, span, count - 1) + samples[count - 1].weight * share
}

spec fn exact_mean(samples: [Sample], span: Span) -> Int {
  length = span.end - span.start
  (weighted_sum(samples, span, samples.size) + length / 2) / length
}
