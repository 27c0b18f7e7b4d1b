// Compares the aligner with a plain model that sees the whole run at once, and works through the
// foil a micrometer at a time. The model calls none of the library's code.

import random
import ../coatline { Aligner, Stretch }
import ../core/grading { Grade, Segment }
import ../core/lane { Gauge }
import ../core/recipe { Bounds, LaneLimits, Limits, NumberedRecipe, Recipe }
import ../core/roller { Encoder }
import ../core/setup { Setup, Start }

pub data Count { time: Int, net: Int }
pub data Reading { time: Int, gauge: Gauge, lane: Int, weight: Int }
pub data Splice { time: Int, roll: u64, used: Int? = none }
pub data Change { time: Int, recipe: NumberedRecipe }

pub data Run {
  setup: Setup,
  // What the run begins on, unless that's recipe 0.
  own_recipe: NumberedRecipe?,
  counts: List<Count> = [Count { time: 0, net: 0 }],
  readings: List<Reading> = [],
  splices: List<Splice> = [],
  changes: List<Change> = [],
}

// The counter wraps early in most runs.
pub const first = Start { time: 0, count: 4_294_967_280, roll: 0, used: 1000 }

// Where the line was at some time, and what it was doing.
pub data Place { at: Int, from: Int, to: Int, farthest: Int, is_blind: Bool }

const usual = LaneLimits { wet: Bounds { low: 180, high: 220 }, dry: Bounds { low: 80, high: 120 } }

pub fn Run.first_recipe(self) -> NumberedRecipe {
  @own_recipe
    else NumberedRecipe { number: 0, lanes: List<LaneLimits?>.filled(@setup.lanes, usual) }
}

pub fn Run.new_aligner(self) -> Aligner {
  recipe = @own_recipe else return Aligner.new(@setup, first)
  Aligner.on_recipe(@setup, first, recipe)
}

pub fn Run.position(self, count: Count) -> Int {
  (count.net * @setup.encoder.circumference).floor_div(@setup.encoder.counts_per_turn)
}

pub fn Run.place(self, time: Int) -> Place {
  i = @counts.find_where(count => count.time > time) else panic("the counts outlast every event")
  (before, after) = (@counts[i - 1], @counts[i])
  (from, to) = (@position(before), @position(after))
  Place {
    at: from + (to - from) * (time - before.time) / (after.time - before.time),
    from,
    to,
    farthest: @counts[..i].map(count => @position(count)).max() else 0,
    is_blind: after.time - before.time > @setup.encoder.max_count_gap,
  }
}

// The first weight that a gauge read at each spot, while the line had never been farther. The
// readings of one time count as their mean.
pub fn Run.spots(self, gauge: Gauge, lane: Int) -> Map<Int, Int> {
  distance = [@setup.bare_at, @setup.wet_at, @setup.dry_at][Int(gauge)]
  var spots = Map<Int, Int>()
  own = @readings.filter(reading => reading.gauge == gauge and reading.lane == lane)
  for reading in own.sorted_by(each => each.time) {
    place = @place(reading.time)
    is_fresh = not place.is_blind and place.at >= place.farthest
    tied = own.filter(other => other.time == reading.time)
    mean =
      tied.sum(each => each.weight).mul_div(1, tied.size, :half_up) else panic("it's one of them")
    if is_fresh { _ = spots.get_or_insert(place.at - distance, mean) }
  }

  spots
}

fn weigh(spots: Map<Int, Int>, start: Int, end: Int, max_gap: Int) -> Int? {
  inside = spots.keys().filter(spot => start <= spot < end).sorted()
  edges = [start] + inside + [end]
  for i in 1..edges.size {
    if edges[i] - edges[i - 1] > max_gap { return none }
  }

  var total = 0
  for x in start..end {
    nearest = try inside.min_by(spot => ((2 * spot - 2 * x - 1).abs(), -spot))
    total += spots[nearest]
  }

  (2 * total + end - start) / (2 * (end - start))
}

// Whether `splice`, if it's pushed in time, marks the foil from `start` to `end`.
pub fn Run.marks(self, splice: Splice, start: Int, end: Int) -> Bool {
  place = @place(splice.time)
  low = if place.is_blind { min(place.from, place.to) } else { place.at }
  high = max(place.farthest, if place.is_blind { place.to } else { place.at })
  low - @setup.splice_margin <= end and start <= high + @setup.splice_margin
}

fn Run.is_near_splice(self, start: Int, end: Int) -> Bool {
  @splices.any(splice => @marks(splice, start, end))
}

// For each splice that may have cut off some of this foil after the bare gauge had seen it, the
// last spot that the gauge had seen.
fn Run.last_spots_cut_off(self, start: Int, end: Int) -> List<Int> {
  @splices.filter_map(splice => {
    place = @place(splice.time)
    low = if place.is_blind { min(place.from, place.to) } else { place.at }
    last = place.farthest - @setup.bare_at
    if max(start, low) <= min(end - 1, last) { last } else { none }
  })
}

// The weights of one lane from `start` to `end`, from each gauge's spots.
pub fn weigh_each(
  tracks: [Map<Int, Int>],
  start: Int,
  end: Int,
  setup: Setup,
  is_start_cut_off: Bool,
) -> List<Int?> {
  bare = tracks[0].filter((spot, _) => spot != start or not is_start_cut_off)
  [bare, tracks[1], tracks[2]].map(spots => weigh(spots, start, end, setup.max_reading_gap))
}

pub fn is_possible(used: Int) -> Bool { 0 <= used <= 1_000_000_000_000_000 }

// Where a roll's positions begin, if `splice` names its first foil. With none, it's the first roll.
pub fn first_position(splice: Splice?) -> Int {
  Splice { roll, used, .. } = splice else return first.used
  if used is some(length) and is_possible(length) { return length }
  if roll == first.roll { first.used } else { 0 }
}

// Where a change begins, and its changeover, with the run-in.
pub data Switch { change: Change, at: Int, from: Int, to: Int }

pub fn Run.coater_at(self) -> Int { @setup.coater_at else panic("a change needs a coater") }

// Where `change` goes if it's pushed in time.
pub fn Run.switch(self, change: Change) -> Switch {
  place = @place(change.time)
  at = max(place.farthest, place.at) - @coater_at()
  from = if place.is_blind { place.farthest - @coater_at() } else { at }
  to = if place.is_blind { max(place.farthest, place.to) - @coater_at() } else { at }
  Switch { change, at, from, to: to + @setup.run_in }
}

// `switches` are in the order that they were pushed.
pub fn Run.recipe_at(self, position: Int, switches: [Switch]) -> NumberedRecipe {
  begun = switches.filter(each => each.at <= position and each.change.time >= first.time)
  begun.sorted_by(each => each.change.time).last()?.change.recipe else @first_recipe()
}

pub fn is_changeover(start: Int, end: Int, switches: [Switch]) -> Bool {
  switches.any(switch => max(start, switch.from) < min(end, switch.to))
}

pub const cut_off = Segment {
  grade: :splice,
  bare: none,
  wet: none,
  dry: none,
  wet_coat: none,
  dry_coat: none,
}

pub fn segment(
  weights: [Int?],
  limits: LaneLimits?,
  is_near_splice: Bool,
  is_in_changeover: Bool,
) -> Segment {
  (bare, wet, dry) = (weights[0], weights[1], weights[2])
  wet_coat = if bare is some(foil) { wet.map(weight => weight - foil) } else { none }
  dry_coat = if bare is some(foil) { dry.map(weight => weight - foil) } else { none }
  var grade = Grade.missing_gauge
  if wet_coat is some(w) and dry_coat is some(d) and limits is some(lane) {
    is_good = lane.wet.low <= w <= lane.wet.high and lane.dry.low <= d <= lane.dry.high
    grade = if is_good { :good } else { :out_of_limits }
    if is_in_changeover { grade = :changeover }
  }

  if limits is none { grade = :unused }
  if is_near_splice { grade = :splice }
  Segment { grade, bare, wet, dry, wet_coat, dry_coat }
}

fn Run.expected(self) -> List<Stretch> {
  last = @position(@counts[@counts.size - 1])
  joints = @splices.map(splice => (@place(splice.time).at, splice))
  switches = @changes.map(change => @switch(change))
  origin = min(joints.map(joint => joint.0).min() else 0, 0)
  tracks = List.filled_by(@setup.lanes, lane => Gauge.all.map(gauge => @spots(gauge, lane)))

  var stretches = List<Stretch>(), start = origin
  for end in origin + 1..=last {
    is_cut = end == last or end - start == @setup.segment_length or joints.any(j => j.0 == end)
    if not is_cut and not switches.any(switch => switch.at == end) { continue }

    newest = joints.last_where(joint => joint.0 <= start).map(joint => joint.1)
    roll = newest?.roll else first.roll
    used = stretches.last_where(other => other.roll == roll)?.end else first_position(newest)
    recipe = @recipe_at(start, switches)
    last_spots = @last_spots_cut_off(start, end)
    segments = List.filled_by(@setup.lanes, lane => {
      if last_spots.any(spot => spot > start) { return cut_off }
      weights = weigh_each(tracks[lane], start, end, @setup, last_spots.has(start))
      segment(
        weights,
        recipe.lanes[lane],
        @is_near_splice(start, end),
        is_changeover(start, end, switches),
      )
    })

    stretches.push(Stretch {
      roll,
      start: used,
      end: used + end - start,
      run_start: start,
      segments,
      recipe: recipe.number,
    })

    start = end
  }

  stretches
}

fn random_bounds(edit rng: random.Rng, middle: Int) -> Bounds {
  Bounds { low: middle - rng.below(40), high: middle + rng.below(40) }
}

pub fn random_recipe(edit rng: random.Rng, lanes: Int) -> NumberedRecipe {
  var recipe = NumberedRecipe { number: u64(rng.below(20)), lanes: [] }
  for _ in 0..lanes {
    limits = LaneLimits { wet: random_bounds(edit rng, 200), dry: random_bounds(edit rng, 100) }
    recipe.lanes.push(if rng.below(5) == 0 { none } else { limits })
  }

  recipe
}

// Most lines get a coater, if there's room for one.
pub fn with_random_coater(edit rng: random.Rng, setup: Setup) -> Setup {
  room = setup.wet_at - setup.bare_at - 1
  if room == 0 or rng.below(5) == 0 { return setup }
  Setup {
    ..setup,
    coater_at: setup.bare_at + 1 + rng.below(room),
    run_in: max(rng.below(40) - 10, 0),
  }
}

pub fn random_start(edit rng: random.Rng, setup: Setup) -> Run {
  if rng.below(2) == 0 { return Run { setup, own_recipe: none } }
  Run { setup, own_recipe: random_recipe(edit rng, setup.lanes) }
}

// The line runs, stops, trembles and rolls back, and now and then its counts drop out.
fn random_run(edit rng: random.Rng) -> Run {
  setup = Setup {
    encoder: Encoder {
      circumference: 7,
      counts_per_turn: 3,
      max_speed: 100_000_000,
      max_count_gap: 9,
    },
    lanes: 1 + rng.below(2),
    bare_at: rng.below(10),
    wet_at: 10 + rng.below(20),
    dry_at: 100 + rng.below(20),
    segment_length: 1 + rng.below(40),
    splice_margin: rng.below(15),
    max_reading_gap: rng.below(40),
    max_delay: rng.below(30),
    recipe: Recipe { wet: Limits { low: 180, high: 220 }, dry: Limits { low: 80, high: 120 } },
  }

  var run = random_start(edit rng, with_random_coater(edit rng, setup))
  var time = 0, net = 0, farthest = 0, speed = 3
  for _ in 0..120 {
    if rng.below(8) == 0 { speed = rng.below(10) - 3 }
    elapsed = if rng.below(30) == 0 { 10 } else { 1 + rng.below(9) }
    if rng.below(25) == 0 {
      used: Int? = if rng.below(2) == 0 { none } else { rng.below(2000) }
      run.splices.push(Splice { time: time + rng.below(elapsed), roll: u64(rng.below(3)), used })
    }

    if run.setup.coater_at is not none and rng.below(if elapsed == 10 { 3 } else { 25 }) == 0 {
      recipe = random_recipe(edit rng, setup.lanes)
      run.changes.push(Change { time: time + rng.below(elapsed), recipe })
    }

    for _ in 0..rng.below(12 * setup.lanes) {
      kind = rng.below(3)
      run.readings.push(Reading {
        time: time + rng.below(elapsed),
        gauge: Gauge.all[kind],
        lane: rng.below(setup.lanes),
        weight: [40, 240, 140][kind] + rng.below(50),
      })
    }

    // A rollback is never so long that it brings graded foil back to the splicing point.
    net = max(net + speed + rng.below(3) - 1, farthest - 30)
    farthest = max(farthest, net)
    time += elapsed
    run.counts.push(Count { time, net })
  }

  run
}

pub fn push_splice(edit aligner: Aligner, splice: Splice) {
  used = splice.used else return aligner.push_splice(splice.time, splice.roll)
  aligner.push_splice_used(splice.time, splice.roll, used)
}

// Whether `splice` gives a length for a roll that the start or one of `pushed` names earlier.
pub fn needs_warning(splice: Splice, pushed: [Splice]) -> Bool {
  namings = pushed + [Splice { time: first.time, roll: first.roll }]
  splice.used is not none
    and namings.any(other => other.roll == splice.roll and other.time < splice.time)
}

// Pushes a sound splice after those in `pushed`, and adds it to them.
fn push_next_splice(edit aligner: Aligner, splice: Splice, edit pushed: List<Splice>) {
  if needs_warning(splice, pushed) {
    expect push_splice(edit aligner, splice) fails :repeated_roll
  } else {
    push_splice(edit aligner, splice)
  }

  pushed.push(splice)
}

type Push = count(Count) | reading(Reading) | splice(Splice) | change(Change)

// Delays each push by as much as the setup allows, and collects stretches at random times. With
// `has_late_pushes`, a splice or a change may then be kept back until the next stretch could be one
// that it affects.
fn Run.actual(self, edit rng: random.Rng, has_late_pushes: Bool) -> List<Stretch> {
  delays = @setup.max_delay + 1
  var pushes = List<(Int, Push)>(), count_arrival = 0
  for count in @counts[1..] {
    count_arrival = max(count_arrival, count.time + rng.below(delays))
    pushes.push((count_arrival, :count(count)))
  }

  for reading in @readings {
    pushes.push((reading.time + rng.below(delays), :reading(reading)))
  }

  for splice in @splices {
    pushes.push((splice.time + rng.below(delays), :splice(splice)))
  }

  for change in @changes {
    pushes.push((change.time + rng.below(delays), :change(change)))
  }

  var aligner = @new_aligner(), stretches = List<Stretch>()
  var pushed = List<Splice>(), kept = List<Splice>(), kept_changes = List<Change>()
  for (_, push) in pushes.sorted_by(each => each.0) {
    match push {
      :count(count) => aligner.push_count(count.time, u32.wrap(first.count + count.net))
      :splice(splice) if has_late_pushes and rng.below(4) > 0 => kept.push(splice)
      :splice(splice) => push_next_splice(edit aligner, splice, edit pushed)
      :change(change) if has_late_pushes and rng.below(4) > 0 => kept_changes.push(change)
      :change(change) => aligner.push_change(change.time, change.recipe)
      :reading(r) => aligner.push_reading(r.time, Int(r.gauge), r.lane, r.weight)
    }

    cut_to = stretches.last().map(last => last.run_start + last.end - last.start) else 0
    kept.retain(splice => {
      is_due = @marks(splice, cut_to, cut_to + @setup.segment_length) or rng.below(300) == 0
      if is_due { push_next_splice(edit aligner, splice, edit pushed) }
      not is_due
    })

    kept_changes.retain(change => {
      is_due = @switch(change).from < cut_to + @setup.segment_length or rng.below(300) == 0
      if is_due { aligner.push_change(change.time, change.recipe) }
      not is_due
    })

    if rng.below(4) == 0 and aligner.next_stretch() is some(stretch) { stretches.push(stretch) }
  }

  for splice in kept.reversed() { push_next_splice(edit aligner, splice, edit pushed) }
  for change in kept_changes.reversed() { aligner.push_change(change.time, change.recipe) }
  aligner.finish()
  while aligner.next_stretch() is some(stretch) { stretches.push(stretch) }
  stretches
}

test "the aligner agrees with the model, in whatever order its pushes arrive" (seed: u64) {
  var rng = random.new(seed)
  run = random_run(edit rng)
  expect run.actual(edit rng, has_late_pushes: false) == run.expected()
}

test "a late splice or change gives the stretches that it would have given in time" (seed: u64) {
  var rng = random.new(seed)
  run = random_run(edit rng)
  expect run.actual(edit rng, has_late_pushes: true) == run.expected()
}

test "the random runs have every grade" {
  var rng = random.new(1), grades = Set<Grade>()
  for _ in 0..10 {
    for stretch in random_run(edit rng).expected() { grades.add(stretch.segments[0].grade) }
  }

  expect grades.size == Grade.all.size
}
