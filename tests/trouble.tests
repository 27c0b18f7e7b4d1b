// Compares the aligner with a plain model on runs where things go wrong. The order of the calls
// matters here, so the model answers each in turn, from lists of all that it has accepted so far.
// It calls none of the library's code.

import random
import ../coatline { Aligner, Stretch }
import ../core/grading { Grade }
import ../core/lane { Gauge }
import ../core/problem { Problem }
import ../core/recipe { Bounds, LaneLimits, Limits, NumberedRecipe, Recipe }
import ../core/roller { Encoder }
import ../core/setup { Setup }
import ./model {
  Change, Count, Reading, Run, Splice, Switch, cut_off, first, first_position, is_changeover,
  is_possible, needs_warning, push_splice, random_recipe, random_start, segment, weigh_each,
  with_random_coater,
}

const before_all_foil = -1_000_000
const ten_minutes = 600_000_000

type Call =
  | count(Count)
  | reading(Reading)
  | splice(Splice)
  | change(Change)
  | next_stretch
  | finish

type Answer = done | problem(Problem) | stretch(Stretch) | no_stretch

// The cases that are hard to reach. A test checks that the runs have each of them.
type Case =
  | count_after_jump
  | count_after_several_jumps
  | count_following_jumps
  | count_far_back_after_outage
  | late_splice_put_in_place
  | late_splice_put_before_newer_one
  | late_splice_put_behind_too_late_one
  | late_splice_put_in_gap_in_counts
  | late_splice_of_ten_minutes
  | late_splice_over_ten_minutes
  | late_splice_marking_foil_handed_out
  | late_splice_before_run
  | late_splice_older_than_late_one
  | splice_waiting_at_finish
  | splice_waiting_after_rollback
  | stretch_held_by_rollback
  | splice_behind_start
  | splice_in_foil_handed_out
  | weighed_foil_cut_off
  | first_spot_cut_off
  | finish_in_foil_handed_out
  | length_of_new_roll
  | length_of_too_late_splice
  | length_of_first_roll
  | length_of_roll_with_foil
  | change_with_same_time
  | change_after_rollback
  | change_behind_start
  | changes_waiting_at_finish
  | late_change_put_in_place
  | late_change_put_behind_too_late_one
  | late_change_put_in_gap_in_counts
  | late_change_of_ten_minutes
  | late_change_over_ten_minutes
  | late_change_in_foil_handed_out
  | late_change_before_run

// Where a splice changes the roll, and the first and last spots that its joint could be at. The
// foil from `low` to `weighed_to` may have been cut off after the bare gauge had seen it.
data Joint { splice: Splice, at: Int, low: Int, high: Int, weighed_to: Int }

data Cut {
  roll: u64,
  used: Int,
  start: Int,
  end: Int,
  is_near_splice: Bool,
  is_stale: Bool,
  is_start_cut_off: Bool,
  recipe: NumberedRecipe,
  is_changeover: Bool,
}

type Model {
  run: Run,
  // For each splice that was too late, by its place in `run.splices`, the counts that had settled
  // when it came.
  late: Map<Int, List<Count>> = Map(),
  // For each change that was too late, by its place in `run.changes`, the farthest that the settled
  // counts had got when it came.
  late_changes: Map<Int, Int> = Map(),
  cuts: List<Cut> = [],
  // The counts that have been refused as jumps since the last that was accepted.
  jumps: List<Count> = [],
  is_finished: Bool = false,
  cases: Set<Case> = Set(),
}

fn Model.last_count(self) -> Count { @run.counts[@run.counts.size - 1] }
fn Model.position(self) -> Int { @run.position(@last_count()) }

fn Model.handed_out(self) -> Int {
  @cuts.last()?.end else min(@joints().map(joint => joint.at).min() else 0, 0)
}

// The counts that no push may trail any longer.
fn Model.settled(self) -> List<Count> {
  until = @last_count().time - if @is_finished { 0 } else { @run.setup.max_delay }
  @run.counts.filter(count => count.time <= max(until, first.time))
}

fn Model.settled_time(self) -> Int { @settled().map(count => count.time).max() else 0 }
fn Model.farthest(self) -> Int { @settled().map(count => @run.position(count)).max() else 0 }

// A push from after this is early.
fn Model.latest_time(self) -> Int {
  @last_count().time + @run.setup.max_delay + @run.setup.encoder.max_count_gap
}

fn is_too_fast(a: Count, b: Count) -> Bool {
  ((a.net - b.net).abs() - 1) * 7 / 3 > 25 * (a.time - b.time).abs()
}

fn Model.count(edit self, count: Count) -> Answer {
  elapsed = count.time - @last_count().time
  if elapsed <= 0 { return :problem(:out_of_order) }
  if @jumps.size > 0 and elapsed > @run.setup.encoder.max_count_gap {
    return :problem(:position_lost)
  }

  is_jump = is_too_fast(@last_count(), count)
  is_following = @jumps.size > 1 and not is_too_fast(@jumps[@jumps.size - 1], count)
  is_reset =
    elapsed > @run.setup.encoder.max_count_gap and @position() - @run.position(count) > 1_000_000
  if is_jump or is_following or is_reset {
    if is_following and not is_jump { @cases.add(:count_following_jumps) }
    if is_reset and not is_jump { @cases.add(:count_far_back_after_outage) }
    @jumps.push(count)
    return :problem(:impossible_jump)
  }

  if @jumps.size == 1 { @cases.add(:count_after_jump) }
  if @jumps.size > 1 { @cases.add(:count_after_several_jumps) }
  @jumps.clear()
  @run.counts.push(count)
  :done
}

fn Model.reading(edit self, reading: Reading) -> Answer {
  if not 0 <= reading.lane < @run.setup.lanes { return :problem(:unknown_lane) }
  if not 0 <= reading.weight <= 1_000_000_000 { return :problem(:impossible_weight) }
  if reading.time < @settled_time() { return :problem(:late_reading) }
  if reading.time > @latest_time() { return :problem(:early_reading) }
  @run.readings.push(reading)
  :done
}

fn Model.answer_to_length(self, splice: Splice) -> Answer {
  if not is_possible(splice.used else 0) { return :problem(:bad_used) }
  if needs_warning(splice, @run.splices) { :problem(:repeated_roll) } else { :done }
}

fn Model.splice(edit self, splice: Splice) -> Answer {
  @run.splices.push(splice)
  if splice.time > @latest_time() { return :problem(:early_splice) }
  answer = @answer_to_length(splice)
  if splice.time >= @settled_time() { return answer }

  age = @last_count().time - splice.time
  if splice.time < first.time {
    @cases.add(:late_splice_before_run)
  } else if @cuts.any(cut => @run.marks(splice, cut.start, cut.end)) {
    @cases.add(:late_splice_marking_foil_handed_out)
  } else if age > ten_minutes {
    @cases.add(:late_splice_over_ten_minutes)
  } else {
    @cases.add(:late_splice_put_in_place)
    if age == ten_minutes { @cases.add(:late_splice_of_ten_minutes) }
    if @run.place(splice.time).is_blind { @cases.add(:late_splice_put_in_gap_in_counts) }
    if @late.size > 0 { @cases.add(:late_splice_put_behind_too_late_one) }
    if @run.splices.any(other => splice.time < other.time < @settled_time()) {
      @cases.add(:late_splice_put_before_newer_one)
    }

    return answer
  }

  if @late.any((i, _) => @run.splices[i].time > splice.time >= first.time) {
    @cases.add(:late_splice_older_than_late_one)
  }

  @late[@run.splices.size - 1] = @settled()
  :problem(:late_splice)
}

fn Model.change(edit self, change: Change) -> Answer {
  if @run.setup.coater_at is none { return :problem(:no_coater) }
  if change.recipe.lanes.size != @run.setup.lanes { return :problem(:bad_recipe) }
  for lane in change.recipe.lanes {
    limits = lane else continue
    for bounds in [limits.wet, limits.dry] {
      if not [0, bounds.low, bounds.high, 1_000_000_000].is_sorted() {
        return :problem(:bad_recipe)
      }
    }
  }

  if change.time > @latest_time() { return :problem(:early_change) }
  if @run.changes.any(other => other.time == change.time) { @cases.add(:change_with_same_time) }
  @run.changes.push(change)
  if change.time >= @settled_time() { return :done }

  age = @last_count().time - change.time
  if change.time < first.time {
    @cases.add(:late_change_before_run)
  } else if @cuts.any(cut => cut.end > @run.switch(change).from) {
    @cases.add(:late_change_in_foil_handed_out)
  } else if age > ten_minutes {
    @cases.add(:late_change_over_ten_minutes)
  } else {
    @cases.add(:late_change_put_in_place)
    if age == ten_minutes { @cases.add(:late_change_of_ten_minutes) }
    if @run.place(change.time).is_blind { @cases.add(:late_change_put_in_gap_in_counts) }
    if @late_changes.size > 0 { @cases.add(:late_change_put_behind_too_late_one) }
    return :done
  }

  @late_changes[@run.changes.size - 1] = @farthest()
  :problem(:late_change)
}

// The changes whose place is known by now, in the order that they were pushed.
fn Model.switches(edit self) -> List<Switch> {
  var switches = List<Switch>()
  for i, change in @run.changes {
    if @late_changes.get(i) is some(farthest) {
      at = farthest - @run.coater_at()
      switches.push(Switch { change, at, from: before_all_foil, to: at + @run.setup.run_in })
    } else if change.time < @settled_time() {
      place = @run.place(change.time)
      if place.at < place.farthest { @cases.add(:change_after_rollback) }
      switches.push(@run.switch(change))
    } else if @is_finished {
      (time, at) = (@last_count().time, @farthest() - @run.coater_at())
      switches.push(Switch {
        change: Change { ..change, time },
        at,
        from: at,
        to: at + @run.setup.run_in,
      })
    }
  }

  if switches.any(switch => switch.at < 0) { @cases.add(:change_behind_start) }
  switches
}

fn Model.finish(edit self) -> Answer {
  @is_finished = true
  if @run.changes.count(change => change.time >= @last_count().time) > 1 {
    @cases.add(:changes_waiting_at_finish)
  }

  if @position() < @handed_out() { @cases.add(:finish_in_foil_handed_out) }
  if @run.splices.any(splice => splice.time >= @last_count().time) {
    @cases.add(:splice_waiting_at_finish)
    if max(@position() + @run.setup.splice_margin, @handed_out()) < @past_last_gauge() {
      @cases.add(:splice_waiting_after_rollback)
    }
  }

  :done
}

// The splices whose place is known by now, oldest first.
fn Model.joints(self) -> List<Joint> {
  bare_at = @run.setup.bare_at
  var joints = List<Joint>()
  for i, splice in @run.splices {
    if @late.get(i) is some(counts) {
      var farthest = 0, weighed_to = before_all_foil
      for position in counts[1..].map(count => @run.position(count)) {
        if position <= farthest - bare_at { weighed_to = farthest - bare_at }
        farthest = max(farthest, position)
      }

      joints.push(Joint { splice, at: farthest, low: before_all_foil, high: farthest, weighed_to })
    } else if splice.time < @settled_time() {
      place = @run.place(splice.time)
      low = if place.is_blind { min(place.from, place.to) } else { place.at }
      high = max(place.farthest, if place.is_blind { place.to } else { place.at })
      joints.push(Joint { splice, at: place.at, low, high, weighed_to: place.farthest - bare_at })
    } else if @is_finished {
      (at, high) = (@position(), @farthest())
      joints.push(Joint { splice, at, low: at, high, weighed_to: high - bare_at })
    }
  }

  joints.sorted_by(joint => joint.splice.time)
}

fn Model.past_last_gauge(self) -> Int { @farthest() - @run.setup.dry_at }

fn Model.ready_to(self) -> Int {
  if @is_finished { @position() } else { @past_last_gauge() }
}

// Whether a splice that may yet be placed could reach foil that had passed the last gauge.
fn Model.is_wound_back(self) -> Bool {
  (from_time, setup) = (@settled_time(), @run.setup)
  var farthest = 0
  for count in @run.counts {
    position = @run.position(count)
    farthest = max(farthest, position)
    if count.time >= from_time and position - setup.splice_margin <= farthest - setup.dry_at {
      return true
    }
  }

  false
}

fn Model.cut(edit self) -> Bool {
  start = @handed_out()
  (joints, switches) = (@joints(), @switches())
  var ends: List<Int> = [start + @run.setup.segment_length] + joints.map(joint => joint.at)
  ends += switches.map(switch => switch.at)
  if @is_finished { ends.push(@ready_to()) }
  end = ends.filter(each => each > start).min() else panic("a segment has a length")
  if end > @ready_to() { return false }
  if not @is_finished and @is_wound_back() {
    @cases.add(:stretch_held_by_rollback)
    return false
  }

  if start < 0 { @cases.add(:splice_behind_start) }
  newest = joints.last_where(joint => joint.at <= start and joint.splice.time >= first.time)
  roll = newest?.splice.roll else first.roll
  stopped_at = @cuts.last_where(cut => cut.roll == roll).map(cut => cut.used + cut.end - cut.start)
  if newest is some(joint) and joint.splice.used is some(used) and is_possible(used) {
    if stopped_at is none {
      @cases.add(if roll == first.roll { :length_of_first_roll } else { :length_of_new_roll })
      if joint.low == before_all_foil { @cases.add(:length_of_too_late_splice) }
    } else if joint.at == start {
      @cases.add(:length_of_roll_with_foil)
    }
  }

  margin = @run.setup.splice_margin
  cutting = joints.filter(joint => max(start, joint.low) <= min(end - 1, joint.weighed_to))
  is_stale = cutting.any(joint => joint.weighed_to > start)
  is_start_cut_off = cutting.any(joint => joint.weighed_to == start)
  if is_stale { @cases.add(:weighed_foil_cut_off) }
  if is_start_cut_off and not is_stale { @cases.add(:first_spot_cut_off) }
  @cuts.push(Cut {
    roll,
    used: stopped_at else first_position(newest?.splice),
    start,
    end,
    is_near_splice: joints.any(joint => joint.low - margin <= end and start <= joint.high + margin),
    is_stale,
    is_start_cut_off,
    recipe: @run.recipe_at(start, switches),
    is_changeover: is_changeover(start, end, switches),
  })

  if @cuts.any(cut => not cut.is_near_splice and joints.any(j => cut.start < j.at < cut.end)) {
    @cases.add(:splice_in_foil_handed_out)
  }

  true
}

// Stretches are weighed after the last call, so the aligner can't agree if it handed one out before
// all of its readings had come.
fn Model.answers(edit self, calls: [Call]) -> List<Answer> {
  answers = calls.map(call => @answer(call))
  @run.readings = @run.readings.filter(reading => reading.time < @last_count().time)
  tracks = List.filled_by(@run.setup.lanes, lane => Gauge.all.map(gauge => @run.spots(gauge, lane)))

  var cuts = @cuts.reversed()
  answers.map(answer => answer else {
    cut = cuts.pop() else panic("each answer that was left open has a cut")
    segments = List.filled_by(@run.setup.lanes, lane => {
      if cut.is_stale { return cut_off }
      weights = weigh_each(tracks[lane], cut.start, cut.end, @run.setup, cut.is_start_cut_off)
      segment(weights, cut.recipe.lanes[lane], cut.is_near_splice, cut.is_changeover)
    })

    end = cut.used + cut.end - cut.start
    Answer.stretch(Stretch {
      roll: cut.roll,
      start: cut.used,
      end,
      run_start: cut.start,
      segments,
      recipe: cut.recipe.number,
    })
  })
}

// Returns none for a stretch, which has yet to be weighed.
fn Model.answer(edit self, call: Call) -> Answer? {
  match call {
    :next_stretch => if @cut() { none } else { Answer.no_stretch }
    :finish => @finish()
    _ if @is_finished => Answer.problem(:finished)
    :count(count) => @count(count)
    :reading(reading) => @reading(reading)
    :splice(splice) => @splice(splice)
    :change(change) => @change(change)
  }
}

fn answer_of(edit aligner: Aligner, call: Call) -> Answer {
  {
    match call {
      :count(count) => aligner.push_count(count.time, u32.wrap(first.count + count.net))
      :reading(r) => aligner.push_reading(r.time, Int(r.gauge), r.lane, r.weight)
      :splice(splice) => push_splice(edit aligner, splice)
      :change(change) => aligner.push_change(change.time, change.recipe)
      :finish => aligner.finish()
      :next_stretch => return :stretch(aligner.next_stretch() else return :no_stretch)
    }
  } catch problem {
    return :problem(problem)
  }

  :done
}

// The line is short, so that a rollback often brings back foil that has been handed out.
fn random_setup(edit rng: random.Rng) -> Setup {
  setup = Setup {
    encoder: Encoder {
      circumference: 7,
      counts_per_turn: 3,
      max_speed: 25_000_000,
      max_count_gap: 20,
    },
    lanes: 1 + rng.below(3),
    bare_at: rng.below(5),
    wet_at: 5 + rng.below(10),
    dry_at: 15 + rng.below(40),
    segment_length: 4 + rng.below(25),
    splice_margin: rng.below(15),
    max_reading_gap: rng.below(40),
    max_delay: rng.below(30),
    recipe: Recipe { wet: Limits { low: 180, high: 220 }, dry: Limits { low: 80, high: 120 } },
  }

  with_random_coater(edit rng, setup)
}

fn random_reading(edit rng: random.Rng, setup: Setup, now: Int) -> Reading {
  kind = rng.below(3)
  var reading = Reading {
    time: now - rng.below(setup.max_delay + 8),
    gauge: Gauge.all[kind],
    lane: rng.below(setup.lanes),
    weight: [40, 240, 140][kind] + rng.below(50),
  }

  match rng.below(50) {
    0 => reading.lane = if rng.below(2) == 0 { -1 } else { setup.lanes }
    1 => reading.weight = [-1, 0, 1_000_000_000, 1_000_000_001][rng.below(4)]
    2 | 3 => reading.time = now + setup.max_delay + 15 + rng.below(10)
    else => {}
  }

  reading
}

// Half of them give a length, and some of those are at or beyond its limits.
fn random_splice(edit rng: random.Rng, time: Int) -> Call {
  odd = [Int.min_value(), -1, 0, 1_000_000_000_000_000, 1_000_000_000_000_001, Int.max_value()]
  used: Int? = match rng.below(6) {
    0 => odd[rng.below(6)]
    1 | 2 => rng.below(2000)
    else => none
  }

  :splice(Splice { time, roll: u64(rng.below(4)), used })
}

// Splices come in bursts, so that they often tie or overtake each other.
fn random_splices(edit rng: random.Rng, setup: Setup, now: Int) -> List<Call> {
  around = now + 10 - rng.below(2 * setup.max_delay + 30)
  List.filled_by(1 + rng.below(3), _ => random_splice(edit rng, around + rng.below(6)))
}

// So do changes, and a few have a bad recipe.
fn random_changes(edit rng: random.Rng, setup: Setup, around: Int) -> List<Call> {
  List.filled_by(1 + rng.below(3), _ => {
    var recipe = random_recipe(edit rng, setup.lanes)
    odd = [-1, 0, 200, 1_000_000_000, 1_000_000_001]
    bounds = Bounds { low: odd[rng.below(5)], high: odd[rng.below(5)] }
    match rng.below(20) {
      0 => recipe = random_recipe(edit rng, rng.below(5))
      1 => recipe.lanes[rng.below(setup.lanes)] = LaneLimits { wet: bounds, dry: bounds }
      else => {}
    }

    Call.change(Change { time: around + rng.below(6), recipe })
  })
}

fn random_calls(edit rng: random.Rng, setup: Setup) -> List<Call> {
  var calls = List<Call>(), now = 0, net = 0, speed = [3, 3, -2][rng.below(3)]
  ticks = 20 + rng.below(60)
  backs_up_from = if rng.below(3) == 0 { ticks - rng.below(10) } else { ticks }
  collects_one_in = [1, 3, 30][rng.below(3)]
  for tick in 0..ticks {
    if rng.below(8) == 0 { speed = [-8, -2, 0, 1, 2, 3, 4, 6][rng.below(8)] }
    now += if rng.below(40) == 0 { 20 + rng.below(2) } else { 1 + rng.below(6) }
    net += if tick >= backs_up_from { -8 } else { speed + rng.below(3) - 1 }

    // A count may be garbled, or stale, or come after the counter was reset or slipped.
    if rng.below(400) == 0 { net -= 1000 }
    if rng.below(400) == 0 { net += 150 }
    if rng.below(60) == 0 {
      calls.grow_by(2, :count(Count { time: now, net: net + 500 }))
    }

    calls.push(:count(match rng.below(25) {
      0 => Count { time: now, net: net + rng.below(200) - 100 }
      1 => Count { time: now - rng.below(12), net }
      else => Count { time: now, net }
    }))

    for _ in 0..rng.below(10 * setup.lanes) {
      calls.push(:reading(random_reading(edit rng, setup, now)))
    }

    if rng.below(20) == 0 { calls += random_splices(edit rng, setup, now) }
    if rng.below(40) == 0 {
      calls += random_splices(edit rng, setup, now + 50 - rng.below(150))
    }

    if rng.below(25) == 0 {
      calls += random_changes(edit rng, setup, now + 60 - rng.below(160))
    }

    // The line is wound back into foil that has been handed out, and is spliced there.
    if net > 40 and rng.below(30) == 0 {
      calls.grow_by(4, :next_stretch)
      calls.push(:count(Count { time: now + 10, net: net - 35 }))
      calls.push(random_splice(edit rng, now + 10))
      now += 20
    }

    // The line stands for ten minutes, with just enough counts to rule out a wrap.
    if rng.below(150) == 0 {
      for _ in 0..4 {
        now += ten_minutes / 4
        calls.push(:count(Count { time: now, net }))
      }

      for _ in 0..3 {
        time = now - ten_minutes + 1 - rng.below(3)
        calls.push(random_splice(edit rng, time))
        calls.push(:change(Change { time, recipe: random_recipe(edit rng, setup.lanes) }))
      }
    }

    // It stands for longer, and only then is the part-used roll that it's now on keyed in.
    if rng.below(200) == 0 {
      splice = Splice { time: now, roll: u64(10 + tick), used: rng.below(2000) }
      for _ in 0..5 {
        now += ten_minutes / 4
        calls.push(:count(Count { time: now, net }))
      }

      calls.push(:splice(splice))
    }

    if rng.below(collects_one_in) == 0 { calls.grow_by(2, :next_stretch) }
  }

  // The counts go down, and come back over a meter behind.
  if rng.below(4) == 0 {
    calls.push(:count(Count { time: now + 1_000_000, net: net - 430_000 - rng.below(1_000_000) }))
    calls.push(:count(Count { time: now + 1_000_001, net }))
  }

  if rng.below(2) == 0 {
    calls.push(:splice(Splice { time: now + rng.below(3), roll: 9 }))
  }

  if rng.below(2) == 0 { calls += random_changes(edit rng, setup, now - 1) }
  calls += [:finish, :next_stretch, :count(Count { time: now + 1, net })]
  calls.push(:reading(random_reading(edit rng, setup, now)))
  calls += random_splices(edit rng, setup, now)
  calls += random_changes(edit rng, setup, now)
  calls.push(:finish)

  // This is more than the longest run can have left.
  calls.grow_by(400, :next_stretch)
  calls
}

// The line stands and trembles at a few places, and comes back to some. Every count has splices.
fn random_stops(edit rng: random.Rng, setup: Setup) -> List<Call> {
  var calls = List<Call>(), now = 0, net = 0
  for _ in 0..40 {
    now += if rng.below(10) == 0 { 21 } else { 2 + rng.below(5) }
    if rng.below(3) == 0 { net += [-8, 8, 8][rng.below(3)] }
    calls.push(:count(Count { time: now, net: net + rng.below(2) }))
    for _ in 0..10 { calls.push(:reading(random_reading(edit rng, setup, now))) }
    calls += random_splices(edit rng, setup, now)
    calls.grow_by(2, :next_stretch)
  }

  calls += [:count(Count { time: now + 10, net: net + 40 }), :finish]
  calls.grow_by(400, :next_stretch)
  calls
}

fn compare_with_model(run: Run, calls: [Call]) {
  var model = Model { run }, aligner = run.new_aligner()
  for i, expected in model.answers(calls) {
    expect (i, answer_of(edit aligner, calls[i])) == (i, expected)
  }

  expect aligner.next_stretch() is none
}

test "the aligner answers each call as the model does, whatever goes wrong" (seed: u64) {
  var rng = random.new(seed)
  setup = random_setup(edit rng)
  calls = random_calls(edit rng, setup)
  compare_with_model(random_start(edit rng, setup), calls)
}

test "splices that are repeated through stops give the model's stretches" (seed: u64) {
  var rng = random.new(seed)
  setup = random_setup(edit rng)
  calls = random_stops(edit rng, setup)
  compare_with_model(random_start(edit rng, setup), calls)
}

fn without_length(call: Call) -> Call {
  if call is :splice(splice) { :splice(Splice { ..splice, used: none }) } else { call }
}

test "a splice's length changes nothing but where stretches lie on their rolls" (seed: u64) {
  var rng = random.new(seed)
  setup = random_setup(edit rng)
  run = random_start(edit rng, setup)
  var aligner = run.new_aligner(), plain = run.new_aligner()
  var plain_ends = Map.of_pairs([(first.roll, Int(first.used))])
  for call in random_calls(edit rng, setup) {
    expected: Answer = match answer_of(edit aligner, call) {
      :problem(:bad_used | :repeated_roll) => :done
      :stretch(stretch) => {
        // With no lengths, a roll's positions just count its foil.
        start = plain_ends.get(stretch.roll) else 0
        end = start + stretch.end - stretch.start
        plain_ends[stretch.roll] = end
        :stretch(Stretch { ..stretch, start, end })
      }
      other => other
    }

    expect answer_of(edit plain, without_length(call)) == expected
  }
}

// The same calls are made again, with the gauges reading far more up to the last count before one
// of the splices. That's the old roll's weight, and the foil after the joint mustn't show it.
test "no reading from before a splice is used for the foil that comes after it" (seed: u64) {
  var rng = random.new(seed)
  setup = random_setup(edit rng)
  calls = random_calls(edit rng, setup)
  var model = Model { run: random_start(edit rng, setup) }
  for call in calls { _ = model.answer(call) }

  for pushed_at, pushed in calls[..calls.find(:finish) else 0] {
    :splice(splice) = pushed else continue
    last_count = model.run.counts.last_where(count => count.time <= splice.time) else continue
    next_count = model.run.counts.first_where(count => count.time > splice.time) else continue
    joint = model.run.place(splice.time).at

    // A stretch is never taken back, so one that comes before the splice or its count is left out.
    known_at = max(pushed_at, calls.find(:count(next_count)) else panic("it was pushed"))

    var aligner = model.run.new_aligner(), heavier = model.run.new_aligner()
    for i, call in calls {
      answer = answer_of(edit aligner, call)
      other = answer_of(edit heavier, heavier_before(last_count.time, call))
      if i > known_at and answer is :stretch(stretch) and stretch.run_start >= joint {
        expect other == answer
      }
    }
  }
}

fn heavier_before(time: Int, call: Call) -> Call {
  :reading(reading) = call else return call
  if reading.time >= time or not 0 <= reading.weight < 1000 { return call }
  :reading(Reading { ..reading, weight: reading.weight + 1_000_000 })
}

// The model's gauges are always real ones, and its runs are short.
test "the random runs have every hard case, grade and problem that the model knows" {
  var rng = random.new(1), cases = Set<Case>(), grades = Set<Grade>(), problems = Set<Problem>()
  for _ in 0..60 {
    setup = random_setup(edit rng)
    var model = Model { run: random_start(edit rng, setup) }
    for answer in model.answers(random_calls(edit rng, setup)) {
      if answer is :problem(problem) { problems.add(problem) }
      if answer is :stretch(stretch) { grades.add(stretch.segments[0].grade) }
    }

    cases.add_all(model.cases)
  }

  expect Case.all.filter(each => not cases.has(each)) == []
  expect grades.size == Grade.all.size
  expect Problem.all.filter(each => not problems.has(each)) == [:run_too_long, :unknown_gauge]
}
