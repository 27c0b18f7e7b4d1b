// A plain model of runs where things go wrong. The order of the calls matters there, so it answers
// each in turn, from lists of all that it has accepted so far. It calls none of the library's code.

import ../coatline { Stretch }
import ../core/lane { Gauge }
import ../core/problem { Problem }
import ../core/recipe { NumberedRecipe }
import ./model {
  Change, Count, Reading, Run, Splice, Switch, cut_off, first, first_position, is_changeover,
  is_possible, needs_warning, segment, weigh_each,
}

pub const meter = 1_000_000
pub const second = 1_000_000
pub const ten_minutes = 600 * second

// No run's foil begins this far back.
const before_all_foil = -meter

pub type Call =
  | count(Count)
  | reading(Reading)
  | splice(Splice)
  | change(Change)
  | next_stretch
  | finish

pub type Answer = done | problem(Problem) | stretch(Stretch) | no_stretch

// The cases that are hard to reach. A test checks that the runs have each of them.
pub type Case =
  | count_after_jump
  | count_after_several_jumps
  | count_following_jumps
  | count_far_back_after_outage
  | late_splice_put_in_place
  | late_splice_put_before_newer_one
  | late_splice_put_behind_too_late_one
  | late_splice_put_in_gap_in_counts
  | late_splice_of_ten_minutes
  | late_splice_over_ten_minutes
  | late_splice_marking_foil_handed_out
  | late_splice_before_run
  | late_splice_older_than_late_one
  | splice_waiting_at_finish
  | splice_waiting_after_rollback
  | stretch_held_by_rollback
  | splice_behind_start
  | splice_in_foil_handed_out
  | weighed_foil_cut_off
  | first_spot_cut_off
  | finish_in_foil_handed_out
  | length_of_new_roll
  | length_of_too_late_splice
  | length_of_first_roll
  | length_of_roll_with_foil
  | change_with_same_time
  | change_after_rollback
  | change_behind_start
  | changes_waiting_at_finish
  | late_change_put_in_place
  | late_change_put_behind_too_late_one
  | late_change_put_in_gap_in_counts
  | late_change_of_ten_minutes
  | late_change_over_ten_minutes
  | late_change_in_foil_handed_out
  | late_change_before_run

// Where a splice changes the roll, and the first and last spots that its joint could be at. The
// foil from `low` to `weighed_to` may have been cut off after the bare gauge had seen it.
data Joint { splice: Splice, at: Int, low: Int, high: Int, weighed_to: Int }

data Cut {
  roll: u64,
  used: Int,
  start: Int,
  end: Int,
  is_near_splice: Bool,
  is_stale: Bool,
  is_start_cut_off: Bool,
  recipe: NumberedRecipe,
  is_changeover: Bool,
}

pub type Model {
  pub readonly run: Run,
  // For each splice that was too late, by its place in `run.splices`, the counts that had settled
  // when it came.
  late: Map<Int, List<Count>> = Map(),
  // For each change that was too late, by its place in `run.changes`, the farthest that the settled
  // counts had got when it came.
  late_changes: Map<Int, Int> = Map(),
  cuts: List<Cut> = [],
  // The counts that have been refused as jumps since the last that was accepted.
  jumps: List<Count> = [],
  is_finished: Bool = false,
  pub readonly cases: Set<Case> = Set(),
}

pub fn Model.new(run: Run) -> Model { Model { run } }

fn Model.last_count(self) -> Count { @run.counts[@run.counts.size - 1] }
fn Model.position(self) -> Int { @run.position(@last_count()) }

fn Model.handed_out(self) -> Int {
  @cuts.last()?.end else min(@joints().map(joint => joint.at).min() else 0, 0)
}

// The counts that no push may trail any longer.
fn Model.settled(self) -> List<Count> {
  until = @last_count().time - if @is_finished { 0 } else { @run.setup.max_delay }
  @run.counts.filter(count => count.time <= max(until, first.time))
}

fn Model.settled_time(self) -> Int { @settled().map(count => count.time).max() else 0 }
fn Model.farthest(self) -> Int { @settled().map(count => @run.position(count)).max() else 0 }

// A push from after this is early.
fn Model.latest_time(self) -> Int {
  @last_count().time + @run.setup.max_delay + @run.setup.encoder.max_count_gap
}

// The first count is free, since the roller may have been just about to reach it.
fn Model.is_too_fast(self, a: Count, b: Count) -> Bool {
  encoder = @run.setup.encoder
  distance = ((a.net - b.net).abs() - 1) * encoder.circumference / encoder.counts_per_turn
  distance * second > encoder.max_speed * (a.time - b.time).abs()
}

fn Model.count(edit self, count: Count) -> Answer {
  elapsed = count.time - @last_count().time
  if elapsed <= 0 { return :problem(:out_of_order) }
  if @jumps.size > 0 and elapsed > @run.setup.encoder.max_count_gap {
    return :problem(:position_lost)
  }

  is_jump = @is_too_fast(@last_count(), count)
  is_following = @jumps.size > 1 and not @is_too_fast(@jumps[@jumps.size - 1], count)
  is_reset =
    elapsed > @run.setup.encoder.max_count_gap and @position() - @run.position(count) > meter
  if is_jump or is_following or is_reset {
    if is_following and not is_jump { @cases.add(:count_following_jumps) }
    if is_reset and not is_jump { @cases.add(:count_far_back_after_outage) }
    @jumps.push(count)
    return :problem(:impossible_jump)
  }

  if @jumps.size == 1 { @cases.add(:count_after_jump) }
  if @jumps.size > 1 { @cases.add(:count_after_several_jumps) }
  @jumps.clear()
  @run.counts.push(count)
  :done
}

fn Model.reading(edit self, reading: Reading) -> Answer {
  if not 0 <= reading.lane < @run.setup.lanes { return :problem(:unknown_lane) }
  if not 0 <= reading.weight <= 1_000_000_000 { return :problem(:impossible_weight) }
  if reading.time < @settled_time() { return :problem(:late_reading) }
  if reading.time > @latest_time() { return :problem(:early_reading) }
  @run.readings.push(reading)
  :done
}

fn Model.answer_to_length(self, splice: Splice) -> Answer {
  if not is_possible(splice.used else 0) { return :problem(:bad_used) }
  if needs_warning(splice, @run.splices) { :problem(:repeated_roll) } else { :done }
}

fn Model.splice(edit self, splice: Splice) -> Answer {
  @run.splices.push(splice)
  if splice.time > @latest_time() { return :problem(:early_splice) }
  answer = @answer_to_length(splice)
  if splice.time >= @settled_time() { return answer }

  age = @last_count().time - splice.time
  if splice.time < first.time {
    @cases.add(:late_splice_before_run)
  } else if @cuts.any(cut => @run.marks(splice, cut.start, cut.end)) {
    @cases.add(:late_splice_marking_foil_handed_out)
  } else if age > ten_minutes {
    @cases.add(:late_splice_over_ten_minutes)
  } else {
    @cases.add(:late_splice_put_in_place)
    if age == ten_minutes { @cases.add(:late_splice_of_ten_minutes) }
    if @run.place(splice.time).is_blind { @cases.add(:late_splice_put_in_gap_in_counts) }
    if @late.size > 0 { @cases.add(:late_splice_put_behind_too_late_one) }
    if @run.splices.any(other => splice.time < other.time < @settled_time()) {
      @cases.add(:late_splice_put_before_newer_one)
    }

    return answer
  }

  if @late.any((i, _) => @run.splices[i].time > splice.time >= first.time) {
    @cases.add(:late_splice_older_than_late_one)
  }

  @late[@run.splices.size - 1] = @settled()
  :problem(:late_splice)
}

fn Model.change(edit self, change: Change) -> Answer {
  if @run.setup.coater_at is none { return :problem(:no_coater) }
  if change.recipe.lanes.size != @run.setup.lanes { return :problem(:bad_recipe) }
  for lane in change.recipe.lanes {
    limits = lane else continue
    for bounds in [limits.wet, limits.dry] {
      if not [0, bounds.low, bounds.high, 1_000_000_000].is_sorted() {
        return :problem(:bad_recipe)
      }
    }
  }

  if change.time > @latest_time() { return :problem(:early_change) }
  if @run.changes.any(other => other.time == change.time) { @cases.add(:change_with_same_time) }
  @run.changes.push(change)
  if change.time >= @settled_time() { return :done }

  age = @last_count().time - change.time
  if change.time < first.time {
    @cases.add(:late_change_before_run)
  } else if @cuts.any(cut => cut.end > @run.switch(change).from) {
    @cases.add(:late_change_in_foil_handed_out)
  } else if age > ten_minutes {
    @cases.add(:late_change_over_ten_minutes)
  } else {
    @cases.add(:late_change_put_in_place)
    if age == ten_minutes { @cases.add(:late_change_of_ten_minutes) }
    if @run.place(change.time).is_blind { @cases.add(:late_change_put_in_gap_in_counts) }
    if @late_changes.size > 0 { @cases.add(:late_change_put_behind_too_late_one) }
    return :done
  }

  @late_changes[@run.changes.size - 1] = @farthest()
  :problem(:late_change)
}

// The changes whose place is known by now, in the order that they were pushed.
fn Model.switches(edit self) -> List<Switch> {
  var switches = List<Switch>()
  for i, change in @run.changes {
    if @late_changes.get(i) is some(farthest) {
      at = farthest - @run.coater_at()
      switches.push(Switch { change, at, from: before_all_foil, to: at + @run.setup.run_in })
    } else if change.time < @settled_time() {
      place = @run.place(change.time)
      if place.at < place.farthest { @cases.add(:change_after_rollback) }
      switches.push(@run.switch(change))
    } else if @is_finished {
      (time, at) = (@last_count().time, @farthest() - @run.coater_at())
      switches.push(Switch {
        change: Change { ..change, time },
        at,
        from: at,
        to: at + @run.setup.run_in,
      })
    }
  }

  if switches.any(switch => switch.at < 0) { @cases.add(:change_behind_start) }
  switches
}

fn Model.finish(edit self) -> Answer {
  @is_finished = true
  if @run.changes.count(change => change.time >= @last_count().time) > 1 {
    @cases.add(:changes_waiting_at_finish)
  }

  if @position() < @handed_out() { @cases.add(:finish_in_foil_handed_out) }
  if @run.splices.any(splice => splice.time >= @last_count().time) {
    @cases.add(:splice_waiting_at_finish)
    if max(@position() + @run.setup.splice_margin, @handed_out()) < @past_last_gauge() {
      @cases.add(:splice_waiting_after_rollback)
    }
  }

  :done
}

// The splices whose place is known by now, oldest first.
fn Model.joints(self) -> List<Joint> {
  bare_at = @run.setup.bare_at
  var joints = List<Joint>()
  for i, splice in @run.splices {
    if @late.get(i) is some(counts) {
      var farthest = 0, weighed_to = before_all_foil
      for position in counts[1..].map(count => @run.position(count)) {
        if position <= farthest - bare_at { weighed_to = farthest - bare_at }
        farthest = max(farthest, position)
      }

      joints.push(Joint { splice, at: farthest, low: before_all_foil, high: farthest, weighed_to })
    } else if splice.time < @settled_time() {
      place = @run.place(splice.time)
      low = if place.is_blind { min(place.from, place.to) } else { place.at }
      high = max(place.farthest, if place.is_blind { place.to } else { place.at })
      joints.push(Joint { splice, at: place.at, low, high, weighed_to: place.farthest - bare_at })
    } else if @is_finished {
      (at, high) = (@position(), @farthest())
      joints.push(Joint { splice, at, low: at, high, weighed_to: high - bare_at })
    }
  }

  joints.sorted_by(joint => joint.splice.time)
}

fn Model.past_last_gauge(self) -> Int { @farthest() - @run.setup.dry_at }

fn Model.ready_to(self) -> Int {
  if @is_finished { @position() } else { @past_last_gauge() }
}

// Whether a splice that may yet be placed could reach foil that had passed the last gauge.
fn Model.is_wound_back(self) -> Bool {
  (from_time, setup) = (@settled_time(), @run.setup)
  var farthest = 0
  for count in @run.counts {
    position = @run.position(count)
    farthest = max(farthest, position)
    if count.time >= from_time and position - setup.splice_margin <= farthest - setup.dry_at {
      return true
    }
  }

  false
}

fn Model.cut(edit self) -> Bool {
  start = @handed_out()
  (joints, switches) = (@joints(), @switches())
  var ends: List<Int> = [start + @run.setup.segment_length] + joints.map(joint => joint.at)
  ends += switches.map(switch => switch.at)
  if @is_finished { ends.push(@ready_to()) }
  end = ends.filter(each => each > start).min() else panic("a segment has a length")
  if end > @ready_to() { return false }
  if not @is_finished and @is_wound_back() {
    @cases.add(:stretch_held_by_rollback)
    return false
  }

  if start < 0 { @cases.add(:splice_behind_start) }
  newest = joints.last_where(joint => joint.at <= start and joint.splice.time >= first.time)
  roll = newest?.splice.roll else first.roll
  stopped_at = @cuts.last_where(cut => cut.roll == roll).map(cut => cut.used + cut.end - cut.start)
  if newest is some(joint) and joint.splice.used is some(used) and is_possible(used) {
    if stopped_at is none {
      @cases.add(if roll == first.roll { :length_of_first_roll } else { :length_of_new_roll })
      if joint.low == before_all_foil { @cases.add(:length_of_too_late_splice) }
    } else if joint.at == start {
      @cases.add(:length_of_roll_with_foil)
    }
  }

  margin = @run.setup.splice_margin
  cutting = joints.filter(joint => max(start, joint.low) <= min(end - 1, joint.weighed_to))
  is_stale = cutting.any(joint => joint.weighed_to > start)
  is_start_cut_off = cutting.any(joint => joint.weighed_to == start)
  if is_stale { @cases.add(:weighed_foil_cut_off) }
  if is_start_cut_off and not is_stale { @cases.add(:first_spot_cut_off) }
  @cuts.push(Cut {
    roll,
    used: stopped_at else first_position(newest?.splice),
    start,
    end,
    is_near_splice: joints.any(joint => joint.low - margin <= end and start <= joint.high + margin),
    is_stale,
    is_start_cut_off,
    recipe: @run.recipe_at(start, switches),
    is_changeover: is_changeover(start, end, switches),
  })

  if @cuts.any(cut => not cut.is_near_splice and joints.any(j => cut.start < j.at < cut.end)) {
    @cases.add(:splice_in_foil_handed_out)
  }

  true
}

// Stretches are weighed after the last call, so the aligner can't agree if it handed one out before
// all of its readings had come.
pub fn Model.answers(edit self, calls: [Call]) -> List<Answer> {
  answers = calls.map(call => @answer(call))
  @run.readings = @run.readings.filter(reading => reading.time < @last_count().time)
  tracks = List.filled_by(@run.setup.lanes, lane => Gauge.all.map(gauge => @run.spots(gauge, lane)))

  var cuts = @cuts.reversed()
  answers.map(answer => answer else {
    cut = cuts.pop() else panic("each answer that was left open has a cut")
    segments = List.filled_by(@run.setup.lanes, lane => {
      if cut.is_stale { return cut_off }
      weights = weigh_each(tracks[lane], cut.start, cut.end, @run.setup, cut.is_start_cut_off)
      segment(weights, cut.recipe.lanes[lane], cut.is_near_splice, cut.is_changeover)
    })

    end = cut.used + cut.end - cut.start
    Answer.stretch(Stretch {
      roll: cut.roll,
      start: cut.used,
      end,
      run_start: cut.start,
      segments,
      recipe: cut.recipe.number,
    })
  })
}

// Returns none for a stretch, which has yet to be weighed.
pub fn Model.answer(edit self, call: Call) -> Answer? {
  match call {
    :next_stretch => if @cut() { none } else { Answer.no_stretch }
    :finish => @finish()
    _ if @is_finished => Answer.problem(:finished)
    :count(count) => @count(count)
    :reading(reading) => @reading(reading)
    :splice(splice) => @splice(splice)
    :change(change) => @change(change)
  }
}
