// Tests the aligner on random runs where things go wrong, against a plain model and against itself.

import random
import ../coatline { Aligner, Stretch }
import ../core/grading { Grade }
import ../core/problem { Problem }
import ./model { Reading, Run, Splice, first, push_splice, random_start }
import ./trouble_calls { random_calls, random_setup, random_stops }
import ./trouble_model { Answer, Call, Case, Model }

fn answer_of(edit aligner: Aligner, call: Call) -> Answer {
  {
    match call {
      :count(count) => aligner.push_count(count.time, u32.wrap(first.count + count.net))
      :reading(r) => aligner.push_reading(r.time, Int(r.gauge), r.lane, r.weight)
      :splice(splice) => push_splice(edit aligner, splice)
      :change(change) => aligner.push_change(change.time, change.recipe)
      :finish => aligner.finish()
      :next_stretch => return :stretch(aligner.next_stretch() else return :no_stretch)
    }
  } catch problem {
    return :problem(problem)
  }

  :done
}

fn compare_with_model(run: Run, calls: [Call]) {
  var model = Model(run), aligner = run.new_aligner()
  for i, expected in model.answers(calls) {
    expect (i, answer_of(edit aligner, calls[i])) == (i, expected)
  }

  expect aligner.next_stretch() is none
}

test "the aligner answers each call as the model does, whatever goes wrong" (seed: u64) {
  var rng = random.new(seed)
  setup = random_setup(edit rng)
  calls = random_calls(edit rng, setup)
  compare_with_model(random_start(edit rng, setup), calls)
}

test "splices that are repeated through stops give the model's stretches" (seed: u64) {
  var rng = random.new(seed)
  setup = random_setup(edit rng)
  calls = random_stops(edit rng, setup)
  compare_with_model(random_start(edit rng, setup), calls)
}

fn without_length(call: Call) -> Call {
  if call is :splice(splice) { :splice(Splice { ..splice, used: none }) } else { call }
}

test "a splice's length changes nothing but where stretches lie on their rolls" (seed: u64) {
  var rng = random.new(seed)
  setup = random_setup(edit rng)
  run = random_start(edit rng, setup)
  var aligner = run.new_aligner(), plain = run.new_aligner()
  var plain_ends = Map.of_pairs([(first.roll, Int(first.used))])
  for call in random_calls(edit rng, setup) {
    expected: Answer = match answer_of(edit aligner, call) {
      :problem(:bad_used | :repeated_roll) => :done
      :stretch(stretch) => {
        // With no lengths, a roll's positions just count its foil.
        start = plain_ends.get(stretch.roll) else 0
        end = start + stretch.end - stretch.start
        plain_ends[stretch.roll] = end
        :stretch(Stretch { ..stretch, start, end })
      }
      other => other
    }

    expect answer_of(edit plain, without_length(call)) == expected
  }
}

// The same calls are made again, with the gauges reading far more up to the last count before one
// of the splices. That's the old roll's weight, and the foil after the joint mustn't show it.
test "no reading from before a splice is used for the foil that comes after it" (seed: u64) {
  var rng = random.new(seed)
  setup = random_setup(edit rng)
  calls = random_calls(edit rng, setup)
  var model = Model(random_start(edit rng, setup))
  for call in calls { _ = model.answer(call) }

  for pushed_at, pushed in calls[..calls.find(:finish) else 0] {
    :splice(splice) = pushed else continue
    last_count = model.run.counts.last_where(count => count.time <= splice.time) else continue
    next_count = model.run.counts.first_where(count => count.time > splice.time) else continue
    joint = model.run.place(splice.time).at

    // A stretch is never taken back, so one that comes before the splice or its count is left out.
    known_at = max(pushed_at, calls.find(:count(next_count)) else panic("it was pushed"))

    var aligner = model.run.new_aligner(), heavier = model.run.new_aligner()
    for i, call in calls {
      answer = answer_of(edit aligner, call)
      other = answer_of(edit heavier, heavier_before(last_count.time, call))
      if i > known_at and answer is :stretch(stretch) and stretch.run_start >= joint {
        expect other == answer
      }
    }
  }
}

fn heavier_before(time: Int, call: Call) -> Call {
  :reading(reading) = call else return call
  if reading.time >= time or not 0 <= reading.weight < 1000 { return call }
  :reading(Reading { ..reading, weight: reading.weight + 1_000_000 })
}

// The model's gauges are always real ones, and its runs are short.
test "the random runs have every hard case, grade and problem that the model knows" {
  var rng = random.new(1), cases = Set<Case>(), grades = Set<Grade>(), problems = Set<Problem>()
  for _ in 0..60 {
    setup = random_setup(edit rng)
    var model = Model(random_start(edit rng, setup))
    for answer in model.answers(random_calls(edit rng, setup)) {
      if answer is :problem(problem) { problems.add(problem) }
      if answer is :stretch(stretch) { grades.add(stretch.segments[0].grade) }
    }

    cases.add_all(model.cases)
  }

  expect Case.all.filter(each => not cases.has(each)) == []
  expect grades.size == Grade.all.size
  expect Problem.all.filter(each => not problems.has(each)) == [:run_too_long, :unknown_gauge]
}
