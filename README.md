# coatline

This is a library for the C++ program that runs a coating line. Foil passes one gauge bare, a second
with its wet coat, and a third after the oven, so each spot is weighed three times, minutes apart.
The library works out which readings belong together, through stops, speed changes and splices.

You push timed readings, and the counts of a roller that measures the foil. You get back one record
for each *stretch* of foil, which names its source roll and its place on that roll. A stretch has a
*segment* for each lane, with the coat's weight and a grade.

## A first run

This program runs a line of one lane at a meter a second. Every number is a whole one, in
**microseconds, micrometers or mg/m²**. Save it as example.cpp, beside this file.

```cpp
#include <iostream>
#include "coatline.hpp"

int main() {
  using namespace coatline;
  constexpr int64_t meter = 1'000'000, second = 1'000'000;

  Setup setup{};
  setup.encoder.circumference = meter;
  setup.encoder.counts_per_turn = 1000;
  setup.encoder.max_speed = 5 * meter;        // A faster count is refused.
  setup.encoder.max_count_gap = second;       // Readings in a longer gap aren't used.
  setup.lanes = 1;
  setup.bare_at = 2 * meter;                  // Along the foil, from where rolls are spliced on.
  setup.wet_at = 10 * meter;
  setup.dry_at = 80 * meter;
  setup.segment_length = meter;
  setup.splice_margin = meter / 2;
  setup.max_reading_gap = meter / 4;          // A gauge that skips more is missing.
  setup.max_delay = 2 * second;               // How far a push may trail the others.
  setup.recipe.wet = {290'000, 310'000};      // The limits of a good coat.
  setup.recipe.dry = {175'000, 185'000};
  Aligner aligner(setup, Start{/*time=*/0, /*count=*/0, /*roll=*/101, /*used=*/0});

  auto log = [](std::optional<Problem> problem) {
    if (problem) std::cerr << name(*problem) << "\n";
  };
  for (int tick = 1; tick <= 850; tick++) {
    int64_t time = tick * second / 10;
    log(aligner.push_count(time, tick * 100));
    log(aligner.push_reading(time, Gauge::bare, 0, 40'000));
    log(aligner.push_reading(time, Gauge::wet, 0, 340'000));
    log(aligner.push_reading(time, Gauge::dry, 0, 220'000));
    while (auto stretch = aligner.next_stretch()) {
      const Segment &lane = stretch->segments[0];
      std::cout << "roll " << stretch->roll << ", " << stretch->start / meter << "-"
                << stretch->end / meter << " m: " << name(lane.grade);
      if (lane.dry_coat) std::cout << ", dry coat " << *lane.dry_coat;
      std::cout << "\n";
    }
  }
}
```

To build and run it, you need Stet, and gcc or clang with C++17.

```sh
stet release --lib c coatline.stet -o dist
(cd dist && cc -O2 -c coatline_rt.c coatline_try.c)
c++ -std=c++17 -O2 -isystem dist -Ihosts/cpp example.cpp \
  dist/coatline_rt.o dist/coatline_try.o dist/libcoatline.a -pthread -o dist/example
dist/example
```

A stretch is handed out `max_delay` after its end has passed the last gauge, so 85 seconds give
three:

```text
roll 101, 0-1 m: good, dry coat 180000
roll 101, 1-2 m: good, dry coat 180000
roll 101, 2-3 m: good, dry coat 180000
```

[hosts/cpp/demo.cpp](hosts/cpp/demo.cpp) builds in the same way. It simulates a line with a stop, a
splice, a heavy patch, a gauge that drops out and a change of product.

## Running a real line

Stamp every push with the time that it was measured, from one clock that never jumps. Any thread may
make any call of [coatline.hpp](hosts/cpp/coatline.hpp).

| Call | How to use it |
|-|-|
| `push_count(time, count)` | Push counts at a steady rate, even during a stop. The counter has 32 bits, and may wrap. |
| `push_reading(time, gauge, lane, weight)` | Push readings in any order, and none from a gauge that's faulty or calibrating. Those with one gauge, lane and time count as their mean. |
| `push_splice(time, roll)` | Call it when a roll is joined on. |
| `push_change(time, recipe)` | Call it when the coater goes over to another product. |
| `next_stretch()` | Call it after each count, until it gives nothing. |
| `finish()` | Call it when the run ends. `next_stretch` then gives the foil that's still in the line. |

**The count must rise as the foil goes forward.** A falling count is taken as a rollback, so an
encoder that counts down gives no stretches, and no problem.

A bad setup throws, but a push returns a `Problem` if something was wrong.
[core/problem.stet](core/problem.stet) explains each, and says which only warn. After
`position_lost` or `run_too_long`, finish the run and start another.

A segment gets the first of these grades that applies:

| Grade | Meaning |
|-|-|
| `splice` | It's within `splice_margin` of where a splice could be, or of foil that one cut off. |
| `unused` | Its recipe doesn't use its lane, which needs no readings. |
| `missing_gauge` | A gauge has no reading in it, or skipped more than `max_reading_gap` of it. |
| `changeover` | The coat may not have settled there after a change of recipe. |
| `out_of_limits` | Its mean wet or dry coat is outside its lane's limits. The limits themselves are good. |
| `good` | None of those applies. |

Each segment is judged by itself. So `max_reading_gap` applies within each, and a skip across a
border may be nearly twice that. And since the limits apply to its means, a short flaw can pass.

### Splicing on a roll

A splice ends a stretch, and segments are measured afresh from there. The new roll's positions begin
at 0, unless you say how much of it has been used:

```cpp
log(aligner.push_splice(100 * second, /*roll=*/102, /*used=*/250 * meter));
```

On the line above, roll 102's first stretch is then 250–251 m, and begins at 100 m of the run. In
coatline.h, this call is `push_splice_used`.

A roll that already has foil in the run carries on from where it stopped, whatever length you give.
`repeated_roll` warns of that, if the start or any splice so far named the roll with an earlier
time.

**To correct a splice, push it again with the same time.** The last one pushed gives the roll and
the length, even if it gives no length. With another time, it's a second splice. If that time is
earlier, the roll may begin there, and the first push's length then has no effect, with no warning.

### Changing the product

A recipe has a number, which is only a label, and for each lane either limits or `std::nullopt` for
unused. A run begins on number 0, with the setup's limits in every lane, unless you write
`Aligner(setup, start, recipe)`. To change it during the run, say where the coater is:

```cpp
setup.coater_at = {true, 7 * meter};  // Strictly between the bare and the wet gauge.
setup.run_in = 3 * meter;             // The coat takes this much foil to settle. It may be 0.
Aligner aligner(setup, Start{/*time=*/0, /*count=*/0, /*roll=*/101, /*used=*/0});

// Later, when the coater is switched at 100.5 seconds:
LaneLimits heavier{/*wet=*/{320'000, 340'000}, /*dry=*/{190'000, 206'000}};
log(aligner.push_change(100'500'000, Recipe{/*number=*/7, /*lanes=*/{heavier}}));
```

A change begins at the first foil that hadn't yet passed the coater, even after a rollback. It ends
a stretch as a splice does, but the roll's positions carry on. On the line above, the stretches from
93.5 m on have 7 as their `recipe`, and are `changeover` up to 96.5 m.

## What's proved

These hold for any order of calls. Their claims are on the calls in [coatline.stet](coatline.stet)
and on the state in [aligner/state.stet](aligner/state.stet), in terms that [claims/](claims)
defines.

- **Readings are combined only for the same foil.** Each weight is the mean, by length, of its
  gauge's usable readings of that lane and stretch, and each coat is a weight less the bare one. A
  reading is usable if it was accepted, isn't in a gap in the counts, and is from the first time
  that its spot was read with the line at its farthest so far. Where a splice cut off weighed foil,
  there are no weights, unless that's just a stretch's first spot, whose bare reading is left out.
- **A stopped line adds no length.** The position depends only on the net count, and no foil is
  handed out while it's on its roll.
- **The counter never wraps unseen.** A count is accepted only if just one distance fits both it and
  `max_speed`, and never if it ends an outage over a meter back.
- **There are no gaps or overlaps.** Each stretch starts where the last one ended, and on its roll
  where that roll's last one ended. Each has a segment for every lane, and after `finish` they reach
  the line's last position. Only a splice, a change or the end of the run makes one short.
- **Each stretch has the right roll and recipe.** They're from the run's newest splice and newest
  change, by time, that are placed at or before it, or else from its start. A roll begins at any
  length that its splice gave. No splice or change is made up or lost, except that a change may give
  way to another of the same time.
- **Grades follow the table.** A good segment was seen by all three gauges, and is within the limits
  that were in force when it was coated. It's clear of where the counts put each splice and
  changeover that has been pushed with a time in the run, even a late one.
- **Each push returns the right problem,** and a reading or a change that's refused changes nothing.
  A late splice or change that meets the three conditions below is placed as one in time would be.
- **Repeated splices don't pile up** at one place, or while they wait for their time. Those claims
  are in [core/rolls.stet](core/rolls.stet) and [core/splicer.stet](core/splicer.stet).
- **No push can make the Stet code panic,** though it can run out of memory.

The proofs know the line only from its counts. They take its speed as steady between two counts, and
the setup's distances as true. They also speak of a stretch only as it's handed out, by what had
been pushed until then. The fine points below say where that matters.

## What's only tested

- A whole run with late splices or changes gives the very stretches that it would with them in time.
- A splice's length changes nothing but its own problem, and each stretch's `start` and `end`.
- The foil after a splice never shows a bare reading from before it, at the last spot that it cut
  off.
- Of two splices or two changes with the same time, the last one pushed wins.
- The rule for refusing counts keeps out a counter that has jumped for good, and lets in one that
  comes back.
- Memory stays level over long runs and stops, and through many splices, changes and runs.
- The C++ class never throws from a bad push, works from several threads, and loses no stretch when
  one of its own allocations fails.

Random runs are also compared with two plain models. [tests/model.tests](tests/model.tests) delays
and reorders the pushes of a sound run, and [tests/trouble.tests](tests/trouble.tests) adds bad,
early and late ones. The setup's ranges and the first recipe are checked at run time. To run all the
checks, use `stet prove --thorough` and `stet test --thorough --scripts`.

## Fine points

[NOTES.md](NOTES.md) has the rules that are finer still.

### Late and early splices and changes

An operator often keys in a splice or a change well after making it. It may trail the counts by more
than `max_delay`, and still gives the stretches that it would have given in time, if all of these
hold:

- Its time isn't before the run's start.
- Its time is at most ten minutes before the last accepted count.
- No stretch has been handed out that the splice would have marked, or that reaches beyond where the
  changeover begins.

Otherwise it returns `late_splice` or `late_change`. It still counts, so don't send it again. But it
can't go in its true place, so all the foil in the line is graded `splice`, or all the coated foil
is a changeover. The new roll or recipe starts after that foil. One from before the run's start
names no roll or recipe, though it still marks foil.

One that's more than `max_delay` plus `max_count_gap` ahead of the last accepted count is early, and
there the two differ:

- **An early change is refused** with `early_change`. So one that's made in a long outage of the
  counts is lost, unless you push it again once they're back.
- **An early splice returns `early_splice`, but counts, and can't be withdrawn.** If its time was
  wrong, push it again with the right one, or the real joint is graded like any other foil. The
  wrong one still marks a joint and starts its roll when its time comes.

### Limits

- **The foil's path must be fixed, and the roller mustn't slip.** An accumulator, or a dancer with
  much travel, would pair the wrong readings.
- **A stretch that has been handed out is never taken back.** It keeps its grade, roll and recipe if
  it's then wound back and cut off, or if a splice or a change in it is pushed afterward. So push
  each before its foil reaches the last gauge.
- **A roll's positions count the foil that was handed out under its name.** They can be off for the
  rest of the roll after a splice that was too late, in a gap in the counts or in foil that had been
  handed out. They also leave out foil that was cut off before the roll was spliced in again.
- **Readings less than one count apart may count as one spot,** which keeps only the earliest.
- **Noticing a stuck encoder is your program's job.** It looks like a stop, and pairs the wrong
  readings in foil that may be graded good. So does a counter that jumps or is reset by no more than
  the line could go in two counts, or during a burst of bad counts.
- **Your program also has to notice a count that's stamped ahead,** by checking its own clock. Such
  a count looks like an outage, so it's usually accepted. Every true count is then `out_of_order`,
  and readings pile up, until you finish the run and start another.
- **A count that freezes and then catches up can lose the run,** since it looks like a jump. At 100
  counts a second, with `max_speed` at twice the line's speed, 30 ms is enough. So stamp each count
  with the time that it was latched, and push nothing in place of one that may be stale. A higher
  `max_speed` rides out a longer freeze, but lets in a larger jump.
- **Going back over a meter in an outage ends the run,** since it looks like a reset of the counter.
  A reset that lands nearer to the last accepted count, or ahead of it, goes unseen.

### Speed and memory

Eight hours of eight lanes, at 100 readings a second from each gauge in each lane, were measured at
about seven seconds and 10 MB. The last ten minutes of counts are kept, which is 3 MB of that at 100
a second, and about 60 MB at 1000. Beyond that, a longer run or stop only costs a small entry for
each new roll number, and one for each spot that a stop's splices land on. Destroying an aligner
gives back all its memory.
