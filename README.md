# coatline

A library for the C++ program that runs a coating line. Foil passes one gauge bare, a second with
its wet coat, and a third after the oven, so each spot is weighed three times, minutes apart. You
push timed readings, roller counts, splices and changes of recipe. You get back one record for each
stretch of foil, with its source roll, its recipe and, for each lane, the coat's weight and a grade.

## Build it and run the demo

You need Stet, and gcc or clang with C++17.

```sh
stet release --lib c coatline.stet -o dist
(cd dist && cc -O2 -c coatline_rt.c coatline_try.c)
c++ -std=c++17 -O2 -isystem dist -Ihosts/cpp hosts/cpp/demo.cpp \
  dist/coatline_rt.o dist/coatline_try.o dist/libcoatline.a -pthread -o dist/demo
dist/demo
```

The [demo](hosts/cpp/demo.cpp) simulates a line with a stop, a splice, a heavy patch, a gauge that
drops out and a change of product. Among its lines, in meters and g/m², are these:

```
roll,start,end,recipe,lane,bare,wet_coat,dry_coat,grade
101,20.00,30.00,0,0,41.0,300.0,180.0,good
101,20.00,30.00,0,1,41.0,320.0,192.0,out_of_limits
101,40.00,45.00,0,0,37.0,300.0,180.0,splice
102,20.00,30.00,0,0,42.8,300.0,,missing_gauge
102,55.01,65.01,7,0,37.8,315.0,189.0,changeover
102,65.01,75.01,7,0,40.6,315.0,189.0,good
102,65.01,75.01,7,1,40.6,0.0,0.0,unused
```

## Call it

Include [coatline.hpp](hosts/cpp/coatline.hpp), and link as above. Everything is a whole number:
**microseconds, micrometers and mg/m²**. Stamp every push from one clock that never jumps, with the
time that it was measured. Any thread may make any call.

```cpp
#include <iostream>
#include "coatline.hpp"

int main() {
  using namespace coatline;
  constexpr int64_t meter = 1'000'000, second = 1'000'000;

  Setup setup{};
  setup.encoder.circumference = meter;
  setup.encoder.counts_per_turn = 1000;
  setup.encoder.max_speed = 5 * meter;        // A faster count is refused.
  setup.encoder.max_count_gap = second;       // Readings in a longer gap aren't used.
  setup.lanes = 1;
  setup.bare_at = 2 * meter;                  // Along the foil, from the splicing point.
  setup.wet_at = 10 * meter;
  setup.dry_at = 80 * meter;
  setup.segment_length = meter;
  setup.splice_margin = meter / 2;
  setup.max_reading_gap = meter / 4;          // A gauge that skips more is missing.
  setup.max_delay = 2 * second;               // How far a push may trail the others.
  setup.recipe.wet = {290'000, 310'000};
  setup.recipe.dry = {175'000, 185'000};
  Aligner aligner(setup, Start{/*time=*/0, /*count=*/0, /*roll=*/101, /*used=*/0});

  auto log = [](std::optional<Problem> problem) {
    if (problem) std::cerr << name(*problem) << "\n";
  };
  for (int tick = 1; tick <= 830; tick++) {
    int64_t time = tick * second / 10;
    log(aligner.push_count(time, tick * 100));
    log(aligner.push_reading(time, Gauge::bare, 0, 40'000));
    log(aligner.push_reading(time, Gauge::wet, 0, 340'000));
    log(aligner.push_reading(time, Gauge::dry, 0, 220'000));
    while (auto stretch = aligner.next_stretch()) {
      std::cout << stretch->roll << " " << name(stretch->segments[0].grade) << "\n";  // 101 good
    }
  }
}
```

| Call | When |
|-|-|
| `push_count(time, count)` | At a steady rate, even during a stop. The counter has 32 bits, and may wrap or run backward. |
| `push_reading(time, gauge, lane, weight)` | For each reading, in any order. Those with one gauge, lane and time count as their mean. While a gauge is faulty or calibrating, push nothing for it. |
| `push_splice(time, roll)` | When a roll is joined on at the splicing point. If it's part used, add that length: `push_splice(time, roll, used)`. |
| `push_change(time, recipe)` | When the coater goes over to another product. |
| `next_stretch()` | After each count, until it gives nothing. A stretch comes `max_delay` after its end passes the last gauge, or later if the line is wound far back. |
| `finish()` | When the run ends. `next_stretch` then gives the foil that's still in the line. |

A segment gets the first of these grades that applies:

| Grade | Meaning |
|-|-|
| `splice` | It's within `splice_margin` of where a splice could be, or of foil that one cut off. |
| `unused` | Its recipe doesn't use its lane, which needs no readings. |
| `missing_gauge` | A gauge has no reading in it, or skipped more than `max_reading_gap` of it. |
| `changeover` | It shares more than a point with the changeover of a change of recipe. |
| `out_of_limits` | Its mean wet or dry coat is outside its lane's limits. The limits themselves are good. |
| `good` | None of those. |

A push returns a `Problem` if something was wrong, and [core/problem.stet](core/problem.stet)
explains each. After `position_lost` or `run_too_long`, or if every count is `out_of_order`, finish
the run and start another. A bad setup throws. [NOTES.md](NOTES.md) has the finer rules.

### Splices

A splice may trail the counts by more than `max_delay`. It returns no problem for that, and gives
just the stretches that it would have given in time, if all of these hold:

- Its time isn't before the run's start.
- Its time is at most ten minutes before the last accepted count.
- No stretch that it would have marked has been handed out.

Any other late splice returns `late_splice`. It still counts, so don't send it again, but all the
foil in the line is graded `splice`, and the new roll starts after that. A splice from a gap in the
counts isn't late until the count that ended the gap is `max_delay` old.

A splice that's more than `max_delay` plus `max_count_gap` ahead of the last accepted count returns
`early_splice`. It isn't refused, since the counts may just be down. It waits for its time, and
**it can't be withdrawn**. If its time was wrong, push the splice again with the right one, or the
real joint is graded like any other foil. The wrong one still marks a joint and starts its roll when
its time comes, or else marks the end of the run.

### Part-used rolls

A splice may say how much of its roll has been used, so that the records match the supplier's map:

```cpp
log(aligner.push_splice(100 * second, /*roll=*/102, /*used=*/250 * meter));
```

On the line above, roll 102's first stretch is then 250–251 m, and begins at 100 m of the run. The
length changes only each stretch's `start` and `end`. Segments are still measured from the splice.

- A late splice keeps its length. After `late_splice`, it applies where the new roll starts.
- A splice that names no foil, as when it loses a tie or is from before the run, moves no roll.
- The length may be from 0 to a million kilometers. With any other, the splice still counts, as if
  it gave none, and returns `bad_used`. `finished`, `late_splice` and `early_splice` come first.
- **A roll that already has foil in this run carries on from where it stopped.** A length for it has
  no effect. To follow it would leave a gap or an overlap on the roll.
- A splice that gives a length returns `repeated_roll` if its roll was already named with an earlier
  time, by the run's start or by any splice pushed before it. Every other problem comes first. It's
  only a warning that the length may have no effect: the splice counts, and no stretch changes. If
  the roll has had no foil, the length still applies.
- **To correct a splice, push it again with the same time.** The last one pushed gives the roll and
  the length. With another time, it's a second splice. If that time is earlier, the roll may begin
  there, and the first push's length then has no effect, with no warning.

In coatline.h, the call that takes a length is `push_splice_used`.

### Changing the product

A recipe has a number, which is only a label, and for each lane either wet and dry limits or
`std::nullopt` for unused. Every stretch gives its recipe's number as `recipe`. A run begins on
number 0, with the setup's limits in every lane, unless you write `Aligner(setup, start, recipe)`.
To change it during the run, the setup has to say where the coater is:

```cpp
setup.coater_at = {true, 7 * meter};  // Strictly between the bare and the wet gauge.
setup.run_in = 3 * meter;             // The coat takes this much foil to settle. It may be 0.
Aligner aligner(setup, Start{/*time=*/0, /*count=*/0, /*roll=*/101, /*used=*/0});

// Later, when the coater is switched at 100.5 seconds:
LaneLimits heavier{/*wet=*/{320'000, 340'000}, /*dry=*/{190'000, 206'000}};
log(aligner.push_change(100'500'000, Recipe{/*number=*/7, /*lanes=*/{heavier}}));
```

On the line above, recipe 0 then ends at 93.5 m, with a stretch of half a meter. Recipe 7 begins
there, and is `changeover` up to 96.5 m. `changeover` and `unused` give whatever weights were read.

A change begins at the first foil that hadn't yet passed the coater at its time, even after a
rollback. A stretch ends there, segments are measured afresh, and the roll's positions carry on.
Foil takes the recipe of the newest change, by time, that's placed at or before it, and of equal
times the last pushed wins. One that's still waiting at `finish` counts as made at the last count.

Its changeover is the run-in from its place. One that's made in a gap in the counts is placed by
steady speed, and its changeover is all the foil that first passed the coater in that gap, plus the
run-in.

A change is refused, and changes nothing, with the first that applies of `finished`, `no_coater`,
`bad_recipe` and `early_change`. An early one is more than `max_delay` plus `max_count_gap` ahead of
the last accepted count, and you can push it again later.

A change may trail the counts by more than `max_delay`. It returns no problem, and gives just the
stretches that it would have given in time, if all of these hold:

- Its time isn't before the run's start.
- Its time is at most ten minutes before the last accepted count.
- No foil has been handed out beyond where its changeover begins.

Any other late change returns `late_change`. It still counts, so don't send it again. It's placed at
the farthest foil that had passed the coater by the counts that are at least `max_delay` old. Its
changeover is all the foil up to there that hasn't been handed out, plus the run-in. One from before
the run changes no recipe. As with a splice, a change from a gap in the counts isn't late until the
count that ended the gap is `max_delay` old.

### Limits

- **The foil's path must be fixed, and the roller mustn't slip.** An accumulator, or a dancer with
  much travel, would pair the wrong readings.
- **Readings less than one count apart may count as one spot,** which keeps only the earliest. All
  those between two equal counts are of the spot that the counts give, so a stop adds at most one
  for each gauge and lane.
- **A count that freezes and then catches up can lose the run, and a short freeze is enough.** At
  100 counts a second, with `max_speed` at twice the line's speed, 30 ms does it. It looks like a
  counter that jumped, so you get `impossible_jump` and then `position_lost`, and the foil in the
  line never gets all its gauges. So stamp each count with the time that it was latched, and push
  nothing in place of one that may be stale. A higher `max_speed` rides out a longer freeze, but
  lets in a larger jump. After `position_lost`, finish the run and start another.
- **Noticing a stuck encoder is your program's job,** since the counts are the only sign of
  movement. It looks like a stop, and pairs the wrong readings in foil that may be graded good. So
  does a counter that jumps or is reset by no more than the line could go in two counts, or during
  a burst of bad counts.
- **Going back over a meter in an outage ends the run.** A count that's more than `max_count_gap`
  after the last accepted one, and puts the line more than a meter behind it, is taken as a reset.
  It returns `impossible_jump`, and the later ones `position_lost`. A real rollback of that size in
  an outage also ends the run. A reset that lands nearer, or ahead, still goes unseen.
- **So is noticing a count that's stamped ahead.** Check its time against your own clock. It looks
  like an outage, so it's accepted unless it could hide a wrap. Every true count is then
  `out_of_order`, and readings pile up, until you finish the run.
- **A stretch that has been handed out is never taken back,** even after a rollback that's longer
  than the line. It keeps its grade and its roll if it's then cut off or spliced, or if a splice in
  it is pushed too late. The new roll's positions are short by that foil.
- **Stretches that are handed out before a change is pushed keep their recipe and grade,** even if
  they were coated after it was made. They may be `good` by the old limits, so push each change
  before its foil reaches the last gauge.

### Speed and memory

Eight hours of eight lanes, at 100 readings a second from each gauge in each lane, take about seven
seconds and 10 MB. The last ten minutes of counts are kept, which is 3 MB of that at 100 a second,
and about 60 MB at 1000. Beyond that, a longer run or stop only costs one small entry for each new
roll number. A change is only kept until its foil is handed out, and all those of one stop take the
room of one. A splice that's repeated through a stop is kept once for each spot that the counts put
it at, since each of those ends a stretch. Destroying an aligner gives back all its memory.

## What's proved

These hold for any order of calls, and are stated in terms of the counts, readings, splices and
changes that were pushed. The claims are in [coatline.stet](coatline.stet).

- **The same stretch.** Each weight is the mean, by length, of the usable readings that its gauge
  took of that lane and stretch, and of no others. Each spot counts once, by the rounded mean of its
  earliest time's readings. The coats are the wet and dry weights less the bare one. Where a splice
  that has been pushed cut off weighed foil, there are no weights at all. If that foil ends at a
  stretch's first spot, just the bare reading of that spot is left out. A reading is *usable* if it
  was accepted, falls between two counts that are at most `max_count_gap` apart, and the line had
  never been farther than they put it.
- **A stopped line adds no length.** A count that hasn't changed moves nothing, the position depends
  only on the net count, and no foil is handed out while the last count has it on its roll.
- **The counter never wraps unseen.** A count is accepted only if just one distance fits both it and
  `max_speed`, however long the counts were down. Nor is one accepted that ends a gap in the counts
  and puts the line over a meter back.
- **No gaps or overlaps.** The first stretch starts at the run's start, or at a splice behind it.
  Each of the others starts where the last one ended. On each roll, too, a stretch starts where that
  roll's last one ended, whatever lengths the splices give. All have a segment for every lane. After
  `finish`, they reach the line's last position. A stretch is a full `segment_length` unless a
  splice, a change or the end of the run cuts it short.
- **Where a roll begins.** Its first stretch starts at the length that was pushed with the splice
  that names that foil, even a late one. If that gave none, or a bad one, it starts at 0, or at the
  start's `used` for the run's first roll. A length for a roll that has had foil handed out always
  returns a problem, if its splice is newer than whatever named the last stretch's roll.
- **Never good with a missing gauge or a splice.** Grades follow the table above, counting only
  usable readings. A stretch that's handed out as good is clear of where the counts put every splice
  that has been pushed, even a late one. No splice is made up or forgotten, and each marks just the
  foil that NOTES.md says, whether it's in time, late, too late or still waiting at `finish`.
- **The right roll.** All of a stretch is from the roll of the run's newest splice, by its time,
  that was placed at or before it, or else from the run's first roll. A splice is placed where the
  counts put the line at its time, or at the line's last position if it's still waiting at `finish`.
  One that returns `late_splice` is placed at the farthest that the line had got by the counts that
  are at least `max_delay` old. By the counts so far, any splice that's still waiting is beyond the
  stretch.
- **A late splice that meets the three conditions** returns no problem but `bad_used` or
  `repeated_roll`, is placed and marks foil by the same rule as one in time, and is clear of all the
  foil that had been handed out.
- **Never good in a changeover, or by the wrong recipe.** A segment that's handed out as good is
  within its lane's limits in the recipe that was in force when its foil first passed the coater.
  Each change that has been pushed, even a late one, was made after that foil was coated, or at
  least the run-in before it. Changes from before the run are left out of both.
- **One recipe.** All of a stretch has the recipe of the newest change, by its time, that was placed
  at or before it, or else the run's first recipe, and each lane is graded by its own limits in
  that. No change is made up, or lost except to one with the same time. Each has the place and the
  changeover that are given above, whether it's in time, late, too late or still waiting at
  `finish`. By the counts so far, any change that's still waiting is beyond the stretch.
- **Which problem each push returns,** if any. None is late unless it's from before the run, or
  trails the last count by more than `max_delay`. A reading or a change that's refused changes
  nothing.
- **Repeated splices don't pile up.** No two that are kept begin at the same spot and spoil the same
  foil, and no two that are waiting have the same time, roll and length. These claims are in
  [core/rolls.stet](core/rolls.stet) and [core/splicer.stet](core/splicer.stet).
- **No push can make the Stet code panic.** It can still run out of memory.

The proofs stop here:

- They know the line only from its counts. They take its speed as steady between two counts, and
  the setup's distances as true. So a splice in a gap in the counts is placed by a guess. The foil
  of that gap is graded `splice`, but some of it may have the wrong roll's name.
- They speak of a stretch as it's handed out. It can be good though a splice that's pushed
  afterward, too late, was in it, or though it's later wound back and cut off or spliced. The same
  goes for a change that's pushed afterward, too late.
- A splice that returns `late_splice` isn't put in its true place, so the foil between there and
  where it's placed has the old roll's name. It's graded `splice`.
- Nor is a change that returns `late_change`, so the foil between has the old recipe's number. None
  of it that's still to be handed out is good.
- They place a change by the counts alone. If coated foil is wound back and cut off, the foil that
  replaces it counts as coated when that was. It's graded `splice`.
- A roll's positions count the foil that was handed out under its name, from where it began. That
  may not be the true distance from the roll's start. They can be off for the rest of the roll after
  a splice that was too late, in a gap in the counts or in foil that had been handed out. They also
  leave out foil that was cut off or used elsewhere before the roll was spliced in again.

## What's only tested

- That a whole run with late splices or changes gives the very stretches that it would with them in
  time. The claims are about one run, and don't compare two.
- That a run gives the same answers without its splices' lengths, apart from `bad_used`,
  `repeated_roll` and each stretch's `start` and `end`.
- That a splice's foil never shows a bare reading from before it, at the last spot that it cut off.
- Ties: which of two splices with the same time names the roll and gives its length, and which of
  two changes names the recipe. All the changes that are still waiting at `finish` count as a tie.
- That the rule for refusing counts keeps out a counter that has jumped for good, and lets in one
  that comes back, in [core/roller.tests](core/roller.tests).
- That the aligner as a whole takes no more memory as a stop goes on, with a trembling roller and
  repeated splices, in [tests/stops.tests](tests/stops.tests). The time for a push is only measured.
- The C++ class, in [hosts/cpp/tests.cpp](hosts/cpp/tests.cpp): that no push throws, its use from
  several threads, a lack of memory, and its memory over a long run, a long stop with and without a
  repeated splice, many splices, many changes and many runs.

Random runs are also compared with two plain models. [tests/model.tests](tests/model.tests) delays
and reorders the pushes of a sound run, and keeps splices and changes back as long as it may.
[tests/trouble.tests](tests/trouble.tests) adds refused counts, readings and recipes, splices and
changes that are early, too late or still waiting at `finish`, and rollbacks into foil that was
handed out, and compares the answer to every call.

The setup's ranges and the first recipe are checked at run time.
