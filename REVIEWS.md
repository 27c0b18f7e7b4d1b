# Reviews

## 2027-01-07, at c60079a

I called the released library from C++. The cases below use README.md's example line: 1 mm a count,
1 m/s, and a count and three readings every 0.1 s, unless they say otherwise.

### Bug: a moving line's readings are dropped if counts are pushed faster than they change

Run the line at a steady 0.5 m/s, and push the true count every millisecond, which is a rate that
README.md gives memory figures for. At `t` µs the count is `t / 2000`. No call returns a problem.

- **Bad foil is graded good.** Push readings at 0, 0.101 s, 0.202 s and so on, for 360 s. The foil
  has an uncoated patch of 5 cm at 20.5 m, so the wet reading at 61.004 s and the dry one at
  200.990 s are 40,000. The others are as in the example.
  - Right: 20–21 m is `out_of_limits`, with coats of about 285,000 and 171,000. That's what the same
    readings give with a count every 0.1 s.
  - Seen: it's `good`, with coats of 300,000 and 180,000.
- **Sound foil is graded `missing_gauge`.** Push the example's readings at 0, 0.1 s, 0.2 s and so
  on, for 360 s.
  - Right: all 99 stretches that are handed out are `good`, as with a count every 10 ms or 0.1 s.
  - Seen: all 99 are `missing_gauge`. With each reading 1 ms later, all are `good`. With each later
    by a random 0 to 5 ms, 90 are `missing_gauge`.
  - At 100 counts a second, a crawl does it: at 0.05 m/s, all 99 are `missing_gauge`.

Why it's wrong: the line never stops or backs up, and each gauge reads fresh foil at least every
5.1 cm. NOTES.md drops only readings from a stop, a rollback, the same foil again or a gap in the
counts, and README.md's `missing_gauge` needs a gauge to skip 25 cm. README.md does say that a count
which hasn't changed places no readings, but says it of a stopped line, and sets no limit on the
rate of counts. Pushing more true counts shouldn't lose readings or change a grade.

### Known gaps that could hurt, for the owner to decide

README.md or NOTES.md allows each of these. I ran each one.

1. **A length is ignored, with no problem, for a roll that already has foil in the run.** This is
   NOTES.md's open question. The ticket says that the roll's positions begin at the length.
   - Roll 101 runs to 100 m, 20 m is cut out, and it's spliced to itself with 120 m used. It carries
     on from 100 m, so every later record is 20 m off the supplier's map.
   - One count is enough foil. In a stop, roll 102 is spliced with no length, or a bad one. The
     roller creeps 1 mm, and the operator keys it in again with 250 m. The whole roll is reported
     from 0. Without the creep, it's reported from 250 m.
2. **A splice in a gap in the counts can shift its whole roll, with no problem.** The counts are
   down from 100 s to 160 s. The line stands until 130 s, when roll 102 is spliced with 250 m used,
   and then runs 30 m. The splice is pushed at 160 s. Roll 101 is given 15 m of roll 102, graded
   `splice`, and all of roll 102's records, including the good ones, are 15 m short.
3. **So can a splice in foil that has been handed out.** The line goes to 100 m and back to 10 m,
   where roll 102 is spliced with 250 m used. There's no problem. The 10 m that had been handed out
   and was cut off stays `good` on roll 101, and roll 102's records are 10 m short.
4. **A repeat without the length erases it.** Roll 102 is spliced at 100 s with 250 m used, and the
   same time and roll are pushed again at 120 s with no length. The roll is reported from 0.
5. **An early splice can take a later roll's foil.** Roll 102 is pushed at 100 s stamped 200 s, which
   returns `early_splice`, and again stamped 100 s. Roll 103 is spliced at 150 s. From 200 s on,
   roll 103's foil is reported as roll 102, and is graded `good`.
6. **A change that's too late leaves foil good by the old recipe.** One that's made at 100 s and
   pushed at 200 s returns `late_change`, and 93–118 m has gone out as `good` under recipe 0.
7. **A stuck encoder gives no problem,** and nor does a count that's stamped an hour ahead. After
   the first, 5 s of foil is missing from the records and the rest is graded as usual. After the
   second, every true count is `out_of_order`, and the 80 m in the line is `missing_gauge`.

One more is not in those files, but takes an odd caller. If a splice is pushed again with every
count of an eight-hour stop, each with its own time, the run takes 53 s and 32 MB. README.md says
that a longer stop only costs an entry for each new roll number.

### Tried, with nothing wrong

- 3,000 random runs of ten minutes, built from a known foil, with stops, rollbacks, a counter that
  wraps, delayed readings, changes of recipe, and late splices with and without lengths. All 389,625
  stretches had the right roll and place. Every good one had the right coats and recipe, and no
  joint.
- The ticket's cases 1 and 2, and case 3's `late_splice`. A splice behind the run's start, one
  eleven minutes late in a stop, one that's too late behind a newer one, and one that's repeated too
  late. The largest and smallest times and lengths, and the largest roll number and run-in.
- Eight hours of eight lanes, in 4 s and 10 MB. 10,000 lanes, 100,000 splices with one time, and
  1,000 early ones. Aligners on eight threads at once, among bad setups that throw.

## 2027-01-07, second review, at 497a560

The code is the same, so the bug and the gaps above still stand. I looked at other setups, tied
readings, the encoder's limits and the edges of a run, again from C++. The cases use README.md's
example line, with its coater and run-in, unless they say otherwise.

### Bug: of readings that share a time, the lightest is kept, so heavy foil is graded good

Readings share a time when a gauge sends several under one stamp, or is faster than the clock's
tick. No call below returns a problem.

- **Exact input.** Push a count every 0.1 s for 180 s, and readings every 10 ms with their times
  rounded down to 50 ms. Bare is 40,000 and dry is 220,000. The five wet readings of each stamp are
  353,000, 357,000, 351,000, 355,000 and 349,000, in that order.
  - Right: 0–100 m is `out_of_limits`, with a wet coat of 313,000. That's the answer by the first
    reading of each stamp, and by the mean of all five. With exact times the program gives 312,980.
  - Seen: all of it is `good`, with a wet coat of 309,000.
- **Ordinary noise.** Each gauge reads 1,000 times a second with 1% of normal noise, and the clock
  ticks every 10 ms. With exact times, or just the first reading of each tick, both of these are
  graded rightly.
  - A wet coat of 313,000 is reported as about 308,200, and all 98 stretches are `good`.
  - One of 292,000 is reported as about 287,500, and all 98 are `out_of_limits`.

Why it's wrong: NOTES.md says that the second reading of a spot is dropped, but here the first is
dropped and the fifth is kept. Neither it nor README.md says that the lightest wins, or that each
reading needs a time of its own. The choice looks deliberate, so that the order of pushes doesn't
matter. But it always errs to the light side, so it doesn't average out over a stretch or a roll.

### More known gaps that could hurt, for the owner to decide

README.md or NOTES.md allows each of these. I ran each one.

1. **A counter that's reset in an outage, as by a power cut, passes bad foil with no problem.** The
   line stops at 100 m, and the counts are down for a minute and come back from 0. It's taken as a
   rollback of 100 m. The foil at 30–90 m has a dry coat of 110,000, and is reported `good` with
   180,000. The run's 440 m are reported as 340 m. This needs a count that was within `max_speed`
   times the outage of 0, as it is early in a run that begins at 0.
2. **An encoder that counts down as the foil goes forward gives nothing, and no problem.** 300 m
   give no stretch, even after `finish`. README.md's "may wrap or run backward" can be read as
   allowing such an encoder.
3. **A gauge can skip almost twice `max_reading_gap` in good foil.** With a reading every centimeter,
   the dry gauge skips 20.76–21.24 m, and both stretches are `good`. The same 48 cm inside one
   stretch is `missing_gauge`.
4. **A bare patch can be averaged into good foil.** With segments of 10 m, as in the demo, one with
   20 cm of no coat is `good`, with coats of 294,000 and 176,400.
5. **A change that's made while the counts are down is lost unless it's pushed again.** The counts
   are down from 100 s to 110 s. A change at 105 s returns `early_change`, and a caller that only
   logs problems, as both examples do, grades the rest of the run by the old recipe.
6. **A splice or a change from 1 µs before the start doesn't name the roll or the recipe.** They
   return `late_splice` and `late_change`, which README.md says still count. The whole run keeps the
   start's roll and recipe, and is graded `good`. This can hit a restart during a roll change.
7. **A splice can't be corrected to an earlier time and another roll.** Roll 201 is keyed in at
   110 s by mistake, and then roll 102 is pushed stamped 100 s. There's no problem. Roll 102 gets
   10 m, and the rest of it is `good` as roll 201.
8. **Small faults in the counts cost the 80 m in the line.** One bad count and then a second of
   silence give `position_lost`. So does README.md's freeze of 30 ms.

### Tried, with nothing wrong

- 3,000 random runs on random setups, built from a known foil in which a splice cuts off what was
  wound back. They had encoders of up to 2²³ counts a turn, uneven times, gauges 1 µm from the
  coater, segments from 7 cm to longer than the line, and margins, run-ins and delays from 0 up.
  All 1,861,085 stretches had the right roll, place and recipe, and every good one the right coats.
- Each of those again with times since 1970, another first count, the lanes reversed, pushes delayed
  by up to `max_delay`, and stretches taken seldom or only at the end. The answers were the same.
- Thirty days of one lane, with late splices and changes, in 7 s and a steady 3 MB. An hour at 1,000
  counts a second took 59 MB, as README.md says.
- An aligner that's made, used and destroyed on different threads, and a bad first recipe, under
  valgrind. Changes with no lanes and with a million. README.md's example, as it's printed.
