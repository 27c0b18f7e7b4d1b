# Reviews

## 2027-01-07, at c60079a

I called the released library from C++. The cases below use README.md's example line: 1 mm a count,
1 m/s, and a count and three readings every 0.1 s, unless they say otherwise.

### Bug: a moving line's readings are dropped if counts are pushed faster than they change

Run the line at a steady 0.5 m/s, and push the true count every millisecond, which is a rate that
README.md gives memory figures for. At `t` µs the count is `t / 2000`. No call returns a problem.

- **Bad foil is graded good.** Push readings at 0, 0.101 s, 0.202 s and so on, for 360 s. The foil
  has an uncoated patch of 5 cm at 20.5 m, so the wet reading at 61.004 s and the dry one at
  200.990 s are 40,000. The others are as in the example.
  - Right: 20–21 m is `out_of_limits`, with coats of about 285,000 and 171,000. That's what the same
    readings give with a count every 0.1 s.
  - Seen: it's `good`, with coats of 300,000 and 180,000.
- **Sound foil is graded `missing_gauge`.** Push the example's readings at 0, 0.1 s, 0.2 s and so
  on, for 360 s.
  - Right: all 99 stretches that are handed out are `good`, as with a count every 10 ms or 0.1 s.
  - Seen: all 99 are `missing_gauge`. With each reading 1 ms later, all are `good`. With each later
    by a random 0 to 5 ms, 90 are `missing_gauge`.
  - At 100 counts a second, a crawl does it: at 0.05 m/s, all 99 are `missing_gauge`.

Why it's wrong: the line never stops or backs up, and each gauge reads fresh foil at least every
5.1 cm. NOTES.md drops only readings from a stop, a rollback, the same foil again or a gap in the
counts, and README.md's `missing_gauge` needs a gauge to skip 25 cm. README.md does say that a count
which hasn't changed places no readings, but says it of a stopped line, and sets no limit on the
rate of counts. Pushing more true counts shouldn't lose readings or change a grade.

### Known gaps that could hurt, for the owner to decide

README.md or NOTES.md allows each of these. I ran each one.

1. **A length is ignored, with no problem, for a roll that already has foil in the run.** This is
   NOTES.md's open question. The ticket says that the roll's positions begin at the length.
   - Roll 101 runs to 100 m, 20 m is cut out, and it's spliced to itself with 120 m used. It carries
     on from 100 m, so every later record is 20 m off the supplier's map.
   - One count is enough foil. In a stop, roll 102 is spliced with no length, or a bad one. The
     roller creeps 1 mm, and the operator keys it in again with 250 m. The whole roll is reported
     from 0. Without the creep, it's reported from 250 m.
2. **A splice in a gap in the counts can shift its whole roll, with no problem.** The counts are
   down from 100 s to 160 s. The line stands until 130 s, when roll 102 is spliced with 250 m used,
   and then runs 30 m. The splice is pushed at 160 s. Roll 101 is given 15 m of roll 102, graded
   `splice`, and all of roll 102's records, including the good ones, are 15 m short.
3. **So can a splice in foil that has been handed out.** The line goes to 100 m and back to 10 m,
   where roll 102 is spliced with 250 m used. There's no problem. The 10 m that had been handed out
   and was cut off stays `good` on roll 101, and roll 102's records are 10 m short.
4. **A repeat without the length erases it.** Roll 102 is spliced at 100 s with 250 m used, and the
   same time and roll are pushed again at 120 s with no length. The roll is reported from 0.
5. **An early splice can take a later roll's foil.** Roll 102 is pushed at 100 s stamped 200 s, which
   returns `early_splice`, and again stamped 100 s. Roll 103 is spliced at 150 s. From 200 s on,
   roll 103's foil is reported as roll 102, and is graded `good`.
6. **A change that's too late leaves foil good by the old recipe.** One that's made at 100 s and
   pushed at 200 s returns `late_change`, and 93–118 m has gone out as `good` under recipe 0.
7. **A stuck encoder gives no problem,** and nor does a count that's stamped an hour ahead. After
   the first, 5 s of foil is missing from the records and the rest is graded as usual. After the
   second, every true count is `out_of_order`, and the 80 m in the line is `missing_gauge`.

One more is not in those files, but takes an odd caller. If a splice is pushed again with every
count of an eight-hour stop, each with its own time, the run takes 53 s and 32 MB. README.md says
that a longer stop only costs an entry for each new roll number.

### Tried, with nothing wrong

- 3,000 random runs of ten minutes, built from a known foil, with stops, rollbacks, a counter that
  wraps, delayed readings, changes of recipe, and late splices with and without lengths. All 389,625
  stretches had the right roll and place. Every good one had the right coats and recipe, and no
  joint.
- The ticket's cases 1 and 2, and case 3's `late_splice`. A splice behind the run's start, one
  eleven minutes late in a stop, one that's too late behind a newer one, and one that's repeated too
  late. The largest and smallest times and lengths, and the largest roll number and run-in.
- Eight hours of eight lanes, in 4 s and 10 MB. 10,000 lanes, 100,000 splices with one time, and
  1,000 early ones. Aligners on eight threads at once, among bad setups that throw.
