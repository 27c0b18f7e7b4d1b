# Notes

## Rules that must always hold
1. Readings are combined only when they describe the same stretch of foil.
2. A stopped line adds no length.
3. Segments cover each roll, in every lane, without gaps or overlaps.
4. A segment with a missing gauge or a splice is never graded good.
5. Each segment names the roll that its foil came from.
6. No push, however bad, throws or crashes, short of a lack of memory.
7. A late splice or change that meets README.md's three conditions for it gives the same stretches
   as if it had been pushed in time.
8. Memory doesn't grow with the length of a run or of a stop, even if the roller trembles or a
   splice is repeated, or with the number of changes. Nor does the time that a push takes. Each new
   roll number does take a small entry.
9. Each stretch has one recipe. A segment is good only outside every changeover, and within its
   lane's limits in the recipe that was in force when its foil first passed the coater.
10. The length that a splice gives changes nothing in a stretch but its start and end on its roll,
    and never moves a roll that already has foil in the run.
11. An accepted reading of fresh foil, outside a gap in the counts, always counts, unless its spot
    has an earlier one or is cut off.

Rules 1 to 5 and 9 hold within the limits that README.md gives.

## Other rules

### The ends of a run
- A run covers the foil that passes the splicing point after it starts. `finish` reports up to that
  point, and not foil that has been wound back onto its roll, even if it was weighed. So a run
  that's started from there, with `used` set to match, leaves no gap. The foil that was in the line
  at the time lacks gauges, so keep one run going through stops and roll changes.
- A run doesn't know of a splice from before it began. If it begins at one, push that splice too.
- If the line backs up past the run's start and is spliced there before any stretch is handed out,
  the run's foil begins at that splice, and `run_start` is negative at first. A change never extends
  the run like that. One that's placed behind the run's start gives its recipe to the first stretch,
  and only the part of its changeover that's in the run counts.
- A splice that's still waiting for its time at `finish` goes at the end of the run. Changes that
  are still waiting all count as made at the last count, so the last pushed wins.

### Counts
- A count that's too fast for `max_speed` is skipped. If no believable one follows within
  `max_count_gap` of the last good one, the run's position is lost. After two are skipped in a row
  the counter has to jump back, so a count that could follow from the last of them is skipped too.
- A count is skipped if it's so long after the last that, at `max_speed`, the counter could have
  got there by the longer way around. So an outage that long loses the position, even in a stop.

### Gaps in the counts
- A gap, or outage, is the time between two counts that are more than `max_count_gap` apart. It
  includes the time of the first, and not that of the second. Its length counts, but its readings
  don't, and nor do those from the run's last count on.
- A splice or a change in a gap is placed by steady speed. The splice marks all the foil between the
  two counts. The change's changeover is all the foil that first passed the coater between them,
  plus the run-in.
- Neither is late until the count that ended the gap is `max_delay` old, however long the gap was.

### Readings
- A reading is refused if it's more than `max_delay` plus `max_count_gap` ahead of the last count.
- A reading counts even if the line is standing at its farthest, or just turning back. One from a
  rollback or from going over the same foil again is dropped without a problem, as is a later one of
  a spot.
- In a segment's weight, each reading stands for the part of the segment that's nearest to it. That
  mean, and the mean of one time's accepted readings, are each rounded to the nearest mg/m², with a
  half rounded up, before the subtraction and the grading. A reading that's pushed twice weighs
  twice in its time's mean.
- Foil that stood in the oven during a stop is graded like any other.

### Splices
- A splice after a rollback marks all the foil that had been wound back, since that was cut off.
- If the bare gauge had seen some of that foil, the stretches there have no weights or coats. One
  that only begins at the last such spot keeps its weights, less the bare reading of that spot.
- A splice that returns `late_splice` is placed, with its length, at the farthest that the line had
  got by the counts that are at least `max_delay` old. It could have followed any rollback, so it
  counts as cutting off the foil in the line up to the last spot that was weighed and then wound
  back to the splicing point.
- A length may be from 0 to a million kilometers. Any other counts as none, and returns `bad_used`.
- A splice that names no foil, as when it loses a tie or is from before the run, moves no roll. It
  still names its roll for `repeated_roll`. A length that gets that warning still applies if its
  roll has had no foil. With no length, the run's first roll begins at the start's `used`.
- If a splice is in foil that has been handed out, its roll and its length apply at the next
  stretch.
- While the line is wound back by `dry_at` less `splice_margin` or more, and for `max_delay` after,
  no stretch is handed out, since a splice could still be made in it.

### Changes of recipe
- A run may begin on a recipe of its own even if the setup gives no coater.
- Every change that isn't refused ends a stretch and has its changeover, even if it repeats the
  recipe that's in force, loses to a newer one or is from before the run.
- A change is refused with the first that applies of `finished`, `no_coater`, `bad_recipe` and
  `early_change`.
- A change that returns `late_change` is placed at the farthest foil that had passed the coater by
  the counts that are at least `max_delay` old. Its changeover is all the foil up to there that
  hasn't been handed out, plus the run-in.
- A segment is in a changeover only if it shares more than a point with it. One that's graded
  `changeover` or `unused` still gives whatever weights were read.
- A change is placed by the counts alone. If coated foil is wound back and cut off by a splice, the
  foil that replaces it keeps its recipe, and is graded `splice`.
