# Notes

## Open questions for the owner
- **Should a late splice warn if it takes the effect from a length that was pushed before it?** Roll
  102 is spliced at 120 s with a length, and is then keyed in again stamped 100 s. It begins at the
  earlier splice, so that length has no effect. Neither push meets the rule for `repeated_roll`, so
  neither returns it.

## Rules that must always hold
1. Readings are combined only when they describe the same stretch of foil.
2. A stopped line adds no length.
3. Segments cover each roll, in every lane, without gaps or overlaps.
4. A segment with a missing gauge or a splice is never graded good.
5. Each segment names the roll that its foil came from.
6. No push, however bad, throws or crashes, short of a lack of memory.
7. A late splice or change that meets README.md's three conditions for it gives the same stretches
   as if it had been pushed in time.
8. Memory doesn't grow with the length of a run or of a stop, even if the roller trembles or a
   splice is repeated, or with the number of changes. Nor does the time that a push takes. Each new
   roll number does take a small entry.
9. Each stretch has one recipe. A segment is good only outside every changeover, and within its
   lane's limits in the recipe that was in force when its foil first passed the coater.
10. The length that a splice gives changes nothing in a stretch but its start and end on its roll,
    and never moves a roll that already has foil in the run.
11. An accepted reading of fresh foil, outside a gap in the counts, always counts, unless its spot
    has an earlier one or is cut off.

Rules 1 to 5 and 9 hold within the limits that README.md gives.

## Other rules
- A run covers the foil that passes the splicing point after it starts. `finish` reports up to that
  point, so a run that's started from there, with `used` set to match, leaves no gap. The foil that
  was in the line at the time lacks gauges, so keep one run going through stops and roll changes.
- If the line backs up past the run's start and is spliced there before any stretch is handed out,
  the run's foil begins at that splice, and `run_start` is negative at first.
- A run doesn't know of a splice from before it began. If it begins at one, push that splice too.
- Segments are measured off afresh from each splice and change, so the one before may be short.
- A roll is named by a number. If it's spliced in again during the run, or to itself, its positions
  carry on from where they stopped, whatever length the splice gives.
- A roll's first stretch in the run starts at the length given by the splice that names that foil.
  If that gives none, it starts at 0, or at the start's `used` for the run's first roll. A splice
  that names no foil has no effect on any roll's positions.
- A length outside 0 to a million kilometers counts as none. It returns `bad_used`, unless the
  splice returns `finished`, `late_splice` or `early_splice`.
- For `repeated_roll`, every splice names its roll, even one that's early, too late, from before the
  run or beaten in a tie.
- If a splice is in foil that has been handed out, its length applies at the next stretch.
- A lane's limits are compared with a segment's means, so a short heavy spot that leaves them in
  range is good.
- Foil that stood in the oven during a stop is graded like any other.
- A weight is a mean by length, in which each reading stands for the part of the segment that's
  nearest to it. It's rounded to the nearest mg/m² before the subtraction and the grading.
- All the accepted readings with one gauge, lane and time count as one, in any order. Its weight is
  their mean, to the nearest mg/m², with a half rounded up. So one that's pushed twice weighs twice
  in that mean.
- A reading counts if the counts put the line at its farthest so far, even if it's standing or just
  turning back. Those from a rollback or from going over the same foil again are dropped without a
  problem, as is a later one of a spot.
- A reading with the time of the count that began a gap is in that gap. So is one at or after the
  run's last count, since no count follows it.
- Between counts that are more than `max_count_gap` apart, the length still counts but the readings
  don't. A splice from that time marks all the foil between the two counts.
- A splice or a change from a gap in the counts isn't late until the count that ended the gap is
  `max_delay` old. Until then it goes where it was made, even if that was over ten minutes ago.
- A reading is refused if it's more than `max_delay` plus `max_count_gap` ahead of the last count.
- A splice that's still waiting for its time at `finish` goes at the end of the run.
- A splice that gives `late_splice` still counts. All the foil up to where the line had got
  `max_delay` ago is marked, apart from stretches that were handed out already, and the new roll
  starts after that, at any length that it gave. So its positions are short by the foil in between.
- The roll is that of the newest splice by its time, whatever order they're pushed in. Of two with
  the same time, it's the one that's pushed last. One from before the run is late, and changes no
  roll.
- A splice after a rollback marks all the foil that had been wound back, since that was cut off.
- If the bare gauge had seen some of the foil that a splice cut off, the stretches there have no
  weights or coats. One that gives `late_splice` could have followed any rollback, so it does the
  same to all the foil in the line, up to the last spot that was weighed and then wound back to the
  splicing point. A stretch that only begins at the last such spot keeps its weights, but a bare
  reading of that spot isn't used.
- While the line is wound back by `dry_at` less `splice_margin` or more, and for `max_delay` after,
  no stretch is handed out, since a splice could still be made in it.
- At `finish`, foil that has been wound back onto its roll isn't reported, even if it was weighed.
- A count that's too fast for `max_speed` is skipped. If no believable one follows within
  `max_count_gap` of the last good one, the run's position is lost. After two are skipped in a row
  the counter has to jump back, so a count that could follow from the last of them is skipped too.
- A count is skipped if it's so long after the last that, at `max_speed`, the counter could have
  got there by the longer way around. So an outage that long loses the position, even in a stop.
- The meter that the line may go back in an outage is measured from the last accepted count, and
  not from the farthest one.
- A run may begin on a recipe of its own even if the setup gives no coater.
- Every change that isn't refused ends a stretch and has its changeover, even if it repeats the
  recipe that's in force, loses to a newer one or is from before the run.
- A change never extends the run backward. One that's placed behind the run's start gives its recipe
  to the first stretch, and only the part of its changeover that's in the run counts.
- A change with the time of the count that began a gap is in that gap, as a splice is. One with the
  time of the count that ended it isn't.
- Changes that are still waiting at `finish` all count as made at the last count, so the last pushed
  wins, whatever their times.
- A change is placed by the counts alone. If coated foil is wound back and cut off by a splice, the
  foil that replaces it keeps its recipe, and is graded `splice`.
