# Notes

## Open questions for the owner
- **Is the foil's path always the same length?** We assume one measuring roller that doesn't slip,
  and fixed distances from the splicing point to each gauge. An accumulator or a dancer with much
  travel would break that, and would need an input of its own.
- **What makes a segment good?** The spec gives no limits. We take a range for the wet coat and one
  for the dry coat, the same for every lane and for the whole run, and compare the segment's means
  with them. A short heavy spot that leaves the mean in range is good.
- **When is a gauge missing?** We say it is when it has no reading in the segment, or leaves more
  than `max_reading_gap` of the segment unread. The plant has to choose that length.
- **Should foil that stood in the oven during a stop be marked?** The spec doesn't ask for it, so
  it's graded by its weights like any other.

## Rules that must always hold
1. Readings are combined only when they describe the same stretch of foil.
2. A stopped line adds no length.
3. Segments cover each roll, in every lane, without gaps or overlaps.
4. A segment with a missing gauge or a splice is never graded good.
5. Each segment names the roll that its foil came from.
6. A bad reading or count is refused, and never crashes the line program.
