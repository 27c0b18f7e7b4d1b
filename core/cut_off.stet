// Says which readings are lost when a splice cuts off foil that had been weighed.
//
// That happens if the line is wound back so far that foil from beyond the bare gauge reaches the
// splicing point. New foil then takes over its positions, so the readings there may be of either.

must not panic

import ./track { Span }

// The weighed foil that a splice may have cut off. Like a `Span`, it includes its start and not its
// end, and is never empty. But it may be of any length.
pub data CutOff { start: Int, end: Int } where start < end

// Which of a span's readings can't be used.
pub type Loss =
  | nothing
  // The bare reading of its first spot. The cut-off foil ends with that spot, which got no farther
  // than the bare gauge.
  | first_spot
  | everything

// Returns none if there's no foil from `start` to `end`.
pub fn CutOff.between(start: Int, end: Int) -> CutOff? {
  claim is_foil_between(result, start, end)

  if start < end { CutOff { start, end } } else { none }
}

pub spec fn is_foil_between(cut_off: CutOff?, start: Int, end: Int) -> Bool {
  if cut_off is some(foil) { (foil.start, foil.end) == (start, end) } else { end <= start }
}

pub fn CutOff.loss_in(self, span: Span) -> Loss {
  claim (result is :nothing) == (max(@start, span.start) >= min(@end, span.end))
  claim (result is :first_spot) == (@end - 1 == span.start)

  if @end <= span.start or span.end <= @start { return :nothing }
  if @end == span.start + 1 { :first_spot } else { :everything }
}
