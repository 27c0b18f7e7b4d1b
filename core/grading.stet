// Subtracts the bare weight from the coated weights, and grades the result.

must not panic

import ./units { Weight }

// The lightest and the heaviest coat that's good, in milligrams per square meter.
pub data Limits { low: Weight, high: Weight } where low <= high

// The coat that the line is meant to put on, before and after the oven.
pub data Recipe { wet: Limits, dry: Limits }

// A segment gets the first of these that applies.
pub type Grade =
  // It's at or near a splice.
  | splice
  // A gauge has no weight for it.
  | missing_gauge
  // Its wet or its dry coat is too light or too heavy.
  | out_of_limits
  | good

// One lane of a stretch. Weights are means over its length, in milligrams per square meter.
pub data Segment {
  grade: Grade,
  // What each gauge weighed, foil included, or none if that gauge is missing. All are none where
  // a splice may have cut off foil that had been weighed.
  bare: Weight?,
  wet: Weight?,
  dry: Weight?,
  // The weight less the bare weight, or none if either is missing. It can be negative.
  wet_coat: Int?,
  dry_coat: Int?,
}

pub fn Recipe.judge(self, bare: Weight?, wet: Weight?, dry: Weight?, has_splice: Bool) -> Segment {
  claim result.bare == bare and result.wet == wet and result.dry == dry
  claim is_graded_by(result, self, has_splice)

  wet_coat = coat(wet, bare)
  dry_coat = coat(dry, bare)
  Segment { grade: @grade(wet_coat, dry_coat, has_splice), bare, wet, dry, wet_coat, dry_coat }
}

fn coat(coated: Weight?, bare: Weight?) -> Int? { (try coated) - (try bare) }

fn Recipe.grade(self, wet_coat: Int?, dry_coat: Int?, has_splice: Bool) -> Grade {
  if has_splice { return :splice }
  wet = wet_coat else return :missing_gauge
  dry = dry_coat else return :missing_gauge
  if @wet.allows(wet) and @dry.allows(dry) { :good } else { :out_of_limits }
}

fn Limits.allows(self, coat: Int) -> Bool { @low <= coat <= @high }

pub spec fn is_graded_by(segment: Segment, recipe: Recipe, has_splice: Bool) -> Bool {
  is_complete = segment.bare is not none and segment.wet is not none and segment.dry is not none
  is_in_limits = is_within(segment.wet_coat, recipe.wet) and is_within(segment.dry_coat, recipe.dry)

  is_difference(segment.wet_coat, segment.wet, segment.bare)
    and is_difference(segment.dry_coat, segment.dry, segment.bare)
    and match segment.grade {
      :splice => has_splice
      :missing_gauge => not has_splice and not is_complete
      :out_of_limits => not has_splice and is_complete and not is_in_limits
      :good => not has_splice and is_complete and is_in_limits
    }
}

spec fn is_within(coat: Int?, limits: Limits) -> Bool {
  coat is some(weight) and limits.low <= weight <= limits.high
}

spec fn is_difference(coat: Int?, coated: Weight?, bare: Weight?) -> Bool {
  if coated is some(total) and bare is some(foil) {
    coat is some(weight) and foil + weight == total
  } else {
    coat is none
  }
}
