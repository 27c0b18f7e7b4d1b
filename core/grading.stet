// Subtracts the bare weight from the coated weights, and grades the result.

must not panic

import ./recipe { Bounds, LaneLimits }
import ./units { Weight }

// A segment gets the first that applies of `splice`, `unused`, `missing_gauge`, `changeover`,
// `out_of_limits` and `good`. New grades go last here, so that the others keep their numbers in C.
pub type Grade =
  // It's at or near a splice.
  | splice
  // A gauge has no weight for it.
  | missing_gauge
  // Its wet or its dry coat is too light or too heavy.
  | out_of_limits
  | good
  // Its recipe doesn't use its lane.
  | unused
  // The coat may not have settled after a change of recipe.
  | changeover

// One lane of a stretch. Weights are means over its length, in milligrams per square meter.
pub data Segment {
  grade: Grade,
  // What each gauge weighed, foil included, or none if that gauge is missing. All are none where
  // a splice may have cut off foil that had been weighed.
  bare: Weight?,
  wet: Weight?,
  dry: Weight?,
  // The weight less the bare weight, or none if either is missing. It can be negative.
  wet_coat: Int?,
  dry_coat: Int?,
}

// All that a segment's grade depends on, apart from its weights.
pub data Conditions {
  // None if its lane is unused.
  limits: LaneLimits?,
  has_splice: Bool,
  is_changeover: Bool,
}

pub fn Conditions.judge(self, bare: Weight?, wet: Weight?, dry: Weight?) -> Segment {
  claim result.bare == bare and result.wet == wet and result.dry == dry
  claim is_graded_by(result, self)

  wet_coat = coat(wet, bare)
  dry_coat = coat(dry, bare)
  Segment { grade: @grade(wet_coat, dry_coat), bare, wet, dry, wet_coat, dry_coat }
}

fn coat(coated: Weight?, bare: Weight?) -> Int? { (try coated) - (try bare) }

fn Conditions.grade(self, wet_coat: Int?, dry_coat: Int?) -> Grade {
  if @has_splice { return :splice }
  limits = @limits else return :unused
  wet = wet_coat else return :missing_gauge
  dry = dry_coat else return :missing_gauge
  if @is_changeover { return :changeover }
  if allows(limits.wet, wet) and allows(limits.dry, dry) { :good } else { :out_of_limits }
}

fn allows(bounds: Bounds, coat: Int) -> Bool { bounds.low <= coat <= bounds.high }

pub spec fn is_graded_by(segment: Segment, conditions: Conditions) -> Bool {
  is_product = not conditions.has_splice and conditions.limits is not none
  is_complete = segment.bare is not none and segment.wet is not none and segment.dry is not none
  is_settled = is_product and is_complete and not conditions.is_changeover

  is_difference(segment.wet_coat, segment.wet, segment.bare)
    and is_difference(segment.dry_coat, segment.dry, segment.bare)
    and match segment.grade {
      :splice => conditions.has_splice
      :unused => not conditions.has_splice and conditions.limits is none
      :missing_gauge => is_product and not is_complete
      :changeover => is_product and is_complete and conditions.is_changeover
      :out_of_limits => is_settled and not is_in_limits(segment, conditions.limits)
      :good => is_settled and is_in_limits(segment, conditions.limits)
    }
}

pub spec fn is_in_limits(segment: Segment, lane: LaneLimits?) -> Bool {
  lane is some(limits)
    and is_within(segment.wet_coat, limits.wet)
    and is_within(segment.dry_coat, limits.dry)
}

spec fn is_within(coat: Int?, bounds: Bounds) -> Bool {
  coat is some(weight) and bounds.low <= weight <= bounds.high
}

spec fn is_difference(coat: Int?, coated: Weight?, bare: Weight?) -> Bool {
  if coated is some(total) and bare is some(foil) {
    coat is some(weight) and foil + weight == total
  } else {
    coat is none
  }
}
