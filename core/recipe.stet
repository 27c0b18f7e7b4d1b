// Says what coat the line is meant to put on, in milligrams per square meter.

must not panic

import ./units { Weight, max_weight }

// The lightest and the heaviest coat that's good.
pub data Limits { low: Weight, high: Weight } where low <= high

// The setup's coat for every lane, before and after the oven. This isn't the `Recipe` of
// coatline.hpp, which is `NumberedRecipe` here.
pub data Recipe { wet: Limits, dry: Limits }

// Limits that may not have been checked. In a push, bad `Limits` would stop the call, and lose the
// run.
pub data Bounds { low: Int, high: Int }

// One lane's coat, before and after the oven.
pub data LaneLimits { wet: Bounds, dry: Bounds }

// A product's coat, lane by lane. coatline.hpp calls it `Recipe`.
pub data NumberedRecipe {
  // This is only a label. Two recipes with different limits may have the same one.
  number: u64,
  // One for each lane, in order. A lane that has none is unused.
  lanes: List<LaneLimits?>,
}

// Returns recipe 0, which has these limits in every lane.
pub fn Recipe.in_every_lane(self, lanes: Size) -> NumberedRecipe {
  claim result.is_plain(self, lanes)

  wet = Bounds { low: @wet.low, high: @wet.high }
  dry = Bounds { low: @dry.low, high: @dry.high }
  NumberedRecipe { number: 0, lanes: List<LaneLimits?>.filled(lanes, LaneLimits { wet, dry }) }
}

// Whether a line with this many lanes can use it.
pub fn NumberedRecipe.is_valid_for(self, lanes: Int) -> Bool {
  claim result == @is_sound(lanes)

  @lanes.size == lanes
    and @lanes.all(lane => if lane is some(used) { used.is_valid() } else { true })
}

fn LaneLimits.is_valid(self) -> Bool { @wet.is_valid() and @dry.is_valid() }

fn Bounds.is_valid(self) -> Bool { 0 <= @low <= @high <= max_weight }

pub spec fn NumberedRecipe.is_sound(self, lanes: Int) -> Bool {
  @lanes.size == lanes and every lane in @lanes {
    if lane is some(limits) {
      0 <= limits.wet.low <= limits.wet.high <= 1_000_000_000
        and 0 <= limits.dry.low <= limits.dry.high <= 1_000_000_000
    }
  }
}

// Whether it's number 0, and has the limits of `recipe` in every lane.
pub spec fn NumberedRecipe.is_plain(self, recipe: Recipe, lanes: Int) -> Bool {
  @number == 0 and @lanes.size == lanes and every lane in @lanes {
    lane is some(limits)
      and (limits.wet.low, limits.wet.high) == (recipe.wet.low, recipe.wet.high)
      and (limits.dry.low, limits.dry.high) == (recipe.dry.low, recipe.dry.high)
  }
}
