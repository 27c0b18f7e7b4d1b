// The library as a C++17 class. coatline.h, which the build writes, documents each field and call.
//
// Times are in microseconds, lengths in micrometers and weights in milligrams per square meter.
#pragma once

#include <cstdint>
#include <mutex>
#include <optional>
#include <stdexcept>
#include <string_view>
#include <utility>
#include <vector>

// Otherwise the C types are hidden, and g++ warns about every class that holds one.
#ifndef STET_HIDES_NOTHING
#define STET_HIDES_NOTHING
#endif
#include "coatline.h"

namespace coatline {

using Setup = coatline_Setup;
using Start = coatline_Start;
using LaneLimits = coatline_LaneLimits;  // {{wet low, wet high}, {dry low, dry high}}

// This is coatline.h's `NumberedRecipe`. The `Recipe` there is just the limits in `Setup::recipe`.
struct Recipe {
  uint64_t number;                               // Only a label.
  std::vector<std::optional<LaneLimits>> lanes;  // One for each lane. An empty one is unused.
};

// It's wide, so that a bad number which is cast to it doesn't wrap around to a real gauge.
enum class Gauge : int64_t {
  bare = coatline_Gauge_bare,
  wet = coatline_Gauge_wet,
  dry = coatline_Gauge_dry,
};

enum class Grade : coatline_Grade {
  splice = coatline_Grade_splice,
  missing_gauge = coatline_Grade_missing_gauge,
  out_of_limits = coatline_Grade_out_of_limits,
  good = coatline_Grade_good,
  unused = coatline_Grade_unused,
  changeover = coatline_Grade_changeover,
};

enum class Problem : coatline_Problem {
  out_of_order = coatline_Problem_out_of_order,
  impossible_jump = coatline_Problem_impossible_jump,
  position_lost = coatline_Problem_position_lost,
  run_too_long = coatline_Problem_run_too_long,
  unknown_lane = coatline_Problem_unknown_lane,
  impossible_weight = coatline_Problem_impossible_weight,
  late_reading = coatline_Problem_late_reading,
  early_reading = coatline_Problem_early_reading,
  late_splice = coatline_Problem_late_splice,
  finished = coatline_Problem_finished,
  early_splice = coatline_Problem_early_splice,
  unknown_gauge = coatline_Problem_unknown_gauge,
  no_coater = coatline_Problem_no_coater,
  bad_recipe = coatline_Problem_bad_recipe,
  early_change = coatline_Problem_early_change,
  late_change = coatline_Problem_late_change,
  bad_used = coatline_Problem_bad_used,
  repeated_roll = coatline_Problem_repeated_roll,
};

struct Segment {
  Grade grade;
  std::optional<int64_t> bare, wet, dry, wet_coat, dry_coat;
};

struct Stretch {
  uint64_t roll;
  int64_t start, end, run_start;
  std::vector<Segment> segments;  // One for each lane.
  uint64_t recipe;                // Its recipe's number.
};

inline std::string_view name(Grade grade) {
  coatline_Str text = coatline_grade_name(static_cast<coatline_Grade>(grade));
  return {text.data, text.size};
}

inline std::string_view name(Problem problem) {
  coatline_Str text = coatline_problem_name(static_cast<coatline_Problem>(problem));
  return {text.data, text.size};
}

// One run of the line. Any thread may call it, so each instrument can have its own.
//
// A push returns its problem, if it had one. A call throws std::runtime_error only for a bad setup
// or a lack of memory. Every later call then throws too.
// `next_stretch` and `push_change` may also throw std::bad_alloc, which changes nothing.
class Aligner {
 public:
  // Begins on recipe 0, which has the setup's limits in every lane.
  Aligner(const Setup &setup, const Start &start) : lanes_(setup.lanes) {
    check(coatline_try_Aligner_new(&heap_, &setup, &start, &handle_));
  }

  Aligner(const Setup &setup, const Start &start, const Recipe &recipe) : lanes_(setup.lanes) {
    auto lanes = raw_lanes(recipe);
    coatline_NumberedRecipe raw{recipe.number, {lanes.data(), lanes.size(), 0}};
    check(coatline_try_Aligner_on_recipe(&heap_, &setup, &start, &raw, &handle_));
  }

  Aligner(const Aligner &) = delete;
  Aligner &operator=(const Aligner &) = delete;
  ~Aligner() { coatline_free_heap(&heap_); }

  [[nodiscard]] std::optional<Problem> push_count(int64_t time, uint32_t count) {
    return push(coatline_try_Aligner_push_count, time, count);
  }

  [[nodiscard]] std::optional<Problem> push_reading(int64_t time, Gauge gauge, int64_t lane,
                                                    int64_t weight) {
    return push(coatline_try_Aligner_push_reading, time, static_cast<int64_t>(gauge), lane, weight);
  }

  // `used` is how much of the roll had gone. Its positions begin there, if it's new to the run.
  [[nodiscard]] std::optional<Problem> push_splice(int64_t time, uint64_t roll,
                                                   std::optional<int64_t> used = std::nullopt) {
    coatline_IntOrNone raw{used.has_value(), used.value_or(0)};
    return push(coatline_try_Aligner_push_splice_used, time, roll, raw);
  }

  [[nodiscard]] std::optional<Problem> push_change(int64_t time, const Recipe &recipe) {
    auto lanes = raw_lanes(recipe);
    coatline_NumberedRecipe raw{recipe.number, {lanes.data(), lanes.size(), 0}};
    return push(coatline_try_Aligner_push_change, time, &raw);
  }

  void finish() {
    std::lock_guard lock(mutex_);
    check(coatline_try_Aligner_finish(&heap_, &handle_));
  }

  std::optional<Stretch> next_stretch() {
    // The library gives each stretch only once, so nothing may be allocated after it has.
    std::vector<Segment> segments;
    segments.reserve(lanes_);

    std::lock_guard lock(mutex_);
    coatline_StretchOrNone next;
    check(coatline_try_Aligner_next_stretch(&heap_, &handle_, &next));
    if (!next.is_some) return std::nullopt;

    const coatline_Stretch &raw = next.value;
    Stretch stretch{raw.roll, raw.start, raw.end, raw.run_start, std::move(segments), raw.recipe};
    for (size_t lane = 0; lane < raw.segments.size; lane++) {
      const coatline_Segment &s = raw.segments.data[lane];
      stretch.segments.push_back({static_cast<Grade>(s.grade), value(s.bare), value(s.wet),
                                  value(s.dry), value(s.wet_coat), value(s.dry_coat)});
    }

    check(coatline_try_drop_StretchOrNone(&heap_, &next));
    return stretch;
  }

 private:
  template <typename Call, typename... Arguments>
  std::optional<Problem> push(Call call, Arguments... arguments) {
    std::lock_guard lock(mutex_);
    coatline_NothingOrProblem result;
    check(call(&heap_, &handle_, arguments..., &result));
    if (result.kind == coatline_NothingOrProblem_ok) return std::nullopt;
    return static_cast<Problem>(result.failed);
  }

  static void check(coatline_TryStatus status) {
    if (status == coatline_HEAP_LOST) throw std::runtime_error("an earlier error ended this run");
    if (status != coatline_RETURNED) throw std::runtime_error(coatline_stopped());
  }

  static std::optional<int64_t> value(coatline_IntOrNone weight) {
    return weight.is_some ? std::optional(weight.value) : std::nullopt;
  }

  static std::vector<coatline_LaneLimitsOrNone> raw_lanes(const Recipe &recipe) {
    std::vector<coatline_LaneLimitsOrNone> lanes;
    lanes.reserve(recipe.lanes.size());
    for (const auto &lane : recipe.lanes) {
      lanes.push_back({lane.has_value(), lane.value_or(LaneLimits{})});
    }
    return lanes;
  }

  const size_t lanes_;
  std::mutex mutex_;
  coatline_Heap heap_{};  // It owns all of the handle's memory.
  coatline_Aligner handle_;
};

}  // namespace coatline
