// A small line program, with a simulated line in place of the instruments. It prints each segment
// as CSV, in meters and grams per square meter.
#include <algorithm>
#include <cmath>
#include <cstdio>
#include <iostream>

#include "coatline.hpp"

using namespace coatline;

constexpr int64_t millimeter = 1000, meter = 1'000'000, millisecond = 1000, second = 1'000'000;
constexpr int64_t gram = 1000, tick = 20 * millisecond;

static Setup line_setup() {
  Setup setup{};
  setup.encoder.circumference = 500 * millimeter;
  setup.encoder.counts_per_turn = 10'000;
  setup.encoder.max_speed = 4 * meter;
  setup.encoder.max_count_gap = 200 * millisecond;
  setup.lanes = 2;
  setup.bare_at = 4 * meter;
  setup.wet_at = 12 * meter;
  setup.dry_at = 90 * meter;
  setup.segment_length = 10 * meter;
  setup.splice_margin = 500 * millimeter;
  setup.max_reading_gap = 500 * millimeter;
  setup.max_delay = 2 * second;
  setup.recipe.wet = {290 * gram, 310 * gram};
  setup.recipe.dry = {175 * gram, 185 * gram};
  setup.coater_at = {true, 8 * meter};
  setup.run_in = 3 * meter;
  return setup;
}

// The next product has a 5% heavier coat, and leaves the second lane bare.
static Recipe next_recipe() {
  LaneLimits heavier{/*wet=*/{305 * gram, 325 * gram}, /*dry=*/{184 * gram, 194 * gram}};
  return {/*number=*/7, /*lanes=*/{heavier, std::nullopt}};
}

// Runs at 45 meters a minute, stops for a minute to change rolls, and speeds up to 60. At 20 m the
// second lane is coated too heavily for a while, and later the first lane's dry gauge drops out.
// After three minutes, it goes over to the next product without stopping.
struct SimulatedLine {
  Setup setup;
  int64_t time = 0;
  double travel = 0, speed = 0;  // In meters, and meters a second.
  double changed_at = INFINITY;  // Where the next product begins.

  void wait_one_tick() {
    double wanted = time < 60 * second ? 0.75 : time < 120 * second ? 0 : 1;
    speed += std::clamp(wanted - speed, -0.005, 0.005);
    travel += speed * tick / second;
    time += tick;
    if (is_changing()) changed_at = travel - static_cast<double>(setup.coater_at.value) / meter;
  }

  bool is_splicing() const { return time == 100 * second; }
  bool is_changing() const { return time == 185 * second; }

  // The counter starts near its top, and soon wraps.
  uint32_t count() const { return 4'294'000'000u + static_cast<uint32_t>(travel * 20'000); }

  std::optional<int64_t> read(Gauge gauge, int lane) const {
    if (gauge == Gauge::dry && lane == 0 && time / second == 236) return std::nullopt;
    int64_t distance = gauge == Gauge::bare ? setup.bare_at
                     : gauge == Gauge::wet  ? setup.wet_at
                                            : setup.dry_at;
    double spot = travel - static_cast<double>(distance) / meter;
    double foil = 40 + 3 * std::sin(spot / 9);
    double coat = lane == 1 && 20 <= spot && spot < 30 ? 320 : 300;
    if (spot >= changed_at) coat = lane == 0 ? 315 : 0;
    double share = gauge == Gauge::bare ? 0 : gauge == Gauge::wet ? 1 : 0.6;
    return std::llround((foil + share * coat) * gram);
  }
};

static void log_problem(std::optional<Problem> problem) {
  if (problem) std::cerr << "problem: " << name(*problem) << "\n";
}

static void print_ready_stretches(Aligner &aligner) {
  while (auto stretch = aligner.next_stretch()) {
    int lane = 0;
    for (const Segment &segment : stretch->segments) {
      std::printf("%llu,%.2f,%.2f,%llu,%d,", static_cast<unsigned long long>(stretch->roll),
                  stretch->start / 1e6, stretch->end / 1e6,
                  static_cast<unsigned long long>(stretch->recipe), lane++);
      for (auto weight : {segment.bare, segment.wet_coat, segment.dry_coat}) {
        if (weight) std::printf("%.1f", *weight / 1e3);
        std::printf(",");
      }
      std::cout << name(segment.grade) << "\n";
    }
  }
}

int main() {
  SimulatedLine line{line_setup()};
  Aligner aligner(line.setup, Start{line.time, line.count(), /*roll=*/101, /*used=*/0});
  std::puts("roll,start,end,recipe,lane,bare,wet_coat,dry_coat,grade");

  while (line.time < 300 * second) {
    line.wait_one_tick();
    log_problem(aligner.push_count(line.time, line.count()));
    if (line.is_splicing()) log_problem(aligner.push_splice(line.time, 102));
    if (line.is_changing()) log_problem(aligner.push_change(line.time, next_recipe()));
    for (Gauge gauge : {Gauge::bare, Gauge::wet, Gauge::dry}) {
      for (int lane = 0; lane < line.setup.lanes; lane++) {
        auto weight = line.read(gauge, lane);
        if (weight) log_problem(aligner.push_reading(line.time, gauge, lane, *weight));
      }
    }
    print_ready_stretches(aligner);
  }

  aligner.finish();
  print_ready_stretches(aligner);
}
