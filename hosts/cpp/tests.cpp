// Tests the built library through its C++ class.
#include <sys/resource.h>
#include <sys/wait.h>
#include <unistd.h>

#include <algorithm>
#include <atomic>
#include <cstdlib>
#include <iostream>
#include <new>
#include <random>
#include <string>
#include <thread>
#include <utility>

#include "coatline.hpp"

using namespace coatline;

#define EXPECT(condition)                                               \
  do {                                                                  \
    if (!(condition)) {                                                 \
      std::cerr << "tests.cpp:" << __LINE__ << ": " #condition << "\n"; \
      std::exit(1);                                                     \
    }                                                                   \
  } while (false)

constexpr int64_t millimeter = 1000, meter = 1'000'000, millisecond = 1000, second = 1'000'000;
constexpr Gauge gauges[] = {Gauge::bare, Gauge::wet, Gauge::dry};

// How many more of this thread's allocations succeed before one fails. If it's negative, all do.
thread_local int64_t allocations_left = -1;

[[gnu::noinline]] void *operator new(size_t size) {
  void *block = allocations_left-- == 0 ? nullptr : std::malloc(size);
  return block ? block : throw std::bad_alloc();
}

[[gnu::noinline]] void operator delete(void *block) noexcept { std::free(block); }
[[gnu::noinline]] void operator delete(void *block, size_t) noexcept { std::free(block); }

// A count is a hundredth of a millimeter, so the counter wraps every 43 kilometers.
Setup line(int64_t lanes) {
  Setup setup{};
  setup.encoder = {meter, 100'000, 5 * meter, second};
  setup.lanes = lanes;
  setup.bare_at = 5 * meter;
  setup.wet_at = 15 * meter;
  setup.dry_at = 120 * meter;
  setup.segment_length = meter;
  setup.splice_margin = 100 * millimeter;
  setup.max_reading_gap = 200 * millimeter;
  setup.max_delay = 2 * second;
  setup.recipe = {{190'000, 210'000}, {95'000, 105'000}};
  return setup;
}

// The line in README.md's example, which runs at a meter a second.
Setup example_line() {
  Setup setup{};
  setup.encoder = {meter, 1000, 5 * meter, second};
  setup.lanes = 1;
  setup.bare_at = 2 * meter;
  setup.wet_at = 10 * meter;
  setup.dry_at = 80 * meter;
  setup.segment_length = meter;
  setup.splice_margin = meter / 2;
  setup.max_reading_gap = meter / 4;
  setup.max_delay = 2 * second;
  setup.recipe = {{290'000, 310'000}, {175'000, 185'000}};
  return setup;
}

Setup with_coater(Setup setup) {
  setup.coater_at = {true, 7 * meter};
  setup.run_in = 3 * meter;
  return setup;
}

constexpr LaneLimits light{{290'000, 310'000}, {175'000, 185'000}};
constexpr LaneLimits heavy{{320'000, 340'000}, {190'000, 206'000}};

// Runs that line between two whole seconds, and returns the first letter of each stretch's grade.
std::string run_example(Aligner &aligner, int from, int to) {
  std::string grades;
  for (int tick = from * 10 + 1; tick <= to * 10; tick++) {
    int64_t time = tick * second / 10;
    EXPECT(!aligner.push_count(time, tick * 100));
    EXPECT(!aligner.push_reading(time, Gauge::bare, 0, 40'000));
    EXPECT(!aligner.push_reading(time, Gauge::wet, 0, 340'000));
    EXPECT(!aligner.push_reading(time, Gauge::dry, 0, 220'000));
    while (auto stretch = aligner.next_stretch()) grades += name(stretch->segments[0].grade)[0];
  }
  return grades;
}

// Every meter of foil has its own weight, so only the right pairing gives these coats exactly.
int64_t weight_at(const Setup &setup, Gauge gauge, int64_t lane, int64_t travel) {
  const int64_t distances[] = {setup.bare_at, setup.wet_at, setup.dry_at};
  const int64_t coats[] = {0, 200'000 + lane, 100'000 + lane};
  int64_t spot = travel - distances[static_cast<int>(gauge)];
  return 40'000 + std::abs(spot) / meter % 997 + coats[static_cast<int>(gauge)];
}

bool has_exact_coats(const Stretch &stretch) {
  int64_t lane = 0;
  for (const Segment &segment : stretch.segments) {
    if (segment.bare != 40'000 + stretch.run_start / meter % 997) return false;
    if (segment.wet_coat != 200'000 + lane || segment.dry_coat != 100'000 + lane) return false;
    if (segment.wet != *segment.bare + 200'000 + lane) return false;
    if (segment.dry != *segment.bare + 100'000 + lane) return false;
    lane++;
  }
  return lane > 0;
}

template <typename Action>
std::string error_of(Action action) {
  try {
    action();
  } catch (const std::runtime_error &error) {
    return error.what();
  }
  return "";
}

void test_bad_setup_throws() {
  Setup swapped = line(1);
  std::swap(swapped.wet_at, swapped.dry_at);
  EXPECT(error_of([&] { Aligner(swapped, {}); }).find("wet_at < dry_at") != std::string::npos);
  EXPECT(error_of([] { Aligner(line(0), {}); }).find("lanes") != std::string::npos);
}

void test_coater_lies_between_the_first_two_gauges() {
  auto error_with = [](int64_t coater_at, int64_t run_in) {
    Setup setup = example_line();
    setup.coater_at = {true, coater_at};
    setup.run_in = run_in;
    return error_of([&] { Aligner(setup, {}); });
  };

  EXPECT(error_with(2 * meter + 1, 0) == "" && error_with(10 * meter - 1, INT64_MAX) == "");
  for (int64_t coater_at : {int64_t{-1}, int64_t{0}, 2 * meter, 10 * meter, INT64_MAX}) {
    EXPECT(error_with(coater_at, 0) != "");
  }
  EXPECT(error_with(7 * meter, -1).find("run_in") != std::string::npos);
}

void test_bad_first_recipe_throws() {
  const Recipe recipes[] = {
      {7, {}}, {7, {light, light}}, {7, {{{{2, 1}, light.dry}}}}, {7, {{{light.wet, {-1, 1}}}}}};
  for (const Recipe &recipe : recipes) {
    EXPECT(error_of([&] { Aligner(line(1), {}, recipe); }).find("recipe") != std::string::npos);
  }
}

void test_run_begins_on_its_own_recipe() {
  const std::pair<std::optional<LaneLimits>, std::string> cases[] = {
      {light, "g"}, {heavy, "o"}, {std::nullopt, "u"}};
  for (const auto &[limits, grade] : cases) {
    Aligner aligner(example_line(), {0, 0, 101, 0}, {UINT64_MAX, {limits}});
    EXPECT(run_example(aligner, 0, 83) == grade);
    aligner.finish();
    EXPECT(aligner.next_stretch().value().recipe == UINT64_MAX);
  }
}

void test_bad_pushes_leave_the_run_going() {
  Aligner aligner(line(2), {second, 0, 7, 30 * meter});
  EXPECT(aligner.push_count(second, 0) == Problem::out_of_order);
  EXPECT(aligner.push_count(second + 1, 900'000) == Problem::impossible_jump);
  EXPECT(aligner.push_reading(second, Gauge::dry, 2, 0) == Problem::unknown_lane);
  EXPECT(aligner.push_reading(second, Gauge::dry, 0, -1) == Problem::impossible_weight);
  EXPECT(aligner.push_reading(INT64_MIN, Gauge::dry, 0, 0) == Problem::late_reading);
  EXPECT(aligner.push_reading(INT64_MAX, Gauge::dry, 0, 0) == Problem::early_reading);
  EXPECT(!aligner.push_count(2 * second, 50'000));
  aligner.finish();
  EXPECT(aligner.push_splice(2 * second, 8) == Problem::finished);
  EXPECT(name(Problem::finished) == "finished");

  auto stretch = aligner.next_stretch();
  EXPECT(stretch && stretch->roll == 7 && stretch->run_start == 0);
  EXPECT(stretch->start == 30 * meter && stretch->end == 30 * meter + meter / 2);
  EXPECT(stretch->segments.size() == 2 && !stretch->segments[1].bare);
  EXPECT(name(stretch->segments[1].grade) == "missing_gauge");
  EXPECT(!aligner.next_stretch());
}

void test_names_match_the_library() {
#define EXPECT_NAME(Type, value) EXPECT(name(Type::value) == #value)
  EXPECT_NAME(Grade, splice);
  EXPECT_NAME(Grade, missing_gauge);
  EXPECT_NAME(Grade, out_of_limits);
  EXPECT_NAME(Grade, good);
  EXPECT_NAME(Grade, unused);
  EXPECT_NAME(Grade, changeover);
  EXPECT_NAME(Problem, out_of_order);
  EXPECT_NAME(Problem, impossible_jump);
  EXPECT_NAME(Problem, position_lost);
  EXPECT_NAME(Problem, run_too_long);
  EXPECT_NAME(Problem, unknown_lane);
  EXPECT_NAME(Problem, impossible_weight);
  EXPECT_NAME(Problem, late_reading);
  EXPECT_NAME(Problem, early_reading);
  EXPECT_NAME(Problem, late_splice);
  EXPECT_NAME(Problem, finished);
  EXPECT_NAME(Problem, early_splice);
  EXPECT_NAME(Problem, unknown_gauge);
  EXPECT_NAME(Problem, no_coater);
  EXPECT_NAME(Problem, bad_recipe);
  EXPECT_NAME(Problem, early_change);
  EXPECT_NAME(Problem, late_change);
  EXPECT_NAME(Problem, bad_used);
  EXPECT_NAME(Problem, repeated_roll);
}

// It gives a problem, and yet changes what's handed out.
void test_late_splice_still_counts() {
  constexpr uint64_t roll = UINT64_MAX;
  Aligner aligner(line(1), {});
  for (int64_t i = 1; i <= 601; i++) EXPECT(!aligner.push_count(i * second, 100'000));
  EXPECT(aligner.push_splice(second / 2, roll) == Problem::late_splice);
  for (int64_t i = 2; i <= 3; i++) EXPECT(!aligner.push_count((600 + i) * second, i * 100'000));
  aligner.finish();

  for (uint64_t expected : {uint64_t{0}, roll}) {
    Stretch stretch = aligner.next_stretch().value();
    EXPECT(stretch.roll == expected && stretch.start == 0 && stretch.end == meter);
    EXPECT(stretch.segments[0].grade == Grade::splice);
  }
  EXPECT(aligner.next_stretch().value().segments[0].grade == Grade::missing_gauge);
}

// The run starts 30 m into roll 101 and is spliced to it at once, so a length of 0 isn't like none.
void test_splice_gives_a_used_length() {
  constexpr int64_t most = 1'000'000'000'000'000;
  const struct {
    std::optional<int64_t> used;
    std::optional<Problem> problem;
    int64_t start;
  } cases[] = {{std::nullopt, std::nullopt, 30 * meter},
               {0, std::nullopt, 0},
               {250 * meter, std::nullopt, 250 * meter},
               {most, std::nullopt, most},
               {-1, Problem::bad_used, 30 * meter},
               {most + 1, Problem::bad_used, 30 * meter}};
  for (const auto &[used, problem, start] : cases) {
    Aligner aligner(example_line(), {0, 0, 101, 30 * meter});
    EXPECT(aligner.push_splice(0, 101, used) == problem);
    EXPECT(run_example(aligner, 0, 84) == "sg");
    aligner.finish();
    Stretch stretch = aligner.next_stretch().value();
    EXPECT(stretch.run_start == 2 * meter);
    EXPECT(stretch.start == start + 2 * meter && stretch.end == start + 3 * meter);
  }
}

void test_length_for_a_repeated_roll_gives_a_warning() {
  Aligner aligner(example_line(), {0, 0, 101, 0});
  std::string grades = run_example(aligner, 0, 3);
  EXPECT(aligner.push_splice(3 * second, 101, 120 * meter) == Problem::repeated_roll);
  EXPECT(grades + run_example(aligner, 3, 87) == "ggssg");
  aligner.finish();
  EXPECT(aligner.next_stretch().value().start == 5 * meter);
}

void test_unknown_gauge_changes_nothing() {
  constexpr auto unknown = static_cast<Gauge>(3);
  Aligner aligner(example_line(), {0, 0, 101, 0});
  std::string grades = run_example(aligner, 0, 100);
  EXPECT(aligner.push_reading(100 * second, unknown, 0, 40'000) == Problem::unknown_gauge);
  EXPECT(aligner.push_reading(100 * second, unknown, 5, 40'000) == Problem::unknown_gauge);
  grades += run_example(aligner, 100, 300);

  aligner.finish();
  EXPECT(aligner.push_reading(300 * second, unknown, 0, 40'000) == Problem::unknown_gauge);
  while (auto stretch = aligner.next_stretch()) grades += name(stretch->segments[0].grade)[0];
  EXPECT(grades == std::string(220, 'g') + std::string(80, 'm'));
}

// The caller's recipe is gone long before its foil is graded.
void test_change_of_recipe() {
  EXPECT(Aligner(example_line(), {}).push_change(0, {7, {heavy}}) == Problem::no_coater);

  Aligner aligner(with_coater(example_line()), {0, 0, 101, 0});
  std::string grades = run_example(aligner, 0, 20);
  EXPECT(aligner.push_change(20 * second, {7, {}}) == Problem::bad_recipe);
  EXPECT(aligner.push_change(24 * second, {7, {heavy}}) == Problem::early_change);
  EXPECT(!aligner.push_change(9 * second, {7, {heavy}}));
  EXPECT(!aligner.push_change(14 * second, {8, {std::nullopt}}));
  EXPECT(!aligner.push_change(20 * second, {9, {light}}));
  grades += run_example(aligner, 20, 100);
  EXPECT(grades == "ggcccoouuuuuucccgg");

  EXPECT(aligner.push_change(21 * second, {10, {light}}) == Problem::late_change);
  EXPECT(run_example(aligner, 100, 177) == std::string(76, 'c') + "g");
  aligner.finish();
  EXPECT(aligner.next_stretch().value().recipe == 10);
}

// Every argument of every push takes odd values, and now and then the line makes a sound move.
void test_no_push_throws() {
  std::mt19937_64 random(1);
  for (int run = 0; run < 2000; run++) {
    int64_t now = run % 2 == 0 ? 0 : INT64_MAX - 300 * second, count = 0;
    Setup setup = run % 3 == 0 ? example_line() : with_coater(example_line());
    if (run % 5 == 0) setup.run_in = INT64_MAX;
    Aligner aligner(setup, {now, 0, 101, 0});
    auto odd = [&] {
      const int64_t values[] = {INT64_MIN, -256, -1, 0, 1, 2, 3, 255, 256, 1LL << 32, INT64_MAX,
                                now - static_cast<int64_t>(random() % (700 * second)),
                                static_cast<int64_t>(random())};
      return values[random() % std::size(values)];
    };

    for (int step = 0; step < 200; step++) {
      (void)aligner.push_count(now += second, count += 1000);
      if (random() % 100 == 0) (void)aligner.push_count(odd(), odd());
      if (random() % 10 == 0) (void)aligner.push_splice(odd(), odd());
      if (random() % 10 == 0) (void)aligner.push_splice(odd(), odd(), odd());
      if (random() % 5 == 0) {
        LaneLimits limits = random() % 2 ? light : LaneLimits{{odd(), odd()}, {odd(), odd()}};
        Recipe recipe{random(), {}};
        recipe.lanes.resize(random() % 3, limits);
        (void)aligner.push_change(odd(), recipe);
      }
      int64_t gauge = odd();
      auto problem = aligner.push_reading(odd(), static_cast<Gauge>(gauge), odd(), odd());
      EXPECT((problem == Problem::unknown_gauge) == (gauge < 0 || gauge > 2));
      if (step == 190) aligner.finish();
      (void)aligner.next_stretch();
    }
  }
}

// Each of a run's allocations fails in turn, and the caller just makes that call again.
void test_lack_of_memory_loses_no_stretch() {
  auto retry = [](auto call) {
    try {
      return call();
    } catch (const std::bad_alloc &) {
      return call();
    }
  };

  bool has_failed = true;
  for (int64_t failing = 0; has_failed; failing++) {
    Aligner aligner(with_coater(line(2)), {});
    const Recipe recipe{7, {light, heavy}};
    int64_t covered = 0;
    allocations_left = failing;
    for (int64_t i = 1; i <= 130; i++) {
      EXPECT(!retry([&] { return aligner.push_count(i * second, i * 100'000); }));
      if (i == 20) EXPECT(!retry([&] { return aligner.push_change(i * second, recipe); }));
      if (i == 130) retry([&] { aligner.finish(); });
      while (auto stretch = retry([&] { return aligner.next_stretch(); })) {
        EXPECT(stretch->start == covered && stretch->segments.size() == 2);
        EXPECT(stretch->recipe == (covered < 13 * meter ? 0 : 7));
        covered = stretch->end;
      }
    }

    has_failed = std::exchange(allocations_left, -1) < 0;
    EXPECT(covered == 130 * meter);
  }
}

// The threads run freely, so the delay is long enough to cover any order of theirs.
void test_each_instrument_on_its_own_thread() {
  Setup setup = line(4);
  setup.max_delay = 300 * second;
  Aligner aligner(setup, {});
  std::vector<std::thread> threads;
  for (Gauge gauge : gauges) {
    threads.emplace_back([&, gauge] {
      for (int64_t time = 0; time < 300 * second; time += 10 * millisecond) {
        for (int lane = 0; lane < 4; lane++) {
          EXPECT(!aligner.push_reading(time, gauge, lane, weight_at(setup, gauge, lane, time)));
        }
      }
    });
  }
  for (int64_t time = 10 * millisecond; time <= 300 * second; time += 10 * millisecond) {
    EXPECT(!aligner.push_count(time, time / 10));
    EXPECT(!aligner.next_stretch());
  }
  for (auto &thread : threads) thread.join();

  aligner.finish();
  for (int i = 0; i < 180; i++) EXPECT(has_exact_coats(aligner.next_stretch().value()));
  EXPECT(aligner.next_stretch().value().segments[0].grade == Grade::missing_gauge);
}

// Three threads collect while a fourth pushes and finishes. Each stretch goes to just one of them.
void test_several_threads_collect() {
  constexpr int64_t meters = 5000;
  Setup setup = line(4);
  Aligner aligner(setup, {});
  std::atomic<bool> is_finished = false;
  std::vector<Stretch> collected[3];
  std::vector<std::thread> threads;
  for (auto &own : collected) {
    threads.emplace_back([&, own = &own] {
      for (bool is_last_pass = false; !is_last_pass; std::this_thread::yield()) {
        is_last_pass = is_finished;
        while (auto stretch = aligner.next_stretch()) own->push_back(*stretch);
      }
    });
  }
  for (int64_t time = 0; time < meters * second; time += 100 * millisecond) {
    for (Gauge gauge : gauges) {
      for (int lane = 0; lane < 4; lane++) {
        EXPECT(!aligner.push_reading(time, gauge, lane, weight_at(setup, gauge, lane, time)));
      }
    }
    EXPECT(!aligner.push_count(time + 100 * millisecond, time / 10 + 10'000));
  }
  aligner.finish();
  is_finished = true;
  for (auto &thread : threads) thread.join();

  std::vector<int> times_given(meters);
  for (const auto &own : collected) {
    for (const Stretch &stretch : own) {
      EXPECT(stretch.start % meter == 0 && stretch.end == stretch.start + meter);
      EXPECT(has_exact_coats(stretch) == (stretch.end + setup.dry_at <= meters * meter));
      times_given.at(stretch.start / meter)++;
    }
  }
  EXPECT(std::count(times_given.begin(), times_given.end(), 1) == meters);
}

// Three threads push changes while a fourth pushes counts, so each may be early, in time or late.
void test_several_threads_change_the_recipe() {
  Aligner aligner(with_coater(example_line()), {0, 0, 101, 0});
  std::vector<std::thread> threads;
  for (uint64_t first = 1; first <= 3; first++) {
    threads.emplace_back([&, first] {
      for (uint64_t number = first; number < 300; number += 3) {
        std::optional<Problem> problem;
        while ((problem = aligner.push_change((number + 7) * second, {number, {light}}))) {
          EXPECT(problem == Problem::early_change);
          std::this_thread::yield();
        }
      }
    });
  }
  for (int64_t i = 1; i <= 3070; i++) EXPECT(!aligner.push_count(i * second / 10, i * 100));
  for (auto &thread : threads) thread.join();

  aligner.finish();
  for (uint64_t i = 0; i < 300; i++) EXPECT(aligner.next_stretch().value().recipe == i);
}

// The most lanes, the longest line, the longest segments and the heaviest weights that are allowed.
void test_largest_setup() {
  constexpr int64_t kilometer = 1000 * meter, heaviest = 1'000'000'000;
  Setup setup = line(10'000);
  setup.dry_at = setup.segment_length = setup.max_reading_gap = kilometer;
  setup.encoder.max_count_gap = setup.max_delay = 3600 * second;
  Aligner aligner(with_coater(setup), {});
  Recipe recipe{7, {10'000, LaneLimits{{0, heaviest}, {0, heaviest}}}};
  recipe.lanes.back().reset();
  EXPECT(!aligner.push_change(1007 * second, recipe));
  for (int64_t time = 0; time < 2000 * second; time += 20 * second) {
    for (int lane = 0; lane < 10'000; lane++) {
      for (Gauge gauge : gauges) {
        EXPECT(!aligner.push_reading(time, gauge, lane, gauge == Gauge::bare ? heaviest : lane));
      }
    }
    EXPECT(!aligner.push_count(time + 20 * second, time / 10 + 2'000'000));
  }

  aligner.finish();
  Stretch stretch = aligner.next_stretch().value();
  EXPECT(stretch.end == kilometer && stretch.segments.size() == 10'000);
  EXPECT(stretch.segments.back().dry_coat == 9999 - heaviest);
  EXPECT(stretch.segments.back().grade == Grade::out_of_limits);
  stretch = aligner.next_stretch().value();
  EXPECT(stretch.recipe == 7 && stretch.segments.back().grade == Grade::unused);
}

long peak_kilobytes() {
  rusage usage;
  getrusage(RUSAGE_SELF, &usage);
  return usage.ru_maxrss;
}

long kilobytes_when_warm = -1;

// A test of memory calls this once it should need no more.
void note_warmed_up() { kilobytes_when_warm = peak_kilobytes(); }

// Checks that the peak in memory grows by less than 2 MB after `test` has warmed up. Each test has
// its own process, so that its peak can't hide the next one's.
void expect_steady_memory(const char *what, void (*test)()) {
  pid_t child = fork();
  if (child == 0) {
    test();
    EXPECT(kilobytes_when_warm >= 0);
    long growth = peak_kilobytes() - kilobytes_when_warm;
    if (growth < 2048) std::exit(0);
    std::cerr << "Memory grew by " << growth << " KB in " << what << ".\n";
    std::exit(1);
  }

  int status;
  EXPECT(child > 0 && waitpid(child, &status, 0) == child && status == 0);
}

void test_destroyed_aligners_give_back_their_memory() {
  for (int run = 1; run <= 2000; run++) {
    if (run == 101) note_warmed_up();
    Aligner aligner(example_line(), {0, 0, 101, 0});
    EXPECT(run_example(aligner, 0, 83) == "g");
  }
}

// The roller trembles for eight hours, at 100 counts a second, and the gauges go on reading.
void test_long_stop() {
  Aligner aligner(example_line(), {0, 0, 101, 0});
  run_example(aligner, 0, 100);
  for (int64_t tick = 1; tick <= 8 * 360'000; tick++) {
    if (tick == 360'000) note_warmed_up();
    int64_t time = 100 * second + tick * 10 * millisecond;
    EXPECT(!aligner.push_count(time, 99'999 + tick % 3));
    for (Gauge gauge : gauges) EXPECT(!aligner.push_reading(time, gauge, 0, 40'000));
    while (auto stretch = aligner.next_stretch()) EXPECT(stretch->end <= 20 * meter);
  }
}

// The splicer's signal stays on through a stop of eight hours, in which the count takes `spots`
// values in turn. Each of those is a joint, and ends a stretch.
template <int spots>
void test_splice_repeated_through_a_stop() {
  constexpr int64_t hour = 36'000, stops_at = 1000, restarts_at = stops_at + 8 * hour;
  Aligner aligner(example_line(), {0, 0, 101, 0});
  std::string old_roll = run_example(aligner, 0, 100), new_roll;
  for (int64_t tick = stops_at + 1; tick <= restarts_at + 2000; tick++) {
    if (tick == stops_at + hour) note_warmed_up();
    int64_t time = tick * second / 10;
    bool is_stopped = tick <= restarts_at;
    int64_t beyond = is_stopped ? tick % spots : (tick - restarts_at) * 100;
    EXPECT(!aligner.push_count(time, 100'000 + beyond));
    if (is_stopped) EXPECT(!aligner.push_splice(time, 102));
    EXPECT(!aligner.push_reading(time, Gauge::bare, 0, 40'000));
    EXPECT(!aligner.push_reading(time, Gauge::wet, 0, 340'000));
    EXPECT(!aligner.push_reading(time, Gauge::dry, 0, 220'000));
    while (auto stretch = aligner.next_stretch()) {
      (stretch->roll == 101 ? old_roll : new_roll) += name(stretch->segments[0].grade)[0];
    }
  }

  EXPECT(old_roll == std::string(99, 'g') + "s");
  EXPECT(new_roll == std::string(spots, 's') + std::string(spots == 1 ? 117 : 116, 'g'));
}

// Two rolls take turns, with a joint in every other meter.
void test_many_splices() {
  Aligner aligner(example_line(), {0, 0, 101, 0});
  for (int64_t i = 1; i <= 400'000; i++) {
    if (i == 3600) note_warmed_up();
    EXPECT(!aligner.push_count(i * second, i * 1000));
    if (i % 2 == 0) EXPECT(!aligner.push_splice(i * second, 101 + i / 2 % 2));
    while (auto stretch = aligner.next_stretch()) {
      EXPECT(static_cast<int64_t>(stretch->roll) == 101 + stretch->run_start / meter / 2 % 2);
    }
  }
}

// There's a change in every meter, then at every count of a trembling stop, and then over and over
// while the counts are down. In the stop, each comes with a late one and one that's too late.
void test_many_changes() {
  constexpr int64_t many = 400'000;
  Aligner aligner(with_coater(example_line()), {0, 0, 101, 0});
  for (int64_t i = 1; i <= many; i++) {
    if (i == 3600) note_warmed_up();
    EXPECT(!aligner.push_count(i * second, i * 1000));
    EXPECT(!aligner.push_change(i * second, {static_cast<uint64_t>(i), {light}}));
    while (auto stretch = aligner.next_stretch()) {
      EXPECT(static_cast<int64_t>(stretch->recipe) == stretch->run_start / meter + 7);
    }
  }

  for (int64_t i = many + 1; i <= 2 * many; i++) {
    EXPECT(!aligner.push_count(i * second, many * 1000 - 1 + i % 3));
    EXPECT(!aligner.push_change(i * second, {1, {light}}));
    EXPECT(!aligner.push_change((i - 30) * second, {2, {light}}));
    EXPECT(aligner.push_change((i - 700) * second, {3, {light}}) == Problem::late_change);
    while (aligner.next_stretch()) continue;
  }

  for (int64_t i = 0; i < many; i++) EXPECT(!aligner.push_change(2 * many * second, {4, {light}}));
}

// Eight lanes at 100 readings a second each, at 120 meters a minute, with a new roll every five
// kilometers. Every other splice is pushed half a minute late. The line stands trembling for the
// last ten minutes of every hour.
void test_long_run() {
  constexpr int64_t tick = 10 * millisecond, hour = 3600 * second, roll_length = 5000 * meter;
  Setup setup = line(8);
  Aligner aligner(setup, {});
  int64_t travel = 0, covered = 0, spliced_at = 0, push_at = -1;

  for (int64_t time = 0; time < 8 * hour; time += tick) {
    if (time == hour) note_warmed_up();
    for (Gauge gauge : gauges) {
      for (int lane = 0; lane < 8; lane++) {
        EXPECT(!aligner.push_reading(time, gauge, lane, weight_at(setup, gauge, lane, travel)));
      }
    }

    bool is_running = time % hour < 3000 * second;
    if (is_running) travel += 20 * millimeter;
    if (is_running && travel % roll_length == 0) {
      spliced_at = time + tick;
      push_at = time + travel / roll_length % 2 * 30 * second;
    }
    if (time == push_at) EXPECT(!aligner.push_splice(spliced_at, travel / roll_length));
    int64_t tremble = !is_running && time / tick % 2 == 0;
    EXPECT(!aligner.push_count(time + tick, static_cast<uint32_t>(travel / 10 - tremble)));

    while (auto stretch = aligner.next_stretch()) {
      EXPECT(stretch->run_start == covered && has_exact_coats(*stretch));
      EXPECT(static_cast<int64_t>(stretch->roll) * roll_length + stretch->start == covered);
      bool is_at_splice = (stretch->start == 0 && covered > 0) || stretch->end == roll_length;
      EXPECT(stretch->segments[7].grade == (is_at_splice ? Grade::splice : Grade::good));
      covered += stretch->end - stretch->start;
    }
  }

  EXPECT(covered == travel - setup.dry_at);
}

int main() {
  // These go first, while this process has no freed memory that they could use unseen.
  expect_steady_memory("many runs", test_destroyed_aligners_give_back_their_memory);
  expect_steady_memory("a long stop", test_long_stop);
  expect_steady_memory("a stop with splices", test_splice_repeated_through_a_stop<1>);
  expect_steady_memory("a trembling stop with splices", test_splice_repeated_through_a_stop<3>);
  expect_steady_memory("many splices", test_many_splices);
  expect_steady_memory("many changes", test_many_changes);
  expect_steady_memory("a long run", test_long_run);

  test_bad_setup_throws();
  test_coater_lies_between_the_first_two_gauges();
  test_bad_first_recipe_throws();
  test_run_begins_on_its_own_recipe();
  test_bad_pushes_leave_the_run_going();
  test_names_match_the_library();
  test_late_splice_still_counts();
  test_splice_gives_a_used_length();
  test_length_for_a_repeated_roll_gives_a_warning();
  test_unknown_gauge_changes_nothing();
  test_change_of_recipe();
  test_no_push_throws();
  test_lack_of_memory_loses_no_stretch();
  test_each_instrument_on_its_own_thread();
  test_several_threads_collect();
  test_several_threads_change_the_recipe();
  test_largest_setup();
  std::cout << "The C++ tests passed.\n";
}
