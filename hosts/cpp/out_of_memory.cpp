// Makes each of the library's allocations fail in turn. It's a program of its own, because the
// allocator has to be set before the library's first call.
#include <cstdio>
#include <cstdlib>

#include "callcenter.hpp"
#include "expect.hpp"

using namespace callcenter;

// Allocations fail once `allowed` have been made. None fails while it's negative.
static int64_t allowed = -1;
static int64_t live_blocks = 0;

static bool may_allocate() {
  if (allowed == 0) return false;
  if (allowed > 0) allowed--;
  return true;
}

static void *counted(void *block) {
  if (block) live_blocks++;
  return block;
}

static const callcenter_Allocator rationed = {
    .allocate = [](size_t size) { return may_allocate() ? counted(std::malloc(size)) : nullptr; },
    .allocate_zeros =
        [](size_t size) { return may_allocate() ? counted(std::calloc(1, size)) : nullptr; },
    .resize = [](void *block,
                 size_t size) { return may_allocate() ? std::realloc(block, size) : nullptr; },
    .release =
        [](void *block) {
          if (block) live_blocks--;
          std::free(block);
        },
};

// Allows `work` no allocations, then one, and so on until it finishes. Each try before that has to
// throw std::bad_alloc, and none may leak. Returns how many threw.
template <class Work>
static int64_t fail_each_allocation(Work work) {
  const int64_t blocks_before = live_blocks;
  for (int64_t failures = 0;; failures++) {
    bool has_finished = false;
    allowed = failures;
    try {
      work();
      has_finished = true;
    } catch (const std::bad_alloc &) {
      EXPECT(allowed == 0);
    }
    allowed = -1;
    EXPECT(live_blocks == blocks_before);
    if (has_finished) return failures;
  }
}

constexpr Period whole_run = {0, 100'000};

// It's big enough that the lists grow many times, so memory also runs out in the middle of the run.
static Scenario busy_day() {
  Scenario scenario = {
      .horizon = whole_run.until,
      .skills = {{.callback = CallbackRule{30, 10}}, {}},
      .profiles = {{.route = {{0, exponential(100)}, {1, exponential(100)}},
                    .patience = exponential(60),
                    .accept_callback_chance = 0.5,
                    .after_no_service = {0.8, exponential(600)},
                    .max_calls = 3}},
  };
  scenario.agents.assign(20, {.abilities = {{0, 1}, {1, 1}}, .shifts = {{0, whole_run.until}}});
  for (int64_t at = 0; at < 5000; at++) scenario.problems.push_back({5 * at, 0});
  return scenario;
}

static void a_run_that_runs_out_of_memory_throws_and_spares_the_others() {
  const Scenario scenario = busy_day();
  const Run earlier(scenario);
  const int64_t total_wait = earlier.by_call(whole_run, 20).total_wait;

  const int64_t failures = fail_each_allocation([&] {
    const Run run(scenario);
    EXPECT(run.calls().size() == earlier.calls().size());
    EXPECT(run.by_call(whole_run, 20).total_wait == total_wait);
  });
  std::printf("A run survived running out of memory at %lld points.\n", (long long)failures);
  EXPECT(failures >= 10);
  EXPECT(earlier.by_call(whole_run, 20).total_wait == total_wait);
}

static void a_question_that_runs_out_of_memory_can_be_asked_again() {
  const Run run(busy_day());
  const int64_t total_wait = run.by_call(whole_run, 20).total_wait;
  const int64_t joined = run.by_line(1, whole_run, 20).joined;

  const int64_t failures = fail_each_allocation([&] {
    EXPECT(run.by_call(whole_run, 20).total_wait == total_wait);
    EXPECT(run.by_problem(whole_run).opened == 5000);
    EXPECT(run.by_line(1, whole_run, 20).joined == joined);
  });
  EXPECT(failures >= 1);
}

static void refusing_a_scenario_may_run_out_of_memory_too() {
  Scenario scenario = busy_day();
  scenario.problems[7].profile = 1;

  const int64_t failures = fail_each_allocation([&] {
    EXPECT(verdict_on(scenario) == "problem 7: it names a profile that doesn't exist");
  });
  EXPECT(failures >= 1);
}

int main() {
  callcenter_use_allocator(&rationed);
  a_run_that_runs_out_of_memory_throws_and_spares_the_others();
  a_question_that_runs_out_of_memory_can_be_asked_again();
  refusing_a_scenario_may_run_out_of_memory_too();
  EXPECT(live_blocks == 0);
}
