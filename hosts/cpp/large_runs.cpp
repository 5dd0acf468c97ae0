// Checks long runs against queueing theory and each other, and runs a large carrier's month.
#include <algorithm>
#include <array>
#include <chrono>
#include <cmath>
#include <random>

#include "callcenter.hpp"
#include "expect.hpp"

using namespace callcenter;

constexpr int64_t hour = 3600, day = 24 * hour;

// The share of callers who hang up in the Erlang A model, from its birth-death chain.
static double erlang_a_abandonment(double rate, int agents, double talk, double patience) {
  double weight = 1, total = 1, queued = 0;
  for (int present = 1; present < 1000; present++) {
    const int waiting = std::max(0, present - agents);
    weight *= rate / ((present - waiting) / talk + waiting / patience);
    total += weight;
    queued += weight * waiting;
  }
  return queued / total / patience / rate;
}

static void one_skill_matches_erlang_a(int agents) {
  constexpr int64_t horizon = 200 * day, call_count = horizon / 30;
  Scenario scenario = {
      .horizon = horizon,
      .skills = {Skill{}},
      .profiles = {{.route = {{0, exponential(300)}}, .patience = exponential(180)}},
  };
  scenario.agents.assign(agents, {.abilities = {{0, 1}}, .shifts = {{0, horizon}}});
  std::mt19937_64 random(1);
  for (int64_t count = 0; count < call_count; count++) {
    scenario.problems.push_back({.first_call_at = int64_t(random() % horizon), .profile = 0});
  }

  const CallFigures calls = Run(scenario).by_call({0, horizon}, 20);
  const double share = double(calls.abandoned) / calls.offered;
  const double mean_wait = double(calls.total_wait) / calls.offered;
  const double expected = erlang_a_abandonment(1.0 / 30, agents, 300, 180);
  std::printf("%d agents: %.4f hang up, and Erlang A says %.4f\n", agents, share, expected);
  EXPECT(std::abs(share / expected - 1) < 0.04);
  EXPECT(std::abs(mean_wait / (expected * 180) - 1) < 0.04);
}

// Nobody answers, so each customer hangs up six times, and those seconds tell them from any other.
static void thirty_runs_share_no_customer(uint64_t first_seed, uint64_t spacing) {
  Scenario scenario = {
      .horizon = 10'000,
      .skills = {Skill{}},
      .profiles = {{.route = {{0, fixed(100)}},
                    .patience = uniform(100, 999),
                    .after_no_service = {1, fixed(10)},
                    .max_calls = 6}},
      .problems = std::vector<Problem>(10'000, {.first_call_at = 0, .profile = 0}),
  };

  std::vector<std::array<int64_t, 6>> hang_ups(300'000);
  for (int index = 0; index < 30; index++) {
    scenario.seed = first_seed + index * spacing;
    const Run run(scenario);
    EXPECT(run.calls().size() == 60'000);
    for (const Call &call : run.calls()) {
      hang_ups[index * 10'000 + call.problem][call.attempt - 1] = call.ended_at.value;
    }
  }
  std::ranges::sort(hang_ups);
  EXPECT(std::ranges::adjacent_find(hang_ups) == hang_ups.end());
}

// 3,000 agents and 20 skills get a million problems in 30 days, a tenth of them in one outage.
static Scenario large_carrier() {
  constexpr int64_t skills = 20, days = 30;
  Scenario scenario = {.horizon = days * day};
  for (int64_t skill = 0; skill < skills; skill++) {
    scenario.skills.push_back({{{0, 3}, {30, 2}, {90, 1}}, CallbackRule{60, 20}});
    scenario.profiles.push_back({
        .route = {{skill, exponential(200)}, {(skill + 1) % skills, exponential(400)}},
        .patience = exponential(240),
        .patience_loss = 0.2,
        .accept_callback_chance = 0.5,
        .miss_callback_chance = 0.1,
        .fix_chance = 0.8,
        .after_no_service = {0.8, uniform(600, day)},
        .after_no_fix = {0.8, uniform(hour, 2 * day)},
        .max_calls = 6,
    });
  }

  for (int64_t index = 0; index < 3000; index++) {
    Agent &agent = scenario.agents.emplace_back();
    for (int64_t level = 1; level <= 3; level++) {
      agent.abilities.push_back({(index + 7 * level) % skills, level});
    }
    for (int64_t start = index % 3 * 8 * hour; start < scenario.horizon; start += day) {
      agent.shifts.push_back({start, start + 8 * hour});
    }
  }

  std::mt19937_64 random(1);
  for (int64_t index = 0; index < 1'000'000; index++) {
    const int64_t at = index < 100'000 ? day + random() % (2 * hour) : random() % scenario.horizon;
    scenario.problems.push_back({at, index % skills});
  }
  return scenario;
}

static void a_large_carriers_month_loses_nothing() {
  const Scenario scenario = large_carrier();
  const auto started = std::chrono::steady_clock::now();
  const Run run(scenario);
  const std::chrono::duration<double> elapsed = std::chrono::steady_clock::now() - started;
  std::printf("%zu calls took %.1f s\n", run.calls().size(), elapsed.count());

  int64_t problems = 0, calls = 0;
  for (int64_t from = 0; from < scenario.horizon; from += 900) {
    problems += run.by_problem({from, from + 900}).opened;
    calls += run.by_call({from, from + 900}, 20).offered;
  }
  EXPECT(problems == std::ssize(scenario.problems) && calls == std::ssize(run.calls()));
}

int main() {
  for (int agents : {6, 10, 12}) one_skill_matches_erlang_a(agents);
  for (uint64_t first_seed : {0, 1, 2027}) {
    thirty_runs_share_no_customer(first_seed, 0x9E3779B97F4A7C15);
  }
  thirty_runs_share_no_customer(0, 1);
  a_large_carriers_month_loses_nothing();
}
