// Checks that a call doesn't take much longer to simulate just because the center is bigger, and
// that setting up a center takes time in proportion to its size.
#include <algorithm>
#include <ctime>
#include <random>

#include "callcenter.hpp"
#include "expect.hpp"

using namespace callcenter;

struct Sizes {
  int64_t skills = 4, agents = 1000, levels = 2, shifts = 1, problems = 20'000;
  // The seconds between an agent's shifts. With none, they'd be joined into one stretch.
  int64_t gap = 1;
};

// Demand is a little more than the agents can meet, so most lines have somebody waiting.
static Scenario crowded_center(Sizes sizes) {
  Scenario scenario = {.horizon = 250 * sizes.problems / sizes.agents};
  const Skill rules = {{{0, sizes.levels / 2}, {30, 0}}, CallbackRule{60, 20}};
  scenario.skills.assign(sizes.skills, rules);
  for (int64_t skill = 0; skill < sizes.skills; skill++) {
    scenario.profiles.push_back({.route = {{skill, exponential(300)}},
                                 .patience = exponential(240),
                                 .accept_callback_chance = 0.5});
  }

  std::mt19937_64 random(1);
  for (int64_t index = 0; index < sizes.agents; index++) {
    Agent &agent = scenario.agents.emplace_back();
    for (int64_t skill : {index, index + 1}) {
      agent.abilities.push_back({skill % sizes.skills, int64_t(random() % sizes.levels)});
    }
    for (int64_t shift = 0; shift < sizes.shifts; shift++) {
      agent.shifts.push_back({scenario.horizon * shift / sizes.shifts + (shift > 0 ? sizes.gap : 0),
                              scenario.horizon * (shift + 1) / sizes.shifts});
    }
  }

  for (int64_t index = 0; index < sizes.problems; index++) {
    scenario.problems.push_back({int64_t(random() % scenario.horizon), index % sizes.skills});
  }
  return scenario;
}

// Opens every line from 08:00 to 20:00 for a year, and puts each day's calls around closing time.
static Scenario with_daily_hours(Scenario scenario) {
  constexpr int64_t hour = 3600, day = 24 * hour, days = 365;
  scenario.horizon = days * day;
  std::vector<Shift> hours;
  for (int64_t midnight = 0; midnight < scenario.horizon; midnight += day) {
    hours.push_back({midnight + 8 * hour, midnight + 20 * hour});
  }
  for (Skill &skill : scenario.skills) skill.hours = hours;
  for (Agent &agent : scenario.agents) agent.shifts = {{0, scenario.horizon}};

  std::mt19937_64 random(2);
  for (Problem &problem : scenario.problems) {
    problem.first_call_at += int64_t(random() % days) * day + 19 * hour;
  }
  return scenario;
}

// 100,000 patient customers call one line at once. Those who aren't fixed call again, with priority.
static Scenario backlog_with_priority(double fix_chance, double accept_callback_chance) {
  constexpr int64_t horizon = 100'000;
  return {
      .horizon = horizon,
      .skills = {{.callback = CallbackRule{60, 20}, .priority_from_attempt = 2}},
      .agents = std::vector<Agent>(1000, {.abilities = {{0, 1}}, .shifts = {{0, horizon}}}),
      .profiles = {{.route = {{0, exponential(300)}},
                    .patience = fixed(horizon),
                    .accept_callback_chance = accept_callback_chance,
                    .fix_chance = fix_chance,
                    .after_no_fix = {1, exponential(60)},
                    .max_calls = 2}},
      .problems = std::vector<Problem>(100'000, {.first_call_at = 0, .profile = 0}),
  };
}

// Each agent has a line of their own, and each of the first 1,000 gets one call.
static Scenario personal_lines(int64_t agents) {
  Scenario scenario = {.horizon = 86'400, .skills = std::vector<Skill>(agents)};
  for (int64_t skill = 0; skill < agents; skill++) {
    scenario.agents.push_back({.abilities = {{skill, 1}}, .shifts = {{0, scenario.horizon}}});
  }
  for (int64_t index = 0; index < 1000; index++) {
    scenario.profiles.push_back({.route = {{index, fixed(100)}}, .patience = fixed(600)});
    scenario.problems.push_back({.first_call_at = 60 * index, .profile = index});
  }
  return scenario;
}

static void forty_thousand_personal_lines_take_well_under_a_second() {
  const Scenario scenario = personal_lines(40'000);
  const std::clock_t started = std::clock();
  const Run run(scenario);
  const double seconds = double(std::clock() - started) / CLOCKS_PER_SEC;
  std::printf("40,000 personal lines took %.2f s.\n", seconds);

  EXPECT(run.talks().size() == 1000);
  for (const Talk &talk : run.talks()) EXPECT(talk.agent == talk.call && talk.start == 60 * talk.call);
  EXPECT(seconds < 0.5);
}

// It's processor time, and the best of five, so that a busy machine matters little.
static double time_per_call(const Scenario &scenario) {
  std::vector<double> times;
  for (int trial = 0; trial < 5; trial++) {
    const std::clock_t started = std::clock();
    const Run run(scenario);
    times.push_back(double(std::clock() - started) / run.calls().size());
  }
  return std::ranges::min(times);
}

// The limit leaves room for deeper heaps and more cache misses, but not for a scan at each event.
static bool keeps_pace(const char *what, const Scenario &larger) {
  const double slowdown = time_per_call(larger) / time_per_call(crowded_center({}));
  std::printf("With %s, a call takes %.1f times as long.\n", what, slowdown);
  return slowdown < 6;
}

// `reshape` adds to a center of personal lines, so that more of its lists grow together. If the time
// followed the product of any two, each agent's share of it would be up to 20 times as long.
static bool grows_in_proportion(const char *what, void reshape(Scenario &, int64_t agent)) {
  const auto time_per_agent = [&](int64_t agents) {
    Scenario scenario = personal_lines(agents);
    for (int64_t agent = 0; agent < agents; agent++) reshape(scenario, agent);
    return time_per_call(scenario) / agents;
  };

  const double slowdown = time_per_agent(20'000) / time_per_agent(1000);
  std::printf("With %s, 20 times the center takes %.1f times as long.\n", what, 20 * slowdown);
  return slowdown < 5;
}

int main() {
  forty_thousand_personal_lines_take_well_under_a_second();

  Scenario unused_skills = crowded_center({});
  unused_skills.skills.resize(3000);

  Scenario outage = crowded_center({});
  for (Problem &problem : outage.problems) problem.first_call_at = 0;

  const bool verdicts[] = {
      keeps_pace("a level for each agent", crowded_center({.levels = 1'000'000})),
      keeps_pace("1,000 skills", crowded_center({.skills = 1000})),
      keeps_pace("3,000 unused skills", unused_skills),
      keeps_pace("10,000 agents", crowded_center({.agents = 10'000})),
      keeps_pace("a level for each of 20,000 agents",
                 crowded_center({.agents = 20'000, .levels = 1'000'000})),
      keeps_pace("20 separate shifts each", crowded_center({.shifts = 20})),
      keeps_pace("20 shifts each, end to end", crowded_center({.shifts = 20, .gap = 0})),
      keeps_pace("ten times the problems", crowded_center({.problems = 200'000})),
      keeps_pace("every call in one second", outage),
      keeps_pace("a year of daily hours", with_daily_hours(crowded_center({}))),
      keeps_pace("a year of daily hours for 1,000 skills",
                 with_daily_hours(crowded_center({.skills = 1000}))),
      keeps_pace("priority over a backlog of 100,000", backlog_with_priority(0.5, 0)),
      keeps_pace("that backlog, and no repeat calls", backlog_with_priority(1, 0)),
      keeps_pace("that backlog, and a few callbacks", backlog_with_priority(0.5, 0.0001)),
      keeps_pace("that backlog, and many callbacks", backlog_with_priority(0.5, 0.5)),
      grows_in_proportion("a line for each agent", [](Scenario &, int64_t) {}),
      grows_in_proportion("a line that all share", [](Scenario &center, int64_t agent) {
        if (agent > 0) center.agents[agent].abilities.push_back({.skill = 0, .level = agent});
      }),
      grows_in_proportion("one agent in every line", [](Scenario &center, int64_t agent) {
        if (agent > 0) center.agents[0].abilities.push_back({.skill = agent, .level = 0});
      }),
      grows_in_proportion("rules and a profile for each line", [](Scenario &center, int64_t agent) {
        center.skills[agent] = {.rings = {{0, 2}, {agent, 1}},
                                .callback = CallbackRule{60, 20},
                                .hours = center.agents[agent].shifts};
        center.profiles.push_back({.route = {{agent, fixed(100)}}, .patience = fixed(600)});
      }),
  };
  for (bool has_kept_pace : verdicts) EXPECT(has_kept_pace);
}
