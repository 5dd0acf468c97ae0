// A small staffing tool. A network outage hits on Tuesday morning, and it compares four plans for
// the week against the same customers.
#include <cstdio>
#include <random>

#include "callcenter.hpp"

using namespace callcenter;

constexpr int64_t minute = 60, hour = 60 * minute, day = 24 * hour, week = 7 * day;
constexpr int64_t target_wait = 60;

enum SkillId { front_desk, network, skill_count };
enum ProfileId { routine, no_signal };

static std::vector<Shift> daily(int start_hour, int end_hour) {
  std::vector<Shift> periods;
  for (int64_t midnight = 0; midnight < week; midnight += day) {
    periods.push_back({midnight + start_hour * hour, midnight + end_hour * hour});
  }
  return periods;
}

static void add_team(Scenario &scenario, int size, const std::vector<Ability> &abilities,
                     int start_hour, int end_hour) {
  const Agent agent = {.abilities = abilities, .shifts = daily(start_hour, end_hour)};
  scenario.agents.insert(scenario.agents.end(), size, agent);
}

static void add_demand(Scenario &scenario) {
  std::mt19937_64 random(2027);
  const auto scatter = [&](int count, ProfileId profile, int64_t from, int64_t length) {
    while (count-- > 0) scenario.problems.push_back({from + int64_t(random() % length), profile});
  };

  for (int64_t midnight = 0; midnight < week; midnight += day) {
    scatter(600, routine, midnight, day);
    scatter(600, routine, midnight + 8 * hour, 8 * hour);
    scatter(150, no_signal, midnight, day);
  }
  scatter(1200, no_signal, day + 9 * hour, 3 * hour);
}

static Scenario outage_week() {
  const Profile routine_customer = {
      .route = {{front_desk, uniform(2 * minute, 7 * minute)}},
      .patience = exponential(5 * minute),
      .patience_loss = 0.2,
      .accept_callback_chance = 0.6,
      .miss_callback_chance = 0.1,
      .fix_chance = 0.9,
      .after_no_service = {.chance = 0.85, .delay = uniform(18 * hour, 28 * hour)},
      .after_no_fix = {.chance = 0.9, .delay = uniform(hour, day)},
      .max_calls = 5,
  };
  Profile no_signal_customer = routine_customer;
  no_signal_customer.route = {{front_desk, uniform(minute, 3 * minute)},
                              {network, uniform(4 * minute, 10 * minute)}};
  no_signal_customer.fix_chance = 0.8;

  // Specialists answer at once, and the cross-trained help after 45 seconds.
  const Skill skill = {.rings = {{.after = 0, .min_level = 2}, {.after = 45, .min_level = 1}}};
  Scenario scenario = {.seed = 1,
                       .horizon = week,
                       .skills = std::vector<Skill>(skill_count, skill),
                       .profiles = {routine_customer, no_signal_customer}};

  for (int start : {0, 8, 16}) {
    const bool is_daytime = start == 8;
    add_team(scenario, is_daytime ? 11 : 4, {{front_desk, 2}}, start, start + 8);
    add_team(scenario, is_daytime ? 4 : 3, {{network, 2}, {front_desk, 1}}, start, start + 8);
  }
  add_demand(scenario);
  return scenario;
}

// The lines open from 08:00 to 20:00, and the evening and night teams work from noon instead.
// Customers know the hours, so the night's repeat calls come soon after 08:00.
static Scenario closed_at_night(Scenario scenario) {
  for (Skill &skill : scenario.skills) skill.hours = daily(8, 20);
  for (Agent &agent : scenario.agents) {
    if (agent.shifts.front().start != 8 * hour) agent.shifts = daily(12, 20);
  }
  for (Profile &profile : scenario.profiles) profile.after_opening = exponential(hour);
  return scenario;
}

static double percent(int64_t part, int64_t whole) { return 100.0 * part / whole; }

static void print_row(const Run &run, const char *label, Period period, bool has_hours) {
  const CallFigures calls = run.by_call(period, target_wait);
  const ProblemFigures problems = run.by_problem(period);
  std::printf("%-4s", label);
  for (long long count : {calls.offered, calls.repeat_calls, calls.abandoned}) {
    std::printf(" %8lld", count);
  }
  if (has_hours) std::printf(" %12lld %8lld", (long long)calls.turned_away, (long long)calls.cut_off);

  // No staffing could have served a call that was turned away. One that was cut off still counts.
  std::printf(" %7.0f%% |", percent(calls.served_in_time, calls.offered - calls.turned_away));
  for (long long count : {problems.opened, problems.resolved, problems.gave_up, problems.still_open}) {
    std::printf(" %8lld", count);
  }
  std::printf(" %8.0f%%\n", percent(problems.resolved_on_first_call, problems.opened));
}

static void report(const char *title, const Scenario &scenario) {
  const Run run(scenario);
  const bool has_hours = scenario.skills[front_desk].hours.has_value();
  std::puts(title);
  std::printf("        calls  repeats  hung up%s", has_hours ? "  turned away  cut off" : "");
  std::puts("  in time | problems resolved  gave up     open  one call");
  int64_t midnight = 0;
  for (const char *label : {"Mon", "Tue", "Wed", "Thu", "Fri", "Sat", "Sun"}) {
    print_row(run, label, {midnight, midnight + day}, has_hours);
    midnight += day;
  }
  print_row(run, "Week", {0, week}, has_hours);
  std::puts("");
}

int main() {
  Scenario scenario = outage_week();
  report("As staffed", scenario);

  for (Skill &skill : scenario.skills) {
    skill.callback = CallbackRule{.offer_after = minute, .no_answer_seconds = 30};
  }
  report("With callbacks", scenario);

  Scenario reinforced = scenario;
  reinforced.agents.insert(reinforced.agents.end(), 15,
                           {.abilities = {{network, 2}, {front_desk, 1}},
                            .shifts = {{day + 10 * hour, day + 18 * hour}}});
  report("With callbacks, and 15 more agents from 10:00 on Tuesday", reinforced);

  report("With callbacks, and open from 08:00 to 20:00 (\"in time\" leaves out the calls turned away)",
         closed_at_night(scenario));
}
