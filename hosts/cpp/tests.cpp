// Tests the built library through its C++ interface.
#include <cstdio>
#include <functional>
#include <future>
#include <utility>

#include "callcenter.hpp"
#include "expect.hpp"

using namespace callcenter;

// Problem 0 is transferred. Problem 1 is called back, isn't fixed, and calls again. Problem 2 misses
// its callback. Problem 3 needs an agent who never comes, and hangs up twice.
static Scenario worked_example() {
  const Step front = {.skill = 0, .talk = fixed(100)};
  return {
      .horizon = 1000,
      .skills = {{.callback = CallbackRule{.offer_after = 30, .no_answer_seconds = 7}}, {}, {}},
      .agents = {{.abilities = {{.skill = 0, .level = 1}}, .shifts = {{.start = 0, .end = 1000}}},
                 {.abilities = {{.skill = 1, .level = 1}}, .shifts = {{.start = 110, .end = 120}}}},
      .profiles = {{.route = {front, {.skill = 1, .talk = uniform(50, 50)}}, .patience = fixed(60)},
                   {.route = {front},
                    .patience = fixed(60),
                    .accept_callback_chance = 1,
                    .fix_chance = 0,
                    .after_no_fix = {.chance = 1, .delay = fixed(300)},
                    .max_calls = 2},
                   {.route = {front},
                    .patience = fixed(60),
                    .accept_callback_chance = 1,
                    .miss_callback_chance = 1},
                   {.route = {{.skill = 2, .talk = fixed(1)}},
                    .patience = fixed(40),
                    .patience_loss = 0.25,
                    .after_no_service = {.chance = 1, .delay = fixed(10)},
                    .max_calls = 2}},
      .problems = {{0, 0}, {1, 1}, {2, 2}, {3, 3}},
  };
}

static void every_setting_and_record_crosses_the_interface() {
  const Run run(worked_example());

  const CallFigures calls = run.by_call({0, 1000}, 20);
  EXPECT(calls.offered == 6 && calls.repeat_calls == 2 && calls.served_in_time == 2);
  EXPECT(calls.abandoned == 2 && calls.missed_callbacks == 1 && calls.transferred == 1);

  const ProblemFigures problems = run.by_problem({0, 1000});
  EXPECT(problems.opened == 4 && problems.resolved == 1 && problems.gave_up == 3);
  EXPECT(run.by_line(0, {0, 1000}, 20).callbacks_accepted == 2);

  EXPECT(run.histories()[0].fate.resolved == 160);
  EXPECT(run.histories()[1].fate.gave_up == 600);
  EXPECT(run.histories()[2].fate.gave_up == 207);
  EXPECT(run.histories()[3].fate.gave_up == 83);
  EXPECT(run.calls().back().reason == callcenter_Reason_after_no_fix);
  EXPECT(run.talks().size() == 5 && run.talks()[2].agent == 1);
  EXPECT(run.waits(0)[1].offer == callcenter_Offer_accepted);
}

static void each_argument_of_a_question_counts() {
  const Run run(worked_example());
  EXPECT(run.by_call({1, 2}, 98).served_in_time == 0);
  EXPECT(run.by_call({1, 2}, 99).served_in_time == 1);
  EXPECT(run.by_line(0, {1, 2}, 98).answered_in_time == 0);
  EXPECT(run.by_line(0, {1, 2}, 99).answered_in_time == 1);
  EXPECT(run.by_problem({1, 2}).calls == 2);
  EXPECT(run.by_line(2, {0, 1000}, 20).abandoned == 2 && run.waits(2).size() == 2);

  for (int64_t skill : {-1, 3}) {
    EXPECT(throws<std::out_of_range>([&] { run.by_line(skill, {0, 1000}, 20); }));
    EXPECT(throws<std::out_of_range>([&] { run.waits(skill); }));
  }
}

static void a_dashboard_can_leave_out_a_missed_callback_as_by_line_does() {
  const Run run(worked_example());
  int64_t in_time = 0;
  for (const Wait &wait : run.waits(0)) {
    EXPECT(wait.missed_callback == (wait.call == 2));
    in_time += wait.status.kind == callcenter_WaitStatus_answered && !wait.missed_callback &&
               wait.status.answered - wait.joined_at <= 300;
  }

  const LineFigures line = run.by_line(0, {0, 1000}, 300);
  EXPECT(line.answered == 4 && line.answered_in_time == 3 && in_time == 3);
}

// Problem 1 is called back when the line reopens. Problem 2 is cut off and problem 3 is turned away,
// and both call again 200 seconds after it reopens.
static Scenario closing_desk() {
  const Step step = {.skill = 0, .talk = fixed(60)};
  return {
      .horizon = 1000,
      .skills = {{.callback = CallbackRule{.offer_after = 20, .no_answer_seconds = 7},
                  .hours = std::vector<Shift>{{500, 1000}, {0, 100}}}},
      .agents = {{.abilities = {{.skill = 0, .level = 1}}, .shifts = {{0, 1000}}}},
      .profiles = {{.route = {step}, .patience = fixed(600), .accept_callback_chance = 1},
                   {.route = {step},
                    .patience = fixed(600),
                    .after_no_service = {.chance = 1, .delay = fixed(50)},
                    .max_calls = 2,
                    .after_opening = fixed(200)}},
      .problems = {{60, 0}, {70, 0}, {75, 1}, {100, 1}},
  };
}

static void hours_and_their_figures_cross_the_interface() {
  const Run run(closing_desk());
  const CallFigures calls = run.by_call({0, 1000}, 20);
  EXPECT(calls.offered == 6 && calls.fixed == 4 && calls.turned_away == 1 && calls.cut_off == 1);

  const LineFigures line = run.by_line(0, {0, 1000}, 20);
  EXPECT(line.turned_away == 1 && line.cut_off == 1 && line.wait_while_closed == 400);
  EXPECT(run.by_problem({0, 1000}).ever_closed_out == 2 && run.histories()[2].closed_calls == 1);

  EXPECT(run.calls()[3].outcome == callcenter_Outcome_turned_away);
  EXPECT(run.calls()[4].reason == callcenter_Reason_after_closed && run.calls()[4].dialed_at == 700);
  const auto status = run.waits(0)[2].status;
  EXPECT(status.kind == callcenter_WaitStatus_cut_off && status.cut_off == 100);
}

static void a_line_is_always_open_without_hours_and_never_with_an_empty_list() {
  Scenario scenario = closing_desk();
  scenario.skills[0].hours = std::vector<Shift>();
  EXPECT(Run(scenario).by_call({0, 1000}, 20).turned_away == 4);
  scenario.skills[0].hours = std::nullopt;
  EXPECT(Run(scenario).by_call({0, 1000}, 20).fixed == 4);
}

// Problem 2 hangs up at 60, and calls again at 70 while problem 1 is still holding.
static void priority_crosses_the_interface() {
  const Step step = {.skill = 0, .talk = fixed(100)};
  Scenario scenario = {
      .horizon = 1000,
      .skills = {{.priority_from_attempt = 2}},
      .agents = {{.abilities = {{.skill = 0, .level = 1}}, .shifts = {{0, 1000}}}},
      .profiles = {{.route = {step}, .patience = fixed(600)},
                   {.route = {step},
                    .patience = fixed(40),
                    .after_no_service = {.chance = 1, .delay = fixed(10)},
                    .max_calls = 3}},
      .problems = {{0, 0}, {10, 0}, {20, 1}},
  };
  const CallFigures calls = Run(scenario).by_call({0, 1000}, 20);
  EXPECT(calls.offered == 4 && calls.abandoned == 1 && calls.total_wait == 260);

  for (const Skill &skill : {Skill{}, Skill{.priority_from_attempt = 3}}) {
    scenario.skills = {skill};
    EXPECT(Run(scenario).by_call({0, 1000}, 20).abandoned == 3);
  }
}

// A spread of no known kind fails a check as it enters the library.
static void a_failed_check_throws_and_spares_the_other_runs() {
  Scenario scenario = worked_example();
  const Run earlier(scenario);
  scenario.profiles[0].patience.kind = 99;
  EXPECT(throws<std::runtime_error>([&] { Run run(scenario); }));
  EXPECT(earlier.by_call({0, 1000}, 20).offered == 6);
}

static void a_bad_scenario_throws_and_names_the_item() {
  Scenario scenario = worked_example();
  scenario.agents[1].abilities[0].skill = 9;
  EXPECT(verdict_on(scenario) == "agent 1: it names a skill that doesn't exist");
  EXPECT(refusal_of(scenario)->details.fault == callcenter_Fault_unknown_skill);
}

static void priority_from_an_attempt_below_2_is_refused() {
  Scenario scenario = worked_example();
  for (int64_t attempt : {1, 0, -1}) {
    scenario.skills[0].priority_from_attempt = attempt;
    EXPECT(verdict_on(scenario) == "skill 0: priority_from_attempt is less than 2");
  }
}

static Profile sound_profile() {
  return {.route = {{.skill = 0, .talk = fixed(100)}}, .patience = fixed(50), .max_calls = 2};
}

// One customer with this profile, which is profile 1, calls a line that has no agent.
static Scenario one_customer(const Profile &profile) {
  return {.horizon = 1000,
          .skills = {Skill{}},
          .profiles = {sound_profile(), profile},
          .problems = {{.first_call_at = 0, .profile = 1}}};
}

// The verdict doesn't depend on whether the customer could call again.
static void expect_verdict(Profile profile, const std::string &verdict) {
  for (int64_t max_calls : {1, 2, 9}) {
    profile.max_calls = max_calls;
    EXPECT(verdict_on(one_customer(profile)) == verdict);
  }
}

static const std::string no_duration =
    "profile 1: a time or a duration is missing, negative or over max_seconds";
static const std::string no_chance = "profile 1: a comeback has a delay but no chance";

// The zeros that could be mistaken for a spread that's left out, and an ordinary one.
static const Spread lengths[] = {fixed(0), uniform(0, 0), exponential(0), fixed(10)};

static void a_profile_has_to_give_its_patience() {
  Profile profile = {.route = sound_profile().route};
  expect_verdict(profile, no_duration);

  for (Spread patience : lengths) {
    profile.patience = patience;
    EXPECT(Run(one_customer(profile)).by_call({0, 1000}, 20).abandoned == 1);
  }
}

static void every_step_has_to_give_its_talk() {
  for (int steps : {1, 2, 3}) {
    for (int step = 0; step < steps; step++) {
      Profile profile = sound_profile();
      profile.route.assign(steps, {.skill = 0, .talk = fixed(100)});
      profile.route[step] = {.skill = 0};
      expect_verdict(profile, no_duration);

      for (Spread talk : lengths) {
        profile.route[step].talk = talk;
        expect_verdict(profile, "accepted");
      }

      profile.route[step].talk = {};
      expect_verdict(profile, no_duration);
    }
  }
}

static void a_comeback_is_accepted_exactly_when_it_leaves_nothing_to_guess() {
  const auto expect_of = [](Comeback comeback, const std::string &verdict) {
    for (auto setting : {&Profile::after_no_service, &Profile::after_no_fix}) {
      Profile profile = sound_profile();
      profile.*setting = comeback;
      expect_verdict(profile, verdict);
    }
  };

  expect_of({}, "accepted");
  for (Spread delay : lengths) expect_of({.delay = delay}, no_chance);
  for (double chance : {0.0, -0.0, 1e-300, 0.5, 1.0}) {
    Comeback comeback;
    comeback.chance = chance;
    expect_of(comeback, chance == 0 ? "accepted" : no_duration);
    for (Spread delay : lengths) {
      comeback.delay = delay;
      expect_of(comeback, "accepted");
    }
  }
}

static void a_comeback_that_is_empty_or_has_a_chance_of_0_means_never() {
  for (Comeback never : {Comeback{}, {.chance = 0}, {.chance = 0, .delay = fixed(10)}}) {
    Profile profile = sound_profile();
    profile.fix_chance = 0;
    profile.after_no_service = profile.after_no_fix = never;
    Scenario scenario = one_customer(profile);
    for (int agents : {0, 1}) {
      scenario.agents.assign(agents, {.abilities = {{0, 1}}, .shifts = {{0, 1000}}});
      const ProblemFigures problems = Run(scenario).by_problem({0, 1000});
      EXPECT(problems.calls == 1 && problems.gave_up == 1);
    }
  }
}

static void a_length_of_0_that_is_written_out_lasts_one_second() {
  Profile profile = sound_profile();
  profile.route[0].talk = fixed(0);
  profile.after_no_service = {.chance = 1, .delay = fixed(0)};
  Scenario scenario = one_customer(profile);
  const Run unanswered(scenario);
  EXPECT(unanswered.calls().size() == 2 && unanswered.calls()[1].dialed_at == 51);

  scenario.agents = {{.abilities = {{0, 1}}, .shifts = {{0, 1000}}}};
  const Run answered(scenario);
  EXPECT(answered.talks().size() == 1 && answered.talks()[0].end == 1);
}

static void an_empty_patience_and_a_talk_of_an_empty_spread_are_both_0() {
  Scenario scenario = {.horizon = 1000,
                       .skills = {Skill{}},
                       .agents = {{.abilities = {{0, 1}}, .shifts = {{0, 1000}}}},
                       .profiles = {{.route = {{.skill = 0, .talk = fixed(100)}}, .patience = {}}},
                       .problems = {{0, 0}, {10, 0}}};
  const Run impatient(scenario);
  const Call second = impatient.calls()[1];
  EXPECT(second.outcome == callcenter_Outcome_abandoned && second.ended_at.value == 10);

  scenario.profiles = {{.route = {{.skill = 0, .talk = Spread{}}}, .patience = fixed(600)}};
  const Run brief(scenario);
  const auto talks = brief.talks();
  EXPECT(talks.size() == 2 && talks[0].start == 0 && talks[0].end == 1);
  EXPECT(talks[1].start == 10 && talks[1].end == 11);
}

// Says whether all of these customers are served. They queue for one agent, of the lowest level.
static bool serves_everyone(const Profile &profile) {
  const Run run({
      .horizon = 1000,
      .skills = {{.callback = CallbackRule{.offer_after = 30, .no_answer_seconds = 7}}},
      .agents = {{.abilities = {{.skill = 0, .level = INT64_MIN}}, .shifts = {{0, 1000}}}},
      .profiles = {profile},
      .problems = std::vector<Problem>(99, {.first_call_at = 0, .profile = 0}),
  });
  return run.by_problem({0, 1000}).resolved_on_first_call == 99;
}

static void leaving_a_setting_out_never_silently_loses_customers() {
  const Profile happy = {.route = {{.skill = 0, .talk = fixed(10)}},
                         .patience = fixed(1000),
                         .accept_callback_chance = 1};
  EXPECT(serves_everyone(happy));

  const auto is_safe_without = [&](auto setting) {
    Profile profile = happy;
    profile.*setting = Profile{}.*setting;
    return throws<InvalidScenario>([&] { serves_everyone(profile); }) || serves_everyone(profile);
  };
  EXPECT(is_safe_without(&Profile::route));
  EXPECT(is_safe_without(&Profile::patience));
  EXPECT(is_safe_without(&Profile::accept_callback_chance));
}

static void leaving_a_setting_out_never_adds_demand() {
  const Profile profile;
  EXPECT(profile.max_calls == 1 && profile.patience_loss == 0);
  EXPECT(profile.after_no_service.chance == 0 && profile.after_no_fix.chance == 0);
}

static void a_talk_a_delay_and_a_chance_are_read_as_plain_values() {
  Profile profile = worked_example().profiles[1];
  const Spread delay = profile.after_no_fix.delay;
  EXPECT(delay.fixed == 300 && 2 * profile.after_no_fix.chance == 2);

  profile.route[0].talk.fixed = -1;
  expect_verdict(profile, no_duration);
}

static void an_empty_scenario_has_no_calls_and_no_lines() {
  const Run run(Scenario{});
  EXPECT(run.calls().empty() && run.by_call({INT64_MIN, INT64_MAX}, 20).offered == 0);
  EXPECT(throws<std::out_of_range>([&] { run.waits(0); }));
}

static void a_run_survives_being_moved() {
  std::vector<Run> runs;
  for (int count = 0; count < 5; count++) runs.emplace_back(worked_example());
  runs.erase(runs.begin());
  for (const Run &run : runs) EXPECT(run.by_call({0, 1000}, 20).offered == 6);
}

// How many of the four lists of records can be borrowed from an expression of this type.
template <class Source>
constexpr int lists_lent_by = requires { std::declval<Source>().calls(); } +
                              requires { std::declval<Source>().talks(); } +
                              requires { std::declval<Source>().histories(); } +
                              requires { std::declval<Source>().waits(0); };

// `for (const Call &call : Run(scenario).calls())` would free the run before the loop began.
static void a_temporary_run_lends_no_records() {
  EXPECT(lists_lent_by<Run &> == 4 && lists_lent_by<const Run &> == 4);
  EXPECT(lists_lent_by<Run> == 0 && lists_lent_by<const Run> == 0);
}

static void a_run_answers_only_while_it_owns_its_records() {
  const std::function<int64_t(const Run &)> questions[] = {
      [](const Run &run) { return run.by_call({0, 1000}, 20).total_wait; },
      [](const Run &run) { return run.by_problem({0, 1000}).calls; },
      [](const Run &run) { return run.by_line(0, {0, 1000}, 20).total_wait; },
      [](const Run &run) { return run.calls().back().dialed_at; },
      [](const Run &run) { return run.talks().back().end; },
      [](const Run &run) { return run.histories().back().calls; },
      [](const Run &run) { return run.waits(0).back().joined_at; },
  };

  for (const auto &ask : questions) {
    Run first(worked_example());
    const int64_t answer = ask(first);

    Run second(std::move(first));
    EXPECT(ask(second) == answer && throws<std::logic_error>([&] { ask(first); }));

    first = std::move(second);
    EXPECT(ask(first) == answer && throws<std::logic_error>([&] { ask(second); }));
  }
}

static void a_seed_repeats_its_run_even_beside_other_threads() {
  Scenario busy = worked_example();
  busy.profiles[3].patience = exponential(100);
  busy.problems.resize(20'000, {.first_call_at = 0, .profile = 3});
  const Run shared(busy);

  const auto matches_shared = [&](uint64_t seed) {
    Scenario scenario = busy;
    scenario.seed = seed;
    const int64_t total_wait = Run(scenario).by_call({0, 1000}, 20).total_wait;
    return total_wait == shared.by_call({0, 1000}, 20).total_wait;
  };

  std::vector<std::future<bool>> matches;
  for (int at = 0; at < 4; at++) {
    matches.push_back(std::async(std::launch::async, matches_shared, at % 2));
  }
  for (int at = 0; at < 4; at++) EXPECT(matches[at].get() == (at % 2 == 0));
}

int main() {
  every_setting_and_record_crosses_the_interface();
  each_argument_of_a_question_counts();
  a_dashboard_can_leave_out_a_missed_callback_as_by_line_does();
  hours_and_their_figures_cross_the_interface();
  a_line_is_always_open_without_hours_and_never_with_an_empty_list();
  priority_crosses_the_interface();
  a_failed_check_throws_and_spares_the_other_runs();
  a_bad_scenario_throws_and_names_the_item();
  priority_from_an_attempt_below_2_is_refused();
  a_profile_has_to_give_its_patience();
  every_step_has_to_give_its_talk();
  a_comeback_is_accepted_exactly_when_it_leaves_nothing_to_guess();
  a_comeback_that_is_empty_or_has_a_chance_of_0_means_never();
  a_length_of_0_that_is_written_out_lasts_one_second();
  an_empty_patience_and_a_talk_of_an_empty_spread_are_both_0();
  leaving_a_setting_out_never_silently_loses_customers();
  leaving_a_setting_out_never_adds_demand();
  a_talk_a_delay_and_a_chance_are_read_as_plain_values();
  an_empty_scenario_has_no_calls_and_no_lines();
  a_run_survives_being_moved();
  a_temporary_run_lends_no_records();
  a_run_answers_only_while_it_owns_its_records();
  a_seed_repeats_its_run_even_beside_other_threads();
  std::puts("The C++ tests passed.");
}
