// The C++20 interface. It owns memory and throws exceptions, and has none of the simulation's logic.
// The generated callcenter.h describes every field.
#pragma once

#include <cstdint>
#include <memory>
#include <new>
#include <optional>
#include <span>
#include <stdexcept>
#include <string>
#include <vector>

// Without this, GCC warns about every class that holds one of the generated structs.
#ifndef STET_HIDES_NOTHING
#define STET_HIDES_NOTHING
#endif
#include "callcenter.h"

namespace callcenter {

using Ability = callcenter_Ability;
using CallbackRule = callcenter_CallbackRule;
using Problem = callcenter_Problem;
using Ring = callcenter_Ring;
using Shift = callcenter_Shift;
using Spread = callcenter_Spread;

using Call = callcenter_Call;
using CallFigures = callcenter_CallFigures;
using History = callcenter_History;
using LineFigures = callcenter_LineFigures;
using Period = callcenter_Period;
using ProblemFigures = callcenter_ProblemFigures;
using Talk = callcenter_Talk;
using Wait = callcenter_Wait;

inline Spread fixed(int64_t seconds) { return {.kind = callcenter_Spread_fixed, .fixed = seconds}; }

inline Spread uniform(int64_t low, int64_t high) {
  return {.kind = callcenter_Spread_uniform, .uniform = {.low = low, .high = high}};
}

inline Spread exponential(int64_t mean) {
  return {.kind = callcenter_Spread_exponential, .exponential = mean};
}

// A setting that turns something on is a std::optional, and leaving it out leaves that off.
//
// A talk, a delay or a chance may be refused if it's left out or set to `{}`, so it has to tell that
// from a 0 that's written out. Tools also read it as a plain value, as in `talk.fixed` or
// `2 * chance`, which a std::optional doesn't allow. That takes two types, because a Spread's fields
// have to be inherited, and a double can't be.
struct SpreadSetting : Spread {
  bool is_given = false;

  constexpr SpreadSetting() : Spread{} {}
  constexpr SpreadSetting(Spread spread) : Spread(spread), is_given(true) {}
};

struct ChanceSetting {
  std::optional<double> given;

  ChanceSetting() = default;
  constexpr ChanceSetting(double chance) : given(chance) {}
  constexpr operator double() const { return given.value_or(0); }
};

struct Skill {
  std::vector<Ring> rings = {{.after = 0, .min_level = INT64_MIN}};  // Anyone with the skill.
  std::optional<CallbackRule> callback = {};
  // Without hours, as after `.hours = {}`, the line is always open. With an empty vector it never is.
  std::optional<std::vector<Shift>> hours = {};
  std::optional<int64_t> priority_from_attempt = {};
};

struct Agent {
  std::vector<Ability> abilities = {};
  std::vector<Shift> shifts = {};
};

struct Step {
  int64_t skill = 0;
  SpreadSetting talk = {};  // Leaving this out is refused.
};

// An empty one means never. Otherwise give both, though a chance of 0 needs no delay.
struct Comeback {
  ChanceSetting chance = {};
  SpreadSetting delay = {};
};

struct Profile {
  std::vector<Step> route = {};
  // This default is refused, since none would be a safe guess. It isn't a SpreadSetting, because
  // `.patience = {}` is accepted as `fixed(0)`.
  Spread patience = fixed(-1);
  double patience_loss = 0;
  double accept_callback_chance = 0;
  double miss_callback_chance = 0;
  double fix_chance = 1;
  Comeback after_no_service = {};
  Comeback after_no_fix = {};
  int64_t max_calls = 1;
  std::optional<Spread> after_opening = {};
};

struct Scenario {
  uint64_t seed = 0;
  int64_t horizon = 0;
  std::vector<Skill> skills = {};
  std::vector<Agent> agents = {};
  std::vector<Profile> profiles = {};
  std::vector<Problem> problems = {};
};

struct InvalidScenario : std::invalid_argument {
  callcenter_Invalid details;

  InvalidScenario(const std::string &message, callcenter_Invalid invalid)
      : std::invalid_argument(message), details(invalid) {}
};

// A scenario in the generated C structs, for Run to pass to the library. It points into the Scenario,
// which has to outlive it, and into its own lists, so it can't be copied.
class LentScenario {
 public:
  explicit LentScenario(const Scenario &scenario) {
    for (const Skill &skill : scenario.skills) skills_.push_back(lend(skill));
    for (const Agent &agent : scenario.agents) agents_.push_back(lend(agent));
    for (const Profile &profile : scenario.profiles) {
      auto &route = routes_.emplace_back();
      for (const Step &step : profile.route) route.push_back(lend(step));
    }
    for (size_t index = 0; index < routes_.size(); index++) {
      profiles_.push_back(lend(scenario.profiles[index], routes_[index]));
    }

    scenario_ = {.seed = scenario.seed,
                 .horizon = scenario.horizon,
                 .skills = lend<callcenter_SkillList>(skills_),
                 .agents = lend<callcenter_AgentList>(agents_),
                 .profiles = lend<callcenter_ProfileList>(profiles_),
                 .problems = lend<callcenter_ProblemList>(scenario.problems)};
  }

  LentScenario(const LentScenario &) = delete;
  LentScenario &operator=(const LentScenario &) = delete;

  const callcenter_Scenario *get() const { return &scenario_; }

 private:
  // A capacity of 0 tells the library that the list isn't its own, so it only reads it.
  template <class List, class Item>
  static List lend(const std::vector<Item> &items) {
    return {.data = const_cast<Item *>(items.data()), .size = items.size(), .capacity = 0};
  }

  template <class OrNone, class Value>
  static OrNone lend(const std::optional<Value> &setting) {
    return {.is_some = setting.has_value(), .value = setting.value_or(Value{})};
  }

  static callcenter_SpreadOrNone lend(const SpreadSetting &spread) {
    return {.is_some = spread.is_given, .value = spread};
  }

  static callcenter_Skill lend(const Skill &skill) {
    return {.rings = lend<callcenter_RingList>(skill.rings),
            .callback = lend<callcenter_CallbackRuleOrNone>(skill.callback),
            .hours = {.is_some = skill.hours.has_value(),
                      .value = skill.hours ? lend<callcenter_ShiftList>(*skill.hours)
                                           : callcenter_ShiftList{}},
            .priority_from_attempt = lend<callcenter_IntOrNone>(skill.priority_from_attempt)};
  }

  static callcenter_Agent lend(const Agent &agent) {
    return {.abilities = lend<callcenter_AbilityList>(agent.abilities),
            .shifts = lend<callcenter_ShiftList>(agent.shifts)};
  }

  static callcenter_Step lend(const Step &step) {
    return {.skill = step.skill, .talk = lend(step.talk)};
  }

  static callcenter_Comeback lend(const Comeback &comeback) {
    return {.chance = lend<callcenter_F64OrNone>(comeback.chance.given),
            .delay = lend(comeback.delay)};
  }

  static callcenter_Profile lend(const Profile &profile, const std::vector<callcenter_Step> &route) {
    return {.route = lend<callcenter_StepList>(route),
            .patience = profile.patience,
            .patience_loss = profile.patience_loss,
            .accept_callback_chance = profile.accept_callback_chance,
            .miss_callback_chance = profile.miss_callback_chance,
            .fix_chance = profile.fix_chance,
            .after_no_service = lend(profile.after_no_service),
            .after_no_fix = lend(profile.after_no_fix),
            .max_calls = profile.max_calls,
            .after_opening = lend<callcenter_SpreadOrNone>(profile.after_opening)};
  }

  std::vector<callcenter_Skill> skills_;
  std::vector<callcenter_Agent> agents_;
  std::vector<std::vector<callcenter_Step>> routes_;
  std::vector<callcenter_Profile> profiles_;
  callcenter_Scenario scenario_;
};

// One finished simulation. Several threads may read it at once. It can be moved, and asking anything
// of the one that was moved from throws std::logic_error.
class Run {
 public:
  // Throws InvalidScenario, or std::bad_alloc if memory runs out. The scenario needn't outlive this.
  explicit Run(const Scenario &scenario) {
    const LentScenario lent(scenario);
    callcenter_RunOrInvalid result;
    check(callcenter_try_simulate_center(heap_.get(), lent.get(), &result));
    if (result.kind == callcenter_RunOrInvalid_failed) {
      callcenter_Text message;
      check(callcenter_try_Invalid_message(heap_.get(), &result.failed, &message));
      throw InvalidScenario(std::string(message.data, message.size), result.failed);
    }
    run_ = result.ok;
  }

  CallFigures by_call(Period period, int64_t target_wait) const {
    CallFigures figures;
    check(callcenter_try_Run_by_call(nullptr, handle(), &period, target_wait, &figures));
    return figures;
  }

  ProblemFigures by_problem(Period period) const {
    ProblemFigures figures;
    check(callcenter_try_Run_by_problem(nullptr, handle(), &period, &figures));
    return figures;
  }

  LineFigures by_line(int64_t skill, Period period, int64_t target_wait) const {
    callcenter_LineFiguresOrNone figures;
    check(callcenter_try_Run_by_line(nullptr, handle(), skill, &period, target_wait, &figures));
    if (!figures.is_some) throw std::out_of_range("no such skill");
    return figures.value;
  }

  // These point into the run, and are valid for as long as it is.
  std::span<const Call> calls() const & { return view<Call>(callcenter_Run_calls(handle())); }
  std::span<const Talk> talks() const & { return view<Talk>(callcenter_Run_talks(handle())); }

  std::span<const History> histories() const & {
    return view<History>(callcenter_Run_histories(handle()));
  }

  std::span<const Wait> waits(int64_t skill) const & {
    const auto line = callcenter_Run_waits(handle(), skill);
    if (!line.is_some) throw std::out_of_range("no such skill");
    return view<Wait>(line.value);
  }

  // A temporary run may be freed before its records are read, so put it in a variable first.
  void calls() const && = delete;
  void talks() const && = delete;
  void histories() const && = delete;
  void waits(int64_t skill) const && = delete;

 private:
  // A move takes the heap, and leaves run_ pointing into it.
  const callcenter_Run *handle() const {
    if (!heap_) throw std::logic_error("this run was moved from");
    return &run_;
  }

  template <class Item, class Slice>
  static std::span<const Item> view(Slice slice) {
    return {slice.data, slice.size};
  }

  static void check(callcenter_TryStatus status) {
    if (status == callcenter_OUT_OF_MEMORY) throw std::bad_alloc();
    if (status != callcenter_RETURNED) throw std::runtime_error(callcenter_stopped());
  }

  // All of a run's memory is in its own heap, so freeing that frees the run.
  struct FreeHeap {
    void operator()(callcenter_Heap *heap) const {
      callcenter_free_heap(heap);
      delete heap;
    }
  };

  std::unique_ptr<callcenter_Heap, FreeHeap> heap_{new callcenter_Heap{}};
  callcenter_Run run_;
};

}  // namespace callcenter
