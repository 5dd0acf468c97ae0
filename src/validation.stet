// Refuses a scenario that has no meaning, and says which item is at fault.

import ./scenario { Agent, Comeback, Problem, Profile, Scenario, Shift, Skill, Spread, max_seconds }

// The first fault that was found. `index` is a position in the part's list, and 0 for the horizon.
pub data Invalid { part: Part, index: Int, fault: Fault }

pub type Part = horizon | skill | agent | profile | problem

pub table Fault     | description: Str {
  bad_seconds       | "a time or a duration is missing, negative or over max_seconds"
  bad_fraction      | "a chance or a share isn't from 0 to 1"
  reversed_bounds   | "a uniform spread's low is above its high"
  no_rings          | "it has no rings, so nobody could answer"
  instant_no_answer | "no_answer_seconds is less than 1"
  unknown_skill     | "it names a skill that doesn't exist"
  repeated_skill    | "it has the same skill twice"
  empty_shift       | "a shift doesn't end after it starts"
  no_route          | "its route is empty"
  no_calls          | "max_calls is less than 1"
  unknown_profile   | "it names a profile that doesn't exist"
  outside_run       | "its first call is outside the run"
  priority_for_all  | "priority_from_attempt is less than 2"
  no_chance         | "a comeback has a delay but no chance"
}

// Says what's wrong, as in "agent 3: it has the same skill twice".
export fn Invalid.message(self) -> Text {
  if @part is :horizon { return "horizon: {@fault.description}" }
  "{@part.name} {@index}: {@fault.description}"
}

pub fn validate(scenario: Scenario) fails Invalid {
  claim succeeds == scenario.is_valid()

  check_each(:horizon, [scenario.horizon], check_seconds)
  check_each(:skill, scenario.skills, check_skill)
  check_each(:agent, scenario.agents, agent => check_agent(agent, scenario.skills.size))
  check_each(:profile, scenario.profiles, profile => check_profile(profile, scenario.skills.size))
  check_each(:problem, scenario.problems, problem => check_problem(problem, scenario))
}

fn check_each<T>(part: Part, items: [T], check: fn(T) fails Fault) {
  for index, item in items {
    check(item) catch fault { fail Invalid { part, index, fault } }
  }
}

fn check_skill(skill: Skill) {
  if skill.rings.is_empty() { fail Fault.no_rings }
  for ring in skill.rings { check_seconds(ring.after) }
  if skill.hours is some(periods) { check_shifts(periods) }
  if skill.priority_from_attempt is some(attempt) and attempt < 2 { fail Fault.priority_for_all }

  rule = skill.callback else return
  check_seconds(rule.offer_after)
  check_seconds(rule.no_answer_seconds)
  if rule.no_answer_seconds < 1 { fail Fault.instant_no_answer }
}

fn check_agent(agent: Agent, skill_count: Int) {
  claim succeeds == agent.is_valid(skill_count)

  var seen = Set<Int>()
  for index, ability in agent.abilities {
    invariant every skill: Int {
      seen.has(skill) == any earlier in agent.abilities[..index] { earlier.skill == skill }
    }

    if not 0 <= ability.skill < skill_count { fail Fault.unknown_skill }
    if seen.has(ability.skill) { fail Fault.repeated_skill }
    seen.add(ability.skill)
  }

  check_shifts(agent.shifts)
}

fn check_shifts(shifts: [Shift]) {
  for shift in shifts {
    check_seconds(shift.start)
    check_seconds(shift.end)
    if shift.end <= shift.start { fail Fault.empty_shift }
  }
}

fn check_profile(profile: Profile, skill_count: Int) {
  if profile.route.is_empty() { fail Fault.no_route }
  for step in profile.route {
    if not 0 <= step.skill < skill_count { fail Fault.unknown_skill }
    check_spread(step.talk else fail Fault.bad_seconds)
  }

  check_spread(profile.patience)
  check_fraction(profile.patience_loss)
  check_fraction(profile.accept_callback_chance)
  check_fraction(profile.miss_callback_chance)
  check_fraction(profile.fix_chance)
  check_comeback(profile.after_no_service)
  check_comeback(profile.after_no_fix)
  if profile.max_calls < 1 { fail Fault.no_calls }
  if profile.after_opening is some(spread) { check_spread(spread) }
}

fn check_problem(problem: Problem, scenario: Scenario) {
  if not 0 <= problem.profile < scenario.profiles.size { fail Fault.unknown_profile }

  // It would never call, and so would silently be missing from the figures.
  if not 0 <= problem.first_call_at < scenario.horizon { fail Fault.outside_run }
}

fn check_comeback(comeback: Comeback) {
  if comeback.chance is some(chance) {
    check_fraction(chance)
    if chance > 0.0 and comeback.delay is none { fail Fault.bad_seconds }
  }

  if comeback.delay is some(delay) {
    check_spread(delay)
    if comeback.chance is none { fail Fault.no_chance }
  }
}

fn check_spread(spread: Spread) {
  match spread {
    :fixed(seconds) | :exponential(seconds) => check_seconds(seconds)
    :uniform(bounds) => {
      check_seconds(bounds.low)
      check_seconds(bounds.high)
      if bounds.low > bounds.high { fail Fault.reversed_bounds }
    }
  }
}

fn check_seconds(seconds: Int) {
  if not 0 <= seconds <= max_seconds { fail Fault.bad_seconds }
}

fn check_fraction(fraction: F64) {
  if not 0.0 <= fraction <= 1.0 { fail Fault.bad_fraction }
}
