import ./samples { agent_with, one_desk }
import ./scenario { Bounds, CallbackRule, Ring, Step }

test "an ordinary scenario and an empty one are accepted" {
  validate(one_desk([999, 0]))
  validate(Scenario { seed: 0, horizon: 0, skills: [], agents: [], profiles: [], problems: [] })
}

test "a horizon out of range is refused" {
  scenario = Scenario { ..one_desk([]), horizon: each(-1, max_seconds + 1) }
  expect validate(scenario) fails Invalid { part: :horizon, index: 0, fault: :bad_seconds }
}

fn refusal(scenario: Scenario) -> Invalid? {
  validate(scenario) catch invalid { return invalid }
  none
}

test "a bad skill is refused" {
  var scenario = one_desk([0])
  good = scenario.skills[0]
  (skill, fault) = each(
    (Skill { rings: [] }, Fault.no_rings),
    (Skill { rings: [Ring { after: -1, min_level: 1 }] }, Fault.bad_seconds),
    (
      Skill { ..good, callback: CallbackRule { offer_after: -1, no_answer_seconds: 9 } },
      Fault.bad_seconds,
    ),
    (
      Skill { ..good, callback: CallbackRule { offer_after: 9, no_answer_seconds: 0 } },
      Fault.instant_no_answer,
    ),
  )
  scenario.skills.push(skill)
  expect refusal(scenario) == Invalid { part: :skill, index: 1, fault }
}

test "priority from an attempt below 2 is refused" {
  var scenario = one_desk([0])
  scenario.skills[0].priority_from_attempt = each(1, 0, -1, Int.min_value())
  expect refusal(scenario) == Invalid { part: :skill, index: 0, fault: :priority_for_all }

  scenario.skills[0].priority_from_attempt = each(2, 1000, Int.max_value())
  expect refusal(scenario) is none
}

test "a bad agent is refused" {
  var scenario = one_desk([0])
  (agent, fault) = each(
    (agent_with([1]), Fault.unknown_skill),
    (agent_with([-1]), Fault.unknown_skill),
    (agent_with([0, 0]), Fault.repeated_skill),
    (agent_with([0], start: -1), Fault.bad_seconds),
    (agent_with([0], start: 5, end: 5), Fault.empty_shift),
  )
  scenario.agents.push(agent)
  expect refusal(scenario) == Invalid { part: :agent, index: 1, fault }
}

test "a bad profile is refused" {
  var scenario = one_desk([0])
  good = scenario.profiles[0]
  (profile, fault) = each(
    (Profile { ..good, route: [] }, Fault.no_route),
    (Profile { ..good, route: [Step { skill: 1, talk: :fixed(1) }] }, Fault.unknown_skill),
    (Profile { ..good, route: [Step { skill: 0, talk: :exponential(-1) }] }, Fault.bad_seconds),
    (Profile { ..good, patience: :uniform(Bounds { low: 2, high: 1 }) }, Fault.reversed_bounds),
    (Profile { ..good, patience_loss: -0.1 }, Fault.bad_fraction),
    (Profile { ..good, accept_callback_chance: 1.1 }, Fault.bad_fraction),
    (Profile { ..good, miss_callback_chance: F64.infinity() }, Fault.bad_fraction),
    (Profile { ..good, fix_chance: 0.0 / 0.0 }, Fault.bad_fraction),
    (Profile { ..good, after_no_service: Comeback { chance: 2.0 } }, Fault.bad_fraction),
    (Profile { ..good, after_no_fix: Comeback { delay: :fixed(-1) } }, Fault.bad_seconds),
    (Profile { ..good, route: [Step { skill: 0, talk: none }] }, Fault.bad_seconds),
    (Profile { ..good, after_no_service: Comeback { chance: 1.0 } }, Fault.bad_seconds),
    (Profile { ..good, after_no_fix: Comeback { delay: :fixed(10) } }, Fault.no_chance),
    (Profile { ..good, max_calls: 0 }, Fault.no_calls),
  )
  scenario.profiles.push(profile)
  expect refusal(scenario) == Invalid { part: :profile, index: 1, fault }
}

test "a bad problem is refused" {
  var scenario = one_desk([0])
  (problem, fault) = each(
    (Problem { first_call_at: 0, profile: 1 }, Fault.unknown_profile),
    (Problem { first_call_at: -1, profile: 0 }, Fault.outside_run),
    (Problem { first_call_at: 1000, profile: 0 }, Fault.outside_run),
  )
  scenario.problems.push(problem)
  expect refusal(scenario) == Invalid { part: :problem, index: 1, fault }
}

test "of several faults, a skill's is named first, then an agent's, a profile's and a problem's" {
  var scenario = Scenario { ..one_desk([1000]), agents: [agent_with([0, 0])] }
  scenario.skills[0].hours = [Shift { start: 50, end: 50 }]
  reversed = Spread.uniform(Bounds { low: 9, high: 1 })
  scenario.profiles[0].after_no_fix = Comeback { chance: 0.0, delay: reversed }
  expect refusal(scenario)?.message() == "skill 0: a shift doesn't end after it starts"

  scenario.skills[0].hours = none
  expect refusal(scenario)?.message() == "agent 0: it has the same skill twice"

  scenario.agents = [agent_with([0])]
  expect refusal(scenario)?.message() == "profile 0: a uniform spread's low is above its high"

  scenario.profiles[0].after_no_fix = Comeback {}
  expect refusal(scenario)?.message() == "problem 0: its first call is outside the run"
}

expect Invalid { part: :agent, index: 3, fault: :repeated_skill }.message()
  == "agent 3: it has the same skill twice"
