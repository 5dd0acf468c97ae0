// Which transferred calls count as served in time.

import /callcenter { simulate_center }
import /src/figures { CallFigures }
import /src/period { Period }
import /src/samples { agent_with, one_desk, plain_skill }
import /src/scenario { CallbackRule, Scenario, Skill, Step }
import ./runs { line_figures, talk_times }

// Each call needs skill 0 and then skill 1, where it accepts a callback. Nobody has skill 1.
fn without_specialist(first_calls: [Int]) -> Scenario {
  var scenario = one_desk(first_calls)
  callback = CallbackRule { offer_after: 30, no_answer_seconds: 30 }
  scenario.skills.push(Skill { ..plain_skill(), callback })
  scenario.profiles[0].route.push(Step { skill: 1, talk: :fixed(100) })
  scenario.profiles[0].patience = :fixed(600)
  scenario.profiles[0].accept_callback_chance = 1.0
  scenario
}

// One call is answered at 0, and transferred at 100.
fn with_specialist(start: Int) -> Scenario {
  var scenario = without_specialist([0])
  scenario.agents.push(agent_with([1], start: start))
  scenario
}

fn by_call(scenario: Scenario, target_wait: Int) -> CallFigures {
  simulate_center(scenario).by_call(Period { from: 0, until: scenario.horizon }, target_wait)
}

test "calls that are still waiting after a transfer aren't served in time" {
  var scenario = without_specialist(List.filled_by(100, problem => 100 * problem))
  scenario.horizon = 604_800
  scenario.agents = [agent_with([0], end: scenario.horizon)]
  run = simulate_center(scenario)
  week = Period { from: 0, until: scenario.horizon }

  calls = run.by_call(week, each(20, Int.max_value()))
  expect (calls.offered, calls.in_progress) == (100, 100)
  expect (calls.served_in_time, calls.longest_wait) == (0, 0)
  expect run.by_line(0, week, 20)?.answered_in_time == 100
}

test "a wait after a transfer counts in the period when its call was dialed" {
  period = Period { from: 0, until: each(50, 1000) }
  expect simulate_center(with_specialist(start: 120)).by_call(period, 20).served_in_time == 1
  expect simulate_center(with_specialist(start: 121)).by_call(period, 20).served_in_time == 0
}

test "each wait is measured alone" {
  var scenario = with_specialist(start: 140)
  scenario.agents[0] = agent_with([0], start: 20)
  calls = by_call(scenario, 20)
  expect (calls.served_in_time, calls.total_wait) == (1, 20)
}

test "a late callback isn't made up for by a prompt answer after it" {
  var scenario = with_specialist(start: 200)
  if each(false, true) {
    scenario.profiles[0].route.push(Step { skill: 0, talk: :fixed(100) })
  }

  expect by_call(scenario, 100).served_in_time == 1
  expect by_call(scenario, 99).served_in_time == 0
}

test "a call is in time while it talks, but not while it waits or its missed callback rings" {
  (horizon, in_time) = each((210, 0), (50, 1), (100, 1), (101, 0), (150, 0), (231, 0))
  var scenario = Scenario { ..with_specialist(start: 200), horizon }
  scenario.profiles[0].miss_callback_chance = 1.0
  calls = by_call(scenario, 500)
  expect (calls.served_in_time, calls.in_progress) == (in_time, Int(horizon < 231))
}

test "a call that takes a callback in each of two lines is one call, with two waits" {
  var scenario = with_specialist(start: 500)
  scenario.skills[0] = scenario.skills[1]
  scenario.agents[0] = agent_with([0], start: 200)
  scenario.profiles[0].patience = :fixed(60)
  run = simulate_center(scenario)
  expect talk_times(run) == [(200, 300), (500, 600)]
  expect line_figures(run, each(0, 1)).callbacks_accepted == 1

  calls = by_call(scenario, 200)
  expect (calls.offered, calls.took_callback, calls.total_wait) == (1, 1, 200)
  expect calls.served_in_time == 1 and by_call(scenario, 199).served_in_time == 0
}
