import random
import /callcenter { simulate_center }
import /src/samples { agent_with, one_desk }
import /src/scenario { Agent, Scenario, Shift }
import ./runs { expect_same_run }
import ./worlds { left_to_chance, recut, small_world }

fn agent_working(spans: [(Int, Int)]) -> Agent {
  Agent { ..agent_with([0]), shifts: spans.map(((start, end)) => Shift { start, end }) }
}

fn with_short_talks(first_calls: [Int], horizon: Int, agents: List<Agent>) -> Scenario {
  var scenario = Scenario { ..one_desk(first_calls), horizon, agents }
  scenario.profiles[0].route[0].talk = :fixed(60)
  scenario.profiles[0].patience = :fixed(600)
  scenario
}

test "a day in quarter-hours is shared out like a day in one shift" {
  first_calls = List.filled_by(160, problem => 180 * problem)
  quarters = agent_working(List.filled_by(32, quarter => (900 * quarter, 900 * (quarter + 1))))
  cut_up = with_short_talks(first_calls, 28_800, List.filled(10, quarters))
  whole = with_short_talks(first_calls, 28_800, List.filled(10, agent_working([(0, 28_800)])))

  run = simulate_center(cut_up)
  for agent in 0..10 { expect run.talks().count(talk => talk.agent == agent) == 16 }
  expect_same_run(cut_up, whole)
}

// One problem calls at 200. Agent 0 has been idle since 50, and agent 1 has these shifts.
fn rivals(spans: [(Int, Int)]) -> Scenario {
  with_short_talks([200], 300, [agent_working([(50, 300)]), agent_working(spans)])
}

fn who_answers(scenario: Scenario) -> List<Int> {
  simulate_center(scenario).talks().map(talk => talk.agent)
}

test "shifts chain into one stretch, in any order" {
  expect who_answers(rivals([(150, 300), (0, 100), (80, 160)])) == [1]
}

test "a shift inside another doesn't cut their stretch short" {
  expect who_answers(rivals([(0, 150), (10, 20), (150, 300)])) == [1]
}

test "shifts that touch are one stretch, and a gap of one second starts another" {
  expect who_answers(rivals([(0, 100), (100, 300)])) == [1]
  expect who_answers(rivals([(0, 100), (101, 300)])) == [0]
}

test "nobody answers in a gap of one second" {
  scenario = with_short_talks([100], 300, [agent_working([(0, 100), (101, 300)])])
  expect simulate_center(scenario).talks().map(talk => talk.start) == [101]
}

fn refusal(scenario: Scenario) -> Text? {
  _ = simulate_center(scenario) catch invalid { return invalid.message() }
  none
}

test "a bad shift is refused, even if another touches or covers it" {
  bad = each((100, 100), (50, 50), (60, 40))
  expect refusal(rivals([(0, 100), bad])) == "agent 1: a shift doesn't end after it starts"
}

test "however the same working seconds are cut into shifts, the run is the same" {
  scenario = left_to_chance(small_world(u64(each(0..300))))
  var rng = random.stream(scenario.seed, 3)
  var cut_up = copy scenario
  for edit agent in cut_up.agents { agent.shifts = recut(agent.shifts, edit rng) }

  expect_same_run(cut_up, scenario)
}
