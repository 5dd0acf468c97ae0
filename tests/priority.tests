import /callcenter { simulate_center }
import /src/samples { agent_with, one_desk, plain_skill }
import /src/scenario { CallbackRule, Comeback, Problem, Profile, Ring, Scenario, Shift, Step }
import ./runs { expect_same_run, whole_run }

// A and B call at 0 and 10, and hold for 600. R calls at 20, holds for 40, and tries again 10
// later. They're problems 0, 1 and 2, and each has a profile of its own.
fn priority_desk(from_attempt: Int? = 2) -> Scenario {
  var scenario = one_desk([0, 10, 20])
  scenario.skills[0].priority_from_attempt = from_attempt
  patient = Profile { ..scenario.profiles[0], patience: :fixed(600) }
  persistent = Profile {
    ..patient,
    patience: :fixed(40),
    after_no_service: Comeback { chance: 1.0, delay: :fixed(10) },
    max_calls: 3,
  }

  scenario.profiles = [patient, patient, persistent]
  for index, edit problem in scenario.problems { problem.profile = index }
  scenario
}

// Returns the problem and the start of each talk.
fn answers(scenario: Scenario) -> List<(Int, Int)> {
  run = simulate_center(scenario)
  run.talks().map(talk => (run.calls()[talk.call].problem, talk.start))
}

fn hang_up_times(scenario: Scenario, problem: Int) -> List<Int> {
  run = simulate_center(scenario)
  run.calls()
    .filter(call => call.problem == problem and call.outcome is :abandoned)
    .filter_map(call => call.ended_at)
}

test "a repeat call goes ahead of a first call" {
  expect answers(priority_desk()) == [(0, 0), (2, 100), (1, 200)]
  expect hang_up_times(priority_desk(), 2) == [60]

  run = simulate_center(priority_desk())
  expect run.calls()[3].dialed_at == 70
  calls = run.by_call(whole_run, 20)
  expect (calls.offered, calls.abandoned, calls.total_wait) == (4, 1, 260)
  expect run.by_problem(whole_run).resolved == 3
}

test "a call after a failed fix has priority too" {
  var scenario = priority_desk()
  scenario.problems[2].profile = 1
  scenario.profiles[0].fix_chance = 0.0
  scenario.profiles[0].after_no_fix = Comeback { chance: 1.0, delay: :fixed(10) }
  scenario.profiles[0].max_calls = 2
  expect answers(scenario) == [(0, 0), (1, 100), (0, 200), (2, 300)]

  run = simulate_center(scenario)
  expect run.by_call(whole_run, 20).total_wait == 460
  problems = run.by_problem(whole_run)
  expect (problems.resolved, problems.gave_up) == (2, 1)
}

test "without the setting, a repeat call starts at the back" {
  scenario = priority_desk(none)
  expect answers(scenario) == [(0, 0), (1, 100)]
  expect hang_up_times(scenario, 2) == [60, 110, 160]
  expect simulate_center(scenario).histories()[2].fate == :gave_up(160)
}

test "an attempt before the one that's set has no priority" {
  expect_same_run(priority_desk(each(3, 1000)), priority_desk(none))

  var scenario = priority_desk(3)
  for edit profile in scenario.profiles { profile.route[0].talk = :fixed(150) }
  expect answers(scenario) == [(0, 0), (2, 150), (1, 300)]
  third = simulate_center(scenario).calls()[4]
  expect (third.attempt, third.dialed_at, third.answered_at) == (3, 120, 150)
}

test "of two calls with priority, the one that has waited longer goes first" {
  var scenario = priority_desk()
  scenario.problems.push(Problem { first_call_at: 25, profile: 2 })
  expect answers(scenario) == [(0, 0), (2, 100), (1, 200)]
  expect hang_up_times(scenario, 3) == [65, 115, 165]
}

test "the rings go by the wait of the call with priority" {
  var scenario = priority_desk()
  scenario.problems.remove(0)  // B is now problem 0, and R is problem 1.
  scenario.agents = [agent_with([0], start: 100)]
  scenario.skills[0].rings = [Ring { after: 0, min_level: 2 }, Ring { after: 31, min_level: 1 }]
  expect answers(scenario) == [(0, 100)]

  scenario.skills[0].rings[1].after = 30
  expect answers(scenario) == [(1, 100), (0, 200)]
}

test "whoever has waited longest settles which line is served" {
  var scenario = priority_desk()
  scenario.skills.push(plain_skill())
  scenario.agents = [agent_with([0, 1])]
  scenario.profiles.push(Profile {
    ..scenario.profiles[1],
    route: [Step { skill: 1, talk: :fixed(100) }],
  })

  scenario.problems.push(Problem { first_call_at: 5, profile: 3 })
  expect answers(scenario) == [(0, 0), (3, 100), (1, 200)]

  scenario.problems[3].first_call_at = 15
  expect answers(scenario) == [(0, 0), (2, 100), (1, 200), (3, 300)]
}

test "a repeat call has priority in a line that it's transferred into" {
  var scenario = priority_desk()
  scenario.skills.push(plain_skill())
  scenario.agents.push(agent_with([1]))
  scenario.profiles[2].route.insert(0, Step { skill: 1, talk: :fixed(10) })
  expect answers(scenario) == [(0, 0), (2, 20), (2, 80), (2, 100), (1, 200)]
  expect hang_up_times(scenario, 2) == [70]

  run = simulate_center(scenario)
  expect run.waits(0)?.map(wait => wait.joined_at) == [0, 10, 30, 90]
}

test "a call after a closed line has priority, but that doesn't get it into one" {
  var scenario = priority_desk()
  scenario.skills[0].hours = [Shift { start: 50, end: 1000 }]
  scenario.profiles[2].patience = :fixed(600)
  for problem, at in [50, 52, 45] { scenario.problems[problem].first_call_at = at }
  expect answers(scenario) == [(0, 50), (2, 150), (1, 250)]
  expect simulate_center(scenario).calls().map(call => (call.dialed_at, call.outcome))
    == [(45, :turned_away), (50, :fixed), (52, :fixed), (55, :fixed)]

  scenario.problems[2].first_call_at = 35
  second = simulate_center(scenario).calls()[1]
  expect (second.attempt, second.outcome) == (2, :turned_away)
}

// Only B accepts the offer.
fn callback_for_b(offer_after: Int) -> Scenario {
  var scenario = priority_desk()
  scenario.skills[0].callback = CallbackRule { offer_after, no_answer_seconds: 20 }
  scenario.profiles[1].accept_callback_chance = 1.0
  scenario
}

test "a call with priority doesn't go ahead of an accepted callback" {
  expect answers(callback_for_b(offer_after: each(0, 89))) == [(0, 0), (1, 100)]
}

test "a caller is passed over until they've accepted a callback" {
  expect answers(callback_for_b(offer_after: 90)) == [(0, 0), (2, 100), (1, 200)]
}

test "a caller who holds ahead of a callback isn't passed over either" {
  var scenario = callback_for_b(offer_after: 30)
  scenario.problems.push(Problem { first_call_at: 5, profile: 0 })
  expect answers(scenario) == [(0, 0), (3, 100), (1, 200)]
}

test "a callback from before a closing is dialed before the morning's repeat calls" {
  var scenario = callback_for_b(offer_after: 900)
  scenario.skills[0].hours = [Shift { start: 0, end: 50 }, Shift { start: 500, end: 1000 }]
  scenario.profiles[2].patience = :fixed(600)
  scenario.profiles[2].after_opening = :fixed(0)
  expect answers(scenario) == [(0, 0), (1, 500), (2, 600)]
}
