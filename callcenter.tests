import ./src/samples { agent_with, one_desk, plain_skill }
import ./src/scenario {
  Bounds, CallbackRule, Comeback, Profile, Ring, Shift, Spread, Step, max_seconds,
}

fn Run.answer_times(self) -> List<Int?> { @calls().map(call => call.answered_at) }

// Each call needs skill 0 and then skill 1, and each skill has one agent.
fn with_transfer(first_calls: [Int]) -> Scenario {
  var scenario = one_desk(first_calls)
  scenario.skills.push(plain_skill())
  scenario.agents.push(agent_with([1]))
  scenario.profiles[0].route.push(Step { skill: 1, talk: :fixed(300) })
  scenario
}

test "a caller is answered at the last second of their patience, and no later" {
  run = simulate_center(one_desk([40, 0, 39]))
  expect run.calls().map(call => call.problem) == [1, 2, 0]
  expect run.answer_times() == [0, none, 100]
  expect run.histories().map(history => history.fate)
    == [:resolved(200), :resolved(100), :gave_up(99)]
}

test "an idle novice answers as soon as the ring widens" {
  var scenario = one_desk([5])
  scenario.skills[0].rings = [Ring { after: 0, min_level: 2 }, Ring { after: 30, min_level: 1 }]
  expect simulate_center(scenario).answer_times() == [35]
}

test "a novice who goes home before the ring widens leaves the call to the next shift" {
  var scenario = one_desk([5])
  scenario.skills[0].rings = [Ring { after: 30, min_level: 1 }]
  scenario.agents = [agent_with([0], end: 35), agent_with([0], start: 50)]
  expect simulate_center(scenario).answer_times() == [50]
}

test "an agent with two skills takes whoever has waited the longest" {
  var scenario = one_desk([0, 60, 50])
  scenario.skills.push(plain_skill())
  scenario.agents = [agent_with([0, 1])]
  scenario.profiles.push(Profile {
    ..scenario.profiles[0],
    route: [Step { skill: 1, talk: :fixed(5) }],
  })

  scenario.problems[2].profile = 1
  expect simulate_center(scenario).talks().map(talk => (talk.skill, talk.start))
    == [(0, 0), (1, 100), (0, 105)]
}

test "a transfer is the same call, and may be abandoned in its second line" {
  run = simulate_center(with_transfer([0, 50]))
  expect run.talks().map(talk => (talk.call, talk.agent)) == [(0, 0), (1, 0), (0, 1)]
  expect run.calls().map(call => (call.transfers, call.outcome)) == [(1, :fixed), (1, :abandoned)]
  expect run.calls().map(call => call.ended_at) == [400, 260]
}

test "a transfer goes ahead of a call that's dialed in the same second" {
  var scenario = with_transfer([100, 0])
  specialist = Step { skill: 1, talk: :fixed(100) }
  scenario.profiles[0].route[1] = specialist
  scenario.profiles[0].patience = :fixed(600)
  scenario.profiles.push(Profile { ..scenario.profiles[0], route: [specialist] })
  scenario.problems[0].profile = 1

  run = simulate_center(scenario)
  expect run.waits(1)?.map(wait => (run.calls()[wait.call].problem, wait.joined_at, wait.status))
    == [(1, 100, :answered(100)), (0, 100, :answered(200))]
}

test "patience from the first line doesn't run out in the second" {
  var scenario = with_transfer([0])
  scenario.profiles[0].patience = :fixed(150)
  scenario.agents[1] = agent_with([1], start: 200)
  expect simulate_center(scenario).histories()[0].fate == :resolved(500)
}

test "an abandoned call becomes tomorrow's demand" {
  var scenario = Scenario {
    ..one_desk([0, 1]),
    horizon: 100_000,
    agents: [agent_with([0], end: 100_000)],
  }

  scenario.profiles[0].after_no_service = Comeback { chance: 1.0, delay: :fixed(86_400) }
  scenario.profiles[0].max_calls = 2
  run = simulate_center(scenario)
  expect run.calls()[2].dialed_at == 86_461 and run.calls()[2].reason is :after_abandoning
  expect run.histories()[1] == History { calls: 2, abandoned_calls: 1, fate: :resolved(86_561) }
}

test "a customer whose problem is never fixed stops at max_calls" {
  var scenario = one_desk([0])
  scenario.profiles[0].fix_chance = 0.0
  scenario.profiles[0].after_no_fix = Comeback { chance: 1.0, delay: :fixed(10) }
  scenario.profiles[0].max_calls = 3
  expect simulate_center(scenario).histories() == [History { calls: 3, fate: :gave_up(320) }]
}

fn six_talks(seed: u64) -> List<Int> {
  var scenario = Scenario { ..one_desk([0; 6]), seed, horizon: 6000 }
  scenario.agents = [agent_with([0], end: 6000)]
  scenario.profiles[0].route[0].talk = :uniform(Bounds { low: 100, high: 999 })
  scenario.profiles[0].patience = :fixed(6000)
  simulate_center(scenario).talks().map(talk => talk.end - talk.start)
}

test "another seed doesn't just move the same customers up by one" {
  expect six_talks(0)[1..] != six_talks(0x78DD_E6E5_FD29_F054)[..5]
}

// Customers of profile 0 accept a callback. Those of profile 1 decline, and hold for a long time.
fn callback_desk(first_calls: [Int], offer_after: Int) -> Scenario {
  var scenario = one_desk(first_calls)
  scenario.skills[0].callback = CallbackRule { offer_after, no_answer_seconds: 20 }
  scenario.profiles.push(Profile { ..scenario.profiles[0], patience: :fixed(900) })
  scenario.profiles[0].accept_callback_chance = 1.0
  scenario
}

test "a callback keeps its place between two callers who hold" {
  var scenario = callback_desk([0, 1, 2, 3], 30)
  scenario.problems[1].profile = 1
  scenario.problems[3].profile = 1
  run = simulate_center(scenario)
  expect run.answer_times() == [0, 100, 200, 300]
  expect run.lines[0].waits.map(wait => wait.offer)
    == [:not_offered, :declined, :accepted, :declined]
}

test "an offer saves a caller at the last second of their patience, and no later" {
  expect simulate_center(callback_desk([0, 1], 60)).calls()[1].outcome is :fixed
  expect simulate_center(callback_desk([0, 1], 61)).calls()[1].outcome is :abandoned
}

test "a missed callback costs the agent time, and the customer calls again" {
  var scenario = callback_desk([0, 1], 30)
  scenario.profiles[0].miss_callback_chance = 1.0
  scenario.profiles[0].after_no_service = Comeback { chance: 1.0, delay: :fixed(50) }
  scenario.profiles[0].max_calls = 2
  run = simulate_center(scenario)
  expect run.talks().map(talk => (talk.start, talk.end)) == [(0, 100), (100, 120), (170, 270)]
  expect run.answer_times() == [0, none, 170]
  expect run.calls()[2].reason is :after_missed_callback
}

test "calls that are unfinished at the horizon stay in progress" {
  run = simulate_center(one_desk([900, 940]))
  expect run.calls().map(call => call.outcome) == [:in_progress, :in_progress]
  expect run.answer_times() == [900, none]
  expect run.histories().all(history => history.fate is :open)
}

test "the shortest and longest times that are allowed lose no problem" {
  spreads = [
    Spread.fixed(0),
    :uniform(Bounds { low: 0, high: max_seconds }),
    :exponential(max_seconds),
  ]
  wait = each(0, max_seconds)
  comeback = Comeback { chance: 1.0, delay: each(spreads) }

  var scenario = Scenario { ..one_desk([0, 0, 1, max_seconds - 1]), horizon: max_seconds }
  scenario.agents = [agent_with([0], end: max_seconds)]
  scenario.skills[0].rings[0].after = wait
  if each(false, true) {
    scenario.skills[0].hours = [
      Shift { start: 0, end: 1 },
      Shift { start: max_seconds - 1, end: max_seconds },
    ]
  }

  scenario.skills[0].callback = CallbackRule { offer_after: wait, no_answer_seconds: max_seconds }
  scenario.profiles[0] = Profile {
    route: [Step { skill: 0, talk: each(spreads) }],
    patience: each(spreads),
    accept_callback_chance: 0.5,
    miss_callback_chance: 0.5,
    fix_chance: 0.5,
    after_no_service: comeback,
    after_no_fix: comeback,
    max_calls: 9,
    after_opening: comeback.delay,
  }

  run = simulate_center(scenario)
  period = Period { from: 0, until: max_seconds }
  expect run.by_problem(period).opened == 4
  expect run.by_line(0, period, 20)?.joined == run.by_call(period, 20).offered
}

expect simulate_center(one_desk([-1])) fails Invalid { fault: :outside_run, .. }
expect simulate_center(one_desk([])).waits(1) is none
