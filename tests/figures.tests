import /callcenter { Run, simulate_center }
import /src/figures { CallFigures, LineFigures, ProblemFigures }
import /src/period { Period }
import /src/samples { agent_with, one_desk, plain_skill }
import /src/scenario { CallbackRule, Comeback, Profile, Scenario, Step }
import ./runs { line_figures, waits_in, whole_run }
import ./worlds { small_world }

// Problem 0 is answered at once, and fixed at 100.
// Problem 1 hangs up at 70, calls again at 570, and is fixed at 670.
// Problem 2 is called back at 100, and fixed at 200.
// Problem 3 is answered at 300, is transferred to a line with no agents, and gives up at 460.
// Problem 4 is talking at the horizon, and problem 5 is waiting.
fn worked_example() -> Scenario {
  var scenario = one_desk([0, 10, 20, 300, 950, 990])
  scenario.skills[0].callback = CallbackRule { offer_after: 30, no_answer_seconds: 5 }
  scenario.skills.push(plain_skill())

  plain = scenario.profiles[0]
  comeback = Comeback { chance: 1.0, delay: :fixed(500) }
  scenario.profiles.push(Profile { ..plain, after_no_service: comeback, max_calls: 2 })
  scenario.profiles.push(Profile { ..plain, accept_callback_chance: 1.0 })
  scenario.profiles.push(plain)
  scenario.profiles[3].route.push(Step { skill: 1, talk: :fixed(1) })
  for problem in 1..=3 { scenario.problems[problem].profile = problem }
  scenario
}

test "the figures by call match a worked example" {
  expect simulate_center(worked_example()).by_call(whole_run, 20) == CallFigures {
    offered: 7,
    first_calls: 6,
    repeat_calls: 1,
    repeats_after_abandoning: 1,
    fixed: 3,
    not_fixed: 0,
    abandoned: 2,
    missed_callbacks: 0,
    turned_away: 0,
    cut_off: 0,
    in_progress: 2,
    served_in_time: 3,
    transferred: 1,
    took_callback: 1,
    total_wait: 60 + 80 + 10,
    longest_wait: 80,
  }
}

test "the figures by problem match a worked example" {
  expect simulate_center(worked_example()).by_problem(whole_run) == ProblemFigures {
    opened: 6,
    resolved: 3,
    gave_up: 1,
    still_open: 2,
    resolved_on_first_call: 2,
    called_again: 1,
    ever_abandoned: 2,
    calls: 7,
    total_seconds_to_resolve: 100 + 660 + 180,
  }
}

test "a missed callback and a failed fix each have their own figure" {
  var scenario = worked_example()
  scenario.profiles[2].miss_callback_chance = 1.0
  for edit profile in scenario.profiles { profile.fix_chance = 0.0 }
  figures = simulate_center(scenario).by_call(whole_run, 999)
  expect (figures.missed_callbacks, figures.not_fixed, figures.served_in_time) == (1, 2, 3)
}

test "a wait of exactly the target is in time" {
  run = simulate_center(worked_example())
  expect run.by_call(whole_run, 79).served_in_time == 3
  expect run.by_call(whole_run, 80).served_in_time == 4
}

test "a repeat call belongs to its own period, and its problem to the first call's" {
  run = simulate_center(worked_example())
  later = Period { from: 570, until: 950 }
  expect run.by_call(later, 20).offered == 1 and run.by_problem(later).opened == 0
  expect run.by_problem(Period { from: 10, until: 20 }).calls == 2
}

test "a reversed period is empty" {
  expect simulate_center(worked_example()).by_call(Period { from: 900, until: 5 }, 20).offered == 0
}

test "wherever a run is cut in two, each problem and each hang-up is in just one half" (
  seed: u64,
  cut: Int,
) {
  scenario = small_world(seed)
  run = simulate_center(scenario)
  halves = [
    Period { from: Int.min_value(), until: cut },
    Period { from: cut, until: Int.max_value() },
  ]
  expect halves.sum(half => run.by_problem(half).opened) == scenario.problems.size
  expect halves.sum(half => run.by_problem(half).calls) == run.calls().size

  var hang_ups = 0
  for skill in 0..scenario.skills.size {
    hang_ups += waits_in(run, skill).count(wait => wait.status is :abandoned(_))
  }

  expect halves.sum(half => run.by_call(half, 20).abandoned) == hang_ups
}

test "the figures by line match a worked example" {
  run = simulate_center(worked_example())
  expect run.by_line(0, whole_run, 20) == LineFigures {
    joined: 7,
    answered: 5,
    abandoned: 1,
    turned_away: 0,
    cut_off: 0,
    still_waiting: 1,
    answered_in_time: 4,
    callbacks_offered: 2,
    callbacks_accepted: 1,
    total_wait: 60 + 80 + 10,
    wait_while_closed: 0,
  }

  expect run.by_line(2, whole_run, 20) is none
}

test "a transfer counts in its second line from when it joins" {
  run = simulate_center(worked_example())
  expect run.by_line(1, Period { from: 0, until: 400 }, 20)?.joined == 0
  expect run.by_line(1, Period { from: 400, until: 401 }, 20)?.abandoned == 1
}

// One agent, and customers who accept a callback after 10 seconds and then miss it.
fn missing_callbacks(first_calls: [Int]) -> Scenario {
  var scenario = one_desk(first_calls)
  scenario.skills[0].callback = CallbackRule { offer_after: 10, no_answer_seconds: 30 }
  scenario.profiles[0].patience = :fixed(600)
  scenario.profiles[0].accept_callback_chance = 1.0
  scenario.profiles[0].miss_callback_chance = 1.0
  scenario
}

fn marks(run: Run) -> List<Bool> { waits_in(run, 0).map(wait => wait.missed_callback) }

test "a callback that nobody picks up is answered, but not in time" {
  run = simulate_center(missing_callbacks([0, 0]))
  expect run.waits(0)?.map(wait => wait.status) == [:answered(0), :answered(100)]
  expect marks(run) == [false, true]

  line = line_figures(run, 0, target_wait: 120)
  expect (line.joined, line.answered, line.answered_in_time, line.total_wait) == (2, 2, 1, 100)

  calls = run.by_call(whole_run, 120)
  expect (calls.served_in_time, calls.missed_callbacks, calls.total_wait) == (1, 1, 130)
}

test "a callback that's picked up may be in time" {
  var scenario = missing_callbacks([0, 0])
  scenario.profiles[0].miss_callback_chance = 0.0
  run = simulate_center(scenario)
  expect marks(run) == [false, false]
  expect line_figures(run, 0, target_wait: 120).answered_in_time == 2
}

test "a callback that's still ringing at the horizon isn't in time" {
  run = simulate_center(Scenario { ..missing_callbacks([0, 0]), horizon: 110 })
  expect marks(run) == [false, true]

  line = line_figures(run, 0, target_wait: 120)
  expect (line.answered, line.answered_in_time) == (2, 1)

  calls = run.by_call(whole_run, 120)
  expect (calls.in_progress, calls.missed_callbacks) == (1, 0)
}

test "a callback that hasn't been dialed by the horizon hasn't been missed" {
  run = simulate_center(Scenario { ..missing_callbacks([0, 0]), horizon: 100 })
  expect marks(run) == [false, false]
  expect line_figures(run, 0, target_wait: 120).still_waiting == 1
}

test "ringing counts as waiting by call, but not by line" {
  var scenario = missing_callbacks([0, 10])
  scenario.skills[0].callback = CallbackRule { offer_after: 30, no_answer_seconds: 30 }
  scenario.agents = [agent_with([0], start: 200, end: 201)]
  run = simulate_center(scenario)
  expect run.talks().map(talk => (talk.call, talk.start, talk.end)) == [(0, 200, 230)]

  calls = run.by_call(whole_run, 20)
  expect (calls.missed_callbacks, calls.in_progress, calls.total_wait) == (1, 1, 1220)
  expect line_figures(run, 0).total_wait == 1190
}

test "a missed callback leaves its call's earlier wait in time, even in the same line" {
  var scenario = missing_callbacks([0, 50])
  scenario.profiles.push(Profile { ..scenario.profiles[0], accept_callback_chance: 0.0 })
  scenario.problems[1].profile = 1
  scenario.profiles[0].route.push(Step { skill: 0, talk: :fixed(100) })

  run = simulate_center(scenario)
  expect run.waits(0)?.map(wait => (wait.joined_at, wait.status))
    == [(0, :answered(0)), (50, :answered(100)), (100, :answered(200))]
  expect marks(run) == [false, false, true]

  line = line_figures(run, 0, target_wait: 120)
  expect (line.joined, line.answered, line.answered_in_time, line.total_wait) == (3, 3, 2, 150)
}

// The model has to borrow the library's draws for a run like this, and arithmetic doesn't.
test "repeat demand is what the customers' chances predict" {
  var scenario = one_desk(List.filled_by(10_000, problem => 100 * problem))
  scenario.horizon = 1_000_000
  scenario.agents = [agent_with([0], end: scenario.horizon)]
  scenario.skills[0].rings[0].after = 5
  scenario.skills[0].callback = CallbackRule { offer_after: 1, no_answer_seconds: 1 }
  scenario.profiles[0] = Profile {
    route: [Step { skill: 0, talk: :fixed(1) }],
    patience: :fixed(2),
    accept_callback_chance: 0.8,
    miss_callback_chance: 0.25,
    fix_chance: 0.5,
    after_no_service: Comeback { chance: 0.95, delay: :fixed(0) },
    after_no_fix: Comeback { chance: 0.4, delay: :fixed(0) },
    max_calls: 3,
  }

  // Of all calls, 20% are abandoned, 20% miss their callback, 30% are fixed and 30% aren't. So half
  // lead to another, and a problem causes 1.75. Each tolerance is about four standard errors.
  run = simulate_center(scenario)
  period = Period { from: 0, until: scenario.horizon }
  calls = run.by_call(period, 20)
  expect (calls.offered - 17_500).abs() <= 330
  expect (calls.abandoned - 3500).abs() <= 250
  expect (calls.missed_callbacks - 3500).abs() <= 250
  expect (calls.repeats_after_abandoning - 2850).abs() <= 210
  expect (run.by_problem(period).resolved - 5250).abs() <= 200
}
