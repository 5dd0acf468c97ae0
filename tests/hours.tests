import random
import /callcenter { Run, simulate_center }
import /src/ledger { History }
import /src/line { Wait }
import /src/samples { agent_with, one_desk, plain_skill }
import /src/scenario {
  CallbackRule, Comeback, Problem, Profile, Ring, Scenario, Shift, Step, max_seconds,
}
import /src/validation { Invalid }
import ./runs { expect_same_run, line_figures, talk_times, waits_in, whole_run }
import ./worlds { left_to_chance, recut, small_world, with_hours }

fn periods(spans: [(Int, Int)]) -> List<Shift> { spans.map(((start, end)) => Shift { start, end }) }

// One agent, and a line that's closed from 100 to 500. Customers hold for 600, and talk for 60.
fn closing_desk(first_calls: [Int]) -> Scenario {
  var scenario = one_desk(first_calls)
  scenario.profiles[0].route[0].talk = :fixed(60)
  scenario.profiles[0].patience = :fixed(600)
  open_during([(0, 100), (500, 1000)], scenario)
}

fn open_during(spans: [(Int, Int)], take scenario: Scenario) -> Scenario {
  scenario.skills[0].hours = periods(spans)
  scenario
}

// A callback is offered after 20 seconds, and only those who first call at these times accept it.
fn callbacks_overnight(first_calls: [Int], accepting: [Int]) -> Scenario {
  var scenario = closing_desk(first_calls)
  scenario.skills[0].callback = CallbackRule { offer_after: 20, no_answer_seconds: 30 }
  scenario.profiles.push(Profile { ..scenario.profiles[0], accept_callback_chance: 1.0 })
  for edit problem in scenario.problems {
    if accepting.has(problem.first_call_at) { problem.profile = 1 }
  }

  scenario
}

test "a call is turned away from the second that its line closes until the second that it opens" {
  scenario = closing_desk([99, 100, 500])
  run = simulate_center(scenario)
  expect talk_times(run) == [(99, 159), (500, 560)]
  expect (run.calls()[1].outcome, run.calls()[1].ended_at) == (:turned_away, 100)

  calls = run.by_call(whole_run, 20)
  expect (calls.offered, calls.fixed, calls.turned_away) == (3, 2, 1)
  expect (calls.abandoned, calls.served_in_time) == (0, 2)

  line = line_figures(run, 0)
  expect (line.joined, line.answered, line.turned_away) == (3, 2, 1)

  problems = run.by_problem(whole_run)
  expect (problems.opened, problems.resolved, problems.gave_up) == (3, 2, 1)
  expect problems.ever_closed_out == 1

  expect_same_run(open_during([(700, 1000), (0, 100), (500, 700), (20, 60)], scenario), scenario)
}

test "a line with an empty list of hours turns everyone away" {
  run = simulate_center(open_during([], closing_desk([99, 100, 500])))
  expect run.by_call(whole_run, 20).turned_away == 3
}

test "a call that's turned away is offered no callback, and doesn't hang up" {
  var scenario = callbacks_overnight([100], accepting: [100])
  scenario.skills[0].callback = CallbackRule { offer_after: 0, no_answer_seconds: 30 }
  scenario.profiles[1].patience = :fixed(0)
  expect waits_in(simulate_center(scenario), 0)
    == [Wait { call: 0, joined_at: 100, offer: :not_offered, status: :turned_away(100) }]
}

// The agent is busy until the line closes, which is when the last caller's patience ends.
fn queue_at_closing() -> Scenario {
  var scenario = closing_desk([40, 70, 80])
  scenario.profiles.push(Profile { ..scenario.profiles[0], patience: :fixed(20) })
  scenario.problems[2].profile = 1
  scenario
}

test "those left holding when a line closes are cut off, after that second's hang-ups" {
  run = simulate_center(queue_at_closing())
  expect waits_in(run, 0).map(wait => wait.status)
    == [:answered(40), :cut_off(100), :abandoned(100)]
  expect run.calls().map(call => call.outcome) == [:fixed, :cut_off, :abandoned]

  (calls, line) = (run.by_call(whole_run, 20), line_figures(run, 0))
  expect (calls.abandoned, calls.cut_off, calls.total_wait) == (1, 1, 50)
  expect (line.abandoned, line.cut_off, line.total_wait) == (1, 1, 50)
}

test "a line doesn't close between periods that touch" {
  run = simulate_center(open_during([(0, 100), (100, 1000)], queue_at_closing()))
  expect run.calls()[1].answered_at == 100 and run.by_call(whole_run, 20).cut_off == 0
}

test "a closing at the horizon cuts nobody off" {
  run = simulate_center(Scenario { ..queue_at_closing(), horizon: 100 })
  expect run.by_call(whole_run, 20).in_progress == 3
}

test "a closing line offers a callback to those who haven't had the offer" {
  scenario = callbacks_overnight([60, 70, 75, 90, 95, 500], accepting: [70, 90])
  run = simulate_center(scenario)
  expect waits_in(run, 0).map(wait => wait.status)
    == [:answered(60), :answered(500), :cut_off(100), :answered(560), :cut_off(100), :answered(620)]

  line = line_figures(run, 0)
  expect (line.joined, line.answered, line.cut_off) == (6, 4, 2)
  expect (line.callbacks_offered, line.callbacks_accepted) == (5, 2)
  expect (line.total_wait, line.wait_while_closed) == (1050, 800)

  // No record has an offer's time, so this stops the run just before each, and just after.
  for horizon in [90, 91, 95, 96, 100, 101, 520, 521] {
    problems = scenario.problems.filter(problem => problem.first_call_at < horizon)
    expect line_figures(
      simulate_center(Scenario { ..scenario, horizon, problems }),
      0,
    ).callbacks_offered == [90, 95, 100, 100, 520].count(at => at < horizon)
  }
}

test "callbacks are still waiting at a horizon that comes overnight" {
  scenario = callbacks_overnight([60, 70, 75, 90, 95], accepting: [70, 90])
  run = simulate_center(Scenario { ..scenario, horizon: 300 })
  line = line_figures(run, 0)
  expect (line.joined, line.answered, line.cut_off, line.still_waiting) == (5, 1, 2, 2)
  expect (line.total_wait, line.wait_while_closed) == (470, 400)

  problems = run.by_problem(whole_run)
  expect (problems.resolved, problems.gave_up, problems.still_open) == (1, 2, 2)
}

// One agent has both skills. The call needs skill 0, which is always open, and then skill 1.
fn transfer_to_closing_line(first_call: Int) -> Scenario {
  var scenario = closing_desk([first_call])
  scenario.skills.insert(0, plain_skill())
  scenario.agents = [agent_with([0, 1])]
  scenario.profiles[0].route.push(Step { skill: 1, talk: :fixed(60) })
  scenario
}

test "a call that's transferred into a closed line is cut off, whatever its patience" {
  first_call = each(40, 50)
  var scenario = transfer_to_closing_line(first_call)
  scenario.profiles[0].patience = :fixed(each(0, 600))
  run = simulate_center(scenario)
  expect waits_in(run, 1).map(wait => wait.status) == [:cut_off(first_call + 60)]

  calls = run.by_call(whole_run, 20)
  expect (calls.transferred, calls.cut_off, calls.turned_away, calls.served_in_time) == (1, 1, 0, 0)
}

test "a transfer into a closed line may take a callback, while its agent serves other lines" {
  var scenario = transfer_to_closing_line(50)
  scenario.skills[1].callback = CallbackRule { offer_after: 20, no_answer_seconds: 30 }
  scenario.profiles[0].accept_callback_chance = 1.0
  scenario.profiles[0].patience = :fixed(0)
  scenario.profiles.push(closing_desk([]).profiles[0])
  scenario.problems.push(Problem { first_call_at: 200, profile: 1 })

  run = simulate_center(scenario)
  expect talk_times(run) == [(50, 110), (200, 260), (500, 560)]
  line = line_figures(run, 1)
  expect (line.total_wait, line.wait_while_closed) == (390, 390)
}

// After no service, the customer always calls again 50 seconds later, up to three calls in all.
fn persistent_caller(first_call: Int) -> Scenario {
  var scenario = closing_desk([first_call])
  scenario.profiles[0].after_no_service = Comeback { chance: 1.0, delay: :fixed(50) }
  scenario.profiles[0].max_calls = 3
  scenario
}

test "calls that are turned away count toward max_calls" {
  run = simulate_center(persistent_caller(200))
  expect run.calls().map(call => (call.dialed_at, call.reason))
    == [(200, :new_problem), (250, :after_closed), (300, :after_closed)]
  expect run.calls().all(call => call.outcome is :turned_away)
  expect run.histories()
    == [History { calls: 3, abandoned_calls: 0, closed_calls: 3, fate: :gave_up(300) }]
}

test "a call that's turned away costs its customer patience" {
  var scenario = Scenario { ..persistent_caller(450), agents: [] }
  scenario.profiles[0].patience_loss = 0.5
  call = simulate_center(scenario).calls()[1]
  expect (call.outcome, call.ended_at) == (:abandoned, 800)
}

// As `persistent_caller`, but the customer waits until 30 seconds after a closed line opens.
fn knowing_caller(first_call: Int) -> Scenario {
  var scenario = persistent_caller(first_call)
  scenario.profiles[0].after_opening = :fixed(30)
  scenario
}

fn dial_times(run: Run) -> List<Int> { run.calls().map(call => call.dialed_at) }

test "a customer who knows the hours calls again after the line opens" {
  var scenario = knowing_caller(200)
  delay = each(30, 0)
  scenario.profiles[0].after_opening = :fixed(delay)
  run = simulate_center(scenario)
  expect dial_times(run) == [200, 500 + delay]
  expect run.histories()[0].fate == :resolved(560 + delay)
}

test "a repeat call that's due as the line opens isn't moved" {
  expect dial_times(simulate_center(knowing_caller(450))) == [450, 500]
}

test "a repeat call moves only once, even if the line has closed again" {
  run = simulate_center(open_during([(0, 100), (500, 520), (800, 1000)], knowing_caller(200)))
  expect dial_times(run) == [200, 530, 830]
  expect run.calls().map(call => call.outcome) == [:turned_away, :turned_away, :fixed]
}

test "a customer who knows that the line never reopens doesn't call, and their problem stays open" {
  run = simulate_center(open_during([(0, 100)], knowing_caller(200)))
  expect run.histories() == [History { calls: 1, closed_calls: 1, fate: :open }]
}

test "a call after a failed fix moves too, and keeps its reason" {
  var scenario = knowing_caller(0)
  scenario.profiles[0].fix_chance = 0.0
  scenario.profiles[0].after_no_fix = Comeback { chance: 1.0, delay: :fixed(40) }
  call = simulate_center(scenario).calls()[1]
  expect (call.dialed_at, call.reason) == (530, :after_no_fix)
}

test "a repeat call isn't moved for a later line on its route" {
  var scenario = open_during([(300, 1000)], knowing_caller(0))
  scenario.skills.insert(0, plain_skill())
  scenario.agents = [agent_with([0, 1])]
  scenario.profiles[0].route = [0, 1].map(skill => Step { skill, talk: :fixed(100) })
  scenario.profiles[0].after_no_service.delay = :fixed(10)

  run = simulate_center(scenario)
  expect dial_times(run) == [0, 110, 220]
  expect waits_in(run, 1).map(wait => wait.status) == [:cut_off(100), :cut_off(210), :answered(320)]
  expect run.histories()[0].fate == :resolved(420)
}

test "a callback in a line that never reopens waits until the horizon" {
  var scenario = open_during([(0, 50)], one_desk([0, 40]))
  scenario.skills[0].callback = CallbackRule { offer_after: 30, no_answer_seconds: 30 }
  scenario.profiles[0].patience = :fixed(600)
  scenario.profiles[0].accept_callback_chance = 1.0
  run = simulate_center(scenario)

  problems = run.by_problem(whole_run)
  expect (problems.resolved, problems.still_open) == (1, 1)
  expect (problems.gave_up, problems.ever_closed_out) == (0, 0)

  line = line_figures(run, 0)
  expect (line.still_waiting, line.total_wait, line.wait_while_closed) == (1, 960, 950)
}

test "callbacks keep their places through any number of closings" {
  scenario = callbacks_overnight([40, 41, 42, 43], accepting: [41, 42, 43])
  run = simulate_center(
    open_during([(0, 100), (200, 201), (230, 260), (300, 360), (900, 901)], scenario)
  )
  expect run.calls().map(call => call.answered_at) == [40, 200, 300, 900]
}

test "the rings widen while a line is closed" {
  var scenario = callbacks_overnight([70], accepting: [70])
  scenario.skills[0].rings = [Ring { after: 440, min_level: 1 }]
  expect talk_times(simulate_center(scenario)) == [(510, 570)]
}

test "a callback that's ringing when its line closes rings out" {
  var scenario = callbacks_overnight([30, 31], accepting: [31])
  scenario.profiles[1].miss_callback_chance = 1.0
  call = simulate_center(scenario).calls()[1]
  expect (call.outcome, call.ended_at) == (:missed_callback, 120)
}

test "a bad period is refused, even if another covers it" {
  expect simulate_center(
    open_during([(0, 100), each((50, 50), (60, 40))], closing_desk([]))
  ) fails Invalid { part: :skill, index: 0, fault: :empty_shift }
  expect simulate_center(
    open_during([each((-1, 100), (0, max_seconds + 1))], closing_desk([]))
  ) fails Invalid { part: :skill, index: 0, fault: :bad_seconds }
}

test "a bad after_opening is refused, even if no skill has hours" {
  var scenario = one_desk([])
  scenario.profiles.push(Profile { ..scenario.profiles[0], after_opening: :fixed(-1) })
  expect simulate_center(scenario) fails Invalid { part: :profile, index: 1, fault: :bad_seconds }
}

test "however the same open seconds are cut into periods, the run is the same" {
  scenario = left_to_chance(with_hours(small_world(u64(each(0..300)))))
  var rng = random.stream(scenario.seed, 3)
  var cut_up = copy scenario
  for edit skill in cut_up.skills {
    if skill.hours is some(periods) { skill.hours = recut(periods, edit rng) }
  }

  expect_same_run(cut_up, scenario)
}

test "hours that cover the whole run change nothing" {
  scenario = left_to_chance(small_world(u64(each(0..300))))
  var covered = copy scenario
  for edit skill in covered.skills { skill.hours = [Shift { start: 0, end: scenario.horizon }] }

  expect_same_run(covered, scenario)
}
