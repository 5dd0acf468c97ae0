import /callcenter { Run, simulate_center }
import /src/samples { agent_with, one_desk, open_skill }
import /src/scenario { CallbackRule, Profile, Ring, Scenario, Shift, max_seconds }
import /src/validation { Invalid }

fn periods(spans: [(Int, Int)]) -> List<Shift> { spans.map(((start, end)) => Shift { start, end }) }

// One agent, and a line that's closed from 100 to 500. Customers hold for 600, and talk for 60.
fn closing_desk(first_calls: [Int]) -> Scenario {
  var scenario = one_desk(first_calls)
  scenario.profiles[0].route[0].talk = :fixed(60)
  scenario.profiles[0].patience = :fixed(600)
  open_during([(0, 100), (500, 1000)], scenario)
}

fn open_during(spans: [(Int, Int)], take scenario: Scenario) -> Scenario {
  scenario.skills[0].hours = periods(spans)
  scenario
}

// A callback is offered after 20 seconds, and only those who first call at these times accept it.
fn with_callbacks(first_calls: [Int], accepting: [Int]) -> Scenario {
  var scenario = closing_desk(first_calls)
  scenario.skills[0].callback = CallbackRule { offer_after: 20, no_answer_seconds: 30 }
  scenario.profiles.push(Profile { ..scenario.profiles[0], accept_callback_chance: 1.0 })
  for edit problem in scenario.problems {
    if accepting.has(problem.first_call_at) { problem.profile = 1 }
  }

  scenario
}

fn talk_times(run: Run) -> List<(Int, Int)> { run.talks().map(talk => (talk.start, talk.end)) }

test "callbacks keep their places through any number of closings" {
  scenario = with_callbacks([40, 41, 42, 43], accepting: [41, 42, 43])
  run = simulate_center(
    open_during([(0, 100), (200, 201), (230, 260), (300, 360), (900, 901)], scenario)
  )
  expect run.calls().map(call => call.answered_at) == [40, 200, 300, 900]
}

test "the rings widen while a line is closed" {
  var scenario = with_callbacks([70], accepting: [70])
  scenario.skills[0].rings = [Ring { after: 440, min_level: 1 }]
  expect talk_times(simulate_center(scenario)) == [(510, 570)]
}

test "a callback that's ringing when its line closes rings out" {
  var scenario = with_callbacks([30, 31], accepting: [31])
  scenario.profiles[1].miss_callback_chance = 1.0
  call = simulate_center(scenario).calls()[1]
  expect (call.outcome, call.ended_at) == (:missed_callback, 120)
}

test "a bad period is refused, even if another covers it" {
  expect simulate_center(
    open_during([(0, 100), each((50, 50), (60, 40))], closing_desk([]))
  ) fails Invalid { part: :skill, index: 0, fault: :empty_shift }
  expect simulate_center(
    open_during([each((-1, 100), (0, max_seconds + 1))], closing_desk([]))
  ) fails Invalid { part: :skill, index: 0, fault: :bad_seconds }
}
