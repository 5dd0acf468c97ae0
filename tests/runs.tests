// Ways for tests to read a run.

import /callcenter { Run, simulate_center }
import /src/figures { LineFigures }
import /src/line { Wait }
import /src/period { Period }
import /src/scenario { Scenario }

// All of a run that has the samples' horizon.
pub const whole_run = Period { from: 0, until: 1000 }

pub fn talk_times(run: Run) -> List<(Int, Int)> { run.talks().map(talk => (talk.start, talk.end)) }

pub fn waits_in(run: Run, skill: Int) -> [Wait] {
  run.waits(skill) else panic("every skill has a line")
}

pub fn line_figures(run: Run, skill: Int, target_wait: Int = 20) -> LineFigures {
  run.by_line(skill, whole_run, target_wait) else panic("every skill has a line")
}

pub fn expect_same_run(a: Scenario, b: Scenario) {
  (first, second) = (simulate_center(a), simulate_center(b))
  expect first.talks() == second.talks()
  expect first.calls() == second.calls()
  expect first.histories() == second.histories()
  for skill in 0..a.skills.size { expect first.waits(skill) == second.waits(skill) }
}
