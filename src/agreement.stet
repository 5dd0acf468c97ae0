// The rules that join a run's records to each other, and to its scenario.

import ./ledger { Call, Outcome }
import ./line { Line, Loss, Wait }
import ./period { Period }
import ./roster { Roster, Talk }
import ./routing { is_eligible }
import ./scenario { Problem, Scenario, Skill, Step, is_open }
import ./service_level { are_slowest_answers, has_every_wait_in_time, leaves_out_unserved_calls }

// A wait that's lost in any line ends its call in the same way at that second, and each kind of
// loss has as many calls as waits.
pub spec fn lost_waits_end_their_calls(lines: [Line], calls: [Call]) -> Bool {
  (every line in lines {
    every wait in line.waits {
      calls.get(wait.call) is some(call)
        and (wait.loss() is none
          or (loss_of(call.outcome) == wait.loss() and call.ended_at == wait.left_at()))
    }
  }) and every loss: Loss { lost_calls(calls, loss) == lost_waits(lines, loss) }
}

spec fn lost_calls(calls: [Call], loss: Loss) -> Int {
  calls.count(call => loss_of(call.outcome) == loss)
}

pub spec fn lost_waits(lines: [Line], loss: Loss) -> Int {
  lines.sum(line => line.waits.count(wait => wait.loss() == loss))
}

pub spec fn loss_of(outcome: Outcome) -> Loss? {
  match outcome {
    :abandoned => :abandoned
    :turned_away => :turned_away
    :cut_off => :cut_off
    :in_progress | :fixed | :not_fixed | :missed_callback => none
  }
}

// Every call that ended in a loss has a wait that did.
pub spec fn lost_calls_have_lost_waits(lines: [Line], calls: [Call]) -> Bool {
  every index, call in calls {
    if loss_of(call.outcome) is not none { has_lost_wait(lines, index) }
  }
}

pub spec fn has_lost_wait(lines: [Line], call: Int) -> Bool {
  any line in lines {
    any wait in line.waits { wait.call == call and wait.loss() is not none }
  }
}

// A call that ended as a missed callback has a wait that says so. Any other call that has such a
// wait is still in progress.
pub spec fn missed_callbacks_are_marked(lines: [Line], calls: [Call]) -> Bool {
  missed_callbacks_have_marked_waits(lines, calls) and every line in lines {
    every wait in line.waits {
      if wait.missed_callback {
        0 <= wait.call < calls.size and calls[wait.call].outcome is :missed_callback | :in_progress
      }
    }
  }
}

pub spec fn missed_callbacks_have_marked_waits(lines: [Line], calls: [Call]) -> Bool {
  every index, call in calls {
    if call.outcome is :missed_callback { has_missed_callback(lines, index) }
  }
}

pub spec fn has_missed_callback(lines: [Line], call: Int) -> Bool {
  any line in lines {
    any wait in line.waits { wait.call == call and wait.missed_callback }
  }
}

pub proof fn no_unserved_call_is_in_time(lines: [Line], calls: [Call], slowest_answers: [Int?]) {
  require lost_calls_have_lost_waits(lines, calls) and missed_callbacks_are_marked(lines, calls)
  require slowest_answers.size == calls.size and are_slowest_answers(slowest_answers, lines)
  claim leaves_out_unserved_calls(slowest_answers, calls)

  prove every call, slowest in slowest_answers {
    if slowest is some(seconds) { has_every_wait_in_time(lines, call, seconds) }
  }
}

// A call has one wait for each step of its route that it has reached, in that step's line. So
// accepting a callback neither adds a wait nor takes one away.
pub spec fn has_one_wait_per_step(lines: [Line], calls: [Call], scenario: Scenario) -> Bool {
  every index, call in calls {
    every skill, line in lines {
      waits_of(line, index) == visits(scenario.route_for(call.problem), call.transfers + 1, skill)
    }
  }
}

pub spec fn waits_of(line: Line, call: Int) -> Int { line.waits.count(wait => wait.call == call) }

// Counts how many of a route's first steps need the skill.
pub spec fn visits(route: [Step], steps: Int, skill: Int) -> Int {
  route[..steps.clamp(0, route.size)].count(step => step.skill == skill)
}

// Every call has a wait in its first line that dates from the second when it was dialed.
pub spec fn waits_from_dialing(lines: [Line], calls: [Call], scenario: Scenario) -> Bool {
  every index, call in calls {
    scenario.route_for(call.problem).first() is some(step)
      and 0 <= step.skill < lines.size
      and has_joined(lines[step.skill], index, call.dialed_at)
  }
}

pub spec fn has_joined(line: Line, call: Int, second: Int) -> Bool {
  any wait in line.waits { wait.call == call and wait.joined_at == second }
}

// A call's first talk has the first skill on its route, its second talk the second, and so on.
pub spec fn talks_have_needed_skills(talks: [Talk], calls: [Call], scenario: Scenario) -> Bool {
  every index, talk in talks {
    0 <= talk.call < calls.size
      and scenario.route_for(calls[talk.call].problem).get(talks_of(talks[..index], talk.call))
        is some(step)
      and step.skill == talk.skill
  }
}

pub spec fn talks_of(talks: [Talk], call: Int) -> Int { talks.count(talk => talk.call == call) }

// Nobody reaches an agent except through the line, and after a wait that makes that agent eligible.
pub spec fn talks_answer_waits(talks: [Talk], lines: [Line], scenario: Scenario) -> Bool {
  every talk in talks {
    0 <= talk.skill < lines.size
      and any wait in lines[talk.skill].waits { answers(talk, wait, scenario) }
  }
}

// Each line has as many answered waits as its skill has talks, so no talk goes unrecorded.
pub spec fn has_one_talk_per_answer(talks: [Talk], lines: [Line]) -> Bool {
  every skill, line in lines {
    talks.count(talk => talk.skill == skill)
      == line.waits.count(wait => wait.status is :answered(_))
  }
}

spec fn answers(talk: Talk, wait: Wait, scenario: Scenario) -> Bool {
  wait.call == talk.call
    and wait.status == :answered(talk.start)
    and 0 <= talk.agent < scenario.agents.size
    and 0 <= talk.skill < scenario.skills.size
    and is_eligible(
      scenario.agents[talk.agent],
      talk.skill,
      scenario.skills[talk.skill].rings,
      talk.start - wait.joined_at,
    )
}

// No agent can answer anyone who's waiting in an open line, whether they're first in it or not.
pub spec fn leaves_nobody_waiting(
  roster: Roster,
  lines: [Line],
  skills: [Skill],
  second: Int,
) -> Bool {
  every skill, line in lines {
    every wait in line.waits {
      every agent in 0..roster.agents.size {
        wait.status is not :waiting
          or not is_open(skills, skill, second)
          or not roster.can_answer(agent, skill, wait.joined_at, second)
      }
    }
  }
}

// A wait has priority exactly when its line has the setting, and its call's attempt has reached it.
pub spec fn priority_follows_attempts(lines: [Line], calls: [Call], skills: [Skill]) -> Bool {
  lines.size == skills.size and every skill, line in lines {
    every place, wait in line.waits {
      calls.get(wait.call) is some(call)
        and line.has_priority.get(place)
          == (skills[skill].priority_from_attempt is some(attempt) and call.attempt >= attempt)
    }
  }
}

// Up to `until`, nobody without a callback stays in a line past a second when it's closed.
pub spec fn nobody_holds_while_closed(lines: [Line], skills: [Skill], until: Int) -> Bool {
  every skill, line in lines {
    every wait in line.waits {
      every second in wait.joined_at..until {
        if wait.offer is not :accepted and not is_open(skills, skill, second) {
          wait.left_at() is some(left) and left <= second
        }
      }
    }
  }
}

// Nobody is turned away or cut off by a line that's open.
pub spec fn only_closed_lines_shut_out(lines: [Line], skills: [Skill]) -> Bool {
  every skill, line in lines {
    every wait in line.waits {
      if wait.status is :turned_away(at) | :cut_off(at) { not is_open(skills, skill, at) }
    }
  }
}

pub spec fn first_calls_are_on_time(calls: [Call], problems: [Problem]) -> Bool {
  every call in calls {
    0 <= call.problem < problems.size
      and (call.reason is not :new_problem
        or call.dialed_at == problems[call.problem].first_call_at)
  }
}

// In every period, there's one new call for each problem that the scenario starts then.
pub spec fn counts_every_problem(calls: [Call], problems: [Problem]) -> Bool {
  every period: Period {
    calls.count(call => call.reason is :new_problem and period.has(call.dialed_at))
      == problems.count(problem => period.has(problem.first_call_at))
  }
}

pub proof fn every_problem_is_counted(calls: [Call], problems: [Problem]) {
  require first_calls_are_on_time(calls, problems) and has_one_new_call_each(calls, problems.size)
  claim counts_every_problem(calls, problems)

  prove every period: Period {
    calls.count(call => call.reason is :new_problem and period.has(call.dialed_at))
      == problems.count(problem => period.has(problem.first_call_at))
  } by {
    counts_first_problems(calls, problems, period, problems.size)
  }
}

proof fn counts_first_problems(calls: [Call], problems: [Problem], period: Period, count: Int) {
  require first_calls_are_on_time(calls, problems) and has_one_new_call_each(calls, problems.size)
  require 0 <= count <= problems.size
  claim calls.count(
    call => call.problem < count and call.reason is :new_problem and period.has(call.dialed_at)
  ) == problems[..count].count(problem => period.has(problem.first_call_at))

  if count > 0 {
    last = count - 1
    counts_first_problems(calls, problems, period, last)
    prove calls.count(
      call => call.problem < count and call.reason is :new_problem and period.has(call.dialed_at)
    )
      == calls.count(
        call => call.problem < last and call.reason is :new_problem and period.has(call.dialed_at)
      )
        + calls.count(
          call => call.problem == last
            and call.reason is :new_problem
            and period.has(call.dialed_at)
        )
    prove calls.count(
      call => call.problem == last and call.reason is :new_problem and period.has(call.dialed_at)
    )
      == if period.has(problems[last].first_call_at) {
        calls.count(call => call.problem == last and call.reason is :new_problem)
      } else {
        0
      }
  }
}

pub spec fn has_one_new_call_each(calls: [Call], problem_count: Int) -> Bool {
  every problem in 0..problem_count {
    calls.count(call => call.problem == problem and call.reason is :new_problem) == 1
  }
}
