// Works out every figure the slow way, one record at a time, from what the plain model recorded.
// It shares no code with src/figures.stet, and doesn't use the problems' histories.

import /src/figures { CallFigures, LineFigures, ProblemFigures }
import /src/ledger { Call }
import /src/line { Wait }
import /src/period { Period }
import ./model { Model }

fn is_within(period: Period, second: Int) -> Bool {
  second >= period.from and second < period.until
}

fn is_in_time(wait: Wait, target_wait: Int) -> Bool {
  is_picked_up = not wait.missed_callback
  is_picked_up and wait.status is :answered(at) and at <= wait.joined_at + target_wait
}

fn calls_about(model: Model, problem: Int) -> List<Call> {
  model.calls.filter(call => call.problem == problem)
}

pub fn tally_calls(model: Model, period: Period, target_wait: Int) -> CallFigures {
  var figures = CallFigures {
    offered: 0,
    first_calls: 0,
    repeat_calls: 0,
    repeats_after_abandoning: 0,
    fixed: 0,
    not_fixed: 0,
    abandoned: 0,
    missed_callbacks: 0,
    turned_away: 0,
    cut_off: 0,
    in_progress: 0,
    served_in_time: 0,
    transferred: 0,
    took_callback: 0,
    total_wait: 0,
    longest_wait: 0,
  }

  for index, call in model.calls {
    if not is_within(period, call.dialed_at) { continue }
    figures.offered += 1

    if model.calls[..index].last_where(earlier => earlier.problem == call.problem) is some(last) {
      figures.repeat_calls += 1
      if last.outcome is :abandoned { figures.repeats_after_abandoning += 1 }
    } else {
      figures.first_calls += 1
    }

    match call.outcome {
      :fixed => figures.fixed += 1
      :not_fixed => figures.not_fixed += 1
      :abandoned => figures.abandoned += 1
      :missed_callback => figures.missed_callbacks += 1
      :turned_away => figures.turned_away += 1
      :cut_off => figures.cut_off += 1
      :in_progress => figures.in_progress += 1
    }

    waits = model.waits.map(entry => entry.1).filter(wait => wait.call == index)
    if waits.size > 1 { figures.transferred += 1 }
    if waits.any(wait => wait.offer is :accepted) { figures.took_callback += 1 }

    var waited = 0
    for second in call.dialed_at..model.scenario.horizon {
      if call.answered_at == second or call.ended_at == second { break }
      waited += 1
    }

    figures.total_wait += waited
    figures.longest_wait = max(figures.longest_wait, waited)
    if waits.all(wait => is_in_time(wait, target_wait)) { figures.served_in_time += 1 }
  }

  figures
}

pub fn tally_problems(model: Model, period: Period) -> ProblemFigures {
  var figures = ProblemFigures {}
  for index, problem in model.scenario.problems {
    if not is_within(period, problem.first_call_at) { continue }
    calls = calls_about(model, index)
    figures.opened += 1
    figures.calls += calls.size
    if calls.size >= 2 { figures.called_again += 1 }
    if calls.any(call => call.outcome is :abandoned) { figures.ever_abandoned += 1 }
    if calls.any(call => call.outcome is :turned_away | :cut_off) { figures.ever_closed_out += 1 }
    if calls[0].outcome is :fixed { figures.resolved_on_first_call += 1 }

    last = calls[calls.size - 1]
    if last.outcome is :fixed and last.ended_at is some(fixed_at) {
      figures.resolved += 1
      figures.total_seconds_to_resolve += fixed_at - problem.first_call_at
    } else if last.outcome is :in_progress or model.means_to_call(index) {
      figures.still_open += 1
    } else {
      figures.gave_up += 1
    }
  }

  figures
}

pub fn tally_line(model: Model, skill: Int, period: Period, target_wait: Int) -> LineFigures {
  var figures = LineFigures {
    joined: 0,
    answered: 0,
    abandoned: 0,
    turned_away: 0,
    cut_off: 0,
    still_waiting: 0,
    answered_in_time: 0,
    callbacks_offered: 0,
    callbacks_accepted: 0,
    total_wait: 0,
    wait_while_closed: 0,
  }

  for (line, wait) in model.waits {
    if line != skill or not is_within(period, wait.joined_at) { continue }
    figures.joined += 1
    if is_in_time(wait, target_wait) { figures.answered_in_time += 1 }
    if wait.offer is :accepted | :declined { figures.callbacks_offered += 1 }
    if wait.offer is :accepted { figures.callbacks_accepted += 1 }

    for second in wait.joined_at..model.scenario.horizon {
      if wait.left_at() == second { break }
      if not model.is_open(skill, second) { figures.wait_while_closed += 1 }
    }

    match wait.status {
      :waiting => {
        figures.still_waiting += 1
        figures.total_wait += model.scenario.horizon - wait.joined_at
      }
      :abandoned(at) => {
        figures.abandoned += 1
        figures.total_wait += at - wait.joined_at
      }
      :turned_away(_) => figures.turned_away += 1
      :cut_off(at) => {
        figures.cut_off += 1
        figures.total_wait += at - wait.joined_at
      }
      :answered(at) => {
        figures.answered += 1
        figures.total_wait += at - wait.joined_at
      }
    }
  }

  figures
}
