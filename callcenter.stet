// Simulates a call center whose unresolved customers call again.

import ./src/agreement {
  counts_every_problem, every_problem_is_counted, first_calls_are_on_time,
  lost_waits_end_their_calls, has_one_new_call_each, has_one_talk_per_answer, has_one_wait_per_step,
  missed_callbacks_are_marked, no_unserved_call_is_in_time, nobody_holds_while_closed,
  only_closed_lines_shut_out, priority_follows_attempts, talks_answer_waits,
  talks_have_needed_skills, waits_from_dialing,
}
import ./src/center { Center }
import ./src/figures { CallFigures, LineFigures, ProblemFigures }
import ./src/hours { Hours }
import ./src/ledger { Call, History, Ledger, is_each_counted_once }
import ./src/line {
  Line, Wait, is_in_joining_order, is_served_in_turn, no_callback_is_lost,
  only_dialed_callbacks_are_missed,
}
import ./src/period { Period, counts_by_position, joined_in, positions_dialed_in }
import ./src/roster { Roster, Talk, is_one_at_a_time, is_skilled_and_on_shift }
import ./src/scenario { Scenario, is_open }
import ./src/service_level {
  are_slowest_answers, has_every_wait_in_time, in_time_count, is_within, leaves_out_unserved_calls,
  slowest_answers_of,
}
import ./src/validation { Invalid, validate }

// All that happened in one simulation. It never changes, and keeps nothing of the host's.
pub type Run {
  horizon: Int,
  ledger: Ledger,
  lines: List<Line>,
  hours: List<Hours>,
  roster: Roster,
  // There's one for each call, so that a short period's service level needn't search the lines.
  slowest_answers: List<Int?>,
}
  claim are_slowest_answers(@slowest_answers, @lines)
  claim leaves_out_unserved_calls(@slowest_answers, @ledger.calls)

// Runs the scenario up to its horizon.
export fn simulate_center(scenario: Scenario) -> Run fails Invalid {
  claim succeeds == scenario.is_valid()

  // The talks agree with the agents, the routes and the lines.
  claim if succeeds {
    every talk in result.talks() { is_skilled_and_on_shift(talk, scenario.agents) }
  }

  claim if succeeds {
    talks_have_needed_skills(result.talks(), result.calls(), scenario)
      and talks_answer_waits(result.talks(), result.lines, scenario)
      and has_one_talk_per_answer(result.talks(), result.lines)
  }

  // No talk starts in a closed line, and no callback is dialed in one.
  claim if succeeds {
    every talk in result.talks() { is_open(scenario.skills, talk.skill, talk.start) }
  }

  claim if succeeds {
    nobody_holds_while_closed(result.lines, scenario.skills, scenario.horizon)
      and only_closed_lines_shut_out(result.lines, scenario.skills)
  }

  // The lines agree with the calls.
  claim if succeeds {
    result.lines.size == scenario.skills.size
      and has_one_wait_per_step(result.lines, result.calls(), scenario)
      and waits_from_dialing(result.lines, result.calls(), scenario)
      and lost_waits_end_their_calls(result.lines, result.calls())
      and missed_callbacks_are_marked(result.lines, result.calls())
  }

  // `waits` claims that only priority takes a call out of turn, and this says which calls have it.
  claim if succeeds {
    priority_follows_attempts(result.lines, result.calls(), scenario.skills)
  }

  // The calls agree with the problems that were given.
  claim if succeeds {
    result.histories().size == scenario.problems.size
      and has_one_new_call_each(result.calls(), scenario.problems.size)
      and first_calls_are_on_time(result.calls(), scenario.problems)
      and counts_every_problem(result.calls(), scenario.problems)
  }

  validate(scenario)
  var center = Center(scenario)
  while center.advance() {
    invariant center.is_sound() and identical(center.scenario, scenario)
  }

  proof every_problem_is_counted(center.ledger.calls, scenario.problems)
  slowest_answers = slowest_answers_of(center.lines, center.ledger.calls.size)
  proof no_unserved_call_is_in_time(center.lines, center.ledger.calls, slowest_answers)
  Run {
    horizon: scenario.horizon,
    ledger: center.ledger,
    lines: center.lines,
    hours: center.hours,
    roster: center.roster,
    slowest_answers,
  }
}

// Returns the figures for the calls that were dialed in the period. A call is served in time if
// each of its waits was answered within `target_wait` seconds, and it missed no callback.
export fn Run.by_call(self, period: Period, target_wait: Int) -> CallFigures {
  spec dialed = @calls().filter(call => period.has(call.dialed_at))

  claim result.offered == dialed.size
  claim result.abandoned == dialed.count(call => call.outcome is :abandoned)
  claim result.turned_away == dialed.count(call => call.outcome is :turned_away)
  claim result.cut_off == dialed.count(call => call.outcome is :cut_off)
  claim result.first_calls == dialed.count(call => call.reason is :new_problem)
  claim result.adds_up()

  // No wait is hidden from the service level, whichever line it was in and whenever it began.
  claim result.served_in_time == range_list(0, @calls().size).count(
    call => period.has(@calls()[call].dialed_at)
      and has_every_wait_in_time(@lines, call, target_wait)
  )

  // Without this step, that claim needs the longer search.
  proof count_same(
    range_list(0, @calls().size),
    call => period.has(@calls()[call].dialed_at) and is_within(@slowest_answers[call], target_wait),
    call => period.has(@calls()[call].dialed_at)
      and has_every_wait_in_time(@lines, call, target_wait),
  )

  (start, end) = positions_dialed_in(@ledger.calls, period)
  proof counts_by_position(
    @slowest_answers,
    start,
    end,
    @calls().size,
    slowest => is_within(slowest, target_wait),
  )
  CallFigures.of(@ledger.calls[start..end], @slowest_answers[start..end], target_wait, @horizon)
}

// Returns the figures for the problems whose first call was dialed in the period.
export fn Run.by_problem(self, period: Period) -> ProblemFigures {
  spec dialed = @calls().filter(call => period.has(call.dialed_at))

  claim result.opened == dialed.count(call => call.reason is :new_problem)
  claim result.opened == result.resolved + result.gave_up + result.still_open
  claim result.called_again == dialed.count(
    first => first.reason is :new_problem
      and @calls().count(call => call.problem == first.problem) > 1
  )

  // A problem is resolved exactly when one of its calls fixed it.
  claim result.resolved == dialed.count(
    first => first.reason is :new_problem
      and @calls().count(call => call.problem == first.problem and call.outcome is :fixed) > 0
  )

  // A hang-up stays in its problem's figures, whatever came of the problem later.
  claim result.ever_abandoned == dialed.count(
    first => first.reason is :new_problem
      and @calls().count(call => call.problem == first.problem and call.outcome is :abandoned) > 0
  )

  // So does a call that was turned away or cut off.
  claim result.ever_closed_out == dialed.count(
    first => first.reason is :new_problem
      and @calls()
          .count(call => call.problem == first.problem and call.outcome is :turned_away | :cut_off)
        > 0
  )

  // Without this step, the claim about `resolved` needs the longer search.
  prove every first in dialed {
    (@histories().get(first.problem) is some(history) and history.fate is :resolved(_))
      == (@calls().count(call => call.problem == first.problem and call.outcome is :fixed) > 0)
  }

  (start, end) = positions_dialed_in(@ledger.calls, period)
  ProblemFigures.of(@ledger.calls[start..end], @ledger.histories)
}

// Returns the figures for those who joined a skill's line in the period, or none if there's no such
// skill.
export fn Run.by_line(self, skill: Int, period: Period, target_wait: Int) -> LineFigures? {
  claim (result is none) == (@waits(skill) is none)
  claim if result is some(figures) and @waits(skill) is some(waits) {
    figures.accounts_for(waits.filter(wait => period.has(wait.joined_at)))
  }

  // A dashboard can work this figure out from the waits.
  claim if result is some(figures) and @waits(skill) is some(waits) {
    figures.answered_in_time
      == in_time_count(waits.filter(wait => period.has(wait.joined_at)), target_wait)
  }

  LineFigures.of(joined_in(try @waits(skill), period), @hours[skill], target_wait, @horizon)
}

// Every call, in the order that it was dialed. Waits and talks name a call by its position here.
export fn Run.calls(self) -> [Call] {
  claim is_each_counted_once(result, @histories().size)

  @ledger.calls
}

// What became of each problem, in the scenario's order.
export fn Run.histories(self) -> [History] {
  claim every problem, history in result { history.matches(@ledger.calls, problem) }

  @ledger.histories
}

// All that the agents did, in the order that they started it.
export fn Run.talks(self) -> [Talk] {
  claim is_one_at_a_time(result)

  @roster.talks
}

// Everyone who stood in a skill's line, in the order that they joined, or none if there's no such
// skill.
export fn Run.waits(self, skill: Int) -> [Wait]? {
  claim (result is not none) == (0 <= skill < @lines.size)
  claim if result is some(waits) { waits == @lines[skill].waits }
  claim if result is some(waits) { is_in_joining_order(waits) }
  claim if result is some(waits) {
    is_served_in_turn(waits, @lines[skill].has_priority) and no_callback_is_lost(waits)
  }

  claim if result is some(waits) { only_dialed_callbacks_are_missed(waits) }

  (try @lines.get(skill)).waits
}
