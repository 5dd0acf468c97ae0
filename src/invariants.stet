// What's true of a Center between one event and the next. It's only for proofs, and never runs.

part of center

// Every problem has called at its time, or else is still due to.
pub spec fn Center.is_on_schedule(self) -> Bool { @is_on_schedule_with(none) }

// `dialing` is a problem whose timer has gone off, and whose call isn't in the ledger yet.
spec fn Center.is_on_schedule_with(self, dialing: Int?) -> Bool {
  is_heap(@timers.items(), is_sooner)
    and @scenario.starts_every_problem()
    and @ledger.histories.size == @scenario.problems.size
    and first_calls_are_on_time(@ledger.calls, @scenario.problems)
    and (every timer in @timers.items() { @is_on_time(timer) })
    and (every timer in @first_calls { timer.event is :dials(_) and @is_on_time(timer) })
    and (every problem, history in @ledger.histories {
      if history.calls > 0 {
        dials_for(@first_calls, problem) == 0
      } else {
        dials_for(@first_calls, problem)
            + dials_for(@timers.items(), problem)
            + Int(dialing == problem)
          == 1
      }
    })
    and (@first_calls.is_empty() or any problem, history in @ledger.histories {
      history.calls == 0 and dials_for(@first_calls, problem) == 0
    })
}

// If the timer is for a first call, it's set for the time that the scenario gives.
spec fn Center.is_on_time(self, timer: Timer) -> Bool {
  if timer.event is :dials(problem) {
    0 <= problem < min(@scenario.problems.size, @ledger.histories.size)
      and (@ledger.histories[problem].calls > 0
        or timer.at == @scenario.problems[problem].first_call_at)
  } else {
    true
  }
}

spec fn dials_for(timers: [Timer], problem: Int) -> Int {
  timers.count(timer => timer.event is :dials(dialed) and dialed == problem)
}

// Every first call is before the horizon, so they've all been made once no timer is.
proof fn nobody_is_due_after_the_horizon(center: Center) {
  require center.is_on_schedule()
  claim if center.timers.items().is_empty()
      or center.timers.items()[0].at >= center.scenario.horizon {
    every history in center.ledger.histories { history.calls > 0 }
  }

  if center.timers.items().is_empty() or center.timers.items()[0].at >= center.scenario.horizon {
    prove every timer in center.timers.items() { timer.at >= center.scenario.horizon }
  }
}

// The first caller in each line will be looked at by the time that anyone can answer them.
pub spec fn Center.is_watchful(self) -> Bool { @is_watchful_except(none) }

spec fn Center.is_watchful_except(self, excused: Int?) -> Bool {
  is_heap(@openings.items(), opens_sooner) and every skill, line in @lines {
    if skill != excused and line.first() is some(wait) {
      watches(@openings.items(), skill, wait.call, wait.joined_at, @roster, @scenario.skills, @now)
    }
  }
}

// Nobody has held in a closed line so far, and each caller who's holding has a timer that will end
// their hold by the time their line is closed.
pub spec fn Center.clears_closed_lines(self) -> Bool { @clears_closed_lines_except(none) }

// `excused` is a call whose timer has just gone off.
spec fn Center.clears_closed_lines_except(self, excused: Int?) -> Bool {
  every skill, line in @lines {
    every wait in line.waits {
      every second in wait.joined_at..@scenario.horizon {
        if wait.offer is not :accepted and not is_open(@scenario.skills, skill, second) {
          if wait.left_at() is some(left) {
            left <= second
          } else {
            @now <= second
              and (wait.call == excused
                or (@callers.get(wait.call) is some(caller)
                  and ends_hold_by(@timers.items(), wait.call, caller.step, second)))
          }
        }
      }
    }
  }
}

// Whoever is holding has a timer by the time their line closes, so none is in a closed line until
// the next timer goes off.
proof fn closed_lines_stay_clear_until_the_next_timer(center: Center) {
  require is_heap(center.timers.items(), is_sooner)
  claim if center.clears_closed_lines() {
    nobody_holds_while_closed(
      center.lines,
      center.scenario.skills,
      min(center.scenario.horizon, center.timers.peek()?.at else center.scenario.horizon),
    )
  }
}

spec fn ends_hold_by(timers: [Timer], call: Int, step: Int, second: Int) -> Bool {
  any timer in timers {
    timer.event is :patience_ends(hold) | :finds_line_closed(hold) | :line_closes(hold)
      and hold.call == call
      and hold.step == step
      and timer.at <= second
  }
}

spec fn keeps_hold_timers(before: [Timer], after: [Timer]) -> Bool {
  every call: Int {
    every step: Int {
      every second: Int {
        if ends_hold_by(before, call, step, second) { ends_hold_by(after, call, step, second) }
      }
    }
  }
}

// No open line has turned anyone away or cut them off, and no timer will make one do so.
pub spec fn Center.spares_open_lines(self) -> Bool {
  only_closed_lines_shut_out(@lines, @scenario.skills) and every timer in @timers.items() {
    if timer.event is :finds_line_closed(hold) | :line_closes(hold) {
      @ledger.calls.get(hold.call) is some(call)
        and @scenario.route_for(call.problem).get(hold.step) is some(step)
        and not is_open(@scenario.skills, step.skill, timer.at)
    }
  }
}

spec fn Center.is_in_closed_line(self, call: Int) -> Bool {
  @callers.get(call) is some(caller)
    and caller.script.stages.get(caller.step) is some(stage)
    and not is_open(@scenario.skills, stage.skill, @now)
}

pub spec fn Center.marks_priority(self) -> Bool {
  priority_follows_attempts(@lines, @ledger.calls, @scenario.skills)
}

pub spec fn Center.marks_dropped_calls(self) -> Bool {
  dropped_calls_have_dropped_waits(@lines, @ledger.calls)
}

// The line lets this call go ahead, and the rings admit a free agent after the call's own wait.
spec fn Center.can_go_ahead(self, skill: Int, place: Int) -> Bool {
  @lines.get(skill) is some(line)
    and line.may_go_ahead(place)
    and any agent in 0..@roster.agents.size {
      @roster.can_answer(agent, skill, line.waits[place].joined_at, @now)
    }
}

// The callers, their timers, the lines, the ledger and the roster all tell the same story.
pub spec fn Center.is_consistent(self) -> Bool {
  @lines.size == @scenario.skills.size
    and callers_are_in_line(@callers, @lines, @ledger.calls)
    and only_callers_wait(@lines, @callers)
    and @ends_only_talks()
    and hang_ups_are_abandoned_calls(@lines, @ledger.calls)
    and closed_waits_are_closed_calls(@lines, @ledger.calls)
}

// Each call has had the waits and the talks that its route asks for, as far as it has come.
pub spec fn Center.follows_routes(self) -> Bool {
  scripts_follow_routes(@callers, @ledger.calls, @scenario)
    and has_one_wait_per_step(@lines, @ledger.calls, @scenario)
    and waits_from_dialing(@lines, @ledger.calls, @scenario)
    and @has_one_talk_per_step()
    and talks_have_needed_skills(@roster.talks, @ledger.calls, @scenario)
    and @roster.agents == @scenario.agents
    and @roster.skills == @scenario.skills
    and talks_answer_waits(@roster.talks, @lines, @scenario)
    and has_one_talk_per_answer(@roster.talks, @lines)
}

spec fn Center.has_one_talk_per_step(self) -> Bool {
  every call: Int {
    if @callers.get(call) is some(caller) {
      talks_of(@roster.talks, call) == caller.step + Int(@is_with_agent(call))
    }
  }
}

spec fn scripts_follow_routes(
  callers: Map<Int, Caller>,
  calls: [Call],
  scenario: Scenario,
) -> Bool {
  every call: Int {
    if callers.get(call) is some(caller) {
      0 <= call < calls.size and caller.script.follows(scenario.route_for(calls[call].problem))
    }
  }
}

spec fn callers_are_in_line(callers: Map<Int, Caller>, lines: [Line], calls: [Call]) -> Bool {
  every call: Int {
    if callers.get(call) is some(caller) { caller.is_in_line(call, lines, calls) }
  }
}

// The call is in progress at the caller's step, and the wait at their place is their own.
spec fn Caller.is_in_line(self, call: Int, lines: [Line], calls: [Call]) -> Bool {
  0 <= call < calls.size
    and calls[call].outcome is :in_progress
    and calls[call].transfers == @step
    and @wait(lines) is some(wait)
    and wait.call == call
    and wait.status is :waiting | :answered(_)
}

spec fn Caller.wait(self, lines: [Line]) -> Wait? {
  (try lines.get((try @script.stages.get(@step)).skill)).waits.get(@place)
}

// Whoever is still waiting is a caller, and that's the only place where they're waiting.
spec fn only_callers_wait(lines: [Line], callers: Map<Int, Caller>) -> Bool {
  every skill, line in lines {
    every place, wait in line.waits {
      if wait.status is :waiting {
        callers.get(wait.call) is some(caller)
          and caller.place == place
          and caller.script.stages.get(caller.step) is some(stage)
          and stage.skill == skill
      }
    }
  }
}

// A timer only ends a talk that's under way, and only once.
spec fn Center.ends_only_talks(self) -> Bool {
  every call: Int {
    endings_for(@timers.items(), call) <= Int(@is_with_agent(call))
  }
}

// A call only leaves an agent at a second when the roster says that a talk of its ends.
pub spec fn Center.ends_talks_on_time(self) -> Bool {
  every timer in @timers.items() {
    if timer.event is :talk_ends(call) | :rings_out(call) {
      has_talk_ending(@roster.talks, call, timer.at)
    }
  }
}

spec fn has_talk_ending(talks: [Talk], call: Int, second: Int) -> Bool {
  any talk in talks { talk.call == call and talk.end == second }
}

// A call with an agent will ring out exactly when its wait is marked. Any other marked wait belongs
// to a call that has rung out, and each of those calls has one.
pub spec fn Center.marks_missed_callbacks(self) -> Bool {
  (every timer in @timers.items() {
    if timer.event is :talk_ends(call) | :rings_out(call) {
      @is_ringing(call) == (timer.event is :rings_out(_))
    }
  })
    and (every index, call in @ledger.calls {
      if call.outcome is :missed_callback { has_missed_callback(@lines, index) }
    })
    and every skill, line in @lines {
      every place, wait in line.waits {
        if wait.missed_callback {
          @ledger.calls.get(wait.call)?.outcome == :missed_callback
            or (@callers.get(wait.call) is some(caller)
              and caller.place == place
              and caller.script.stages.get(caller.step)?.skill == skill)
        }
      }
    }
}

spec fn Center.is_ringing(self, call: Int) -> Bool {
  @callers.get(call) is some(caller) and caller.wait(@lines) is some(wait) and wait.missed_callback
}

spec fn Center.is_on_hold(self, call: Int) -> Bool {
  @callers.get(call) is some(caller)
    and caller.wait(@lines) is some(wait)
    and wait.status is :waiting
    and wait.offer is not :accepted
}

// An agent is talking to them, or is calling them back.
spec fn Center.is_with_agent(self, call: Int) -> Bool {
  @callers.get(call) is some(caller)
    and caller.wait(@lines) is some(wait)
    and wait.status is :answered(_)
}

// The call's time with an agent is over, and no other timer will end it again.
spec fn Center.is_leaving_agent(self, call: Int) -> Bool {
  @is_with_agent(call) and endings_for(@timers.items(), call) == 0
}

spec fn endings_for(timers: [Timer], call: Int) -> Int {
  timers.count(timer => timer.event is :talk_ends(ending) | :rings_out(ending) and ending == call)
}

proof fn no_timer_ends(timers: [Timer], call: Int) {
  require endings_for(timers, call) == 0
  claim every timer in timers {
    if timer.event is :talk_ends(ending) | :rings_out(ending) { ending != call }
  }
}

spec fn have_same_endings(before: [Timer], after: [Timer]) -> Bool {
  every call: Int { endings_for(after, call) == endings_for(before, call) }
}

spec fn adds_no_ending(before: [Timer], after: [Timer]) -> Bool {
  every timer in after {
    if timer.event is :talk_ends(_) | :rings_out(_) { before.has(timer) }
  }
}

// The timers added since `before` will end this hold by the time its line is closed. None of them
// takes an open line for a closed one, or ends a talk.
spec fn Center.has_added_hold_timers(self, before: [Timer], hold: Hold, skill: Int) -> Bool {
  after = @timers.items()
  have_same_endings(before, after)
    and adds_no_ending(before, after)
    and keeps_hold_timers(before, after)
    and (every second: Int {
      if @now <= second and not is_open(@scenario.skills, skill, second) {
        ends_hold_by(after, hold.call, hold.step, second)
      }
    })
    and every timer in after {
      if timer.event is :finds_line_closed(closed) | :line_closes(closed) {
        before.has(timer) or (closed == hold and not is_open(@scenario.skills, skill, timer.at))
      }
    }
}

spec fn have_same_losses(before: [Line], after: [Line]) -> Bool {
  after.sum(line => hang_ups(line)) == before.sum(line => hang_ups(line))
    and after.sum(line => turn_aways(line)) == before.sum(line => turn_aways(line))
    and after.sum(line => cut_offs(line)) == before.sum(line => cut_offs(line))
}
