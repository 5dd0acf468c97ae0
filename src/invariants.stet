// What's true of a Center between one event and the next. It's only for proofs, and never runs.

part of center

pub spec fn Center.is_sound(self) -> Bool { @is_sound_except(:nothing) }

// What an event has yet to see to, once its timer or recheck has been taken off the heap.
spec type Pending =
  | nothing
  | dial(Int)  // This problem is due to call, and its call isn't in the ledger yet.
  | line(Int)  // This skill's first caller may have no recheck.
  | hold(Int)  // This call may have no timer left to end its hold.

// The first three say that all the center holds is true, and the others that it forgets nothing.
// A new rule belongs in one of them, and every event then has to keep it.
spec fn Center.is_sound_except(self, pending: Pending) -> Bool {
  @records_agree()
    and @callers_match_records()
    and @timers_match_records()
    and @will_dial_every_problem(pending)
    and @will_recheck_every_line(pending)
    and @ends_every_hold_by_closing(pending)
}

// The lines, the ledger and the roster agree with each other, and with the calls' routes.
spec fn Center.records_agree(self) -> Bool {
  (calls, talks) = (@ledger.calls, @roster.talks)
  lost_waits_end_their_calls(@lines, calls)
    and has_one_wait_per_step(@lines, calls, @scenario)
    and waits_from_dialing(@lines, calls, @scenario)
    and talks_have_needed_skills(talks, calls, @scenario)
    and talks_answer_waits(talks, @lines, @scenario)
    and has_one_talk_per_answer(talks, @lines)
}

// Each call in progress is where the records say that it is, and no other is waiting or ringing.
spec fn Center.callers_match_records(self) -> Bool {
  callers_are_in_line(@callers, @lines, @ledger.calls)
    and only_callers_wait(@lines, @callers)
    and only_callers_ring(@lines, @callers, @ledger.calls)
    and scripts_follow_routes(@callers, @ledger.calls, @scenario)
    and @has_one_talk_per_step()
}

spec fn callers_are_in_line(callers: Map<Int, Caller>, lines: [Line], calls: [Call]) -> Bool {
  every call: Int {
    if callers.get(call) is some(caller) { caller.is_in_line(call, lines, calls) }
  }
}

// The call is in progress at the caller's step, and the wait at their place is their own.
spec fn Caller.is_in_line(self, call: Int, lines: [Line], calls: [Call]) -> Bool {
  0 <= call < calls.size
    and calls[call].outcome is :in_progress
    and calls[call].transfers == @step
    and @wait(lines) is some(wait)
    and wait.call == call
    and wait.status is :waiting | :answered(_)
}

spec fn Caller.wait(self, lines: [Line]) -> Wait? {
  (try lines.get((try @script.stages.get(@step)).skill)).waits.get(@place)
}

// Whoever is still waiting is a caller, and that's the only place where they're waiting.
spec fn only_callers_wait(lines: [Line], callers: Map<Int, Caller>) -> Bool {
  every skill, line in lines {
    every place, wait in line.waits {
      if wait.status is :waiting { stands_at(callers, wait.call, skill, place) }
    }
  }
}

// A wait that's marked as a missed callback is its caller's current one until the call rings out.
spec fn only_callers_ring(lines: [Line], callers: Map<Int, Caller>, calls: [Call]) -> Bool {
  every skill, line in lines {
    every place, wait in line.waits {
      if wait.missed_callback {
        calls.get(wait.call)?.outcome == :missed_callback
          or stands_at(callers, wait.call, skill, place)
      }
    }
  }
}

spec fn stands_at(callers: Map<Int, Caller>, call: Int, skill: Int, place: Int) -> Bool {
  callers.get(call) is some(caller)
    and caller.place == place
    and caller.script.stages.get(caller.step) is some(stage)
    and stage.skill == skill
}

spec fn scripts_follow_routes(
  callers: Map<Int, Caller>,
  calls: [Call],
  scenario: Scenario,
) -> Bool {
  every call: Int {
    if callers.get(call) is some(caller) {
      0 <= call < calls.size and caller.script.follows(scenario.route_for(calls[call].problem))
    }
  }
}

spec fn Center.has_one_talk_per_step(self) -> Bool {
  every call: Int {
    if @callers.get(call) is some(caller) {
      talks_of(@roster.talks, call) == caller.step + Int(@is_with_agent(call))
    }
  }
}

spec fn Center.timers_match_records(self) -> Bool {
  (every timer in @timers.items() { @expects(timer.event, timer.at) }) and @ends_each_talk_once()
}

// The records and the scenario call for this event, at this time.
spec fn Center.expects(self, event: Event, at: Int) -> Bool {
  match event {
    :talk_ends(call) | :rings_out(call) =>
      has_talk_ending(@roster.talks, call, at) and @is_ringing(call) == (event is :rings_out(_))
    :dials(problem) => 0 <= problem < @scenario.problems.size
      and (@ledger.histories[problem].calls > 0 or at == @scenario.problems[problem].first_call_at)
    :finds_line_closed(hold) | :line_closes(hold) =>
      @skill_for(hold) is some(skill) and not is_open(@scenario.skills, skill, at)
    :offer_due(_) | :patience_ends(_) => true
  }
}

spec fn has_talk_ending(talks: [Talk], call: Int, second: Int) -> Bool {
  any talk in talks { talk.call == call and talk.end == second }
}

// A timer only ends a talk that's under way, and no other timer ends it again.
spec fn Center.ends_each_talk_once(self) -> Bool {
  every call: Int {
    endings_for(@timers.items(), call) <= Int(@is_with_agent(call))
  }
}

spec fn endings_for(timers: [Timer], call: Int) -> Int {
  timers.count(timer => timer.event is :talk_ends(ending) | :rings_out(ending) and ending == call)
}

// Every problem has called, or else is due to just once, at its time. Unless `first_calls` is
// empty, a first call is on its way that will bring up the next.
spec fn Center.will_dial_every_problem(self, pending: Pending) -> Bool {
  @scenario.starts_every_problem()
    and (every timer in @first_calls {
      timer.event is :dials(_) and @expects(timer.event, timer.at)
    })
    and (every problem, history in @ledger.histories {
      if history.calls > 0 {
        dials_for(@first_calls, problem) == 0
      } else {
        dials_for(@first_calls, problem)
            + dials_for(@timers.items(), problem)
            + Int(pending == :dial(problem))
          == 1
      }
    })
    and (@first_calls.is_empty() or any problem, history in @ledger.histories {
      history.calls == 0 and dials_for(@first_calls, problem) == 0
    })
}

spec fn dials_for(timers: [Timer], problem: Int) -> Int {
  timers.count(timer => timer.event is :dials(dialed) and dialed == problem)
}

// The first caller in each line will be looked at by the time that anyone can answer them.
spec fn Center.will_recheck_every_line(self, pending: Pending) -> Bool {
  every skill, line in @lines {
    if pending != :line(skill) and line.first() is some(wait) {
      watches(@rechecks.items(), skill, wait.call, wait.joined_at, @roster, @scenario.skills, @now)
    }
  }
}

// Nobody has held in a closed line so far, and each caller who's holding has a timer that will end
// their hold by the time their line is closed.
spec fn Center.ends_every_hold_by_closing(self, pending: Pending) -> Bool {
  every skill, line in @lines {
    every wait in line.waits { @ends_hold_by_closing(skill, wait, pending) }
  }
}

spec fn Center.ends_hold_by_closing(self, skill: Int, wait: Wait, pending: Pending) -> Bool {
  every second in wait.joined_at..@scenario.horizon {
    if wait.offer is not :accepted and not is_open(@scenario.skills, skill, second) {
      if wait.left_at() is some(left) {
        left <= second
      } else {
        @now <= second
          and (pending == :hold(wait.call)
            or (@callers.get(wait.call) is some(caller)
              and ends_hold_by(@timers.items(), wait.call, caller.step, second)))
      }
    }
  }
}

spec fn ends_hold_by(timers: [Timer], call: Int, step: Int, second: Int) -> Bool {
  any timer in timers {
    timer.event is :patience_ends(hold) | :finds_line_closed(hold) | :line_closes(hold)
      and hold.call == call
      and hold.step == step
      and timer.at <= second
  }
}

// The rest say where one call stands, for what each event requires.

spec fn Center.current_wait(self, call: Int) -> Wait? { (try @callers.get(call)).wait(@lines) }

// The skill that the call's route needs at this step.
spec fn Center.skill_for(self, hold: Hold) -> Int? {
  @scenario.route_for((try @ledger.calls.get(hold.call)).problem).get(hold.step)?.skill
}

spec fn Center.is_on_hold(self, call: Int) -> Bool {
  @current_wait(call) is some(wait) and wait.status is :waiting and wait.offer is not :accepted
}

// An agent is talking to them, or is calling them back.
spec fn Center.is_with_agent(self, call: Int) -> Bool {
  @current_wait(call) is some(wait) and wait.status is :answered(_)
}

spec fn Center.is_ringing(self, call: Int) -> Bool {
  @current_wait(call) is some(wait) and wait.missed_callback
}

// The roster says that the call's talk ends at this second, and no timer will end it again.
spec fn Center.is_leaving_agent(self, call: Int) -> Bool {
  @is_with_agent(call)
    and has_talk_ending(@roster.talks, call, @now)
    and endings_for(@timers.items(), call) == 0
}

spec fn Center.is_in_closed_line(self, call: Int) -> Bool {
  @callers.get(call) is some(caller)
    and caller.script.stages.get(caller.step) is some(stage)
    and not is_open(@scenario.skills, stage.skill, @now)
}

// The line lets this call go ahead, and the rings admit a free agent after the call's own wait.
spec fn Center.can_go_ahead(self, skill: Int, place: Int) -> Bool {
  @lines.get(skill) is some(line)
    and line.may_go_ahead(place)
    and any agent in 0..@roster.agents.size {
      @roster.can_answer(agent, skill, line.waits[place].joined_at, @now)
    }
}
