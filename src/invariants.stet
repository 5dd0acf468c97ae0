// What's true of a Center between one event and the next. It's only for proofs, and never runs.

part of center

// Every problem has called at its time, or else is still due to.
pub spec fn Center.is_on_schedule(self) -> Bool { @is_on_schedule_with(none) }

// `dialing` is a problem whose timer has gone off, and whose call isn't in the ledger yet.
spec fn Center.is_on_schedule_with(self, dialing: Int?) -> Bool {
  is_heap(@timers.items(), is_sooner)
    and @scenario.starts_every_problem()
    and @ledger.histories.size == @scenario.problems.size
    and first_calls_are_on_time(@ledger.calls, @scenario.problems)
    and (every timer in @timers.items() { @is_on_time(timer) })
    and (every timer in @first_calls { timer.event is :dials(_) and @is_on_time(timer) })
    and (every problem, history in @ledger.histories {
      if history.calls > 0 {
        dials_for(@first_calls, problem) == 0
      } else {
        dials_for(@first_calls, problem)
            + dials_for(@timers.items(), problem)
            + Int(dialing == problem)
          == 1
      }
    })
    and (@first_calls.is_empty() or any problem, history in @ledger.histories {
      history.calls == 0 and dials_for(@first_calls, problem) == 0
    })
}

// If the timer is for a first call, it's set for the time that the scenario gives.
spec fn Center.is_on_time(self, timer: Timer) -> Bool {
  if timer.event is :dials(problem) {
    0 <= problem < min(@scenario.problems.size, @ledger.histories.size)
      and (@ledger.histories[problem].calls > 0
        or timer.at == @scenario.problems[problem].first_call_at)
  } else {
    true
  }
}

spec fn dials_for(timers: [Timer], problem: Int) -> Int {
  timers.count(timer => timer.event is :dials(dialed) and dialed == problem)
}

// Every first call is before the horizon, so they've all been made once no timer is.
proof fn nobody_is_due_after_the_horizon(center: Center) {
  require center.is_on_schedule()
  claim if center.timers.items().is_empty()
      or center.timers.items()[0].at >= center.scenario.horizon {
    every history in center.ledger.histories { history.calls > 0 }
  }

  if center.timers.items().is_empty() or center.timers.items()[0].at >= center.scenario.horizon {
    heap_root_is_minimum(center.timers.items(), is_sooner)
    prove every timer in center.timers.items() { timer.at >= center.scenario.horizon }
    prove every problem, history in center.ledger.histories {
      history.calls > 0 or dials_for(center.timers.items(), problem) == 0
    }

    prove center.first_calls.is_empty()
  }
}
