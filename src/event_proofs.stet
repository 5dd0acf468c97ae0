// What the parts of an event change, and the lemmas that show it leaves a Center sound.

part of center

spec fn keeps_hold_timers(before: [Timer], after: [Timer]) -> Bool {
  every call: Int {
    every step: Int {
      every second: Int {
        if ends_hold_by(before, call, step, second) { ends_hold_by(after, call, step, second) }
      }
    }
  }
}

spec fn have_same_endings(before: [Timer], after: [Timer]) -> Bool {
  every call: Int { endings_for(after, call) == endings_for(before, call) }
}

// The timers added since `before` will end this hold by the time its line is closed. None ends a
// talk.
spec fn Center.has_added_hold_timers(self, before: [Timer], hold: Hold, skill: Int) -> Bool {
  after = @timers.items()
  have_same_endings(before, after) and keeps_hold_timers(before, after) and every second: Int {
    if @now <= second and not is_open(@scenario.skills, skill, second) {
      ends_hold_by(after, hold.call, hold.step, second)
    }
  }
}

spec fn have_same_losses(before: [Line], after: [Line]) -> Bool {
  every loss: Loss { lost_waits(after, loss) == lost_waits(before, loss) }
}

// The wait at this place is the only one that was added or changed, and it's this call's.
spec fn changes_one_wait(before: [Line], after: [Line], call: Int, skill: Int, place: Int) -> Bool {
  0 <= skill < before.size
    and after.size == before.size
    and after[skill].waits.get(place)?.call == call
    and (before[skill].waits.get(place)?.call else call) == call
    and every other_skill, line in after {
      every other_place: Int {
        (other_skill == skill and other_place == place)
          or line.waits.get(other_place) == before[other_skill].waits.get(other_place)
      }
    }
}

// Every first call is before the horizon, so they've all been made once no timer is.
proof fn nobody_is_due_after_the_horizon(center: Center) {
  require center.is_sound()
  claim if center.timers.items().is_empty()
      or center.timers.items()[0].at >= center.scenario.horizon {
    every history in center.ledger.histories { history.calls > 0 }
  }

  if center.timers.items().is_empty() or center.timers.items()[0].at >= center.scenario.horizon {
    prove every timer in center.timers.items() { timer.at >= center.scenario.horizon }
  }
}

// Whoever is holding has a timer by the time their line closes, so none is in a closed line until
// the next timer goes off.
proof fn closed_lines_stay_clear_until_the_next_timer(center: Center) {
  require center.ends_every_hold_by_closing(:nothing)
  claim nobody_holds_while_closed(
    center.lines,
    center.scenario.skills,
    min(center.scenario.horizon, center.timers.peek()?.at else center.scenario.horizon),
  )
}

proof fn no_timer_ends(timers: [Timer], call: Int) {
  require endings_for(timers, call) == 0
  claim every timer in timers {
    if timer.event is :talk_ends(ending) | :rings_out(ending) { ending != call }
  }
}

// Most events move one call into a line, to an agent or out of the center, and touch only its wait
// at `place`. Every other caller and timer is then as right as it was.
proof fn one_call_moves(before: Center, after: Center, call: Int, skill: Int, place: Int) {
  require before.callers_match_records() and before.timers_match_records()
  require before.ends_every_hold_by_closing(:hold(call))
  require identical(after.scenario, before.scenario) and after.now == before.now

  // The call leaves nothing behind, and is right where it is now.
  require (before.ledger.calls.get(call)?.outcome else :in_progress) is :in_progress
  require endings_for(before.timers.items(), call) == 0 and not before.is_ringing(call)
  require if before.current_wait(call)?.status == :waiting {
    stands_at(before.callers, call, skill, place)
  }

  require changes_one_wait(before.lines, after.lines, call, skill, place)
  require if after.callers.get(call) is some(caller) {
    caller.is_in_line(call, after.lines, after.ledger.calls)
      and stands_at(after.callers, call, skill, place)
  } else {
    after.lines[skill].waits[place].status is not :waiting | :answered(_)
  }

  require endings_for(after.timers.items(), call) <= Int(after.is_with_agent(call))
  require after.ends_hold_by_closing(skill, after.lines[skill].waits[place], :nothing)

  // Nothing changes for the others.
  require keeps_hold_timers(before.timers.items(), after.timers.items())
  require every other: Int {
    if other != call {
      after.callers.get(other) == before.callers.get(other)
        and after.ledger.calls.get(other) == before.ledger.calls.get(other)
        and endings_for(after.timers.items(), other) == endings_for(before.timers.items(), other)
    }
  }

  claim every other: Int {
    other == call or after.current_wait(other) == before.current_wait(other)
  }

  claim callers_are_in_line(after.callers, after.lines, after.ledger.calls)
  claim only_callers_wait(after.lines, after.callers)
  claim only_callers_ring(after.lines, after.callers, after.ledger.calls)
  claim after.ends_each_talk_once()
  claim after.ends_every_hold_by_closing(:nothing)
  claim every timer in before.timers.items() {
    if timer.event is :talk_ends(other) | :rings_out(other) {
      after.is_ringing(other) == before.is_ringing(other)
    }
  }
}

// The step that a call has just reached accounts for its new wait.
proof fn one_step_adds_one_wait(before: Center, after: Center, call: Int, skill: Int) {
  require has_one_wait_per_step(before.lines, before.ledger.calls, before.scenario)
  require every line in before.lines {
    every wait in line.waits { wait.call < before.ledger.calls.size }
  }

  require identical(after.scenario, before.scenario)
  require after.ledger.calls.get(call) is some(moved)
    and after.scenario.route_for(moved.problem).get(moved.transfers)?.skill == skill
    and if before.ledger.calls.get(call) is some(was) {
      moved.problem == was.problem and moved.transfers == was.transfers + 1
    } else {
      moved.transfers == 0
    }

  require every other: Int {
    other == call or after.ledger.calls.get(other) == before.ledger.calls.get(other)
  }

  require every index, line in after.lines {
    every other: Int {
      waits_of(line, other)
        == waits_of(before.lines[index], other) + Int(other == call and index == skill)
    }
  }

  claim has_one_wait_per_step(after.lines, after.ledger.calls, after.scenario)

  step = after.ledger.calls[call].transfers
  route = after.scenario.route_for(after.ledger.calls[call].problem)
  prove every index, line in before.lines { waits_of(line, call) == visits(route, step, index) }
  prove every index in 0..after.lines.size {
    visits(route, step + 1, index) == visits(route, step, index) + Int(index == skill)
  }
}

// A wait and its call end in the same way, so each total goes up by one with the other.
proof fn one_loss_ends_one_call(before: Center, after: Center, skill: Int, place: Int, loss: Loss) {
  require lost_waits_end_their_calls(before.lines, before.ledger.calls)
  require 0 <= skill < before.lines.size and after.lines.size == before.lines.size
  require 0 <= place < before.lines[skill].waits.size

  spec wait = before.lines[skill].waits[place]
  spec call = before.ledger.calls[wait.call]

  require wait.status is :waiting and call.outcome is :in_progress
  require identical(after.lines, before.lines.with_item_at(skill, after.lines[skill]))
  require after.lines[skill].waits
    == before.lines[skill].waits.with_item_at(place, Wait { ..wait, status: loss.at(after.now) })
  require after.ledger.calls == before.ledger.calls.with_item_at(wait.call, Call {
    ..call,
    outcome: outcome_of(loss),
    ended_at: after.now,
  })

  claim lost_waits_end_their_calls(after.lines, after.ledger.calls)
}
