// Adds up a period's figures in three ways: by call, by problem and by line.

import ./hours { Hours }
import ./ledger { Call, History }
import ./line { Wait }
import ./service_level {
  in_time_count, is_within, leaves_out_unserved_calls, only_served_calls_count, seconds_to_answer,
}

// The calls that were dialed in a period, with all that came of them by the horizon.
pub data CallFigures {
  // Every call. A transfer or a callback is part of its call.
  offered: Int,
  // These two add up to `offered`.
  first_calls: Int,
  repeat_calls: Int,
  // The repeat calls whose customer hung up the time before.
  repeats_after_abandoning: Int,
  // These seven add up to `offered`.
  fixed: Int,
  not_fixed: Int,
  abandoned: Int,
  missed_callbacks: Int,
  turned_away: Int,
  cut_off: Int,
  in_progress: Int,
  // The calls whose waits all count in their lines' `answered_in_time`, including any after a
  // transfer. So a call that's waiting at the horizon isn't one, and a call that's talking may be.
  served_in_time: Int,
  transferred: Int,
  took_callback: Int,
  // A call waits until it first reaches an agent, or ends, or the horizon comes. These cover every
  // call, including abandoned ones and those that wait for a callback, but no wait after a
  // transfer.
  total_wait: Int,
  longest_wait: Int,
}

// `slowest_answers` has an item for each of these calls.
pub fn CallFigures.of(
  calls: [Call],
  slowest_answers: [Int?],
  target_wait: Int,
  horizon: Int,
) -> CallFigures {
  proved require leaves_out_unserved_calls(slowest_answers, calls)
  claim result.offered == calls.size
  claim result.abandoned == calls.count(call => call.outcome is :abandoned)
  claim result.turned_away == calls.count(call => call.outcome is :turned_away)
  claim result.cut_off == calls.count(call => call.outcome is :cut_off)
  claim result.first_calls == calls.count(call => call.reason is :new_problem)
  claim result.served_in_time == slowest_answers.count(slowest => is_within(slowest, target_wait))
  claim result.adds_up()

  proof only_served_calls_count(slowest_answers, calls, target_wait)
  waits = calls.map(call => first_wait(call, horizon))
  CallFigures {
    offered: calls.size,
    first_calls: calls.count(call => call.reason is :new_problem),
    repeat_calls: calls.count(call => call.reason is not :new_problem),
    repeats_after_abandoning: calls.count(call => call.reason is :after_abandoning),
    fixed: calls.count(call => call.outcome is :fixed),
    not_fixed: calls.count(call => call.outcome is :not_fixed),
    abandoned: calls.count(call => call.outcome is :abandoned),
    missed_callbacks: calls.count(call => call.outcome is :missed_callback),
    turned_away: calls.count(call => call.outcome is :turned_away),
    cut_off: calls.count(call => call.outcome is :cut_off),
    in_progress: calls.count(call => call.outcome is :in_progress),
    served_in_time: slowest_answers.count(slowest => is_within(slowest, target_wait)),
    transferred: calls.count(call => call.transfers > 0),
    took_callback: calls.count(call => call.took_callback),
    total_wait: waits.sum(),
    longest_wait: waits.max() else 0,
  }
}

// Every call is in the totals, and no call that ended unserved passes for good service.
pub spec fn CallFigures.adds_up(self) -> Bool {
  unserved = @abandoned + @missed_callbacks + @turned_away + @cut_off
  @offered == @first_calls + @repeat_calls
    and @offered == @fixed + @not_fixed + unserved + @in_progress
    and @served_in_time + unserved <= @offered
}

fn first_wait(call: Call, horizon: Int) -> Int {
  (call.answered_at else call.ended_at else horizon) - call.dialed_at
}

// The problems whose first call was in a period, with all that came of them by the horizon.
pub data ProblemFigures {
  opened: Int = 0,
  // These three add up to `opened`.
  resolved: Int = 0,
  gave_up: Int = 0,
  still_open: Int = 0,
  resolved_on_first_call: Int = 0,
  // The problems that caused more than one call, and those that had any call abandoned.
  called_again: Int = 0,
  ever_abandoned: Int = 0,
  // The problems that had any call turned away or cut off.
  ever_closed_out: Int = 0,
  // All of these problems' calls, even those after the period.
  calls: Int = 0,
  // From the first call to the fix, over the resolved problems.
  total_seconds_to_resolve: Int = 0,
}

pub fn ProblemFigures.of(calls: [Call], histories: [History]) -> ProblemFigures {
  claim result.opened == calls.count(call => call.reason is :new_problem)
  claim result.opened == result.resolved + result.gave_up + result.still_open
  claim result.resolved == calls.count(
    call => call.reason is :new_problem
      and histories.get(call.problem) is some(history)
      and history.fate is :resolved(_)
  )
  claim result.called_again == calls.count(
    call => call.reason is :new_problem
      and histories.get(call.problem) is some(history)
      and history.calls > 1
  )
  claim result.ever_abandoned == calls.count(
    call => call.reason is :new_problem
      and histories.get(call.problem) is some(history)
      and history.abandoned_calls > 0
  )
  claim result.ever_closed_out == calls.count(
    call => call.reason is :new_problem
      and histories.get(call.problem) is some(history)
      and history.closed_calls > 0
  )

  var figures = ProblemFigures {}
  for call in calls {
    if call.reason is :new_problem { figures.add(histories[call.problem], call.dialed_at) }
  }

  figures
}

fn ProblemFigures.add(edit self, history: History, opened_at: Int) {
  @opened += 1
  @calls += history.calls
  if history.calls > 1 { @called_again += 1 }
  if history.abandoned_calls > 0 { @ever_abandoned += 1 }
  if history.closed_calls > 0 { @ever_closed_out += 1 }

  match history.fate {
    :open => @still_open += 1
    :gave_up(_) => @gave_up += 1
    :resolved(at) => {
      @resolved += 1
      @total_seconds_to_resolve += at - opened_at
      if history.calls == 1 { @resolved_on_first_call += 1 }
    }
  }
}

// The waits that began in one skill's line in a period. A transferred call has one in each line.
pub data LineFigures {
  joined: Int,
  // These five add up to `joined`. A callback is answered when an agent dials it.
  answered: Int,
  abandoned: Int,
  turned_away: Int,
  cut_off: Int,
  still_waiting: Int,
  // The waits that were answered within the target, except those whose callback wasn't picked up.
  answered_in_time: Int,
  callbacks_offered: Int,
  callbacks_accepted: Int,
  // This covers every wait, up to the horizon.
  total_wait: Int,
  // The seconds of `total_wait` when the line was closed.
  wait_while_closed: Int,
}

pub fn LineFigures.of(waits: [Wait], hours: Hours, target_wait: Int, horizon: Int) -> LineFigures {
  claim result.accounts_for(waits)
  claim result.answered_in_time == in_time_count(waits, target_wait)

  LineFigures {
    joined: waits.size,
    answered: waits.count(wait => wait.status is :answered(_)),
    abandoned: waits.count(wait => wait.status is :abandoned(_)),
    turned_away: waits.count(wait => wait.status is :turned_away(_)),
    cut_off: waits.count(wait => wait.status is :cut_off(_)),
    still_waiting: waits.count(wait => wait.status is :waiting),
    answered_in_time: waits.count(wait => is_within(seconds_to_answer(wait), target_wait)),
    callbacks_offered: waits.count(wait => wait.offer is not :not_offered),
    callbacks_accepted: waits.count(wait => wait.offer is :accepted),
    total_wait: waits.sum(wait => (wait.left_at() else horizon) - wait.joined_at),
    wait_while_closed: waits.sum(
      wait => hours.closed_before(wait.left_at() else horizon) - hours.closed_before(wait.joined_at)
    ),
  }
}

// Every wait is in the totals, however short it was, and no hang-up passes for an answer.
pub spec fn LineFigures.accounts_for(self, waits: [Wait]) -> Bool {
  @joined == waits.size
    and @abandoned == waits.count(wait => wait.status is :abandoned(_))
    and @turned_away == waits.count(wait => wait.status is :turned_away(_))
    and @cut_off == waits.count(wait => wait.status is :cut_off(_))
    and @answered == waits.count(wait => wait.status is :answered(_))
    and @joined == @answered + @abandoned + @turned_away + @cut_off + @still_waiting
    and @answered_in_time <= @answered
    and @callbacks_accepted <= @callbacks_offered <= @joined
}
