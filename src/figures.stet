// Adds up the service figures for a stretch of time, both by call and by problem.

import ./hours { Hours }
import ./ledger { Call, History, is_in_dialing_order }
import ./line { Line, Wait, is_in_joining_order }

// The seconds from `from` up to, but not including, `until`.
pub data Period { from: Int, until: Int }

pub spec fn Period.has(self, second: Int) -> Bool { @from <= second < @until }

// The calls that were dialed in a period, with all that came of them by the horizon.
pub data CallFigures {
  // Every call. A transfer or a callback is part of its call.
  offered: Int,
  // These two add up to `offered`.
  first_calls: Int,
  repeat_calls: Int,
  // The repeat calls whose customer hung up the time before.
  repeats_after_abandoning: Int,
  // These seven add up to `offered`.
  fixed: Int,
  not_fixed: Int,
  abandoned: Int,
  missed_callbacks: Int,
  turned_away: Int,
  cut_off: Int,
  in_progress: Int,
  // The calls whose waits all count in their lines' `answered_in_time`, including any after a
  // transfer. So a call that's waiting at the horizon isn't one, and a call that's talking may be.
  served_in_time: Int,
  transferred: Int,
  took_callback: Int,
  // A call waits until it first reaches an agent, or ends, or the horizon comes. These cover every
  // call, including abandoned ones and those that wait for a callback, but no wait after a
  // transfer.
  total_wait: Int,
  longest_wait: Int,
}

// The problems whose first call was in a period, with all that came of them by the horizon.
pub data ProblemFigures {
  opened: Int = 0,
  // These three add up to `opened`.
  resolved: Int = 0,
  gave_up: Int = 0,
  still_open: Int = 0,
  resolved_on_first_call: Int = 0,
  // The problems that caused more than one call, and those that had any call abandoned.
  called_again: Int = 0,
  ever_abandoned: Int = 0,
  // The problems that had any call turned away or cut off.
  ever_closed_out: Int = 0,
  // All of these problems' calls, even those after the period.
  calls: Int = 0,
  // From the first call to the fix, over the resolved problems.
  total_seconds_to_resolve: Int = 0,
}

pub fn dialed_in(calls: [Call], period: Period) -> [Call] {
  proved require is_in_dialing_order(calls)
  claim result == calls.filter(call => period.has(call.dialed_at))

  rest = calls[calls.partition_point(call => call.dialed_at < period.from)..]
  rest[..rest.partition_point(call => call.dialed_at < period.until)]
}

pub fn CallFigures.of(calls: [Call], served_in_time: Int, horizon: Int) -> CallFigures {
  proved require served_in_time <= calls.count(call => not call.is_unserved())
  claim result.offered == calls.size
  claim result.abandoned == calls.count(call => call.outcome is :abandoned)
  claim result.turned_away == calls.count(call => call.outcome is :turned_away)
  claim result.cut_off == calls.count(call => call.outcome is :cut_off)
  claim result.first_calls == calls.count(call => call.reason is :new_problem)
  claim result.adds_up()

  waits = calls.map(call => first_wait(call, horizon))
  CallFigures {
    offered: calls.size,
    first_calls: calls.count(call => call.reason is :new_problem),
    repeat_calls: calls.count(call => call.reason is not :new_problem),
    repeats_after_abandoning: calls.count(call => call.reason is :after_abandoning),
    fixed: calls.count(call => call.outcome is :fixed),
    not_fixed: calls.count(call => call.outcome is :not_fixed),
    abandoned: calls.count(call => call.outcome is :abandoned),
    missed_callbacks: calls.count(call => call.outcome is :missed_callback),
    turned_away: calls.count(call => call.outcome is :turned_away),
    cut_off: calls.count(call => call.outcome is :cut_off),
    in_progress: calls.count(call => call.outcome is :in_progress),
    served_in_time,
    transferred: calls.count(call => call.transfers > 0),
    took_callback: calls.count(call => call.took_callback),
    total_wait: waits.sum(),
    longest_wait: waits.max() else 0,
  }
}

// Every call is in the totals, and no call that ended unserved passes for good service.
pub spec fn CallFigures.adds_up(self) -> Bool {
  unserved = @abandoned + @missed_callbacks + @turned_away + @cut_off
  @offered == @first_calls + @repeat_calls
    and @offered == @fixed + @not_fixed + unserved + @in_progress
    and @served_in_time + unserved <= @offered
}

fn first_wait(call: Call, horizon: Int) -> Int {
  (call.answered_at else call.ended_at else horizon) - call.dialed_at
}

// Returns, for each call, the longest that any of its waits took to be answered. It's none if one
// of them wasn't answered, or was a callback that nobody picked up.
pub fn slowest_answers_of(lines: [Line], call_count: Size) -> List<Int?> {
  claim result.size == call_count and are_slowest_answers(result, lines)

  var answers = List<Int?>.filled(call_count, Int.min_value())
  for skill, line in lines {
    for place, wait in line.waits {
      invariant every call, slowest in answers {
        every target: Int {
          is_within(slowest, target)
            == (has_every_wait_in_time(lines[..skill], call, target)
              and every seen in line.waits[..place] {
                seen.call != call or is_in_time(seen, target)
              })
        }
      }

      answers[wait.call] = slower_of(answers[wait.call], seconds_to_answer(wait))
    }
  }

  answers
}

fn slower_of(a: Int?, b: Int?) -> Int? { max(try a, try b) }

pub spec fn are_slowest_answers(answers: [Int?], lines: [Line]) -> Bool {
  every call, slowest in answers {
    every target: Int {
      is_within(slowest, target) == has_every_wait_in_time(lines, call, target)
    }
  }
}

pub spec fn leaves_out_unserved_calls(slowest_answers: [Int?], calls: [Call]) -> Bool {
  slowest_answers.size == calls.size and every index, call in calls {
    if call.is_unserved() { slowest_answers[index] is none }
  }
}

pub fn count_served_in_time(
  calls: [Call],
  slowest_answers: [Int?],
  period: Period,
  target_wait: Int,
) -> Int {
  proved require is_in_dialing_order(calls) and leaves_out_unserved_calls(slowest_answers, calls)
  claim result == range_list(0, calls.size).count(
    call => period.has(calls[call].dialed_at) and is_within(slowest_answers[call], target_wait)
  )
  claim result <= dialed_in(calls, period).count(call => not call.is_unserved())

  start = calls.partition_point(call => call.dialed_at < period.from)
  end = start + dialed_in(calls, period).size
  prove every index, call in calls { period.has(call.dialed_at) == (start <= index < end) }
  prove dialed_in(calls, period) == calls[start..end]
  proof counts_by_position(
    slowest_answers,
    start,
    end,
    calls.size,
    slowest => is_within(slowest, target_wait),
  )
  proof counts_by_position(calls, start, end, calls.size, call => not call.is_unserved())
  slowest_answers[start..end].count(slowest => is_within(slowest, target_wait))
}

proof fn counts_by_position<T: Exact>(
  items: [T],
  start: Int,
  end: Int,
  size: Int,
  passes: fn(T) -> Bool,
) {
  require 0 <= start <= end <= size <= items.size
  claim items[start..end].count(passes)
    == range_list(0, size).count(at => start <= at < end and passes(items[at]))

  if size > 0 {
    counts_by_position(items, min(start, size - 1), min(end, size - 1), size - 1, passes)
  }
}

pub fn ProblemFigures.of(calls: [Call], histories: [History]) -> ProblemFigures {
  claim result.opened == calls.count(call => call.reason is :new_problem)
  claim result.opened == result.resolved + result.gave_up + result.still_open
  claim result.resolved == calls.count(
    call => call.reason is :new_problem
      and histories.get(call.problem) is some(history)
      and history.fate is :resolved(_)
  )
  claim result.called_again == calls.count(
    call => call.reason is :new_problem
      and histories.get(call.problem) is some(history)
      and history.calls > 1
  )
  claim result.ever_abandoned == calls.count(
    call => call.reason is :new_problem
      and histories.get(call.problem) is some(history)
      and history.abandoned_calls > 0
  )
  claim result.ever_closed_out == calls.count(
    call => call.reason is :new_problem
      and histories.get(call.problem) is some(history)
      and history.closed_calls > 0
  )

  var figures = ProblemFigures {}
  for call in calls {
    if call.reason is :new_problem { figures.add(histories[call.problem], call.dialed_at) }
  }

  figures
}

fn ProblemFigures.add(edit self, history: History, opened_at: Int) {
  @opened += 1
  @calls += history.calls
  if history.calls > 1 { @called_again += 1 }
  if history.abandoned_calls > 0 { @ever_abandoned += 1 }
  if history.closed_calls > 0 { @ever_closed_out += 1 }

  match history.fate {
    :open => @still_open += 1
    :gave_up(_) => @gave_up += 1
    :resolved(at) => {
      @resolved += 1
      @total_seconds_to_resolve += at - opened_at
      if history.calls == 1 { @resolved_on_first_call += 1 }
    }
  }
}

// The waits that began in one skill's line in a period. A transferred call has one in each line.
pub data LineFigures {
  joined: Int,
  // These five add up to `joined`. A callback is answered when an agent dials it.
  answered: Int,
  abandoned: Int,
  turned_away: Int,
  cut_off: Int,
  still_waiting: Int,
  // The waits that were answered within the target, except those whose callback wasn't picked up.
  answered_in_time: Int,
  callbacks_offered: Int,
  callbacks_accepted: Int,
  // This covers every wait, up to the horizon.
  total_wait: Int,
  // The seconds of `total_wait` when the line was closed.
  wait_while_closed: Int,
}

pub fn joined_in(waits: [Wait], period: Period) -> [Wait] {
  proved require is_in_joining_order(waits)
  claim result == waits.filter(wait => period.has(wait.joined_at))

  rest = waits[waits.partition_point(wait => wait.joined_at < period.from)..]
  rest[..rest.partition_point(wait => wait.joined_at < period.until)]
}

pub fn LineFigures.of(waits: [Wait], hours: Hours, target_wait: Int, horizon: Int) -> LineFigures {
  claim result.accounts_for(waits)
  claim result.answered_in_time == in_time_count(waits, target_wait)

  LineFigures {
    joined: waits.size,
    answered: waits.count(wait => wait.status is :answered(_)),
    abandoned: waits.count(wait => wait.status is :abandoned(_)),
    turned_away: waits.count(wait => wait.status is :turned_away(_)),
    cut_off: waits.count(wait => wait.status is :cut_off(_)),
    still_waiting: waits.count(wait => wait.status is :waiting),
    answered_in_time: waits.count(wait => is_within(seconds_to_answer(wait), target_wait)),
    callbacks_offered: waits.count(wait => wait.offer is not :not_offered),
    callbacks_accepted: waits.count(wait => wait.offer is :accepted),
    total_wait: waits.sum(wait => (wait.left_at() else horizon) - wait.joined_at),
    wait_while_closed: waits.sum(
      wait => hours.closed_before(wait.left_at() else horizon) - hours.closed_before(wait.joined_at)
    ),
  }
}

// Every wait is in the totals, however short it was, and no hang-up passes for an answer.
pub spec fn LineFigures.accounts_for(self, waits: [Wait]) -> Bool {
  @joined == waits.size
    and @abandoned == waits.count(wait => wait.status is :abandoned(_))
    and @turned_away == waits.count(wait => wait.status is :turned_away(_))
    and @cut_off == waits.count(wait => wait.status is :cut_off(_))
    and @answered == waits.count(wait => wait.status is :answered(_))
    and @joined == @answered + @abandoned + @turned_away + @cut_off + @still_waiting
    and @answered_in_time <= @answered
    and @callbacks_accepted <= @callbacks_offered <= @joined
}

pub spec fn in_time_count(waits: [Wait], target_wait: Int) -> Int {
  waits.count(wait => is_in_time(wait, target_wait))
}

spec fn is_in_time(wait: Wait, target_wait: Int) -> Bool {
  wait.status is :answered(at) and at <= wait.joined_at + target_wait and not wait.missed_callback
}

// Each of the call's waits counts in its line's `answered_in_time`.
pub spec fn has_every_wait_in_time(lines: [Line], call: Int, target_wait: Int) -> Bool {
  every line in lines {
    every wait in line.waits { wait.call != call or is_in_time(wait, target_wait) }
  }
}

pub fn is_within(answer: Int?, target_wait: Int) -> Bool {
  answer is some(seconds) and seconds <= target_wait
}

// It's none if the wait hasn't brought its customer to an agent.
fn seconds_to_answer(wait: Wait) -> Int? {
  if wait.status is :answered(at) and not wait.missed_callback { at - wait.joined_at } else { none }
}
