// Says which waits were answered in time, and which calls were served in time.

import ./ledger { Call }
import ./line { Line, Wait }

spec fn is_in_time(wait: Wait, target_wait: Int) -> Bool {
  wait.status is :answered(at) and at <= wait.joined_at + target_wait and not wait.missed_callback
}

pub spec fn in_time_count(waits: [Wait], target_wait: Int) -> Int {
  waits.count(wait => is_in_time(wait, target_wait))
}

// Each of the call's waits counts in its line's `answered_in_time`.
pub spec fn has_every_wait_in_time(lines: [Line], call: Int, target_wait: Int) -> Bool {
  every line in lines {
    every wait in line.waits { wait.call != call or is_in_time(wait, target_wait) }
  }
}

pub fn is_within(answer: Int?, target_wait: Int) -> Bool {
  answer is some(seconds) and seconds <= target_wait
}

// It's none if the wait hasn't brought its customer to an agent.
pub fn seconds_to_answer(wait: Wait) -> Int? {
  if wait.status is :answered(at) and not wait.missed_callback { at - wait.joined_at } else { none }
}

// Returns, for each call, the longest that any of its waits took to be answered. It's none if one
// of them wasn't answered, or was a callback that nobody picked up.
pub fn slowest_answers_of(lines: [Line], call_count: Size) -> List<Int?> {
  claim result.size == call_count and are_slowest_answers(result, lines)

  // Until one of a call's waits has been seen, none is late, whatever the target. A target may be
  // negative, so only the lowest Int is within them all. Every call has a wait, which replaces it.
  var answers = List<Int?>.filled(call_count, Int.min_value())
  for skill, line in lines {
    for place, wait in line.waits {
      invariant every call, slowest in answers {
        every target: Int {
          is_within(slowest, target)
            == (has_every_wait_in_time(lines[..skill], call, target)
              and every seen in line.waits[..place] {
                seen.call != call or is_in_time(seen, target)
              })
        }
      }

      answers[wait.call] = slower_of(answers[wait.call], seconds_to_answer(wait))
    }
  }

  answers
}

fn slower_of(a: Int?, b: Int?) -> Int? { max(try a, try b) }

pub spec fn are_slowest_answers(answers: [Int?], lines: [Line]) -> Bool {
  every call, slowest in answers {
    every target: Int {
      is_within(slowest, target) == has_every_wait_in_time(lines, call, target)
    }
  }
}

pub spec fn leaves_out_unserved_calls(slowest_answers: [Int?], calls: [Call]) -> Bool {
  slowest_answers.size == calls.size and every index, call in calls {
    if call.is_unserved() { slowest_answers[index] is none }
  }
}

pub proof fn only_served_calls_count(slowest_answers: [Int?], calls: [Call], target_wait: Int) {
  require leaves_out_unserved_calls(slowest_answers, calls)
  claim slowest_answers.count(slowest => is_within(slowest, target_wait))
    <= calls.count(call => not call.is_unserved())

  if calls.size > 0 {
    last = calls.size - 1
    only_served_calls_count(slowest_answers[..last], calls[..last], target_wait)
  }
}
