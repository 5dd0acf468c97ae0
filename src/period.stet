// Finds the calls and the waits that belong to a stretch of time.

import ./ledger { Call, is_in_dialing_order }
import ./line { Wait, is_in_joining_order }

// The seconds from `from` up to, but not including, `until`.
pub data Period { from: Int, until: Int }

pub spec fn Period.has(self, second: Int) -> Bool { @from <= second < @until }

// Returns where the period's calls start and end in the list.
pub fn positions_dialed_in(calls: [Call], period: Period) -> (Size, Size) {
  proved require is_in_dialing_order(calls)
  claim result.0 <= result.1 <= calls.size
  claim every index, call in calls { period.has(call.dialed_at) == (result.0 <= index < result.1) }
  claim calls[result.0..result.1] == calls.filter(call => period.has(call.dialed_at))

  start = calls.partition_point(call => call.dialed_at < period.from)
  (start, start + calls[start..].partition_point(call => call.dialed_at < period.until))
}

pub fn joined_in(waits: [Wait], period: Period) -> [Wait] {
  proved require is_in_joining_order(waits)
  claim result == waits.filter(wait => period.has(wait.joined_at))

  rest = waits[waits.partition_point(wait => wait.joined_at < period.from)..]
  rest[..rest.partition_point(wait => wait.joined_at < period.until)]
}

pub proof fn counts_by_position<T: Exact>(
  items: [T],
  start: Int,
  end: Int,
  size: Int,
  passes: fn(T) -> Bool,
) {
  require 0 <= start <= end <= size <= items.size
  claim items[start..end].count(passes)
    == range_list(0, size).count(at => start <= at < end and passes(items[at]))

  if size > 0 {
    counts_by_position(items, min(start, size - 1), min(end, size - 1), size - 1, passes)
  }
}
