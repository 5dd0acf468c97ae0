// Says when one skill's line is open.

import ./scenario { Shift, is_within_hours }
import ./stretches { are_apart, stretches_of }

pub type Hours {
  // With none, the line is always open.
  stretches: List<Shift>?,
  // The open seconds before each stretch, and last those in all of them. With these, measuring a
  // wait takes no longer however many closings it spans.
  open_totals: List<Int> = [],
}
  claim if @stretches is some(stretches) { are_apart(stretches) }
  claim if @stretches is some(stretches) {
    @open_totals.size == stretches.size + 1
      and @open_totals[0] == 0
      and every index, stretch in stretches {
        0 <= stretch.start
          and @open_totals[index + 1] == @open_totals[index] + stretch.end - stretch.start
      }
  }

pub spec fn Hours.has(self, second: Int) -> Bool { is_within_hours(@stretches, second) }

// The periods may be in any order. Those that touch or overlap become one stretch.
pub fn Hours.new(periods: List<Shift>?) -> Hours {
  proved require if periods is some(given) {
    every period in given { 0 <= period.start < period.end }
  }

  claim every second: Int { result.has(second) == is_within_hours(periods, second) }

  stretches = stretches_of(periods else return Hours { stretches: none })
  var open_totals: List<Int> = [0]
  for index, stretch in stretches {
    open_totals.push(open_totals[index] + stretch.end - stretch.start)
  }

  Hours { stretches, open_totals }
}

// Returns the first second from `now` on when the line is open, or none if it never will be.
pub fn Hours.next_open(self, now: Int) -> Int? {
  claim if result is some(at) { now <= at and @has(at) }
  claim every second: Int {
    if now <= second and @has(second) { result is some(at) and at <= second }
  }

  stretches = @stretches else return now
  max(now, (try stretches.get(ended_by(stretches, now))).start)
}

// Returns the first second from `now` on when the line is closed, or none if it never will be.
pub fn Hours.next_closed(self, now: Int) -> Int? {
  claim if result is some(at) { now <= at and not @has(at) }
  claim every second: Int {
    if now <= second and not @has(second) { result is some(at) and at <= second }
  }

  stretches = try @stretches
  stretch = stretches.get(ended_by(stretches, now)) else return now
  if stretch.start <= now { stretch.end } else { now }
}

// Counts the closed seconds from 0 up to, but not including, `until`.
pub fn Hours.closed_before(self, until: Int) -> Int {
  stretches = @stretches else return 0
  ended = ended_by(stretches, until)
  closed_until = if stretches.get(ended) is some(next) { min(until, next.start) } else { until }
  closed_until - @open_totals[ended]
}

// The count starts at nothing, and goes up by one for each closed second and for no other.
pub proof fn each_closed_second_counts_once(hours: Hours, second: Size) {
  claim hours.closed_before(0) == 0
  claim hours.closed_before(second + 1) == hours.closed_before(second) + Int(not hours.has(second))
}

// Counts the stretches that are over at this second.
fn ended_by(stretches: [Shift], second: Int) -> Size {
  stretches.partition_point(stretch => stretch.end <= second)
}
