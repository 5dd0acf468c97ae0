// Says when one skill's line is open.

import ./scenario { Shift }
import ./stretches { stretches_of }

pub type Hours {
  // With none, the line is always open.
  stretches: List<Shift>?,
}

// The periods may be in any order. Those that touch or overlap become one stretch.
pub fn Hours.new(periods: List<Shift>?) -> Hours {
  Hours { stretches: periods.map(given => stretches_of(given)) }
}

// Returns the first second from `now` on when the line is open, or none if it never will be.
pub fn Hours.next_open(self, now: Int) -> Int? {
  stretches = @stretches else return now
  max(now, (try stretches.get(ended_by(stretches, now))).start)
}

// Returns the first second from `now` on when the line is closed, or none if it never will be.
pub fn Hours.next_closed(self, now: Int) -> Int? {
  stretches = try @stretches
  stretch = stretches.get(ended_by(stretches, now)) else return now
  if stretch.start <= now { stretch.end } else { now }
}

// Counts the stretches that are over at this second.
fn ended_by(stretches: [Shift], second: Int) -> Size {
  stretches.partition_point(stretch => stretch.end <= second)
}
