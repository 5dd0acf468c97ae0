// Says when one agent is free, from their shifts and the call that they're on.

import ./scenario { Shift }

pub data Desk {
  // These are in order both by start and by end, so that they can be searched.
  shifts: List<Shift>,
  busy_until: Int = 0,
}

// The shifts may be in any order, and may overlap.
pub fn Desk.new(shifts: [Shift]) -> Desk {
  claim every shift in result.shifts { shifts.has(shift) }
  claim is_in_order(result.shifts) and covers(result.shifts, shifts)
  claim result.busy_until == 0

  var ordered = List<Shift>()
  by_start = shifts.sorted_by(each => each.start)
  for at, shift in by_start {
    invariant is_in_order(ordered) and covers(ordered, by_start[..at])
    invariant every kept in ordered { by_start[..at].has(kept) }

    is_covered = ordered.last() is some(last) and shift.end <= last.end
    if not is_covered { ordered.push(shift) }
  }

  Desk { shifts: ordered }
}

// Returns when the agent became free, or when they next will be, or none if their shifts are over.
// The answer never moves earlier as time passes or as they take calls.
pub fn Desk.free_from(self, now: Int) -> Int? {
  claim if result is some(from) and from <= now { @is_free(now) }
  claim if is_in_order(@shifts) {
    every second: Int {
      if now <= second and @is_free(second) { result is some(from) and from <= second }
    }
  }

  earliest = max(now, @busy_until)
  shift = try @shifts.get(@shifts.partition_point(each => each.end <= earliest))
  max(shift.start, @busy_until)
}

pub spec fn Desk.is_free(self, now: Int) -> Bool {
  @busy_until <= now and any shift in @shifts { shift.start <= now < shift.end }
}

pub spec fn is_in_order(shifts: [Shift]) -> Bool {
  every later in 0..shifts.size {
    every earlier in 0..later {
      shifts[earlier].start <= shifts[later].start and shifts[earlier].end <= shifts[later].end
    }
  }
}

// Each of the given shifts lies within one of those that were kept.
pub spec fn covers(kept: [Shift], given: [Shift]) -> Bool {
  every inner in given {
    any outer in kept { outer.start <= inner.start and inner.end <= outer.end }
  }
}
