// Says when one agent is free, from their shifts and the call that they're on.

import ./scenario { Shift }
import ./stretches {
  are_apart, have_same_seconds, is_on_shift, same_seconds_give_the_same_stretches, stretches_of,
}

pub data Desk {
  // The unbroken stretches of work, in order, so that they can be searched.
  stretches: List<Shift>,
  busy_until: Int = 0,
}

// The shifts may be in any order. Those that touch or overlap become one stretch.
pub fn Desk.new(shifts: [Shift]) -> Desk {
  proved require every shift in shifts { shift.start < shift.end }
  claim have_same_seconds(result.stretches, shifts) and are_apart(result.stretches)
  claim result.busy_until == 0

  Desk { stretches: stretches_of(shifts) }
}

// Returns when the agent became free, or when they next will be, or none if their shifts are over.
// The answer never moves earlier as time passes or as they take calls.
pub fn Desk.free_from(self, now: Int) -> Int? {
  claim if result is some(from) and from <= now { @is_free(now) }
  claim if are_apart(@stretches) {
    every second: Int {
      if now <= second and @is_free(second) { result is some(from) and from <= second }
    }
  }

  // An agent has been idle since the last second when they were on a call or off work.
  claim if are_apart(@stretches) and result is some(from) and from <= now {
    not @is_free(from - 1) and every second in from..=now { @is_free(second) }
  }

  earliest = max(now, @busy_until)
  stretch = try @stretches.get(@stretches.partition_point(each => each.end <= earliest))
  max(stretch.start, @busy_until)
}

pub spec fn Desk.is_free(self, now: Int) -> Bool {
  @busy_until <= now and is_on_shift(@stretches, now)
}

// A desk is all that a run keeps of an agent's shifts, and it can't tell how they were cut.
pub proof fn same_seconds_give_the_same_desk(a: [Shift], b: [Shift]) {
  require every shift in a { shift.start < shift.end }
  require every shift in b { shift.start < shift.end }
  require have_same_seconds(a, b)
  claim Desk(a) == Desk(b)

  same_seconds_give_the_same_stretches(Desk(a).stretches, Desk(b).stretches)
}
