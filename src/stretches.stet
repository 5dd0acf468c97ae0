// Joins periods of time that touch or overlap into unbroken stretches.

import ./scenario { Shift }

// The shifts may be in any order. The stretches are in order, so that they can be searched.
pub fn stretches_of(shifts: [Shift]) -> List<Shift> {
  proved require every shift in shifts { shift.start < shift.end }
  claim have_same_seconds(result, shifts) and are_apart(result)

  var stretches = List<Shift>()
  by_start = shifts.sorted_by(each => each.start)
  for at, shift in by_start {
    invariant have_same_seconds(stretches, by_start[..at]) and are_apart(stretches)
    invariant every stretch in stretches {
      every later in by_start[at..] { stretch.start <= later.start }
    }

    if edit stretches.last() is some(last) and shift.start <= last.end {
      last.end = max(last.end, shift.end)
    } else {
      stretches.push(shift)
    }
  }

  stretches
}

pub spec fn is_on_shift(shifts: [Shift], second: Int) -> Bool {
  any shift in shifts { shift.start <= second < shift.end }
}

pub spec fn have_same_seconds(a: [Shift], b: [Shift]) -> Bool {
  every second: Int { is_on_shift(a, second) == is_on_shift(b, second) }
}

// None is empty, and each starts at least a second after those before it have ended.
pub spec fn are_apart(stretches: [Shift]) -> Bool {
  every later, stretch in stretches {
    stretch.start < stretch.end
      and every earlier in 0..later { stretches[earlier].end < stretch.start }
  }
}

pub proof fn same_seconds_give_the_same_stretches(a: [Shift], b: [Shift]) {
  require are_apart(a) and are_apart(b) and have_same_seconds(a, b)
  claim a == b

  // Both first stretches run from the first second of work to the next second off, so they match.
  if a.size > 0 {
    prove is_on_shift(a, a[0].start) and not is_on_shift(a, a[0].end)
  }

  if b.size > 0 {
    prove is_on_shift(b, b[0].start) and not is_on_shift(b, b[0].end)
  }

  if a.size > 0 and b.size > 0 { same_seconds_give_the_same_stretches(a[1..], b[1..]) }
}
